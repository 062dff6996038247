// Puts the links of a mode's routes in order, from the supply down. Round a loop, no order suits
// everything, so the weightier orders are settled first, and the others get what's left.
import bitset { BitSet }
import graph
import ./feeding { Feed }
import ./plant { LinkId, Plant, PointId }
import ./routes { Route }

// `pairs` has a link and then one that's upstream of it. `upstream` has each link itself, and all
// that those pairs lead to from it.
type Order { pairs: List<(LinkId, LinkId)> = [], upstream: SideTable<LinkId, BitSet> }

// A flow has gone round a loop if it gets back to any part of a header.
type Node = header(PointId) | point(PointId)

data Crossing { inlet: Node, link: LinkId, outlet: Node }

// The links of all the routes, each once.
pub fn upstream_first(plant: Plant, traced: [Route], feeds: [Feed]) -> List<LinkId> {
  var order = Order(plant)
  paths = traced.map(route => route.links())
  for path in paths {
    for at, link in path { order.put_before(path[..at], [link]) }
  }

  devices = paths.map(path => path.filter(id => plant.is_device(:link(id))))
  for feed in feeds.sorted_by(feed => rank(feed)) {
    order.put_before(
      devices[feed.feeder.flow][..feed.feeder.passed],
      devices[feed.fed.flow][feed.fed.passed..],
    )
  }

  order.put_round_loops(plant, crossings_of(plant, traced))
  :sorted(links) =
    graph.dependency_order(paths.join([]), order.pairs) else panic("no pair contradicts the others")
  links
}

// An earlier flow line counts as the feeder. The other feeds come after those, and the ones into
// the earliest line come last, so that a loop of several flows begins there.
fn rank(feed: Feed) -> (Int, Int) {
  if feed.feeder.flow < feed.fed.flow { (0, feed.feeder.flow) } else { (1, -feed.fed.flow) }
}

fn crossings_of(plant: Plant, traced: [Route]) -> List<Crossing> {
  headers = feeding.headers_of(plant)
  var crossings = Set<Crossing>()
  for route in traced {
    nodes = route.parts.filter_map(part => {
      :point(id) = part else return none
      if plant.points[id].fluid() is none { Node.point(id) } else { Node.header(headers[id]) }
    })

    for at, link in route.links() {
      crossings.add(Crossing { inlet: nodes[at], link, outlet: nodes[at + 1] })
    }
  }

  crossings.keys()
}

fn Order.new(plant: Plant) -> Order {
  var upstream = SideTable<LinkId, BitSet>.new()
  for at in 0..plant.links.size { upstream.push(BitSet.of([at])) }
  Order { upstream }
}

// Puts each of `earlier` upstream of each of `later`, nearest first, unless those two are in an
// order already.
fn Order.put_before(edit self, earlier: [LinkId], later: [LinkId]) {
  for below in later {
    for _, above in reverse earlier {
      if @upstream[below].has(Int(above)) or @upstream[above].has(Int(below)) { continue }
      @pairs.push((below, above))
      gained = copy @upstream[above]
      for edit links in @upstream.items {
        if links.has(Int(below)) { links.add_all(gained) }
      }
    }
  }
}

// Puts what runs into a loop upstream of all of it, and what leaves it downstream.
fn Order.put_round_loops(edit self, plant: Plant, crossings: [Crossing]) {
  moves = crossings.map(each => (each.inlet, each.outlet))
  var groups = Map<Node, Int>()
  for group, nodes in graph.strongly_connected_components(moves.map(move => move.0), moves) {
    for node in nodes { groups[node] = group }
  }

  between = crossings.filter(each => groups[each.inlet] != groups[each.outlet])
  looped = crossings.filter(
    each => groups[each.inlet] == groups[each.outlet] and plant.is_device(:link(each.link))
  )
  for group, members in looped.group_by(each => groups[each.inlet]) {
    inside = members.map(each => each.link)
    for each in between {
      if groups[each.outlet] == group { @put_before([each.link], inside) }
      if groups[each.inlet] == group { @put_before(inside, [each.link]) }
    }
  }
}
