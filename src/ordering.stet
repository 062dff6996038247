// Puts the links of a mode's routes in order, from the supply down. Round a loop, no order suits
// everything, so the weightier orders are settled first, and the others get what's left.
import bitset { BitSet }
import graph
import ./feeding { Feed }
import ./plant { LinkId, Plant }
import ./routes { Route }

// `pairs` has a link and then one that's upstream of it. `upstream` has each link itself, and all
// that those pairs lead to from it.
type Order { pairs: List<(LinkId, LinkId)> = [], upstream: SideTable<LinkId, BitSet> }

// The links of all the routes, each once.
pub fn upstream_first(plant: Plant, traced: [Route], feeds: [Feed]) -> List<LinkId> {
  var order = Order(plant)
  paths = traced.map(route => route.links())
  for path in paths {
    for at, link in path { order.put_before(path[..at], [link]) }
  }

  devices = paths.map(path => path.filter(id => plant.is_device(:link(id))))
  for feed in feeds.sorted_by(feed => rank(feed)) {
    order.put_before(
      devices[feed.feeder.flow][..feed.feeder.passed],
      devices[feed.fed.flow][feed.fed.passed..],
    )
  }

  :sorted(links) =
    graph.dependency_order(paths.join([]), order.pairs) else panic("no pair contradicts the others")
  links
}

// An earlier flow line counts as the feeder. The other feeds come after those, and the ones into
// the earliest line come last, so that a loop of several flows begins there.
fn rank(feed: Feed) -> (Int, Int) {
  if feed.feeder.flow < feed.fed.flow { (0, feed.feeder.flow) } else { (1, -feed.fed.flow) }
}

fn Order.new(plant: Plant) -> Order {
  var upstream = SideTable<LinkId, BitSet>.new()
  for at in 0..plant.links.size { upstream.push(BitSet.of([at])) }
  Order { upstream }
}

// Puts each of `earlier` upstream of each of `later`, nearest first, unless those two are in an
// order already.
fn Order.put_before(edit self, earlier: [LinkId], later: [LinkId]) {
  for below in later {
    for _, above in reverse earlier {
      if @upstream[below].has(Int(above)) or @upstream[above].has(Int(below)) { continue }
      @pairs.push((below, above))
      gained = copy @upstream[above]
      for edit links in @upstream.items {
        if links.has(Int(below)) { links.add_all(gained) }
      }
    }
  }
}
