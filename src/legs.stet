// Finds one leg of a route: the way from one named part to the next that has the fewest valves and
// pumps.
import graph
import ./plant { LinkId, Part, Plant, PointId, PointKind }

// `parts` leaves out the start. If another way is just as short, `rival` is a valve or a pump on
// it. `unavoidable` has the parts that are on every way that's as short.
pub data Leg { parts: List<Part>, rival: LinkId?, unavoidable: List<Part> }

// Links are nodes of the graph, as points are, so that a leg can end at a valve or a pump.
fn node_of(plant: Plant, part: Part) -> Int {
  match part {
    :point(id) => Int(id)
    :link(id) => plant.points.size + Int(id)
  }
}

fn part_at(plant: Plant, node: Int) -> Part {
  if node < plant.points.size {
    :point(PointId(node))
  } else {
    :link(LinkId(node - plant.points.size))
  }
}

// A closed drain may empty into a main or another drain, but never back into a unit.
table can_feed(inlet: PointKind, outlet: PointKind) -> Bool {
  :air_gap         | _         => false
  :closed_drain(_) | :junction => false
  _                | _         => true
}

// Every move that a flow could make, from a point into a link or from a link to a point.
fn moves_in(plant: Plant) -> List<(Part, Part)> {
  var moves = List<(Part, Part)>()
  for id: LinkId, link in plant.links {
    for (inlet, outlet) in [(link.from, link.to), (link.to, link.from)] {
      is_backward = link.kind is :pump and inlet == link.to
      if is_backward or not can_feed(plant.points[inlet].kind, plant.points[outlet].kind) {
        continue
      }

      moves.push((:point(inlet), :link(id)))
      moves.push((:link(id), :point(outlet)))
    }
  }

  moves
}

pub fn find_leg(plant: Plant, from: Part, to: Part, may_move: fn(Part, Part) -> Bool) -> Leg? {
  moves = moves_in(plant).filter(((here, next)) => may_move(here, next))
  costs = moves.map(((_, next)) => u32(if plant.is_device(next) { 1 } else { 0 }))
  edges = moves.map(((here, next)) => (node_of(plant, here), node_of(plant, next)))
  network = graph.Network.from_edges(plant.points.size + plant.links.size, edges)
    else panic("every move is between two parts of the plant")

  from_start = network.shortest_paths([node_of(plant, from)], costs)
  to_end = network.reversed().shortest_paths([node_of(plant, to)], costs)
  best = try from_start.path(node_of(plant, to))
  parts = best.nodes.map(node => part_at(plant, node))

  dominators = without_detours(from_start, edges, costs).dominators(node_of(plant, from))
  unavoidable = parts.filter(part => dominators.dominates(node_of(plant, part), node_of(plant, to)))

  on_leg = Set.of(parts)
  for id: LinkId, link in plant.links {
    if link.kind is :pipe or on_leg.has(:link(id)) { continue }
    before = from_start.cost(node_of(plant, :link(id))) else continue
    after = to_end.cost(node_of(plant, :link(id))) else continue
    if before + after == best.cost { return Leg { parts: parts[1..], rival: id, unavoidable } }
  }

  Leg { parts: parts[1..], rival: none, unavoidable }
}

// Keeps the edges that are on a shortest way to somewhere.
fn without_detours(
  from_start: graph.ShortestPaths,
  edges: [(Int, Int)],
  costs: [u32],
) -> graph.Graph {
  var direct = List<(Int, Int)>()
  for at, (here, next) in edges {
    so_far = from_start.cost(here) else continue
    if from_start.cost(next) == so_far + costs[at] { direct.push((here, next)) }
  }

  graph.Graph.from_edges(from_start.node_count, direct)
    else panic("these edges were in the network")
}
