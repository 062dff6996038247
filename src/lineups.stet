// A lineup is the position of every valve and pump of a unit in one mode.
import graph
import ./plant { LinkId, Mode, Part, Plant, Problem }
import ./routes { Route }

// There's a route for each of the mode's flows. `open` and `running` have the valves and pumps on
// those routes, upstream ones first. Every other valve is closed, and every other pump is stopped.
pub data Lineup { routes: List<Route>, open: List<LinkId>, running: List<LinkId> }

pub fn line_up(plant: Plant, mode: Mode) -> Lineup {
  traced = mode.flows.map(flow => routes.trace_flow(plant, mode, flow))
  order = upstream_first(plant, mode, traced)
  Lineup {
    open: order.filter(id => plant.links[id].kind is :valve),
    running: order.filter(id => plant.links[id].kind is :pump),
    routes: traced,
  }
}

// The links of all the routes, each once, and after every link that's before it on any route.
// There's no such order if flows oppose each other, and then this fails.
fn upstream_first(plant: Plant, mode: Mode, traced: [Route]) -> List<LinkId> {
  var inlets = Map<LinkId, Part>(), feeds = List<(LinkId, LinkId)>()
  for route in traced {
    var previous: LinkId? = none
    for index, part in route.parts {
      :link(id) = part else continue
      inlet = route.parts[index - 1]
      if inlets.get_or_insert(id, inlet) != inlet { fail opposed(plant, mode, id) }
      if previous is some(upstream) { feeds.push((id, upstream)) }
      previous = id
    }
  }

  match graph.dependency_order(inlets.keys(), feeds) {
    :sorted(order) => order
    :cycle(ring) => fail opposed(plant, mode, ring[0])
  }
}

fn opposed(plant: Plant, mode: Mode, id: LinkId) -> Problem {
  (from, to) = (plant.points[plant.links[id].from].name, plant.points[plant.links[id].to].name)
  Problem {
    line: mode.line,
    message: "this mode's flows run against each other between '{from}' and '{to}'",
  }
}
