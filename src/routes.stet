// Traces the path that a flow takes.
import ./legs
import ./plant { Flow, LinkId, LinkKind, Part, Plant, Problem }

// `parts` has each point and link from source to destination. The other lists are in that order.
pub data Route { parts: List<Part>, valves: List<LinkId>, pumps: List<LinkId> }

// Fails if the flow has no route, or has two that are equally short.
pub fn trace_flow(plant: Plant, flow: Flow) -> Route {
  stops = flow.via + [:point(flow.to)]
  var parts: List<Part> = [:point(flow.from)]
  for index, stop in stops {
    start = parts[parts.size - 1]
    behind = parts.get(parts.size - 2)

    // A leg keeps clear of the earlier legs and the later stops. It may only come back to a point
    // to end a loop, and then not by turning round in a valve.
    taken = Set.of(parts + stops[index + 1..])
    found = legs.find_leg(plant, start, stop, (here, next) => {
      if next == stop { not (here == start and behind == next) } else { not taken.has(next) }
    })

    between = "from '{plant.name_of(start)}' to '{plant.name_of(stop)}'"
    leg = found else fail Problem { line: flow.line, message: "there's no route {between}" }
    if leg.rival is some(rival) {
      fail Problem {
        line: flow.line,
        message: "there are equally short routes {between}, with and without '{plant.links[rival].name}'. Choose one by adding to the flow's via",
      }
    }

    parts.extend(leg.parts)
  }

  Route { valves: links_on(plant, parts, :valve), pumps: links_on(plant, parts, :pump), parts }
}

fn links_on(plant: Plant, parts: [Part], kind: LinkKind) -> List<LinkId> {
  parts.filter_map(part => if part is :link(id) and plant.links[id].kind == kind {
    id
  } else {
    none
  })
}
