// Traces the path that a flow takes.
import ./containment
import ./legs { Leg }
import ./plant { Flow, LinkId, LinkKind, Mode, Part, Plant, PointId, Problem }
import ./zones

// `parts` has each point and link from source to destination. The other lists are in that order.
pub data Route { parts: List<Part>, valves: List<LinkId>, pumps: List<LinkId> }

pub fn Route.links(self) -> List<LinkId> {
  @parts.filter_map(part => if part is :link(id) { id } else { none })
}

// `tie` says where the first choice between equally short ways was made.
type Attempt =
  | found(parts: List<Part>, tie: Tie?)
  | stuck(from: Part, to: Part)
  | crosses_itself(from: Part, to: Part)  // where an earlier leg could have gone another way

type Tie { from: Part, to: Part, rival: LinkId }

// Whether a route is a path for this flow, and lists just the valves and pumps that are on it.
pub spec fn is_route_for(plant: Plant, flow: Flow, route: Route) -> Bool {
  is_path_for(plant, flow, route.parts) and every id: LinkId {
    route.valves.has(id) == (route.parts.has(:link(id)) and plant.link_is(id, :valve))
      and route.pumps.has(id) == (route.parts.has(:link(id)) and plant.link_is(id, :pump))
  }
}

// Whether closed valves would keep the flow from escaping, at each point of its route.
pub spec fn can_be_contained(plant: Plant, mode: Mode, route: Route) -> Bool {
  every id: PointId, point in plant.points {
    if route.parts.has(:point(id)) and point.kind is not :air_gap {
      containment.is_contained(plant, mode, plant.locked, id)
    }
  }
}

// Whether these parts run unbroken from the flow's source to its destination, by its via in order.
pub fn is_path_for(plant: Plant, flow: Flow, parts: [Part]) -> Bool {
  parts.size > 0
    and parts[0] == :point(flow.from)
    and plant.points.get(Int(flow.from))?.kind is some(:main(_))
    and parts[parts.size - 1] == :point(flow.to)
    and parts.filter(part => flow.via.has(part)) == flow.via
    and every at in 1..parts.size {
      match (parts[at - 1], parts[at]) {
        (:point(inlet), :link(id)) =>
          parts.get(at + 1) is some(:point(outlet)) and can_cross(plant, inlet, id, outlet)
        (:link(_), :point(_)) => true
        else => false
      }
    }
}

// A flow can't come out of an air gap, enter a unit from a drain, or run backward through a pump.
fn can_cross(plant: Plant, inlet: PointId, id: LinkId, outlet: PointId) -> Bool {
  link = plant.links.get(Int(id)) else return false
  point = plant.points.get(Int(inlet)) else return false
  next = plant.points.get(Int(outlet)) else return false
  if point.kind is :closed_drain(_) and next.kind is :junction { return false }

  is_forward = link.from == inlet and link.to == outlet
  is_backward = link.to == inlet and link.from == outlet
  point.kind is not :air_gap and (is_forward or (is_backward and link.kind is not :pump))
}

// Fails if the flow has no route that valves can contain, or has two that are equally short.
pub fn trace_flow(plant: Plant, mode: Mode, flow: Flow) -> Route {
  claim if succeeds {
    is_route_for(plant, flow, result) and can_be_contained(plant, mode, result)
  }

  escapes = containment.escapes_of(plant, mode, flow)
  message = match attempt(plant, flow, avoid: escapes.keys()) {
    :found(parts, none) => {
      // The graph library doesn't prove that its paths are unbroken, so we check each one.
      if not is_path_for(plant, flow, parts) { panic("the search finds a path for the flow") }
      if parts.any(part => escapes.has(part)) { panic("the search avoids what it's told to") }
      return Route {
        valves: links_on(plant, parts, :valve),
        pumps: links_on(plant, parts, :pump),
        parts,
      }
    }
    :found(_, some(tie)) => {
      "there are equally short routes {between(plant, tie.from, tie.to)}, with and without "
        + "'{plant.links[tie.rival].name}'. Choose one by adding to the flow's via"
    }
    :crosses_itself(from, to) => {
      "the route {between(plant, from, to)} depends on which way the flow came. "
        + "Choose that by adding to the flow's via"
    }
    :stuck(from, to) =>
      explain_escape(plant, flow, escapes) else "there's no route {between(plant, from, to)}"
  }

  fail Problem { line: flow.line, message }
}

fn attempt(plant: Plant, flow: Flow, avoid: [Part]) -> Attempt {
  stops = flow.via + [:point(flow.to)]
  var parts: List<Part> = [:point(flow.from)], tie: Tie? = none

  // A leg keeps clear of the earlier legs and the other stops. `surely_taken` leaves out what an
  // earlier leg could have gone round, such as one side of a ring of plain pipe.
  var taken = Set.of(avoid + parts + stops)
  var surely_taken = copy taken
  for stop in stops {
    start = parts[parts.size - 1]
    if avoid.has(start) or avoid.has(stop) { return :stuck(start, stop) }

    // The side that was taken mustn't decide the valves, so they're chosen as if both were free.
    best = next_leg(plant, parts, stop, surely_taken) else return :stuck(start, stop)
    if tie is none and best.rival is some(rival) { tie = Tie { from: start, to: stop, rival } }

    leg = next_leg(plant, parts, stop, taken) else return :crosses_itself(start, stop)
    if tie is none and devices_on(plant, leg) != devices_on(plant, best) {
      return :crosses_itself(start, stop)
    }

    parts.extend(leg.parts)
    taken.extend(leg.parts)
    surely_taken.extend(best.unavoidable)
  }

  :found(parts, tie)
}

// The stop is always free, though a loop can't get back to it by turning round in a valve.
fn next_leg(plant: Plant, so_far: [Part], stop: Part, taken: Set<Part>) -> Leg? {
  (start, behind) = (so_far[so_far.size - 1], so_far.get(so_far.size - 2))
  legs.find_leg(plant, start, stop, (here, next) => {
    if next == stop { not (here == start and behind == next) } else { not taken.has(next) }
  })
}

fn devices_on(plant: Plant, leg: Leg) -> List<Part> {
  leg.parts.filter(part => plant.is_device(part))
}

// If a flow only lacks a route because it couldn't be contained, this says where it would escape.
fn explain_escape(plant: Plant, flow: Flow, escapes: Map<Part, PointId>) -> Text? {
  :found(parts, _) = attempt(plant, flow, avoid: []) else return none
  some(:point(uncontained)) = parts.first_where(part => escapes.has(part)) else return none
  outlet = escapes[:point(uncontained)]
  (from, to) = (plant.points[uncontained].name, plant.points[outlet].name)
  if uncontained == outlet {
    return "this flow would have to run through '{to}'. If it's meant to, add that to its via"
  }

  locks = zones.valves_between(plant, plant.locked, uncontained, outlet)
    .map(id => "'{plant.links[id].name}'")
  cause = if locks.is_empty() { "" } else { ", with {locks.join(", ")} locked open" }
  "this flow can't be contained: no valve shuts '{from}' off from '{to}'{cause}"
}

fn between(plant: Plant, from: Part, to: Part) -> Text {
  "from '{plant.name_of(from)}' to '{plant.name_of(to)}'"
}

fn links_on(plant: Plant, parts: [Part], kind: LinkKind) -> List<LinkId> {
  claim every id: LinkId {
    result.has(id) == (parts.has(:link(id)) and plant.link_is(id, kind))
  }

  parts.filter_map(part => if part is :link(id) and plant.links[id].kind == kind {
    id
  } else {
    none
  })
}
