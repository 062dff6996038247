// Why a lineup contains its flows. An open valve has a route at both ends, so an open path never
// leaves the sections that the routes pass, and each of those is contained.
part of lineups

spec fn is_beside_route(plant: Plant, lineup: Lineup, point: PointId) -> Bool {
  any passed: PointId {
    is_on_route(plant, lineup, passed) and zones.are_joined(plant, [], passed, point)
  }
}

spec fn is_passed_or_named(plant: Plant, mode: Mode, lineup: Lineup, point: PointId) -> Bool {
  if zones.is_air_gap(plant, point) {
    containment.is_named(mode, point)
  } else {
    is_on_route(plant, lineup, point)
  }
}

spec fn opens_only_onto_routes(plant: Plant, mode: Mode, lineup: Lineup) -> Bool {
  every id: LinkId, link in plant.links {
    if lineup.open.has(id) {
      is_passed_or_named(plant, mode, lineup, link.from)
        and is_passed_or_named(plant, mode, lineup, link.to)
    }
  }
}

proof fn route_passes_both_ends(plant: Plant, flow: Flow, route: Route, id: LinkId, end: PointId) {
  require routes.is_route_for(plant, flow, route), route.parts.has(:link(id))
  require Int(id) < plant.links.size, end == plant.links[id].from or end == plant.links[id].to
  claim route.parts.has(:point(end)) and Int(end) < plant.points.size
  claim if zones.is_air_gap(plant, end) { end == flow.to }
}

proof fn valves_open_onto_routes(plant: Plant, mode: Mode, lineup: Lineup) {
  require is_lineup_for(plant, mode, lineup)
  claim opens_only_onto_routes(plant, mode, lineup)

  prove every id: LinkId, link in plant.links {
    if lineup.open.has(id) {
      is_passed_or_named(plant, mode, lineup, link.from)
        and is_passed_or_named(plant, mode, lineup, link.to)
    }
  } by {
    if lineup.routes.find_where(route => route.valves.has(id)) is some(at) {
      route_passes_both_ends(plant, mode.flows[at], lineup.routes[at], id, link.from)
      route_passes_both_ends(plant, mode.flows[at], lineup.routes[at], id, link.to)
    }
  }
}

proof fn link_stays_beside_routes(
  plant: Plant,
  mode: Mode,
  lineup: Lineup,
  a: PointId,
  b: PointId,
) {
  require opens_only_onto_routes(plant, mode, lineup), zones.are_linked(plant, lineup.open, a, b)
  require is_beside_route(plant, lineup, a)
  claim is_beside_route(plant, lineup, b)

  if zones.are_linked(plant, [], a, b) {
    zones.joining_is_an_equivalence(plant, [])
  } else {
    zones.joins_each_point_to_itself(plant, [])
  }
}

proof fn path_stays_beside_routes(plant: Plant, mode: Mode, lineup: Lineup, path: [PointId]) {
  require opens_only_onto_routes(plant, mode, lineup), zones.is_open_path(plant, lineup.open, path)
  require is_beside_route(plant, lineup, path[0])
  claim is_beside_route(plant, lineup, path[path.size - 1])

  if path.size > 1 {
    path_stays_beside_routes(plant, mode, lineup, path[..path.size - 1])
    link_stays_beside_routes(plant, mode, lineup, path[path.size - 2], path[path.size - 1])
  }
}

proof fn lineup_is_contained(plant: Plant, mode: Mode, lineup: Lineup) {
  require is_lineup_for(plant, mode, lineup)
  require every route in lineup.routes { routes.can_be_contained(plant, mode, route) }
  claim contains_flows(plant, mode, lineup)

  valves_open_onto_routes(plant, mode, lineup)
  prove every point: PointId {
    if is_on_route(plant, lineup, point) { containment.is_contained(plant, mode, [], point) }
  }

  prove every point: PointId {
    if is_beside_route(plant, lineup, point) {
      not containment.is_leak(plant, mode, lineup.open, point)
    }
  }

  prove every start: PointId {
    every point: PointId {
      if is_on_route(plant, lineup, start) and zones.are_joined(plant, lineup.open, start, point) {
        is_beside_route(plant, lineup, point)
      }
    }
  } by {
    zones.joins_each_point_to_itself(plant, [])
    prove every walk: zones.Walk {
      if zones.leads(plant, lineup.open, walk, start, point) {
        is_beside_route(plant, lineup, point)
      }
    } by {
      path_stays_beside_routes(plant, mode, lineup, walk.points)
    }
  }
}
