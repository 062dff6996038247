// Why a lineup contains its flows. An open valve that isn't locked has a route at both ends, or
// else bleeds a cavity that's shut off from the routes. So an open path never leaves the sections
// that the routes pass, and each of those is contained.
part of lineups

spec fn is_beside_route(plant: Plant, lineup: Lineup, point: PointId) -> Bool {
  any passed: PointId {
    is_on_route(plant, lineup, passed) and zones.are_joined(plant, plant.locked, passed, point)
  }
}

spec fn is_passed_or_named(plant: Plant, mode: Mode, lineup: Lineup, point: PointId) -> Bool {
  if zones.is_air_gap(plant, point) {
    containment.is_named(mode, point)
  } else {
    is_on_route(plant, lineup, point)
  }
}

spec fn opens_only_onto_routes(plant: Plant, mode: Mode, lineup: Lineup) -> Bool {
  every id: LinkId, link in plant.links {
    if lineup.is_bleeding(id) {
      not is_beside_route(plant, lineup, link.from) and not is_beside_route(plant, lineup, link.to)
    } else if lineup.open.has(id) and not plant.locked.has(id) {
      is_passed_or_named(plant, mode, lineup, link.from)
        and is_passed_or_named(plant, mode, lineup, link.to)
    }
  }
}

proof fn bleeding_is_shut_off(plant: Plant, mode: Mode, lineup: Lineup, bleed: Bleed) {
  require cavities.are_sound(plant), is_lineup_for(plant, mode, lineup), lineup.bleeding.has(bleed)
  claim not is_beside_route(plant, lineup, bleed.point)

  zones.joins_each_point_to_itself(histories.pipes_alone(plant), [])
  prove every index, route in lineup.routes {
    every at, part in route.parts {
      if part is :point(id) { not cavities.is_in_cavity(plant, bleed, id) }
    }
  } by {
    cavities.route_stays_out(plant, bleed, mode.flows[index], route.parts, at)
  }

  prove every passed: PointId {
    if zones.are_joined(plant, plant.locked, passed, bleed.point) {
      not is_on_route(plant, lineup, passed)
    }
  } by {
    cavities.section_stays_out(plant, bleed, passed, bleed.point)
  }
}

proof fn route_passes_both_ends(plant: Plant, flow: Flow, route: Route, id: LinkId, end: PointId) {
  require routes.is_route_for(plant, flow, route), route.parts.has(:link(id))
  require Int(id) < plant.links.size, end == plant.links[id].from or end == plant.links[id].to
  claim route.parts.has(:point(end)) and Int(end) < plant.points.size
  claim if zones.is_air_gap(plant, end) { end == flow.to }
}

// A route could only get to a bleed by way of its cavity, and so by one of its blocks.
proof fn route_misses_bleed(plant: Plant, flow: Flow, route: Route, bleed: Bleed) {
  require cavities.is_sealed(plant, bleed), routes.is_route_for(plant, flow, route)
  require every block in bleed.blocks { not route.valves.has(block) }
  claim not route.valves.has(bleed.valve)

  if route.valves.has(bleed.valve) {
    // The route would pass the bleed's end in the cavity.
    route_passes_both_ends(plant, flow, route, bleed.valve, bleed.point)
    zones.joins_each_point_to_itself(histories.pipes_alone(plant), [])
    if route.parts.find(:point(bleed.point)) is some(at) {
      cavities.route_stays_out(plant, bleed, flow, route.parts, at)
    }
  }
}

proof fn valves_open_onto_routes(plant: Plant, mode: Mode, lineup: Lineup) {
  require cavities.are_sound(plant), is_lineup_for(plant, mode, lineup)
  claim opens_only_onto_routes(plant, mode, lineup)

  prove every bleed in lineup.bleeding { not is_beside_route(plant, lineup, bleed.point) } by {
    bleeding_is_shut_off(plant, mode, lineup, bleed)
  }

  prove every passed: PointId {
    every point: PointId {
      if is_on_route(plant, lineup, passed)
          and zones.are_joined(plant, plant.locked, passed, point) {
        not zones.is_air_gap(plant, point)
      }
    }
  }

  prove every id: LinkId, link in plant.links {
    if lineup.open.has(id) and not lineup.is_bleeding(id) and not plant.locked.has(id) {
      is_passed_or_named(plant, mode, lineup, link.from)
        and is_passed_or_named(plant, mode, lineup, link.to)
    }
  } by {
    if lineup.routes.find_where(route => route.valves.has(id)) is some(at) {
      // The route that opens a valve passes each of its ends.
      route_passes_both_ends(plant, mode.flows[at], lineup.routes[at], id, link.from)
      route_passes_both_ends(plant, mode.flows[at], lineup.routes[at], id, link.to)
    }
  }
}

proof fn link_stays_beside_routes(
  plant: Plant,
  mode: Mode,
  lineup: Lineup,
  a: PointId,
  b: PointId,
) {
  require opens_only_onto_routes(plant, mode, lineup), zones.are_linked(plant, lineup.open, a, b)
  require is_beside_route(plant, lineup, a)
  claim is_beside_route(plant, lineup, b)

  if zones.are_linked(plant, plant.locked, a, b) {
    zones.joining_is_an_equivalence(plant, plant.locked)
  } else {
    zones.joins_each_point_to_itself(plant, plant.locked)
  }
}

proof fn path_stays_beside_routes(plant: Plant, mode: Mode, lineup: Lineup, path: [PointId]) {
  require opens_only_onto_routes(plant, mode, lineup), zones.is_open_path(plant, lineup.open, path)
  require is_beside_route(plant, lineup, path[0])
  claim is_beside_route(plant, lineup, path[path.size - 1])

  if path.size > 1 {
    path_stays_beside_routes(plant, mode, lineup, path[..path.size - 1])
    link_stays_beside_routes(plant, mode, lineup, path[path.size - 2], path[path.size - 1])
  }
}

proof fn lineup_is_contained(plant: Plant, mode: Mode, lineup: Lineup) {
  require cavities.are_sound(plant), is_lineup_for(plant, mode, lineup)
  require every route in lineup.routes { routes.can_be_contained(plant, mode, route) }
  claim contains_flows(plant, mode, lineup)

  valves_open_onto_routes(plant, mode, lineup)

  prove every point: PointId {
    if is_beside_route(plant, lineup, point) {
      not containment.is_escape(plant, mode, lineup.open, point)
    }
  }

  prove every start: PointId {
    every point: PointId {
      if is_on_route(plant, lineup, start) and zones.are_joined(plant, lineup.open, start, point) {
        is_beside_route(plant, lineup, point)
      }
    }
  } by {
    zones.joins_each_point_to_itself(plant, plant.locked)
    prove every walk: zones.Walk {
      if zones.leads(plant, lineup.open, walk, start, point) {
        is_beside_route(plant, lineup, point)
      }
    } by {
      path_stays_beside_routes(plant, mode, lineup, walk.points)
    }
  }
}

proof fn lineup_bleeds_cavities(plant: Plant, mode: Mode, lineup: Lineup) {
  require cavities.are_sound(plant), is_lineup_for(plant, mode, lineup)
  require plant.locks_only_valves()
  require every bleed in plant.bleeds {
    if plant.locked.has(bleed.valve) { lineup.bleeding.has(bleed) or lineup.passes(bleed.valve) }
  }

  claim bleeds_cavities(plant, lineup)

  works_what_it_passes(plant, mode, lineup)
}
