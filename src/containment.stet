// Where a flow may run without escaping to a main or a drain that its mode doesn't name.
import ./plant { Flow, LinkId, Mode, Part, Plant, PointId }
import ./zones

pub spec fn is_named(mode: Mode, point: PointId) -> Bool {
  any flow in mode.flows {
    flow.from == point or flow.to == point or flow.via.has(:point(point))
  }
}

// To name a main is to name all that's piped to it with no valve, such as its tank.
pub spec fn is_part_of_named_main(plant: Plant, mode: Mode, point: PointId) -> Bool {
  any main: PointId {
    is_named(mode, main)
      and zones.is_main_or_closed_drain(plant, main)
      and zones.are_joined(plant, [], main, point)
  }
}

// Whether fluid that gets to a point is in a main that the mode doesn't name, or spills from there
// into an air gap that it doesn't.
pub spec fn is_escape(plant: Plant, mode: Mode, open: [LinkId], point: PointId) -> Bool {
  is_ours = is_part_of_named_main(plant, mode, point)
  (zones.is_main_or_closed_drain(plant, point) and not is_ours) or any gap: PointId {
    zones.spills(plant, open, point, gap)
      and not is_named(mode, gap)
      and not (is_ours and zones.spills(plant, [], point, gap))
  }
}

// Whether no open path leads from `start` to a point where fluid escapes.
pub spec fn is_contained(plant: Plant, mode: Mode, open: [LinkId], start: PointId) -> Bool {
  every point: PointId {
    if zones.are_joined(plant, open, start, point) { not is_escape(plant, mode, open, point) }
  }
}

fn named_points(flow: Flow) -> List<PointId> {
  claim every point in result {
    flow.from == point or flow.to == point or flow.via.has(:point(point))
  }

  [flow.from, flow.to] + flow.via.filter_map(part => if part is :point(id) { id } else { none })
}

// The points that a flow has to keep out of, each with the main or drain that it would escape to.
pub fn escapes_of(plant: Plant, mode: Mode, flow: Flow) -> Map<Part, PointId> {
  claim every id: PointId, point in plant.points {
    point.kind is :air_gap or result.has(:point(id)) or is_contained(plant, mode, plant.locked, id)
  }

  (piped, sections) = (zones.zones_of(plant, []), zones.sections_of(plant))
  outlets = zones.outlets_of(plant, piped)
  by_section = escapes_by_section(plant, mode, piped, outlets, sections)
  named = Set.of(named_points(flow))

  var escapes = Map<Part, PointId>()
  for id: PointId, point in plant.points {
    invariant every done: PointId {
      if Int(done) < id {
        zones.is_air_gap(plant, done)
          or escapes.has(:point(done))
          or is_contained(plant, mode, plant.locked, done)
      }
    }

    if point.kind is :air_gap { continue }  // A flow ends there, whatever empties it.

    if point.fluid() is not none and not has_named_main(plant, named, outlets[piped[id]]) {
      escapes[:point(id)] = id  // Another flow's main isn't a short cut either.
    } else if by_section.get(sections[id]) is some(outlet) {
      escapes[:point(id)] = outlet
    }
  }

  escapes
}

// The sections that are open to a main or a drain that the mode doesn't name, each with the first
// of those. To name a main is only to name what's `piped` to it, which may be part of its section.
fn escapes_by_section(
  plant: Plant,
  mode: Mode,
  piped: zones.Zones,
  outlets: zones.Outlets,
  sections: zones.Zones,
) -> Map<PointId, PointId> {
  proved require zones.are_zones(plant, [], piped), sections.items.size == plant.points.size
  proved require zones.lists_outlets(plant, piped, outlets),
    zones.has_no_stray_mains(plant, piped, outlets)
  claim every id: PointId, point in plant.points {
    point.kind is :air_gap
      or result.has(sections[id])
      or not is_escape(plant, mode, plant.locked, id)
  }

  named = Set.of(mode.flows.flat_map(flow => named_points(flow)))
  prove every point: PointId {
    if named.has(point) { is_named(mode, point) }
  }

  var escapes = Map<PointId, PointId>()
  for id: PointId, point in plant.points {
    invariant every done: PointId {
      if Int(done) < id {
        zones.is_air_gap(plant, done)
          or escapes.has(sections[done])
          or is_contained(plant, mode, [], done)
      }
    }

    proof named_outlets_contain(plant, mode, piped, outlets, id)
    if point.kind is :air_gap or has_named_main(plant, named, outlets[piped[id]]) { continue }
    outlet = outlets[piped[id]].first_where(outlet => not named.has(outlet)) else continue
    _ = escapes.get_or_insert(sections[id], outlet)
  }

  ends = plant.locked.map(valve => (plant.links[valve].from, plant.links[valve].to))
  both_ways = ends + ends.map(((from, to)) => (to, from))
  prove every inlet: PointId {
    every gap: PointId {
      if zones.spills(plant, plant.locked, inlet, gap) {
        zones.spills(plant, [], inlet, gap) or both_ways.has((inlet, gap))
      }
    }
  }

  spec piped_escapes = escapes
  for at, (inlet, gap) in both_ways {
    invariant every section: PointId {
      if piped_escapes.has(section) { escapes.has(section) }
    }

    invariant every (from, to) in both_ways[..at] {
      if zones.is_air_gap(plant, to) and not named.has(to) {
        sections.items.get(Int(from)) is some(section) and escapes.has(section)
      }
    }

    if plant.points[gap].kind is :air_gap and not named.has(gap) {
      _ = escapes.get_or_insert(sections[inlet], gap)
    }
  }

  proof zones.joins_each_point_to_itself(plant, [])

  escapes
}

fn has_named_main(plant: Plant, named: Set<PointId>, outlets: [PointId]) -> Bool {
  outlets.any(outlet => plant.points[outlet].fluid() is not none and named.has(outlet))
}

// With every valve closed, what's piped together is contained if the mode names one of its mains,
// or all of its outlets.
proof fn named_outlets_contain(
  plant: Plant,
  mode: Mode,
  piped: zones.Zones,
  outlets: zones.Outlets,
  start: PointId,
) {
  require zones.are_zones(plant, [], piped), Int(start) < plant.points.size
  require zones.lists_outlets(plant, piped, outlets),
    zones.has_no_stray_mains(plant, piped, outlets)
  claim every main: PointId {
    if zones.is_outlet(piped, outlets, start, main)
        and zones.is_main_or_closed_drain(plant, main)
        and is_named(mode, main) {
      is_contained(plant, mode, [], start)
    }
  }

  claim if every outlet: PointId {
    if zones.is_outlet(piped, outlets, start, outlet) { is_named(mode, outlet) }
  } {
    is_contained(plant, mode, [], start)
  }
}
