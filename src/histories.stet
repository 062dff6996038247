// What a unit holds after any run of the requested changes. These are the terms of the claims about
// standing fluid, and none of this is built. A history lists the modes that a unit has been in.
import ./cavities
import ./lineups { Lineup }
import ./mixing
import ./plant { FluidId, Link, LinkId, ModeId, Part, Plant, Point, PointId }
import ./zones

// A history of any length.
pub spec data History { modes: List<ModeId> }

// A unit may begin in any mode.
pub spec fn is_history(plant: Plant, history: [ModeId]) -> Bool {
  history.size > 0
    and (every mode in history { Int(mode) < plant.modes.size })
    and every at in 1..history.size {
      any change in plant.changes { change.from == history[at - 1] and change.to == history[at] }
    }
}

pub spec fn is_junction(plant: Plant, id: PointId) -> Bool {
  plant.points.get(Int(id)) is some(point) and point.kind is :junction
}

// The unit's own piping, cut off at each main as if that were an air gap.
pub spec fn unit_alone(plant: Plant) -> Plant {
  claim result.links == plant.links and result.points.size == plant.points.size
  claim every id: PointId {
    zones.is_air_gap(result, id)
      == (zones.is_air_gap(plant, id) or zones.is_main_or_closed_drain(plant, id))
  }

  points = plant.points.map(point => if point.kind is :junction {
    point
  } else {
    Point { ..point, kind: :air_gap }
  })

  Plant { ..plant, points }
}

// The same, with a valve in place of each pump.
pub spec fn pipes_alone(plant: Plant) -> Plant {
  links =
    plant.links.map(link => if link.kind is :pump { Link { ..link, kind: :valve } } else { link })
  unit_alone(Plant { ..plant, links })
}

// Whether a flow passes a junction, or one that `piping` joins to it with just these valves open.
pub spec fn is_near_flow(
  plant: Plant,
  piping: Plant,
  open: [LinkId],
  lineup: Lineup,
  point: PointId,
) -> Bool {
  is_junction(plant, point) and any passed: PointId {
    is_junction(plant, passed)
      and lineups.is_on_route(plant, lineup, passed)
      and zones.are_joined(piping, open, passed, point)
  }
}

// A flow flushes the junctions that it passes, and those that plain pipe joins to them in the unit.
// Bleeding clears a cavity just as well.
pub spec fn flushes(plant: Plant, lineup: Lineup, point: PointId) -> Bool {
  is_near_flow(plant, pipes_alone(plant), [], lineup, point)
    or any bleed in lineup.bleeding { cavities.is_in_cavity(plant, bleed, point) }
}

// A flow's fluid gets further than it flushes, since neither a stopped pump nor a locked-open valve
// stops it.
pub spec fn wets(plant: Plant, lineup: Lineup, point: PointId) -> Bool {
  is_near_flow(plant, unit_alone(plant), plant.locked, lineup, point)
}

// Whether a lineup joins a point to a main of this fluid. A closed drain doesn't count.
pub spec fn is_open_to(plant: Plant, lineup: Lineup, point: PointId, fluid: FluidId) -> Bool {
  any id: PointId, main in plant.points {
    main.kind == :main(fluid) and zones.are_joined(plant, lineup.open, id, point)
  }
}

// Whether a fluid is left at a point. A unit begins empty. A point gains the fluids that wet it,
// and keeps them until it's flushed.
pub spec fn is_left(
  plant: Plant,
  lined_up: [Lineup],
  history: [ModeId],
  point: PointId,
  fluid: FluidId,
) -> Bool {
  mode = history.last() else return false
  lineup = lined_up.get(Int(mode)) else return false
  (wets(plant, lineup, point) and is_open_to(plant, lineup, point, fluid))
    or (not flushes(plant, lineup, point)
      and is_left(plant, lined_up, history[..history.size - 1], point, fluid))
}

// The same, for just what one mode of the history left.
pub spec fn is_left_by(
  plant: Plant,
  lined_up: [Lineup],
  history: [ModeId],
  left: Sample,
  left_by: ModeId,
) -> Bool {
  mode = history.last() else return false
  lineup = lined_up.get(Int(mode)) else return false
  (mode == left_by
      and wets(plant, lineup, left.point)
      and is_open_to(plant, lineup, left.point, left.fluid))
    or (not flushes(plant, lineup, left.point)
      and is_left_by(plant, lined_up, history[..history.size - 1], left, left_by))
}

// Whether a fluid may be at a point while the last mode's valves are open. Flushing takes a while,
// so that covers what the unit held as it entered the mode, as well as what it holds in the end.
pub spec fn may_hold(
  plant: Plant,
  lined_up: [Lineup],
  history: [ModeId],
  point: PointId,
  fluid: FluidId,
) -> Bool {
  mixing.carries(plant, point, fluid)
    or is_left(plant, lined_up, history, point, fluid)
    or is_left(plant, lined_up, before_last(history), point, fluid)
}

pub spec fn before_last(history: [ModeId]) -> [ModeId] { history[..max(history.size - 1, 0)] }

// The valves that are open in the last mode.
pub spec fn open_after(lined_up: [Lineup], history: [ModeId]) -> [LinkId] {
  mode = history.last() else return []
  lineup = lined_up.get(Int(mode)) else return []
  lineup.open
}

// Some fluid at a point.
pub data Sample { point: PointId, fluid: FluidId }

pub spec fn mix_in_unit(
  plant: Plant,
  lined_up: [Lineup],
  history: [ModeId],
  a: Sample,
  b: Sample,
) -> Bool {
  is_history(plant, history)
    and may_hold(plant, lined_up, history, a.point, a.fluid)
    and may_hold(plant, lined_up, history, b.point, b.fluid)
    and zones.are_joined(plant, open_after(lined_up, history), a.point, b.point)
    and mixing.must_not_meet(plant, a.fluid, b.fluid)
}

// Whether no history ends with an open path in the unit between incompatible fluids.
pub spec fn keeps_fluids_apart(plant: Plant, lined_up: [Lineup]) -> Bool {
  every history: History {
    every a: Sample {
      every b: Sample { not mix_in_unit(plant, lined_up, history.modes, a, b) }
    }
  }
}

// Whether one of these parts is a junction that an open path inside the unit joins to a point.
pub spec fn picks_up(plant: Plant, open: [LinkId], parts: [Part], point: PointId) -> Bool {
  any passed: PointId {
    is_junction(plant, passed)
      and parts.has(:point(passed))
      and zones.are_joined(unit_alone(plant), open, passed, point)
  }
}

// Whether a flow picks up what's at a point, and later gets to `main`, or to a main or a closed
// drain that no valve can shut off from it.
pub spec fn carries_into(plant: Plant, lineup: Lineup, point: PointId, main: PointId) -> Bool {
  any route in lineup.routes {
    any at, part in route.parts {
      part is :point(reached)
        and zones.is_main_or_closed_drain(plant, reached)
        and zones.are_joined(plant, plant.locked, reached, main)
        and picks_up(plant, lineup.open, route.parts[..at], point)
    }
  }
}

// Whether a point is a main that's allowed to meet something that this fluid mustn't.
pub spec fn is_spoiled_by(plant: Plant, main: PointId, fluid: FluidId) -> Bool {
  plant.points.get(Int(main)) is some(point) and point.kind is :main(own) and any other: FluidId {
    mixing.must_not_meet(plant, fluid, other) and not mixing.must_not_meet(plant, own, other)
  }
}

// Whether a route passes a main of a fluid, and later the point or one that an open path inside the
// unit joins to it.
pub spec fn supplies(plant: Plant, lineup: Lineup, sample: Sample) -> Bool {
  opaque
  any route in lineup.routes {
    any at in 0..route.parts.size { supplies_from(plant, lineup.open, route.parts, at, sample) }
  }
}

pub spec fn supplies_from(
  plant: Plant,
  open: [LinkId],
  parts: [Part],
  at: Int,
  sample: Sample,
) -> Bool {
  parts.get(at) is some(:point(id))
    and plant.points.get(Int(id)) is some(main)
    and main.kind == :main(sample.fluid)
    and picks_up(plant, open, parts[at..], sample.point)
}

// Whether some of a leftover was supplied by the mode that left it.
pub spec fn was_supplied(
  plant: Plant,
  lined_up: [Lineup],
  history: [ModeId],
  left: Sample,
) -> Bool {
  any left_by: ModeId {
    is_left_by(plant, lined_up, history, left, left_by)
      and lined_up.get(Int(left_by)) is some(lineup)
      and supplies(plant, lineup, left)
  }
}

// Whether the last change of a history carries a leftover into a main that it spoils. To be
// excused, it has to be open to a main of its fluid in the new mode, and supplied again if it was
// supplied.
pub spec fn spoils_main(
  plant: Plant,
  lined_up: [Lineup],
  history: [ModeId],
  left: Sample,
  main: PointId,
) -> Bool {
  mode = history.last() else return false
  lineup = lined_up.get(Int(mode)) else return false
  is_history(plant, history)
    and is_left(plant, lined_up, before_last(history), left.point, left.fluid)
    and carries_into(plant, lineup, left.point, main)
    and is_spoiled_by(plant, main, left.fluid)
    and (not is_open_to(plant, lineup, left.point, left.fluid)
      or (was_supplied(plant, lined_up, before_last(history), left)
        and not supplies(plant, lineup, left)))
}

pub spec fn keeps_mains_clean(plant: Plant, lined_up: [Lineup]) -> Bool {
  every history: History {
    every left: Sample {
      every main: PointId { not spoils_main(plant, lined_up, history.modes, left, main) }
    }
  }
}
