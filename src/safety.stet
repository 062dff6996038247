// The rules about joining fluids, for the whole plant. They hold whatever each unit has done, and
// however far it has got with a checklist. None of this is built.
import ./drafts { Draft }
import ./galleries { Gallery, Leak, Meeting }
import ./histories { History }
import ./mixing
import ./plant { Change, FluidId, LinkId, ModeId, Plant, PointId }
import ./steps { Step }

// A unit that has been in the modes of `history`. If it's leaving the last of them, `done` has its
// steps so far. `open` has any of the valves that are now open.
pub spec data Progress {
  history: List<ModeId>,
  change: Change?,
  done: List<Step>,
  open: List<LinkId>,
}

spec fn is_consistent(draft: Draft, unit: Progress) -> Bool {
  if not histories.is_history(draft.plant, unit.history) { return false }
  mode = unit.history[unit.history.size - 1]
  is_requested = if unit.change is some(change) {
    draft.plant.changes.has(change)
      and change.from == mode
      and Int(change.to) < draft.plant.modes.size
  } else {
    unit.done.size == 0
  }

  is_requested and every valve in unit.open { steps.is_open(draft.lineups[mode], unit.done, valve) }
}

// Whether a unit is in, entering or leaving one of these modes.
spec fn occupies(unit: Progress, group: [ModeId]) -> Bool {
  (unit.history.last() is some(mode) and group.has(mode))
    or (unit.change is some(change) and group.has(change.to))
}

spec fn take_turns(plant: Plant, units: [Progress]) -> Bool {
  every group in plant.turn_groups {
    every i, one in units {
      every j, other in units {
        i == j or not (occupies(one, group) and occupies(other, group))
      }
    }
  }
}

// A checklist only begins once the unit has been in its mode long enough to be flushed.
spec fn may_hold(draft: Draft, unit: Progress, point: PointId, fluid: FluidId) -> Bool {
  (plant, lined_up) = (draft.plant, draft.lineups.items)
  mixing.carries(plant, point, fluid)
    or histories.is_left(plant, lined_up, unit.history, point, fluid)
    or (unit.change is none
      and histories.is_left(plant, lined_up, histories.before_last(unit.history), point, fluid))
}

// At no step does an open path join two incompatible fluids, whether they stand in a main, were
// left in a unit, or come through another unit.
pub proof fn no_step_joins_incompatible_fluids(draft: Draft, units: [Progress], meeting: Meeting) {
  require units.size == draft.plant.units.size, take_turns(draft.plant, units)
  require every unit in units { is_consistent(draft, unit) }
  require every unit in units {
    if unit.change is some(change) {
      draft.steps_of(change) returns _ and unit.done.is_prefix_of(draft.steps_of(change))
    }
  }

  require galleries.is_open_path(draft.plant, units.map(unit => unit.open), meeting.path)

  spec start = meeting.path[0]
  spec end = meeting.path[meeting.path.size - 1]

  require may_hold(draft, units[start.unit], start.point, meeting.first)
  require may_hold(draft, units[end.unit], end.point, meeting.last)

  claim not mixing.must_not_meet(draft.plant, meeting.first, meeting.last)

  // The path is still open if each unit opens the rest of a whole mode's valves.
  gallery = Gallery { units: units.map(unit => in_whole_mode(draft, unit)) }
  open = galleries.open_valves(draft.lineups.items, gallery)
  prove every at, unit in units {
    every valve in unit.open { open[at].has(valve) }
  }

  prove galleries.is_open_path(draft.plant, open, meeting.path)
  prove every unit in units {
    histories.is_history(draft.plant, in_whole_mode(draft, unit).modes)
  }

  prove galleries.is_possible(draft.plant, gallery)
  whole_mode_has_fluid(draft, units[start.unit], start.point, meeting.first)

  // The same goes for the fluid at the other end.
  whole_mode_has_fluid(draft, units[end.unit], end.point, meeting.last)

  // This is what a Draft claims of whole modes.
  prove not galleries.mixes(draft.plant, draft.lineups.items, gallery, meeting)
}

// At no step would one leaking valve, in any one unit, join two fluids that are double-isolated.
pub proof fn no_leak_joins_isolated_fluids(
  draft: Draft,
  units: [Progress],
  leak: Leak,
  meeting: Meeting,
) {
  require units.size == draft.plant.units.size, take_turns(draft.plant, units)
  require every unit in units { is_consistent(draft, unit) }
  require every unit in units {
    if unit.change is some(change) {
      draft.steps_of(change) returns _ and unit.done.is_prefix_of(draft.steps_of(change))
    }
  }

  require galleries.is_leaky_path(draft.plant, units.map(unit => unit.open), leak, meeting.path)

  spec start = meeting.path[0]
  spec end = meeting.path[meeting.path.size - 1]

  require may_hold(draft, units[start.unit], start.point, meeting.first)
  require may_hold(draft, units[end.unit], end.point, meeting.last)

  claim not mixing.is_isolated_from(draft.plant, meeting.first, meeting.last)

  // The path is still open if each unit opens the rest of a whole mode's valves.
  gallery = Gallery { units: units.map(unit => in_whole_mode(draft, unit)) }
  open = galleries.open_valves(draft.lineups.items, gallery)
  prove every at, unit in units {
    every valve in unit.open { open[at].has(valve) }
  }

  prove galleries.is_leaky_path(draft.plant, open, leak, meeting.path)
  prove every unit in units {
    histories.is_history(draft.plant, in_whole_mode(draft, unit).modes)
  }

  prove galleries.is_possible(draft.plant, gallery)
  whole_mode_has_fluid(draft, units[start.unit], start.point, meeting.first)

  // The same goes for the fluid at the other end.
  whole_mode_has_fluid(draft, units[end.unit], end.point, meeting.last)

  // This is what a Draft claims of whole modes.
  prove not galleries.leak_mixes(draft.plant, draft.lineups.items, gallery, leak, meeting)
}

// A unit counts as in its old mode until it opens a valve that's closed in that mode.
spec fn in_whole_mode(draft: Draft, unit: Progress) -> History {
  was_open = histories.open_after(draft.lineups.items, unit.history)
  if unit.change is some(change) and any valve in unit.open { not was_open.has(valve) } {
    History { modes: unit.history + [change.to] }
  } else {
    History { modes: unit.history }
  }
}

proof fn whole_mode_has_fluid(draft: Draft, unit: Progress, point: PointId, fluid: FluidId) {
  require may_hold(draft, unit, point, fluid)
  claim histories.may_hold(
    draft.plant,
    draft.lineups.items,
    in_whole_mode(draft, unit).modes,
    point,
    fluid,
  )
}
