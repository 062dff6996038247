// The rules about joining fluids, for the whole plant. They hold whatever each unit has done, and
// however far it has got with a checklist. None of this is built.
part proofs/safety

import ./drafts { Draft }
import ./galleries { Gallery, Leak, Meeting }
import ./histories { History }
import ./mixing
import ./plant { Change, FluidId, LinkId, ModeId, Plant, PointId }
import ./steps { Step }
import ./zones

// A unit that has been in the modes of `history`. If it's leaving the last of them, `done` has its
// steps so far. `open` has any of the valves that are now open.
pub spec data Progress {
  history: List<ModeId>,
  change: Change?,
  done: List<Step>,
  open: List<LinkId>,
}

spec fn is_consistent(draft: Draft, unit: Progress) -> Bool {
  if not histories.is_history(draft.plant, unit.history) { return false }
  mode = unit.history[unit.history.size - 1]
  is_requested = if unit.change is some(change) {
    draft.plant.changes.has(change)
      and change.from == mode
      and Int(change.to) < draft.plant.modes.size
  } else {
    unit.done.size == 0
  }

  is_requested and every valve in unit.open { steps.is_open(draft.lineups[mode], unit.done, valve) }
}

// Whether a unit is in, entering or leaving one of these modes.
spec fn occupies(unit: Progress, group: [ModeId]) -> Bool {
  (unit.history.last() is some(mode) and group.has(mode))
    or (unit.change is some(change) and group.has(change.to))
}

spec fn take_turns(plant: Plant, units: [Progress]) -> Bool {
  every group in plant.turn_groups {
    every i, one in units {
      every j, other in units {
        i == j or not (occupies(one, group) and occupies(other, group))
      }
    }
  }
}

// A checklist only begins once the unit has been in its mode long enough to be flushed.
spec fn may_hold(draft: Draft, unit: Progress, point: PointId, fluid: FluidId) -> Bool {
  (plant, lined_up) = (draft.plant, draft.lineups.items)
  mixing.carries(plant, point, fluid)
    or histories.is_left(plant, lined_up, unit.history, point, fluid)
    or (unit.change is none
      and histories.is_left(plant, lined_up, histories.before_last(unit.history), point, fluid))
}

// Whether the plant can be like this at one moment, if its operators follow the sheets.
spec fn follow_sheets(draft: Draft, units: [Progress]) -> Bool {
  units.size == draft.plant.units.size
    and take_turns(draft.plant, units)
    and (every unit in units { is_consistent(draft, unit) })
    and every unit in units {
      if unit.change is some(change) {
        draft.steps_of(change) returns _ and unit.done.is_prefix_of(draft.steps_of(change))
      }
    }
}

// Whether each end of a meeting's path may hold that end's fluid.
spec fn has_fluid_at_ends(draft: Draft, units: [Progress], meeting: Meeting) -> Bool {
  meeting.path.first() is some(start)
    and meeting.path.last() is some(end)
    and units.get(start.unit) is some(one)
    and units.get(end.unit) is some(other)
    and may_hold(draft, one, start.point, meeting.first)
    and may_hold(draft, other, end.point, meeting.last)
}

// At no step does an open path join two incompatible fluids, whether they stand in a main, were
// left in a unit, or come through another unit.
pub proof fn no_step_joins_incompatible_fluids(draft: Draft, units: [Progress], meeting: Meeting) {
  require follow_sheets(draft, units), has_fluid_at_ends(draft, units, meeting)
  require galleries.is_open_path(draft.plant, units.map(unit => unit.open), meeting.path)
  claim not mixing.must_not_meet(draft.plant, meeting.first, meeting.last)

  gallery = in_whole_modes(draft, units)
  whole_modes_are_no_safer(draft, units, meeting)
  prove galleries.is_open_path(
    draft.plant,
    galleries.open_valves(draft.lineups.items, gallery),
    meeting.path,
  )

  // This is what a Draft claims of whole modes.
  prove not galleries.mixes(draft.plant, draft.lineups.items, gallery, meeting)
}

// At no step would one leaking valve, in any one unit, join two fluids that are double-isolated.
pub proof fn no_leak_joins_isolated_fluids(
  draft: Draft,
  units: [Progress],
  leak: Leak,
  meeting: Meeting,
) {
  require follow_sheets(draft, units), has_fluid_at_ends(draft, units, meeting)
  require galleries.is_leaky_path(draft.plant, units.map(unit => unit.open), leak, meeting.path)
  claim not mixing.is_isolated_from(draft.plant, meeting.first, meeting.last)

  gallery = in_whole_modes(draft, units)
  whole_modes_are_no_safer(draft, units, meeting)
  prove galleries.is_leaky_path(
    draft.plant,
    galleries.open_valves(draft.lineups.items, gallery),
    leak,
    meeting.path,
  )

  // This is what a Draft claims of whole modes.
  prove not galleries.leak_mixes(draft.plant, draft.lineups.items, gallery, leak, meeting)
}

// At no step of a change does an open path in the unit join two mains of incompatible fluids. The
// path may use any of the valves that are open after the first `done` steps.
//
// This covers less of the plant than the claims above, but supposes nothing about turns or
// flushing. So it still holds if an operator doesn't wait, or if the turns can never be kept, when
// they say nothing.
pub proof fn no_step_joins_incompatible_mains(
  draft: Draft,
  change: Change,
  done: Int,
  valves: [LinkId],
  path: List<PointId>,
) {
  require Int(change.from) < draft.lineups.items.size, Int(change.to) < draft.lineups.items.size
  require zones.is_open_path(draft.plant, valves, path)
  claim if 0 <= done <= draft.steps_of(change).size and every valve in valves {
    steps.is_open(draft.lineups[change.from], draft.steps_of(change)[..done], valve)
  } {
    not mixing.hold_incompatible_fluids(draft.plant, path[0], path[path.size - 1])
  }

  fewer_valves_keep_apart(draft.plant, draft.lineups[change.from].open, valves, path)
  fewer_valves_keep_apart(draft.plant, draft.lineups[change.to].open, valves, path)
}
