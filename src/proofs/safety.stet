// Why a plant that's partway through its checklists is safe if its whole modes are. A unit only
// ever has part of one mode's valves open, and opening the rest closes no path.
part of safety

// A unit counts as in its old mode until it opens a valve that's closed in that mode.
spec fn in_whole_mode(draft: Draft, unit: Progress) -> History {
  was_open = histories.open_after(draft.lineups.items, unit.history)
  if unit.change is some(change) and any valve in unit.open { not was_open.has(valve) } {
    History { modes: unit.history + [change.to] }
  } else {
    History { modes: unit.history }
  }
}

proof fn whole_mode_has_fluid(draft: Draft, unit: Progress, point: PointId, fluid: FluidId) {
  require may_hold(draft, unit, point, fluid)
  claim histories.may_hold(
    draft.plant,
    draft.lineups.items,
    in_whole_mode(draft, unit).modes,
    point,
    fluid,
  )
}

spec fn in_whole_modes(draft: Draft, units: [Progress]) -> Gallery {
  Gallery { units: units.map(unit => in_whole_mode(draft, unit)) }
}

// The whole modes can be in use at once, have every valve open that was, and hold the same fluids.
proof fn whole_modes_are_no_safer(draft: Draft, units: [Progress], meeting: Meeting) {
  require follow_sheets(draft, units), has_fluid_at_ends(draft, units, meeting)

  spec (plant, lined_up) = (draft.plant, draft.lineups.items)
  spec gallery = in_whole_modes(draft, units)
  spec start = meeting.path[0]
  spec end = meeting.path[meeting.path.size - 1]

  claim galleries.is_possible(plant, gallery)
  claim every at, unit in units {
    every valve in unit.open { galleries.open_valves(lined_up, gallery)[at].has(valve) }
  }

  claim histories.may_hold(
    plant,
    lined_up,
    gallery.units[start.unit].modes,
    start.point,
    meeting.first,
  )
  claim histories.may_hold(plant, lined_up, gallery.units[end.unit].modes, end.point, meeting.last)

  prove every unit in units {
    histories.is_history(plant, in_whole_mode(draft, unit).modes)
  }

  whole_mode_has_fluid(draft, units[start.unit], start.point, meeting.first)
  whole_mode_has_fluid(draft, units[end.unit], end.point, meeting.last)
}

proof fn fewer_valves_keep_apart(
  plant: Plant,
  open: [LinkId],
  valves: [LinkId],
  path: List<PointId>,
) {
  require mixing.keeps_mains_apart(plant, open), zones.is_open_path(plant, valves, path)
  claim if every valve in valves { open.has(valve) } {
    not mixing.hold_incompatible_fluids(plant, path[0], path[path.size - 1])
  }

  (first, last) = (path[0], path[path.size - 1])
  if every valve in valves { open.has(valve) } {
    zones.more_links_join(plant, valves, plant, open, first, last)
  }
}
