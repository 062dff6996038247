// All the units at one moment, and the paths that run from one to another. These are the terms of
// the claims about the whole plant, and none of this is built.
import ./histories { History }
import ./lineups { Lineup }
import ./mixing
import ./plant { FluidId, LinkId, ModeId, Plant, PointId }
import ./zones

// Each unit has the valves of the last mode in its history open.
pub spec data Gallery { units: List<History> }

pub spec fn is_possible(plant: Plant, gallery: Gallery) -> Bool {
  gallery.units.size == plant.units.size
    and (every unit in gallery.units { histories.is_history(plant, unit.modes) })
    and every group in plant.turn_groups {
      every i, one in gallery.units {
        every j, other in gallery.units {
          i == j or not (is_in_group(one, group) and is_in_group(other, group))
        }
      }
    }
}

pub spec fn is_in_group(unit: History, group: [ModeId]) -> Bool {
  unit.modes.last() is some(mode) and group.has(mode)
}

// A point of one unit. Every unit has a place at each main, and those are all the same main.
pub spec data Place { unit: Int, point: PointId }

// `open` has each unit's open valves.
pub spec fn are_adjacent(plant: Plant, open: [List<LinkId>], a: Place, b: Place) -> Bool {
  0 <= a.unit < open.size
    and if a.unit == b.unit {
      zones.are_linked(plant, open[a.unit], a.point, b.point)
    } else {
      a.point == b.point and zones.is_main_or_closed_drain(plant, a.point)
    }
}

pub spec fn is_open_path(plant: Plant, open: [List<LinkId>], path: [Place]) -> Bool {
  path.size > 0
    and (every place in path { 0 <= place.unit < open.size })
    and every at in 1..path.size { are_adjacent(plant, open, path[at - 1], path[at]) }
}

// A path through any of the units, with a fluid at each end.
pub spec data Meeting { path: List<Place>, first: FluidId, last: FluidId }

pub spec fn open_valves(lined_up: [Lineup], gallery: Gallery) -> [List<LinkId>] {
  claim result.size == gallery.units.size
  claim every at, unit in gallery.units { result[at] == histories.open_after(lined_up, unit.modes) }

  gallery.units.map(unit => histories.open_after(lined_up, unit.modes))
}

pub spec fn mixes(plant: Plant, lined_up: [Lineup], gallery: Gallery, meeting: Meeting) -> Bool {
  if not is_open_path(plant, open_valves(lined_up, gallery), meeting.path) { return false }
  (a, b) = (meeting.path[0], meeting.path[meeting.path.size - 1])
  histories.may_hold(plant, lined_up, gallery.units[a.unit].modes, a.point, meeting.first)
    and histories.may_hold(plant, lined_up, gallery.units[b.unit].modes, b.point, meeting.last)
    and mixing.must_not_meet(plant, meeting.first, meeting.last)
}

pub spec fn is_safe(plant: Plant, lined_up: [Lineup], gallery: Gallery) -> Bool {
  opaque
  every meeting: Meeting { not mixes(plant, lined_up, gallery, meeting) }
}

// Whether no open path anywhere in the plant joins incompatible fluids, whatever the units have
// done.
pub spec fn keeps_fluids_apart(plant: Plant, lined_up: [Lineup]) -> Bool {
  every gallery: Gallery {
    if is_possible(plant, gallery) { is_safe(plant, lined_up, gallery) }
  }
}

// One valve of one unit, which lets fluid by even when it's closed.
pub spec data Leak { unit: Int, valve: LinkId }

pub spec fn crosses(plant: Plant, leak: Leak, a: Place, b: Place) -> Bool {
  a.unit == leak.unit
    and b.unit == leak.unit
    and plant.links.get(Int(leak.valve)) is some(link)
    and link.kind is :valve
    and zones.runs_between(link, a.point, b.point)
    and not zones.is_air_gap(plant, a.point)
    and not zones.is_air_gap(plant, b.point)
}

// Whether a path would be open if the leaking valve were.
pub spec fn is_leaky_path(plant: Plant, open: [List<LinkId>], leak: Leak, path: [Place]) -> Bool {
  path.size > 0
    and (every place in path { 0 <= place.unit < open.size })
    and every at in 1..path.size {
      are_adjacent(plant, open, path[at - 1], path[at])
        or crosses(plant, leak, path[at - 1], path[at])
    }
}

pub spec fn leak_mixes(
  plant: Plant,
  lined_up: [Lineup],
  gallery: Gallery,
  leak: Leak,
  meeting: Meeting,
) -> Bool {
  if not is_leaky_path(plant, open_valves(lined_up, gallery), leak, meeting.path) { return false }
  (a, b) = (meeting.path[0], meeting.path[meeting.path.size - 1])
  histories.may_hold(plant, lined_up, gallery.units[a.unit].modes, a.point, meeting.first)
    and histories.may_hold(plant, lined_up, gallery.units[b.unit].modes, b.point, meeting.last)
    and mixing.is_isolated_from(plant, meeting.first, meeting.last)
}

pub spec fn is_leakproof(plant: Plant, lined_up: [Lineup], gallery: Gallery) -> Bool {
  opaque
  every leak: Leak {
    every meeting: Meeting { not leak_mixes(plant, lined_up, gallery, leak, meeting) }
  }
}

// Whether no one leak would join double-isolated fluids, whatever the units have done.
pub spec fn withstands_leaks(plant: Plant, lined_up: [Lineup]) -> Bool {
  every gallery: Gallery {
    if is_possible(plant, gallery) { is_leakproof(plant, lined_up, gallery) }
  }
}
