// Checks that a unit's open valves don't join mains of incompatible fluids.
import ./plant { FluidId, LinkId, Plant, PointId, Problem }
import ./zones { Zones }

// Whether two points are mains or closed drains whose fluids were declared incompatible.
pub spec fn hold_incompatible_fluids(plant: Plant, a: PointId, b: PointId) -> Bool {
  any (x, y) in plant.incompatible {
    (carries(plant, a, x) and carries(plant, b, y))
      or (carries(plant, a, y) and carries(plant, b, x))
  }
}

pub spec fn carries(plant: Plant, id: PointId, fluid: FluidId) -> Bool {
  plant.points.get(Int(id)) is some(point)
    and (point.kind == :main(fluid) or point.kind == :closed_drain(fluid))
}

pub spec fn keeps_mains_apart(plant: Plant, open: [LinkId]) -> Bool {
  every a: PointId {
    every b: PointId {
      if zones.are_joined(plant, open, a, b) { not hold_incompatible_fluids(plant, a, b) }
    }
  }
}

// Whether two of the plant's fluids were declared incompatible, in either order.
pub spec fn must_not_meet(plant: Plant, x: FluidId, y: FluidId) -> Bool {
  Int(x) < plant.fluids.size
    and Int(y) < plant.fluids.size
    and any pair in plant.incompatible { pair == (x, y) or pair == (y, x) }
}

// Whether a `double-isolate` line has `first` before its `from`, and `other` after it.
pub spec fn is_isolated_from(plant: Plant, first: FluidId, other: FluidId) -> Bool {
  any isolation in plant.isolations { isolation.first == first and isolation.other == other }
}

pub spec fn isolates_incompatible_fluids(plant: Plant) -> Bool {
  every isolation in plant.isolations { must_not_meet(plant, isolation.first, isolation.other) }
}

fn must_stay_apart(plant: Plant, a: PointId, b: PointId) -> Bool {
  claim result == hold_incompatible_fluids(plant, a, b)

  plant.points[a].fluid() is some(first)
    and plant.points[b].fluid() is some(second)
    and plant.are_incompatible(first, second)
}

spec fn are_mixed(plant: Plant, joined: Zones, a: PointId, b: PointId) -> Bool {
  hold_incompatible_fluids(plant, a, b) and zones.share_zone(joined, a, b)
}

// Returns two mains that must stay apart, but are in one zone.
fn find_joined_mains(plant: Plant, joined: Zones) -> (PointId, PointId)? {
  claim if result is none {
    every a: PointId {
      every b: PointId { not are_mixed(plant, joined, a, b) }
    }
  }

  for a: PointId, point in plant.points {
    if point.fluid() is none { continue }
    for b: PointId, _ in plant.points {
      invariant every y: PointId {
        if Int(y) < b { not are_mixed(plant, joined, a, y) }
      }

      if joined[a] == joined[b] and must_stay_apart(plant, a, b) { return (a, b) }
    }
  }

  none
}

// `line` is that of the mode which opens these valves.
pub fn check_mains(plant: Plant, open: [LinkId], line: Int?) {
  claim if succeeds { keeps_mains_apart(plant, open) }

  joined = zones.zones_of(plant, open)
  (a, b) = find_joined_mains(plant, joined) else return
  ends = "{describe_main(plant, a)} to {describe_main(plant, b)}"
  fail Problem {
    line,
    message: "an open path would join {ends}, {describe_path(plant, open, a, b)}",
  }
}

pub fn describe_main(plant: Plant, main: PointId) -> Text {
  fluid = plant.points[main].fluid() else panic("a main carries a fluid")
  "{plant.fluids[fluid].name} in '{plant.points[main].name}'"
}

pub fn describe_path(plant: Plant, open: [LinkId], a: PointId, b: PointId) -> Text {
  valves = zones.valves_between(plant, open, a, b).map(id => "'{plant.links[id].name}'")
  if valves.is_empty() { "with no valve between them" } else { "through {valves.join(", ")}" }
}
