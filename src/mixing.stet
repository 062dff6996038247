// Checks that a unit's open valves don't join mains of incompatible fluids.
import ./plant { LinkId, Plant, PointId, Problem }
import ./zones { Zones }

// Whether two points always hold fluids that mustn't meet.
pub fn must_stay_apart(plant: Plant, a: PointId, b: PointId) -> Bool {
  plant.points[a].fluid() is some(first)
    and plant.points[b].fluid() is some(second)
    and plant.are_incompatible(first, second)
}

// Returns two mains that must stay apart, but are in one zone.
pub fn find_joined_mains(plant: Plant, joined: Zones) -> (PointId, PointId)? {
  for a: PointId, point in plant.points {
    if point.fluid() is none { continue }
    for b: PointId, _ in plant.points {
      if joined[a] == joined[b] and must_stay_apart(plant, a, b) { return (a, b) }
    }
  }

  none
}

// `line` is that of the mode which opens these valves.
pub fn check_mains(plant: Plant, open: [LinkId], line: Int?) {
  (a, b) = find_joined_mains(plant, zones.zones_of(plant, open)) else return
  ends = "{describe_main(plant, a)} to {describe_main(plant, b)}"
  fail Problem {
    line,
    message: "an open path would join {ends}, {describe_path(plant, open, a, b)}",
  }
}

pub fn describe_main(plant: Plant, main: PointId) -> Text {
  fluid = plant.points[main].fluid() else panic("a main carries a fluid")
  "{plant.fluids[fluid].name} in '{plant.points[main].name}'"
}

pub fn describe_path(plant: Plant, open: [LinkId], a: PointId, b: PointId) -> Text {
  valves = zones.valves_between(plant, open, a, b).map(id => "'{plant.links[id].name}'")
  if valves.is_empty() { "with no valve between them" } else { "through {valves.join(", ")}" }
}
