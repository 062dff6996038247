// Checks paths that run from one unit to another through the mains. Each unit is safe by itself,
// but two that open onto the same main can join what neither joins alone.
import graph
import ./leftovers { Body, Leftovers, Zoned }
import ./lineups { Lineup }
import ./plant { ModeId, Plant, PointId, Problem }
import ./zones { Zones }

// The mains that a unit in `mode` joins to each other.
type Bridge { mode: ModeId, ends: (Int, Int) }

// For each point of a unit, a main that it's joined to, if there is one. A main is known by its
// section, so two that are piped together count as one.
type Reach = SideTable<PointId, PointId?>

// A change only ever has part of one of its two modes open, so it's enough to look at whole modes.
// We suppose that there are enough units for every mode to be in use at once.
pub fn check_neighbors(plant: Plant, lineups: SideTable<ModeId, Lineup>, standing: Leftovers) {
  if plant.units.size == 1 { return }

  sections = zones.sections_of(plant)
  reaches =
    SideTable<ModeId, Reach>.filled_by(lineups.items, lineup => reach_of(plant, sections, lineup))
  for modes in combinations(plant) {
    bridges = modes.flat_map(mode => bridges_of(plant, mode, sections, reaches[mode]))
    var joined = graph.UnionFind.new()
    for bridge in bridges { _ = joined.union(bridge.ends.0, bridge.ends.1) }
    labels = joined.labels(plant.points.size)

    var bodies = leftovers.bodies_in_mains(plant)
    for change in plant.changes.filter(change => modes.has(change.to)) {
      bodies += standing.opened_by(change)
        .filter(body => reaches[change.to][body.point] is not none)
    }

    (a, b) = standing.find_clash(
      plant,
      bodies.map(body => Zoned {
        zone: PointId(labels[Int(main_of(body, sections, reaches))]),
        body,
      }),
      (a, b) => are_in_one_unit(plant, a, b),
    ) else continue

    (from, to) = (main_of(a, sections, reaches), main_of(b, sections, reaches))
    crossed = zones.edges_between(plant, bridges.map(bridge => bridge.ends), from, to)
    fail explain(plant, a, b, crossed.map(index => bridges[index].mode))
  }
}

// Each largest set of modes that can be in use at once: one from each group that takes turns, and
// all of the rest.
fn combinations(plant: Plant) -> List<List<ModeId>> {
  var free = List<ModeId>()
  for mode: ModeId, _ in plant.modes {
    if plant.turn_group(mode) is none { free.push(mode) }
  }

  var found: List<List<ModeId>> = [free]
  for group in plant.turn_groups {
    found = found.flat_map(modes => group.map(mode => modes + [mode]))
  }

  found
}

fn reach_of(plant: Plant, sections: Zones, lineup: Lineup) -> Reach {
  joined = zones.zones_of(plant, lineup.open)
  var by_zone = Reach.filled(plant.points, none)
  for id: PointId, point in plant.points {
    if point.fluid() is not none { by_zone[joined[id]] = sections[id] }
  }

  Reach.filled_by(joined.items, zone => by_zone[zone])
}

fn bridges_of(plant: Plant, mode: ModeId, sections: Zones, reach: Reach) -> List<Bridge> {
  var bridges = List<Bridge>()
  for id: PointId, point in plant.points {
    if point.fluid() is not none and reach[id] is some(main) and main != sections[id] {
      bridges.push(Bridge { mode, ends: (Int(sections[id]), Int(main)) })
    }
  }

  bridges
}

// The main by which other units can reach a body.
fn main_of(body: Body, sections: Zones, reaches: SideTable<ModeId, Reach>) -> PointId {
  :leftover(_, change) = body.origin else return sections[body.point]
  reaches[change.to][body.point] else panic("only leftovers that reach a main are looked at")
}

// Two leftovers have to be in one unit if they're opened by a mode that only one unit may be in.
fn are_in_one_unit(plant: Plant, a: Body, b: Body) -> Bool {
  (:leftover(_, a_change), :leftover(_, b_change)) = (a.origin, b.origin) else return false
  a_change.to == b_change.to and plant.turn_group(a_change.to) is not none
}

fn explain(plant: Plant, a: Body, b: Body, crossed: [ModeId]) -> Problem {
  var involved = Set.of(crossed)
  for body in [a, b] {
    if body.origin is :leftover(_, change) { involved.add(change.to) }
  }

  names = involved.keys().sorted().map(mode => plant.modes[mode].name)
  Problem {
    line: none,
    message: "units that are in {names.join(" and ")} at the same time could join "
      + "{leftovers.describe(plant, a)} to {leftovers.describe(plant, b)}, through the mains. "
      + "Separate their mains, or have units take turns by one-at-a-time",
  }
}
