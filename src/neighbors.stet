// Checks paths that run from one unit to another through the mains. Each unit is safe by itself,
// but two that open onto the same main can join what neither joins alone.
part proofs/neighbors

import graph
import ./clashes { Zoned }
import ./galleries { Gallery, Meeting, Place }
import ./histories { History, Sample }
import ./leftovers { Body, Leftovers, Origin, bodies_in_mains }
import ./lineups { Lineup }
import ./mixing
import ./plant { LinkId, ModeId, Plant, PointId, Problem }
import ./zones { Zones }

// The mains that a unit in `mode` joins to each other.
type Bridge { mode: ModeId, ends: (Int, Int) }

// For each point of a unit, a main that it's joined to, if there is one. A main is known by its
// section, so two that are piped together count as one.
pub type Reach = SideTable<PointId, PointId?>
pub type Reaches = SideTable<ModeId, Reach>

// The mains while there are units in each of these modes. `joined` has a zone for each section.
pub type Mains {
  pub readonly modes: [ModeId],
  sections: read Zones,
  reaches: read Reaches,
  bridges: List<Bridge>,
  joined: Zones,
}

// A change only ever has part of one of its two modes open, so it's enough to look at whole modes.
// We suppose that there are enough units for every mode to be in use at once.
pub fn check_neighbors(plant: Plant, lineups: SideTable<ModeId, Lineup>, leftovers: Leftovers) {
  proved require leftovers.accounts_for(plant, lineups.items)
  proved require histories.keeps_fluids_apart(plant, lineups.items)
  claim if succeeds { galleries.keeps_fluids_apart(plant, lineups.items) }

  if plant.units.size == 1 {
    proof lone_unit_is_safe(plant, lineups.items)
    return
  }

  sections = zones.sections_of(plant)
  reaches = reaches_of(plant, sections, lineups)
  in_use_together = combinations(plant)
  for at, modes in in_use_together {
    invariant every done in in_use_together[..at] { are_safe_together(plant, lineups.items, done) }

    mains = Mains(plant, modes, sections, reaches)
    bodies = shared_bodies(plant, leftovers, mains)
    (a, b) = clashes.find_clash(
      plant,
      leftovers,
      bodies,
      ignored: [],
      (a, b) => are_in_one_unit(plant, a, b),
    ) else {
      proof no_clash_is_safe(plant, lineups.items, leftovers, mains, bodies)
      continue
    }

    (from, to) = (mains.nearest(a), mains.nearest(b))
    crossed = zones.edges_between(plant, mains.bridges.map(bridge => bridge.ends), from, to)
    fail explain(plant, a, b, crossed.map(index => mains.bridges[index].mode))
  }
}

pub fn Mains.new(plant: Plant, modes: [ModeId], sections: Zones, reaches: Reaches) -> Mains {
  proved require every section in sections.items { Int(section) < plant.points.size }
  claim result.modes == modes and identical(result.reaches, reaches)
  claim if every reach in reaches.items { reaches_mains(plant, reach) } {
    agree_on_mains(plant, result)
  }

  bridges = modes.flat_map(mode => bridges_of(plant, mode, sections, reaches[mode]))
  Mains { modes, sections, reaches, joined: join_mains(plant, bridges), bridges }
}

// The zone of the joined mains that a point of a unit in `mode` is open to, if any.
pub fn Mains.zone_in(self, mode: ModeId, point: PointId) -> PointId? {
  reach = try @reaches.items.get(Int(mode))
  some(some(main)) = reach.items.get(Int(point)) else return none
  @joined.items.get(Int(main))
}

// Which mains the units join to each other, between them.
fn join_mains(plant: Plant, bridges: [Bridge]) -> Zones {
  require every bridge in bridges {
    0 <= bridge.ends.0 < plant.points.size and 0 <= bridge.ends.1 < plant.points.size
  }

  claim result.items.size == plant.points.size
  claim every bridge in bridges { result.items[bridge.ends.0] == result.items[bridge.ends.1] }

  var joined = graph.UnionFind.new()
  for at, bridge in bridges {
    invariant every done in bridges[..at] {
      joined.smallest_in_set(done.ends.0) == joined.smallest_in_set(done.ends.1)
    }

    _ = joined.union(bridge.ends.0, bridge.ends.1)
  }

  Zones.filled_by(joined.labels(plant.points.size), first => PointId(first))
}

// The fluids in the mains, and the leftovers that a change into one of these modes opens to a main.
fn shared_bodies(plant: Plant, leftovers: Leftovers, mains: Mains) -> List<Zoned> {
  claim has_shared_bodies(plant, leftovers, mains, result)

  var bodies = bodies_in_mains(plant)
  for at, change in plant.changes {
    invariant every done in plant.changes[..at] {
      every body: Body {
        if mains.modes.has(done.to)
            and leftovers.is_opened_by(done, body)
            and mains.zone_in(done.to, body.point) is not none {
          bodies.has(body)
        }
      }
    }

    if not mains.modes.has(change.to) { continue }
    bodies += leftovers.opened_by(change)
      .filter(body => mains.reaches[change.to][body.point] is not none)
  }

  bodies.map(body => Zoned { zone: mains.joined[mains.nearest(body)], body })
}

// Each largest set of modes that can be in use at once: one from each group that takes turns, and
// all of the rest.
pub fn combinations(plant: Plant) -> List<List<ModeId>> {
  require every group in plant.turn_groups { not group.is_empty() }
  claim every gallery: Gallery {
    if galleries.is_possible(plant, gallery) {
      any modes in result { covers(modes, [], gallery) }
    }
  }

  var free = List<ModeId>()
  for mode: ModeId, _ in plant.modes {
    invariant every done: ModeId {
      if Int(done) < mode {
        free.has(done) or any group in plant.turn_groups { group.has(done) }
      }
    }

    if plant.turn_group(mode) is none { free.push(mode) }
  }

  var found: List<List<ModeId>> = [free]
  for at, group in plant.turn_groups {
    invariant every gallery: Gallery {
      if galleries.is_possible(plant, gallery) {
        any modes in found { covers(modes, plant.turn_groups[at..], gallery) }
      }
    }

    longer = found.flat_map(modes => group.map(mode => modes + [mode]))
    proof one_of_a_group_is_enough(plant, at, found, longer)
    found = longer
  }

  found
}

pub fn reaches_of(plant: Plant, sections: Zones, lineups: SideTable<ModeId, Lineup>) -> Reaches {
  proved require lineups.items.size == plant.modes.size
  claim are_reaches(plant, lineups.items, result)

  Reaches.filled_by(lineups.items, lineup => reach_of(plant, sections, lineup))
}

fn reach_of(plant: Plant, sections: Zones, lineup: Lineup) -> Reach {
  claim is_reach(plant, lineup, result)

  joined = zones.zones_of(plant, lineup.open)
  var by_zone = Reach.filled(plant.points, none)
  for id: PointId, point in plant.points {
    invariant every main: PointId {
      if Int(main) < id and zones.is_main_or_closed_drain(plant, main) {
        by_zone[joined[main]] is not none
      }
    }

    if point.fluid() is not none { by_zone[joined[id]] = sections[id] }
  }

  Reach.filled_by(joined.items, zone => by_zone[zone])
}

fn bridges_of(plant: Plant, mode: ModeId, sections: Zones, reach: Reach) -> List<Bridge> {
  claim has_bridges(plant, sections, reach, result)

  var bridges = List<Bridge>()
  for id: PointId, point in plant.points {
    if point.fluid() is not none and reach[id] is some(main) and main != sections[id] {
      bridges.push(Bridge { mode, ends: (Int(sections[id]), Int(main)) })
    }
  }

  bridges
}

// The main by which other units can reach a body.
fn Mains.nearest(self, body: Body) -> PointId {
  :leftover(_, change) = body.origin else return @sections[body.point]
  @reaches[change.to][body.point] else panic("only leftovers that reach a main are looked at")
}

// Two leftovers have to be in one unit if they're opened by a mode that only one unit may be in.
pub fn are_in_one_unit(plant: Plant, a: Origin, b: Origin) -> Bool {
  (:leftover(_, a_change), :leftover(_, b_change)) = (a, b) else return false
  a_change.to == b_change.to and plant.turn_group(a_change.to) is not none
}

fn explain(plant: Plant, a: Body, b: Body, crossed: [ModeId]) -> Problem {
  var involved = Set.of(crossed)
  for body in [a, b] {
    if body.origin is :leftover(_, change) { involved.add(change.to) }
  }

  names = involved.keys().sorted().map(mode => plant.modes[mode].name)
  Problem {
    line: none,
    message: "units that are in {names.join(" and ")} at the same time could join "
      + "{a.describe(plant)} to {b.describe(plant)}, through the mains. "
      + "Separate their mains, or have units take turns by one-at-a-time",
  }
}
