// Checks where a change's flows carry the fluids that were left in the unit.
part proofs/carryover

import ./histories { History, Sample }
import ./interior
import ./leftovers { Body, Leftovers, some_mode_left_it }
import ./lineups { Lineup }
import ./mixing
import ./plant { Change, FluidId, LinkId, ModeId, Part, Plant, PointId, Problem }
import ./routes { Route }
import ./zones { Outlets, Zones }

// What each mode supplies to each of the unit's points.
type Supplies = SideTable<ModeId, Set<Sample>>

// Fails if a change carries a leftover into a main that's allowed to meet something that the
// leftover mustn't. Only strays count: those that aren't excused.
pub fn check_carryover(plant: Plant, lineups: SideTable<ModeId, Lineup>, leftovers: Leftovers) {
  proved require leftovers.accounts_for(plant, lineups.items)
  claim if succeeds { histories.keeps_mains_clean(plant, lineups.items) }

  sections = zones.sections_of(plant)
  outlets = zones.outlets_of(plant, sections)
  supplies = Supplies.filled_by(lineups.items, lineup => supplied_by(plant, lineup))
  prove are_supplies(plant, lineups.items, supplies)
  for at, change in plant.changes {
    invariant every done in plant.changes[..at] {
      is_clean_change(plant, lineups.items, leftovers, done)
    }

    strays = leftovers.opened_by(change)
      .filter(body => not is_excused(leftovers, supplies, change.to, body))
    check_routes(plant, sections, outlets, lineups[change.to], strays, change.line)
  }

  proof clean_changes_keep_mains_clean(plant, lineups.items, leftovers)
}

// A leftover is excused if the new mode would itself leave that fluid there. That takes no more
// than being open to a downstream main of it, so one that was supplied has to be supplied again
// too.
fn is_excused(leftovers: Leftovers, supplies: Supplies, to: ModeId, body: Body) -> Bool {
  claim every plant: Plant {
    every lined_up: List<Lineup> {
      if result
          and leftovers.accounts_for(plant, lined_up)
          and are_supplies(plant, lined_up, supplies)
          and body.origin is :leftover(left_by, _) {
        lined_up.get(Int(to)) is some(lineup)
          and has_excuse(
            plant,
            lined_up,
            lineup,
            Sample { point: body.point, fluid: body.fluid },
            left_by,
          )
      }
    }
  }

  sample = Sample { point: body.point, fluid: body.fluid }
  was_supplied = body.origin is :leftover(left_by, _) and supplies[left_by].has(sample)
  leftovers.is_left_by(to, body) and (not was_supplied or supplies[to].has(sample))
}

fn supplied_by(plant: Plant, lineup: Lineup) -> Set<Sample> {
  claim every sample: Sample {
    result.has(sample) == histories.supplies(plant, lineup, sample)
  }

  inside = interior.joined_inside(plant, lineup.open)
  var supplied = Set<Sample>()
  for index, route in lineup.routes {
    invariant lists_supplies(plant, lineup.open, lineup.routes[..index], supplied)

    spec earlier = supplied
    for at, part in route.parts {
      invariant every sample: Sample {
        supplied.has(sample)
          == (earlier.has(sample) or any done in 0..at {
            histories.supplies_from(plant, lineup.open, route.parts, done, sample)
          })
      }

      :point(id) = part else continue
      :main(fluid) = plant.points[id].kind else continue
      reached = points_joined_to(plant, inside, route.parts[at..])
      supplied.extend(reached.map(point => Sample { point, fluid }))
    }
  }

  supplied
}

// The points that share a zone with a junction among these parts.
fn points_joined_to(plant: Plant, inside: Zones, parts: [Part]) -> List<PointId> {
  claim every open: List<LinkId> {
    every point: PointId {
      if zones.are_zones(histories.unit_alone(plant), open, inside) {
        result.has(point) == histories.picks_up(plant, open, parts, point)
      }
    }
  }

  passed = interior.zones_passed(plant, inside, parts)
  var joined = List<PointId>()
  for point: PointId, _ in plant.points {
    invariant every done: PointId {
      joined.has(done)
        == (Int(done) < point and inside.items.get(Int(done)) is some(zone) and passed.has(zone))
    }

    if passed.has(inside[point]) { joined.push(point) }
  }

  joined
}

fn check_routes(
  plant: Plant,
  sections: Zones,
  outlets: Outlets,
  lineup: Lineup,
  strays: [Body],
  line: Int,
) {
  proved require zones.are_zones(plant, plant.locked, sections),
    zones.lists_outlets(plant, sections, outlets)
  claim if succeeds {
    every route in lineup.routes {
      is_clean_until(plant, lineup.open, route.parts, route.parts.size, strays)
    }
  }

  inside = interior.joined_inside(plant, lineup.open)
  for route in lineup.routes {
    for at, part in route.parts {
      invariant is_clean_until(plant, lineup.open, route.parts, at, strays)

      :point(reached) = part else continue
      if plant.points[reached].fluid() is none { continue }
      passed = interior.zones_passed(plant, inside, route.parts[..at])
      carried = strays.filter(body => passed.has(inside[body.point]))

      // The main that the route itself reaches is the one to name, if it's spoiled.
      check_delivery(plant, carried, [reached] + outlets[sections[reached]], line)
    }
  }
}

fn check_delivery(plant: Plant, carried: [Body], outlets: [PointId], line: Int) {
  claim if succeeds {
    every main in outlets {
      every body in carried { not histories.is_spoiled_by(plant, main, body.fluid) }
    }
  }

  fluids = Set.of(carried.map(body => body.fluid)).keys()
  for main in outlets {
    :main(own) = plant.points[main].kind else continue
    for fluid in fluids {
      other = endangered(plant, own, fluid) else continue
      body = carried.first_where(body => body.fluid == fluid) else panic("some body has the fluid")
      fail Problem {
        line,
        message: "this change would carry {body.describe(plant)} into "
          + "'{plant.points[main].name}', whose {plant.fluids[own].name} is allowed to meet "
          + "{plant.fluids[other].name}. Go by way of a mode that flushes it to a drain",
      }
    }
  }
}

// A fluid that `own` is allowed to meet, and `added` isn't.
fn endangered(plant: Plant, own: FluidId, added: FluidId) -> FluidId? {
  require Int(own) < plant.fluids.size
  claim if result is none {
    every other: FluidId {
      if mixing.must_not_meet(plant, added, other) { mixing.must_not_meet(plant, own, other) }
    }
  }

  for other: FluidId, _ in plant.fluids {
    if plant.are_incompatible(added, other) and not plant.are_incompatible(own, other) {
      return other
    }
  }

  none
}
