// Searches for clashes: two bodies of incompatible fluids that can be joined at the same time.
part proofs/clashes

import ./histories { History, Sample }
import ./leftovers { Body, Leftovers, Origin, bodies_in_mains, bodies_last_together, last_change }
import ./lineups { Lineup }
import ./mixing
import ./plant { Change, FluidId, LinkId, ModeId, Plant, PointId }
import ./zones

pub data Zoned { zone: PointId, body: Body }

// Pairs of fluids for a search to pass over. Each has to be listed in both orders.
pub type Ignored = List<(FluidId, FluidId)>

// The position of the first change that could leave a leftover joined to a fluid that it mustn't
// meet. This alone decides whether the changes are safe, but it may not be the one at fault.
pub fn find_unsafe_change(
  plant: Plant,
  lineups: SideTable<ModeId, Lineup>,
  leftovers: Leftovers,
) -> Size? {
  claim if result is none {
    every change in plant.changes {
      lineups.items.get(Int(change.to)) is some(to)
        and is_safe_change(plant, leftovers, change, to.open)
    }
  }

  plant.changes.find_where(
    change => find_joined(plant, leftovers, change, lineups[change.to]) is not none
  )
}

// Returns two bodies of incompatible fluids that could be joined after a change to the lineup `to`.
pub fn find_joined(
  plant: Plant,
  leftovers: Leftovers,
  change: Change,
  to: Lineup,
  ignored: Ignored = [],
) -> (Body, Body)? {
  claim if result is none and ignored.is_empty() {
    is_safe_change(plant, leftovers, change, to.open)
  }

  joined = zones.zones_of(plant, to.open)
  bodies = bodies_in_mains(plant) + leftovers.opened_by(change)
  prove every history: History {
    every body: Body {
      if last_change(plant, history.modes) == change
          and leftovers.is_in(plant, history.modes, body) {
        bodies.has(body)
      }
    }
  }

  zoned = bodies.map(body => Zoned { zone: joined[body.point], body })
  find_clash(plant, leftovers, zoned, ignored, (_, _) => true)
}

// Returns two bodies of incompatible fluids that can be in one zone at the same time.
pub fn find_clash(
  plant: Plant,
  leftovers: Leftovers,
  bodies: [Zoned],
  ignored: Ignored,
  are_in_one_unit: fn(Origin, Origin) -> Bool,
) -> (Body, Body)? {
  claim if result is none {
    every a in bodies {
      every b in bodies {
        if is_sought(plant, ignored, a, b) {
          are_in_one_unit(a.body.origin, b.body.origin)
            and not leftovers.coincide(plant, a.body, b.body)
        }
      }
    }
  }

  grouped = bodies.group_by(each => (each.zone, each.body.fluid))
  prove every each in bodies {
    grouped.get((each.zone, each.body.fluid)) is some(group) and group.has(each)
  }

  for (zone, fluid), group in grouped {
    invariant every a in bodies {
      every b in bodies {
        if not _rest.has((a.zone, a.body.fluid)) and is_sought(plant, ignored, a, b) {
          are_in_one_unit(a.body.origin, b.body.origin)
            and not leftovers.coincide(plant, a.body, b.body)
        }
      }
    }

    for other_fluid: FluidId, _ in plant.fluids {
      invariant every a in group {
        every b in bodies {
          if Int(b.body.fluid) < other_fluid and is_sought(plant, ignored, a, b) {
            are_in_one_unit(a.body.origin, b.body.origin)
              and not leftovers.coincide(plant, a.body, b.body)
          }
        }
      }

      if not plant.are_incompatible(fluid, other_fluid) or ignored.has((fluid, other_fluid)) {
        continue
      }

      others = grouped.get((zone, other_fluid)) else continue
      (these, those) = (group.map(each => each.body), others.map(each => each.body))
      if find_together(plant, leftovers, these, those, are_in_one_unit) is some(pair) {
        return pair
      }
    }
  }

  none
}

// Returns one of these bodies and one of those that can be there at the same time.
pub fn find_together(
  plant: Plant,
  leftovers: Leftovers,
  these: [Body],
  those: [Body],
  are_in_one_unit: fn(Origin, Origin) -> Bool,
) -> (Body, Body)? {
  claim if result is none {
    every a in these {
      every b in those {
        are_in_one_unit(a.origin, b.origin) and not leftovers.coincide(plant, a, b)
      }
    }
  }

  // There are far fewer origins than bodies, and they usually rule out every pair.
  (ours, theirs) = (origins_of(these), origins_of(those))
  may_meet = ours.any(a => theirs.any(b => not are_in_one_unit(a, b)))
    or these.any(a => theirs.any(b => leftovers.may_be_there_for(a, b)))
    or those.any(b => ours.any(a => leftovers.may_be_there_for(b, a)))
  prove every a in these {
    every b in those {
      every history: History {
        if leftovers.is_in(plant, history.modes, a) and leftovers.is_in(plant, history.modes, b) {
          may_meet
        }
      }
    }
  } by {
    bodies_last_together(leftovers, plant, history.modes, a, b)
  }

  if not may_meet { return none }

  for a in these {
    b = those.first_where(
      b => not are_in_one_unit(a.origin, b.origin) or leftovers.can_share_unit(plant, a, b)
    ) else continue
    return (a, b)
  }

  none
}

fn origins_of(bodies: [Body]) -> List<Origin> { Set.of(bodies.map(body => body.origin)).keys() }
