// Why the tables in Leftovers miss nothing that any history leaves in a unit.
part of leftovers

spec fn refills(refilled: Refills, mode: ModeId, pocket: PointId) -> Bool {
  refilled.items.get(Int(mode)) is some(pockets) and pockets.has(pocket)
}

spec fn lists(standing: Standing, mode: ModeId, left: Leftover) -> Bool {
  standing.items.get(Int(mode)) is some(listed) and listed.has(left)
}

// Whether a pocket is piped to a point, and is refilled by just the modes that flush that point.
spec fn stands_for(
  plant: Plant,
  lined_up: [Lineup],
  refilled: Refills,
  pocket: PointId,
  point: PointId,
) -> Bool {
  zones.are_joined(histories.unit_alone(plant), [], point, pocket) and every mode: ModeId {
    if Int(mode) < lined_up.size {
      refills(refilled, mode, pocket) == histories.flushes(plant, lined_up[Int(mode)], point)
    }
  }
}

spec fn has_every_pocket(plant: Plant, lined_up: [Lineup], refilled: Refills) -> Bool {
  every point: PointId {
    if histories.is_junction(plant, point) {
      any pocket: PointId { stands_for(plant, lined_up, refilled, pocket, point) }
    }
  }
}

spec fn is_put_in(plant: Plant, lined_up: [Lineup], refilled: Refills, left: Leftover) -> Bool {
  refills(refilled, left.left_by, left.point)
    and lined_up.get(Int(left.left_by)) is some(lineup)
    and histories.is_supplied(plant, lineup, left.point, left.fluid)
}

// Whether each leftover is still listed after any change that doesn't refill its pocket.
spec fn is_carried_on(plant: Plant, refilled: Refills, standing: Standing) -> Bool {
  every change in plant.changes {
    every left: Leftover {
      if lists(standing, change.from, left) and not refills(refilled, change.to, left.point) {
        lists(standing, change.to, left)
      }
    }
  }
}

pub spec fn Leftovers.accounts_for(self, plant: Plant, lined_up: [Lineup]) -> Bool {
  lined_up.size == plant.modes.size
    and has_every_pocket(plant, lined_up, @refilled)
    and is_carried_on(plant, @refilled, @standing)
    and every left: Leftover {
      if is_put_in(plant, lined_up, @refilled, left) { lists(@standing, left.left_by, left) }
    }
}

// Whether every change out of these modes refills one of the pockets.
spec fn has_onward_modes(
  plant: Plant,
  refilled: Refills,
  pockets: [PointId],
  modes: Set<ModeId>,
) -> Bool {
  every change in plant.changes {
    if modes.has(change.from) and not modes.has(change.to) {
      any pocket in pockets { refills(refilled, change.to, pocket) }
    }
  }
}

// The last mode of a history that refilled a pocket.
spec fn last_refill(refilled: Refills, history: [ModeId], pocket: PointId) -> ModeId? {
  mode = history.last() else return none
  if refills(refilled, mode, pocket) {
    mode
  } else {
    last_refill(refilled, history[..history.size - 1], pocket)
  }
}

spec fn Leftovers.stands_after(self, history: [ModeId], left: Leftover) -> Bool {
  last_refill(@refilled, history, left.point) == left.left_by
    and lists(@standing, left.left_by, left)
}

pub proof fn left_fluid_stands(
  found: Leftovers,
  plant: Plant,
  lined_up: [Lineup],
  history: [ModeId],
  point: PointId,
  fluid: FluidId,
  pocket: PointId,
) {
  require found.accounts_for(plant, lined_up),
    stands_for(plant, lined_up, found.refilled, pocket, point)
  require histories.is_left(plant, lined_up, history, point, fluid)
  claim last_refill(found.refilled, history, pocket) is some(left_by)
    and found.stands_after(history, Leftover { point: pocket, fluid, left_by })

  left_by = history[history.size - 1]
  lineup = lined_up[Int(left_by)]
  if histories.flushes(plant, lineup, point) {
    zones.more_links_join(histories.unit_alone(plant), [], plant, lineup.open, point, pocket)
    zones.joining_is_an_equivalence(plant, lineup.open)
    prove is_put_in(plant, lined_up, found.refilled, Leftover { point: pocket, fluid, left_by })
  } else {
    left_fluid_stands(found, plant, lined_up, history[..history.size - 1], point, fluid, pocket)
  }
}

pub proof fn what_stands_is_listed(
  found: Leftovers,
  plant: Plant,
  history: [ModeId],
  left: Leftover,
) {
  require is_carried_on(plant, found.refilled, found.standing), histories.is_history(plant, history)
  require found.stands_after(history, left)
  claim lists(found.standing, history[history.size - 1], left)

  if not refills(found.refilled, history[history.size - 1], left.point) {
    what_stands_is_listed(found, plant, history[..history.size - 1], left)
  }
}
