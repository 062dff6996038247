// Why the tables in Leftovers miss nothing that any history leaves in a unit.
part of leftovers

spec fn flushes(refilled: Refills, mode: ModeId, pocket: PointId) -> Bool {
  refilled.items.get(Int(mode)) is some(refill) and refill.flushed.has(pocket)
}

spec fn wets(refilled: Refills, mode: ModeId, pocket: PointId) -> Bool {
  refilled.items.get(Int(mode)) is some(refill) and refill.wetted.has(pocket)
}

spec fn lists(standing: Standing, mode: ModeId, left: Leftover) -> Bool {
  standing.items.get(Int(mode)) is some(listed) and listed.has(left)
}

// Whether a pocket is piped to a point, is flushed by just the modes that flush that point, and is
// wetted by all that wet it.
spec fn stands_for(
  plant: Plant,
  lined_up: [Lineup],
  refilled: Refills,
  pocket: PointId,
  point: PointId,
) -> Bool {
  zones.are_joined(histories.unit_alone(plant), [], point, pocket) and every mode: ModeId {
    if Int(mode) < lined_up.size {
      flushes(refilled, mode, pocket) == histories.flushes(plant, lined_up[Int(mode)], point)
        and (wets(refilled, mode, pocket) or not histories.wets(plant, lined_up[Int(mode)], point))
    }
  }
}

spec fn has_every_pocket(plant: Plant, lined_up: [Lineup], refilled: Refills) -> Bool {
  every point: PointId {
    if histories.is_junction(plant, point) {
      any pocket: PointId { stands_for(plant, lined_up, refilled, pocket, point) }
    }
  }
}

spec fn is_put_in(plant: Plant, lined_up: [Lineup], refilled: Refills, left: Leftover) -> Bool {
  wets(refilled, left.left_by, left.point)
    and lined_up.get(Int(left.left_by)) is some(lineup)
    and histories.is_open_to(plant, lineup, left.point, left.fluid)
}

spec fn is_all_put_in(
  plant: Plant,
  lined_up: [Lineup],
  refilled: Refills,
  standing: Standing,
) -> Bool {
  every mode: ModeId {
    every left: Leftover {
      if lists(standing, mode, left) { is_put_in(plant, lined_up, refilled, left) }
    }
  }
}

// Whether each leftover is still listed after any change that doesn't flush its pocket.
spec fn is_carried_on(plant: Plant, refilled: Refills, standing: Standing) -> Bool {
  every change in plant.changes {
    every left: Leftover {
      if lists(standing, change.from, left) and not flushes(refilled, change.to, left.point) {
        lists(standing, change.to, left)
      }
    }
  }
}

pub spec fn Leftovers.accounts_for(self, plant: Plant, lined_up: [Lineup]) -> Bool {
  lined_up.size == plant.modes.size
    and has_every_pocket(plant, lined_up, @refilled)
    and is_carried_on(plant, @refilled, @standing)
    and is_all_put_in(plant, lined_up, @refilled, @standing)
    and every left: Leftover {
      if is_put_in(plant, lined_up, @refilled, left) { lists(@standing, left.left_by, left) }
    }
}

// Whether every change out of these modes flushes one of the pockets.
spec fn has_onward_modes(
  plant: Plant,
  refilled: Refills,
  pockets: [PointId],
  modes: Set<ModeId>,
) -> Bool {
  every change in plant.changes {
    if modes.has(change.from) and not modes.has(change.to) {
      any pocket in pockets { flushes(refilled, change.to, pocket) }
    }
  }
}

// Whether a history has the mode that put a leftover in, and none after it that flushed its pocket.
spec fn is_unflushed(refilled: Refills, history: [ModeId], left: Leftover) -> Bool {
  mode = history.last() else return false
  mode == left.left_by
    or (not flushes(refilled, mode, left.point)
      and is_unflushed(refilled, history[..history.size - 1], left))
}

spec fn Leftovers.stands_after(self, history: [ModeId], left: Leftover) -> Bool {
  is_unflushed(@refilled, history, left) and lists(@standing, left.left_by, left)
}

pub proof fn some_mode_left_it(plant: Plant, lined_up: [Lineup], history: [ModeId], left: Sample) {
  require histories.is_left(plant, lined_up, history, left.point, left.fluid)
  claim any left_by: ModeId {
    histories.is_left_by(plant, lined_up, history, left, left_by)
  }

  if not histories.is_left_by(plant, lined_up, history, left, history[history.size - 1]) {
    some_mode_left_it(plant, lined_up, history[..history.size - 1], left)
  }
}

proof fn left_fluid_stands(
  leftovers: Leftovers,
  plant: Plant,
  lined_up: [Lineup],
  history: [ModeId],
  sample: Sample,
  left: Leftover,
) {
  require leftovers.accounts_for(plant, lined_up), left.fluid == sample.fluid
  require stands_for(plant, lined_up, leftovers.refilled, left.point, sample.point)
  require histories.is_left_by(plant, lined_up, history, sample, left.left_by)
  claim leftovers.stands_after(history, left)

  (mode, point) = (history[history.size - 1], sample.point)
  lineup = lined_up[Int(mode)]
  if mode == left.left_by
      and histories.wets(plant, lineup, point)
      and histories.is_open_to(plant, lineup, point, left.fluid) {
    zones.more_links_join(histories.unit_alone(plant), [], plant, lineup.open, point, left.point)
    zones.joining_is_an_equivalence(plant, lineup.open)
  } else {
    left_fluid_stands(leftovers, plant, lined_up, history[..history.size - 1], sample, left)
  }
}

proof fn what_stands_is_listed(
  leftovers: Leftovers,
  plant: Plant,
  history: [ModeId],
  left: Leftover,
) {
  require is_carried_on(plant, leftovers.refilled, leftovers.standing),
    histories.is_history(plant, history)
  require leftovers.stands_after(history, left)
  claim lists(leftovers.standing, history[history.size - 1], left)

  if history[history.size - 1] != left.left_by {
    what_stands_is_listed(leftovers, plant, history[..history.size - 1], left)
  }
}

// What `both_last_until` looks for. Any set that a search could end with has to have `mode`.
spec fn Leftovers.last_together(
  self,
  plant: Plant,
  earlier: Leftover,
  later: Leftover,
  mode: ModeId,
) -> Bool {
  lists(@standing, later.left_by, earlier) and every modes: Set<ModeId> {
    if modes.has(later.left_by)
        and has_onward_modes(plant, @refilled, [earlier.point, later.point], modes) {
      modes.has(mode)
    }
  }
}

proof fn leftovers_last_together(
  leftovers: Leftovers,
  plant: Plant,
  history: [ModeId],
  a: Leftover,
  b: Leftover,
) {
  require is_carried_on(plant, leftovers.refilled, leftovers.standing),
    histories.is_history(plant, history)
  require leftovers.stands_after(history, a), leftovers.stands_after(history, b)

  spec mode = history[history.size - 1]
  claim leftovers.last_together(plant, a, b, mode) or leftovers.last_together(plant, b, a, mode)

  if mode == a.left_by {
    // `a` has just been left, so `b` is the earlier one.
    what_stands_is_listed(leftovers, plant, history, b)
  } else if mode == b.left_by {
    // It's the other way round.
    what_stands_is_listed(leftovers, plant, history, a)
  } else {
    leftovers_last_together(leftovers, plant, history[..history.size - 1], a, b)
  }
}

// The change by which a unit entered its last mode.
pub spec fn last_change(plant: Plant, history: [ModeId]) -> Change? {
  claim if result is some(change) {
    plant.changes.has(change)
      and history.size > 1
      and change.from == history[history.size - 2]
      and change.to == history[history.size - 1]
  }

  if history.size < 2 { return none }
  at = try plant.changes.find_where(
    change => change.from == history[history.size - 2] and change.to == history[history.size - 1]
  )
  plant.changes[at]
}

pub spec fn Body.is_in_main(self, plant: Plant) -> Bool {
  @origin is :main and mixing.carries(plant, @point, @fluid)
}

spec fn left_as(body: Body, left_by: ModeId) -> Leftover {
  Leftover { point: body.point, fluid: body.fluid, left_by }
}

pub spec fn Leftovers.is_opened_by(self, change: Change, body: Body) -> Bool {
  body.origin is :leftover(left_by, opener)
    and opener == change
    and lists(@standing, change.from, left_as(body, left_by))
}

// Whether a body is there as a unit enters the last mode of a history.
pub spec fn Leftovers.is_in(self, plant: Plant, history: [ModeId], body: Body) -> Bool {
  :leftover(left_by, change) = body.origin else return body.is_in_main(plant)
  histories.is_history(plant, history)
    and is_carried_on(plant, @refilled, @standing)
    and last_change(plant, history) == change
    and @is_opened_by(change, body)
    and @stands_after(histories.before_last(history), left_as(body, left_by))
}

// Whether some history puts both in one unit at once.
pub spec fn Leftovers.coincide(self, plant: Plant, a: Body, b: Body) -> Bool {
  any history: History {
    @is_in(plant, history.modes, a) and @is_in(plant, history.modes, b)
  }
}

pub proof fn bodies_last_together(
  leftovers: Leftovers,
  plant: Plant,
  history: [ModeId],
  a: Body,
  b: Body,
) {
  require leftovers.is_in(plant, history, a), leftovers.is_in(plant, history, b)
  claim if a.origin is :leftover(a_mode, change) and b.origin is :leftover(b_mode, _) {
    leftovers.last_together(plant, left_as(a, a_mode), left_as(b, b_mode), change.from)
      or leftovers.last_together(plant, left_as(b, b_mode), left_as(a, a_mode), change.from)
  }

  if a.origin is :leftover(a_mode, _) and b.origin is :leftover(b_mode, _) {
    leftovers_last_together(
      leftovers,
      plant,
      histories.before_last(history),
      left_as(a, a_mode),
      left_as(b, b_mode),
    )
  }
}

pub spec fn Leftovers.is_body_of(
  self,
  plant: Plant,
  lined_up: [Lineup],
  history: [ModeId],
  sample: Sample,
  body: Body,
) -> Bool {
  @is_in(plant, history, body)
    and body.fluid == sample.fluid
    and zones.are_joined(plant, histories.open_after(lined_up, history), sample.point, body.point)
}

// Whatever a unit may hold is joined to a body of the same fluid, so it's enough to check those.
pub proof fn Leftovers.sample_has_body(
  self,
  plant: Plant,
  lined_up: [Lineup],
  history: [ModeId],
  sample: Sample,
) {
  require @accounts_for(plant, lined_up), histories.is_history(plant, history)
  require histories.may_hold(plant, lined_up, history, sample.point, sample.fluid)
  claim any body: Body { @is_body_of(plant, lined_up, history, sample, body) }

  (point, fluid, open) = (sample.point, sample.fluid, histories.open_after(lined_up, history))
  earlier = histories.before_last(history)
  if histories.is_left(plant, lined_up, earlier, point, fluid) {
    some_mode_left_it(plant, lined_up, earlier, sample)
    prove every left_by: ModeId {
      if histories.is_left_by(plant, lined_up, earlier, sample, left_by) {
        any body: Body { @is_body_of(plant, lined_up, history, sample, body) }
      }
    } by {
      @leftover_has_body(plant, lined_up, history, sample, left_by)
      prove every body: Body {
        if @is_leftover_of(plant, history, sample, left_by, body) {
          @is_body_of(plant, lined_up, history, sample, body)
        }
      } by {
        zones.more_links_join(histories.unit_alone(plant), [], plant, open, point, body.point)
      }
    }
  } else {
    // It's in a main, or has just come from one.
    zones.joins_each_point_to_itself(plant, open)

    prove every main: PointId {
      if mixing.carries(plant, main, fluid) and zones.are_joined(plant, open, main, point) {
        any body: Body { @is_body_of(plant, lined_up, history, sample, body) }
      }
    } by {
      prove @is_body_of(plant, lined_up, history, sample, Body {
        point: main,
        fluid,
        origin: :main,
      })
    }
  }
}

proof fn only_junctions_are_filled(
  plant: Plant,
  lined_up: [Lineup],
  history: [ModeId],
  left: Sample,
  left_by: ModeId,
) {
  require histories.is_left_by(plant, lined_up, history, left, left_by)
  claim histories.is_junction(plant, left.point)
}

// Whether a body is a leftover of `left_by` that the last change opens, with a sample's fluid and
// no valve between the two.
pub spec fn Leftovers.is_leftover_of(
  self,
  plant: Plant,
  history: [ModeId],
  sample: Sample,
  left_by: ModeId,
  body: Body,
) -> Bool {
  body.origin is :leftover(mode, _)
    and mode == left_by
    and @is_in(plant, history, body)
    and body.fluid == sample.fluid
    and zones.are_joined(histories.unit_alone(plant), [], sample.point, body.point)
}

pub proof fn Leftovers.leftover_has_body(
  self,
  plant: Plant,
  lined_up: [Lineup],
  history: [ModeId],
  sample: Sample,
  left_by: ModeId,
) {
  spec earlier = histories.before_last(history)

  require @accounts_for(plant, lined_up), histories.is_history(plant, history)
  require histories.is_left_by(plant, lined_up, earlier, sample, left_by)

  claim any body: Body { @is_leftover_of(plant, history, sample, left_by, body) }

  only_junctions_are_filled(plant, lined_up, earlier, sample, left_by)
  prove every pocket: PointId {
    if stands_for(plant, lined_up, @refilled, pocket, sample.point) {
      any body: Body { @is_leftover_of(plant, history, sample, left_by, body) }
    }
  } by {
    left = Leftover { point: pocket, fluid: sample.fluid, left_by }
    left_fluid_stands(self, plant, lined_up, earlier, sample, left)
    if last_change(plant, history) is some(change) {
      body = Body { point: pocket, fluid: sample.fluid, origin: :leftover(left_by, change) }
      what_stands_is_listed(self, plant, earlier, left_as(body, left_by))
    }
  }
}
