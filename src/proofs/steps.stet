// Why the order of `steps_between` is safe. Its steps are just those that are needed, in phases, so
// by the time that any step is done, so are all those of the earlier phases.
part of steps

spec fn is_needed(from: Lineup, to: Lineup, steady: [LinkId], step: Step) -> Bool {
  match step.action {
    :stop => from.running.has(step.link) and not steady.has(step.link)
    :close => from.open.has(step.link) and not to.open.has(step.link)
    :open => to.open.has(step.link) and not from.open.has(step.link)
    :start => to.running.has(step.link) and not steady.has(step.link)
  }
}

spec fn is_in_phases(steps: [Step]) -> Bool {
  every i in 0..steps.size {
    every j in 0..i { Int(steps[j].action) <= Int(steps[i].action) }
  }
}

spec fn moves_valves_once(steps: [Step]) -> Bool {
  every i in 0..steps.size {
    every j in 0..i {
      if steps[i].action is :open | :close { steps[i] != steps[j] }
    }
  }
}

spec fn is_plan(from: Lineup, to: Lineup, steady: [LinkId], steps: [Step]) -> Bool {
  is_in_phases(steps)
    and (every step: Step { steps.has(step) == is_needed(from, to, steady, step) })
    and every pump in steady { from.running.has(pump) and keeps_routes(pump, from, to) }
}

// Nothing is turned off after it's turned on, so it only matters which steps are done.
proof fn positions_after(from: Lineup, steps: [Step], at: Int, link: LinkId) {
  require is_in_phases(steps), 0 <= at <= steps.size
  claim is_open(from, steps[..at], link)
    == (steps[..at].has(Step { action: :open, link })
      or (from.open.has(link) and not steps[..at].has(Step { action: :close, link })))
  claim is_running(from, steps[..at], link)
    == (steps[..at].has(Step { action: :start, link })
      or (from.running.has(link) and not steps[..at].has(Step { action: :stop, link })))
}

proof fn ends_in_new_mode(from: Lineup, to: Lineup, steady: [LinkId], steps: [Step], link: LinkId) {
  require is_plan(from, to, steady, steps)
  claim is_open(from, steps, link) == to.open.has(link)
  claim is_running(from, steps, link) == to.running.has(link)

  positions_after(from, steps, steps.size, link)
}

proof fn valve_moves(from: Lineup, to: Lineup, steady: [LinkId], steps: [Step], at: Int) {
  require is_plan(from, to, steady, steps), moves_valves_once(steps), 0 <= at < steps.size
  claim if steps[at].action is :open | :close {
    from.open.has(steps[at].link) != to.open.has(steps[at].link)
      and is_open(from, steps[..at], steps[at].link) == (steps[at].action is :close)
  }
}

proof fn stays_within_a_mode(from: Lineup, to: Lineup, steady: [LinkId], steps: [Step], at: Int) {
  require is_plan(from, to, steady, steps), 0 <= at <= steps.size
  claim is_within(from, steps[..at], from) or is_within(from, steps[..at], to)

  if steps[..at].first_where(step => step.action is :open) is some(opening) {
    prove every link: LinkId {
      if is_open(from, steps[..at], link) { to.open.has(link) }
    } by {
      positions_after(from, steps, at, link)
    }
  } else {
    prove every link: LinkId {
      if is_open(from, steps[..at], link) { from.open.has(link) }
    }
  }
}

// Once the pumps begin to start, every valve of the new mode is open.
proof fn is_open_for_start(
  from: Lineup,
  to: Lineup,
  steady: [LinkId],
  steps: [Step],
  at: Int,
  start: Int,
) {
  require is_plan(from, to, steady, steps), 0 <= start <= at <= steps.size, start < steps.size
  require steps[start].action is :start
  claim has_open_path(from, steps[..at], steps[start].link, to)

  prove every link: LinkId {
    if to.open.has(link) { is_open(from, steps[..at], link) }
  }
}

// A steady pump's valves don't close, and the other pumps stop in an earlier phase.
proof fn is_stopped_for_close(from: Lineup, to: Lineup, steady: [LinkId], steps: [Step], at: Int) {
  require is_plan(from, to, steady, steps), 0 <= at < steps.size, steps[at].action is :close
  claim is_unpumped(from, steps[..at], steps[at].link)

  prove is_needed(from, to, steady, steps[at])
}

proof fn running_pump_has_path(
  from: Lineup,
  to: Lineup,
  steady: [LinkId],
  steps: [Step],
  at: Int,
  pump: LinkId,
) {
  require is_plan(from, to, steady, steps), 0 <= at <= steps.size
  require is_running(from, steps[..at], pump)
  claim has_open_path(from, steps[..at], pump, from) or has_open_path(from, steps[..at], pump, to)

  positions_after(from, steps, at, pump)
  if steps[..at].find(Step { action: :start, link: pump }) is some(start) {
    is_open_for_start(from, to, steady, steps, at, start)
  } else {
    // It hasn't been stopped, so either nothing has closed yet, or its valves never will.
    prove every link: LinkId {
      if from.open.has(link) and (to.open.has(link) or not steady.has(pump)) {
        is_open(from, steps[..at], link)
      }
    }

    prove has_open_path(from, steps[..at], pump, from)
  }
}

proof fn plan_is_safe(from: Lineup, to: Lineup, steady: [LinkId], steps: [Step]) {
  require is_plan(from, to, steady, steps), moves_valves_once(steps)
  claim every link: LinkId {
    is_open(from, steps, link) == to.open.has(link)
      and is_running(from, steps, link) == to.running.has(link)
  } by {
    ends_in_new_mode(from, to, steady, steps, link)
  }

  claim every at in 0..steps.size {
    if steps[at].action is :open | :close {
      from.open.has(steps[at].link) != to.open.has(steps[at].link)
        and is_open(from, steps[..at], steps[at].link) == (steps[at].action is :close)
    }
  } by {
    valve_moves(from, to, steady, steps, at)
  }

  claim every at in 0..=steps.size {
    is_within(from, steps[..at], from) or is_within(from, steps[..at], to)
  } by {
    stays_within_a_mode(from, to, steady, steps, at)
  }

  claim every at in 0..steps.size {
    if steps[at].action is :start { has_open_path(from, steps[..at], steps[at].link, to) }
  } by {
    is_open_for_start(from, to, steady, steps, at, at)
  }

  claim every at in 0..steps.size {
    if steps[at].action is :close { is_unpumped(from, steps[..at], steps[at].link) }
  } by {
    is_stopped_for_close(from, to, steady, steps, at)
  }

  claim every at in 0..=steps.size {
    every pump: LinkId {
      if is_running(from, steps[..at], pump) {
        has_open_path(from, steps[..at], pump, from) or has_open_path(from, steps[..at], pump, to)
      }
    }
  } by {
    running_pump_has_path(from, to, steady, steps, at, pump)
  }
}

proof fn plan_stops_whole_series(from: Lineup, to: Lineup, steady: List<LinkId>, steps: [Step]) {
  require is_plan(from, to, steady, steps),
    every pump in steady { is_supported(pump, from, steady) }
  claim stops_whole_series(from, steps)
}
