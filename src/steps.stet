// Puts the steps of a change of mode in a safe order.
part proofs/steps

import ./lineups { Lineup }
import ./plant { LinkId }
import ./routes { Route }

pub data Step { action: Action, link: LinkId }

pub table Action | verb: Str {
  stop           | "STOP"
  close          | "CLOSE"
  open           | "OPEN"
  start          | "START"
}

// Whether something is on after these steps, if `turn_on` and `turn_off` are what work it.
pub spec fn is_on(was_on: Bool, done: [Step], turn_on: Step, turn_off: Step) -> Bool {
  last = done.last() else return was_on
  last == turn_on or (last != turn_off and is_on(was_on, done[..done.size - 1], turn_on, turn_off))
}

pub spec fn is_open(from: Lineup, done: [Step], link: LinkId) -> Bool {
  is_on(from.open.has(link), done, Step { action: :open, link }, Step { action: :close, link })
}

pub spec fn is_running(from: Lineup, done: [Step], link: LinkId) -> Bool {
  is_on(from.running.has(link), done, Step { action: :start, link }, Step { action: :stop, link })
}

pub spec fn is_all_open(from: Lineup, done: [Step], route: Route) -> Bool {
  every valve in route.valves { is_open(from, done, valve) }
}

// Whether every valve that's open after these steps is one that `lineup` opens.
pub spec fn is_within(from: Lineup, done: [Step], lineup: Lineup) -> Bool {
  every valve: LinkId {
    if is_open(from, done, valve) { lineup.open.has(valve) }
  }
}

// Whether every route that a pump needs in `lineup` is open after these steps, and it's on one.
pub spec fn has_open_path(from: Lineup, done: [Step], pump: LinkId, lineup: Lineup) -> Bool {
  (any route in lineup.routes { route.pumps.has(pump) }) and every at, route in lineup.routes {
    if lineup.needed_by[at].has(pump) { is_all_open(from, done, route) }
  }
}

// Whether these steps stop every pump that needs the route of one that they stop.
pub spec fn stops_whole_series(from: Lineup, steps: [Step]) -> Bool {
  every at, route in from.routes {
    every pump in from.running {
      if from.needed_by[at].has(pump)
          and any link in route.pumps { steps.has(Step { action: :stop, link }) } {
        steps.has(Step { action: :stop, link: pump })
      }
    }
  }
}

// Whether these steps have stopped every pump that's on one of the old mode's routes through a
// valve.
pub spec fn is_unpumped(from: Lineup, done: [Step], valve: LinkId) -> Bool {
  every route in from.routes {
    if route.valves.has(valve) {
      every pump in route.pumps { not is_running(from, done, pump) }
    }
  }
}

// Whether a valve that one mode has open without using it, as it has a locked one, is open in both.
pub spec fn have_same_locks(from: Lineup, to: Lineup) -> Bool {
  every valve: LinkId {
    (from.uses(valve) or not from.open.has(valve) or to.open.has(valve))
      and (to.uses(valve) or not to.open.has(valve) or from.open.has(valve))
  }
}

// Everything closes before anything opens, so no path is ever open that one of the two modes
// doesn't have. Within that, the supply is shut first and opened last, so that it never presses on
// a closed outlet, and a pump starts after those that feed it and stops before them. A bleed that's
// bleeding closes last and opens first, so that both its blocks are shut whenever it moves.
pub fn steps_between(from: Lineup, to: Lineup) -> List<Step> {
  proved require have_same_locks(from, to)

  // The change ends with every valve and pump as the new mode has it.
  claim every link: LinkId {
    is_open(from, result, link) == to.open.has(link)
      and is_running(from, result, link) == to.running.has(link)
  }

  // A valve is only listed if the two modes differ on it, and its step really moves it.
  claim every at, step in result {
    if step.action is :open | :close {
      from.open.has(step.link) != to.open.has(step.link)
        and is_open(from, result[..at], step.link) == (step.action is :close)
    }
  }

  // Only a pump that the old mode runs is stopped, and only one that the new mode runs is started.
  claim every step in result {
    (step.action is not :stop or from.running.has(step.link))
      and (step.action is not :start or to.running.has(step.link))
  }

  // At no step are valves open together that aren't open together in one of the two modes.
  claim every at in 0..=result.size {
    is_within(from, result[..at], from) or is_within(from, result[..at], to)
  }

  // A pump is started only after its whole path is open.
  claim every at, step in result {
    if step.action is :start { has_open_path(from, result[..at], step.link, to) }
  }

  // A pump is stopped before any of its path closes.
  claim every at, step in result {
    if step.action is :close { is_unpumped(from, result[..at], step.link) }
  }

  // No pump ever runs against a closed valve.
  claim every at in 0..=result.size {
    every pump: LinkId {
      if is_running(from, result[..at], pump) {
        has_open_path(from, result[..at], pump, from) or has_open_path(from, result[..at], pump, to)
      }
    }
  }

  claim stops_whole_series(from, result)

  steady = steady_pumps(from, to)
  steps = steps_for(:stop, from.running.reversed(), steady)
    + steps_for(:close, closing_order(from), to.open)
    + steps_for(:open, opening_order(to), from.open)
    + steps_for(:start, to.running, steady)

  proof plan_is_safe(from, to, steady, steps)
  proof plan_stops_whole_series(from, to, steady, steps)
  steps
}

fn closing_order(lineup: Lineup) -> List<LinkId> {
  claim every valve: LinkId { result.has(valve) == lineup.uses(valve) }
  claim lineups.has_no_repeats(result)

  lineup.carrying + lineup.bleeding.map(bleed => bleed.valve)
}

fn opening_order(lineup: Lineup) -> List<LinkId> {
  claim every valve: LinkId { result.has(valve) == lineup.uses(valve) }
  claim lineups.has_no_repeats(result)

  lineup.bleeding.map(bleed => bleed.valve) + lineup.carrying.reversed()
}

fn steps_for(action: Action, links: [LinkId], left_alone: [LinkId]) -> List<Step> {
  claim every step: Step {
    result.has(step)
      == (step.action == action and links.has(step.link) and not left_alone.has(step.link))
  }

  claim if lineups.has_no_repeats(links) { moves_valves_once(result) }

  links.filter(link => not left_alone.has(link)).map(link => Step { action, link })
}

// The pumps that can run right through a change. Each needs the same routes in both modes, and so
// do the other pumps on those, or it could be left with no supply or no outlet.
fn steady_pumps(from: Lineup, to: Lineup) -> List<LinkId> {
  claim every pump in result { from.running.has(pump) and keeps_routes(pump, from, to) }
  claim every pump in result { is_supported(pump, from, result) }

  var steady =
    from.running.filter(pump => keeps_routes(pump, from, to) and keeps_routes(pump, to, from))
  loop {
    supported = steady.filter(pump => is_supported(pump, from, steady))
    if supported.size == steady.size { return steady }
    steady = supported
  }
}

// Whether all the pumps on the routes that this one needs are steady.
fn is_supported(pump: LinkId, lineup: Lineup, steady: [LinkId]) -> Bool {
  every at, route in lineup.routes {
    not lineup.needed_by[at].has(pump) or route.pumps.all(other => steady.has(other))
  }
}

// Whether `other` has all the routes that the pump needs in `lineup`.
fn keeps_routes(pump: LinkId, lineup: Lineup, other: Lineup) -> Bool {
  every at, route in lineup.routes {
    not lineup.needed_by[at].has(pump) or other.routes.has(route)
  }
}
