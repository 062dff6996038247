// Puts the steps of a change of mode in a safe order.
import ./lineups { Lineup }
import ./plant { LinkId }

pub data Step { action: Action, link: LinkId }

pub table Action | verb: Str {
  stop           | "STOP"
  close          | "CLOSE"
  open           | "OPEN"
  start          | "START"
}

// Everything closes before anything opens, so no path is ever open that one of the two modes
// doesn't have. Within that, the supply is shut first and opened last, so that it never presses on
// a closed outlet, and a pump starts after those that feed it and stops before them.
pub fn steps_between(from: Lineup, to: Lineup) -> List<Step> {
  steady = steady_pumps(from, to)
  steps_for(:stop, from.running.reversed(), steady)
    + steps_for(:close, from.open, to.open)
    + steps_for(:open, to.open.reversed(), from.open)
    + steps_for(:start, to.running, steady)
}

fn steps_for(action: Action, links: [LinkId], left_alone: [LinkId]) -> List<Step> {
  links.filter(link => not left_alone.has(link)).map(link => Step { action, link })
}

// The pumps that can run right through a change. Each has the same routes in both modes, and so do
// the other pumps on them, or it could be left to run dry.
fn steady_pumps(from: Lineup, to: Lineup) -> List<LinkId> {
  var steady =
    from.running.filter(pump => keeps_routes(pump, from, to) and keeps_routes(pump, to, from))
  loop {
    supported = steady.filter(pump => from.routes.all(route => {
      not route.pumps.has(pump) or route.pumps.all(other => steady.has(other))
    }))

    if supported.size == steady.size { return steady }
    steady = supported
  }
}

// Whether `other` has all of the pump's routes in `lineup`.
fn keeps_routes(pump: LinkId, lineup: Lineup, other: Lineup) -> Bool {
  lineup.routes.all(route => not route.pumps.has(pump) or other.routes.has(route))
}
