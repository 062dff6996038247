// Finds the change that's at fault, once clashes.stet has found that some change is unsafe. Two
// fluids that have met may stay joined, through later changes that do no harm themselves.
//
// This only chooses the reason for a plant that's refused anyway, so it's tested and not proved.
import graph
import ./clashes
import ./leftovers { Body, Leftovers, bodies_in_mains }
import ./lineups { Lineup }
import ./mixing
import ./plant { Change, FluidId, ModeId, Plant, Problem }
import ./zones { Zones }

// A change that may bring two fluids together. `before` and `after` are the zones of its two modes.
type Suspect { change: Change, fluids: [FluidId; 2], before: read Zones, after: read Zones }

// A unit after some run of changes. `is_held` has a flag for each of the bodies that matter.
data UnitState { mode: ModeId, is_held: List<Bool> }

// Blames the first of these changes that itself brings two fluids together. One of them has to.
pub fn explain(
  plant: Plant,
  lineups: SideTable<ModeId, Lineup>,
  leftovers: Leftovers,
  suspects: [Change],
) -> Problem {
  for change in suspects {
    (a, b) = brought_together(plant, lineups, leftovers, change) else continue
    path = mixing.describe_path(plant, lineups[change.to].open, a.point, b.point)
    return Problem {
      line: change.line,
      message: "this change would join {a.describe(plant)} to "
        + "{b.describe(plant)}, {path}. Go by way of a mode that flushes it out",
    }
  }

  panic("a unit begins empty, so some change is the first to join the fluids")
}

// Two bodies that a change joins, if it can find their fluids still apart.
fn brought_together(
  plant: Plant,
  lineups: SideTable<ModeId, Lineup>,
  leftovers: Leftovers,
  change: Change,
) -> (Body, Body)? {
  before = zones.zones_of(plant, lineups[change.from].open)
  after = zones.zones_of(plant, lineups[change.to].open)

  // A change may always find one pair of fluids joined already, and yet be the first to join
  // another.
  var cleared: clashes.Ignored = []
  loop {
    (a, b) = try clashes.find_joined(plant, leftovers, change, lineups[change.to], ignored: cleared)
    suspect = Suspect { change, fluids: [a.fluid, b.fluid], before, after }
    if suspect.first_meeting(plant, leftovers) is some(meeting) {
      return suspect.pair_to_name(clash: (a, b), meeting)
    }

    cleared += [(a.fluid, b.fluid), (b.fluid, a.fluid)]
  }
}

// The clash is the first by the order of the description, whereas the meeting comes from whichever
// run of changes is shortest, so we prefer the clash. But if its points were joined before the
// change, it's another change's doing, and naming it would send the engineer to the wrong valves.
fn Suspect.pair_to_name(self, clash: (Body, Body), meeting: (Body, Body)) -> (Body, Body) {
  was_joined = @before[clash.0.point] == @before[clash.1.point]
  if was_joined { meeting } else { clash }
}

// Looks for a run of changes that leaves the two fluids apart, for this change to join.
fn Suspect.first_meeting(self, plant: Plant, leftovers: Leftovers) -> (Body, Body)? {
  bodies = @bodies_that_matter(plant, leftovers)

  // A unit can be in very many states, and this usually spares a harmless change the search.
  if not @opens_path_among(bodies.filter(body => @can_stay_pure(plant, leftovers, body))) {
    return none
  }

  empty = List.filled(bodies.size, false)
  found = try graph.first_reachable(
    List.filled_by(plant.modes.size, mode => entered(leftovers, bodies, empty, ModeId(mode))),
    state => state.mode == @change.from
      and @joined_pair(state.held(bodies), @before) is none
      and @joined_pair(state.held(bodies), @after) is not none,
    state => onward(plant, state.mode).map(mode => entered(leftovers, bodies, state.is_held, mode)),
  )

  @joined_pair(found.held(bodies), @after)
}

// The bodies of either fluid that may be joined to the other, before or after the change.
fn Suspect.bodies_that_matter(self, plant: Plant, leftovers: Leftovers) -> List<Body> {
  bodies = bodies_in_mains(plant) + leftovers.opened_by(@change)
  before = Set.of(bodies.map(body => (@before[body.point], body.fluid)))
  after = Set.of(bodies.map(body => (@after[body.point], body.fluid)))
  bodies.filter(body => {
    other = @other_fluid(body)
    @fluids.has(body.fluid)
      and (before.has((@before[body.point], other)) or after.has((@after[body.point], other)))
  })
}

fn Suspect.other_fluid(self, body: Body) -> FluidId {
  if body.fluid == @fluids[0] { @fluids[1] } else { @fluids[0] }
}

// One body of each fluid, in the same zone.
fn Suspect.joined_pair(self, bodies: [Body], joined: Zones) -> (Body, Body)? {
  grouped = bodies.group_by(body => (joined[body.point], body.fluid))
  for body in bodies {
    if grouped.get((joined[body.point], @other_fluid(body))) is some(others) {
      return (body, others[0])
    }
  }

  none
}

// Whether the change opens a path between a body of each fluid, where there was none.
fn Suspect.opens_path_among(self, bodies: [Body]) -> Bool {
  bodies.group_by(body => @after[body.point]).any((_, joined) => {
    joined.any(body => body.fluid != joined[0].fluid)
      and joined.any(body => @before[body.point] != @before[joined[0].point])
  })
}

// Whether a body can last until the change, with no mode leaving the other fluid at its point.
fn Suspect.can_stay_pure(self, plant: Plant, leftovers: Leftovers, body: Body) -> Bool {
  :leftover(left_by, _) = body.origin else return true
  other = Body { ..body, fluid: @other_fluid(body) }
  graph
    .reachable([left_by], mode => {
      onward(plant, mode).filter(
        next => not leftovers.is_flushed_by(next, body) and not leftovers.is_left_by(next, other)
      )
    })
    .has(@change.from)
}

fn onward(plant: Plant, mode: ModeId) -> List<ModeId> {
  plant.changes.filter(change => change.from == mode).map(change => change.to)
}

// The state of a unit that has settled in a mode. What that leaves replaces the same fluid there.
fn entered(leftovers: Leftovers, bodies: [Body], was_held: [Bool], mode: ModeId) -> UnitState {
  is_held = List.filled_by(bodies.size, at => {
    body = bodies[at]
    :leftover(left_by, _) = body.origin else return true
    left_by == mode
      or (was_held[at]
        and not leftovers.is_flushed_by(mode, body)
        and not leftovers.is_left_by(mode, body))
  })

  UnitState { mode, is_held }
}

fn UnitState.held(self, bodies: [Body]) -> List<Body> {
  var held = List<Body>()
  for at, body in bodies {
    if @is_held[at] { held.push(body) }
  }

  held
}
