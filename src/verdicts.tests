// Judges random plants by brute force, and expects the program to accept and refuse the same ones,
// for the same kind of reason. The model is written from the rules, and shares no code with the
// program: it lists every way that a flow could go, and every state that a unit could be in.
import random
import ./drafts
import ./random_plants { RandomPlant, Style, Way, air_gaps, junctions, place, random_plant }
import ./reader
import ./samples { refusal }

type Verdict =
  | accepted
  | gap_pumped
  | same_tag
  | wrong_bleed
  | no_route
  | bleed_spills
  | opposed
  | mains_mix
  | leftovers_mix
  | units_mix
  | main_spoiled
  | leak_mixes

type Routes = Map<Text, List<Way>>  // for each mode

// The rules let a flow take either side of a ring of plain pipe, so they give no one verdict.
// The last test here covers those flows.
type PipeRing {}

// The fluid at each junction of a unit that has the valves of `mode` open. `supplied` has what was
// supplied by the mode that left it.
data UnitState { mode: Text, contents: List<(Text, Text)> = [], supplied: List<(Text, Text)> = [] }

// A connection that fluid can cross, either way.
type Opening = (Text, Text)

fn spread(starts: [Text], openings: [Opening]) -> List<Text> {
  var reached = copy starts, next = 0
  while next < reached.size {
    for (a, b) in openings {
      if air_gaps.has(reached[next]) { break }
      if reached[next] == a { _ = reached.push_unique(b) }
      if reached[next] == b { _ = reached.push_unique(a) }
    }

    next += 1
  }

  reached
}

fn inside_unit(openings: [Opening]) -> List<Opening> {
  openings.filter(((a, b)) => junctions.has(a) and junctions.has(b))
}

// What's open in a unit whose valves are set for these routes.
fn RandomPlant.openings(self, ways: [Way]) -> List<Opening> {
  @connections
    .filter(link => link.kind != "valve" or @is_open(ways, link.name))
    .map(link => link.ends)
}

// This leaves out a bleed that's bleeding, which joins nothing.
fn RandomPlant.is_open(self, ways: [Way], valve: Text) -> Bool {
  @locked.has(valve) or ways.any(way => way.has(valve))
}

fn RandomPlant.pumps_out_of_air_gap(self) -> Bool {
  @connections.any(
    link => link.kind == "pump" and air_gaps.has(link.ends.0) and not air_gaps.has(link.ends.1)
  )
}

fn RandomPlant.has_repeated_tag(self) -> Bool {
  var tags = List<Text>()
  for link in @connections.filter(link => link.kind != "pipe") {
    owners = if link.tag.contains(`{unit}`) { @units[..] } else { @units[..1] }
    tags += owners.map(unit => @tag(unit, link).lower_ascii())
  }

  Set.of(tags).size < tags.size
}

fn RandomPlant.pipes(self) -> List<Opening> {
  @connections.filter(link => link.kind == "pipe").map(link => link.ends)
}

fn RandomPlant.ends_of(self, name: Str) -> List<Text> {
  @connections.filter(link => link.name == name).flat_map(link => [link.ends.0, link.ends.1])
}

fn RandomPlant.cavity(self, bleed: Str) -> List<Text> {
  spread(@ends_of(bleed).filter(end => junctions.has(end)), inside_unit(@pipes()))
}

fn RandomPlant.is_double_block(self, names: [Text]) -> Bool {
  cavity = @cavity(names[0])
  Set.of(names).size == 3
    and @ends_of(names[0]).any(end => air_gaps.has(end))
    and @bleeds.count(other => @ends_of(other[0]).any(end => cavity.has(end))) == 1
    and @connections.all(link => {
      inside = @ends_of(link.name).count(end => cavity.has(end))
      if names.has(link.name) { return link.kind == "valve" and inside == 1 }
      inside == 0 or (link.kind == "pipe" and inside == 2)
    })
}

// Where a flow could go next, without turning round.
fn RandomPlant.onward(self, way: Way) -> List<Text> {
  here = way[way.size - 1]
  if @connections.first_where(link => link.name == here) is some(link) {
    return [if way[way.size - 2] == link.ends.0 { link.ends.1 } else { link.ends.0 }]
  }

  if air_gaps.has(here) { return [] }
  @connections
    .filter(link => link.ends.0 == here or (link.ends.1 == here and link.kind != "pump"))
    .filter(
      link => here != "sewer" or not (junctions.has(link.ends.0) or junctions.has(link.ends.1))
    )
    .map(link => copy link.name)
}

// Every way to go on as far as `stop`.
fn RandomPlant.ways_to(self, way: Way, stop: Str, barred: [Text]) -> List<Way> {
  var found = List<Way>()
  for next in @onward(way) {
    if next == stop {
      found.push(way + [next])
    } else if not way.has(next) and not barred.has(next) {
      found += @ways_to(way + [next], stop, barred)
    }
  }

  found
}

// The mains that a flow doesn't name, and the points that would escape to what its mode doesn't.
// What's piped to a named main counts as part of that main, but what's past a locked valve doesn't.
fn RandomPlant.off_limits(self, flows: [List<Text>], flow: [Text]) -> List<Text> {
  piped = @connections.filter(link => link.kind != "valve").map(link => link.ends)
  own = spread(flow.filter(name => not junctions.has(name)), piped)
  named = flows.join([]).filter(name => not junctions.has(name))
  ours = spread(named, piped).filter(point => not air_gaps.has(point))
  unshut = @connections
    .filter(link => {
      ends = [link.ends.0, link.ends.1]
      is_overflow = ends.any(end => air_gaps.has(end)) and ends.any(end => ours.has(end))
      if link.kind == "valve" { @locked.has(link.name) } else { not is_overflow }
    })
    .map(link => link.ends)
  uncontained = (junctions + @fluid_in.keys()).filter(start => {
    spread([start], unshut).any(point => not (named + ours + junctions).has(point))
  })

  @fluid_in.keys().filter(main => not own.has(main)) + uncontained
}

fn RandomPlant.route(self, flows: [List<Text>], flow: [Text]) -> Way? {
  barred = @off_limits(flows, flow)
  if flow.any(stop => barred.has(stop)) { return none }

  var way: Way = [flow[0]]
  for at in 1..flow.size {
    ways = @ways_to(way, flow[at], barred + flow[at + 1..])
    way = try ways.min_by(each => @devices(each).size)
    shortest = ways.filter(each => @devices(each).size == @devices(way).size)
    if shortest.any(each => @devices(each) != @devices(way)) { return none }
    if shortest.size > 1 { fail PipeRing {} }
  }

  way
}

// Whether a connection is used in both directions.
fn RandomPlant.are_opposed(self, ways: [Way]) -> Bool {
  @connections.any(link => {
    inlets = ways.filter_map(way => way.find(link.name).map(at => copy way[at - 1]))
    Set.of(inlets).size > 1
  })
}

// Whether a bleed is open together with one of its blocks, and no flow runs through it.
fn RandomPlant.has_spilling_bleed(self, ways: [Way]) -> Bool {
  @bleeds.any(names => {
    @is_open(ways, names[0])
      and names[1..].any(block => @is_open(ways, block))
      and not ways.any(way => way.has(names[0]))
  })
}

// What a unit holds once its flows have run for a while.
fn RandomPlant.flushed(self, routes: Routes, state: UnitState) -> UnitState {
  ways = routes[state.mode]
  swept = spread(ways.join([]), inside_unit(@pipes()))
  emptied = @bleeds
    .filter(names => not names[1..].any(block => @is_open(ways, block)))
    .flat_map(names => @cavity(names[0]))
  kept = state.contents.filter(held => not swept.has(held.0) and not emptied.has(held.0))
  wetted = spread(swept, inside_unit(@openings([])))
  gained = junctions.filter(junction => wetted.has(junction)).flat_map(junction => {
    sources = spread([junction], @openings(ways)).filter(point => random_plants.mains.has(point))
    sources.map(main => (copy junction, copy @fluid_in[main]))
  })

  supplied = state.supplied.filter(held => kept.has(held))
    + gained.filter(((junction, fluid)) => @supplies(ways, junction, fluid))
  UnitState {
    mode: state.mode,
    contents: Set.of(kept + gained).keys().sorted(),
    supplied: Set.of(supplied).keys().sorted(),
  }
}

fn RandomPlant.supplies(self, ways: [Way], junction: Text, fluid: Text) -> Bool {
  joined = spread([junction], inside_unit(@openings(ways)))
  ways.any(way => {
    at = way.find_last_where(name => joined.has(name)) else return false
    way[..at].any(name => random_plants.mains.has(name) and @fluid_in[name] == fluid)
  })
}

fn RandomPlant.unit_states(self, routes: Routes) -> List<UnitState> {
  var states = @modes.keys().map(mode => UnitState { mode }), next = 0
  while next < states.size {
    settled = @flushed(routes, states[next])
    _ = states.push_unique(settled)
    for (from, to) in @changes {
      if from == settled.mode { _ = states.push_unique(UnitState { ..settled, mode: to }) }
    }

    next += 1
  }

  states
}

// Whether fluid at one of these places could get to an incompatible one at one of those. The mains
// count among both.
fn RandomPlant.mixes(
  self,
  these: [(Text, Text)],
  those: [(Text, Text)],
  openings: [Opening],
) -> Bool {
  in_mains = @fluid_in.map((main, fluid) => (copy main, copy fluid))
  (near, far) = (in_mains + these, in_mains + those)
  @incompatible.any(((a, b)) => {
    reached = spread(near.filter(held => held.1 == a).map(held => copy held.0), openings)
    far.any(held => held.1 == b and reached.has(held.0))
  })
}

fn RandomPlant.has_incompatible(self, contents: [(Text, Text)]) -> Bool {
  fluids = contents.map(held => copy held.1)
  @incompatible.any(((a, b)) => fluids.has(a) and fluids.has(b))
}

// Whether two units could mix fluids, while there's a unit in each of `modes`, and one more in a
// mode of each of the groups.
fn RandomPlant.units_mix(
  self,
  routes: Routes,
  states: [UnitState],
  modes: List<Text>,
  groups: [List<Text>],
) -> Bool {
  if groups.first() is some(group) {
    return group.any(mode => @units_mix(routes, states, modes + [mode], groups[1..]))
  }

  var openings = List<Opening>(), may_hold = List<List<(Text, Text)>>()
  for unit, mode in modes {
    openings += @openings(routes[mode]).map(((a, b)) => (place("{unit}", a), place("{unit}", b)))
    held = states.filter(state => state.mode == mode).flat_map(state => state.contents)
    may_hold.push(Set.of(held).map(((point, fluid)) => (place("{unit}", point), copy fluid)))
  }

  for unit, these in may_hold {
    if @mixes(these, (may_hold[..unit] + may_hold[unit + 1..]).join([]), openings) { return true }

    // Other units may also join two parts of this one.
    for state in states.filter(state => state.mode == modes[unit]) {
      held = state.contents.map(((point, fluid)) => (place("{unit}", point), copy fluid))
      if @has_incompatible(held) and @mixes(held, held, openings) { return true }
    }
  }

  false
}

// The mains that a unit's flows carry what's at a junction into.
fn RandomPlant.downstream_of(self, ways: [Way], junction: Text) -> List<Text> {
  joined = spread([junction], inside_unit(@openings(ways)))
  reached = ways.flat_map(way => {
    at = way.find_where(name => joined.has(name)) else return []
    way[at..].filter(name => @fluid_in.has(name))
  })

  spread(reached, @openings([])).filter(point => random_plants.mains.has(point))
}

fn RandomPlant.must_avoid(self, fluid: Text) -> Set<Text> {
  Set.of(@incompatible.filter_map(((a, b)) => if a == fluid {
    copy b
  } else if b == fluid {
    copy a
  } else {
    none
  }))
}

fn RandomPlant.spoils_main(self, routes: Routes, state: UnitState) -> Bool {
  own = @flushed(routes, UnitState { mode: state.mode })
  strays = state.contents.filter(held => {
    not if state.supplied.has(held) { own.supplied.has(held) } else { own.contents.has(held) }
  })

  strays.any(((junction, fluid)) => {
    @downstream_of(routes[state.mode], junction)
      .any(main => not @must_avoid(@fluid_in[main]).has_all(@must_avoid(fluid)))
  })
}

fn RandomPlant.free_modes(self) -> List<Text> {
  @modes.keys().filter(mode => not @turn_groups.any(group => group.has(mode)))
}

// Whether double-isolated fluids could mix, if one unit that's in `mode` had this valve open too.
fn RandomPlant.leak_mixes(
  self,
  routes: Routes,
  states: [UnitState],
  mode: Text,
  valve: Text,
) -> Bool {
  strict = RandomPlant { ..self, incompatible: @isolated }
  ways = routes[mode] + [[valve]]
  leaking =
    states.filter(state => state.mode == mode).map(state => UnitState { ..state, mode: "leaking" })
  if leaking.any(state => strict.mixes(state.contents, state.contents, @openings(ways))) {
    return true
  }

  var with_leak = copy routes
  with_leak["leaking"] = ways
  modes = @free_modes() + @free_modes() + ["leaking"]
  groups = @turn_groups.filter(group => not group.has(mode))
  @units.size > 1 and strict.units_mix(with_leak, states + leaking, modes, groups)
}

// Returns the routes too, if the plant is accepted. It supposes each leak that `may_leak` allows,
// given a mode and a valve.
fn RandomPlant.judge(self, may_leak: fn(Text, Text) -> Bool) -> (Verdict, List<List<Way>>) {
  if @pumps_out_of_air_gap() { return (:gap_pumped, []) }
  if @has_repeated_tag() { return (:same_tag, []) }
  if not @bleeds.all(names => @is_double_block(names)) { return (:wrong_bleed, []) }

  if @mixes([], [], @openings([])) { return (:mains_mix, []) }

  var routes = Routes()
  for mode, flows in @modes {
    ways = flows.filter_map(flow => @route(flows, flow))
    if ways.size < flows.size { return (:no_route, []) }
    if @has_spilling_bleed(ways) { return (:bleed_spills, []) }
    if @are_opposed(ways) { return (:opposed, []) }
    if @mixes([], [], @openings(ways)) { return (:mains_mix, []) }
    routes[mode] = ways
  }

  states = @unit_states(routes)
  if states.any(state => @mixes(state.contents, state.contents, @openings(routes[state.mode]))) {
    return (:leftovers_mix, [])
  }

  free = @free_modes()
  if @units.size > 1 and @units_mix(routes, states, free + free, @turn_groups) {
    return (:units_mix, [])
  }

  if states.any(state => @spoils_main(routes, state)) { return (:main_spoiled, []) }

  valves = @connections.filter(link => link.kind == "valve" and not @isolated.is_empty())
  for mode, ways in routes {
    for valve in valves.filter(valve => not @is_open(ways, valve.name)) {
      if may_leak(mode, valve.name) and @leak_mixes(routes, states, mode, valve.name) {
        return (:leak_mixes, [])
      }
    }
  }

  (:accepted, routes.values())
}

const reasons: List<(Text, Verdict)> = [
  ("this pump would bring back ", :gap_pumped),
  ("the tag ", :same_tag),
  ("the bleed ", :wrong_bleed),
  ("the cavity of ", :wrong_bleed),
  ("there's no route ", :no_route),
  ("there are equally short routes ", :no_route),
  ("the route from ", :no_route),
  ("this flow ", :no_route),
  ("this mode has the block ", :bleed_spills),
  ("this mode's flows run against ", :opposed),
  ("an open path would join ", :mains_mix),
  ("this change would join ", :leftovers_mix),
  ("units that are in ", :units_mix),
  ("this change would carry ", :main_spoiled),
  ("a leak in ", :leak_mixes),
]

fn RandomPlant.run_program(self) -> (Verdict, List<List<Way>>) {
  draft = drafts.draft(reader.read_plant(@description())) catch problem {
    reason = reasons.first_where(known => problem.message.starts_with(known.0))
      else panic("a random plant is well formed, but {problem.message}")
    return (reason.1, [])
  }

  (:accepted, draft.lineups.items.map(lineup => lineup.routes.map(route => @way_of(draft, route))))
}

// Several leaks may qualify, so this checks that the one in the reason does.
fn RandomPlant.expect_named_leak_mixes(self) {
  reason = refusal(@description())
  (verdict, _) = @judge((mode, valve) => {
    reason.starts_with("a leak in '{valve}', while its unit is in or entering {mode},")
  }) catch _ {
    panic("the plant has been judged before")
  }

  expect verdict is :leak_mixes
}

// Compares the two on each plant that's proposed on the way to a random one.
fn compare_verdicts(seed: Int, style: Style) -> List<Verdict> {
  var rng = random.new(seed), verdicts = List<Verdict>()
  _ = random_plant(edit rng, style, plant => {
    actual = plant.run_program()
    expected = plant.judge((_, _) => true) catch _ { return false }
    if actual != expected {
      panic("expected {expected}, but got {actual}, for\n{plant.description()}")
    }

    if expected.0 is :leak_mixes { plant.expect_named_leak_mixes() }
    verdicts.push(expected.0)
    expected.0 is :accepted
  })

  verdicts
}

test "a plant is accepted if the rules allow it, and only then" (seed: u32) {
  _ = compare_verdicts(seed, :tangled)
}

test "a plant with double blocks is accepted if the rules allow it, and only then" (seed: u32) {
  _ = compare_verdicts(seed, :double_blocked)
}

test "a plant with locked-open valves is accepted if the rules allow it, and only then" (
  seed: u32,
) {
  _ = compare_verdicts(seed, :locked)
}

test "flows that go round loops are only opposed if they pass something both ways" (seed: u32) {
  var rng = random.new(seed)
  _ = random_plants.headered_plant(edit rng, plant => {
    expected = plant.judge((_, _) => true) catch _ { return false }
    expect plant.run_program() == expected
    expected.0 is :accepted
  })
}

test "random plants get every verdict" {
  set_time_limit(120s)
  verdicts =
    Style.all.flat_map(style => List.filled_by(40, seed => compare_verdicts(seed, style)).join([]))
  expect Verdict.all.all(verdict => verdicts.count(each => each == verdict) >= 5)
}

// The incompatible fluids that a change can find apart, and leave joined.
fn RandomPlant.brought_together(
  self,
  routes: Routes,
  states: [UnitState],
  change: (Text, Text),
) -> List<(Text, Text)> {
  settled =
    states.filter(state => state.mode == change.0).map(state => @flushed(routes, state).contents)
  @incompatible.filter(pair => {
    plant = RandomPlant { ..self, incompatible: [pair] }
    settled.any(held => {
      not plant.mixes(held, held, @openings(routes[change.0]))
        and plant.mixes(held, held, @openings(routes[change.1]))
    })
  })
}

fn RandomPlant.expect_blame_is_fair(self, routes: Routes) {
  _ = drafts.draft(reader.read_plant(@description())) catch problem {
    if not problem.message.starts_with("this change would join ") { return }
    states = @unit_states(routes)
    change = @changes.first_where(
      change => not @brought_together(routes, states, change).is_empty()
    ) else panic("some change is at fault")
    expect problem.line
      == @description().lines().find("change {change.0} to {change.1}").map(at => at + 1)
    expect @brought_together(routes, states, change)
      .any(((a, b)) => problem.message.contains(" {a} ") and problem.message.contains(" {b} "))
  }
}

test "the change that's blamed is the first that itself brings two fluids together" (seed: u32) {
  var rng = random.new(seed)
  var plant = random_plant(edit rng, :locked, random_plants.is_accepted), routes = Routes()
  for at, ways in plant.run_program().1 { routes[plant.modes.keys()[at]] = ways }

  var changes = List<(Text, Text)>()
  for from in routes.keys() {
    for to in routes.keys().filter(to => to != from) { changes.push((from, to)) }
  }

  for _ in 0..5 {
    rng.shuffle(edit changes)
    plant.changes = changes.first_items(10)
    plant.expect_blame_is_fair(routes)
  }
}

// Every way that's as short as can be at each stop, whichever side of a ring it takes.
fn RandomPlant.shortest_ways(self, flow: List<Text>) -> List<Way> {
  var ways: List<Way> = [[flow[0]]]
  for at in 1..flow.size {
    longer = ways.flat_map(way => @ways_to(way, flow[at], flow[at + 1..]))
    fewest = longer.map(way => @devices(way).size).min()
    ways = longer.filter(way => @devices(way).size == fewest)
  }

  ways
}

// Returns whether the program found a route where there was more than one way.
fn compare_round_rings(edit rng: random.Rng) -> Bool {
  var plant = random_plants.ringed_plant(edit rng)
  ways = plant.shortest_ways(plant.modes["run"][0])
  if plant.run_program() is (:accepted, [[route]]) {
    expect ways.has(route)
    for way in ways { expect plant.devices(way) == plant.devices(route) }
    return ways.size > 1
  }

  // A longer via settles a refusal, in favor of whichever way the engineer wants.
  for way in ways {
    devices = plant.devices(way)
    plant.modes["run"] = [
      way.filter(name => devices.has(name) or not plant.connections.any(link => link.name == name)),
    ]
    expect plant.run_program() is (:accepted, [[route]]) and plant.devices(route) == devices
  }

  false
}

test "no side of a ring of pipe would have given a flow other valves or fewer" {
  var rng = random.new(1), with_choices = 0
  for _ in 0..3000 {
    if compare_round_rings(edit rng) { with_choices += 1 }
  }

  expect with_choices >= 300
}
