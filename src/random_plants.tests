// Makes small, tangled plants that are acceptable, but only just: additions are proposed at random,
// and each is kept unless the plant is then refused.
import random
import ./drafts { Draft }
import ./reader
import ./routes { Route }

// A pipe has no tag, and its name isn't in the description.
pub data Connection { kind: Text, name: Text, tag: Text, ends: (Text, Text) }

// What a description says, for models that don't use the reader.
pub data RandomPlant {
  units: List<Text>,
  incompatible: List<(Text, Text)>,
  isolated: List<(Text, Text)> = [],  // those of `incompatible` that are double-isolated
  fluid_in: Map<Text, Text>,          // for each main and closed drain
  connections: List<Connection> = [],
  bleeds: List<List<Text>> = [],               // the names of each bleed and its blocks
  locked: List<Text> = [],                     // the names of the valves that are locked open
  own_tags: Map<(Text, Text), Text> = Map(),   // by the unit and the connection's name
  modes: Map<Text, List<List<Text>>> = Map(),  // each flow's source, via and destination
  turn_groups: List<List<Text>> = [],
  changes: List<(Text, Text)> = [],
}

// The names of the points and connections that a flow passes, by turns.
pub type Way = List<Text>

// Piping that's all random hardly ever has a double block and bleed. A `locked` plant begins as one
// of the others.
pub type Style = tangled | double_blocked | locked

// Something that may be proposed for a plant.
type Addition = connection | locked_connection | lock | bleed | own_tag | flow | change | isolation

// What to propose, in order, and how many times.
type Plan = List<(Addition, Int)>

// A tangled plant is offered connections first, until it could have this many with its layout's.
const tangled_connections = 16

// Isolation comes last, or it would get most of the flows and changes refused.
const tangled_plan: Plan = [(:own_tag, 3), (:flow, 24), (:change, 27), (:isolation, 1)]

// Isolation and connections are offered both before the changes and after, so that either may be
// what gets a plant refused.
const double_blocked_plan: Plan = [
  (:bleed, 10),
  (:isolation, 1),
  (:connection, 3),
  (:own_tag, 1),
  (:flow, 5),
  (:change, 15),
  (:isolation, 1),
  (:change, 4),
  (:connection, 5),
]

// Locks are offered first and last, so that some are there before the new flows, and some after.
const locked_plan: Plan = [
  (:lock, 10),
  (:locked_connection, 10),
  (:flow, 7),
  (:change, 8),
  (:lock, 10),
]

const fluids: List<Text> = ["sea", "acid", "lye", "water"]
pub const mains: List<Text> = ["m1", "m2", "m3", "m4", "m5"]
pub const junctions: List<Text> = ["a", "b", "c", "d"]
pub const air_gaps: List<Text> = ["sump", "trench"]
const outlets: List<Text> = mains + ["sewer"] + air_gaps

pub fn pick<T: Copy + Owned>(edit rng: random.Rng, choices: [T]) -> T {
  choices[rng.below(choices.size)]
}

pub fn RandomPlant.description(self) -> Text {
  var text = "fluid {fluids.join(" ")}\nunit {@units.join(" ")}\npoint {junctions.join(" ")}\n"
  for (a, b) in @incompatible {
    is_isolated = @isolated.has((a, b))
    text.add(
      if is_isolated { "double-isolate {a} from {b}\n" } else { "incompatible {a} with {b}\n" }
    )
  }

  for name, fluid in @fluid_in {
    text.add("{if mains.has(name) { "main" } else { "drain" }} {name} carries {fluid}\n")
  }

  for name in air_gaps { text.add("drain {name} air-gap\n") }
  for link in @connections {
    name = if link.kind == "pipe" { "" } else { link.name }
    text.add("{link.kind} {name} {link.tag} {link.ends.0} {link.ends.1}\n")
  }

  for names in @bleeds { text.add("bleed {names[0]} between {names[1]} {names[2]}\n") }
  if not @locked.is_empty() { text.add("locked-open {@locked.join(" ")}\n") }
  for (unit, name), tag in @own_tags { text.add("tag {name} {tag} in {unit}\n") }
  for mode, flows in @modes {
    text.add("mode {mode}\n")
    for flow in flows {
      via = if flow.size > 2 { "via {flow[1..flow.size - 1].join(" ")}" } else { "" }
      text.add("flow {@fluid_in[flow[0]]} from {flow[0]} {via} to {flow[flow.size - 1]}\n")
    }
  }

  for group in @turn_groups { text.add("one-at-a-time {group.join(" ")}\n") }
  for (from, to) in @changes { text.add("change {from} to {to}\n") }
  text
}

pub fn RandomPlant.tag(self, unit: Str, link: Connection) -> Text {
  @own_tags.get((copy unit, copy link.name)) else link.tag.replace(`{unit}`, unit)
}

pub fn RandomPlant.way_of(self, draft: Draft, route: Route) -> Way {
  route.parts.map(part => match part {
    :point(id) => copy draft.plant.points[id].name
    :link(id) => copy @connections[Int(id)].name
  })
}

pub fn RandomPlant.devices(self, way: Way) -> List<Text> {
  way.filter(name => @connections.any(link => link.name == name and link.kind != "pipe"))
}

// Each unit has its own junctions.
pub fn place(unit: Str, point: Str) -> Text {
  if junctions.has(point) { "{point}/{unit}" } else { point }
}

pub fn random_plant(
  edit rng: random.Rng,
  style: Style,
  accepts: fn(RandomPlant) -> Bool,
) -> RandomPlant {
  if style is not :locked { return unlocked_plant(edit rng, style, accepts) }

  // Only the proposals that come after this are new, so the others aren't judged again.
  base = pick(edit rng, [Style.tangled, Style.double_blocked])
  var plant = unlocked_plant(edit rng, base, is_accepted)
  plant.grow(edit rng, locked_plan, accepts)
  plant
}

pub fn is_accepted(plant: RandomPlant) -> Bool {
  _ = drafts.draft(reader.read_plant(plant.description())) catch _ { return false }
  true
}

fn unlocked_plant(
  edit rng: random.Rng,
  style: Style,
  accepts: fn(RandomPlant) -> Bool,
) -> RandomPlant {
  var plant = starting_plant(edit rng, style)
  if style is :double_blocked {
    plant.grow(edit rng, double_blocked_plan, accepts)
  } else {
    plant.grow(edit rng, [(:connection, tangled_connections - plant.connections.size)], accepts)
    plant.grow(edit rng, tangled_plan, accepts)
  }

  plant
}

// This has to be acceptable as it is, since it's what is left if every proposal is refused.
fn starting_plant(edit rng: random.Rng, style: Style) -> RandomPlant {
  var plant = RandomPlant {
    units: ["1", "2", "3"][..1 + rng.below(3)].map(unit => copy unit),
    incompatible: [("acid", "lye"), (pick(edit rng, fluids[1..]), "sea")],
    fluid_in: Map.of(mains + ["sewer"], name => (copy name, pick(edit rng, fluids))),
  }

  plant.modes["idle"] = []
  if style is :double_blocked {
    plant.lay_out_double_blocks(edit rng)
    return plant
  }

  match rng.below(5) {
    0 | 1 => plant.lay_out_spools(edit rng)
    2 => {
      plant.lay_out_dosing_lines(edit rng)
      if rng.below(3) > 0 { plant.lay_out_rinse(edit rng) }
    }
    else => {}
  }

  plant
}

// Proposes each addition in the plan, and keeps those that leave the plant acceptable.
fn RandomPlant.grow(edit self, edit rng: random.Rng, plan: Plan, accepts: fn(RandomPlant) -> Bool) {
  for (addition, times) in plan {
    for _ in 0..times {
      var proposal = copy self
      proposal.add(edit rng, addition)
      if proposal != self and accepts(proposal) { self = proposal }
    }
  }
}

// This leaves the plant as it was, if what's drawn is there already or makes no sense.
fn RandomPlant.add(edit self, edit rng: random.Rng, addition: Addition) {
  match addition {
    :connection => @add_connection(edit rng)
    :locked_connection => {
      @add_connection(edit rng)
      @lock(@connections[@connections.size - 1])
    }
    :lock => @lock(pick(edit rng, @connections))
    :bleed => @add_bleed(edit rng)
    :own_tag => @add_own_tag(edit rng)
    :flow => @add_flow(edit rng)
    :change => @add_change(edit rng)
    :isolation => @add_isolation(edit rng)
  }
}

// A plant of one fluid, whose junctions are mostly piped in rings. Its mode `run` has one flow,
// which may have no route.
pub fn ringed_plant(edit rng: random.Rng) -> RandomPlant {
  var plant = RandomPlant {
    units: ["1"],
    incompatible: [],
    fluid_in: Map.of(mains, name => (copy name, copy fluids[0])),
  }

  var links: List<(Text, Text, Text)> = [("valve", "m1", pick(edit rng, junctions))]
  for at, junction in junctions {
    if rng.below(2) == 0 { links.push(("valve", junction, "m2")) }
    for other in junctions[..at] {
      if rng.below(5) == 0 { continue }
      links.push(
        (pick(edit rng, ["pipe", "pipe", "pipe", "pipe", "valve", "pump"]), junction, other)
      )
    }
  }

  rng.shuffle(edit links)
  for (kind, from, to) in links { plant.connect(kind, (from, to)) }

  var stops = junctions + plant.device_names()
  rng.shuffle(edit stops)
  var flow: List<Text> = ["m1"]
  flow.extend(stops[..1 + rng.below(2)])
  plant.modes["run"] = [flow + ["m2"]]
  plant
}

// A plant of one fluid, whose flows often meet at mains or go round in loops. Its running modes
// have most of their flows in common, and there's a change from each mode to every other.
pub fn headered_plant(edit rng: random.Rng, accepts: fn(RandomPlant) -> Bool) -> RandomPlant {
  var plant = RandomPlant {
    units: ["1"],
    incompatible: [],
    fluid_in: Map.of(mains + ["sewer"], name => (copy name, copy fluids[0])),
  }

  plant.modes["idle"] = []
  var flows = List.filled_by(6, _ => plant.lay_out_flow(edit rng))
  for _ in 0..2 { flows.push(plant.lay_out_rejoining_flow(edit rng, flows)) }
  for mode in ["one", "two", "three"] {
    plant.modes[mode] = []
    for flow in flows {
      if rng.below(4) == 0 { continue }
      plant.modes[mode].push(flow)
      if not accepts(plant) { _ = plant.modes[mode].pop() }
    }
  }

  for from in plant.modes.keys() {
    rng.shuffle(edit plant.modes[from])
    for to in plant.modes.keys().filter(to => to != from) { plant.changes.push((from, to)) }
  }

  plant
}

// Makes up a flow, and adds any piping that it lacks. It may come back to where it began.
fn RandomPlant.lay_out_flow(edit self, edit rng: random.Rng) -> List<Text> {
  (from, to) = (pick(edit rng, mains), pick(edit rng, outlets))
  var others = (junctions + @fluid_in.keys()).filter(point => point != from and point != to)
  rng.shuffle(edit others)

  var flow: List<Text> = [from]
  flow.extend(others[..rng.below(3) + if from == to { 1 } else { 0 }])
  @lay_out_along(edit rng, flow + [to])
}

// Makes up a flow that joins a loop at its last point and goes on round, if there's a loop.
fn RandomPlant.lay_out_rejoining_flow(
  edit self,
  edit rng: random.Rng,
  flows: [List<Text>],
) -> List<Text> {
  ring =
    flows.first_where(flow => flow[0] == flow[flow.size - 1]) else return @lay_out_flow(edit rng)
  points = ring.filter(name => not @device_names().has(name))
  var ends = mains.filter(main => not points.has(main))
  rng.shuffle(edit ends)
  common = Set.of(points[points.size - 2..] + points[1..3]).keys()
  @lay_out_along(edit rng, ends[..1] + common + [pick(edit rng, ends + air_gaps)])
}

// Returns a flow by these points, which names the valves and pumps between them too.
fn RandomPlant.lay_out_along(edit self, edit rng: random.Rng, take flow: List<Text>) -> List<Text> {
  for at in reverse 1..flow.size {
    ends = (copy flow[at - 1], copy flow[at])
    if not @connections.any(link => link.ends == ends) {
      kind = pick(edit rng, ["valve", "valve", "valve", "pump", "pump", "pipe"])
      @connect(kind, ends)
    }

    link = @connections.first_where(link => link.ends == ends) else panic("it's been added")
    if link.kind != "pipe" { flow.insert(at, link.name) }
  }

  flow
}

fn RandomPlant.device_names(self) -> List<Text> {
  @connections.filter(link => link.kind != "pipe").map(link => copy link.name)
}

// Gives each of three junctions its own fluid, a way out and a way to be rinsed. Piping that's all
// random seldom leaves several fluids standing at once.
fn RandomPlant.lay_out_spools(edit self, edit rng: random.Rng) {
  for index, main in mains { @fluid_in[main] = fluids[min(index, 3)] }
  @fluid_in["sewer"] = "water"

  var valves: List<(Text, Text)> = [("m4", "d")]
  for index, spool in junctions[..3] {
    valves.push((mains[index], spool))
    valves.push((spool, pick(edit rng, ["sump", "sump", "sewer"])))
    valves.push((pick(edit rng, ["d", "m4", "m5"]), spool))
    valves.push((spool, junctions[(index + 1) % 3]))
  }

  for ends in valves { @connect("valve", ends) }
}

// Gives each of three junctions its own fluid, and a mode that sends that out by way of `a`, which
// can be flushed. Random flows seldom go past a pump that another has been through.
fn RandomPlant.lay_out_dosing_lines(edit self, edit rng: random.Rng) {
  for index, main in mains { @fluid_in[main] = fluids[min(index, 3)] }
  @fluid_in["sewer"] = "water"

  @connect("valve", ("m4", "a"))
  @connect("valve", ("a", "sump"))
  for index, line in junctions[1..] {
    @connect("valve", (mains[index], line))
    kind = pick(edit rng, ["pump", "pump", "pipe", "valve"])
    @connect(kind, (line, pick(edit rng, junctions[..index + 1])))
    if rng.below(2) == 0 { @connect("valve", ("m5", line)) }
  }

  for main in mains[..4] { @modes["from-{main}"] = [[main, "sump"]] }
  @turn_groups.push(["from-m4"])
}

// Adds a way to rinse the dosing lines' `a` back to where the water came from, or on to another
// main or the sewer, which may be pumped to that main. Part of a rinse that goes back may split off
// to a dosing main, by the sewer.
fn RandomPlant.lay_out_rinse(edit self, edit rng: random.Rng) {
  to = pick(edit rng, ["m4", "m5", "sewer"])
  if rng.below(2) == 0 { @connect("pump", ("sewer", "m5")) }
  @connect("valve", ("a", to))
  (inlet, outlet) = (@connections[0].name, @connections[@connections.size - 1].name)
  @modes["rinse"] = [["m4", inlet, outlet, to]]
  @modes["from-m4"] = [["m4", inlet, "sump"]]
  @turn_groups[0].push("rinse")
  if to == "m4" and rng.below(2) == 0 {
    @connect("valve", ("a", "sewer"))
    branch = @connections[@connections.size - 1].name
    dosing_main = pick(edit rng, mains[1..3])
    @connect("pipe", ("sewer", dosing_main))

    // That pipe may give both of these another way that's just as short, so they say which they
    // mean.
    @modes["rinse"].push(["m4", inlet, branch, "sewer"])
    @modes["from-{dosing_main}"] = [@dosing_line(dosing_main)]
  }
}

// The points from a main to the sump, by the first connection that was laid from each.
fn RandomPlant.dosing_line(self, from: Text) -> List<Text> {
  if from == "sump" { return [from] }
  link = @connections.first_where(link => link.ends.0 == from) else panic("it leads to the sump")
  [copy from] + @dosing_line(link.ends.1)
}

// Gives three junctions two blocks and a vent each. Seawater and acid get to `a` by one of them,
// and the third is on the way from the water, or is one more on the way from the acid.
fn RandomPlant.lay_out_double_blocks(edit self, edit rng: random.Rng) {
  for index, main in mains { @fluid_in[main] = fluids[min(index, 3)] }

  lines = pick(edit rng, ["m1 b a, m2 c a, m4 d a", "m1 b a, m2 c d a, m4 a"])
  for line in lines.split(',') {
    points = line.words().list()
    for at in 1..points.size { @connect("valve", (copy points[at - 1], copy points[at])) }
    @modes["from-{points[0]}"] = [[points[0], "a", "sump"]]
  }

  @connect("valve", ("a", "sump"))
  for spool in junctions[1..] { @connect("valve", (spool, "trench")) }
  if rng.below(4) > 0 { @turn_groups.push(["from-m4"]) }
}

// The valves are mostly those around one junction, with one that goes to an air gap as the bleed.
fn RandomPlant.add_bleed(edit self, edit rng: random.Rng) {
  junction = pick(edit rng, junctions)
  var around = @connections.filter(link => link.ends.0 == junction or link.ends.1 == junction)
  rng.shuffle(edit around)
  around.sort_by(link => not air_gaps.has(link.ends.1))
  var names = around[..3].map(link => copy link.name)
  if rng.below(5) == 0 { names[rng.below(3)] = pick(edit rng, @device_names()) }
  @bleeds.push(names)
}

fn RandomPlant.add_isolation(edit self, edit rng: random.Rng) {
  _ = @isolated.push_unique(pick(edit rng, @incompatible))
}

fn RandomPlant.lock(edit self, link: Connection) {
  if link.kind == "valve" { _ = @locked.push_unique(link.name) }
}

// Each connection is named and tagged by its position. Only a pump can be shared by the units.
fn RandomPlant.connect(edit self, kind: Str, take ends: (Text, Text), is_shared: Bool = false) {
  number = @connections.size
  tag = if kind == "pipe" { "" } else if is_shared { "T{number}" } else { "T{number}-\{unit}" }
  @connections.push(Connection { kind, name: "n{number}", tag, ends })
}

fn RandomPlant.add_connection(edit self, edit rng: random.Rng) {
  kind = pick(edit rng, ["valve", "valve", "valve", "valve", "valve", "pump", "pump", "pipe"])
  is_shared = kind == "pump" and rng.below(3) == 0
  is_outside = is_shared or rng.below(8) == 0
  near = pick(edit rng, if is_outside { mains + outlets } else { junctions })
  far = pick(edit rng, if is_outside { outlets } else { junctions + outlets })
  if near == far { return }

  @connect(kind, if rng.below(2) == 0 { (near, far) } else { (far, near) }, is_shared)
}

// The tag may be new, or one that the pattern gives to something else, in either case.
fn RandomPlant.add_own_tag(edit self, edit rng: random.Rng) {
  (link, other) = (pick(edit rng, @connections), pick(edit rng, @connections))
  if not link.tag.contains(`{unit}`) or other.kind == "pipe" { return }
  taken = @tag(pick(edit rng, @units), other)
  tags: List<Text> = ["HV{rng.below(3)}", "hv{rng.below(3)}", taken.lower_ascii(), taken]
  @own_tags[(pick(edit rng, @units), link.name)] = pick(edit rng, tags)
}

// The flow goes in the latest mode or a new one, which may take turns, alone or with others.
fn RandomPlant.add_flow(edit self, edit rng: random.Rng) {
  flow = if rng.below(4) == 0 { @any_flow(edit rng) } else { @walked_flow(edit rng) }
  (to, via) = (flow[flow.size - 1], flow[1..flow.size - 1])
  is_well_formed = outlets.has(to)
    and (to != flow[0] or not via.is_empty())
    and via.all(name => flow.count(other => other == name) == 1)
  if not is_well_formed { return }

  if @modes.size > 5 or (@modes.size > 1 and rng.below(3) == 0) {
    @modes[@modes.keys()[@modes.size - 1]].push(flow)
    return
  }

  mode = "mode{@modes.size}"
  @modes[mode] = [flow]
  match rng.below(3) {
    0 => {}
    1 if not @turn_groups.is_empty() => @turn_groups[@turn_groups.size - 1].push(mode)
    else => @turn_groups.push([mode])
  }
}

// A flow that pays no heed to the piping.
fn RandomPlant.any_flow(self, edit rng: random.Rng) -> List<Text> {
  devices = @device_names()
  var flow: List<Text> = [pick(edit rng, mains)]
  for _ in 0..rng.below(3) {
    flow.push(pick(edit rng, pick(edit rng, [junctions, mains, devices])))
  }

  flow + [pick(edit rng, outlets)]
}

// A flow that names some of what a walk through the piping passes, and so is likelier to have a
// route.
fn RandomPlant.walked_flow(self, edit rng: random.Rng) -> List<Text> {
  var here = pick(edit rng, mains), unused = copy @connections
  var flow: List<Text> = [here]
  loop {
    onward = unused.filter(link => link.ends.0 == here or link.ends.1 == here)
    if onward.is_empty() { break }
    link = pick(edit rng, onward)
    unused.retain(other => other != link)
    here = if link.ends.0 == here { link.ends.1 } else { link.ends.0 }
    if link.kind != "pipe" and rng.below(3) == 0 { flow.push(link.name) }
    if air_gaps.has(here) or (outlets.has(here) and rng.below(4) > 0) { break }
    if rng.below(2) == 0 { flow.push(here) }
  }

  flow + [here]
}

fn RandomPlant.add_change(edit self, edit rng: random.Rng) {
  (from, to) = (pick(edit rng, @modes.keys()), pick(edit rng, @modes.keys()))
  if from != to { _ = @changes.push_unique((from, to)) }
}

test "a random plant is acceptable before anything is added to it" {
  style = each(Style.tangled, Style.double_blocked)
  for seed in 0..1000 {
    var rng = random.new(seed)
    expect is_accepted(starting_plant(edit rng, style))
  }
}
