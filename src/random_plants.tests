// Makes small, tangled plants that the program accepts, but only just: statements are proposed at
// random, and each is kept unless the program then refuses the plant.
import random
import ./drafts
import ./reader

// A pipe has no tag.
pub data Connection { kind: Text, tag: Text, ends: (Text, Text) }

// The description, and what it says about the piping, for a model that doesn't use the reader.
pub data RandomPlant {
  description: Text = "",
  units: List<Text>,
  incompatible: List<(Text, Text)> = [],
  fluid_in: Map<Text, Text> = Map(),  // for each main and closed drain
  connections: List<Connection> = [],
  modes: List<Text> = [],
  named_in: Map<Text, List<Text>> = Map(),  // the points that each mode's flows name
  changes: List<(Text, Text)> = [],
}

const fluids: List<Text> = ["sea", "acid", "lye", "water"]
pub const mains: List<Text> = ["m1", "m2", "m3", "m4", "m5"]
pub const junctions: List<Text> = ["a", "b", "c", "d"]
pub const air_gap = "sump"
const outlets: List<Text> = mains + ["sewer", air_gap, air_gap]

pub fn pick<T: Copy + Owned>(edit rng: random.Rng, choices: [T]) -> T {
  choices[rng.below(choices.size)]
}

fn RandomPlant.propose(edit self, statements: Str) -> Bool {
  proposal = "{@description}{statements}\n"
  _ = drafts.draft(reader.read_plant(proposal)) catch _ { return false }
  @description = proposal
  true
}

pub fn random_plant(edit rng: random.Rng) -> RandomPlant {
  var plant = RandomPlant { units: ["1", "2", "3"][..1 + rng.below(3)].map(unit => copy unit) }
  plant.declare_points(edit rng)
  for number in 10..24 { plant.propose_connection(edit rng, number) }
  for number in 0..30 { plant.propose_flow(edit rng, number) }
  for _ in 0..20 {
    (from, to) = (pick(edit rng, plant.modes), pick(edit rng, plant.modes))
    if plant.propose("change {from} to {to}") { plant.changes.push((from, to)) }
  }

  plant
}

fn RandomPlant.declare_points(edit self, edit rng: random.Rng) {
  @description = "fluid {fluids.join(" ")}\nunit {@units.join(" ")}\npoint {junctions.join(" ")}\n"
  @incompatible = [("acid", "lye"), (pick(edit rng, fluids[1..]), "sea")]
  for (a, b) in @incompatible { @description.add("incompatible {a} with {b}\n") }
  for name in mains + ["sewer"] {
    @fluid_in[name] = pick(edit rng, fluids)
    kind = if name == "sewer" { "drain" } else { "main" }
    @description.add("{kind} {name} carries {@fluid_in[name]}\n")
  }

  @description.add("drain {air_gap} air-gap\nmode idle\n")
  @modes = ["idle"]
  @named_in["idle"] = []
}

fn RandomPlant.propose_connection(edit self, edit rng: random.Rng, number: Int) {
  kind = pick(edit rng, ["valve", "valve", "valve", "valve", "valve", "pump", "pump", "pipe"])
  is_shared = kind == "pump" and rng.below(3) == 0
  near = pick(edit rng, if is_shared { mains } else { junctions })
  far = pick(edit rng, if is_shared { mains } else { junctions + outlets })
  ends = if rng.below(2) == 0 { (near, far) } else { (far, near) }
  tag = if kind == "pipe" { "" } else if is_shared { "T{number}" } else { "T{number}-\{unit}" }
  name = if kind == "pipe" { "" } else { "n{number}" }
  if @propose("{kind} {name} {tag} {ends.0} {ends.1}") {
    @connections.push(Connection { kind, tag, ends })
  }
}

// The flow goes in the latest mode or a new one, which may take turns, alone or with another.
fn RandomPlant.propose_flow(edit self, edit rng: random.Rng, number: Int) {
  (from, to) = (pick(edit rng, mains), pick(edit rng, outlets))
  via = if rng.below(2) == 0 { "via {pick(edit rng, junctions)}" } else { "" }
  flow = "flow {@fluid_in[from]} from {from} {via} to {to}"
  latest = copy @modes[@modes.size - 1]
  if @modes.size > 5 or (@modes.size > 1 and rng.below(3) == 0) {
    if @propose(flow) { @named_in[latest] += [from, to] }
    return
  }

  mode = "mode{number}"
  turns = pick(edit rng, ["", "one-at-a-time {mode}", "one-at-a-time {mode} {latest}"])
  if @propose("mode {mode}\n{flow}\n{turns}") {
    @modes.push(mode)
    @named_in[mode] = [from, to]
  }
}
