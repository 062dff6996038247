// Checks the steps of every change, on random plants whose flows meet at mains. The model is
// written from the rules, and takes nothing but the routes from the program.
import random
import ./drafts
import ./random_plants { RandomPlant, Way, air_gaps }
import ./reader

// Where one flow feeds another. `before` and `after` are their parts on each side of the main.
data Handover { feeder: Int, fed: Int, before: Way, after: Way }

// Each step is an action and the name of a valve or a pump.
data Checklist { from: List<Way>, to: List<Way>, steps: List<(Text, Text)> }

// All that these pairs lead to from `start`, which comes first.
fn closure<T: Equal + Copy + Owned>(start: T, pairs: [(T, T)]) -> List<T> {
  var reached: List<T> = [start], next = 0
  while next < reached.size {
    for (from, to) in pairs {
      if from == reached[next] { _ = reached.push_unique(to) }
    }

    next += 1
  }

  reached
}

fn RandomPlant.named(self, kind: Str, way: [Text]) -> List<Text> {
  way.filter(name => @connections.any(link => link.name == name and link.kind == kind))
}

// A main, with the pipes and points that count as part of it.
fn RandomPlant.header(self, main: Text) -> List<Text> {
  var pairs = List<(Text, Text)>()
  for link in @connections.filter(link => link.kind == "pipe") {
    for end in [link.ends.0, link.ends.1].filter(end => not air_gaps.has(end)) {
      pairs.push((end, link.name))
      pairs.push((link.name, end))
    }
  }

  closure(main, pairs)
}

fn RandomPlant.handovers(self, ways: [Way]) -> List<Handover> {
  var found = List<Handover>()
  for feeder, first in ways {
    for i, main in first {
      if not @fluid_in.has(main) { continue }
      header = Set.of(@header(main))
      if header.has_all(Set.of(first[..i])) { continue }
      for fed, second in ways {
        for j, other in second {
          if fed == feeder or not @fluid_in.has(other) or not header.has(other) { continue }
          if header.has_all(Set.of(second[j..])) { continue }
          if header.has_all(Set.of(first[i..])) or header.has_all(Set.of(second[..j])) {
            found.push(Handover { feeder, fed, before: first[..i], after: second[j..] })
          }
        }
      }
    }
  }

  found
}

// For each pump that runs, its own ways, those that feed them and those that they feed.
fn RandomPlant.relied_on(self, ways: [Way]) -> Map<Text, Set<Way>> {
  onward = @handovers(ways).map(each => (each.feeder, each.fed))
  backward = onward.map(((feeder, fed)) => (fed, feeder))
  var found = Map<Text, Set<Way>>()
  for own, way in ways {
    for pump in @named("pump", way) {
      flows = closure(own, onward) + closure(own, backward)
      found.get_or_insert(pump, Set()).extend(flows.map(flow => copy ways[flow]))
    }
  }

  found
}

fn RandomPlant.checklists(self) -> List<Checklist> {
  draft = drafts.draft(reader.read_plant(@description()))
  draft.plant.changes.map(change => Checklist {
    from: draft.lineups[change.from].routes.map(route => @way_of(draft, route)),
    to: draft.lineups[change.to].routes.map(route => @way_of(draft, route)),
    steps: draft.steps_of(change)
      .map(step => (copy step.action.name, copy draft.plant.links[step.link].name)),
  })
}

fn Checklist.worked(self, action: Str) -> List<Text> {
  @steps.filter(step => step.0 == action).map(step => copy step.1)
}

fn RandomPlant.expect_pumps_have_open_flows(self, change: Checklist) {
  (before, after) = (@relied_on(change.from), @relied_on(change.to))
  var on = Set.of(change.from.join([])), started = Set<Text>()
  for (action, name) in change.steps {
    if action is "open" | "start" { _ = on.add(name) } else { _ = on.swap_remove(name) }
    if action == "start" { _ = started.add(name) }
    for pump in @named("pump", on.keys()) {
      ways = if started.has(pump) { after[pump] } else { before[pump] }
      expect ways.all(way => @named("valve", way).all(valve => on.has(valve)))
    }
  }
}

// Returns how many pumps were stopped, though their own ways stayed the same.
fn RandomPlant.expect_only_needed_stops(self, change: Checklist) -> Int {
  (before, after) = (@relied_on(change.from), @relied_on(change.to))
  var causes = List<(Text, Text)>()
  for pump, ways in before {
    if after.get(pump) != ways { causes.push(("change", pump)) }
    for other in @named("pump", ways.keys().join([])) { causes.push((other, pump)) }
  }

  stopped = closure<Text>("change", causes)[1..].sorted()
  expect change.worked("stop").sorted() == stopped
  stopped.count(pump => {
    Set.of(change.from.filter(way => way.has(pump)))
      == Set.of(change.to.filter(way => way.has(pump)))
  })
}

// Pairs of connections, with the upstream one first.
type Pairs = List<(Text, Text)>

fn RandomPlant.pairs(self, before: [Text], after: [Text]) -> Pairs {
  later = @connections.filter(link => after.has(link.name))
  @connections
    .filter(link => before.has(link.name))
    .flat_map(a => later.map(b => (copy a.name, copy b.name)))
}

// What each flow and each handover asks for, from the highest rank to the lowest.
fn RandomPlant.ranked_orders(self, ways: [Way]) -> List<Pairs> {
  own = ways.map(way => List.filled_by(way.size, at => @pairs(way[..at], [way[at]])).join([]))
  handovers = @handovers(ways)
  own + [true, false].map(is_earlier => {
    handovers
      .filter(each => (each.feeder < each.fed) == is_earlier)
      .flat_map(each => @pairs(@devices(each.before), @devices(each.after)))
  })
}

// What runs into a loop is upstream of all of it, and what leaves it is downstream.
fn RandomPlant.round_loops(self, ways: [Way]) -> Pairs {
  var moves = Pairs()
  for way in ways {
    places = way.map(name => if @fluid_in.has(name) {
      @header(name).sorted().join("+")
    } else {
      copy name
    })

    for at in 1..places.size { _ = moves.push_unique((places[at - 1], places[at])) }
  }

  backward = moves.map(((from, to)) => (copy to, copy from))
  var found = Pairs()
  for device in @devices(Set.of(ways.join([])).keys()) {
    ring = Set.of(closure(device, moves)).intersection(Set.of(closure(device, backward)))
    for (from, to) in moves {
      if ring.size == 1 or ring.has(from) == ring.has(to) { continue }
      found.push(if ring.has(to) { (from, device) } else { (device, to) })
    }
  }

  found
}

// A pair may only give way to orders that rank at least as high.
fn RandomPlant.binding_pairs(self, ways: [Way]) -> Pairs {
  var asked = Pairs(), binding = @round_loops(ways)
  for order in @ranked_orders(ways) {
    asked = Set.of(asked + order).keys()
    binding += Set.of(order).keys().filter(((a, b)) => not closure(b, asked).has(a))
  }

  @connections.flat_map(link => @pairs([link.name], closure(link.name, binding)[1..]))
}

fn expect_in_order(names: [Text], pairs: Pairs) {
  for (a, b) in pairs {
    if names.find(a) is some(first) and names.find(b) is some(second) { expect first < second }
  }
}

fn RandomPlant.expect_steps_in_order(self, change: Checklist) {
  (before, after) = (@binding_pairs(change.from), @binding_pairs(change.to))
  expect_in_order(change.worked("stop").reversed(), before)
  expect_in_order(change.worked("close"), before)
  expect_in_order(change.worked("open").reversed(), after)
  expect_in_order(change.worked("start"), after)

  // No pump runs while one that's upstream of it, and in series with it, is stopped.
  (fed_before, fed_after) = (@in_series(change.from, before), @in_series(change.to, after))
  var running = Set.of(@named("pump", change.from.join([])))
  for (action, name) in change.steps {
    if action == "stop" {
      _ = running.swap_remove(name)
      expect not fed_before.any(((a, b)) => a == name and running.has(b))
    } else if action == "start" {
      expect fed_after.all(((a, b)) => b != name or running.has(a))
      _ = running.add(name)
    }
  }
}

// Those of these pairs that are two pumps in series.
fn RandomPlant.in_series(self, ways: [Way], pairs: Pairs) -> Pairs {
  relied_on = @relied_on(ways)
  pairs.filter(
    ((a, b)) => relied_on.has(a)
      and relied_on.get(b) is some(needed)
      and needed.any(way => way.has(a))
  )
}

fn plant_for(seed: Int) -> RandomPlant {
  var rng = random.new(seed)
  random_plants.headered_plant(edit rng, random_plants.is_accepted)
}

test "a pump runs only while the flows in series with its own are open, and isn't stopped needlessly" (
  seed: u32,
) {
  plant = plant_for(seed)
  for change in plant.checklists() {
    plant.expect_pumps_have_open_flows(change)
    _ = plant.expect_only_needed_stops(change)
  }
}

test "many random plants stop a pump for the sake of another flow" {
  plants = List.filled_by(40, seed => plant_for(seed))
  expect plants.count(
    plant => plant.checklists().any(change => plant.expect_only_needed_stops(change) > 0)
  ) >= 20
}

test "steps go in the order of the flows, however their lines are ordered" (seed: u32) {
  plant = plant_for(seed)
  for change in plant.checklists() { plant.expect_steps_in_order(change) }
}
