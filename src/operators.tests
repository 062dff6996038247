// Runs random plants from their printed sheets, with an operator for each unit and all of them at
// work at once, and checks the rules after every step. The model of the plant is written from the
// rules, and shares no code with the program.
import random
import ./drafts
import ./random_plants {
  RandomPlant, Style, air_gaps, junctions, is_accepted, mains, pick, place, random_plant,
}
import ./reader
import ./sheets

// `rows` has the words after each tick box, and `flows` the points and tags of each flow.
data Sheet { text: Text, rows: List<List<Text>> = [], flows: List<List<Text>> = [] }

// A unit that isn't changing has the same mode in `from` and `to`.
data Operator { unit: Text, from: Text, to: Text, steps_left: List<List<Text>> = [] }

data Floor {
  plant: RandomPlant,
  sheets: Map<Text, Sheet>,
  operators: List<Operator> = [],
  on: Set<Text> = Set(),  // the tags of open valves and running pumps
  contents: Map<Text, List<Text>> = Map(),  // the fluids at each point
  supplied: Set<(Text, Text)> = Set(),  // each point and fluid that was supplied when it was left
  steps_done: Int = 0,
}

fn printed_sheets(description: Str) -> Map<Text, Sheet> {
  draft = drafts.draft(reader.read_plant(description))
  var output = List<u8>(), found = Map<Text, Sheet>()
  sheets.write_sheets(draft, draft.plant.units, bytes => output.extend(bytes))
  text = output.into_text() else panic("the sheets are text")
  for page in text.split_text("\u{c}\n") {
    var sheet = Sheet { text: page }
    for line in page.replace("\n    > ", " > ").lines() {
      words = line.words().map(word => copy word)
      if words is ["[", "]", ..] { sheet.rows.push(words[2..]) }
      if words.has(">") { sheet.flows.push(words.filter(word => word != ">")) }
    }

    found[page.lines()[1]] = sheet
  }

  found
}

fn Sheet.steps(self) -> List<List<Text>> {
  @rows.filter(row => row[0].trim_suffix(".").to_int() is not none)
}

fn Floor.lineup(self, unit: Str, mode: Str) -> read Sheet {
  @sheets["Unit {unit}: lineup for {mode}"]
}

fn Floor.checklist(self, unit: Str, from: Str, to: Str) -> read Sheet {
  @sheets["Unit {unit}: change from {from} to {to}"]
}

// The places that fluid can get to from `start`, in these units, by the connections that pass.
fn Floor.spread(
  self,
  start: Str,
  units: [Text],
  passes: fn(Text, Text, Text) -> Bool,
) -> List<Text> {
  var reached: List<Text> = [start], next = 0
  while next < reached.size {
    for unit in units {
      for connection in @plant.connections {
        (a, b) = (place(unit, connection.ends.0), place(unit, connection.ends.1))
        other = if reached[next] == a { b } else if reached[next] == b { a } else { continue }
        tag = @plant.tag(unit, connection)
        if not air_gaps.has(reached[next]) and passes(connection.kind, tag, other) {
          _ = reached.push_unique(other)
        }
      }
    }

    next += 1
  }

  reached
}

fn Floor.joined(self, start: Str, units: [Text]) -> List<Text> {
  @spread(start, units, (kind, tag, _) => kind != "valve" or @on.has(tag))
}

// Where fluid can get to from a junction without leaving its unit.
fn Floor.inside(self, unit: Str, junction: Str, passes: fn(Text, Text) -> Bool) -> List<Text> {
  @spread(place(unit, junction), [unit], (kind, tag, to) => passes(kind, tag) and to.contains("/"))
}

fn Floor.tags(self, unit: Str, kind: Str) -> List<Text> {
  @plant.connections.filter(each => each.kind == kind).map(each => @plant.tag(unit, each))
}

fn Floor.is_all_open(self, unit: Str, flow: [Text]) -> Bool {
  @tags(unit, "valve").all(valve => not flow.has(valve) or @on.has(valve))
}

fn Floor.has_open_path(self, operator: Operator, pump: Str) -> Bool {
  [operator.from, operator.to].any(mode => {
    @lineup(operator.unit, mode).flows
      .any(flow => flow.has(pump) and @is_all_open(operator.unit, flow))
  })
}

fn Floor.expect_nothing_mixes(self) {
  for start, fluids in @contents {
    met = @joined(start, @plant.units).flat_map(point => @contents.get(point) else [])
    for (a, b) in @plant.incompatible { expect not (fluids.has(a) and met.has(b)) }
  }
}

fn Floor.expect_no_leak_mixes(self) {
  for (a, b) in @plant.isolated {
    (near, far) = (@reached_by(a), @reached_by(b))
    for unit in @plant.units {
      for link in @plant.connections {
        ends = [place(unit, link.ends.0), place(unit, link.ends.1)]
        expect not (ends.any(end => near.has(end)) and ends.any(end => far.has(end)))
      }
    }
  }
}

// The places that a fluid is now open to, apart from air gaps.
fn Floor.reached_by(self, fluid: Str) -> List<Text> {
  @contents
    .filter_map((start, fluids) => if fluids.has(fluid) {
      @joined(start, @plant.units)
    } else {
      none
    })
    .join([])
    .filter(point => not air_gaps.has(point))
}

// The proof that nothing mixes supposes this.
fn Floor.expect_turns_taken(self) {
  for group in @plant.turn_groups {
    expect @operators.count(each => group.has(each.from) or group.has(each.to)) <= 1
  }
}

fn Floor.expect_pumps_have_paths(self) {
  for pump in @plant.units.flat_map(unit => @tags(unit, "pump")).filter(pump => @on.has(pump)) {
    expect @operators.any(each => @has_open_path(each, pump))
  }
}

// The tags of each of a unit's bleeds and its blocks.
fn Floor.bleeds(self, unit: Str) -> List<List<Text>> {
  @plant.bleeds.map(names => names.map(name => @as_printed(unit, name)))
}

fn Floor.is_double_blocked(self, tags: [Text]) -> Bool { not tags[1..].any(tag => @on.has(tag)) }

fn Floor.expect_nothing_spills(self, operator: Operator) {
  flows = [operator.from, operator.to].flat_map(mode => @lineup(operator.unit, mode).flows)
  for tags in @bleeds(operator.unit).filter(tags => @on.has(tags[0])) {
    expect @is_double_blocked(tags) or flows.any(flow => flow.has(tags[0]))
  }
}

fn Floor.locked(self, unit: Str) -> List<Text> {
  @plant.locked.map(name => @as_printed(unit, name))
}

// This reads all the sheets, even those that no operator gets to use.
fn Floor.expect_locks_shown(self, unit: Str) {
  for mode, _ in @plant.modes {
    rows = @lineup(unit, mode).rows.filter(row => row is ["OPEN", _, _, "locked", "open"])
    expect rows.map(row => copy row[1]).sorted() == @locked(unit).sorted()
  }

  for (from, to) in @plant.changes {
    for index, step in @checklist(unit, from, to).steps() {
      expect step[0] == "{index + 1}." and not @locked(unit).has(step[2])
    }
  }
}

fn Floor.expect_rules_hold(self) {
  @expect_turns_taken()
  @expect_nothing_mixes()
  @expect_no_leak_mixes()
  @expect_pumps_have_paths()
  for operator in @operators { @expect_nothing_spills(operator) }
}

// A valve or a pump goes by its tag, and a point by its name.
fn Floor.as_printed(self, unit: Str, name: Str) -> Text {
  device = @plant.connections.first_where(link => link.name == name) else return name
  @plant.tag(unit, device)
}

// Checks that a printed flow has the ends that were asked for, and the via in order between them.
fn Floor.expect_passes(self, unit: Str, flow: [Text], asked: [Text]) {
  stops = asked.map(name => @as_printed(unit, name))
  expect flow.filter(word => stops.has(word)) == stops
  expect flow[0] == stops[0] and flow[flow.size - 1] == stops[stops.size - 1]
}

// Whether a sheet tells this unit's operator to wait for another unit.
fn Floor.must_wait(self, unit: Str, sheet: Sheet) -> Bool {
  sheet.rows.filter(row => row is ["No", "other", "unit", ..]).any(row => {
    busy = row.map(word => word.trim_suffix("."))
    @operators.any(other => other.unit != unit and (busy.has(other.from) or busy.has(other.to)))
  })
}

// A unit begins empty, in any mode whose lineup sheet allows it.
fn Floor.begin_in(edit self, unit: Str, wanted: Str) {
  mode = if @must_wait(unit, @lineup(unit, wanted)) { "idle" } else { wanted }
  @operators.push(Operator { unit, from: mode, to: mode })
  for row in copy @lineup(unit, mode).rows {
    if row[0] is "OPEN" | "RUNNING" { _ = @on.add(row[1]) }
  }
}

// Checks that a unit is as its lineup sheet says, and lets its flows fill it.
fn Floor.settle(edit self, unit: Str, mode: Str) {
  lineup = copy @lineup(unit, mode)
  for valve in @tags(unit, "valve") {
    position = if @on.has(valve) { "OPEN" } else { "CLOSED" }
    expect lineup.rows.filter(row => row[1] == valve).map(row => row[0]) == [position]
  }

  for pump in @tags(unit, "pump") {
    row = lineup.rows.first_where(row => row[1] == pump) else panic("{pump} isn't listed")
    expect (row[0] == "RUNNING") == @on.has(pump)
      or (row.has("unless") and @is_used_by_another(unit, pump))
  }

  asked = @plant.modes[mode]
  expect lineup.flows.size == asked.size
  for index, flow in lineup.flows { @expect_passes(unit, flow, asked[index]) }
  named = asked.join([]).filter(name => @plant.fluid_in.has(name) or air_gaps.has(name))
  allowed = named.flat_map(point => @spread(point, [unit], (kind, _, _) => kind != "valve"))

  supplied = @supplied_by(unit, lineup.flows)
  var fills = Map<Text, List<Text>>(), flushed = Set<Text>()
  for flow in lineup.flows {
    reached = @joined(flow[0], [unit])
    expect reached.has(flow[flow.size - 1])
    expect reached.all(point => point.contains("/") or allowed.has(point))

    // Fluid only comes into a unit from a main, so the pipes can hold nothing else.
    points = flow.filter(word => junctions.has(word) or @plant.fluid_in.has(word))
    for at, point in points {
      if junctions.has(point) { expect (junctions + mains).has(points[at - 1]) }
    }

    carried = reached.filter(point => mains.has(point)).map(main => @plant.fluid_in[main])
    @carry_leftovers(unit, points, carried, @supplied.difference(supplied))
    for junction in flow.filter(point => junctions.has(point)) {
      flushed.extend(@inside(unit, junction, (kind, _) => kind == "pipe"))
      for point in @inside(unit, junction, (kind, tag) => kind != "valve" or @on.has(tag)) {
        fills.get_or_insert(point, []) += carried
      }
    }
  }

  for point, fluids in fills {
    kept = if flushed.has(point) { [] } else { @contents.get(point) else [] }
    @contents[point] = Set.of(kept + fluids).keys()
  }

  @bleed_cavities(unit)
  still_there =
    @supplied.filter(((point, fluid)) => not flushed.has(point) and @contents[point].has(fluid))
  @supplied = supplied.union(still_there)
}

// Each point that these flows supply, with the fluid.
fn Floor.supplied_by(self, unit: Str, flows: [List<Text>]) -> Set<(Text, Text)> {
  var supplied = Set<(Text, Text)>()
  for flow in flows {
    for at, word in flow {
      if not junctions.has(word) { continue }
      for point in @inside(unit, word, (kind, tag) => kind != "valve" or @on.has(tag)) {
        for main in flow[..at].filter(each => mains.has(each)) {
          supplied.add((point, @plant.fluid_in[main]))
        }
      }
    }
  }

  supplied
}

fn Floor.bleed_cavities(edit self, unit: Str) {
  for tags in @bleeds(unit).filter(tags => @is_double_blocked(tags)) {
    expect @on.has(tags[0])
    for link in @plant.connections.filter(link => @plant.tag(unit, link) == tags[0]) {
      junction = if air_gaps.has(link.ends.0) { link.ends.1 } else { link.ends.0 }
      for point in @inside(unit, junction, (kind, _) => kind == "pipe") { @contents[point] = [] }
    }
  }
}

// A flow past these points puts what it finds in the unit into the mains downstream, for good. Its
// `own` fluids become what those mains carry, except at the points that are `no_longer_supplied`
// with them.
fn Floor.carry_leftovers(
  edit self,
  unit: Str,
  points: [Text],
  own: [Text],
  no_longer_supplied: Set<(Text, Text)>,
) {
  var found = List<Text>()
  for point in points {
    if junctions.has(point) {
      joined = @inside(unit, point, (kind, tag) => kind != "valve" or @on.has(tag))
      for each in joined {
        held = @contents.get(each) else continue
        found += held.filter(fluid => not own.has(fluid) or no_longer_supplied.has((each, fluid)))
      }

      continue
    }

    unshut = @spread(point, [unit], (kind, tag, _) => kind != "valve" or @locked(unit).has(tag))
    for main in unshut.filter(each => mains.has(each)) {
      @contents[main] = Set.of(@contents[main] + found).keys()
    }
  }
}

// A unit uses a pump from its START step until its STOP step.
fn Floor.is_used_by_another(self, unit: Str, pump: Str) -> Bool {
  @operators.any(other => {
    next = other.steps_left.first_where(step => step[2] == pump)
    other.unit != unit
      and if next is some(step) {
        step[1] == "STOP"
      } else {
        @lineup(other.unit, other.to).flows.any(flow => flow.has(pump))
      }
  })
}

// Unless their checklist says otherwise, an operator takes a pump to be in use if they can see it
// feeding another unit.
fn Floor.seems_in_use(self, operator: Operator, pump: Str) -> Bool {
  checklist = @checklist(operator.unit, operator.from, operator.to)
  if checklist.text.contains("from its START step until its STOP step") {
    return @is_used_by_another(operator.unit, pump)
  }

  @on.has(pump)
    and @operators.any(other => other.unit != operator.unit and @has_open_path(other, pump))
}

fn Floor.take_step(edit self, index: Int) {
  step = @operators[index].steps_left.remove(0)
  (unit, verb, tag) = (copy @operators[index].unit, step[1], step[2])
  if verb == "START" {
    flows = @lineup(unit, @operators[index].to).flows.filter(flow => flow.has(tag))
    expect not flows.is_empty() and flows.all(flow => @is_all_open(unit, flow))
  }

  if step.has("unless") and @seems_in_use(@operators[index], tag) { return }
  turns_on = verb is "OPEN" | "START"
  expect @on.has(tag) != turns_on
  if turns_on { _ = @on.add(tag) } else { _ = @on.swap_remove(tag) }
  @steps_done += 1
}

// The proofs suppose that operators finish flushing and bleeding, and take turns, so a sheet has to
// tell them to.
fn Floor.expect_preconditions(self, unit: Str, sheet: Sheet, from: Str, to: Str) {
  lines = sheet.rows.map(row => row.join(" "))
  expect lines.has("It has been in {from} long enough to displace what was in it before.")
    == not @plant.modes[from].is_empty()

  groups = @plant.turn_groups.filter(group => group.has(to) and @plant.units.size > 1)
  expect lines.filter(line => line.starts_with("No other unit"))
    == groups.map(group => "No other unit is in, entering or leaving {group.join(" or ")}.")

  bleeding = @bleeds(unit).filter(tags => @is_double_blocked(tags))
  expect lines.filter(line => line.starts_with("Nothing"))
    == bleeding.map(tags => "Nothing is running from {tags[0]}.")
}

fn Floor.begin_change(edit self, index: Int, to: Str) {
  operator = copy @operators[index]
  sheet = copy @checklist(operator.unit, operator.from, to)
  @expect_preconditions(operator.unit, sheet, operator.from, to)
  if @must_wait(operator.unit, sheet) { return }

  @operators[index].to = to
  @operators[index].steps_left = sheet.steps()
}

// Returns how many steps the operators took.
fn operate(seed: Int, style: Style) -> Int {
  var rng = random.new(seed)
  plant = random_plant(edit rng, style, is_accepted)
  var floor = Floor { sheets: printed_sheets(plant.description()), plant }
  for point, fluid in plant.fluid_in { floor.contents[point] = [fluid] }
  for unit in plant.units { floor.expect_locks_shown(unit) }
  for unit in plant.units { floor.begin_in(unit, pick(edit rng, plant.modes.keys())) }
  for operator in copy floor.operators { floor.settle(operator.unit, operator.to) }
  floor.expect_rules_hold()

  for _ in 0..150 {
    index = rng.below(plant.units.size)
    operator = copy floor.operators[index]
    if not operator.steps_left.is_empty() {
      floor.take_step(index)
    } else if operator.from != operator.to {
      floor.settle(operator.unit, operator.to)
      floor.operators[index].from = operator.to
    } else {
      onward = plant.changes.filter(change => change.0 == operator.from)
      if not onward.is_empty() { floor.begin_change(index, pick(edit rng, onward).1) }
      continue
    }

    floor.expect_rules_hold()
  }

  floor.steps_done
}

test "operators who follow the sheets never break a rule" (seed: u32) {
  _ = operate(seed, :tangled)
}

test "operators never break a rule in a plant whose split rinse makes two ways equally short" {
  _ = operate(each(48, 214), :tangled)
}

test "operators never break a rule in a plant with double blocks" (seed: u32) {
  _ = operate(seed, :double_blocked)
}

test "operators never break a rule in a plant with locked-open valves" (seed: u32) {
  _ = operate(seed, :locked)
}

test "most random plants give their operators work to do" {
  style = each(Style.all)
  expect List.filled_by(40, seed => operate(seed, style)).count(steps => steps >= 20) >= 20
}

test "most plants that may have locked-open valves do have several" {
  counts = List.filled_by(40, seed => {
    var rng = random.new(seed)
    random_plant(edit rng, :locked, is_accepted).locked.size
  })

  expect counts.count(count => count >= 2) >= 30
}
