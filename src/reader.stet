// Reads a plant's description, which has one statement on each line. A name has to be declared
// before it's used, so that a typing mistake can't make up a new point or fluid.
import unicode
import ./cavities
import ./mixing
import ./plant {
  Bleed, Change, Flow, FluidId, Isolation, Link, LinkId, LinkKind, Mode, ModeId, Part, Plant, Point,
  PointId, PointKind, Problem,
}
import ./tags
import ./zones

table Statement | keyword: Str     | form: Str {
  title         | "plant"          | "plant TITLE"
  fluid         | "fluid"          | "fluid NAME..."
  incompatible  | "incompatible"   | "incompatible FLUID with FLUID..."
  main          | "main"           | "main NAME carries FLUID"
  drain         | "drain"          | "drain NAME carries FLUID, or drain NAME air-gap"
  point         | "point"          | "point NAME..."
  pipe          | "pipe"           | "pipe POINT POINT"
  valve         | "valve"          | "valve NAME TAG POINT POINT"
  pump          | "pump"           | "pump NAME TAG SUCTION DISCHARGE"
  unit          | "unit"           | "unit NAME..."
  tag           | "tag"            | "tag VALVE-OR-PUMP TAG in UNIT"
  mode          | "mode"           | "mode NAME"
  flow          | "flow"           | "flow FLUID from MAIN [via POINT-VALVE-OR-PUMP...] to MAIN-OR-DRAIN"
  change        | "change"         | "change MODE to MODE"
  turns         | "one-at-a-time"  | "one-at-a-time MODE..."
  bleed         | "bleed"          | "bleed BLEED between BLOCK BLOCK"
  isolation     | "double-isolate" | "double-isolate FLUID from FLUID..."
  lock          | "locked-open"    | "locked-open VALVE..."
}

type Reader {
  plant: Plant = Plant {},
  line: Int = 0,
  fluids: Map<Text, FluidId> = Map(),
  parts: Map<Text, Part> = Map(),  // Points, valves and pumps share one set of names.
}
  claim zones.air_gaps_are_final(@plant)
  claim every bleed in @plant.bleeds { cavities.is_well_formed(@plant, bleed) }
  claim every _, fluid in @fluids { Int(fluid) < @plant.fluids.size }
  claim mixing.isolates_incompatible_fluids(@plant)
  claim @plant.locks_only_valves()

// Fails with a Problem at the first mistake.
pub fn read_plant(description: Str) -> Plant {
  // No two valves or pumps have the same tag.
  claim if succeeds { tags.are_unique(result) }

  // What runs into an air gap is never pumped back to a unit, a main or a closed drain.
  claim if succeeds { zones.air_gaps_are_final(result) }

  claim if succeeds {
    every bleed in result.bleeds { cavities.is_well_formed(result, bleed) }
  }

  // Fluids that are double-isolated are incompatible too.
  claim if succeeds { mixing.isolates_incompatible_fluids(result) }

  claim if succeeds { result.locks_only_valves() }

  var reader = Reader {}
  for index, line in description.trim_prefix("\u{feff}").lines() {
    reader.line = index + 1
    reader.read_line(line)
  }

  if reader.plant.units.is_empty() { fail Problem { line: none, message: "no unit is declared" } }
  if reader.plant.modes.is_empty() { fail Problem { line: none, message: "no mode is declared" } }
  tags.check_unique(reader.plant)
  reader.plant
}

fn Reader.problem(self, message: Str) -> Problem { Problem { line: @line, message } }

// An editor may show one of these as the end of a line, and what follows as a statement.
fn is_line_break(char: Char) -> Bool { char is '\n'..='\r' | '\u{85}' | '\u{2028}' | '\u{2029}' }

fn Reader.read_line(edit self, line: Str) {
  if line.trim().chars.any(is_line_break) {
    fail @problem("this line has a line break in it that isn't LF or CR LF")
  }

  var words = unicode.words(line)
  if words.find_where(word => word.starts_with("#")) is some(comment) { words.truncate(comment) }
  if words.any(word => word.chars.any(char => char.is_unsafe_to_print())) {
    fail @problem("this line has a control character")
  }

  keyword = words.first() else return
  if keyword != Statement.title.keyword { @check_visible(words) }
  statement = Statement.all.first_where(known => known.keyword == keyword) else {
    keywords = Statement.all.map(known => known.keyword).join(", ")
    fail @problem("'{keyword}' isn't a statement. A line begins with one of: {keywords}")
  }

  @read_statement(statement, words[1..])
}

// Two names or tags mustn't differ by something that the sheets don't show.
fn Reader.check_visible(self, words: [Str]) {
  for word in words {
    char = word.chars.first_where(unicode.is_default_ignorable) else continue
    fail @problem("this line has an invisible character, U+{Int(char).hex(4).upper_ascii()}")
  }
}

fn Reader.read_statement(edit self, statement: Statement, words: [Str]) {
  match (statement, words) {
    (:title, [_, ..]) => @set_title(words.join(" "))
    (:fluid, [_, ..]) => for name in words { @add_fluid(name) }
    (:incompatible, [fluid, "with", _, ..]) => for other in words[2..] {
      @add_incompatible(fluid, other)
    }
    (:main, [name, "carries", fluid]) => @add_point(name, :main(@fluid(fluid)))
    (:drain, [name, "carries", fluid]) => @add_point(name, :closed_drain(@fluid(fluid)))
    (:drain, [name, "air-gap"]) => @add_point(name, :air_gap)
    (:point, [_, ..]) => for name in words { @add_point(name, :junction) }
    (:pipe, [from, to]) => @plant.links.push(@link_between(:pipe, from, to))
    (:valve, [name, tag, from, to]) => @add_device(name, tag, @link_between(:valve, from, to))
    (:pump, [name, tag, from, to]) => @add_device(name, tag, @link_between(:pump, from, to))
    (:unit, [_, ..]) => for name in words { @add_unit(name) }
    (:tag, [device, tag, "in", unit]) => @set_own_tag(device, tag, unit)
    (:mode, [name]) => @add_mode(name)
    (:flow, [fluid, "from", from, "to", to]) => @add_flow(fluid, from, [], to)
    (:flow, [fluid, "from", from, "via", _, .., "to", to]) => {
      @add_flow(fluid, from, words[4..words.size - 2], to)
    }
    (:change, [from, "to", to]) => @add_change(@mode(from), @mode(to))
    (:turns, [_, ..]) => @add_turn_group(words)
    (:bleed, [name, "between", first, second]) => @add_bleed(name, first, second)
    (:isolation, [fluid, "from", _, ..]) => for other in words[2..] { @add_isolation(fluid, other) }
    (:lock, [_, ..]) => for name in words { @lock_open(name) }
    else => fail @problem("expected: {statement.form}")
  }
}

fn Reader.set_title(edit self, title: Str) {
  if not @plant.title.is_empty() { fail @problem("the plant already has a title") }
  @plant.title = title
}

fn Reader.add_fluid(edit self, name: Str) {
  if @fluids.has(name) { fail @problem("'{name}' is already declared") }
  @fluids[name] = FluidId(@plant.fluids.size)
  @plant.fluids.push(plant.Fluid { name })
}

fn Reader.add_incompatible(edit self, first: Str, second: Str) {
  if first == second { fail @problem("{first} can't be incompatible with itself") }
  @plant.incompatible.push((@fluid(first), @fluid(second)))
}

fn Reader.add_isolation(edit self, first: Str, other: Str) {
  @add_incompatible(first, other)
  @plant.isolations.push(Isolation { line: @line, first: @fluid(first), other: @fluid(other) })
}

fn Reader.name_part(edit self, name: Str, part: Part) {
  if @parts.has(name) { fail @problem("'{name}' is already declared") }
  @parts[name] = part
}

fn Reader.add_point(edit self, name: Str, kind: PointKind) {
  @name_part(name, :point(PointId(@plant.points.size)))
  @plant.points.push(Point { name, kind })
}

fn Reader.link_between(self, kind: LinkKind, from: Str, to: Str) -> Link {
  if from == to {
    fail @problem("both ends of this {kind.name} are at '{from}'")
  }

  Link { kind, from: @point(from), to: @point(to) }
}

fn Reader.add_device(edit self, name: Str, tag: Str, link: Link) {
  if tag.replace(tags.placeholder, "").contains("\{") {
    fail @problem("only {tags.placeholder} can be substituted in a tag")
  }

  is_inside_unit = [link.from, link.to].any(end => @plant.points[end].kind is :junction)
  if (link.kind is :valve or is_inside_unit) and not tag.contains(tags.placeholder) {
    fail @problem("each unit has its own '{name}', so its tag needs {tags.placeholder} in it")
  }

  (from, to) = (@plant.points[link.from], @plant.points[link.to])
  if link.kind is :pump and from.kind is :air_gap and to.kind is not :air_gap {
    fail @problem(
      "this pump would bring back whatever runs into the air gap at '{from.name}'. "
        + "Declare that as a main, or as a drain that carries a fluid"
    )
  }

  @name_part(name, :link(LinkId(@plant.links.size)))
  @plant.links.push(Link { ..link, name, tag })
}

// The cavity is checked later, once all the piping is known.
fn Reader.add_bleed(edit self, name: Str, first: Str, second: Str) {
  valve = @valve_of_bleed(name, name)
  blocks = [@valve_of_bleed(name, first), @valve_of_bleed(name, second)]
  if blocks.has(valve) or first == second {
    fail @problem("the bleed '{name}' and its blocks have to be three different valves")
  }

  link = @plant.links[valve]
  point = match (@plant.points[link.from].kind, @plant.points[link.to].kind) {
    (:junction, :air_gap) => link.from
    (:air_gap, :junction) => link.to
    else =>
      fail @problem("the bleed '{name}' has to run between an air gap and one of the unit's points")
  }

  @plant.bleeds.push(Bleed { line: @line, valve, point, blocks })
}

fn Reader.valve_of_bleed(self, bleed: Str, name: Str) -> LinkId {
  @find_valve(name) else fail @problem(
    "the bleed '{bleed}' takes three valves, but no valve named '{name}' is declared above"
  )
}

fn Reader.lock_open(edit self, name: Str) {
  valve = @find_valve(name) else fail @problem("no valve named '{name}' is declared above")
  if @plant.locked.has(valve) { fail @problem("'{name}' is already locked open") }
  @plant.locked.push(valve)
}

fn Reader.find_valve(self, name: Str) -> LinkId? {
  if @parts.get(name) is some(:link(id)) and @plant.links[id].kind is :valve { id } else { none }
}

fn Reader.add_unit(edit self, name: Str) {
  if @plant.units.any(unit => unit.name == name) { fail @problem("'{name}' is already declared") }
  @plant.units.push(plant.Unit { name })
}

fn Reader.set_own_tag(edit self, device: Str, tag: Str, unit: Str) {
  some(:link(id)) =
    @parts.get(device) else fail @problem("no valve or pump named '{device}' is declared above")

  index = @plant.units.find_where(known => known.name == unit)
    else fail @problem("no unit named '{unit}' is declared above")

  if tags.is_shared(@plant.links[id]) { fail @problem("'{device}' is shared, so it has one tag") }
  if tag.contains("\{") { fail @problem("write this tag out in full") }
  if @plant.units[index].own_tags.has(id) {
    fail @problem("'{device}' already has its own tag in unit {unit}")
  }

  @plant.units[index].own_tags[id] = tag
}

fn Reader.add_mode(edit self, name: Str) {
  if @plant.modes.any(mode => mode.name == name) { fail @problem("'{name}' is already declared") }
  @plant.modes.push(Mode { name, line: @line })
}

// Adds a flow to the latest mode.
fn Reader.add_flow(edit self, fluid: Str, from: Str, via: [Str], to: Str) {
  if @plant.modes.is_empty() {
    fail @problem("a flow goes below the mode that it's part of")
  }

  flow = Flow {
    line: @line,
    from: @point(from),
    via: via.map(name => @waypoint(name)),
    to: @point(to),
  }

  if @plant.points[flow.from].kind != :main(@fluid(fluid)) {
    fail @problem("'{from}' isn't a main that carries {fluid}")
  }

  if @plant.points[flow.to].kind is :junction { fail @problem("'{to}' isn't a main or a drain") }
  if from == to and via.is_empty() {
    fail @problem("a flow that comes back to '{to}' needs a via")
  }

  for index, name in via {
    if name == from or name == to or via[..index].has(name) {
      fail @problem("a flow can't pass '{name}' twice")
    }
  }

  @plant.modes[@plant.modes.size - 1].flows.push(flow)
}

fn Reader.add_change(edit self, from: ModeId, to: ModeId) {
  if from == to { fail @problem("a change needs two different modes") }
  if @plant.changes.any(change => change.from == from and change.to == to) {
    fail @problem("this change is already requested")
  }

  @plant.changes.push(Change { line: @line, from, to })
}

fn Reader.add_turn_group(edit self, names: [Str]) {
  for index, name in names {
    if @plant.turn_group(@mode(name)) is not none or names[..index].has(name) {
      fail @problem("{name} is already one-at-a-time")
    }
  }

  @plant.turn_groups.push(names.map(name => @mode(name)))
}

fn Reader.waypoint(self, name: Str) -> Part {
  part =
    @parts.get(name) else fail @problem("no point, valve or pump named '{name}' is declared above")

  if part is :point(id) and @plant.points[id].kind is :air_gap {
    fail @problem("nothing flows on from the air gap at '{name}'")
  }

  part
}

fn Reader.mode(self, name: Str) -> ModeId {
  index = @plant.modes.find_where(mode => mode.name == name)
    else fail @problem("no mode named '{name}' is declared above")

  ModeId(index)
}

fn Reader.fluid(self, name: Str) -> FluidId {
  @fluids.get(name) else fail @problem("no fluid named '{name}' is declared above")
}

fn Reader.point(self, name: Str) -> PointId {
  some(:point(id)) =
    @parts.get(name) else fail @problem("no point, main or drain named '{name}' is declared above")

  id
}
