import ./samples { example, lone_filter, refusal }

const piping = """
  fluid sea acid
  main feed carries sea
  drain sump air-gap
  point top
  valve inlet V\{unit} feed top
  unit 1
  mode idle

  """

// Returns the mistake that's found in the lines that follow the piping above.
fn mistake(lines: Str) -> Text {
  _ = read_plant(piping + lines) catch problem { return problem.message }
  "no mistake"
}

test "reads fluids, points and what runs between them" {
  described = read_plant(piping + "pipe top sump\nincompatible acid with sea\nplant Gulf  Coast")
  expect described.title == "Gulf Coast"
  expect described.points.map(point => point.kind) == [:main(FluidId(0)), :air_gap, :junction]
  expect described.links.map(link => (link.kind, Int(link.from), Int(link.to)))
    == [(:valve, 0, 2), (:pipe, 2, 1)]
  expect described.are_incompatible(FluidId(0), FluidId(1))
  expect described.are_incompatible(FluidId(1), FluidId(0))
  expect not described.are_incompatible(FluidId(0), FluidId(0))
}

test "every name in a statement's list counts" {
  described = read_plant(
    piping + """
      fluid lye soap
      incompatible acid with sea lye soap
      mode rinse
      mode wash
      one-at-a-time wash idle rinse
      """
  )
  expect described.incompatible.map(((a, b)) => (Int(a), Int(b))) == [(1, 0), (1, 2), (1, 3)]
  expect described.turn_groups == [[ModeId(2), ModeId(0), ModeId(1)]]
}

test "skips comments, blank lines and a byte-order mark, and accepts tabs and CR LF" {
  described = read_plant("\u{feff}# a note\r\n\r\n\tfluid\tacid#2 sea # brine\r\nunit 1\nmode idle")
  expect described.fluids.map(fluid => fluid.name) == ["acid#2", "sea"]
}

test "a statement after a lone carriage return isn't lost in the line before it" {
  expect mistake(each("# hazards", "point low") + "\rincompatible acid with sea")
    == "this line has a line break in it that isn't LF or CR LF"
}

// Those of Unicode's line breaking algorithm.
const line_breaks: List<Text> = [
  "\n",
  "\r\n",
  "\r",
  "\u{b}",
  "\u{c}",
  "\u{85}",
  "\u{2028}",
  "\u{2029}",
]

test "whatever ends a line, the next is read as a line of its own, or the break is refused" {
  lines = example.lines()
  at = each(1..lines.size)
  (above, below) = (lines[..at].join("\n"), lines[at..].join("\n"))
  described = read_plant("{above}{each(line_breaks)}fluid added\n{below}") catch problem {
    expect problem.line == at
    return
  }

  expect described.fluids.map(fluid => fluid.name).sorted()
    == ["added", "cleaner", "filtrate", "flush-water", "seawater"]
}

test "a mistake has its line number" {
  expect read_plant("\n# a note\nmain feed") fails Problem {
    line: 3,
    message: "expected: main NAME carries FLUID",
  }
}

test "names are declared once, before they're used" {
  expect mistake("fluid sea") == "'sea' is already declared"
  expect mistake("point inlet") == "'inlet' is already declared"
  expect mistake("main cip carries lye") == "no fluid named 'lye' is declared above"
  expect mistake("incompatible acid with see") == "no fluid named 'see' is declared above"
  expect mistake("pipe top inlet") == "no point, main or drain named 'inlet' is declared above"
}

test "refuses statements that make no sense" {
  expect mistake("pipe top top") == "both ends of this pipe are at 'top'"
  expect mistake("incompatible sea with sea") == "sea can't be incompatible with itself"
  expect mistake("incompatible sea acid") == "expected: incompatible FLUID with FLUID..."
  expect mistake("double-isolate sea from acid sea") == "sea can't be incompatible with itself"
  expect mistake("double-isolate sea from") == "expected: double-isolate FLUID from FLUID..."
  expect mistake("plant A\nplant B") == "the plant already has a title"
  expect mistake("point a\u{1b}b") == "this line has a control character"
  expect mistake("vlave a").starts_with("'vlave' isn't a statement. A line begins with one of: ")
}

test "only a pump between shared points can have one tag for all units" {
  expect mistake("pump p P9 feed sump") == "no mistake"
  expect mistake("pump p P9 feed top") == `each unit has its own 'p', so its tag needs {unit} in it`
  expect mistake("valve v V9 feed sump")
    == `each unit has its own 'v', so its tag needs {unit} in it`
  expect mistake(`pump p P{Unit} feed sump`) == `only {unit} can be substituted in a tag`
}

test "the waste trench can be pumped to an outfall, but not to the intake" {
  piped = lone_filter("valve cleaner-inlet cleaning-tank filter")
    + "change cleaning to flushing; change flushing to producing; "
  expect refusal(piped + "pump recovery-pump P-930 waste-trench intake")
    == "this pump would bring back whatever runs into the air gap at 'waste-trench'. "
      + "Declare that as a main, or as a drain that carries a fluid"
  expect refusal(piped + "drain outfall air-gap; pump trench-pump P-930 waste-trench outfall")
    == "not refused"
}

test "a unit's own tag is for one of its valves or pumps" {
  expect mistake("unit A A") == "'A' is already declared"
  expect mistake("tag inlet X in A") == "no unit named 'A' is declared above"
  expect mistake("unit A\ntag top X in A") == "no valve or pump named 'top' is declared above"
  expect mistake("unit A\ntag inlet X\{unit} in A") == "write this tag out in full"
  expect mistake("unit A\npump p P9 feed sump\ntag p X in A") == "'p' is shared, so it has one tag"
  expect mistake("unit A\ntag inlet X in A\ntag inlet Y in A")
    == "'inlet' already has its own tag in unit A"
}

test "reads modes with their flows, and the changes between them" {
  described =
    read_plant(piping + "mode run\nflow sea from feed via inlet top to sump\nchange run to idle")
  expect described.modes.map(mode => mode.flows.size) == [0, 1]
  expect described.modes[1].flows[0] == Flow {
    line: 9,
    from: PointId(0),
    via: [:link(LinkId(0)), :point(PointId(2))],
    to: PointId(1),
  }

  expect described.changes == [Change { line: 10, from: ModeId(1), to: ModeId(0) }]
}

test "a flow runs from a main of its fluid to a main or a drain" {
  expect mistake("flow acid from feed to sump") == "'feed' isn't a main that carries acid"
  expect mistake("drain out carries sea\nflow sea from out to sump")
    == "'out' isn't a main that carries sea"
  expect mistake("flow sea from feed to top") == "'top' isn't a main or a drain"
  expect mistake("flow sea from feed to feed") == "a flow that comes back to 'feed' needs a via"
  expect mistake("flow sea from feed via top top to sump") == "a flow can't pass 'top' twice"
  expect mistake("flow sea from feed via feed to sump") == "a flow can't pass 'feed' twice"
  expect mistake("flow sea from feed via sump to feed")
    == "nothing flows on from the air gap at 'sump'"
  expect mistake("flow sea from feed via tip to sump")
    == "no point, valve or pump named 'tip' is declared above"
  expect mistake("flow sea from feed via to sump").starts_with("expected: flow FLUID from")
  expect read_plant("flow sea from feed to sump") fails Problem {
    message: "a flow goes below the mode that it's part of",
    ..,
  }
}

test "a change is between two declared modes, and is requested once" {
  expect mistake("mode idle") == "'idle' is already declared"
  expect mistake("change idle to run") == "no mode named 'run' is declared above"
  expect mistake("change idle to idle") == "a change needs two different modes"
  expect mistake("mode run\nchange idle to run\nchange idle to run")
    == "this change is already requested"
}

test "a mode is in one group that takes turns, at most" {
  expect mistake("one-at-a-time idle idle") == "idle is already one-at-a-time"
  expect mistake("one-at-a-time idle\none-at-a-time idle") == "idle is already one-at-a-time"
}

const more_valves = "valve outlet W\{unit} top sump\nvalve vent X\{unit} top sump\n"

test "valves may be locked open on one line or on several" {
  lines = each("locked-open vent inlet", "locked-open vent\nlocked-open inlet")
  expect read_plant(piping + more_valves + lines).locked == [LinkId(2), LinkId(0)]
}

test "only a valve that's declared above can be locked open" {
  wrong = each("booster", "top", "feed", "sea", "typo", "vent")
  lines = "pump booster P\{unit} feed top\nlocked-open inlet {wrong}\n"
  expect mistake(lines + more_valves) == "no valve named '{wrong}' is declared above"
}

test "a valve is locked open once" {
  lines = each("\nlocked-open vent inlet vent", "locked-open vent\nlocked-open inlet vent")
  expect read_plant(piping + more_valves + lines) fails Problem {
    line: 11,
    message: "'vent' is already locked open",
  }
}

test "locked-open needs a name, and is among the statements" {
  expect mistake("locked-open # inlet") == "expected: locked-open VALVE..."
  expect mistake("locked inlet").ends_with(", bleed, double-isolate, locked-open")
}

test "a plant needs a unit and a mode" {
  expect read_plant("") fails Problem { message: "no unit is declared", .. }
  expect read_plant("unit 1") fails Problem { message: "no mode is declared", .. }
}

expect read_plant(example).changes.size == 4
