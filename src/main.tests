// These tests run the real main on a simulated machine. They're grouped by subject, so put a new
// one beside those that it's most like.
import server/scenarios { CommandResult, read_file, run_command, write_file }
import ./samples { double_blocked, example }

const booster_first: Str = embed "../test/cases/booster-first.plant"
const booster_first_sheets: Str = embed "../test/cases/booster-first.txt"
const crossed_loop: Str = embed "../test/cases/crossed-loop.plant"
const crossed_loop_sheets: Str = embed "../test/cases/crossed-loop.txt"
const first_example: Str = embed "../examples/first.plant"
const gauge_leg: Str = embed "../test/cases/gauge-leg.plant"
const locked_block: Str = embed "../test/cases/locked-block.plant"
const locked_block_sheets: Str = embed "../test/cases/locked-block.txt"
const locked_loop: Str = embed "../test/cases/locked-loop.plant"
const locked_loop_sheets: Str = embed "../test/cases/locked-loop.txt"
const locked_roots: Str = embed "../test/cases/locked-roots.plant"
const locked_roots_sheets: Str = embed "../test/cases/locked-roots.txt"
const locked_suction: Str = embed "../test/cases/locked-suction.plant"
const locked_suction_sheets: Str = embed "../test/cases/locked-suction.txt"
const one_filter: Str = embed "../test/cases/one-filter.plant"
const one_filter_sheets: Str = embed "../test/cases/one-filter.txt"
const primed_cavity: Str = embed "../test/cases/primed-cavity.plant"
const purged_loop: Str = embed "../test/cases/purged-loop.plant"
const purged_loop_sheets: Str = embed "../test/cases/purged-loop.txt"
const readme: Str = embed "../README.md"
const split_rinse: Str = embed "../test/cases/split-rinse.plant"
const standby_pump: Str = embed "../test/cases/standby-pump.plant"
const standby_pump_sheets: Str = embed "../test/cases/standby-pump.txt"
const three_flow_ring: Str = embed "../test/cases/three-flow-ring.plant"
const three_flow_ring_sheets: Str = embed "../test/cases/three-flow-ring.txt"
const two_branches: Str = embed "../test/cases/two-branches.plant"
const two_branches_sheets: Str = embed "../test/cases/two-branches.txt"
const two_cavities: Str = embed "../test/cases/two-cavities.plant"
const two_cavities_sheets: Str = embed "../test/cases/two-cavities.txt"
const two_filters: Str = embed "../test/cases/two-filters.plant"
const two_filters_sheets: Str = embed "../test/cases/two-filters.txt"
const two_flow_loop: Str = embed "../test/cases/two-flow-loop.plant"
const two_flow_loop_sheets: Str = embed "../test/cases/two-flow-loop.txt"
const two_intakes: Str = embed "../test/cases/two-intakes.plant"
const two_intakes_sheets: Str = embed "../test/cases/two-intakes.txt"
const two_pairs: Str = embed "../test/cases/two-pairs.plant"

// Runs a test's commands on a machine that has this description in plant.txt.
fn with_plant(description: Str, scene: fn()) {
  scenarios.run(main, autostart: false, files: [("plant.txt", description)], scene)
}

fn expect_sheets(description: Str, expected: Str, command: Str = "plant.txt") {
  with_plant(description, () => {
    expect run_command(command) == CommandResult { stdout: expected }
  })
}

fn expect_refused(description: Str, line: Int, reason: Str) {
  with_plant(description, () => {
    expect run_command("plant.txt")
      == CommandResult { exit_code: 1, stderr: "plant.txt:{line}: {reason}\n" }
  })
}

// For a test of how a reason begins. `start` includes the file's name, and any line number.
fn expect_refused_with(description: Str, start: Str, command: Str = "plant.txt") {
  with_plant(description, () => {
    refused = run_command(command)
    expect refused.exit_code == 1 and refused.stdout == ""
    expect refused.stderr.starts_with(start)
  })
}

// The title of each sheet, which is its third line.
fn titles(output: Str) -> List<Text> {
  output.split_text("\u{c}\n").map(sheet => copy sheet.lines()[2])
}

fn titles_of(unit: Str) -> List<Text> {
  [
    "lineup for producing",
    "lineup for flushing",
    "lineup for cleaning",
    "change from producing to flushing",
    "change from flushing to producing",
    "change from flushing to cleaning",
    "change from cleaning to flushing",
  ].map(title => "Unit {unit}: {title}")
}

// ---- The command line ----

test "README.md shows the first example, and the sheets that its command prints" with scenarios {
  shown = readme.replace("\n    ", "\n")
  expect shown.contains(first_example) and shown.contains("examples/first.plant --unit 2\n")
  with_plant(first_example, () => {
    printed = run_command("plant.txt --unit 2")
    expect printed.exit_code == 0 and shown.contains(printed.stdout.replace("\u{c}", ""))
  })
}

test "a wrong command line or an unreadable file exits with 2" with scenarios {
  with_plant("", () => {
    expect run_command("").exit_code == 2
    expect run_command("x")
      == CommandResult { exit_code: 2, stderr: "lineup: \"x\": no such file or folder\n" }
  })
}

test "every unit gets its sheets, each on its own page" with scenarios {
  with_plant(example, () => {
    printed = run_command("plant.txt")
    expect printed.exit_code == 0 and printed.stderr == ""
    expect titles(printed.stdout) == ["1", "2", "3", "4"].flat_map(unit => titles_of(unit))
  })
}

test "--unit chooses whose sheets are written" with scenarios {
  with_plant(example, () => {
    expect titles(run_command("plant.txt --unit 4 -u 2").stdout) == titles_of("2") + titles_of("4")
    expect run_command("plant.txt --unit 5")
      == CommandResult { exit_code: 2, stderr: "lineup: the plant has no unit 5\n" }
  })
}

test "--unit doesn't hide a danger from the other units" with scenarios {
  expect_refused_with(
    example.replace("one-at-a-time flushing", ""),
    start: "plant.txt: units that are in flushing at the same time",
    command: "plant.txt --unit 1",
  )
}

test "--out saves the sheets, and a refusal leaves that file alone" with scenarios {
  with_plant(example, () => {
    printed = run_command("plant.txt").stdout
    expect run_command("plant.txt --out sheets.txt") == CommandResult {}
    expect read_file("sheets.txt") == printed

    write_file("plant.txt", example + "change cleaning to producing")
    expect run_command("plant.txt --out sheets.txt").exit_code == 1
    expect read_file("sheets.txt") == printed
  })
}

test "--out can't be the description, or in a missing folder" with scenarios {
  with_plant(example, () => {
    expect run_command("plant.txt --out ./plant.txt")
      == CommandResult { exit_code: 2, stderr: "lineup: --out is the description itself\n" }
    expect read_file("plant.txt") == example
    expect run_command("plant.txt --out nowhere/sheets.txt").exit_code == 3
  })
}

// ---- Mistakes in a description ----

test "a mistake is reported with its file and line" with scenarios {
  expect_refused(
    "fluid sea\nmain feed carries see\n",
    line: 2,
    reason: "no fluid named 'see' is declared above",
  )
}

test "a pump out of an air gap is refused at its own line" with scenarios {
  expect_refused_with(
    example + "pump recovery-pump P-930 waste-trench intake\nunit 5",
    start: "plant.txt:{example.lines().size + 1}: this pump would",
  )
}

test "a tag that's on two valves is refused, and the reason names both" with scenarios {
  expect_refused_with(
    """
      fluid seawater
      main intake carries seawater
      drain trench air-gap
      point filter
      valve feed XV-\{unit}01 intake filter
      valve waste XV-\{unit}02 filter trench
      unit 1 2
      tag waste xv-101 in 2
      mode idle
      """,
    start: "plant.txt: the tag xv-101 is on both 'feed' in unit 1 and 'waste' in unit 2\n",
  )
}

test "flows that pass a valve in opposite directions are refused at their mode's line"
    with scenarios {
  expect_refused(
    """
      fluid seawater
      main intake carries seawater
      main well carries seawater
      drain trench air-gap
      point filter
      valve feed XV-\{unit}01 intake filter
      valve draw XV-\{unit}02 well filter
      valve waste XV-\{unit}03 filter trench
      unit 1
      mode running
        flow seawater from intake to trench
        flow seawater from well to intake
      """,
    line: 10,
    reason: "this mode's flows run against each other between 'intake' and 'filter'",
  )
}

// Replaces some of the example's words with others of its words, which gets further than random
// text.
test "a damaged description is drafted or refused, and never causes a panic" (
  swaps: List<(u16, u16)>,
) {
  var words =
    each(example, double_blocked, locked_roots).replace("\n", " ; ").words().map(word => copy word)
  for (to, from) in swaps.first_items(3) {
    words[Int(to) % words.size] = words[Int(from) % words.size]
  }

  draft = drafts.draft(reader.read_plant(words.join(" ").replace(";", "\n"))) catch problem {
    expect not problem.message.is_empty()
    return
  }

  var size = 0
  sheets.write_sheets(draft, draft.plant.units, bytes => size += bytes.size)
  expect size > 0
}

// ---- Joining incompatible fluids ----

test "one unsafe change means no sheets at all" with scenarios {
  expect_refused_with(
    example + "change cleaning to producing",
    start: "plant.txt:{example.lines().size + 1}: this change would join",
  )
}

test "a change that only closes valves isn't blamed for joining fluids" with scenarios {
  expect_refused(
    gauge_leg,
    line: 19,
    reason: "this change would join seawater in 'intake' to cleaner left in 'filter' by cleaning, "
      + "through 'feed'. Go by way of a mode that flushes it out",
  )
}

test "a change is blamed for the pair of fluids that it joins, and not one that it finds joined"
    with scenarios {
  expect_refused(
    two_pairs,
    line: 27,
    reason: "this change would join lye in 'lye-main' to acid left in 'spool' by souring, "
      + "through 'lye-in'. Go by way of a mode that flushes it out",
  )
}

test "two units can't send acid and lye to one sewer, even if only one's sheets are wanted"
    with scenarios {
  expect_refused_with(
    """
      fluid acid lye waste
      incompatible acid with lye
      main acid-main carries acid
      main lye-main carries lye
      drain sewer carries waste
      valve acid-out XV-\{unit}01 acid-main sewer
      valve lye-out XV-\{unit}02 lye-main sewer
      unit 1 2
      mode souring
        flow acid from acid-main to sewer
      mode sweetening
        flow lye from lye-main to sewer
      """,
    start: "plant.txt: units that are in souring and sweetening at the same time could join ",
    command: "plant.txt --unit 1",
  )
}

// ---- Carrying a leftover into a main ----

test "spoiling a main is refused at the change's line, after any joining" with scenarios {
  rinsed = example + """
    valve rinse-return XV-\{unit}99 filter-bottom flush-tank
    mode rinsing
    flow flush-water from flush-tank via flush-inlet rinse-return to flush-tank
    change cleaning to rinsing
    """
  expect_refused_with(rinsed, start: "plant.txt: units that are in ")
  expect_refused_with(
    rinsed.replace("one-at-a-time flushing\n", "\n") + "\none-at-a-time flushing rinsing",
    start: "plant.txt:{rinsed.lines().size}: this change would carry",
  )
}

test "a rinse spoils the flush tank, even if part of it goes to the cleaning return"
    with scenarios {
  expect_refused(
    split_rinse,
    line: 52,
    reason: "this change would carry cleaner left in 'filter-top' by cleaning into 'flush-tank', "
      + "whose flush-water is allowed to meet seawater. Go by way of a mode that flushes it to a drain",
  )
}

test "a membrane's brine isn't supplied, so it may be there when the intake changes"
    with scenarios {
  expect_sheets(two_intakes, two_intakes_sheets)
}

// ---- Flows that feed each other ----

test "a booster stops while the pumps that feed its header are swapped" with scenarios {
  expect_sheets(standby_pump, standby_pump_sheets)
}

test "a supply pump stops while its branches are swapped, and another runs on" with scenarios {
  expect_sheets(two_branches, two_branches_sheets)
}

test "a booster starts after its supply, even if its flow is written first" with scenarios {
  expect_sheets(booster_first, booster_first_sheets)
}

test "of two flows that feed each other, the earlier counts as the feeder" with scenarios {
  expect_sheets(two_flow_loop, two_flow_loop_sheets)
}

test "a ring of three flows begins at its earliest line, and follows the fluid" with scenarios {
  expect_sheets(three_flow_ring, three_flow_ring_sheets)
}

test "a loop with make-up and a purge gets its sheets" with scenarios {
  expect_sheets(purged_loop, purged_loop_sheets)
}

test "a flow that crosses a loop at a tee runs into it" with scenarios {
  expect_sheets(crossed_loop, crossed_loop_sheets)
}

// ---- Bleeds ----

test "the sheets work two bleeds that share a block, one of which a flow runs through"
    with scenarios {
  expect_sheets(two_cavities, two_cavities_sheets)
}

test "a valve that's added to a cavity later is refused at the bleed's line" with scenarios {
  expect_refused(
    two_cavities + `valve sample-tap XV-{unit}07 second trench`,
    line: 11,
    reason: "the cavity of 'second-bleed' may only touch its blocks and its own pipes, "
      + "but touches 'sample-tap'",
  )
}

test "a bleed into a closed drain is refused" with scenarios {
  expect_refused(
    two_cavities
      .replace("point first", "drain sewer carries flush-water\npoint first")
      .replace("second trench", "second sewer"),
    line: 12,
    reason: "the bleed 'second-bleed' has to run between an air gap and one of the unit's points",
  )
}

// ---- Double isolation ----

test "a plant whose cleaner is double-isolated gets its sheets" with scenarios {
  expect_sheets(one_filter, one_filter_sheets)
  expect_sheets(two_filters, two_filters_sheets, command: "plant.txt --unit 2")
}

test "cleaner that's trapped between two blocks is one valve from seawater" with scenarios {
  expect_refused(
    one_filter.replace("bleed cleaner-bleed between cleaner-outer cleaner-inner\n", ""),
    line: 3,
    reason: "a leak in 'cleaner-inner', while its unit is in or entering filtering, would join "
      + "cleaner left in 'cleaner-spool' by cleaning to seawater in 'intake'",
  )
}

test "one unit's seawater is one valve from another's cleaner, by the flush main" with scenarios {
  expect_refused(
    one_filter.replace("unit 1", "unit 1 2"),
    line: 3,
    reason: "a leak in 'flush-inlet', while its unit is in or entering filtering, would join "
      + "cleaner left in 'filter' by cleaning to seawater in 'intake'",
  )
}

test "a cavity's leftover still counts while the unit enters a mode that bleeds it" with scenarios {
  expect_refused(
    primed_cavity,
    line: 2,
    reason: "a leak in 'cleaner-inner', while its unit is in or entering filtering, would join "
      + "cleaner left in 'spool' by priming to seawater in 'intake'",
  )
}

// ---- Locked-open valves ----

test "a locked-open valve is on every lineup sheet, and on no checklist" with scenarios {
  expect_sheets(locked_suction, locked_suction_sheets, command: "plant.txt --unit 2")
  expect_sheets(locked_loop, locked_loop_sheets)
  expect_sheets(locked_roots, locked_roots_sheets)
}

test "of two cavities in a row, only the one without a locked-open block is bled" with scenarios {
  expect_sheets(locked_block, locked_block_sheets, command: "plant.txt --unit 2")
}

test "a flow that would escape by a locked-open valve is refused at its own line" with scenarios {
  expect_refused(
    """
      fluid seawater filtrate
      main intake carries seawater
      main product carries filtrate
      drain trench air-gap
      point filter
      valve feed XV-\{unit}01 intake filter
      valve outlet XV-\{unit}02 filter product
      valve vent HV-\{unit}03 filter trench
      locked-open vent
      unit 1
      mode producing
        flow seawater from intake to product
      """,
    line: 12,
    reason: "this flow can't be contained: no valve shuts 'filter' off from 'trench', "
      + "with 'vent' locked open",
  )
}

test "a pump can't be locked open" with scenarios {
  expect_refused(
    locked_loop.replace("pump-suction pump-discharge", "pump-suction mixer"),
    line: 13,
    reason: "no valve named 'mixer' is declared above",
  )
}

test "a valve that's locked already can't be locked again" with scenarios {
  expect_refused(
    locked_loop + "locked-open pump-discharge",
    line: 14,
    reason: "'pump-discharge' is already locked open",
  )
}

test "a valve can't be locked open above the line that declares it" with scenarios {
  expect_refused(
    locked_loop.replace("valve pump-discharge", "locked-open pump-discharge\nvalve pump-discharge"),
    line: 6,
    reason: "no valve named 'pump-discharge' is declared above",
  )
}
