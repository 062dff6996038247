// Lays a draft out as plain-text sheets, with each unit's tags.
import unicode
import ./drafts { Draft }
import ./plant { Change, Link, LinkId, ModeId, Plant, Unit }
import ./routes { Route }
import ./steps { Step }
import ./tags
import ./zones

const box = "[ ]"
const route_width = 78  // With its indent, a route fits a page of 80 columns.

// A form feed, so that a printer starts each sheet on a new page.
const page_break = "\u{c}\n"

// Without this, two units that leave a mode together could each leave the pump on for the other.
const shared_pump_note = """
  A unit is using a shared pump from its START step until its STOP step, even if
  it skips them. Ask the other units' operators, and don't go by their valves.
  """

// Passes each of these units' sheets to `add`.
pub fn write_sheets<E>(draft: Draft, units: [Unit], add: fn([u8]) fails E) {
  for index, unit in units {
    for mode: ModeId, _ in draft.plant.modes {
      if index > 0 or Int(mode) > 0 { add(page_break) }
      add(lineup_sheet(draft, unit, mode))
    }

    for change in draft.plant.changes { add(page_break + change_sheet(draft, unit, change)) }
  }
}

fn lineup_sheet(draft: Draft, unit: Unit, mode: ModeId) -> Text {
  plant = draft.plant
  var sections: List<Text> = [
    "Use this sheet only to verify positions. To move anything, use a change sheet.\n",
    section("Flows", draft.lineups[mode].routes.flat_map(route => route_rows(plant, unit, route))),
    section("Valves", valve_rows(draft, unit, mode)),
    section("Pumps", pump_rows(draft, unit, mode)),
  ]
  if turn_row(plant, mode) is some(row) { sections.push(section("Other units", [row])) }

  sheet(plant, "Unit {unit.name}: lineup for {plant.modes[mode].name}", sections)
}

// What the other units have to keep out of while one is in this mode, if anything.
fn turn_row(plant: Plant, mode: ModeId) -> List<Text>? {
  if plant.units.size == 1 { return none }
  group = try plant.turn_group(mode)
  names = group.map(other => plant.modes[other].name).join(" or ")
  [box, "No other unit is in, entering or leaving {names}."]
}

fn route_rows(plant: Plant, unit: Unit, route: Route) -> List<List<Text>> {
  names = route.parts.filter_map(part => match part {
    :point(id) => plant.points[id].name
    :link(id) => if plant.is_device(part) { tags.tag_in(plant, unit, id) } else { none }
  })

  var rows = List<List<Text>>(), line = copy names[0]
  for name in names[1..] {
    if "{line} > {name}".char_count() > route_width { rows.push([replace(edit line, " ")]) }
    line.add(" > {name}")
  }

  rows.push([line])
  rows
}

fn valve_rows(draft: Draft, unit: Unit, mode: ModeId) -> List<List<Text>> {
  plant = draft.plant
  lineup = draft.lineups[mode]
  joined = zones.zones_of(plant, lineup.open)
  flowing = plant.modes[mode].flows.map(flow => joined[flow.from])

  var rows = List<List<Text>>()
  for id: LinkId, link in plant.links {
    if link.kind is not :valve { continue }
    (position, reason) = if plant.locked.has(id) {
      ("OPEN", "locked open")
    } else if lineup.is_bleeding(id) {
      ("OPEN", "bleeds the cavity")
    } else if lineup.open.has(id) {
      ("OPEN", "carries the flow")
    } else if lineup.bleeding.any(bleed => bleed.blocks.has(id)) {
      ("CLOSED", "double block")
    } else if flowing.has(joined[link.from]) or flowing.has(joined[link.to]) {
      ("CLOSED", "contains the flow")
    } else {
      ("CLOSED", "not in use")
    }

    rows.push([box, position, tags.tag_in(plant, unit, id), link.name, reason])
  }

  rows
}

fn pump_rows(draft: Draft, unit: Unit, mode: ModeId) -> List<List<Text>> {
  var rows = List<List<Text>>()
  for id: LinkId, link in draft.plant.links {
    if link.kind is not :pump { continue }
    tag = tags.tag_in(draft.plant, unit, id)
    rows.push(
      if draft.lineups[mode].running.has(id) {
        [box, "RUNNING", tag, link.name]
      } else {
        [box, "STOPPED", tag, link.name] + unless_in_use(draft.plant, link)
      }
    )
  }

  rows
}

// One unit's sheet mustn't take a shared pump away from another unit.
fn unless_in_use(plant: Plant, pump: Link) -> List<Text> {
  if has_other_users(plant, pump) { ["unless another unit is using it"] } else { [] }
}

fn has_other_users(plant: Plant, link: Link) -> Bool {
  tags.is_shared(link) and plant.units.size > 1
}

fn change_sheet(draft: Draft, unit: Unit, change: Change) -> Text {
  plant = draft.plant
  (from, to) = (plant.modes[change.from], plant.modes[change.to])

  var before: List<List<Text>> = [
    [box, "Unit {unit.name} matches its lineup sheet for {from.name}."],
  ]
  if not from.flows.is_empty() {
    before.push([box, "It has been in {from.name} long enough to displace what was in it before."])
  }

  if turn_row(plant, change.to) is some(row) { before.push(row) }
  for bleed in draft.lineups[change.from].bleeding {
    before.push([box, "Nothing is running from {tags.tag_in(plant, unit, bleed.valve)}."])
  }

  checklist = draft.steps_of(change)
  var rows = List<List<Text>>()
  for index, step in checklist {
    rows.push([box, "{index + 1}."] + step_cells(plant, unit, step))
  }

  var instructions = section("Steps, in order. Confirm each one before the next", rows)
  if checklist.any(step => has_other_users(plant, plant.links[step.link])) {
    instructions.add("\n{shared_pump_note}\n")
  }

  sheet(plant, "Unit {unit.name}: change from {from.name} to {to.name}", [
    section("Before you begin", before),
    instructions,
    section("Afterward", [[box, "Unit {unit.name} matches its lineup sheet for {to.name}."]]),
  ])
}

fn step_cells(plant: Plant, unit: Unit, step: Step) -> List<Text> {
  link = plant.links[step.link]
  cells: List<Text> = [step.action.verb, tags.tag_in(plant, unit, step.link), link.name]
  if step.action is :stop | :start { cells + unless_in_use(plant, link) } else { cells }
}

fn sheet(plant: Plant, title: Str, sections: List<Text>) -> Text {
  var text = "DRAFT FOR ENGINEERING REVIEW. NOT APPROVED FOR OPERATION.\n"
  if not plant.title.is_empty() { text.add("{plant.title}\n") }
  text.add("{title}\n\n{sections.join("\n")}\n")
  text.add("Reviewed by ____________________  Date __________\n")
  text.add("Done by     ____________________  Date __________\n")
  text
}

fn section(heading: Str, rows: [List<Text>]) -> Text {
  if rows.is_empty() { return "{heading}\n  none\n" }
  lines = unicode.format_table(rows, []).lines().map(line => "  {line}\n")
  "{heading}\n{lines.join("")}"
}
