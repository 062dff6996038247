import ./reader { read_plant }
import ./plant { Plant }
import ./samples { example, sketch }

fn change(plant: Plant, from: Int, to: Int) -> Text {
  steps = steps_between(
    lineups.line_up(plant, plant.modes[from]),
    lineups.line_up(plant, plant.modes[to]),
  )
  steps.map(step => "{step.action.name} {plant.links[step.link].name}").join(", ")
}

test "pumps stop, the supply closes first, the outlet opens first, and pumps start" {
  expect change(read_plant(example), 0, 1)
    == "stop feed-pump, close feed-suction, close feed-inlet, close filtrate-outlet, "
      + "open waste-outlet, open flush-inlet, start flush-pump"
}

// Two pumps in series lead to `north` or `south`, and the first of them to `spill` too.
const series = """
  fluid sea; main feed carries sea; drain north air-gap; drain south air-gap; drain spill air-gap
  point a b c; valve inlet feed a; pump second b c; pump first a b; unit 1
  valve to-north c north; valve to-south c south; valve to-spill b spill;
  """

test "a valve that's open in both modes isn't listed, and a pump stops while its path changes" {
  plant =
    sketch(series + "mode n; flow sea from feed to north; mode s; flow sea from feed to south")
  expect change(plant, 0, 1)
    == "stop second, stop first, close to-north, open to-south, start first, start second"
}

test "a pump whose path doesn't change keeps running" {
  plant = sketch(
    series + """
      valve bleed feed spill; mode n; flow sea from feed to north
      mode both; flow sea from feed to spill; flow sea from feed to north
      """
  )
  expect change(plant, 0, 1) == "open bleed"
  expect change(plant, 1, 0) == "close bleed"
}

test "a pump stops if the one that feeds it has to" {
  plant = sketch(
    series + """
      mode n; flow sea from feed to north
      mode both; flow sea from feed to north; flow sea from feed to spill
      """
  )
  expect change(plant, 0, 1) == "stop second, stop first, open to-spill, start first, start second"
}

test "a pump stops if it feeds one that has to stop for another's sake" {
  dosed = "flow sea from feed to north; flow sea from tank to north; "
  plant = sketch(
    series
      + "main tank carries sea; point d; pump doser tank d; valve dosing d b; "
      + "mode n; {dosed} mode both; {dosed} flow sea from feed to spill"
  )
  expect change(plant, 0, 1)
    == "stop second, stop doser, stop first, open to-spill, start first, start doser, start second"
}

test "nothing moves between modes that are lined up alike" {
  plant =
    sketch(series + "mode n; flow sea from feed to north; mode m; flow sea from feed to north")
  expect change(plant, 0, 1) == ""
}

test "a bleed that a flow runs through moves with the flow's valves, and not with the bleeds" {
  plant = sketch("""
    fluid sea; main feed carries sea; drain sump air-gap; point a b; unit 1
    valve outer feed a; valve middle a b; valve inner b sump; valve vent-a a sump
    valve vent-b b sump; bleed vent-a between outer middle; bleed vent-b between middle inner
    mode run; flow sea from feed via inner to sump
    mode purge; flow sea from feed via vent-a to sump; mode idle
    """)
  expect change(plant, 0, 1) == "close middle, close inner, open vent-b, open vent-a"
  expect change(plant, 1, 2) == "close outer"
  expect change(plant, 2, 0) == "close vent-a, close vent-b, open inner, open middle, open outer"
}

// `supply` fills the header from the tank, and `booster` draws from `branch`.
const headers = """
  fluid sea; main tank carries sea; main header carries sea; main branch carries sea; unit 1
  drain north air-gap; drain south air-gap; valve spill header south; pump booster branch north;
  """

// The change from a mode with some flows to one that has another too.
fn adding(piping: Str, flows: Str, added: Str) -> Text {
  change(sketch(headers + "{piping}; mode a; {flows}; mode b; {flows}; {added}"), 0, 1)
}

const boosted = "flow sea from tank to header; flow sea from branch to north"
const spilled = "flow sea from header to south"

test "a branch only stops for another branch's sake if they share a supply pump" {
  piped = each("pipe header branch", "point tee; pipe header tee; pipe tee branch")
  expect adding("valve supply tank header; {piped}", boosted, spilled) == "open spill"
  expect adding("pump supply tank header; {piped}", boosted, spilled)
    == "stop booster, stop supply, open spill, start supply, start booster"
}

test "feeding carries on through a flow that has no pump" {
  piping = "valve supply tank header; valve cross header branch"
  crossed = "flow sea from header to branch; flow sea from branch to north"
  expect adding(piping, crossed, "flow sea from tank to header")
    == "stop booster, open supply, start booster"
}

test "flows that both begin at a header, or both pass it, don't feed each other" {
  piping = "valve supply tank header; pipe header branch"
  source = each("header", "tank via header")
  expect adding(piping, "flow sea from {source} to north", "flow sea from {source} to south")
    == "open spill"
}

test "a flow that ends at a closed drain feeds one that's pumped out of it" {
  piping =
    "drain sewer carries sea; valve x tank sewer; valve y header sewer; pump lift sewer north"
  expect adding(piping, "flow sea from tank via sewer to north", "flow sea from header to sewer")
    == "stop lift, open y, start lift"
}
