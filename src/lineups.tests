import ./reader { read_plant }
import ./samples { example, names, refusal, sketch }

// The open valves, with those that carry a flow first and in order, and the running pumps.
fn positions(plant: Plant, mode: Int) -> (Text, Text) {
  lineup = line_up(plant, plant.modes[mode])
  others = lineup.open.filter(valve => not lineup.carrying.has(valve)).sorted()
  expect lineup.open.size == lineup.carrying.size + others.size
  (names(plant, lineup.carrying + others), names(plant, lineup.running))
}

test "each of the example's modes opens the valves and runs the pump on its route" {
  plant = read_plant(example)
  expect positions(plant, 0) == ("feed-suction feed-inlet filtrate-outlet", "feed-pump")
  expect positions(plant, 1) == ("flush-inlet waste-outlet", "flush-pump")
  expect positions(plant, 2) == ("cleaner-inlet cleaner-outlet", "cleaning-pump")
}

test "a flow doesn't take a short cut backward through the return drain" {
  plant = sketch(example + "mode dumping; flow cleaner from cleaning-tank to waste-trench")
  expect positions(plant, 3) == ("cleaner-inlet waste-outlet", "cleaning-pump")
}

const merging = """
  fluid sea; main feed carries sea; main dose carries sea; main product carries sea; point a b c
  valve outlet b product; pump booster a b; valve inlet feed a; valve dosing c a; pump doser dose c
  unit 1; mode run;
  """

test "a mode with no flows has everything shut" { expect positions(sketch(merging), 0) == ("", "") }

test "flows that merge share their valves, which come after those of both" {
  plant = sketch(merging + "flow sea from feed to product; flow sea from dose to product")
  expect positions(plant, 0) == ("inlet dosing outlet", "doser booster")
}

test "flows can't use a valve in opposite directions" {
  plant = sketch(merging + "flow sea from feed to product; flow sea from dose to feed")
  expect positions(plant, 0) fails Problem {
    message: "this mode's flows run against each other between 'feed' and 'a'",
    ..,
  }
}

test "flows that go the same way round a loop aren't opposed, and the earlier keeps its order" {
  plant = sketch("""
    fluid sea; main east carries sea; main west carries sea; valve x east west; valve y west east
    unit 1; mode run; flow sea from east via x west y to east; flow sea from west via y east x to west
    """)
  expect positions(plant, 0) == ("x y", "")
}

const double_block = """
  fluid sea; main feed carries sea; drain sump air-gap; point spool filter; unit 1
  valve outer feed spool; valve inner spool filter; valve outlet filter sump; valve vent spool sump
  bleed vent between outer inner; mode idle;
  """

const through_blocks = "mode run; flow sea from feed via outlet to sump; "
const through_bleed = "mode purge; flow sea from feed via vent to sump; "

test "a cavity with a locked-open block isn't bled" {
  block = each("outer", "inner")
  plant = sketch(double_block + "locked-open {block}")
  expect positions(plant, 0) == (block, "")
  expect line_up(plant, plant.modes[0]).bleeding.is_empty()
}

test "a bleed may be locked open, if a block only opens for a flow that runs through it" {
  plant = sketch(double_block + through_bleed + "locked-open vent")
  expect positions(plant, 0) == ("vent", "")
  expect positions(plant, 1) == ("outer vent", "")
}

test "a locked-open bleed can't be beside an open block, if no flow runs through the bleed" {
  spills = "this mode has the block 'outer' open, but its bleed 'vent' is locked open, "
    + "and no flow runs through that"
  expect positions(sketch(double_block + through_blocks + "locked-open vent"), 1) fails Problem {
    line: 12,
    ..,
  }

  expect refusal(double_block + each(through_blocks + "locked-open vent", "locked-open vent outer"))
    == spills
}
