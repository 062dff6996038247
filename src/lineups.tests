import ./reader { read_plant }
import ./samples { example, names, sketch }

fn positions(plant: Plant, mode: Int) -> (Text, Text) {
  lineup = line_up(plant, plant.modes[mode])
  (names(plant, lineup.open), names(plant, lineup.running))
}

test "the example's modes" {
  plant = read_plant(example)
  expect positions(plant, 0) == ("feed-suction feed-inlet filtrate-outlet", "feed-pump")
  expect positions(plant, 1) == ("flush-inlet waste-outlet", "flush-pump")
  expect positions(plant, 2) == ("cleaner-inlet cleaner-outlet", "cleaning-pump")
}

test "a flow doesn't take a short cut backward through the return drain" {
  plant = sketch(example + "mode dumping; flow cleaner from cleaning-tank to waste-trench")
  expect positions(plant, 3) == ("cleaner-inlet waste-outlet", "cleaning-pump")
}

const merging = """
  fluid sea; main feed carries sea; main dose carries sea; main product carries sea; point a b c
  valve outlet b product; pump booster a b; valve inlet feed a; valve dosing c a; pump doser dose c
  unit 1; mode run;
  """

test "a mode with no flows has everything shut" { expect positions(sketch(merging), 0) == ("", "") }

test "flows that merge share their valves, which come after those of both" {
  plant = sketch(merging + "flow sea from feed to product; flow sea from dose to product")
  expect positions(plant, 0) == ("inlet dosing outlet", "doser booster")
}

test "flows can't use a valve in opposite directions" {
  plant = sketch(merging + "flow sea from feed to product; flow sea from dose to feed")
  expect positions(plant, 0) fails Problem {
    message: "this mode's flows run against each other between 'feed' and 'a'",
    ..,
  }
}

test "flows can't each be upstream of the other" {
  plant = sketch("""
    fluid sea; main east carries sea; main west carries sea; valve x east west; valve y west east
    unit 1; mode run; flow sea from east via x west y to east; flow sea from west via y east x to west
    """)
  expect positions(plant, 0) fails Problem {
    message: "this mode's flows run against each other between 'east' and 'west'",
    ..,
  }
}
