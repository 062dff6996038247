import ./samples { sketch }

// `e` is only joined to the others by way of the main.
const piping = """
  fluid sea; main feed carries sea; point a b c d e; unit 1; mode idle
  pipe b a; pump booster c b; valve root d c; locked-open root; pipe a feed; pipe feed e
  """

// The name of the point that stands for each of the unit's own.
fn firsts(plant: Plant, joined: Zones) -> Text {
  joined.items[1..].map(first => plant.points[first].name).join(" ")
}

test "a pocket ends at a pump, a valve or a main, and is known by its first point" {
  plant = sketch(piping)
  expect firsts(plant, pockets_of(plant)) == "a a c d e"
}

test "a stretch goes on through pumps and locked-open valves, but not through a main" {
  plant = sketch(piping)
  expect firsts(plant, stretches_of(plant)) == "a a a a e"
}
