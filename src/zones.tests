import ./reader { read_plant }

// The valve is link 0.
const piping = """
  fluid sea
  main feed carries sea
  drain sump air-gap
  point a b c d
  valve inlet V\{unit} feed a
  pump booster P\{unit} b a
  pipe b c
  pipe c sump
  pipe sump d
  unit 1
  mode idle
  """

// The names of the points that are joined to `a`.
fn joined_to_a(open: [LinkId]) -> List<Text> {
  plant = read_plant(piping)
  zones = zones_of(plant, open)
  var names = List<Text>()
  for id: PointId, point in plant.points {
    if zones[id] == zones[PointId(2)] { names.push(point.name) }
  }

  names
}

test "pipes, pumps and open valves join points, and closed valves and air gaps don't" {
  expect joined_to_a([]) == ["a", "b", "c"]
  expect joined_to_a([LinkId(0)]) == ["feed", "a", "b", "c"]
}

test "a section's outlets are those that no valve shuts off" {
  plant = read_plant(piping)
  sections = sections_of(plant)
  outlets = outlets_of(plant, sections)
  expect outlets[sections[PointId(0)]] == [PointId(0)]
  expect outlets[sections[PointId(2)]] == [PointId(1)]
}
