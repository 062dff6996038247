import ./reader { read_plant }

const gallery = """
  fluid sea
  main tank carries sea
  main feed carries sea
  point top
  valve inlet XV-\{unit}1 feed top
  pump feed-pump P-9 tank feed
  unit 1 11
  mode idle

  """

fn tags_by_unit(lines: Str) -> List<Text> {
  plant = read_plant(gallery + lines)
  plant.units.map(unit => [0, 1].map(index => tag_in(plant, unit, LinkId(index))).join(" "))
}

test "each unit has its own tags, apart from a shared pump's" {
  expect tags_by_unit("") == ["XV-11 P-9", "XV-111 P-9"]
}

test "one unit's valve can have a tag that breaks the pattern" {
  expect tags_by_unit("tag inlet HV-7 in 11") == ["XV-11 P-9", "HV-7 P-9"]
}

test "a tag can't be on two things, even in different units or different cases" {
  expect tags_by_unit(`valve vent xv-{unit}11 feed top`) fails Problem {
    message: "the tag XV-111 is on both 'vent' in unit 1 and 'inlet' in unit 11",
    ..,
  }

  expect tags_by_unit("tag inlet P-9 in 11") fails Problem {
    message: "the tag P-9 is on both 'feed-pump' and 'inlet' in unit 11",
    ..,
  }
}

test "a pasted tag can't pass for a new one by a character that doesn't show" {
  expect tags_by_unit("tag inlet XV-11\u{a0} in 11") fails Problem {
    message: "the tag XV-11 is on both 'inlet' in unit 1 and 'inlet' in unit 11",
    ..,
  }

  expect tags_by_unit("tag inlet XV-11\u{200b} in 11") fails Problem {
    message: "this line has an invisible character, U+200B",
    ..,
  }
}
