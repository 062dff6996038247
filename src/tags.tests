import ./reader { read_plant }

const gallery = """
  fluid sea
  main tank carries sea
  main feed carries sea
  point top
  valve inlet XV-\{unit}1 feed top
  pump feed-pump P-9 tank feed
  unit 1 11
  mode idle

  """

fn tags_by_unit(lines: Str) -> List<Text> {
  plant = read_plant(gallery + lines)
  plant.units.map(unit => [0, 1].map(index => tag_in(plant, unit, LinkId(index))).join(" "))
}

test "each unit has its own tags, apart from a shared pump's" {
  expect tags_by_unit("") == ["XV-11 P-9", "XV-111 P-9"]
}

test "one unit's valve can have a tag that breaks the pattern" {
  expect tags_by_unit("tag inlet HV-7 in 11") == ["XV-11 P-9", "HV-7 P-9"]
}

test "a tag can't be on two things, even in different units or different cases" {
  expect tags_by_unit(`valve vent xv-{unit}11 feed top`) fails Problem {
    message: "the tag XV-111 is on both 'vent' in unit 1 and 'inlet' in unit 11",
    ..,
  }

  expect tags_by_unit("tag inlet P-9 in 11") fails Problem {
    message: "the tag P-9 is on both 'feed-pump' and 'inlet' in unit 11",
    ..,
  }
}

test "a pasted tag can't pass for a new one by a character that doesn't show" {
  expect tags_by_unit("tag inlet XV-11\u{a0} in 11") fails Problem {
    message: "the tag XV-11 is on both 'inlet' in unit 1 and 'inlet' in unit 11",
    ..,
  }

  expect tags_by_unit("tag inlet XV-11\u{200b} in 11") fails Problem {
    message: "this line has an invisible character, U+200B",
    ..,
  }
}

// A reader can't tell any of these from nothing at all, at the end of a word.
const blanks = "\u{a0}\u{ad}\u{34f}\u{2002}\u{2009}\u{200b}\u{200d}\u{200e}\u{202f}\u{2060}\u{3000}\u{fe0f}\u{feff}"

test "tags are refused if they read the same, however they were typed" {
  taken = "valve vent V\{unit} feed top\ntag vent V\u{c1}L-1 in 1\n"
  spelling = each("V\u{c1}L", "v\u{e1}l", "VA\u{301}L", "va\u{301}l")
  expect tags_by_unit("{taken}tag inlet {spelling}-2 in 11")[1] == "{spelling}-2 P-9"

  blank = each(blanks.char_list())
  typed = each("{spelling}-1", "{blank}{spelling}-1", "{spelling}-1{blank}")
  expect tags_by_unit("{taken}tag inlet {typed} in 11") fails Problem { .. }
}
