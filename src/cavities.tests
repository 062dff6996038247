import ./samples { refusal, sketch }

// The cavity is `spool` and `tee`, and the bleed line is the 13th.
const piping = """
  fluid sea; main feed carries sea; drain sump air-gap; drain sewer carries sea
  point spool tee filter spare; valve outer feed spool; valve inner spool filter
  valve vent sump tee; valve outlet filter sump; pump booster filter spare; unit 1; mode idle;
  """

const bled = piping + "bleed vent between outer inner; pipe spool tee; "

test "a cavity takes in what plain pipe joins to it, wherever that's declared" {
  expect refusal(bled + each("", "pipe tee spool", "point leg; pipe leg tee")) == "not refused"
}

test "a bleed line names three different valves" {
  wrong = each("booster", "filter", "typo")
  expect refusal(piping + "bleed vent between {each("outer {wrong}", "{wrong} outer")}")
    == "the bleed 'vent' takes three valves, but no valve named '{wrong}' is declared above"
  expect refusal(piping + "bleed {wrong} between outer inner")
    == "the bleed '{wrong}' takes three valves, but no valve named '{wrong}' is declared above"
  expect refusal(piping + "bleed vent between {each("outer outer", "vent inner", "outer vent")}")
    == "the bleed 'vent' and its blocks have to be three different valves"
  expect refusal(piping + "bleed vent between outer") == "expected: bleed BLEED between BLOCK BLOCK"
}

test "a bleed runs between an air gap and one of the unit's points" {
  ends = each("spool sewer", "feed spool", "spool filter", "feed sump", "sump pit")
  expect refusal(piping + "drain pit air-gap; valve tap {ends}; bleed tap between outer inner")
    == "the bleed 'tap' has to run between an air gap and one of the unit's points"
}

test "each block has exactly one end in the cavity" {
  expect refusal(bled.replace("outer inner", "outer outlet"))
    == "the cavity of 'vent' must have exactly one end of 'outlet' in it"
  expect refusal(bled + "pipe tee filter")
    == "the cavity of 'vent' must have exactly one end of 'inner' in it"
}

test "nothing else touches a cavity" {
  touches = "the cavity of 'vent' may only touch its blocks and its own pipes, but touches"
  ends = each("tee sump", "feed spool", "spool tee", "spare tee")
  expect refusal(bled + "{each("valve", "pump")} extra {ends}") == "{touches} 'extra'"
  for end in ["feed", "sump", "sewer"] {
    expect refusal(bled + "pipe tee {end}") == "{touches} the pipe from 'tee' to '{end}'"
  }

  expect check_cavities(sketch(bled + "valve extra {ends}")) fails Problem { line: 13, .. }
}

test "a cavity has one bleed line, but a block may serve two cavities" {
  expect refusal(bled + "bleed vent between inner outer")
    == "the cavity of 'vent' already has a bleed, on line 13"
  expect refusal(
    bled.replace("inner spool filter", "inner spool next").replace("point", "point next")
      + "valve last next filter; valve tap next sump; bleed tap between inner last"
  ) == "not refused"
}
