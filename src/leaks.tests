import ./samples { double_blocked, refusal }

const acid_and_lye = """
  fluid acid lye water; double-isolate acid from lye; drain sump air-gap
  main acid-main carries acid; main lye-main carries lye; main water-main carries water;
  """

fn leak(valve: Str, mode: Str, acid: Str, lye: Str) -> Text {
  "a leak in '{valve}', while its unit is in or entering {mode}, would join acid {acid} to lye {lye}"
}

test "one closed valve between two mains isn't enough, but two are" {
  idle = acid_and_lye + "unit {each("1", "1 2")}; mode idle; "
  expect refusal(idle + "valve tie {each("acid-main lye-main", "lye-main acid-main")}")
    == leak("tie", "idle", "in 'acid-main'", "in 'lye-main'")
  expect refusal(idle + "point a; valve x acid-main a; valve y a lye-main") == "not refused"

  // Only one valve leaks, even where two units could each lend one.
  expect refusal(idle + "valve x acid-main water-main; valve y water-main lye-main")
    == "not refused"
}

test "a locked-open valve isn't one of the two that double isolation needs" {
  expect refusal(
    acid_and_lye
      + "unit 1; mode idle; point a; valve x acid-main a; valve y a lye-main; locked-open x"
  ) == leak("y", "idle", "in 'acid-main'", "in 'lye-main'")
}

test "a leak into an air gap joins nothing" {
  expect refusal(acid_and_lye + "unit 1 2; mode idle; valve x acid-main sump; pipe lye-main sump")
    == "not refused"
}

test "double-isolated fluids are incompatible, and that reason comes first" {
  expect refusal(
    acid_and_lye
      + "unit 1; valve tie acid-main lye-main; mode idle; "
      + "mode run; flow acid from acid-main to lye-main"
  ).starts_with("an open path would join")
}

test "the first fluid is isolated from each of the others, but they aren't from each other" {
  plant = acid_and_lye.replace("from lye", "from lye water") + "unit 1; mode idle; "
  expect refusal(plant + "valve tie acid-main water-main").starts_with("a leak in 'tie'")
  expect refusal(plant + "incompatible lye with water; valve tie lye-main water-main")
    == "not refused"
}

test "a leak can reach the other fluid through another unit, unless they take turns" {
  plant = acid_and_lye + """
    drain sewer carries water; point a; valve lye-out lye-main sewer
    valve acid-in acid-main a; valve vent a sump; valve spare a sewer
    mode souring; flow acid from acid-main to sump; mode sweetening; flow lye from lye-main to sewer;
    """
  expect refusal(plant + "unit 1 2") == leak("spare", "souring", "in 'acid-main'", "in 'lye-main'")
  expect refusal(plant + each("unit 1", "unit 1 2; one-at-a-time souring sweetening"))
    == "not refused"
}

// Acid is left in `a`, or lye in `b`. Rinsing `a` fills `between`, which is one valve from `b`.
const two_spools = acid_and_lye + """
  point a between b; valve acid-in acid-main a; valve lye-in lye-main b; valve a-out a sump
  valve b-out b sump; valve near a between; valve far between b; valve vent between sump
  valve water-in water-main a; unit 1 2
  mode acid; flow acid from acid-main to sump; mode lye; flow lye from lye-main to sump
  mode rinse; flow water from water-main via vent to sump
  change acid to rinse; change lye to rinse;
  """

test "two leftovers in one unit only count if one run of changes leaves both" {
  joined = leak("far", "rinse", "left in 'a' by acid", "left in 'b' by lye")
  expect refusal(two_spools + "one-at-a-time rinse") == "not refused"
  expect refusal(two_spools + "one-at-a-time rinse; change lye to acid") == joined

  // Two units that rinse at once can bring one each.
  expect refusal(two_spools) == joined
}

test "leftovers that are shut in two different units aren't one valve apart" {
  plant = acid_and_lye + """
    point left right; unit 1 2; valve left-out left sump; valve right-out right sump
    valve acid-in acid-main left; valve lye-in lye-main right; valve tie left right
    mode acid; flow acid from acid-main to sump; mode lye; flow lye from lye-main to sump
    mode idle; change acid to idle; change lye to idle;
    """
  expect refusal(plant) == "not refused"
  expect refusal(plant + "change idle to lye")
    == leak("tie", "lye", "left in 'left' by acid", "in 'lye-main'")
}

test "the second example is accepted, but not without the cleaner's bleed" {
  expect refusal(double_blocked) == "not refused"
  expect refusal(double_blocked.replace("bleed cleaner-bleed", "# cleaner-bleed"))
    == "a leak in 'cleaner-inner', while its unit is in or entering producing, would join "
      + "cleaner left in 'cleaner-spool' by cleaning to seawater in 'intake'"
}
