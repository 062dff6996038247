import ./samples { example, lone_filter, refusal }

test "a unit can't go straight from cleaning to producing, or back" {
  expect refusal(example + "change cleaning to producing")
    == "this change would join seawater in 'intake' to cleaner left in 'filter-top' by cleaning, "
      + "through 'feed-suction', 'feed-inlet'. Go by way of a mode that flushes it out"
  expect refusal(example + "change producing to cleaning").starts_with(
    "this change would join cleaner in 'cleaning-tank' to seawater left in 'filter-top'"
  )
}

test "a unit holds what its flow turns into, as well as what it began as" {
  only_filtrate = example.replace("cleaner with seawater filtrate", "cleaner with filtrate")
  expect refusal(only_filtrate + "change producing to cleaning").starts_with(
    "this change would join cleaner in 'cleaning-tank' to filtrate left in 'filter-top'"
  )
}

test "standing idle doesn't flush a unit" {
  idle = example + "mode idle; mode parked; change cleaning to idle; change idle to parked; "
  expect refusal(idle + "change parked to producing")
    .contains("cleaner left in 'filter-top' by cleaning")
}

test "a unit that holds one fluid or another doesn't hold both" {
  expect refusal(
    example + """
      mode idle; change cleaning to idle; change producing to idle; change idle to flushing
      """
  ) == "not refused"
}

// The cleaner comes in by a dead leg, which `link` joins to the filter.
fn dosed_through(link: Str) -> Text {
  lone_filter("point dosing-line; valve cleaner-inlet cleaning-tank dosing-line; {link}")
    + "change cleaning to flushing; change flushing to producing"
}

test "a flush clears a dead leg of plain pipe, but not one behind a pump" {
  expect refusal(dosed_through("pipe dosing-line filter")) == "not refused"
  expect refusal(dosed_through("pump dosing-pump dosing-line filter"))
    == "this change would join seawater in 'intake' to cleaner left in 'dosing-line' by cleaning, "
      + "through 'feed-inlet'. Go by way of a mode that flushes it out"
}

test "what's behind a stopped pump gains the fluid that flows past it" {
  spur = lone_filter("valve cleaner-inlet cleaning-tank filter; point spur; pump p spur filter")
  expect refusal(spur + "change cleaning to flushing; change flushing to producing")
    .contains("cleaner left in 'spur' by cleaning")
}

test "a flush that goes through a pump clears what's behind it" {
  flushable =
    dosed_through("pump dosing-pump dosing-line filter; valve hose flush-tank dosing-line")
  expect refusal(flushable.replace("via flush-inlet", "via hose")) == "not refused"
}

test "what's behind a locked-open valve gains the fluid that flows past it, and isn't flushed" {
  spur = lone_filter("valve cleaner-inlet cleaning-tank filter; point spur; valve root spur filter")
    + "change cleaning to flushing; change flushing to producing; "
  expect refusal(spur) == "not refused"
  expect refusal(spur + "locked-open root")
    == "this change would join seawater in 'intake' to cleaner left in 'spur' by cleaning, "
      + "through 'feed-inlet', 'root'. Go by way of a mode that flushes it out"
}

test "a flush that goes through a locked-open valve clears what's behind it" {
  dosed = dosed_through(
    "valve root dosing-line filter; locked-open root; valve hose flush-tank dosing-line"
  )
  expect refusal(dosed).contains("cleaner left in 'dosing-line' by cleaning")
  expect refusal(dosed.replace("via flush-inlet", "via hose")) == "not refused"
}

test "a leftover that's on both sides of a pump is named by the point that's declared first" {
  dosed = dosed_through("pump dosing-pump dosing-line filter")
  expect refusal(dosed.replace("change cleaning to flushing", "change cleaning to producing"))
    .contains("cleaner left in 'filter' by cleaning")
}

// Acid runs through `a` and lye through `b`, and water can be sent through either or both.
const two_spools = """
  fluid acid lye water; incompatible acid with lye; drain sump air-gap; point a b; unit 1
  main acid-main carries acid; main lye-main carries lye; main water-main carries water
  valve acid-in acid-main a; valve lye-in lye-main b; valve water-in water-main a
  valve cross a b; valve a-out a sump; valve b-out b sump
  mode acid; flow acid from acid-main to sump
  mode lye; flow lye from lye-main to sump
  mode rinse-a; flow water from water-main to sump
  mode rinse-both; flow water from water-main via b to sump
  change lye to rinse-both;
  """

test "two leftovers can't be joined to each other" {
  expect refusal(two_spools + "change acid to rinse-both") == "not refused"
  expect refusal(two_spools + "change acid to rinse-a; change rinse-a to lye") == "not refused"
  expect refusal(two_spools + "change acid to lye").starts_with(
    "this change would join acid left in 'a' by acid to lye left in 'b' by lye, through 'cross'"
  )
}

test "two leftovers don't meet if no one run of changes leaves both" {
  either =
    two_spools + "mode idle; change acid to idle; change lye to idle; change idle to rinse-both; "
  expect refusal(either + "change rinse-both to acid; change rinse-both to lye") == "not refused"
  for onward in ["change idle to acid", "change idle to lye"] {
    expect refusal(either + onward)
      .starts_with("this change would join acid left in 'a' by acid to lye left in 'b' by lye")
  }
}

test "two leftovers don't meet if either is flushed before they're joined" {
  expect refusal(
    two_spools + """
      main hose carries water; valve hose-in hose b; mode rinse-b; flow water from hose to sump
      mode idle; change lye to idle; change acid to rinse-b; change lye to acid
      change rinse-b to idle; change idle to rinse-both
      """
  ) == "not refused"
}

test "a closed drain's fluid isn't left in the pipes that run into it" {
  expect refusal("""
    fluid water acid lye; incompatible acid with lye; drain sewer carries acid; drain sump air-gap
    main water-main carries water; main lye-main carries lye; point a; unit 1
    valve water-in water-main a; valve lye-in lye-main a; valve to-sewer a sewer; valve out a sump
    mode rinse; flow water from water-main to sewer; mode lye; flow lye from lye-main to sump
    change rinse to lye
    """)
    == "not refused"
}

test "a pipe that's always open to a drain still holds what last ran through it" {
  expect refusal("""
    fluid acid lye waste; incompatible acid with lye; drain sewer carries waste; point a; unit 1
    main acid-main carries acid; main lye-main carries lye; pipe a sewer
    valve acid-in acid-main a; valve lye-in lye-main a; mode idle
    mode acid; flow acid from acid-main to sewer; mode lye; flow lye from lye-main to sewer
    change acid to idle; change idle to lye
    """)
    .starts_with("this change would join lye in 'lye-main' to acid left in 'a' by acid")
}

test "a leftover can't be flushed into a closed drain that it's incompatible with" {
  expect refusal(example.replace("waste-trench    air-gap", "waste-trench carries cleaner"))
    .starts_with(
      "this change would join cleaner in 'waste-trench' to seawater left in 'filter-top'"
    )
}

test "a flow doesn't flush another pipe just because both are open to one drain" {
  expect refusal("""
    fluid acid lye water; incompatible acid with lye; drain sewer carries water; point a b; unit 1
    main acid-main carries acid; main lye-main carries lye; main water-main carries water
    valve acid-in acid-main a; valve lye-in lye-main a; valve water-in water-main b
    pipe a sewer; pipe b sewer; mode acid; flow acid from acid-main to sewer
    mode rinse; flow water from water-main to sewer; mode lye; flow lye from lye-main to sewer
    change acid to rinse; change rinse to lye
    """)
    .starts_with("this change would join lye in 'lye-main' to acid left in 'a' by acid")
}

test "a flow can't carry a closed drain's fluid into a unit, to be left there" {
  expect refusal("""
    fluid water acid lye; incompatible acid with lye; unit 1; point spool
    main tank carries water; main lye-main carries lye; drain sewer carries acid; drain sump air-gap
    valve w tank sewer; valve x sewer spool; valve y lye-main spool; valve z spool sump
    mode rinsing; flow water from tank via sewer to sump; mode dosing; flow lye from lye-main to sump
    change rinsing to dosing
    """)
    == "there's no route from 'sewer' to 'sump'"
}

// Acid or lye can be sent through a cavity of two points, from either end.
const shared_cavity = """
  fluid acid lye; incompatible acid with lye; drain sump air-gap; point spool tee; unit 1
  main acid-main carries acid; main lye-main carries lye; pipe spool tee
  valve acid-in acid-main spool; valve lye-in lye-main spool; valve vent tee sump
  mode acid; flow acid from acid-main to sump; mode lye; flow lye from lye-main to sump; mode idle
  change acid to idle; change idle to lye;
  """

test "bleeding empties a cavity, but a change that leaves its bleed open doesn't" {
  bled = shared_cavity + "bleed vent between acid-in lye-in; "
  expect refusal(bled) == "not refused"
  expect refusal(each(copy shared_cavity, bled + "change acid to lye"))
    .starts_with("this change would join lye in 'lye-main' to acid left in 'spool' by acid")
}
