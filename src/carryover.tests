import ./samples { lone_filter, refusal }

// Rinsing sends flush water through the filter, and back to its tank.
fn recirculated(piping: Str) -> Text {
  lone_filter(
    "valve cleaner-inlet cleaning-tank filter; valve rinse-return filter flush-tank; {piping}"
  ) + "mode rinsing; flow flush-water from flush-tank via flush-inlet rinse-return to flush-tank; "
}

test "a rinse can't carry cleaner back to the flush tank" {
  expect refusal(recirculated("") + "change cleaning to rinsing; change rinsing to producing")
    == "this change would carry cleaner left in 'filter' by cleaning into 'flush-tank', whose "
      + "flush-water is allowed to meet seawater. Go by way of a mode that flushes it to a drain"
}

test "a rinse can't carry cleaner to a closed drain that's pumped to a tank" {
  recovered = lone_filter("""
    valve cleaner-inlet cleaning-tank filter; drain rinse-drain carries flush-water
    main recovery-tank carries flush-water; pump recovery-pump P-930 rinse-drain recovery-tank
    valve rinse-outlet filter rinse-drain
    """)
  expect refusal(
    recovered
      + "mode rinsing; flow flush-water from flush-tank to rinse-drain; change cleaning to rinsing"
  ).contains("cleaner left in 'filter' by cleaning into 'recovery-tank'")
}

test "a rinse can't carry cleaner to a closed drain whose valve to a tank is locked open" {
  drained = lone_filter("""
    valve cleaner-inlet cleaning-tank filter; drain rinse-drain carries flush-water
    valve rinse-outlet filter rinse-drain; valve recovery rinse-drain flush-tank
    """)
    + "flow flush-water from flush-tank via rinse-outlet to rinse-drain; change cleaning to flushing; "
  expect refusal(drained) == "not refused"
  expect refusal(drained + "locked-open recovery").contains(into_tank)
}

test "a closed drain may itself be sent any leftover" {
  sewered = recirculated("drain sewer carries flush-water; valve sewer-outlet filter sewer")
    .replace("via flush-inlet to waste-trench", "via flush-inlet to sewer")
  expect refusal(sewered + "change cleaning to flushing; change flushing to rinsing")
    == "not refused"
}

test "a unit that's full of seawater and brine may start producing again" {
  expect refusal("""
    fluid seawater brine permeate cleaner; incompatible cleaner with seawater brine; unit 1
    main intake carries seawater; main brine-main carries brine; main permeate-main carries permeate
    point membrane; valve feed-inlet intake membrane; valve brine-outlet membrane brine-main
    valve permeate-outlet membrane permeate-main; mode standby; mode producing
    flow seawater from intake to brine-main; flow seawater from intake to permeate-main
    change producing to standby; change standby to producing
    """)
    == "not refused"
}

const into_tank = "cleaner left in 'filter' by cleaning into 'flush-tank'"

test "a leftover is still carried after a mode that doesn't flush it" {
  plant = recirculated("") + "mode idle; change idle to rinsing; change flushing to idle; "
  expect refusal(plant + "change cleaning to flushing") == "not refused"
  expect refusal(plant + "change cleaning to idle").contains(into_tank)
}

const split_off = "flow flush-water from flush-tank via flush-inlet to cleaning-tank; "

test "a supplied leftover is only excused if it's supplied again, whatever came between" {
  plant = recirculated("")
    + split_off
    + each(
      "change cleaning to rinsing",
      "mode idle; change cleaning to idle; change idle to rinsing",
    )
  expect refusal(plant).contains(into_tank)

  dosed = "flow cleaner from cleaning-tank via rinse-return to flush-tank; "
  expect refusal(recirculated("") + dosed + "change cleaning to rinsing") == "not refused"
}

test "a leftover is supplied by any main on the route, and even behind a pump" {
  spur = recirculated("point spur; pump p spur filter; valve fill flush-tank cleaning-tank")
    .replace("cleaner from cleaning-tank", "flush-water from flush-tank via fill cleaning-tank")
  expect refusal(spur + split_off + "change cleaning to flushing; change flushing to rinsing")
    .contains("cleaner left in 'spur' by cleaning into 'flush-tank'")
}

test "a rinse picks up what stands behind a stopped pump, but not behind a closed valve" {
  dosed = recirculated("pump dosing-pump dosing-line filter")
    .replace("point filter", "point filter dosing-line")
    .replace("cleaning-tank filter", "cleaning-tank dosing-line")
  flushed_first = "change cleaning to flushing; change flushing to rinsing"
  expect refusal(dosed + flushed_first)
    .contains("cleaner left in 'dosing-line' by cleaning into 'flush-tank'")
  expect refusal(dosed.replace("pump dosing-pump", "valve dosing-valve") + flushed_first)
    == "not refused"
}

test "a leftover isn't carried into a main that the flow has already passed" {
  boosted = lone_filter("""
    valve cleaner-inlet cleaning-tank filter; main well carries flush-water; point strainer
    valve well-inlet well strainer; valve tank-inlet strainer flush-tank
    """)
    + "mode rinsing; flow flush-water from well via flush-tank to waste-trench; "
  expect refusal(boosted + "change cleaning to rinsing") == "not refused"
}

test "a flow picks up what another flow's open valve joins to it" {
  branched = lone_filter("""
    point spool; valve cleaner-inlet cleaning-tank spool; valve spool-drain spool waste-trench
    valve crossover filter spool; valve rinse-return filter flush-tank
    """)
    + "mode rinsing; flow flush-water from flush-tank via flush-inlet rinse-return to flush-tank; "
  expect refusal(branched + "change cleaning to rinsing") == "not refused"
  expect refusal(
    branched
      + "flow flush-water from flush-tank via flush-inlet crossover to waste-trench; "
      + "change cleaning to rinsing"
  ).contains("cleaner left in 'spool' by cleaning into 'flush-tank'")
}

test "a main may take a leftover if it's kept from everything that the leftover is" {
  rinsed = recirculated("") + "change cleaning to rinsing; incompatible flush-water with seawater"
  expect refusal(rinsed).contains("whose flush-water is allowed to meet filtrate.")
  expect refusal(rinsed + " filtrate") == "not refused"
}

test "joining incompatible fluids is the reason that comes first" {
  expect refusal(recirculated("") + "change cleaning to rinsing; change cleaning to producing")
    .starts_with("this change would join ")
}
