import ./samples { lone_filter, refusal }

// Rinsing sends flush water through the filter, and back to its tank.
fn recirculated(piping: Str) -> Text {
  lone_filter(
    "valve cleaner-inlet cleaning-tank filter; valve rinse-return filter flush-tank; {piping}"
  ) + "mode rinsing; flow flush-water from flush-tank via flush-inlet rinse-return to flush-tank; "
}

test "a rinse can't carry cleaner back to the flush tank" {
  expect refusal(recirculated("") + "change cleaning to rinsing; change rinsing to producing")
    == "this change would carry cleaner left in 'filter' by cleaning into 'flush-tank', whose "
      + "flush-water is allowed to meet seawater. Go by way of a mode that flushes it to a drain"
}

test "nor can it go by a closed drain that's pumped to a tank" {
  recovered = lone_filter("""
    valve cleaner-inlet cleaning-tank filter; drain rinse-drain carries flush-water
    main recovery-tank carries flush-water; pump recovery-pump P-930 rinse-drain recovery-tank
    valve rinse-outlet filter rinse-drain
    """)
  expect refusal(
    recovered
      + "mode rinsing; flow flush-water from flush-tank to rinse-drain; change cleaning to rinsing"
  ).contains("cleaner left in 'filter' by cleaning into 'recovery-tank'")
}

test "a closed drain may itself be sent any leftover" {
  sewered = recirculated("drain sewer carries flush-water; valve sewer-outlet filter sewer")
    .replace("via flush-inlet to waste-trench", "via flush-inlet to sewer")
  expect refusal(sewered + "change cleaning to flushing; change flushing to rinsing")
    == "not refused"
}

test "a unit that's full of seawater and brine may start producing again" {
  expect refusal("""
    fluid seawater brine permeate cleaner; incompatible cleaner with seawater brine; unit 1
    main intake carries seawater; main brine-main carries brine; main permeate-main carries permeate
    point membrane; valve feed-inlet intake membrane; valve brine-outlet membrane brine-main
    valve permeate-outlet membrane permeate-main; mode standby; mode producing
    flow seawater from intake to brine-main; flow seawater from intake to permeate-main
    change producing to standby; change standby to producing
    """)
    == "not refused"
}
