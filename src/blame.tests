import ./drafts
import ./samples { sketch }

// Whatever runs through the filter gets into the gauge, and no mode flushes it out.
const gauged = """
  fluid seawater cleaner; incompatible cleaner with seawater; unit 1; point filter gauge
  main intake carries seawater; main well carries seawater; main cip carries cleaner
  drain trench air-gap; valve feed intake filter; valve draw well filter; valve dose cip filter
  valve waste filter trench; valve root filter gauge; locked-open root; mode idle; mode parked
  mode producing; flow seawater from intake to trench; mode cleaning; flow cleaner from cip to trench
  mode drawing; flow seawater from well to trench;
  """

// Returns which of these changes is blamed, and the reason.
fn blamed(statements: Str, changes: Str) -> (Text, Text) {
  plant = sketch("{statements} change {changes.replace(",", "; change")}")
  _ = drafts.draft(plant) catch problem {
    change = plant.changes.first_where(change => change.line == problem.line)
      else panic("{problem.message}")
    return ("{plant.modes[change.from].name} to {plant.modes[change.to].name}", problem.message)
  }

  panic("the plant is refused")
}

test "a change that opens a main to fluids that are joined already isn't blamed" {
  harmless = each("producing to drawing", "idle to producing, producing to idle")
  expect blamed(gauged, "{harmless}, cleaning to producing").0 == "cleaning to producing"
}

test "a change that can find two fluids joined is blamed, if another run leaves them apart for it" {
  changes = "idle to producing, producing to idle, cleaning to producing, cleaning to parked, parked to idle"
  expect blamed(gauged, changes).0 == "idle to producing"
}

test "a change that finds two fluids joined is still blamed for joining two others" {
  spools = gauged + """
    fluid acid lye; incompatible acid with lye; point spool; main acid-main carries acid
    main lye-main carries lye; valve acid-in acid-main spool; valve lye-in lye-main spool
    valve out spool trench; flow acid from acid-main to trench
    mode sweetening; flow lye from lye-main to trench; flow seawater from well to trench;
    """
  (change, reason) = blamed(spools, "drawing to sweetening, cleaning to drawing")
  expect change == "drawing to sweetening"
  expect reason.starts_with("this change would join lye in 'lye-main' to acid left in 'spool'")
}

test "the reason names what the change joins, and not what another may have joined before" {
  spools = gauged + """
    point a b; main tap carries water; valve a-in intake a; valve b-in cip b; valve tap-in tap a
    valve cross a b; valve a-out a trench; valve b-out b trench
    mode fill-a; flow seawater from intake via a to trench
    mode fill-b; flow cleaner from cip via b to trench; mode rinsing; flow water from tap via b to trench;
    """
  plant = "fluid water; "
    + spools.replace("intake to", "intake via filter to").replace("cip to", "cip via filter to")
  (change, reason) = blamed(
    plant,
    "idle to rinsing, cleaning to producing, producing to idle, fill-a to fill-b, fill-b to idle",
  )
  expect change == "idle to rinsing"
  expect reason.contains("seawater left in 'a' by fill-a to cleaner left in 'b' by fill-b")
}

test "a reason names the first mode that may have left a fluid, and not the nearest" {
  changes = "idle to cleaning, drawing to idle, producing to parked, parked to idle"
  expect blamed(gauged, changes).1.contains("to seawater left in 'filter' by producing")
}

test "a harmless change is passed over without trying every set of full spools" {
  var spools = """
    fluid acid lye water; incompatible acid with lye; drain sump air-gap; unit 1; mode idle
    main acid-main carries acid; main lye-main carries lye; main s0 carries water;
    """
  for n in 1..=30 {
    fluid = if n % 2 == 0 { "acid" } else { "lye" }
    spools.add("""
      point s{n} leg{n}; pump p{n} leg{n} s{n}; valve cross{n} s{n - 1} s{n}
      valve in{n} {fluid}-main s{n}; valve out{n} s{n} sump
      mode fill{n}; flow {fluid} from {fluid}-main via in{n} to sump
      change idle to fill{n}; change fill{n} to idle;
      """)
  }

  for mode in ["rinse", "again"] {
    spools.add("mode {mode}; flow water from s0 via out30 to sump; ")
  }

  expect blamed(spools, "rinse to again, idle to rinse").0 == "idle to rinse"
}
