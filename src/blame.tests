import ./drafts
import ./samples { sketch }

// Whatever runs through the filter gets into the gauge, and no mode flushes it out.
const gauged = """
  fluid seawater cleaner; incompatible cleaner with seawater; unit 1; point filter gauge
  main intake carries seawater; main well carries seawater; main cip carries cleaner
  drain trench air-gap; valve feed intake filter; valve draw well filter; valve dose cip filter
  valve waste filter trench; valve root filter gauge; locked-open root; mode idle; mode parked
  mode producing; flow seawater from intake to trench; mode cleaning; flow cleaner from cip to trench
  mode drawing; flow seawater from well to trench;
  """

// Returns which of these changes is blamed, and the reason.
fn blamed(statements: Str, changes: Str) -> (Text, Text) {
  plant = sketch("{statements} change {changes.replace(",", "; change")}")
  _ = drafts.draft(plant) catch problem {
    change = plant.changes.first_where(change => change.line == problem.line)
      else panic("{problem.message}")
    return ("{plant.modes[change.from].name} to {plant.modes[change.to].name}", problem.message)
  }

  panic("the plant is refused")
}

test "a change that opens a main to fluids that are joined already isn't blamed" {
  harmless = each("producing to drawing", "idle to producing, producing to idle")
  expect blamed(gauged, "{harmless}, cleaning to producing").0 == "cleaning to producing"
}

test "but it is if another run of changes leaves them apart for it" {
  changes = "idle to producing, producing to idle, cleaning to producing, cleaning to parked, parked to idle"
  expect blamed(gauged, changes).0 == "idle to producing"
}

test "a change that finds two fluids joined is still blamed for joining two others" {
  spools = gauged + """
    fluid acid lye; incompatible acid with lye; point spool; main acid-main carries acid
    main lye-main carries lye; valve acid-in acid-main spool; valve lye-in lye-main spool
    valve out spool trench; flow acid from acid-main to trench
    mode sweetening; flow lye from lye-main to trench; flow seawater from well to trench;
    """
  (change, reason) = blamed(spools, "drawing to sweetening, cleaning to drawing")
  expect change == "drawing to sweetening"
  expect reason.starts_with("this change would join lye in 'lye-main' to acid left in 'spool'")
}
