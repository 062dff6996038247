import ./samples { example, refusal }

test "two units can't flush from one main, if one holds cleaner and the other seawater" {
  expect refusal(example.replace("one-at-a-time flushing", ""))
    == "units that are in flushing at the same time could join seawater left in 'filter-top' by producing "
      + "to cleaner left in 'filter-top' by cleaning, through the mains. "
      + "Separate their mains, or have units take turns by one-at-a-time"
}

// Acid and lye each go to the same closed sewer.
const one_sewer = """
  fluid acid lye waste; incompatible acid with lye; drain sewer carries waste
  main acid-main carries acid; main lye-main carries lye
  valve acid-out acid-main sewer; valve lye-out lye-main sewer
  mode souring; flow acid from acid-main to sewer; mode sweetening; flow lye from lye-main to sewer;
  """

test "two units can't join incompatible mains between them" {
  expect refusal(one_sewer + "unit 1") == "not refused"
  expect refusal(one_sewer + "unit 1 2").starts_with(
    "units that are in souring and sweetening at the same time could join acid in 'acid-main' to lye in 'lye-main'"
  )
}

test "an air gap keeps units apart" {
  expect refusal(one_sewer.replace("carries waste", "air-gap") + "unit 1 2") == "not refused"
}

test "modes only take turns with those that are listed with them" {
  expect refusal(one_sewer + "unit 1 2; one-at-a-time souring sweetening") == "not refused"
  expect refusal(one_sewer + "unit 1 2; one-at-a-time souring; one-at-a-time sweetening")
    .starts_with("units that are in souring and sweetening")
}

test "leftovers in two units can meet if their modes take turns in different groups" {
  two_flushes = example
      .replace("change cleaning to flushing", "")
      .replace("one-at-a-time flushing", "")
    + "mode rinsing; flow flush-water from flush-tank to waste-trench; change cleaning to rinsing; "
  expect refusal(two_flushes + "one-at-a-time flushing rinsing") == "not refused"
  expect refusal(two_flushes + "one-at-a-time flushing; one-at-a-time rinsing")
    .starts_with("units that are in flushing and rinsing at the same time could join seawater left")
}

test "a leftover can't reach a main by way of another unit" {
  // Flushing with filtrate is only a danger because producing joins that main to the intake.
  backwashed = example
    .replace("cleaner with seawater filtrate", "cleaner with seawater")
    .replace("valve flush-inlet", "# valve flush-inlet")
    .replace("flow flush-water from flush-tank", "flow filtrate from filtrate-main")
  expect refusal(backwashed).starts_with(
    "units that are in producing and flushing at the same time could join seawater in 'intake' to cleaner left in"
  )
}

test "of two equally short paths through other units, the piping decides which a reason names" {
  (pipes, side) =
    each(("pipe north n; pipe south s", "north"), ("pipe n north; pipe s south", "south"))
  var plant = """
    fluid acid lye waste; incompatible acid with lye; unit 1 2; main acid-main carries acid
    main lye-main carries lye; drain north carries waste; drain south carries waste; point s n; {pipes};
    """
  for fluid in ["acid", "lye"] {
    for sewer in ["north", "south"] {
      plant.add("valve {fluid}-to-{sewer} {fluid}-main {sewer}; mode {fluid}-{sewer}; ")
      plant.add("flow {fluid} from {fluid}-main to {sewer}; ")
    }
  }

  expect refusal(plant).starts_with("units that are in acid-{side} and lye-{side} at the same time")
}
