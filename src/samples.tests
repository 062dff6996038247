// Plants for the other modules' tests.
import ./drafts
import ./plant { LinkId, Plant }
import ./reader

pub const example: Str = embed "../examples/gulf-coast.plant"
pub const double_blocked: Str = embed "../examples/double-block.plant"

// Reads a description in brief: semicolons may part its statements, and a valve or a pump whose tag
// is left out gets one.
pub fn sketch(statements: Str) -> Plant {
  var description = ""
  for line in statements.replace(";", "\n").lines() {
    var words = line.words().map(word => copy word)
    if words is ["valve" | "pump", _, _, _] { words.insert(2, words[1] + `-{unit}`) }
    description.add(words.join(" ") + "\n")
  }

  reader.read_plant(description)
}

pub fn names(plant: Plant, ids: [LinkId]) -> Text { ids.map(id => plant.links[id].name).join(" ") }

// Returns why a description in brief is refused.
pub fn refusal(statements: Str) -> Text {
  _ = drafts.draft(sketch(statements)) catch problem { return problem.message }
  "not refused"
}

// One filter that's plumbed straight to its mains. `piping` has to let the cleaner in.
pub fn lone_filter(piping: Str) -> Text {
  """
    fluid seawater filtrate flush-water cleaner; incompatible cleaner with seawater filtrate
    main intake carries seawater; main filtrate-main carries filtrate
    main flush-tank carries flush-water; main cleaning-tank carries cleaner
    drain waste-trench air-gap; point filter; unit 1
    valve feed-inlet intake filter; valve filtrate-outlet filter filtrate-main
    valve flush-inlet flush-tank filter; valve waste-outlet filter waste-trench
    {piping}
    mode producing; flow seawater from intake to filtrate-main
    mode cleaning; flow cleaner from cleaning-tank to waste-trench
    mode flushing; flow flush-water from flush-tank via flush-inlet to waste-trench;
    """
}
