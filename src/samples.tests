// Plants for the other modules' tests.
import ./drafts
import ./plant { LinkId, Plant }
import ./reader

pub const example: Str = embed "../examples/gulf-coast.plant"

// Reads a description in brief: semicolons may part its statements, and a valve or a pump whose tag
// is left out gets one.
pub fn sketch(statements: Str) -> Plant {
  var description = ""
  for line in statements.replace(";", "\n").lines() {
    var words = line.words().map(word => copy word)
    if words is ["valve" | "pump", _, _, _] { words.insert(2, words[1] + `-{unit}`) }
    description.add(words.join(" ") + "\n")
  }

  reader.read_plant(description)
}

pub fn names(plant: Plant, ids: [LinkId]) -> Text { ids.map(id => plant.links[id].name).join(" ") }

// Returns why a description in brief is refused.
pub fn refusal(statements: Str) -> Text {
  _ = drafts.draft(sketch(statements)) catch problem { return problem.message }
  "not refused"
}
