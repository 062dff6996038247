// These tests run the real main on a simulated machine.
import server/scenarios { CommandResult, run_command }
import ./samples { example }

// Runs a test's commands on a machine that has this description in plant.txt.
fn with_plant(description: Str, scene: fn()) {
  scenarios.run(main, autostart: false, files: [("plant.txt", description)], scene)
}

test "a mistake is reported with its file and line" with scenarios {
  with_plant("fluid sea\nmain feed carries see\n", () => {
    expect run_command("plant.txt") == CommandResult {
      exit_code: 1,
      stderr: "plant.txt:2: no fluid named 'see' is declared above\n",
    }
  })
}

test "a wrong command line or an unreadable file exits with 2" with scenarios {
  with_plant("", () => {
    expect run_command("").exit_code == 2
    expect run_command("x")
      == CommandResult { exit_code: 2, stderr: "lineup: \"x\": no such file or folder\n" }
  })
}

// The title of each sheet, which is its third line.
fn titles(output: Str) -> List<Text> {
  output.split_text("\u{c}\n").map(sheet => copy sheet.lines()[2])
}

test "every unit gets its sheets, each on its own page" with scenarios {
  with_plant(example, () => {
    printed = run_command("plant.txt")
    expect printed.exit_code == 0 and printed.stderr == ""
    expect titles(printed.stdout) == ["1", "2", "3", "4"].flat_map(unit => titles_of(unit))
  })
}

fn titles_of(unit: Str) -> List<Text> {
  [
    "lineup for producing",
    "lineup for flushing",
    "lineup for cleaning",
    "change from producing to flushing",
    "change from flushing to producing",
    "change from flushing to cleaning",
    "change from cleaning to flushing",
  ].map(title => "Unit {unit}: {title}")
}

test "one unsafe change means no sheets at all" with scenarios {
  with_plant(example + "change cleaning to producing", () => {
    refused = run_command("plant.txt")
    expect refused.exit_code == 1 and refused.stdout == ""
    expect refused.stderr.starts_with(
      "plant.txt:{example.lines().size + 1}: this change would join"
    )
  })
}
