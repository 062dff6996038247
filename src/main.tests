// These tests run the real main on a simulated machine.
import server/scenarios { CommandResult, run_command }

// Runs a test's commands on a machine that has this description in plant.txt.
fn with_plant(description: Str, scene: fn()) {
  scenarios.run(main, autostart: false, files: [("plant.txt", description)], scene)
}

test "a mistake is reported with its file and line" with scenarios {
  with_plant("fluid sea\nmain feed carries see\n", () => {
    expect run_command("plant.txt") == CommandResult {
      exit_code: 1,
      stderr: "plant.txt:2: no fluid named 'see' is declared above\n",
    }
  })
}

test "a wrong command line or an unreadable file exits with 2" with scenarios {
  with_plant("", () => {
    expect run_command("").exit_code == 2
    expect run_command("x")
      == CommandResult { exit_code: 2, stderr: "lineup: \"x\": no such file or folder\n" }
  })
}
