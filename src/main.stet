// The command. This is the only module that reads or writes anything.
import cli
import io
import ./drafts
import ./plant { Problem }
import ./reader
import ./sheets

const exit_refused: u8 = 1
const exit_unreadable: u8 = 2
const exit_unwritten: u8 = 3

// Writes draft valve checklists from a plant's piping description.
data Options {
  description: cli.File,  // the plant's description
}

Options is cli.Cli { description as "PLANT" }

fn report_problem(file: cli.File, problem: Problem) {
  place = if problem.line is some(line) { "{file.path()}:{line}" } else { "{file.path()}" }
  io.print_error("{place}: {problem.message}")
}

fn main() -> u8 {
  options = cli.read<Options>("lineup") catch e { return cli.report(e) }
  description = io.read_text(options.description.path()) catch e {
    return io.report(exit_unreadable, "lineup: {e}")
  }

  draft = drafts.draft(reader.read_plant(description)) catch problem {
    report_problem(options.description, problem)
    return exit_refused
  }

  io.with_stdout(add => sheets.write_sheets(draft, draft.plant.units, add)) catch e {
    return io.report(exit_unwritten, "lineup: the sheets weren't all written: {e}")
  }

  0
}
