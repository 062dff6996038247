// The command. This is the only module that reads or writes anything.
import cli
import io
import ./drafts
import ./plant { Plant, Problem, Unit }
import ./reader
import ./sheets

const exit_refused: u8 = 1
const exit_misused: u8 = 2
const exit_unwritten: u8 = 3

// Writes draft valve checklists from a plant's piping description.
data Options {
  description: cli.File,  // the plant's description
  units: List<Text>,      // write only this unit's sheets
  out: cli.File?,         // write the sheets to this file, in place of standard output
}

Options is cli.Cli {
  description as "PLANT", units as "-u --unit NAME", out as "-o --out FILE"
}

type Misuse = no_such_unit(Text) | out_is_description

fn chosen_units(plant: Plant, names: [Text]) -> List<Unit> {
  for name in names {
    if not plant.units.any(unit => unit.name == name) { fail Misuse.no_such_unit(name) }
  }

  plant.units.filter(unit => names.is_empty() or names.has(unit.name))
}

fn run(options: Options) -> u8 {
  // A plant that's refused gets no sheets at all.
  claim if fails { io.save_or_print never called }
  claim before io.save_or_print { drafts.draft returned _ }
  claim never uses files except [files.read, io.save_or_print]
  claim never uses Stdout except [io.save_or_print]

  source = options.description.path()
  description = io.read_text(source)
  if options.out is some(out) and io.is_same_file(source, out.path()) {
    fail Misuse.out_is_description
  }

  // The whole plant is checked before anything is written, whichever units were asked for.
  draft = drafts.draft(reader.read_plant(description))
  units = chosen_units(draft.plant, options.units)
  io.save_or_print(options.out?.path(), add => sheets.write_sheets(draft, units, add)) catch e {
    return io.report(exit_unwritten, "lineup: couldn't write the sheets: {e}")
  }

  0
}

fn report_problem(file: cli.File, problem: Problem) -> u8 {
  place = if problem.line is some(line) { "{file.path()}:{line}" } else { "{file.path()}" }
  io.print_error("{place}: {problem.message}")
  exit_refused
}

fn main() -> u8 {
  options = cli.read<Options>("lineup") catch e { return cli.report(e) }
  run(options) catch failure {
    match failure {
      Problem(problem) => report_problem(options.description, problem)
      io.Error(e) => io.report(exit_misused, "lineup: {e}")
      Misuse(:no_such_unit(name)) => io.report(exit_misused, "lineup: the plant has no unit {name}")
      Misuse(:out_is_description) =>
        io.report(exit_misused, "lineup: --out is the description itself")
    }
  }
}
