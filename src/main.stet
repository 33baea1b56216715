// scenario FILE...
//
// Reads scenario files, runs them and prints the results. Only this module uses ports.
import cli
import io
import ./checker
import ./machine
import ./parser
import ./report { SourceFile }
import ./runs
import ./syntax { Program }
import ./tally { Tally }

type Files = List<cli.File> where it.size > 0
type StepLimit = Size where it >= 1

// Runs every innermost scenario, each from a clean start.
data Options {
  files: Files,
  quiet: Bool,                        // print only the failures and the totals
  max_steps: StepLimit = 10_000_000,  // fail a run that takes more steps than this
}

Options is cli.Cli { files as "FILE", quiet as "-q --quiet" }

// Prints the file's errors and returns none, if it has any.
fn load(file: SourceFile, source: Str) -> Program? {
  program = parser.parse(source) catch error {
    io.print_error(report.source_error(file, error))
    return none
  }

  errors = checker.find_errors(program)
  for error in errors { io.print_error(report.source_error(file, error)) }
  if errors.is_empty() { program } else { none }
}

fn run_file(path: Path, name: Str, options: Options, edit tally: Tally) {
  source = io.read_text(path) catch e {
    io.print_error("scenario: {e}")
    tally.bad_files += 1
    return
  }

  file = SourceFile { name, lines: source.lines() }
  program = load(file, source) else {
    tally.bad_files += 1
    return
  }

  runs.visit_all(program, run => {
    outcome = machine.perform(program, run, options.max_steps)
    if outcome.is_pass() { tally.passed += 1 } else { tally.failed += 1 }
    if not (options.quiet and outcome.is_pass()) {
      for line in report.result(file, run, outcome) { Console.print(line) }
    }
  })
}

fn main() -> u8 {
  options = cli.read<Options>("scenario") catch e { return cli.report(e) }
  var tally = Tally {}
  for file in options.files { run_file(file.path(), file.text(), options, edit tally) }
  Console.print(tally.summary())
  tally.exit_code()
}
