// scenario PATH...
//
// Reads scenario files, runs them and prints the results. Only this module uses ports.
import cli
import io
import ./checker
import ./machine
import ./parser
import ./report { SourceFile }
import ./runs
import ./syntax { Program }
import ./tally { Tally }
import ./values

const default_max_steps = 10_000_000

type Files = List<cli.File> where it.size > 0
type StepLimit = Int where it >= 1

// Line numbers, with commas between them.
data Lines { numbers: List<Int> }

Lines is Shown {
  fn text(self) -> Text { @numbers.map(number => "{number}").join(",") }
}

Lines is FromText {
  misfit = "must be line numbers, with commas between them"

  fn read(text: Str) -> Lines? {
    var numbers = List<Int>()
    for piece in text.split(',') { numbers.push(try piece.to_int()) }
    Lines { numbers }
  }
}

// Runs every innermost scenario once for each example row, each time from a clean start. A PATH is
// a file, or a folder to search for .scn files.
data Options {
  files: Files,
  line: Lines?,  // run only what goes through all of these lines, as in 12 or 12,30
  only: Text?,  // run only what has this text in its full title
  quiet: Bool,  // print only the failures and the totals
  max_steps: StepLimit = default_max_steps,  // fail a run that takes more steps than this
} where line is none or files.size == 1, "--line needs a single file"

Options is cli.Cli {
  files as "PATH", line as "--line LINES", quiet as "-q --quiet"
}

fn Options.selection(self) -> runs.Selection {
  runs.Selection { lines: @line?.numbers else [], title_part: @only else "" }
}

fn Options.rerun_command(self) -> Text {
  if @max_steps == default_max_steps { "scenario" } else { "scenario --max-steps {@max_steps}" }
}

fn Options.has_operand(self, name: Str) -> Bool {
  @files.any(operand => operand.text().trim_suffix("/") == name)
}

// Prints the file's errors and returns none, if it has any.
fn load(file: SourceFile, source: Str) -> Program? {
  program = parser.parse(source) catch error {
    io.print_error(report.source_error(file, error))
    return none
  }

  errors = checker.find_errors(program)
  for error in errors { io.print_error(report.source_error(file, error)) }
  if errors.is_empty() { program } else { none }
}

fn unreadable(error: io.Error, edit tally: Tally) {
  io.print_error("scenario: {error}")
  tally.bad_files += 1
}

fn run_operand(operand: cli.File, options: Options, edit tally: Tally) {
  path = operand.path()

  // With --line, a folder is reported as a file that can't be read.
  if io.stat(path)?.kind != :folder or options.line is not none {
    return run_file(path, operand.text(), options, edit tally)
  }

  entries = io.walk(
    path,
    below => not is_hidden(below),
    on_failure: (_, error) => unreadable(error, edit tally),
  )
  for entry in entries {
    if is_hidden(entry.name) or entry.stat.kind == :folder { continue }
    name = "{operand.text().trim_suffix("/")}/{entry.name}"
    if name.ends_with(".scn") {
      run_file(entry.path, name, options, edit tally)
    } else if entry.stat.kind == :link
        and not (options.has_operand(name) or is_known_file(entry.path)) {
      io.print_error("scenario: {values.quote(name)}: a link isn't searched unless it's named")
      tally.bad_files += 1
    }
  }
}

// The program's limits hide what's outside the folder, so a link that leads there could be
// anything.
fn is_known_file(link: Path) -> Bool {
  (io.stat(link)?.kind == :file) catch _ { false }
}

fn is_hidden(name: Str) -> Bool { name.starts_with(".") or name.contains("/.") }

fn run_file(path: Path, name: Str, options: Options, edit tally: Tally) {
  source = io.read_text(path) catch e { return unreadable(e, edit tally) }

  file = SourceFile { name, lines: source.lines() }
  program = load(file, source) else {
    tally.bad_files += 1
    return
  }

  runs.visit_selected(program, options.selection(), run => {
    outcome = machine.perform(program, run, options.max_steps)
    if outcome.is_pass() { tally.passed += 1 } else { tally.failed += 1 }
    if not (options.quiet and outcome.is_pass()) {
      for line in report.result(file, run, outcome, options.rerun_command()) { Console.print(line) }
    }
  })
}

fn main() -> u8 {
  options = cli.read<Options>("scenario") catch e { return cli.report(e) }
  var tally = Tally {}
  for operand in options.files {
    run_operand(operand, options, edit tally) catch e { unreadable(e, edit tally) }
  }

  Console.print(tally.summary())
  tally.exit_code()
}
