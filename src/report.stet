// Words the results for a person to read.
import printf
import shlex
import ./explanations
import ./outcomes { Location, Outcome, indented }
import ./runs { Run }
import ./tokens { SourceError }
import ./values

// A longer trace, such as a runaway recursion's, is shown by its two ends.
const max_trace_lines = 8

pub data SourceFile { name: Str, lines: List<Str> }

pub fn source_error(file: SourceFile, error: SourceError) -> Text {
  printf.replace_control_chars("{file.name}:{error.at.line}:{error.at.column}: {error.message}")
}

// Returns the verdict's line, and for a failure the reasons below it. `command` is how a rerun
// has to begin, to get the same result.
pub fn result(file: SourceFile, run: Run, outcome: Outcome, command: Str) -> List<Text> {
  if outcome.is_pass() { return printable(["pass  {run.title()}"]) }
  var reasons = List<Text>()
  if outcome.stop is some(stop) {
    reasons.append(section(stop.problem.summary, stop.problem.details + trace(file, stop.trace)))
  }

  for problem in explanations.outstanding(outcome) {
    reasons.append(section(problem.summary, problem.details))
  }

  if not (outcome.ledger.is_satisfied() or outcome.ledger.log.is_empty()) {
    reasons.append(section("calls so far:", explanations.calls_taken(outcome.ledger)))
  }

  operand = if file.name.starts_with("-") { "./{file.name}" } else { "{file.name}" }
  lines = run.lines().map(line => "{line}").join(",")
  reasons.push("rerun: {command} {shlex.quote(operand)} --line {lines}")
  printable(["FAIL  {run.title()}"] + reasons.map(line => "      {line}") + [""])
}

fn section(heading: Str, lines: [Text]) -> List<Text> { ["{heading}"] + indented(lines) }

// Titles, file names and source lines may hold anything, so they mustn't reach a terminal raw.
fn printable(lines: [Text]) -> List<Text> {
  lines.map(line => printf.replace_control_chars(line.replace("\t", " ")))
}

fn trace(file: SourceFile, locations: [Location]) -> List<Text> {
  if locations.size <= max_trace_lines { return locations.map(each => location(file, each)) }
  kept = (max_trace_lines - 1) / 2
  gap = "... {(locations.size - 2 * kept).with_commas()} more calls"
  trace(file, locations.first_items(kept)) + [gap] + trace(file, locations.last_items(kept))
}

fn location(file: SourceFile, at: Location) -> Text {
  inside = if at.function is some(name) { ", in {name}" } else { "" }
  "at {file.name}:{at.line}{inside}: {values.shorten(file.lines[at.line - 1].trim())}"
}
