// Works out which runs a file has. Nothing here executes any of its code.
import ./syntax { Program, Row, Scenario }

// One scenario on the way down to an innermost one, with the chosen row if it has examples.
pub data Level { scenario: Frozen<Scenario>, row: Frozen<Row>? }

// One innermost scenario, with all those around it. The outermost comes first.
pub data Run { levels: List<Level> }

pub fn Run.title(self) -> Text { @levels.map(level => level.title()).join(" > ") }

fn Level.title(self) -> Text {
  if @row is some(row) { "{@scenario.title} [{row.label}]" } else { @scenario.title }
}

// Returns the lines that select this run and no other.
pub fn Run.lines(self) -> List<Int> {
  innermost = @levels.last() else panic("a run has a scenario")
  [innermost.scenario.first_line] + @levels.filter_map(level => level.row?.line)
}

// A run is selected if it goes through all of the lines, and its title has the text. A line stands
// for the row that begins there, or else for the innermost scenario around it.
pub data Selection { lines: List<Int> = [], title_part: Text = "" }

// Visits the runs in the order that they're written. Nested tables multiply, so the runs are
// never all held at once.
pub fn visit_selected<E>(program: Program, selection: Selection, visit: fn(Run) fails E) {
  if lines_within(program.scenarios, selection.lines).size < selection.lines.size { return }
  var run = Run { levels: [] }
  visit_below(edit run, program.scenarios, selection.lines, found => {
    if selection.title_part.is_empty() or found.title().contains(selection.title_part) {
      visit(found)
    }
  })
}

fn visit_below<E>(
  edit run: Run,
  scenarios: [Frozen<Scenario>],
  lines: [Int],
  visit: fn(Run) fails E,
) {
  wanted = lines_within(scenarios, lines)
  for scenario in scenarios {
    if not wanted.all(line => spans(scenario.value, line)) { continue }
    for level in levels_of(scenario, wanted) {
      run.levels.push(level)
      if scenario.children.is_empty() {
        visit(run)
      } else {
        visit_below(edit run, scenario.children, wanted, visit)
      }

      _ = run.levels.pop()
    }
  }
}

fn spans(scenario: Scenario, line: Int) -> Bool {
  scenario.first_line <= line <= scenario.last_line
}

fn lines_within(scenarios: [Frozen<Scenario>], lines: [Int]) -> List<Int> {
  lines.filter(line => scenarios.any(scenario => spans(scenario.value, line)))
}

fn levels_of(scenario: Frozen<Scenario>, lines: [Int]) -> List<Level> {
  table = scenario.examples else return [Level { scenario, row: none }]
  wanted = lines.filter(line => table.rows.any(row => row.line == line))
  table.rows.filter(row => wanted.all(line => row.line == line)).map(row => Level { scenario, row })
}
