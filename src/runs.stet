// Works out which runs a file has. Nothing here executes any of its code.
import ./syntax { Program, Row, Scenario }

// One scenario on the way down to an innermost one, with the chosen row if it has examples.
pub data Level { scenario: Frozen<Scenario>, row: Frozen<Row>? }

// One innermost scenario, with all those around it. The outermost comes first.
pub data Run { levels: List<Level> }

pub fn Run.title(self) -> Text { @levels.map(level => level.title()).join(" > ") }

fn Level.title(self) -> Text {
  if @row is some(row) { "{@scenario.title} [{row.label}]" } else { @scenario.title }
}

// Visits the runs in the order that they're written. Nested tables multiply, so the runs are
// never all held at once.
pub fn visit_all<E>(program: Program, visit: fn(Run) fails E) {
  var run = Run { levels: [] }
  visit_below(edit run, program.scenarios, visit)
}

fn visit_below<E>(edit run: Run, scenarios: [Frozen<Scenario>], visit: fn(Run) fails E) {
  for scenario in scenarios {
    for level in levels_of(scenario) {
      run.levels.push(level)
      if scenario.children.is_empty() {
        visit(run)
      } else {
        visit_below(edit run, scenario.children, visit)
      }

      _ = run.levels.pop()
    }
  }
}

fn levels_of(scenario: Frozen<Scenario>) -> List<Level> {
  table = scenario.examples else return [Level { scenario, row: none }]
  table.rows.map(row => Level { scenario, row })
}
