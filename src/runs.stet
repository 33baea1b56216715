// Works out which runs a file has. Nothing here executes any of its code.
import ./syntax { Program, Scenario }

// One scenario on the way down to an innermost one.
pub data Level { scenario: Frozen<Scenario> }

// One innermost scenario, with all those around it. The outermost comes first.
pub data Run { levels: List<Level> }

pub fn Run.title(self) -> Text { @levels.map(level => level.scenario.title).join(" > ") }

// Visits the runs in the order that they're written.
pub fn visit_all<E>(program: Program, visit: fn(Run) fails E) {
  var run = Run { levels: [] }
  visit_below(edit run, program.scenarios, visit)
}

fn visit_below<E>(edit run: Run, scenarios: [Frozen<Scenario>], visit: fn(Run) fails E) {
  for scenario in scenarios {
    run.levels.push(Level { scenario })
    if scenario.children.is_empty() {
      visit(run)
    } else {
      visit_below(edit run, scenario.children, visit)
    }

    _ = run.levels.pop()
  }
}
