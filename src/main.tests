// These tests run the real main on a simulated machine.
import file_details
import server/scenarios { CommandResult, main_host, run_command, start_command, write_file }

const passing = `scenario "fine" { check 1 + 1 == 2 }`

const mixed = `
  fn share(total, people) {
    return total / people
  }

  scenario "a bill" {
    let total = 90
    scenario "for three" { check share(total, 3) == 30 }
    scenario "for nobody" { check share(total, 0) == 0 }
  }
  `

// Runs a test's commands on a machine that starts with these files.
fn with_tool(scene: fn()) {
  scenarios.run(main, autostart: false, files: [("ok.scn", passing), ("mixed.scn", mixed)], scene)
}

test "a run that passes exits with 0" with scenarios {
  with_tool(() => {
    expect run_command("ok.scn") == CommandResult { stdout: "pass  fine\n1 passed, 0 failed\n" }
    expect run_command("-q ok.scn") == CommandResult { stdout: "1 passed, 0 failed\n" }
    expect run_command("--help").stdout.contains("usage")
  })
}

test "a failure is traced, and exits with 1" with scenarios {
  stdout = `
    pass  a bill > for three
    FAIL  a bill > for nobody
          error: 90 / 0 divides by zero
            at mixed.scn:2, in share: return total / people
            at mixed.scn:8: scenario "for nobody" { check share(total, 0) == 0 }
          rerun: scenario mixed.scn --line 8

    pass  fine
    2 passed, 1 failed

    `
  with_tool(() => {
    expect run_command("mixed.scn ok.scn") == CommandResult { exit_code: 1, stdout }
  })
}

test "a file that can't be run exits with 2, and the others still run" with scenarios {
  stdout = "pass  fine\n1 passed, 0 failed, 1 file couldn't be run\n"
  (source, stderr) = each(
    ("fn f( = 1", "bad.scn:1:7: expected a parameter's name, but found `=`\n"),
    (
      "fn f() = a + b",
      "bad.scn:1:10: there's no variable `a` here\nbad.scn:1:14: there's no variable `b` here\n",
    ),
  )
  with_tool(() => {
    write_file("bad.scn", source)
    expect run_command("bad.scn ok.scn") == CommandResult { exit_code: 2, stdout, stderr }
    expect run_command("x ok.scn")
      == CommandResult { exit_code: 2, stdout, stderr: "scenario: \"x\": no such file or folder\n" }
  })
}

test "a file that can't be run exits with 2 even if another run failed" with scenarios {
  stdout = `
    FAIL  sums
          check failed
            expected 3, got 2
            at fails.scn:2: check 1 + 1 == 3
          rerun: scenario fails.scn --line 1

    0 passed, 1 failed, 1 file couldn't be run

    `
  stderr = "bad.scn:2:9: there's no variable `totl` here\n"
  with_tool(() => {
    write_file("fails.scn", "scenario \"sums\" \{\n  check 1 + 1 == 3\n}\n")
    write_file("bad.scn", "scenario \"typo\" \{\n  check totl == 3\n}\n")
    expect run_command(each("fails.scn bad.scn", "bad.scn fails.scn"))
      == CommandResult { exit_code: 2, stdout, stderr }
  })
}

test "running nothing isn't a success" with scenarios {
  with_tool(() => {
    write_file("empty.scn", "")
    expect run_command("empty.scn")
      == CommandResult { exit_code: 2, stdout: "no scenarios to run\n" }
    expect run_command("").exit_code == 2
  })
}

test "a runaway recursion is shown by its two ends" with scenarios {
  with_tool(() => {
    write_file("deep.scn", "fn f() = f()\nscenario \"deep\" \{ f() }")
    lines = run_command("deep.scn").stdout.lines().map(line => "{line.trim()}")
    expect lines[1] == "error: calls are nested too deeply" and lines[5] == "... 3,995 more calls"
    expect run_command("deep.scn --max-steps 9").stdout.contains("still running after 9 steps")
  })
}

test "a title can't send codes to the terminal" with scenarios {
  with_tool(() => {
    write_file("odd.scn", `scenario "a\u{1b}[2J\nb" {}`)
    expect run_command("odd.scn").stdout == "pass  a\u{fffd}[2J\u{fffd}b\n1 passed, 0 failed\n"
  })
}

test "a reader that goes away ends the tool with 141" with scenarios {
  with_tool(() => {
    process = start_command("ok.scn")
    process.close_output()
    expect process.wait_for_exit(1m) == 141
  })
}

test "unmet expectations are explained" with scenarios {
  source = `
    service Bank {
      charge(card, cents)
      close()
    }
    scenario "paying" {
      expect Bank.charge("visa", 100)
      expect Bank.close()
      Bank.charge("visa", 100)
      scenario "and leaving" {}
      scenario "twice" { Bank.charge("visa", 101) }
    }
    `
  stdout = `
    FAIL  paying > and leaving
          outstanding: Bank.close() once (line 7), which got no calls
          calls so far:
            Bank.charge("visa", 100) satisfied line 6
          rerun: scenario pay.scn --line 9

    FAIL  paying > twice
          surprising call: Bank.charge("visa", 101)
            closest expectation: Bank.charge("visa", 100) once (line 6)
              cents: expected 100, got 101
            at pay.scn:10: scenario "twice" { Bank.charge("visa", 101) }
          outstanding when it stopped: Bank.close() once (line 7), which got no calls
          calls so far:
            Bank.charge("visa", 100) satisfied line 6
          rerun: scenario pay.scn --line 10

    0 passed, 2 failed

    `
  with_tool(() => {
    write_file("pay.scn", source)
    expect run_command("pay.scn") == CommandResult { exit_code: 1, stdout }
  })
}

test "a `never` isn't explained as if it wanted the call" with scenarios {
  source = `
    service Mail {
      send(to, message)
      queue(to)
    }
    scenario "spares the boss" {
      expect Mail.send("boss@x.org", any) never
      Mail.send("ann@x.org", "hi")
    }
    scenario "by a count" {
      expect Mail.send("boss@x.org", "hi") at most 0
      Mail.send("ann@x.org", "bye")
    }
    `
  stdout = `
    FAIL  spares the boss
          surprising call: Mail.send("ann@x.org", "hi")
            closest expectation: Mail.send("boss@x.org", any) never (line 6)
              it doesn't forbid this call, but nothing allows it
            at n.scn:7: Mail.send("ann@x.org", "hi")
          rerun: scenario n.scn --line 5

    FAIL  by a count
          surprising call: Mail.send("ann@x.org", "bye")
            closest expectation: Mail.send("boss@x.org", "hi") never (line 10)
              it doesn't forbid this call, but nothing allows it
            at n.scn:11: Mail.send("ann@x.org", "bye")
          rerun: scenario n.scn --line 9

    0 passed, 2 failed

    `
  with_tool(() => {
    write_file("n.scn", source)
    expect run_command("n.scn") == CommandResult { exit_code: 1, stdout }
  })
}

test "runs are selected by line or by title" with scenarios {
  with_tool(() => {
    alone = CommandResult { stdout: "pass  a bill > for three\n1 passed, 0 failed\n" }
    expect run_command("mixed.scn --line 5,7") == alone
    expect run_command("mixed.scn ok.scn --only three") == alone
    nothing = CommandResult { exit_code: 2, stdout: "no scenarios to run\n" }
    expect run_command("mixed.scn --line 2") == nothing
    expect run_command("mixed.scn --only four") == nothing
    expect run_command("mixed.scn --line 7,x").stderr.contains("must be line numbers")
    expect run_command("mixed.scn ok.scn --line 7").stderr.contains("--line needs a single file")
  })
}

test "a failure's rerun command repeats it" with scenarios {
  with_tool(() => {
    write_file("-it's.scn", mixed)
    first = run_command(`--max-steps 5 --only three -- "-it's.scn"`)
    command = first.stdout.cut_text("rerun: scenario ").1?.cut('\n').0 else panic("it fails")
    expect run_command(command).stdout.replace("./-", "-") == first.stdout.replace("./-", "-")
  })
}

test "a folder's .scn files are run in order of name, apart from hidden ones" with scenarios {
  files = [
    ("specs/b.scn", `scenario "b" { check false }`),
    ("specs/a/deep.scn", `scenario "a" {}`),
    ("specs/notes.txt", "?"),
    ("specs/.draft.scn", "?"),
    ("specs/.git/old.scn", "?"),
  ]
  scenarios.run(main, autostart: false, files: files.map(x => (x.0, x.1.bytes)), () => {
    ran = run_command(each("specs", "specs/"))
    expect ran.exit_code == 1 and ran.stderr == "" and ran.stdout.starts_with("pass  a\nFAIL  b\n")
    expect ran.stdout.ends_with("rerun: scenario specs/b.scn --line 1\n\n1 passed, 1 failed\n")
    expect run_command("specs --line 1").exit_code == 2
  })
}

fn make_link(target: Path, at: Path) {
  main_host().run_function(() => file_details.make_symlink(target, at))
}

test "a link to a folder is reported, and the rest still run" with scenarios {
  with_tool(() => {
    write_file("specs/a.scn", passing)
    write_file("specs/c.scn", passing)
    write_file("billing/b.scn", `scenario "b" { check false }`)
    make_link("../billing", "specs/billing")
    expect run_command(each("specs", "specs/")) == CommandResult {
      exit_code: 2,
      stdout: "pass  fine\npass  fine\n2 passed, 0 failed, 1 file couldn't be run\n",
      stderr: "scenario: \"specs/billing\": a link isn't searched unless it's named\n",
    }
  })
}

// What a link may lead to. Each link is two folders down, and `via_…` are links themselves.
table Target    | is_file: Bool | is_folder: Bool {
  file          | true          | false
  via_file      | true          | false
  folder        | false         | true
  via_folder    | false         | true
  outer_folder  | false         | true
  nothing       | false         | false
  endless_chain | false         | false
}

fn Target.path(self) -> Path {
  match self {
    :file => "../notes.txt"
    :via_file => "../.to_file"
    :folder => "../more"
    :via_folder => "../.to_folder"
    :outer_folder => "../../billing"
    :nothing => "../gone"
    :endless_chain => "../.loop"
  }
}

table Spot      | start: Str       | end: Str | is_hidden: Bool {
  plain         | "specs/in/x"     | ""       | false
  dotted        | "specs/in/x"     | ".d"     | false
  scn           | "specs/in/x"     | ".scn"   | false
  hidden        | "specs/in/.x"    | ""       | true
  hidden_scn    | "specs/in/.x"    | ".scn"   | true
  hidden_folder | "specs/.cache/x" | ""       | true
}

// Whether a link is on the command line too, and how it's spelled there.
type Mention = unnamed | same_path | with_slash | other_path

data Link { spot: Spot, target: Target, mention: Mention }

type Links = List<Link> where it.size <= 4

fn make_places_to_link() {
  for name in ["specs/a.scn", "specs/notes.txt", "specs/more/b.scn", "billing/c.scn"] {
    write_file(name, passing)
  }

  write_file("specs/in/.keep", "")
  write_file("specs/.cache/.keep", "")
  make_link("notes.txt", "specs/.to_file")
  make_link("more", "specs/.to_folder")
  make_link(".loop", "specs/.loop")
}

test "a link is run, reported, hidden or known to be a plain file" (links: Links, is_first: Bool)
    with scenarios {
  with_tool(() => {
    make_places_to_link()
    var operands = "", reports = List<Text>(), passed = 2, bad = 0
    for index, link in links {
      file_name = "{link.spot.start}{index}{link.spot.end}"
      here: Path = "."
      make_link(link.target.path(), here.inside(file_name) else panic("it's a plain path"))

      if link.mention is not :unnamed {
        opener = if link.mention is :other_path { "./" } else { "" }
        closer = if link.mention is :with_slash { "/" } else { "" }
        operands.add(" {opener}{file_name}{closer} ")
        does_run = link.target.is_folder or (link.target.is_file and closer == "")
        if does_run { passed += 1 } else { bad += 1 }
      }

      if link.spot.is_hidden { continue }
      if link.spot is :scn {
        if link.target.is_file { passed += 1 } else { bad += 1 }
      } else if not link.target.is_file and link.mention is :unnamed | :other_path {
        reports.push("scenario: \"{file_name}\": a link isn't searched unless it's named")
        bad += 1
      }
    }

    ran = run_command(if is_first { "-q specs {operands}" } else { "-q {operands} specs/" })
    expect ran.stderr.lines().filter(line => line.contains("a link")).join("\n")
      == reports.join("\n")
    expect ran.stdout == "{Tally { passed, bad_files: bad }.summary()}\n"
    expect ran.exit_code == if bad > 0 { 2 } else { 0 }
  })
}

// Ways for a scenario's setup to leave something behind, if runs weren't kept apart.
table Setup   | source: Str                                      | is_fatal: Bool {
  plain       | "check true"                                     | false
  uses_reply  | "expect S.f(1) returns 1 then returns 2\ncheck [S.f(1), S.f(1)] == [1, 2]" | false
  orders      | "in order \"shared\" \{ expect S.f(2) }\nS.f(2)" | false
  leaves_owed | "expect S.f(3)"                                  | true
  surprises   | "S.f(4)"                                         | true
  throws      | "fail 1"                                         | true
  spins       | "while true \{}"                                 | true
}

type Few = Int where 0 <= it <= 2
type Nodes = List<Node> where it.size <= 5

// A scenario, which first closes up to `closes` of those that are open.
data Node { setup: Setup, rows: Few, closes: Few }

// A run that the model expects, or the start of some. `order` has each scenario and row on the way.
data Route {
  title: Text,
  trail: List<Int>,
  row_lines: List<Int>,
  line: Int,
  is_fatal: Bool,
  order: List<Int>,
}

// Each scenario adds its number to `trail`, and checks that only those above it have.
fn write_tree(nodes: [Node]) -> (Text, List<Route>) {
  var source = "service S \{ f(x) }\nscenario \"top\" \{\nlet trail = []\n"
  root = Route { title: "top", trail: [], row_lines: [], line: 2, is_fatal: false, order: [] }
  var open: List<List<Route>> = [[root]], routes: List<Route> = [root]
  for id, node in nodes {
    for _ in 0..min(node.closes, open.size - 1) {
      source.add("}\n")
      _ = open.pop()
    }

    parents = copy open[open.size - 1]
    line = source.count("\n") + 1
    trail = parents[0].trail + [id]
    source.add("scenario \"s{id}\" \{\n")
    if node.rows > 0 {
      source.add("examples \{ | c{id} |\n{["| 0 |\n", "| 1 |\n"][..node.rows].join("")}}\n")
    }

    source.add("trail += [{id}]\ncheck trail == {trail}\n{node.setup.source}\n")
    var here = List<Route>()
    for parent in parents {
      for row in 0..max(node.rows, 1) {
        here.push(Route {
          title: "{parent.title} > s{id}" + if node.rows > 0 { " [c{id} = {row}]" } else { "" },
          trail,
          row_lines: if node.rows > 0 {
            parent.row_lines + [line + 2 + row]
          } else {
            parent.row_lines
          },
          line,
          is_fatal: parent.is_fatal or node.setup.is_fatal,
          order: parent.order + [id, row],
        })
      }
    }

    routes.retain(route => route.line != parents[0].line)
    routes.extend(here)
    open.push(here)
  }

  (source + "}\n".repeat(open.size), routes.sorted_by(route => route.order))
}

test "the full run is each expected run's own report, one after another" (nodes: Nodes)
    with scenarios {
  set_time_limit(120s)
  (source, routes) = write_tree(nodes)
  with_tool(() => {
    write_file("t.scn", source)
    var reports = ""
    for route in routes {
      lines = ([route.line] + route.row_lines).map(line => "{line}").join(",")
      alone = run_command("t.scn --max-steps 500 --line {lines}")
      (verdict, totals) = if route.is_fatal {
        ("FAIL", "0 passed, 1 failed\n")
      } else {
        ("pass", "1 passed, 0 failed\n")
      }

      expect alone.stdout.starts_with("{verdict}  {route.title}\n")
        and alone.stdout.ends_with(totals)
      expect alone.stdout.contains(" --line {lines}\n") == route.is_fatal
      reports.add(alone.stdout.trim_suffix(totals))
    }

    failed = routes.count(route => route.is_fatal)
    full = run_command("t.scn --max-steps 500")
    expect full.stdout == "{reports}{routes.size - failed} passed, {failed} failed\n"
    expect full.exit_code == if failed > 0 { 1 } else { 0 }
  })
}

const checkout: [u8] = embed "../examples/checkout.scn"
const mistakes: [u8] = embed "../examples/mistakes.scn"
const mistakes_report: [u8] = embed "../examples/mistakes.out"

test "the examples do what they say" with scenarios {
  files = [("examples/checkout.scn", checkout), ("examples/mistakes.scn", mistakes)]
  scenarios.run(main, autostart: false, files: files, () => {
    expect run_command("-q examples/checkout.scn")
      == CommandResult { stdout: "7 passed, 0 failed\n" }
    expect run_command("examples/mistakes.scn")
      == CommandResult { exit_code: 1, stdout: mistakes_report.utf8_lossy() }
  })
}

// The machine panics at anything that the checker should have refused.
test "an example with a piece cut out is refused or run, and never crashes" (start: u16, size: u8) {
  example = each(checkout, mistakes)
  from = Int(start) % example.size
  source = concat([example[..from], example[min(from + size % 24, example.size)..]]).utf8_lossy()
  program = parser.parse(source) catch _ { return }
  if not checker.find_errors(program).is_empty() { return }
  file = SourceFile { name: "cut.scn", lines: source.lines() }
  runs.visit_selected(program, runs.Selection {}, run => {
    outcome = machine.perform(program, run, 10_000)
    lines = report.result(file, run, outcome, "scenario")

    // A failure has its title, at least one reason, a rerun command and a blank line.
    expect if outcome.is_pass() { lines.size == 1 } else { lines.size >= 4 }
  })
}

test "a file whose lines end with CR isn't taken for one long comment" with scenarios {
  with_tool(() => {
    write_file("cr.scn", "# Paying\rscenario \"broken\" \{\r  check false\r}\r")
    expect run_command("-q cr.scn ok.scn") == CommandResult {
      exit_code: 2,
      stdout: "1 passed, 0 failed, 1 file couldn't be run\n",
      stderr: "cr.scn:1:9: a line has to end with LF or CR LF, and not CR alone\n",
    }
  })
}
