// Writes generated expectations and calls as a scenario, runs it, and compares each reply and the
// verdict with a plain model of the stated order.
import ./machine
import ./parser
import ./runs

type Small = Int where 0 <= it <= 2
type Sequence = a | b

// `argument` is none for `any`, and `extra` is none for no upper limit. The sequence "a" is plainly
// ordered, and so is "b", but each of its blocks holds two copies in a group.
data Declared { argument: Bool?, least: Small, extra: Small?, sequence: Sequence? }

type Step = declare(Declared) | call(Bool) | nest
type Steps = List<Step> where it.size <= 30

data Wish { declared: Declared, id: Int, block: Int, depth: Int, calls: Int = 0 }

fn Wish.is_short(self) -> Bool { @calls < @declared.least }

fn Wish.wants(self, argument: Bool) -> Bool {
  @declared.argument is none or @declared.argument == argument
}

fn is_open(wish: Wish, wishes: [Wish]) -> Bool {
  if wish.declared.extra is some(extra) and wish.calls == wish.declared.least + extra {
    return false
  }

  if wish.declared.sequence is none { return true }
  peers = wishes.filter(other => other.declared.sequence == wish.declared.sequence)
  not peers.any(other => other.block < wish.block and other.is_short())
    and not peers.any(other => other.block > wish.block and other.calls > 0)
}

fn taker(wishes: [Wish], argument: Bool) -> Int? {
  fitting = wishes.filter(wish => wish.wants(argument))
  if fitting.any(wish => wish.declared.least == 0 and wish.declared.extra == 0) { return none }
  open = fitting.filter(wish => is_open(wish, wishes))
  open.sorted_by(wish => (not wish.is_short(), -wish.depth, wish.id)).first()?.id
}

fn written(declared: Declared, id: Int) -> Text {
  argument = if declared.argument is some(exact) { "{exact}" } else { "any" }
  count = if declared.extra is some(extra) {
    "times {declared.least} to {declared.least + extra}"
  } else {
    "at least {declared.least}"
  }

  "expect S.f({argument}) {count} returns {id}\n"
}

// Most random lists of calls soon meet a surprise, so with `avoids_surprises` those are left out.
test "calls go where the stated order says" (steps: Steps, avoids_surprises: Bool) {
  var source = "service S \{ f(x) }\nscenario \"s\" \{\n", depth = 0
  var wishes = List<Wish>(), is_surprised = false
  for block, step in steps {
    match step {
      :nest => {
        source.add("scenario \"s\" \{\n")
        depth += 1
      }
      :declare(declared) => {
        var body = ""
        for _ in 0..(if declared.sequence == :b { 2 } else { 1 }) {
          body.add(written(declared, wishes.size))
          wishes.push(Wish { declared, id: wishes.size, block, depth })
        }

        source.add(match declared.sequence {
          none => body
          some(:a) => "in order \"a\" \{ {body} }\n"
          some(:b) => "in order \"b\" \{ any order \{ {body} } }\n"
        })
      }
      :call(argument) => if taker(wishes, argument) is some(id) {
        source.add("check S.f({argument}) == {id}\n")
        wishes[id].calls += 1
      } else if not avoids_surprises {
        source.add("try \{ S.f({argument}) } catch e \{}\n")
        is_surprised = true
        break
      }
    }
  }

  program = parser.parse(source + "}\n".repeat(depth + 1))
  runs.visit_selected(program, runs.Selection {}, run => {
    outcome = machine.perform(program, run, 100_000)
    summary = outcome.stop?.problem.summary else ""
    expect summary.cut(':').0 == if is_surprised { "surprising call" } else { "" }
    expect outcome.ledger.slots.map(slot => Int(slot.taken)) == wishes.map(wish => wish.calls)
    expect outcome.is_pass() == (not is_surprised and not wishes.any(wish => wish.is_short()))
  })
}
