// Writes generated expectations and calls as a scenario, runs it, and compares each reply and the
// verdict with a plain model of the stated order.
import ./machine
import ./parser
import ./runs

type Small = Int where 0 <= it <= 2
type Sequence = a | b

// Each differs from the first by just its name or its service.
table Operation | source: Str {
  main          | "S.f"
  other_name    | "S.g"
  other_service | "T.f"
}

table Argument | source: Str {
  yes          | "true"
  no           | "false"
  pair         | "[1, 2]"
  record       | `{id: 1, tag: "a"}`
}

table Wanted  | source: Str     | fitting: [Argument] {
  anything    | "any"           | [:yes, :no, :pair, :record]
  yes         | "true"          | [:yes]
  no          | "false"         | [:no]
  not_yes     | "!= true"       | [:no, :pair, :record]
  open_list   | "[1, ..]"       | [:pair]
  open_record | `{id: > 0, ..}` | [:record]
}

// `extra` is none for no upper limit. The sequence "a" is plainly ordered, and so is "b", but each
// of its blocks holds two copies in a group. Each item of `replies` says whether that one fails.
data Declared {
  operation: Operation,
  argument: Wanted,
  least: Small,
  extra: Small?,
  sequence: Sequence?,
  replies: Replies,
}

type Replies = List<Bool> where it.size <= 3

data Sent { operation: Operation, argument: Argument }

// Few random calls fit anything, so `call_all` makes each call that some expectation would take.
type Step = declare(Declared) | call(Sent) | call_all | nest
type Steps = List<Step> where it.size <= 30

data Wish { declared: Declared, id: Int, block: Int, depth: Int, calls: Int = 0 }

fn Wish.is_short(self) -> Bool { @calls < @declared.least }

fn Wish.wants(self, sent: Sent) -> Bool {
  @declared.operation == sent.operation and @declared.argument.fitting.has(sent.argument)
}

// Returns how a check has to go on, after a call that this takes next.
fn Wish.reply_check(self) -> Text {
  replies = @declared.replies
  if replies.is_empty() { return "== none" }
  turn = min(@calls, replies.size - 1)
  "{if replies[turn] { "fails" } else { "==" }} [{@id}, {turn}]"
}

fn Sent.source(self) -> Text { "{@operation.source}({@argument.source})" }

fn is_open(wish: Wish, wishes: [Wish]) -> Bool {
  if wish.declared.extra is some(extra) and wish.calls == wish.declared.least + extra {
    return false
  }

  if wish.declared.sequence is none { return true }
  peers = wishes.filter(other => other.declared.sequence == wish.declared.sequence)
  not peers.any(other => other.block < wish.block and other.is_short())
    and not peers.any(other => other.block > wish.block and other.calls > 0)
}

fn taker(wishes: [Wish], sent: Sent) -> Int? {
  fitting = wishes.filter(wish => wish.wants(sent))
  if fitting.any(wish => wish.declared.least == 0 and wish.declared.extra == 0) { return none }
  open = fitting.filter(wish => is_open(wish, wishes))
  open.sorted_by(wish => (not wish.is_short(), -wish.depth, wish.id)).first()?.id
}

fn written(declared: Declared, id: Int) -> Text {
  count = if declared.extra is some(extra) {
    "times {declared.least} to {declared.least + extra}"
  } else {
    "at least {declared.least}"
  }

  var replies = List<Text>()
  for turn, is_failure in declared.replies {
    replies.push("{if is_failure { "fails" } else { "returns" }} [{id}, {turn}]")
  }

  call = "{declared.operation.source}({declared.argument.source})"
  "expect {call} {count} {replies.join(" then ")}\n"
}

// Returns a check of the call's reply, or none if it's a surprise.
fn make_call(edit wishes: List<Wish>, sent: Sent) -> Text? {
  edit wish = wishes[try taker(wishes, sent)]
  check = "check {sent.source()} {wish.reply_check()}\n"
  wish.calls += 1
  check
}

// Most random lists of calls soon meet a surprise, so with `avoids_surprises` those are left out.
fn expect_agreement(steps: [Step], avoids_surprises: Bool) {
  var source = "service S \{ f(x)\ng(x) }\nservice T \{ f(x) }\nscenario \"s\" \{\n", depth = 0
  var wishes = List<Wish>(), is_surprised = false
  for block, step in steps {
    match step {
      :nest => {
        source.add("scenario \"s\" \{\n")
        depth += 1
      }
      :declare(declared) => {
        var body = ""
        for _ in 0..(if declared.sequence == :b { 2 } else { 1 }) {
          body.add(written(declared, wishes.size))
          wishes.push(Wish { declared, id: wishes.size, block, depth })
        }

        source.add(match declared.sequence {
          none => body
          some(:a) => "in order \"a\" \{ {body} }\n"
          some(:b) => "in order \"b\" \{ any order \{ {body} } }\n"
        })
      }
      :call_all => for operation in Operation.all {
        for argument in Argument.all {
          source.add(make_call(edit wishes, Sent { operation, argument }) else "")
        }
      }
      :call(sent) => if make_call(edit wishes, sent) is some(check) {
        source.add(check)
      } else if not avoids_surprises {
        source.add("try \{ {sent.source()} } catch e \{}\n")
        is_surprised = true
        break
      }
    }
  }

  program = parser.parse(source + "}\n".repeat(depth + 1))
  runs.visit_selected(program, runs.Selection {}, run => {
    outcome = machine.perform(program, run, 100_000)
    summary = outcome.stop?.problem.summary else ""
    expect summary.cut(':').0 == if is_surprised { "surprising call" } else { "" }
    expect outcome.ledger.slots.map(slot => Int(slot.taken)) == wishes.map(wish => wish.calls)
    expect outcome.is_pass() == (not is_surprised and not wishes.any(wish => wish.is_short()))
  })
}

test "calls go where the stated order says" (steps: Steps, avoids_surprises: Bool) {
  expect_agreement(steps, avoids_surprises)
}

// With one operation and two values, many more expectations compete for each call.
test "crowded calls go where the stated order says" (steps: Steps, avoids_surprises: Bool) {
  expect_agreement(steps.map(step => crowded(step)), avoids_surprises)
}

fn crowded(step: Step) -> Step {
  match step {
    :declare(declared) => {
      argument = Wanted.all[Int(declared.argument) % 3]
      :declare(Declared { ..declared, operation: :main, argument })
    }
    :call(sent) => :call(Sent { operation: :main, argument: Argument.all[Int(sent.argument) % 2] })
    else => step
  }
}
