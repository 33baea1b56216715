# scenario

Describe a feature before you build it, as short functions and nested scenarios, with stand-ins for
the outside services. `scenario` runs every innermost scenario once for each example row, each time
from a clean start, and explains what failed.

```
service Bank {
  charge(card, cents)
}

fn pay(card, cents) {
  try { return Bank.charge(card, cents) } catch problem { return "unpaid" }
}

scenario "paying" {
  let card = "visa"

  scenario "charges the card" {
    examples {
      | cents |
      | 100   |
      | 2500  |
    }
    expect Bank.charge(card, cents) returns "paid"
    check pay(card, cents) == "paid"
  }

  scenario "adds a fee" {
    expect Bank.charge(card, 130) returns "paid"
    pay(card, 100)
  }
}
```

With that in pay.scn, `scenario pay.scn` prints:

```
pass  paying > charges the card [cents = 100]
pass  paying > charges the card [cents = 2500]
FAIL  paying > adds a fee
      surprising call: Bank.charge("visa", 100)
        closest expectation: Bank.charge("visa", 130) once (line 23)
          cents: expected 130, got 100
        at pay.scn:6, in pay: try { return Bank.charge(card, cents) } catch problem { return "unpaid" }
        at pay.scn:24: pay(card, 100)
      outstanding when it stopped: Bank.charge("visa", 130) once (line 23), which got no calls
      rerun: scenario pay.scn --line 22

2 passed, 1 failed
```

[LANGUAGE.md](LANGUAGE.md) has the whole language, and [examples/](examples) has a longer file that
passes and one that shows the kinds of failure.

Texts can look equal when they aren't. If two first differ at a character that's outside ASCII in
either, the line that says so ends with both, as in `(first difference: expected \u{65}, got \u{e9})`,
with `nothing` for a text that has ended there. Fields' names get no such note.

## Running it
Build it with `stet release -o out/scenario`, and put out/ on your PATH.

    scenario examples                              # every .scn file in a folder and below it
    scenario --quiet examples/mistakes.scn         # only the failures and the totals
    scenario examples/checkout.scn --only timeout  # runs with this text in their full title
    scenario examples/checkout.scn --line 66       # the scenario around this line
    scenario examples/checkout.scn --line 91,95    # one scenario, with one of its example rows

It exits with 0 if every run passed, and 1 if any failed. It exits with 2 for a wrong option, if there
was nothing to run, or for a file that couldn't be read or understood. The other files still run, and
the code is 2 even if one of their runs fails.

A search doesn't follow a link to a folder. It reports the link, which counts as a file that couldn't
be run. To run what's there, name the link too, as in `scenario specs specs/billing`. If the link
leads outside the folder, the report comes after a line from Stet's runtime, whose advice about
package.stet you can ignore.

A failure's `rerun:` line is wrong for a file whose name has control characters, such as a tab, or
bytes that aren't valid UTF-8. Type such a name yourself.

## Which expectation a call satisfies
If the call fits an expectation of zero calls, such as a `never`, it fails. Otherwise, of the
expectations that fit it, have room for another call and aren't out of turn in their sequence, it
goes to:

1. one that's still owed calls, before any that has had its minimum;
2. then the one from the innermost scenario;
3. then the one that was declared first.

If there's none, the call is a surprise, which ends the run and can't be caught.

## What's proved, and what's tested
These are proved, for the ledger that keeps a run's expectations and calls (src/stand_ins.stet):
- Each call counts toward exactly the one expectation that the order above gives, or toward none if
  it's a surprise or the run is out of steps. No expectation takes more calls than it allows.
- A call gets that expectation's next reply, or its last one again, or `none` if it has none.
- A sequence never moves past a step that isn't met, and never goes back.
- A run passes exactly when it finished, its ledger saw no surprise, and each expectation there has
  had its minimum of calls.

These are proved too:
- A value fits a pattern exactly when LANGUAGE.md's table says so, once both have been evaluated.
  The table is stated apart from the code, in src/pattern_rules.stet. It relies on the parser to
  refuse a pattern that names a field twice, which is only tested.
- The closest expectation to a forbidden call is a `never` that it fits. For any other surprise, it's
  of the nearest operation, which is the call's own if anything was expected of that. It's a `never`
  only if all those that are as near are. Among the rest it has the fewest wrong arguments, unless
  the search says that it was cut short.
- The closest call to an outstanding expectation is one of that operation that went elsewhere, and
  has the fewest wrong arguments, with the same exception. There's one whenever there was such a call.
- Neither search is cut short until the work that it has counted is over the report's limit.
- The function that lists how a call's arguments differ is never given an expectation of zero calls.
  What a report says of one instead is only tested.
- The exit code is 0 exactly when the totals have a pass, no failure and no bad file. It's 1 exactly
  when they have a failure and no bad file, and otherwise it's 2.

The compiler checks that a run can't reach a file, the clock or anything else outside, or change
what another run reads. Runs do share the machine's memory (see [Limits](LANGUAGE.md#limits)). The
limits on steps, sizes and nesting are checked as a run goes.

The rest is only tested:
- On generated files, against plain models: that each scenario runs once for each row and reports
  the same alone as in the full run; that a file's patterns, expectations and replies reach the
  ledger as written, and its verdicts reach the totals; that a check passes only if it reads as
  true; and how ties for the closest are broken.
- On generated lists and texts, that one item too many or too few is reported as one difference, and
  that a first difference outside ASCII is spelled out.
- That no link which could hold scenarios is passed over in silence, on generated folders and, in
  test/links.sh, on real ones.
- That the step limit bounds a run's work. Tests check what each kind of operation costs, and
  test/work.sh times the built program on files that do as much as they can in each step.
- That a report counts its work fairly. test/reports.sh times reports on very large values, and
  test/work.sh checks that a search among 2,000 documents is still complete.
- On chosen cases: the rest of parsing, evaluation and the reports.
