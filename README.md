# scenario

Describe a feature before you build it, as short functions and nested scenarios, with stand-ins for
the outside services. `scenario` runs every innermost scenario once for each example row, each time
from a clean start, and explains what failed.

```
service Bank {
  charge(card, cents)
}

fn pay(card, cents) {
  try { return Bank.charge(card, cents) } catch problem { return "unpaid" }
}

scenario "paying" {
  let card = "visa"

  scenario "charges the card" {
    examples {
      | cents |
      | 100   |
      | 2500  |
    }
    expect Bank.charge(card, cents) returns "paid"
    check pay(card, cents) == "paid"
  }

  scenario "adds a fee" {
    expect Bank.charge(card, 130) returns "paid"
    pay(card, 100)
  }
}
```

With that in pay.scn, `scenario pay.scn` prints:

```
pass  paying > charges the card [cents = 100]
pass  paying > charges the card [cents = 2500]
FAIL  paying > adds a fee
      surprising call: Bank.charge("visa", 100)
        closest expectation: Bank.charge("visa", 130) once (line 23)
          cents: expected 130, got 100
        at pay.scn:6, in pay: try { return Bank.charge(card, cents) } catch problem { return "unpaid" }
        at pay.scn:24: pay(card, 100)
      outstanding when it stopped: Bank.charge("visa", 130) once (line 23), which got no calls
      rerun: scenario pay.scn --line 22

2 passed, 1 failed
```

[LANGUAGE.md](LANGUAGE.md) has the whole language, and [examples/](examples) has a longer file that
passes and one that shows the kinds of failure.

## Running it
Build it with `stet release -o out/scenario`, and put out/ on your PATH.

    scenario examples                              # every .scn file in a folder and below it
    scenario --quiet examples/mistakes.scn         # only the failures and the totals
    scenario examples/checkout.scn --only timeout  # runs with this text in their full title
    scenario examples/checkout.scn --line 66       # the scenario around this line
    scenario examples/checkout.scn --line 91,95    # one scenario, with one of its example rows

It exits with 0 if every run passed, and 1 if any failed. It exits with 2 for a wrong option, for a
file that couldn't be read or understood (the others still run), or if there was nothing to run.

## Which expectation a call satisfies
If the call fits an expectation of zero calls, such as a `never`, it fails. Otherwise, of the
expectations that fit it, have room for another call and aren't out of turn in their sequence, it
goes to:

1. one that's still owed calls, before any that has had its minimum;
2. then the one from the innermost scenario;
3. then the one that was declared first.

If there's none, the call is a surprise, which ends the run and can't be caught.

## What's proved, and what's tested
These are proved, for the ledger that keeps a run's expectations and calls (src/stand_ins.stet):
- Each call counts toward exactly the one expectation that the order above gives, or toward none if
  it's a surprise. No expectation takes more calls than it allows.
- A sequence never moves past a step that isn't met, and never goes back.
- A run passes exactly when it finished, its ledger saw no surprise, and each expectation there has
  had its minimum of calls.

It's also proved that the exit code is 0 exactly when the totals have a pass, no failure and no bad
file. Whether a value fits a pattern is only tested, and so is getting a file's expectations and
calls to the ledger, and its verdicts to the totals.

The compiler checks that a run can't reach a file, the clock or anything else outside, or change
what another run reads. That a scenario reports the same alone as in the full run, and that each
runs once for each row, is tested on generated trees of scenarios. Parsing, evaluation, replies and
the reports are only tested.
