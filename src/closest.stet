// Finds the expectation that's closest to a surprising call, and the call that came closest to an
// outstanding expectation.
import ./differences
import ./patterns { Pattern }
import ./stand_ins { Call, Expectation, Ledger, Slot }
import ./values { Value }

// A search goes no further once it has handled this many items and bytes, as many as a run may by
// default. The run didn't pay for it, since a call only looks as far as the first difference.
const default_max_work = 100_000_000

// What it costs to look at a candidate or at one of its arguments, apart from what's in them.
const work_per_look = 10

// `is_partial` says that the search was cut short, so a later candidate may be closer.
pub data Found { index: Size, is_partial: Bool = false }

// Goes by the operation, then by the arguments, and then by which still wants a call.
pub fn expectation_for(slots: [Slot], call: Call, max_work: Size = default_max_work) -> Found? {
  ban = slots.find_where(slot => slot.expectation.is_ban() and slot.expectation.fits(call))
  if ban is some(index) { return Found { index } }

  nearest = try slots.map(slot => tier(slot.expectation, call)).min()
  var best: Size? = none, best_gap = Gap {}, work = 0
  for index, slot in slots {
    if tier(slot.expectation, call) != nearest { continue }
    if work > max_work { return Found { index: try best, is_partial: true } }
    distance = argument_distance(slot.expectation, call)
    work += distance.work
    if best is some(chosen) and (best_gap, need(slots[chosen])) <= (distance.gap, need(slot)) {
      continue
    }

    best = index
    best_gap = distance.gap
  }

  Found { index: try best }
}

// Searches the log for a call of a slot's operation that went to another slot. Of two that are
// equally close, one that was made after the slot was declared comes first.
pub fn call_for(ledger: Ledger, wanting: Size, max_work: Size = default_max_work) -> Found? {
  slot = ledger.slots[wanting]
  var best: Size? = none, best_gap = Gap {}, work = 0
  for index, entry in ledger.log {
    if entry.slot == wanting or entry.call.operation != slot.expectation.operation { continue }
    if work > max_work { return Found { index: try best, is_partial: true } }
    distance = argument_distance(slot.expectation, entry.call)
    work += distance.work
    if best is some(chosen)
        and (best_gap, chosen < slot.since) <= (distance.gap, index < slot.since) {
      continue
    }

    best = index
    best_gap = distance.gap
  }

  Found { index: try best }
}

// The same operation comes first, and then one that shares its service or its name. Within each of
// those, a `never` comes last.
fn tier(expectation: Expectation, call: Call) -> Int {
  2 * operation_distance(expectation.operation, call.operation)
    + if expectation.is_ban() { 1 } else { 0 }
}

// It reads no more of `called` than `expected` is long, since it runs for every slot.
fn operation_distance(expected: Str, called: Str) -> Int {
  if expected == called { return 0 }
  dot = expected.find('.') else panic("an operation's name has its service")
  if called.starts_with(expected[..dot + 1]) or called.ends_with(expected[dot..]) { 1 } else { 2 }
}

// The least is for the slot that wants a call most.
fn need(slot: Slot) -> (Bool, Bool, Int) {
  (not slot.is_owed(), slot.is_full(), -slot.expectation.depth)
}

// The arguments that don't fit, then the differences inside them, and then, as a negative number,
// the bytes that unequal texts share at their ends.
data Gap { misfits: Int = 0, differences: Int = 0, unlikeness: Int = 0 }

Gap is Ordered

// A gap, and the work that it took to measure.
data Distance { gap: Gap, work: Int }

fn argument_distance(expectation: Expectation, call: Call) -> Distance {
  var gap = Gap { misfits: (expectation.arguments.size - call.arguments.size).abs() }
  var work = work_per_look
  for index, pattern in expectation.arguments {
    argument = call.arguments.get(index) else break
    work += work_per_look
    if patterns.fits(pattern, argument, edit work) { continue }
    gap.misfits += 1
    gap.differences += differences.count(pattern, argument, edit work)
    gap.unlikeness -= shared_bytes(pattern, argument)
  }

  Distance { gap, work }
}

fn shared_bytes(pattern: Pattern<Value>, value: Value) -> Int {
  (:compare(:equal, :text(wanted)), :text(got)) = (pattern, value) else return 0
  wanted.value.common_prefix(got.value).size + wanted.value.common_suffix(got.value).size
}
