// Finds the expectation that's closest to a surprising call, and the call that came closest to an
// outstanding expectation.
part closest_rules

import ./differences
import ./efforts { Effort }
import ./patterns
import ./stand_ins { Call, Expectation, Ledger, Slot }

// What it costs to look at a candidate or at one of its arguments, apart from what's in them.
const work_per_look = 10

// `is_partial` says that the search was cut short, so a later candidate may be closer.
pub data Found { index: Size, is_partial: Bool = false }

// Goes by the operation, then by the arguments, and then by which still wants a call.
pub fn expectation_for(slots: [Slot], call: Call, edit effort: Effort) -> Found? {
  claim (result is none) == slots.is_empty()
  claim if result is some(found) { found.index < slots.size }

  // It's only cut short once the effort is spent.
  claim if result is some(found) and found.is_partial { effort.work > effort.limit }

  // A forbidden call is blamed on a `never` that it fits.
  claim if result is some(found) and stand_ins.is_forbidden(slots, call) {
    found.index < slots.size
      and is_never(slots[found.index])
      and stand_ins.describes(slots[found.index].expectation, call)
  }

  // A report never says that nothing was expected of an operation when something was.
  claim if result is some(found)
      and any slot in slots { slot.expectation.operation == call.operation } {
    found.index < slots.size and slots[found.index].expectation.operation == call.operation
  }

  // For a call that isn't forbidden, no expectation is of a nearer tier. Nor has one of the same
  // tier fewer wrong arguments, unless the search says that it was cut short.
  claim if result is some(found) and not stand_ins.is_forbidden(slots, call) {
    found.index < slots.size and every other in slots {
      chosen = slots[found.index]
      tier(chosen, call) <= tier(other, call)
        and if tier(chosen, call) == tier(other, call) and not found.is_partial {
          wrong_arguments(chosen.expectation, call) <= wrong_arguments(other.expectation, call)
        }
    }
  }

  ban = slots.find_where(slot => slot.expectation.is_ban() and slot.expectation.fits(call))
  if ban is some(index) { return Found { index } }

  tiers = tiers_of(slots, call)
  nearest = try tiers.min()
  var best: Size? = none, best_gap = Gap {}
  for index, slot in slots {
    invariant if best is some(chosen) {
      chosen < index
        and tiers[chosen] == nearest
        and best_gap.misfits == wrong_arguments(slots[chosen].expectation, call)
    }

    invariant every other in 0..index {
      if tiers[other] == nearest {
        best is not none and best_gap.misfits <= wrong_arguments(slots[other].expectation, call)
      }
    }

    if tiers[index] != nearest { continue }
    gap = gap_between(slot.expectation, call, edit effort)
    if best is some(chosen) and effort.is_spent() {
      return Found { index: chosen, is_partial: true }
    }

    if best is some(chosen) and (best_gap, need(slots[chosen])) <= (gap, need(slot)) { continue }

    best = index
    best_gap = gap
  }

  Found { index: try best }
}

// Searches the log for a call of a slot's operation that went to another slot. Of two that are
// equally close, one that was made after the slot was declared comes first.
pub fn call_for(ledger: Ledger, wanting: Size, edit effort: Effort) -> Found? {
  require wanting < ledger.slots.size

  claim (result is none) == every entry in ledger.log { not is_stray(ledger, wanting, entry) }

  // It's only cut short once the effort is spent.
  claim if result is some(found) and found.is_partial { effort.work > effort.limit }

  // No such call has fewer wrong arguments, unless the search says that it was cut short.
  claim if result is some(found) {
    found.index < ledger.log.size
      and is_stray(ledger, wanting, ledger.log[found.index])
      and every other in ledger.log {
        expectation = ledger.slots[wanting].expectation
        if is_stray(ledger, wanting, other) and not found.is_partial {
          wrong_arguments(expectation, ledger.log[found.index].call)
            <= wrong_arguments(expectation, other.call)
        }
      }
  }

  slot = ledger.slots[wanting]
  var best: Size? = none, best_gap = Gap {}
  for index, entry in ledger.log {
    invariant if best is some(chosen) {
      chosen < index
        and is_stray(ledger, wanting, ledger.log[chosen])
        and best_gap.misfits == wrong_arguments(slot.expectation, ledger.log[chosen].call)
    }

    invariant every other in ledger.log[..index] {
      if is_stray(ledger, wanting, other) {
        best is not none and best_gap.misfits <= wrong_arguments(slot.expectation, other.call)
      }
    }

    if entry.slot == wanting or entry.call.operation != slot.expectation.operation { continue }
    gap = gap_between(slot.expectation, entry.call, edit effort)
    if best is some(chosen) and effort.is_spent() {
      return Found { index: chosen, is_partial: true }
    }

    if best is some(chosen) and (best_gap, chosen < slot.since) <= (gap, index < slot.since) {
      continue
    }

    best = index
    best_gap = gap
  }

  Found { index: try best }
}

// Ranks each slot by its operation, and then by whether it's a `never`.
fn tiers_of(slots: [Slot], call: Call) -> List<Int> {
  claim result.size == slots.size
  claim every index in 0..slots.size { result[index] == tier(slots[index], call) }

  (service, name) = call.operation.cut('.')
  slots.map(slot => {
    operation = slot.expectation.operation
    (its_service, its_name) = operation.cut('.')
    base = if operation == call.operation {
      0
    } else if its_service == service or its_name == name {
      2
    } else {
      4
    }

    if slot.expectation.is_ban() { base + 1 } else { base }
  })
}

// The least is for the slot that wants a call most.
fn need(slot: Slot) -> (Bool, Bool, Int) {
  (not slot.is_owed(), slot.is_full(), -slot.expectation.depth)
}

// The arguments that don't fit, then the differences inside them, and then, as a negative number,
// the bytes that unequal texts share at their ends.
data Gap { misfits: Int = 0, differences: Int = 0, unlikeness: Int = 0 }

Gap is Ordered

// Only `misfits` can be relied on if this leaves the effort spent.
fn gap_between(expectation: Expectation, call: Call, edit effort: Effort) -> Gap {
  claim result.misfits == wrong_arguments(expectation, call)

  var gap = Gap { misfits: (expectation.arguments.size - call.arguments.size).abs() }
  effort.work += work_per_look
  for index, pattern in expectation.arguments {
    argument = call.arguments.get(index) else break
    effort.work += work_per_look
    if patterns.fits(pattern, argument, edit effort.work) { continue }
    gap.misfits += 1
    if effort.is_spent() { continue }
    extent = differences.measure(pattern, argument, edit effort)
    gap.differences += extent.count
    gap.unlikeness -= extent.shared_bytes
  }

  gap
}
