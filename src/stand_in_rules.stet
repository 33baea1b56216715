// The stated order, as README.md words it, for the ledger's claims. The ledger's code has its own
// version of each of these. Keep them apart, so that one slip can't change both.
part of stand_ins

pub spec fn calls_to(log: [Entry], index: Int) -> Int { log.count(entry => entry.slot == index) }

pub spec fn describes(expectation: Expectation, call: Call) -> Bool {
  expectation.operation == call.operation
    and patterns.are_fits(expectation.arguments, call.arguments)
}

pub spec fn is_met(slot: Slot) -> Bool { slot.taken >= slot.expectation.count.least }

pub spec fn has_room(slot: Slot) -> Bool {
  if slot.expectation.count.most is some(most) { slot.taken < most } else { true }
}

// Whether all of one slot's calls have to come before any of another's.
pub spec fn precedes(slots: [Slot], earlier: Int, later: Int) -> Bool {
  0 <= earlier < later < slots.size
    and slots[earlier].expectation.turn is some(first)
    and slots[later].expectation.turn is some(second)
    and first.sequence == second.sequence
    and first.group != second.group
}

pub spec fn is_forbidden(slots: [Slot], call: Call) -> Bool {
  any slot in slots {
    slot.expectation.count.most == 0 and describes(slot.expectation, call)
  }
}

pub spec fn is_due(slots: [Slot], index: Int) -> Bool {
  every other in 0..slots.size {
    (not precedes(slots, other, index) or is_met(slots[other]))
      and (not precedes(slots, index, other) or slots[other].taken == 0)
  }
}

pub spec fn can_take(slots: [Slot], index: Int, call: Call) -> Bool {
  0 <= index < slots.size
    and describes(slots[index].expectation, call)
    and has_room(slots[index])
    and is_due(slots, index)
}

// One that's owed calls comes first, then the innermost scenario's, then the first declared.
pub spec fn is_preferred(slots: [Slot], index: Int, other: Int) -> Bool {
  if not (0 <= index < slots.size and 0 <= other < slots.size) { return false }
  if is_met(slots[index]) != is_met(slots[other]) { return is_met(slots[other]) }
  depth = slots[index].expectation.depth
  other_depth = slots[other].expectation.depth
  if depth != other_depth { depth > other_depth } else { index <= other }
}

pub spec fn is_first_choice(slots: [Slot], index: Int, call: Call) -> Bool {
  can_take(slots, index, call) and every other in 0..slots.size {
    if can_take(slots, other, call) { is_preferred(slots, index, other) }
  }
}

pub spec fn is_surprising(slots: [Slot], call: Call) -> Bool {
  is_forbidden(slots, call) or every index in 0..slots.size { not can_take(slots, index, call) }
}

// Replies are given in turn, the last one repeats, and with no reply a call returns `none`.
pub spec fn is_reply(reply: Reply, replies: [Reply], earlier_calls: Int) -> Bool {
  if replies.size == 0 { return reply is :give(:nothing) }
  earlier_calls >= 0 and identical(reply, replies[min(earlier_calls, replies.size - 1)])
}
