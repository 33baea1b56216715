// The order of closeness, as NOTES.md words it, for the claims. The search has its own version of
// each of these. Keep them apart, so that one slip can't change both.
part of closest

// A missing or an extra argument is a wrong one too.
pub spec fn wrong_arguments(expectation: Expectation, call: Call) -> Int {
  shared = min(expectation.arguments.size, call.arguments.size)
  max(expectation.arguments.size, call.arguments.size)
    - shared
    + misfits_before(expectation, call, shared)
}

pub spec fn misfits_before(expectation: Expectation, call: Call, end: Int) -> Int {
  if end <= 0 or end > expectation.arguments.size or end > call.arguments.size { return 0 }
  is_wrong = not patterns.is_fit(expectation.arguments[end - 1], call.arguments[end - 1])
  misfits_before(expectation, call, end - 1) + if is_wrong { 1 } else { 0 }
}

pub spec fn is_never(slot: Slot) -> Bool { slot.expectation.count.most == 0 }

// The call's own operation comes first, and then one that shares its service or its name. Within
// each of those, a `never` comes last.
pub spec fn tier(slot: Slot, call: Call) -> Int {
  penalty = if is_never(slot) { 1 } else { 0 }
  if slot.expectation.operation == call.operation { return penalty }
  (service, name) = slot.expectation.operation.cut('.')
  (called_service, called_name) = call.operation.cut('.')
  if service == called_service or name == called_name { 2 + penalty } else { 4 + penalty }
}

// Whether a call was of a slot's operation, but went to another slot.
pub spec fn is_stray(ledger: Ledger, wanting: Int, entry: stand_ins.Entry) -> Bool {
  0 <= wanting < ledger.slots.size
    and entry.call.operation == ledger.slots[wanting].expectation.operation
    and entry.slot != wanting
}
