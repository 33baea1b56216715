// The stand-ins' ledger for one run: what's expected of each service, and where each call went.
// Only this module can change it, and the rules about calls are claimed here.
part stand_in_rules

import ./meter { Meter }
import ./patterns { Pattern }
import ./values { Value }

pub data Call { operation: Text, arguments: List<Value>, line: Int }

// `most` is none if there's no upper limit.
pub data Count { least: Size, most: Size? }
  where most is none or (most is some(limit) and least <= limit)

pub type Reply = give(Value) | raise(Value)

// A place in an `in order` sequence. Expectations in the same group may be met in any order, and
// others in the order that they were declared.
pub data Turn { sequence: Size, group: Size }

pub data Expectation {
  operation: Text,  // With its service, as in Bank.charge.
  parameters: List<Text>,
  arguments: List<Pattern<Value>>,
  count: Count,
  replies: List<Reply>,
  turn: Turn? = none,
  depth: Size,  // How many scenarios enclose the one that declared it.
  line: Int,
}

// An expectation, and how many calls it has taken. It only sees the log from the index `since`.
pub data Slot { expectation: Expectation, taken: Size, since: Size }

// A call, and the index of the one slot that took it.
pub data Entry { call: Call, slot: Size }

pub type Ledger {
  pub readonly slots: List<Slot> = [],
  pub readonly log: List<Entry> = [],
  // The first call that nothing took. Nothing clears it.
  pub readonly surprise: Call? = none,
}
  // Each call counts toward one expectation, and nothing else counts.
  claim every entry in @log { entry.slot < @slots.size }
  claim every index in 0..@slots.size { @slots[index].taken == calls_to(@log, index) }
  claim @slots.sum(slot => slot.taken) == @log.size

  // No expectation takes more calls than it allows.
  claim every slot in @slots {
    if slot.expectation.count.most is some(most) { slot.taken <= most }
  }

  // A call never counts toward an expectation that doesn't describe it.
  claim every entry in @log {
    entry.slot < @slots.size and describes(@slots[entry.slot].expectation, entry.call)
  }

  // A sequence never moves past a step that isn't met, and never goes back.
  claim every earlier in 0..@slots.size {
    every later in 0..@slots.size {
      if precedes(@slots, earlier, later) and @slots[later].taken > 0 { is_met(@slots[earlier]) }
    }
  }
  claim every first in 0..@log.size {
    every second in first..@log.size { not precedes(@slots, @log[second].slot, @log[first].slot) }
  }

pub fn Ledger.new() -> Ledger { Ledger {} }

pub fn Expectation.fits(self, call: Call) -> Bool {
  claim result == describes(self, call)

  var work = 0
  @operation == call.operation and patterns.fit_in_turn(@arguments, call.arguments, edit work)
}

// Like `fits`, but pays for the comparison.
fn Expectation.try_on(self, call: Call, edit meter: Meter) -> Bool {
  claim if succeeds { result == describes(self, call) } else { meter.is_overdrawn() }

  meter.count_name(@operation)
  var work = 0
  does_fit =
    @operation == call.operation and patterns.fit_in_turn(@arguments, call.arguments, edit work)
  meter.count(work)
  does_fit
}

pub fn Expectation.is_ban(self) -> Bool { @count.most == 0 }

pub fn Slot.is_owed(self) -> Bool { @taken < @expectation.count.least }

pub fn Slot.is_full(self) -> Bool { @expectation.count.most is some(most) and @taken >= most }

pub fn Ledger.declare(edit self, take expectation: Expectation) {
  claim @slots == old @slots + [Slot { expectation: old expectation, taken: 0, since: @log.size }]
  claim @log == old @log and @surprise == old @surprise

  @slots.push(Slot { expectation, taken: 0, since: @log.size })
}

// Returns the reply, or none if the call is a surprise. One call may be compared with any number of
// large patterns, so the search is paid for as it goes.
pub fn Ledger.receive(edit self, take call: Call, edit meter: Meter) -> Reply? {
  // It only gives up when the run is out of steps, and the call then counts for nothing.
  claim if fails { meter.is_overdrawn() and identical(self, old self) }

  claim if succeeds { (result is none) == is_surprising(old @slots, old call) }

  // A surprise satisfies nothing, and is never forgotten.
  claim if succeeds and result is none {
    @surprise is not none and @slots == old @slots and @log == old @log
  }

  claim if old @surprise is not none { @surprise == old @surprise }

  // Any other call is logged once, for the first expectation in the stated order.
  claim if succeeds and result is not none {
    @surprise == old @surprise
      and @log.last() is some(entry)
      and @log == old @log + [entry]
      and entry.call == old call
      and is_first_choice(old @slots, entry.slot, old call)
  }

  // The reply is that expectation's, and goes by how many calls the log had for it before.
  claim if succeeds and result is some(reply) {
    @log.last() is some(entry)
      and is_reply(reply, @slots[entry.slot].expectation.replies, calls_to(old @log, entry.slot))
  }

  // No expectation is dropped or altered.
  claim @slots.size == (old @slots).size
  claim every index in 0..@slots.size {
    @slots[index].expectation == (old @slots)[index].expectation
  }

  index = @choose(call, edit meter) else {
    if @surprise is none { @surprise = call }
    return none
  }

  reply = @slots[index].next_reply()
  @slots[index].taken += 1
  @log.push(Entry { call, slot: index })
  reply
}

// Replies are given in turn, and the last one repeats.
fn Slot.next_reply(self) -> Reply {
  @expectation.replies.get(@taken) else @expectation.replies.last() else :give(:nothing)
}

fn Ledger.forbids(self, call: Call, edit meter: Meter) -> Bool {
  claim if succeeds { result == is_forbidden(@slots, call) } else { meter.is_overdrawn() }

  for slot in @slots {
    if slot.expectation.is_ban() and slot.expectation.try_on(call, edit meter) { return true }
  }

  false
}

// Returns the first slot that has to be met before this one can take a call.
pub fn Ledger.find_awaited(self, index: Size) -> Size? {
  if @slots[index].expectation.turn is none { return none }
  for earlier in 0..index {
    if @slots[earlier].holds_back(@slots[index]) { return earlier }
  }

  none
}

// Returns the first slot whose calls have moved the sequence past this one.
pub fn Ledger.find_overtaker(self, index: Size) -> Size? {
  if @slots[index].expectation.turn is none { return none }
  for later in index + 1..@slots.size {
    if @slots[later].has_overtaken(@slots[index]) { return later }
  }

  none
}

fn Slot.holds_back(self, later: Slot) -> Bool { @is_owed() and @is_ordered_with(later) }

fn Slot.has_overtaken(self, earlier: Slot) -> Bool { @taken > 0 and @is_ordered_with(earlier) }

fn Slot.is_ordered_with(self, other: Slot) -> Bool {
  @expectation.turn is some(mine)
    and other.expectation.turn is some(theirs)
    and mine.sequence == theirs.sequence
    and mine.group != theirs.group
}

fn Ledger.choose(self, call: Call, edit meter: Meter) -> Size? {
  claim if fails { meter.is_overdrawn() }
  claim if succeeds { (result is none) == is_surprising(@slots, call) }
  claim if succeeds and result is some(index) { is_first_choice(@slots, index, call) }

  meter.count(@slots.size)
  if @forbids(call, edit meter) { return none }
  frontiers = @frontiers()
  var best: Size? = none, has_searched = false
  for index, slot in @slots {
    invariant if best is some(chosen) { chosen < index and can_take(@slots, chosen, call) }
    invariant every other in 0..index {
      if can_take(@slots, other, call) {
        best is some(chosen) and is_preferred(@slots, chosen, other)
      }
    }

    if best is some(chosen) and not slot.outranks(@slots[chosen]) { continue }
    if slot.is_full() or not slot.expectation.try_on(call, edit meter) { continue }
    if @is_outside_frontier(index, frontiers) { continue }

    // One search of a sequence is paid for above, but there may be one for each nested scenario.
    if slot.expectation.turn is not none {
      if has_searched { meter.count(@slots.size) }
      has_searched = true
    }

    if @find_awaited(index) is none and @find_overtaker(index) is none { best = index }
  }

  best
}

// How far a sequence has got. It rules out most of a long sequence's slots without a search for
// each.
data Frontier { first_owed: Size? = none, last_taken: Size? = none }

fn Ledger.frontiers(self) -> Map<Size, Frontier> {
  var frontiers = Map<Size, Frontier>()
  for index, slot in @slots {
    turn = slot.expectation.turn else continue
    edit frontier = frontiers.get_or_insert(turn.sequence, Frontier {})
    if slot.is_owed() and frontier.first_owed is none { frontier.first_owed = index }
    if slot.taken > 0 { frontier.last_taken = index }
  }

  frontiers
}

// The frontier only suggests which slots to look at, so a wrong one would just be slower.
fn Ledger.is_outside_frontier(self, index: Size, frontiers: Map<Size, Frontier>) -> Bool {
  slot = @slots[index]
  turn = slot.expectation.turn else return false
  frontier = frontiers.get(turn.sequence) else return false
  if frontier.first_owed is some(earlier) and earlier < index and @slots[earlier].holds_back(slot) {
    return true
  }

  frontier.last_taken is some(later) and later > index and @slots[later].has_overtaken(slot)
}

fn Slot.outranks(self, other: Slot) -> Bool {
  if @is_owed() != other.is_owed() { return @is_owed() }
  @expectation.depth > other.expectation.depth
}

pub fn Ledger.is_satisfied(self) -> Bool {
  @surprise is none and not @slots.any(slot => slot.is_owed())
}
