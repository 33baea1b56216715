// Counts a run's work, and stops the run at its limit.
import ./values { Mistake }

// Copying or comparing this many items or bytes counts as one step.
const items_per_step = 10

// Handling a name up to this size is part of the step that uses it.
const free_name_bytes = 100

pub type Meter {
  pub readonly max_steps: Int,
  pub readonly steps: Int = 0,
  // Items that have been counted, but don't yet make a whole step.
  loose_items: Int = 0,
}

pub fn Meter.new(max_steps: Int) -> Meter { Meter { max_steps } }

pub fn Meter.is_overdrawn(self) -> Bool { @steps > @max_steps }

// Counts a step that handles this many items or bytes.
pub fn Meter.spend(edit self, items: Int) { @take_steps(1 + items / items_per_step) }

// Counts items or bytes that are handled in the course of a step.
pub fn Meter.count(edit self, items: Int) {
  @loose_items += items
  if @loose_items < items_per_step { return }
  steps = @loose_items / items_per_step
  @loose_items %= items_per_step
  @take_steps(steps)
}

// Counts the work of looking up, comparing or copying a name from the source.
pub fn Meter.count_name(edit self, name: Str) {
  if name.size > free_name_bytes { @count(name.size) }
}

fn Meter.take_steps(edit self, steps: Int) {
  @steps += steps
  if @is_overdrawn() {
    fail Mistake { message: "still running after {@max_steps.with_commas()} steps (--max-steps)" }
  }
}
