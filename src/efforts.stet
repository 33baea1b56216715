// Counts the work of explaining a failure. The run didn't pay for that, since it only looks as far
// as the first difference. One report shares its Efforts among all its expectations and arguments,
// so that their limits can't add up.
import ./values

// Going into a part, or writing out an item to line it up, takes about as long as comparing this
// many items.
pub const work_per_write = 10

// Both are in items and bytes.
pub data Effort { limit: Size, work: Int = 0 }

// For finding the closest. It's as much as a run may do by default.
pub fn for_searches() -> Effort { Effort { limit: 100_000_000 } }

// For the differences that are shown. It's enough to line up any one pair of lists.
pub fn for_listing() -> Effort { Effort { limit: work_per_write * 2 * values.max_weight } }

pub fn Effort.is_spent(self) -> Bool { @work > @limit }
