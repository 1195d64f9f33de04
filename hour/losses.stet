// Picks the offers that get the kilowatts which rounding left over.
//
// `sorted.select_nth` does the same job, but its claims don't say which items come first, and
// aren't proved for a list of records.

// The offer at `place` lost `remainder / total` of a kilowatt by rounding down.
pub data Loss { remainder: u64, place: Size, name: Str = "" }

pub inline fn Loss.is_before(self, other: Loss) -> Bool {
  if @remainder == other.remainder { @name < other.name } else { @remainder > other.remainder }
}

// Moves the `count` losses that come first to the front, in no particular order.
pub fn put_first(edit losses: [Loss], count: Size) {
  require count <= losses.size
  claim is_permutation(losses, old losses) and is_split(losses, count)
  claim never panics

  var low: Size = 0, high = losses.size
  for _ in 0..2 * losses.size.bit_width() {
    // Only the losses from `low` to `high` may still be on the wrong side of `count`.
    invariant low <= count <= high <= losses.size
    invariant is_split(losses, low) and is_split(losses, high)

    if count == low or count == high { return }
    pivot = partition(edit losses, low, high)
    if pivot < count { low = pivot + 1 } else { high = pivot }
  }

  // The pivots were unlucky. Sorting keeps the time to n log n.
  losses.sort_with((a, b) => a.is_before(b))
}

// Whether no loss from `at` on comes before one that's ahead of `at`.
pub spec fn is_split(losses: [Loss], at: Int) -> Bool {
  every j, later in losses {
    every i, earlier in losses { not (i < at <= j and later.is_before(earlier)) }
  }
}

// Moves the middle loss of `low..high` to where a sort would put it, and returns that position.
fn partition(edit losses: [Loss], low: Size, high: Size) -> Size {
  require low < high <= losses.size
  proved require is_split(losses, low) and is_split(losses, high)
  claim low <= result < high and is_permutation(losses, old losses)
  claim is_split(losses, low) and is_split(losses, high)
  claim is_split(losses, result) and is_split(losses, result + 1)
  claim never panics

  losses.swap((low + high) / 2, high - 1)
  pivot = copy losses[high - 1]
  var end = low
  for at in low..high - 1 {
    invariant low <= end <= at and is_permutation(losses, old losses)
    invariant is_split(losses, low) and is_split(losses, high) and losses[high - 1] == pivot
    invariant every i in low..at { losses[i].is_before(pivot) == (i < end) }

    if losses[at].is_before(pivot) {
      losses.swap(at, end)
      end += 1
    }
  }

  losses.swap(end, high - 1)
  end
}
