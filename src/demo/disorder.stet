// Measures how far out of order a queue's removals were, by replaying a record of them.
//
// A removal's *rank error* is how many more urgent items it passed over, including those in the
// workers' insertion buffers. It's always 0 for an exact queue on one thread.

import multiqueue
import ./journal { Log }

// How many removals had each rank error, from 0 up to the worst.
pub data Disorder { removals: List<Int> }

pub simd fn measure(logs: [Log]) -> Disorder {
  var waiting = Census.new(journal.highest(logs)), removals = List<Int>()
  journal.replay(logs, (change, base, offsets) => match change {
    :inserted => for offset in offsets { waiting.insert(base + offset) }
    :removed => waiting.remove_batch(base, offsets, rank_error => {
      if rank_error >= removals.size { removals.grow_to(rank_error + 1, 0) }
      removals[rank_error] += 1
    })
  })

  Disorder { removals }
}

// The least rank error that this share of the removals were within, or none if there were none.
pub fn Disorder.percentile(self, percent: multiqueue.Percent) -> Int? {
  wanted = (@removals.sum() * percent).ceil_div(100)
  var seen = 0
  for rank_error, count in @removals {
    seen += count
    if seen >= wanted { return rank_error }
  }

  none
}

const group_size = 256

// Counts the waiting items by priority. One removal's priority is usually close to the last one's,
// so its rank is found by counting only what lies between them.
type Census {
  counts: List<u32>,

  // The totals of each `group_size` counts, for crossing a long way.
  groups: List<Int>,
  cursor: Size = 0,
  below_cursor: Int = 0,

  // Scratch space for `remove_batch`.
  ranks: List<Int> = [],
}

fn Census.new(highest: Size) -> Census {
  Census { counts: List.filled(highest + 1, 0), groups: List.filled(highest / group_size + 1, 0) }
}

inline fn Census.insert(edit self, priority: Size) {
  @counts[priority] += 1
  @groups[priority / group_size] += 1
  @below_cursor += Int(priority < @cursor)
}

// Removes the items in order, and tells `note` how many more urgent ones were waiting for each.
inline fn Census.remove_batch(edit self, base: Size, offsets: [u16], note: fn(Int)) {
  span = Int(offsets[offsets.size - 1]) + 1
  if span > 8 * offsets.size or not offsets.is_sorted() {
    for offset in offsets {
      @move_cursor(base + offset)
      note(@below_cursor)
      @forget(base + offset)
    }

    return
  }

  // One pass gives the rank of each priority as the batch began, with no branch to mispredict. By
  // an item's turn, those before it have gone too, though any that tie with it were never counted.
  @move_cursor(base)
  @ranks.grow_to(span, 0)
  var rank = @below_cursor, gone = 0, previous: u16 = 0
  for offset, count in @counts[base..base + span] {
    @ranks[offset] = rank
    rank += count
  }

  for at, offset in offsets {
    gone = max(gone, at * Int(offset != previous))
    previous = offset
    note(@ranks[offset] - gone)
    @forget(base + offset)
  }
}

// The item can't be below the cursor.
inline fn Census.forget(edit self, priority: Size) {
  @counts[priority] -= 1
  @groups[priority / group_size] -= 1
}

inline fn Census.move_cursor(edit self, priority: Size) {
  if priority >= @cursor {
    @below_cursor += @count_between(@cursor, priority)
  } else {
    @below_cursor -= @count_between(priority, @cursor)
  }

  @cursor = priority
}

// Counts the items from `low` up to but not including `high`.
inline fn Census.count_between(self, low: Size, high: Size) -> Int {
  if high - low <= group_size { return total(@counts[low..high]) }
  (first, last) = (low.ceil_div(group_size), high / group_size)
  ends = total(@counts[low..first * group_size]) + total(@counts[last * group_size..high])
  ends + @groups[first..last].sum()
}

inline fn total(counts: [u32]) -> Int { counts.sum(count => Int(count)) }
