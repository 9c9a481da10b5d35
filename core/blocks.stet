// Items are kept in small blocks, which pass between buffers and heaps without being copied.

pub const block_size = 64

// Enough for splitting a band, which is when a thread needs many blocks at once.
const max_spare_blocks = 256

// Enough for a chain of single jobs.
const few_spare_blocks = 2

// A value that's waiting its turn. A smaller priority is more urgent.
pub data Item<T: Owned> { priority: Int, value: T }

pub type Block<T: Owned> = List<Item<T>>

// Whether the most urgent item is first.
pub spec fn is_in_order<T: Owned>(items: [Item<T>]) -> Bool {
  every later in 0..items.size {
    every earlier in 0..later { items[earlier].priority <= items[later].priority }
  }
}

// Whether the most urgent item is last.
pub spec fn is_in_reverse<T: Owned>(items: [Item<T>]) -> Bool {
  every later in 0..items.size {
    every earlier in 0..later { items[earlier].priority >= items[later].priority }
  }
}

// Whether no item of `first` is less urgent than any of `rest`.
pub spec fn all_precede<T: Owned>(first: [Item<T>], rest: [Item<T>]) -> Bool {
  every a in first {
    every b in rest { a.priority <= b.priority }
  }
}

// One thread's empty blocks. It writes to those that it has just read, which are in its own cache.
pub type Spares<T: Owned> { blocks: List<Block<T>> }
  claim every block in @blocks { block.size == 0 }

pub fn Spares.new() -> Spares<T> { Spares { blocks: [] } }

pub fn Spares.get(edit self) -> Block<T> {
  claim result.size == 0

  if @blocks.pop() is some(block) { return block }
  var block = Block<T>()
  block.reserve_exact(block_size)
  block
}

pub fn Spares.put(edit self, take block: Block<T>) {
  require block.is_empty()

  if @blocks.size < max_spare_blocks { @blocks.push(block) }
}

pub fn Spares.trim(edit self) { @blocks.truncate(few_spare_blocks) }

// Starts to fetch a block, which another core probably wrote.
pub fn prefetch<T: Owned>(block: [Item<T>]) {
  for at in 0..min(block.size, block_size) by 4 { block.prefetch(at) }
}

// The priorities from `low` to `high`, including both.
pub data Span { low: Int, high: Int }

pub spec fn Span.covers<T: Owned>(self, items: [Item<T>]) -> Bool {
  every item in items { @low <= item.priority <= @high }
}

// The span of no items, which any other one covers.
pub const no_span = Span { low: Int.max_value(), high: Int.min_value() }

// Returns the least span that covers this one and the items.
pub simd fn Span.covering<T: Owned>(self, items: [Item<T>]) -> Span {
  claim result.covers(items) and result.low <= @low and result.high >= @high
  claim result.low == @low or any item in items { item.priority == result.low }
  claim result.high == @high or any item in items { item.priority == result.high }

  var low = @low, high = @high
  for item in items {
    (low, high) = (min(low, item.priority), max(high, item.priority))
  }

  Span { low, high }
}

// How far above `low` a priority of the span is. That may not fit an Int, but it always fits a u64,
// so the wrapped difference is exact.
pub fn Span.offset_of(self, priority: Int) -> u64 {
  claim if priority >= @low { result == priority - @low }

  u64.wrap(priority) -% u64.wrap(@low)
}

pub fn Span.priority_at(self, offset: u64) -> Int { Int(i128(@low) + offset) }
pub fn Span.width(self) -> u64 { @offset_of(@high) }
