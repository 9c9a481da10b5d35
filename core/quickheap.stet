// An exact priority queue for one thread at a time, which takes and gives items in batches.
//
// It's a bucket sort that stops as soon as it has found the first few items. The items are kept in
// unsorted bands of priorities, and only the most urgent band, the *front*, is split further. Once
// the front fits in one block, it's sorted.
//
// A heap moves from core to core, so its time goes on the cache lines that have to follow it.
// That's why a push only hands over its block, which waits in an inbox until one of its items is
// nearly due.

import ./batch { Batch }
import ./blocks { Block, Item, Span, Spares, block_size, no_span, prefetch }

// A band is split straight into *leaves*, which are meant to fit in one block, if there wouldn't be
// too many. A larger one is split into parts that can be.
const leaf_size = 32
const max_leaves = 96
const part_size = 700
const max_parts = 48

// With more bands than this, a binary search is faster than comparing an item with every floor.
const max_scanned_bands = 192

pub type QuickHeap<T: Owned> {
  pub readonly size: Size = 0,
  lowest: Int = Int.max_value(),

  // The items that aren't in a band yet, and the least of their priorities.
  inbox: List<Block<T>> = [],
  inbox_floor: Int = Int.max_value(),

  // Band i has the items of open[i] and full[i], and the last band is the front. None of its items
  // is below floors[i], and none in a later band is above that. A band may be empty.
  floors: List<Int> = [],
  open: List<Block<T>> = [],
  full: List<List<Block<T>>> = [],

  // Whether the front is a single block, with its most urgent item last.
  is_front_sorted: Bool = false,
}

pub fn QuickHeap.new() -> QuickHeap<T> { QuickHeap {} }

// Returns the smallest priority, or none if the heap is empty.
pub fn QuickHeap.top(self) -> Int? {
  if @size == 0 { none } else { @lowest }
}

// Moves all of `items` into the heap.
pub fn QuickHeap.push_all(edit self, edit items: List<Item<T>>, edit spares: Spares<T>) {
  if items.is_empty() { return }
  @size += items.size
  @inbox_floor = min(@inbox_floor, no_span.covering(items).low)
  @lowest = min(@lowest, @inbox_floor)

  // A block of their own would be mostly wasted on a few items.
  are_few = items.size < block_size / 2
  if are_few and edit @inbox.last() is some(block) and block.size + items.size <= block_size {
    while items.pop() is some(item) { block.push(item) }
  } else {
    @inbox.push(replace(edit items, spares.get()))
  }
}

// Adds another heap's items, by moving its blocks.
pub fn QuickHeap.absorb(edit self, take other: QuickHeap<T>) {
  @size += other.size
  @lowest = min(@lowest, other.lowest)
  @inbox_floor = min(@inbox_floor, other.lowest)
  while other.inbox.pop() is some(block) { @inbox.push(block) }
  while other.open.pop() is some(block) { @inbox.push(block) }
  while other.full.pop() is some(full) { @inbox.append(full) }
}

// Moves the `count` most urgent items to the end of `out`, with the most urgent first.
pub fn QuickHeap.pop_into(edit self, count: Size, edit out: Batch<T>, edit spares: Spares<T>) {
  require count <= @size

  if count > leaf_size / 2 {
    for block in @open.last_items(2) { prefetch(block) }
  }

  var wanted: Int = count
  while wanted > 0 {
    @prepare_front(edit spares)
    front = @floors.size - 1
    taken = min(wanted, @open[front].size)
    if taken < wanted and front >= 2 { prefetch(@open[front - 2]) }
    if @is_front_sorted or @open[front].size == 1 {
      out.take_last(edit @open[front], taken)
    } else {
      out.take_most_urgent(edit @open[front], taken, @front_bounds())
      @is_front_sorted = true
    }

    wanted -= taken
    @size -= taken
  }

  @lowest = if @size == 0 { Int.max_value() } else { @find_lowest(edit spares) }
}

fn QuickHeap.find_lowest(edit self, edit spares: Spares<T>) -> Int {
  @prepare_front(edit spares)
  front = @open[@open.size - 1]
  if @is_front_sorted { front[front.size - 1].priority } else { no_span.covering(front).low }
}

fn QuickHeap.front_bounds(self) -> Span {
  front = @floors.size - 1
  Span { low: @floors[front], high: if front > 0 { @floors[front - 1] } else { Int.max_value() } }
}

// Makes the front a single block that holds the heap's most urgent items. The heap can't be empty.
inline fn QuickHeap.prepare_front(edit self, edit spares: Spares<T>) {
  loop {
    is_inbox_due = @floors.size < 2 or @inbox_floor < @front_bounds().high
    if is_inbox_due and not @inbox.is_empty() { @file_inbox(edit spares) }
    front = @floors.size - 1
    if not @full[front].is_empty() {
      @split_front(edit spares)
    } else if @open[front].is_empty() {
      spares.put(@open.remove(front))
      @floors.truncate(front)
      @full.truncate(front)
      @is_front_sorted = false
    } else {
      return
    }
  }
}

inline fn QuickHeap.add_band(edit self, floor: Int, take block: Block<T>) {
  @floors.push(floor)
  @open.push(block)
  @full.push([])
}

inline fn QuickHeap.add_to(edit self, band: Int, take item: Item<T>, edit spares: Spares<T>) {
  if @open[band].size == block_size { seal(edit @open[band], edit @full[band], edit spares) }
  @open[band].push(item)
}

fn seal<T: Owned>(edit open: Block<T>, edit full: List<Block<T>>, edit spares: Spares<T>) {
  full.push(replace(edit open, spares.get()))
}

// Moves each item of the inbox to its band.
simd fn QuickHeap.file_inbox(edit self, edit spares: Spares<T>) {
  if @floors.is_empty() { @add_band(@inbox_floor, spares.get()) }
  front = @floors.size - 1
  front_size = @open[front].size
  if @inbox[0].size >= 8 {
    for band in max(front - block_size, 0)..=front by 2 { @open.prefetch(band) }
  }

  prefetch(@inbox[@inbox.size - 1])
  var bands = [0; block_size]
  while @inbox.pop() is some(popped) {
    var items = popped
    if @inbox.last() is some(next) { prefetch(next) }

    // A large buffer's list isn't reused, or in time every block would take that much memory.
    is_reusable = items.size <= block_size
    while not items.is_empty() {
      count = min(items.size, block_size)
      find_bands(@floors[..front], items.last_items(count), edit bands)
      for at in reverse 0..count {
        band = bands[at]
        @add_to(band, items.pop() else panic("there are that many items"), edit spares)
        @open[band].prefetch(@open[band].size + 4)
      }
    }

    if is_reusable { spares.put(items) }
  }

  @floors[front] = min(@floors[front], @inbox_floor)
  @inbox_floor = Int.max_value()
  if @open[front].size != front_size or not @full[front].is_empty() { @is_front_sorted = false }
}

// An item's band is the number of floors that are above it.
inline fn find_bands<T: Owned>(floors: [Int], items: [Item<T>], edit bands: [Int; block_size]) {
  require items.size <= block_size

  if floors.size > max_scanned_bands or items.size < 8 {
    for at, item in items {
      bands[at] = floors.partition_point(floor => item.priority < floor)
    }

    return
  }

  var priorities = [0; block_size]
  for at, item in items { priorities[at] = item.priority }
  for start in 0..block_size by 32 {
    if start >= items.size { break }
    var row = [0; 32], counts = [0; 32]
    for k in 0..32 { row[k] = priorities[start + k] }
    for floor in floors {
      for k in 0..32 { counts[k] += Int(row[k] < floor) }
    }

    for k in 0..32 { bands[start + k] = counts[k] }
  }
}

// Replaces the front, which has more than one block, with bands of equal widths.
simd fn QuickHeap.split_front(edit self, edit spares: Spares<T>) {
  bounds = @front_bounds()
  front = @floors.size - 1
  var source = @full.remove(front)
  source.push(@open.remove(front))
  @floors.truncate(front)
  span = span_to_split(source, bounds)
  if span.width() == 0 {
    // Equal priorities are in order however they're divided.
    while source.pop() is some(block) { @add_band(span.low, block) }
    return
  }

  most_bands = band_count(source.sum(block => block.size))
  width_bits = (span.width() / u64(most_bands)).bit_width()
  last_part = span.width() >> width_bits
  for part in reverse 0..=last_part {
    @add_band(span.priority_at(u64(part) << width_bits), spares.get())
  }

  edit open = @open[front..]
  edit full = @full[front..]
  while source.pop() is some(popped) {
    var block = popped
    if source.last() is some(next) { prefetch(next) }
    while block.pop() is some(item) {
      band = Int(last_part - (span.offset_of(item.priority) >> width_bits))
      if open[band].size == block_size { seal(edit open[band], edit full[band], edit spares) }
      open[band].push(item)
    }

    spares.put(block)
  }
}

// Returns a span that covers the blocks' items, and that they fill well enough for a split of it to
// separate some. If one block shows that the band's bounds will do, that saves reading the rest.
inline fn span_to_split<T: Owned>(source: [Block<T>], bounds: Span) -> Span {
  prefetch(source[source.size - 1])
  var span = no_span.covering(source[source.size - 2])
  if span.width() > bounds.width() / 2 { return bounds }
  for at, block in source {
    if source.get(at + 1) is some(next) { prefetch(next) }
    span = span.covering(block)
  }

  span
}

// A band's width is rounded up to a power of two, so with fewer than three, one of them could be as
// wide as the band that was split, and the splitting would never end.
fn band_count(size: Size) -> Int {
  claim 3 <= result <= max_leaves

  if size <= leaf_size * max_leaves {
    max(size.ceil_div(leaf_size), 3)
  } else {
    min(size.ceil_div(part_size), max_parts)
  }
}
