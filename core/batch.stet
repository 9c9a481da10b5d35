// The items that a worker has taken from a heap, in the order that it will pop them.

import ./blocks { Block, Item, Span, block_size, no_span }

// A sort key has this many bits of an item's priority, and then its position in its block.
const key_bits = 24
const position_bits = 6

// The slots from `next` to `end` hold the items, and all the others are none. So a sort can move
// each item straight to its place, whatever its type.
pub type Batch<T: Owned> { slots: List<Item<T>?>, next: Size, end: Size }

pub fn Batch.new() -> Batch<T> { Batch { slots: [], next: 0, end: 0 } }

pub fn Batch.size(self) -> Int { @end - @next }
pub fn Batch.is_empty(self) -> Bool { @next == @end }

pub inline fn Batch.pop(edit self) -> Item<T>? {
  if @next == @end { return none }
  @next += 1
  @slots[@next - 1].take()
}

// Moves all the items to the end of `out`, in order.
pub fn Batch.drain(edit self, edit out: List<Item<T>>) {
  for edit slot in @slots[@next..@end] { out.push(filled(slot.take())) }
  @next = @end
}

// Adds the last `count` items of a block that's sorted with its most urgent item last.
pub fn Batch.take_last(edit self, edit block: Block<T>, count: Size) {
  require count <= block.size

  @make_room(count)
  for edit slot in @slots[@end..@end + count] { slot = block.pop() }
  @end += count
}

// Adds a block's `count` most urgent items in order, and leaves the rest sorted with the most
// urgent last. All of its priorities have to be within `bounds`.
pub simd fn Batch.take_most_urgent(edit self, edit block: Block<T>, count: Size, bounds: Span) {
  require count <= block.size <= block_size

  size = block.size
  @make_room(size)
  edit sorted = @slots[@end..@end + size]
  span = if bounds.width() < 1 << key_bits { bounds } else { no_span.covering(block) }
  lost_bits = max(span.width().bit_width() - key_bits, 0)
  var keys = [i32(0); block_size]
  for at, item in block {
    keys[at] = i32(((span.offset_of(item.priority) >> lost_bits) << position_bits) | u64(at))
  }

  // An item's place is the number of smaller keys. Counting them takes a few vector instructions
  // for each item, with no branch to mispredict.
  var places = [i32(0); block_size]
  match size {
    0..=32 => count_smaller<32>(keys, size, edit places)
    33..=48 => count_smaller<48>(keys, size, edit places)
    else => count_smaller<block_size>(keys, size, edit places)
  }

  while block.pop() is some(item) { sorted[places[block.size]] = item }
  if lost_bits > 0 { insertion_sort(edit sorted) }
  for at in reverse count..size { block.push(filled(sorted[at].take())) }
  @end += count
}

inline fn count_smaller<n>(keys: [i32; block_size], size: Size, edit places: [i32; block_size]) {
  require size <= n

  var row = [i32(0); n], counts = [i32(0); n]
  for k in 0..n { row[k] = keys[k] }
  for key in keys[..size] {
    for k in 0..n { counts[k] += i32(key < row[k]) }
  }

  for k in 0..n { places[k] = counts[k] }
}

inline fn Batch.make_room(edit self, count: Size) {
  if @next == @end { (@next, @end) = (0, 0) }
  while @slots.size < @end + count { @slots.push(none) }
}

// Orders the few items whose priorities differ only in the bits that their keys lost.
fn insertion_sort<T: Owned>(edit slots: [Item<T>?]) {
  for next in 1..slots.size {
    var at = next
    while at > 0 and slots[at - 1] is some(a) and slots[at] is some(b) and a.priority > b.priority {
      slots.swap(at - 1, at)
      at -= 1
    }
  }
}

fn filled<T: Owned>(take slot: Item<T>?) -> Item<T> { slot else panic("this slot has an item") }
