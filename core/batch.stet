// The items that a worker has taken from a heap, in the order that it will pop them.

part ranking

import ./blocks { Block, Item, Span, all_precede, block_size, is_in_order, is_in_reverse, no_span }

// The slots from `next` to `end` hold the items, and all the others are none. So a sort can move
// each item straight to its place, whatever its type.
pub type Batch<T: Owned> { slots: List<Item<T>?>, next: Size, end: Size }
  where next <= end <= slots.size
  claim every at, slot in @slots { (slot is not none) == (@next <= at < @end) }

pub spec fn Batch.items(self) -> [Item<T>] {
  opaque

  claim result.size == @end - @next

  items_in(@slots[@next..@end])
}

spec fn are_filled<T: Owned>(slots: [Item<T>?]) -> Bool {
  every slot in slots { slot is not none }
}

spec fn items_in<T: Owned>(slots: [Item<T>?]) -> [Item<T>] {
  claim every item: Item<T> { result.count_of(item) == slots.count_of(item) }
  claim if are_filled(slots) {
    result.size == slots.size and every at, slot in slots { identical(slot, some(result[at])) }
  }

  if slots.size == 0 { return [] }
  before = items_in(slots[..slots.size - 1])
  if slots[slots.size - 1] is some(item) { before + [item] } else { before }
}

pub fn Batch.new() -> Batch<T> {
  claim result.items().size == 0

  Batch { slots: [], next: 0, end: 0 }
}

pub fn Batch.size(self) -> Int {
  claim result == @items().size

  @end - @next
}

pub fn Batch.is_empty(self) -> Bool {
  claim result == (@items().size == 0)

  @next == @end
}

pub inline fn Batch.pop(edit self) -> Item<T>? {
  claim (result is none) == ((old self).items().size == 0)
  claim identical(
    (old self).items(),
    if result is some(item) { [item] + @items() } else { @items() },
  )

  if @next == @end { return none }
  @next += 1
  @slots[@next - 1].take()
}

// Moves all the items to the end of `out`, in order.
pub fn Batch.drain(edit self, edit out: List<Item<T>>) {
  claim identical(out, old out + (old self).items()) and @items().size == 0

  spec items = @items()
  for at, edit slot in @slots[@next..@end] {
    invariant identical(out, old out + items[..at])

    out.push(filled(slot.take()))
  }

  @next = @end
}

// Drops the slots of a batch that's empty, so that there are none to copy. Their memory is kept.
pub fn Batch.trim(edit self) {
  require @is_empty()
  claim @items().size == 0

  (@next, @end) = (0, 0)
  @slots.clear()
}

// Adds the last `count` items of a block that's sorted with its most urgent item last.
pub fn Batch.take_last(edit self, edit block: Block<T>, count: Size) {
  require count <= block.size
  claim identical(block, (old block)[..old block.size - count])
  claim identical(@items(), (old self).items() + (old block)[block.size..].reversed())

  @make_room(count)
  for edit slot in @slots[@end..@end + count] { slot = block.pop() }
  @end += count
}

// Adds a block's `count` most urgent items in order, and leaves the rest sorted with the most
// urgent last. All of its priorities have to be within `bounds`.
pub simd fn Batch.take_most_urgent(edit self, edit block: Block<T>, count: Size, bounds: Span) {
  spec had = (old self).items()

  require count <= block.size <= block_size
  claim @items().size == had.size + count and identical(@items()[..had.size], had)
  claim is_permutation(@items()[had.size..] + block, old block)
  claim if bounds.covers(old block) { is_in_order(@items()[had.size..]) and is_in_reverse(block) }
  claim if bounds.covers(old block) { all_precede(@items()[had.size..], block) }

  size = block.size
  @make_room(size)
  edit sorted = @slots[@end..@end + size]
  sort_into(edit block, bounds, edit sorted)
  spec all = items_in(sorted)
  for at in reverse count..size {
    invariant identical(block, all[at..].reversed())

    block.push(filled(sorted[at].take()))
  }

  @end += count
  prove identical(@items(), had + all[..count])
}

inline fn Batch.make_room(edit self, count: Size) {
  claim @end + count <= @slots.size and identical(@items(), (old self).items())

  if @next == @end { (@next, @end) = (0, 0) }
  while @slots.size < @end + count { @slots.push(none) }
}

fn filled<T: Owned>(take slot: Item<T>?) -> Item<T> { slot else panic("this slot has an item") }
