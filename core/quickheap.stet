// An exact priority queue for one thread at a time, which takes and gives items in batches.
//
// It's a bucket sort that stops as soon as it has found the first few items. The items are kept in
// unsorted bands of priorities, and only the most urgent band, the *front*, is split further. Once
// the front fits in one block, it's sorted.
//
// A heap moves from core to core, so its time goes on the cache lines that have to follow it.
// That's why a push only hands over its block, which waits in an inbox until one of its items is
// nearly due.

part bands, filing, splitting

import ./batch { Batch }
import ./blocks {
  Block, Item, Span, Spares, all_precede, block_size, is_in_order, is_in_reverse, no_span, prefetch,
}

pub type QuickHeap<T: Owned> {
  pub readonly size: Size = 0,
  lowest: Int = Int.max_value(),
  bands: Bands<T> = Bands {},
}
  claim @bands.is_valid()
  claim @size == @bands.items().size
  claim every item: Item<T> {
    if @bands.copies(item) > 0 { @lowest <= item.priority }
  }
  claim if @size == 0 {
    @lowest == Int.max_value()
  } else {
    any item: Item<T> { @bands.copies(item) > 0 and item.priority == @lowest }
  }

// What the heap holds, in no particular order.
pub spec fn QuickHeap.items(self) -> [Item<T>] {
  claim result.size == @size

  @bands.items()
}

pub fn QuickHeap.new() -> QuickHeap<T> {
  claim result.items().size == 0

  QuickHeap {}
}

// Returns the smallest priority, or none if the heap is empty.
pub fn QuickHeap.top(self) -> Int? {
  claim (result is none) == (@items().size == 0)
  claim if result is some(least) {
    every item in @items() { least <= item.priority }
  }

  claim if result is some(least) {
    any item in @items() { least == item.priority }
  }

  if @size == 0 { none } else { @lowest }
}

// Moves all of `items` into the heap.
pub fn QuickHeap.push_all(edit self, edit items: List<Item<T>>, edit spares: Spares<T>) {
  claim items.size == 0 and @size == old @size + old items.size
  claim is_permutation(@items(), (old self).items() + old items)

  if items.is_empty() { return }
  spec expected = @items() + items
  least = no_span.covering(items).low
  @size += items.size
  @lowest = min(@lowest, least)
  @bands.post(edit items, least, edit spares)
  proof permutation_size(@bands.items(), expected)
}

// Adds another heap's items, by moving its blocks.
pub fn QuickHeap.absorb(edit self, take other: QuickHeap<T>) {
  claim is_permutation(@items(), (old self).items() + other.items())

  spec expected = @items() + other.items()
  QuickHeap { size, lowest, bands } = take other
  @size += size
  @lowest = min(@lowest, lowest)
  @bands.post_all(bands, lowest)
  proof permutation_size(@bands.items(), expected)
}

// Moves the `count` most urgent items to the end of `out`, with the most urgent first.
pub fn QuickHeap.pop_into(edit self, count: Size, edit out: Batch<T>, edit spares: Spares<T>) {
  spec had = (old out).items()

  require count <= @size
  claim @size == old @size - count
  claim out.items().size == had.size + count and identical(out.items()[..had.size], had)
  claim is_permutation(out.items()[had.size..] + @items(), (old self).items())
  claim is_in_order(out.items()[had.size..]) and all_precede(out.items()[had.size..], @items())

  spec before = @items()
  @bands.pop_into(count, edit out, edit spares)
  proof permutation_size(out.items()[had.size..] + @bands.items(), before)
  @size -= count
  spec rest = @bands.items()
  prove all_precede(out.items()[had.size..], rest)
  @lowest = if @size == 0 { Int.max_value() } else { @bands.find_lowest(edit spares) }
  prove is_permutation(@bands.items(), rest)
  proof permutation_size(@bands.items(), rest)
}
