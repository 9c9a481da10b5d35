// Sorts one block of items, by counting how many go before each one.

part of batch

// A sort key has this many bits of an item's priority, and then its position in its block.
const key_bits = 24
const position_bits = 6

type PerItem = [i32; block_size]

// Moves a block's items to as many empty slots, with the most urgent first.
inline fn sort_into<T: Owned>(edit block: Block<T>, bounds: Span, edit sorted: [Item<T>?]) {
  proved require sorted.size == block.size <= block_size
  proved require every slot in sorted { slot is none }
  claim block.size == 0 and are_filled(sorted)
  claim is_permutation(items_in(sorted), old block)
  claim if bounds.covers(old block) { is_in_order(items_in(sorted)) }

  span = if bounds.width() < 1 << key_bits { bounds } else { no_span.covering(block) }
  lost_bits = max(span.width().bit_width() - key_bits, 0)
  keys = keys_of(block, span, lost_bits)
  places = places_of(keys, block.size)
  scatter(edit block, places, edit sorted)
  if lost_bits > 0 { insertion_sort(edit sorted) }
}

inline fn keys_of<T: Owned>(items: [Item<T>], span: Span, lost_bits: Size) -> PerItem {
  proved require items.size <= block_size
  claim every at in 0..items.size { result[at] % block_size == at }
  claim every at, item in items {
    if lost_bits == 0 and span.covers(items) {
      result[at] == (item.priority - span.low) * block_size + at
    }
  }

  var keys = [i32(0); block_size]
  for at, item in items {
    keys[at] = i32(((span.offset_of(item.priority) >> lost_bits) << position_bits) | u64(at))
  }

  keys
}

// An item's place is the number of smaller keys. Counting them takes a few vector instructions for
// each item, with no branch to mispredict.
inline fn places_of(keys: PerItem, size: Size) -> PerItem {
  proved require size <= block_size
  claim every at in 0..size { 0 <= result[at] < size }
  claim every a in 0..size {
    every b in 0..size {
      if keys[a] < keys[b] { result[a] < result[b] }
    }
  }

  var places = [i32(0); block_size]
  match size {
    0..=32 => count_smaller<32>(keys, size, edit places)
    33..=48 => count_smaller<48>(keys, size, edit places)
    else => count_smaller<block_size>(keys, size, edit places)
  }

  places
}

inline fn count_smaller<n>(keys: PerItem, size: Size, edit places: PerItem) {
  require size <= n
  claim every at in 0..size { 0 <= places[at] < size }
  claim every a in 0..size {
    every b in 0..size {
      if keys[a] < keys[b] { places[a] < places[b] }
    }
  }

  var row = [i32(0); n], counts = [i32(0); n]
  for k in 0..n { row[k] = keys[k] }
  for done, key in keys[..size] {
    invariant every k in 0..size { 0 <= counts[k] <= done - Int(k < done) }
    invariant every a in 0..size {
      every b in 0..size {
        if keys[a] < keys[b] { counts[a] + Int(a < done) <= counts[b] }
      }
    }

    for k in 0..n { counts[k] += i32(key < row[k]) }
  }

  for k in 0..n { places[k] = counts[k] }
}

// Moves each item to its place, which no other item has.
inline fn scatter<T: Owned>(edit block: Block<T>, places: PerItem, edit slots: [Item<T>?]) {
  spec given = old block

  proved require slots.size == block.size <= block_size
  proved require every slot in slots { slot is none }
  proved require every at in 0..block.size { 0 <= places[at] < block.size }
  proved require every a in 0..block.size {
    every b in 0..a { places[a] != places[b] }
  }

  claim block.size == 0 and are_filled(slots)
  claim every item: Item<T> { slots.count_of(item) == given.count_of(item) }
  claim every place, slot in slots {
    any at, item in given { places[at] == place and identical(slot, some(item)) }
  }

  while block.pop() is some(item) {
    invariant every at in 0..block.size { slots[places[at]] is none }
    invariant slots.count(slot => slot is none) == block.size
    invariant every each: Item<T> {
      slots.count_of(each) + block.count_of(each) == given.count_of(each)
    }

    slots[places[block.size]] = item
  }
}

// Orders the few items whose priorities differ only in the bits that their keys lost.
fn insertion_sort<T: Owned>(edit slots: [Item<T>?]) {
  proved require are_filled(slots)
  claim are_filled(slots) and is_permutation(slots, old slots)
  claim every b in 0..slots.size {
    every a in 0..b { priority_in(slots[a]) <= priority_in(slots[b]) }
  }

  for next in 1..slots.size {
    invariant are_filled(slots) and is_permutation(slots, old slots)

    var at = next
    while at > 0 and slots[at - 1] is some(a) and slots[at] is some(b) and a.priority > b.priority {
      invariant every j in 0..next + 1 {
        every i in 0..j { j == at or priority_in(slots[i]) <= priority_in(slots[j]) }
      }

      slots.swap(at - 1, at)
      at -= 1
    }
  }
}

spec fn priority_in<T: Owned>(slot: Item<T>?) -> Int { slot?.priority else 0 }
