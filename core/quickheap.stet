// An exact priority queue for one thread at a time, which takes and gives items in batches.
//
// It's a quicksort that stops as soon as it has found the first few items. The items are kept in
// unsorted bands of priorities, and only the most urgent band is split further. A push appends to
// one band, and a split reads one from end to end. So when the heap moves to another core, far
// fewer cache lines follow it than for a binary heap, which made it two to four times as fast.

import random

// The front band is split until it has at most this many items, and is then sorted.
const max_front_size = 16

// A value that's waiting its turn. A smaller priority is more urgent.
pub data Item<T: Owned> { priority: Int, value: T }

// No item in bands[i] is below floors[i], and no item in a later band is above it. The band after
// the last floor is the front. It's sorted with the most urgent item last, and it's empty only if
// the heap is. Any bands after the front are empty, and are kept for their memory.
pub type QuickHeap<T: Owned> {
  pub readonly size: Size,
  floors: List<Int>,
  bands: List<List<Item<T>>>,
  rng: random.Rng,
}

pub fn QuickHeap.new() -> QuickHeap<T> {
  QuickHeap { size: 0, floors: [], bands: [[]], rng: random.new(0) }
}

// Returns the smallest priority, or none if the heap is empty.
pub fn QuickHeap.top(self) -> Int? { @bands[@floors.size].last()?.priority }

// Moves all of `items` into the heap.
pub fn QuickHeap.push_all(edit self, edit items: List<Item<T>>) {
  front_size = @bands[@floors.size].size
  @size += items.size
  while items.pop() is some(item) {
    band = @floors.partition_point(floor => item.priority < floor)
    @bands[band].push(item)
  }

  if @bands[@floors.size].size > front_size { @prepare_front() }
}

// Moves the `count` most urgent items to the end of `out`, with the most urgent first.
pub fn QuickHeap.pop_into(edit self, count: Size, edit out: List<Item<T>>) {
  require count <= @size

  @size -= count
  for _ in 0..count {
    edit front = @bands[@floors.size]
    out.push(front.pop() else panic("the front is empty only if the heap is"))
    if front.is_empty() and @floors.pop() is not none { @prepare_front() }
  }
}

fn QuickHeap.prepare_front(edit self) {
  while @bands[@floors.size].size > max_front_size {
    front = @floors.size
    if @bands.size == front + 1 { @bands.push([]) }
    pivot = choose_pivot(@bands[front], edit @rng)
    split(edit @bands[front], pivot, edit @bands[front + 1])
    @floors.push(pivot)
  }

  sort_urgent_last(edit @bands[@floors.size])
}

// Returns the median of a random item from each third, so that no ordinary pattern of priorities
// is slow. They're three different items, so `split` leaves at least one on each side.
fn choose_pivot<T: Owned>(items: [Item<T>], edit rng: random.Rng) -> Int {
  third = items.size / 3
  offset = rng.below(third)
  a = items[offset].priority
  b = items[third + offset].priority
  c = items[2 * third + offset].priority
  max(min(a, b), min(max(a, b), c))
}

// Moves the items that are below the pivot from `high` to `low`. Every second one that equals the
// pivot moves too, starting with the first, so a band of equal priorities is halved.
fn split<T: Owned>(edit high: List<Item<T>>, pivot: Int, edit low: List<Item<T>>) {
  var kept = 0, keeps_next_tie = false
  for at in 0..high.size {
    // This has no branch on the priority, since it would be mispredicted half of the time.
    priority = high[at].priority
    is_tie = priority == pivot
    high.swap(at, kept)
    kept += Int((priority > pivot) | (is_tie & keeps_next_tie))
    keeps_next_tie = keeps_next_tie != is_tie
  }

  while high.size > kept and high.pop() is some(item) { low.push(item) }
}

// An insertion sort, since the front is short and often nearly sorted.
fn sort_urgent_last<T: Owned>(edit items: [Item<T>]) {
  for next in 1..items.size {
    var at = next
    while at > 0 and items[at - 1].priority < items[at].priority {
      items.swap(at - 1, at)
      at -= 1
    }
  }
}
