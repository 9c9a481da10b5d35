// The heaps that a queue's workers share, each behind a lock of its own.

part of multiqueue

// A List of LockedHeaps provides this, and the first argument picks one of them.
port Heaps<T: Copy + Owned> {
  // Returns the heap's smallest priority, or none if it's empty.
  top(heap: Int) -> Int?

  // Moves all of `items` into the heap. Returns true if a worker has found it empty since the last
  // insertion, and so may be resting.
  insert(heap: Int, edit items: List<Item<T>>) -> Bool

  // Moves up to `limit` of the most urgent items to `out`, in order. It takes no more than half of
  // the heap, rounded up, so that one worker can't hoard the last of the work.
  remove(heap: Int, limit: Size, edit out: List<Item<T>>)

  remove_all(heap: Int, edit out: List<Item<T>>)
}

pub locked type LockedHeap<T: Copy + Owned> {
  items: QuickHeap<T>,

  // This repeats items.top(), so that comparing two heaps reads one cache line of each.
  top_priority: Int?,
  was_found_empty: Bool = false,

  // This keeps neighboring heaps out of each other's cache lines.
  _padding: [u8; 128] = [0; 128],
}

fn LockedHeap.of(take first: List<Item<T>>) -> LockedHeap<T> {
  var items = QuickHeap<T>.new()
  items.push_all(edit first)
  LockedHeap { top_priority: items.top(), items }
}

LockedHeap<T> is Heaps<T> {
  fn top(self, _heap: Int) -> Int? { @top_priority }

  fn insert(edit self, _heap: Int, edit items: List<Item<T>>) -> Bool {
    @items.push_all(edit items)
    @top_priority = @items.top()
    replace(edit @was_found_empty, false)
  }

  fn remove(edit self, _heap: Int, limit: Size, edit out: List<Item<T>>) {
    if @items.size == 0 { @was_found_empty = true }
    @items.pop_into(min(limit, @items.size.ceil_div(2)), edit out)
    @top_priority = @items.top()
  }

  fn remove_all(edit self, _heap: Int, edit out: List<Item<T>>) {
    @items.pop_into(@items.size, edit out)
    @top_priority = none
  }
}
