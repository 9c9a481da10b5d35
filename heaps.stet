// The heaps that a queue's workers share, each behind a lock of its own.
//
// A worker that wants a large batch borrows the whole heap, and sorts out its items with no lock
// held. Meanwhile an empty heap stands in, so the others don't wait: their insertions go to the
// stand-in, and their removals to another heap.

part of multiqueue

// A smaller batch is taken under the lock, since a loan costs a second call.
const min_batch_for_loan = 16

// A List of LockedHeaps provides this, and the first argument picks one of them.
port Heaps<T: Copy + Owned> {
  // Returns the heap's smallest priority, or none if it's empty.
  top(heap: Int) -> Int?

  // Moves all of the hand's outgoing items into the heap.
  insert(heap: Int, edit hand: Hand<T>) -> Insertion

  // Unless the heap's top is above `rival`, either moves a batch of its most urgent items to the
  // hand, or lends it the heap.
  remove(heap: Int, limit: Positive, rival: Int, edit hand: Hand<T>)

  // Takes back what the hand has borrowed. Returns true if a worker has found the stand-in empty.
  restore(heap: Int, edit hand: Hand<T>) -> Bool

  remove_all(heap: Int, edit hand: Hand<T>)
}

// All the items that one worker holds.
type Hand<T: Copy + Owned> {
  // Items that were pushed, and aren't in a heap yet.
  outgoing: List<Item<T>> = [],

  // Items that were taken from a heap, and haven't been popped yet.
  incoming: Batch<T> = Batch.new(),

  // This is empty except during `take_from`.
  borrowed: QuickHeap<T> = QuickHeap.new(),
  spares: Spares<T> = Spares.new(),
}

// Takes up to `limit` of a heap's most urgent items, unless its top is above `rival`. Returns true
// if a worker found the heap empty meanwhile, and so may be resting.
fn Hand.take_from(edit self, heap: Int, limit: Positive, rival: Int) -> Bool {
  Heaps<T>.remove(heap, limit, rival, edit self)
  if @borrowed.size == 0 { return false }
  @borrowed.pop_into(batch_size(@borrowed.size, limit), edit @incoming, edit @spares)
  Heaps<T>.restore(heap, edit self)
}

// No more than half of a heap, rounded up, so that one worker can't hoard the last of the work.
fn batch_size(heap_size: Size, limit: Positive) -> Size { min(limit, heap_size.ceil_div(2)) }

type Insertion {
  top: Int?,

  // Whether a worker has found the heap empty since the last insertion, and so may be resting.
  was_found_empty: Bool,
}

pub locked type LockedHeap<T: Copy + Owned> {
  was_found_empty: Bool = false,

  // If there are no more heaps than workers, it's better to wait for one than to look for another.
  may_lend: Bool,
  items: QuickHeap<T>,

  // This keeps neighboring heaps out of each other's cache lines.
  _padding: [u8; 128] = [0; 128],
}

LockedHeap<T> is Heaps<T> {
  fn top(self, _heap: Int) -> Int? { @items.top() }

  fn insert(edit self, _heap: Int, edit hand: Hand<T>) -> Insertion {
    @items.push_all(edit hand.outgoing, edit hand.spares)
    Insertion { top: @items.top(), was_found_empty: replace(edit @was_found_empty, false) }
  }

  fn remove(edit self, _heap: Int, limit: Positive, rival: Int, edit hand: Hand<T>) {
    top = @items.top() else {
      @was_found_empty = true
      return
    }

    if top > rival { return }
    count = batch_size(@items.size, limit)
    if @may_lend and count >= min_batch_for_loan {
      swap(edit @items, edit hand.borrowed)
    } else {
      @items.pop_into(count, edit hand.incoming, edit hand.spares)
    }
  }

  fn restore(edit self, _heap: Int, edit hand: Hand<T>) -> Bool {
    // The larger of the two keeps its bands.
    if hand.borrowed.size > @items.size { swap(edit @items, edit hand.borrowed) }
    if hand.borrowed.size > 0 {
      @items.absorb(replace(edit hand.borrowed, QuickHeap<T>.new()))
    }

    replace(edit @was_found_empty, false)
  }

  fn remove_all(edit self, _heap: Int, edit hand: Hand<T>) {
    @items.pop_into(@items.size, edit hand.incoming, edit hand.spares)
  }
}
