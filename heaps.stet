// The heaps that a queue's workers share, each behind a lock of its own.
//
// A worker that wants a large batch borrows the whole heap, and sorts out its items with no lock
// held. Meanwhile an empty heap stands in, so the others don't wait: their insertions go to the
// stand-in, and their removals to another heap.
//
// A worker in `tasks.isolated` or a pool gets a copy of all that it borrows, which would make each
// batch cost as much as the whole heap. A package can't tell such a worker from one on another
// core. But `cores.each` also runs one *at home*, in the unit of work that made the queue, so a
// heap only lends once that one has come to it.
//
// Such a worker's whole hand is copied at each call too, even its empty slots and spare blocks. So
// a hand goes to a heap without its batch, and keeps few spares once it has seen a heap run out.

part of multiqueue

// A smaller batch is taken under the lock, since a loan costs a second call.
const min_batch_for_loan = 16

// A List of LockedHeaps provides this, and the first argument picks one of them. These claims say
// what each call does to the hand, and LockedHeap's say that the heap gains what the hand loses.
port Heaps<T: Copy + Owned> {
  // Returns the heap's smallest priority, or none if it's empty.
  top(heap: Int) -> Int?

  // Returns true if the heap is empty, and then the next insertion is told that it was found so.
  note_if_empty(heap: Int) -> Bool

  // Moves all of the hand's outgoing items into the heap.
  insert(heap: Int, edit hand: Hand<T>) -> Insertion
    claim hand.has_same_balance(old hand) and hand.outgoing.size == 0
    claim identical(hand.incoming, old hand.incoming)
      and identical(hand.borrowed, old hand.borrowed)

  // Unless the heap's top is above `rival`, either moves a batch of its most urgent items to the
  // hand, or lends it the heap.
  remove(heap: Int, limit: Positive, rival: Int, edit hand: Hand<T>)
    claim hand.has_same_balance(old hand) and identical(hand.outgoing, old hand.outgoing)
    claim hand.borrowed.size == 0
      or identical(hand.incoming, old hand.incoming)
      or old hand.borrowed.size > 0
    claim if (old hand).incoming.is_empty() {
      hand.incoming.size() <= limit and is_in_order(hand.incoming.items())
    }
    claim if old hand.borrowed.size == 0 and hand.borrowed.size == 0 and hand.incoming.is_empty() {
      hand.has_scanned(old hand, heap, rival)
    }

  // Takes back what the hand has borrowed. Returns true if a worker has found the stand-in empty.
  restore(heap: Int, edit hand: Hand<T>) -> Bool
    claim hand.has_same_balance(old hand) and hand.borrowed.size == 0
    claim identical(hand.outgoing, old hand.outgoing)
      and identical(hand.incoming, old hand.incoming)

  remove_all(heap: Int, edit hand: Hand<T>)
    claim hand.has_same_balance(old hand)
    claim identical(hand.outgoing, old hand.outgoing)
      and identical(hand.borrowed, old hand.borrowed)
}

// All the items that one worker holds.
type Hand<T: Copy + Owned> {
  // Whether its worker is in the unit of work that made the queue.
  is_at_home: Bool = false,

  // Items that were pushed, and aren't in a heap yet.
  outgoing: List<Item<T>> = [],

  // Items that were taken from a heap, and haven't been popped yet.
  incoming: Batch<T> = Batch.new(),

  // This is empty except during `take_from`.
  borrowed: QuickHeap<T> = QuickHeap.new(),
  spares: Spares<T> = Spares.new(),

  // What the hand held before each of its calls to a heap, and after. A worker's proofs can't see
  // into the heaps, so these tell them what has gone there.
  held_before: ProofOnly<List<Item<T>>> = proof_only([]),
  held_after: ProofOnly<List<Item<T>>> = proof_only([]),

  // The heaps that it has found empty, since it last put items in one or its worker last rested.
  found_empty: ProofOnly<List<Int>> = proof_only([]),
}

spec fn Hand.items(self) -> [Item<T>] { @outgoing + @incoming.items() + @borrowed.items() }

// The copies of an item that the hand holds or has put in heaps, less those that it has taken from
// them. If nothing is lost or repeated, only a push or a pop changes this.
spec fn Hand.balance(self, item: Item<T>) -> Int {
  @items().count_of(item) + @held_before.count_of(item) - @held_after.count_of(item)
}

spec fn Hand.has_same_balance(self, other: Hand<T>) -> Bool {
  every item: Item<T> { @balance(item) == other.balance(item) }
}

// It holds nothing, and has scanned every heap in vain.
spec fn Hand.is_out_of_work(self, heap_count: Int) -> Bool {
  @items().size == 0 and every heap in 0..heap_count { @found_empty.has(heap) }
}

// Since `before`, it has found this heap empty too, unless the heap may have lost to its rival.
spec fn Hand.has_scanned(self, before: Hand<T>, heap: Int, rival: Int) -> Bool {
  (every other in before.found_empty { @found_empty.has(other) })
    and (rival < Int.max_value() or @found_empty.has(heap))
}

inline fn Hand.note_exchange(edit self, before: ProofOnly<List<Item<T>>>) {
  @held_before = proof_only(@held_before + before)
  @held_after = proof_only(@held_after + @items())
}

// Takes up to `limit` of a heap's most urgent items, unless its top is above `rival`. Returns true
// if a worker found the heap empty meanwhile, and so may be resting.
fn Hand.take_from(edit self, heap: Int, limit: Positive, rival: Int) -> Bool {
  proved require @borrowed.size == 0 and @incoming.is_empty()
  claim @has_same_balance(old self) and identical(@outgoing, old @outgoing)
  claim @borrowed.size == 0 and @incoming.size() <= limit and is_in_order(@incoming.items())
  claim result == (Heaps<T>.restore returned true)
  claim before Heaps<T>.remove(from, _, _, _) { from == heap }
  claim before Heaps<T>.restore(to, _) { to == heap }
  claim if @incoming.is_empty() { @has_scanned(old self, heap, rival) }

  @incoming.trim()
  Heaps<T>.remove(heap, limit, rival, edit self)
  if @borrowed.size == 0 { return false }
  @borrowed.pop_into(batch_size(@borrowed.size, limit), edit @incoming, edit @spares)
  Heaps<T>.restore(heap, edit self)
}

// No more than half of a heap, rounded up, so that one worker can't hoard the last of the work.
fn batch_size(heap_size: Size, limit: Positive) -> Size { min(limit, heap_size.ceil_div(2)) }

type Insertion {
  top: Int?,

  // Whether a worker has found the heap empty since the last insertion, and so may be resting.
  was_found_empty: Bool,
}

pub locked type LockedHeap<T: Copy + Owned> {
  was_found_empty: Bool = false,
  is_used_at_home: Bool = false,

  // If there are no more heaps than workers, it's better to wait for one than to look for another.
  may_lend: Bool,
  items: QuickHeap<T>,

  // This keeps neighboring heaps out of each other's cache lines.
  _padding: [u8; 128] = [0; 128],
}

// Everything that a heap and a hand hold between them.
spec fn LockedHeap.along_with(self, hand: Hand<T>) -> [Item<T>] { @items.items() + hand.items() }

LockedHeap<T> is Heaps<T> {
  fn top(self, _heap: Int) -> Int? {
    claim result == @items.top()

    @items.top()
  }

  fn note_if_empty(edit self, _heap: Int) -> Bool {
    claim result == (@items.size == 0) and identical(@items, old @items)
    claim @was_found_empty == (old @was_found_empty or result)

    if @items.size == 0 { @was_found_empty = true }
    @items.size == 0
  }

  // allow(repeated-copy): if the workers are isolated, a hand only has its buffers
  fn insert(edit self, _heap: Int, edit hand: Hand<T>) -> Insertion {
    claim is_permutation(@along_with(hand), (old self).along_with(old hand))
    claim result.top == @items.top()
    claim result.was_found_empty == old @was_found_empty
    claim hand.found_empty.size == 0

    @items.push_all(edit hand.outgoing, edit hand.spares)
    hand.note_exchange(proof_only((old hand).items()))
    hand.found_empty = proof_only([])
    Insertion { top: @items.top(), was_found_empty: replace(edit @was_found_empty, false) }
  }

  // allow(repeated-copy): if the workers are isolated, a hand only has its buffers
  fn remove(edit self, _heap: Int, limit: Positive, rival: Int, edit hand: Hand<T>) {
    claim is_permutation(@along_with(hand), (old self).along_with(old hand))
    claim @was_found_empty == (old @was_found_empty or old @items.size == 0)
    claim if old hand.borrowed.size == 0 {
      (@items.size < old @items.size) == ((old @items).top() is some(least) and least <= rival)
    }

    claim if (old hand).items().size == 0 { all_precede(hand.incoming.items(), @items.items()) }
    claim if old hand.borrowed.size == 0 { @items.size <= old @items.size }
    claim hand.found_empty == old hand.found_empty + if old @items.size == 0 { [_heap] } else { [] }

    if hand.is_at_home { @is_used_at_home = true }
    top = @items.top() else {
      @was_found_empty = true
      hand.spares.trim()
      hand.found_empty = proof_only(hand.found_empty + [_heap])
      return
    }

    if top > rival { return }
    count = batch_size(@items.size, limit)
    if @may_lend and @is_used_at_home and count >= min_batch_for_loan {
      swap(edit @items, edit hand.borrowed)
    } else {
      @items.pop_into(count, edit hand.incoming, edit hand.spares)
      if @items.size == 0 { hand.spares.trim() }
    }

    hand.note_exchange(proof_only((old hand).items()))
  }

  // allow(repeated-copy): if the workers are isolated, a hand only has its buffers
  fn restore(edit self, _heap: Int, edit hand: Hand<T>) -> Bool {
    claim is_permutation(@along_with(hand), (old self).along_with(old hand))
    claim result == old @was_found_empty
    claim hand.found_empty.size == 0

    // The larger of the two keeps its bands.
    if hand.borrowed.size > @items.size { swap(edit @items, edit hand.borrowed) }
    if hand.borrowed.size > 0 {
      @items.absorb(replace(edit hand.borrowed, QuickHeap<T>.new()))
    }

    hand.note_exchange(proof_only((old hand).items()))
    hand.found_empty = proof_only([])
    replace(edit @was_found_empty, false)
  }

  fn remove_all(edit self, _heap: Int, edit hand: Hand<T>) {
    claim is_permutation(@along_with(hand), (old self).along_with(old hand))
    claim @items.size == 0

    @items.pop_into(@items.size, edit hand.incoming, edit hand.spares)
    hand.note_exchange(proof_only((old hand).items()))
  }
}
