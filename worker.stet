// One thread's access to a queue.

part of multiqueue

// The worker's task was canceled, or passed its deadline. `cores.each` cancels it when another
// fails.
pub data Canceled {}

Canceled is Shown {
  fn text(self) -> Text { "a worker of the queue was canceled" }
}

// The work has run out, but it may not all be done, since a worker panicked or was stopped.
pub data WorkerLost {}

WorkerLost is Shown {
  fn text(self) -> Text { "a worker was lost with the work it held" }
}

// It's unique because a copy would have the same items in its buffers.
pub unique type Worker<T: Copy + Owned> {
  // The workers are numbered from 0, in the order that they joined.
  pub readonly index: Size,
  setup: Setup,
  rng: random.Rng,
  buffer: BufferSize,
  hand: Hand<T>,

  // How far the crew had got when this worker last looked.
  progress: Progress = :running,

  // Items are counted a batch at a time, as they go to or come from a heap.
  counts: Counts = Counts {},
}
  claim @hand.borrowed.size == 0
  claim @buffer.max_items == @setup.options.max_buffer
  claim @buffer.redo_tolerance == @setup.options.redo_tolerance
  claim every method { @index == old @index and identical(@setup, old @setup) }
  claim if @progress is :finished { @hand.items().size == 0 }
  claim if @progress is :incomplete { @hand.incoming.is_empty() }
  claim every method except [pop, pop_batch, refill, find_work, rest] { @progress == old @progress }

// Only these functions make these calls, so their claims cover all of them.
claim never uses Heaps.insert except [Worker.flush_to]
claim never uses Worker.flush_to except [Worker.flush, Worker.flush_and_take]
claim never uses Heaps.restore except [Worker.take_from]
claim never uses Crew.leave except [Worker.leave]

// The crew doesn't wait for a worker that has left, so it can't leave partway through its work.
claim never uses Worker.leave except [join]

// Since `before`, the worker has taken in exactly the `pushed` items and given out the `popped`
// ones. Every other item has only moved between its buffers and the heaps.
spec fn Worker.accounts_for(self, before: Worker<T>, pushed: [Item<T>], popped: [Item<T>]) -> Bool {
  every item: Item<T> {
    @hand.balance(item) == before.hand.balance(item) + pushed.count_of(item) - popped.count_of(item)
  }
}

// Since `before`, its progress has only changed to what the crew last said.
spec fn Worker.follows_crew(self, before: Worker<T>) -> Bool {
  @progress == before.progress or (last Crew<T>.progress returned latest and latest == @progress)
}

// Once it has been told that the work is over, it's never told anything else.
spec fn Worker.keeps_ending(self, before: Worker<T>) -> Bool {
  before.progress is :running or @progress == before.progress
}

fn Worker.new(index: Size, setup: Setup) -> Worker<T> {
  claim result.hand.items().size == 0 and result.hand.found_empty.size == 0
  claim result.index == index and identical(result.setup, setup) and result.progress == :running

  buffer = BufferSize.new(setup.options.max_buffer, setup.options.redo_tolerance)
  hand = Hand<T> { is_at_home: tasks.current_unit() == setup.home }
  Worker { index, setup, rng: random.stream(setup.options.seed, index), buffer, hand }
}

// Inserts an item. Other workers can't take it until this one's buffer fills, or it calls `flush`,
// or it goes to the heaps for more work. Nothing may be pushed once `pop` has returned none.
// What's pushed once it has failed with WorkerLost is left for `drain`.
pub fn Worker.push(edit self, priority: Int, take value: T) uses Crew, Heaps, Identity {
  require not @is_finished()
  claim @accounts_for(old self, [Item { priority, value }], [])
  claim @hand.outgoing.size < @buffer.items

  @check_queue()
  @hand.outgoing.push(Item { priority, value })
  if @hand.outgoing.size >= @buffer.items { @flush() }
}

// Removes an item that's among the most urgent. If there's none to take, it waits, since another
// worker may push one. It returns none when all the work is done: the queue is empty, and every
// worker is either in this call or has returned. If a worker was lost, it fails with WorkerLost
// then instead, and so does every later call.
pub inline fn Worker.pop(edit self) -> Item<T>? fails Canceled | WorkerLost
    uses Crew, Heaps, Identity, tasks {
  claim @accounts_for(old self, [], if succeeds and result is some(item) { [item] } else { [] })
  claim if fails { @hand.items().size == 0 } else { (result is none) == @is_finished() }
  claim (fails WorkerLost(_)) == (@progress is :incomplete)
  claim @follows_crew(old self) and @keeps_ending(old self)

  @check_queue()
  if @hand.incoming.is_empty() { @refill() }
  @hand.incoming.pop()
}

// Like `pop`, but replaces the contents of `batch` with a whole buffer of items, the most urgent
// first. That lets the caller's own locks and cache misses serve many items too. Returns false,
// with an empty batch, when all the work is done.
pub fn Worker.pop_batch(edit self, edit batch: List<Item<T>>) -> Bool fails Canceled | WorkerLost
    uses Crew, Heaps, Identity, tasks {
  claim @accounts_for(old self, [], batch) and @follows_crew(old self)
  claim (fails WorkerLost(_)) == (@progress is :incomplete) and @keeps_ending(old self)
  claim if succeeds {
    result == (batch.size > 0) and result != @is_finished()
  } else {
    batch.size == 0 and @hand.items().size == 0
  }

  @check_queue()
  batch.clear()
  if @hand.incoming.is_empty() { @refill() }
  @hand.incoming.drain(edit batch)
  not batch.is_empty()
}

// Like `pop_batch`, but returns false wherever that would wait, fail or finish.
internal fn Worker.try_pop_batch(edit self, edit batch: List<Item<T>>) -> Bool
    uses Crew, Heaps, Identity, tasks {
  claim @accounts_for(old self, [], batch) and result == (batch.size > 0)

  @check_queue()
  batch.clear()
  if @hand.incoming.is_empty() and @progress is :running and tasks.may_wait() { _ = @try_refill() }
  @hand.incoming.drain(edit batch)
  not batch.is_empty()
}

// Lets other workers take the items that this one has pushed. Call it before a long job.
pub fn Worker.flush(edit self) uses Crew, Heaps, Identity {
  claim @hand.has_same_balance(old @hand) and @hand.outgoing.size == 0
  claim identical(@hand.incoming, old @hand.incoming)

  // Whoever found the heap empty may be resting, and has to be called back.
  claim after Heaps<T>.insert returned done {
    if done.was_found_empty { Crew<T>.request_scan called }
  }

  @check_queue()
  if @hand.outgoing.is_empty() { return }
  insertion = @flush_to(@rng.below(@setup.heap_count))
  announce_items<T>(insertion.was_found_empty)
}

// Says that `count` of the popped items repeated work that had been done out of order. If that
// happens too often, this worker's buffers shrink, which tightens the order.
pub fn Worker.mark_redone(edit self, count: Size = 1) {
  claim identical(@hand, old @hand)

  @counts.redone += count
  @buffer.count_redone(count)
}

// The most items that each of this worker's buffers takes at present.
pub fn Worker.buffer_size(self) -> Int { @buffer.items }

// Whether this worker has been told that all the work is done.
pub fn Worker.is_finished(self) -> Bool { @progress is :finished }

// A call of a port goes to the nearest provider, which may be another queue.
inline fn Worker.check_queue(self) {
  if not Identity<T>.is_queue_of(@setup) {
    panic("a worker was used while another queue of its item type was provided")
  }
}

// Inserts the outgoing items in this heap.
fn Worker.flush_to(edit self, heap: Int) -> Insertion {
  claim @hand.has_same_balance(old @hand) and @hand.outgoing.size == 0
  claim identical(@hand.incoming, old @hand.incoming)

  if @hand.outgoing.is_empty() {
    return Insertion { top: Heaps<T>.top(heap), was_found_empty: false }
  }

  @counts.inserted += @hand.outgoing.size

  // An isolated worker would copy all of its batch, however few items it inserts.
  incoming = replace(edit @hand.incoming, Batch<T>.new())
  insertion = Heaps<T>.insert(heap, edit @hand)
  @hand.incoming = incoming
  insertion
}

// Takes a batch from a heap, unless the work is over.
fn Worker.refill(edit self) fails Canceled | WorkerLost {
  proved require @hand.incoming.is_empty()
  claim @hand.has_same_balance(old @hand) and @hand.incoming.size() <= @buffer.items
  claim if fails { @hand.items().size == 0 } else { @hand.incoming.is_empty() == @is_finished() }
  claim (fails WorkerLost(_)) == (@progress is :incomplete)
  claim @follows_crew(old self) and @keeps_ending(old self)

  @find_work()
  if not @hand.incoming.is_empty() or @progress is :finished { return }

  @flush()
  if @progress is :incomplete { fail WorkerLost {} }
  fail Canceled {}
}

// Takes a batch from a heap, and counts it. Returns false if they're all empty.
inline fn Worker.try_refill(edit self) -> Bool {
  proved require @hand.incoming.is_empty() and @progress is :running
  claim result or @hand.is_out_of_work(@setup.heap_count)
  claim @hand.has_same_balance(old @hand) and @hand.outgoing.size == 0
  claim result != @hand.incoming.is_empty() and @hand.incoming.size() <= @buffer.items

  size_before = @buffer.items
  @buffer.adjust()
  @counts.shrinks += Int(@buffer.items < size_before)
  has_taken = @flush_and_take()
  @counts.removed += @hand.incoming.size()
  @buffer.count_removed(@hand.incoming.size())
  has_taken
}

// Takes from the better of two random heaps, or else from any. Returns false if all are empty.
//
// The first of the two is also the random heap that gets the outgoing items, and the second
// compares the tops itself. So a round takes two locks that another core had last, and not four.
fn Worker.flush_and_take(edit self) -> Bool {
  proved require @hand.incoming.is_empty() and @progress is :running
  claim result or @hand.is_out_of_work(@setup.heap_count)
  claim @hand.has_same_balance(old @hand) and @hand.outgoing.size == 0
  claim result != @hand.incoming.is_empty() and @hand.incoming.size() <= @buffer.items

  // Whoever found the first heap empty is called back, unless it's empty again, as in a chain.
  claim after Heaps<T>.insert(heap, _) returned done {
    if done.was_found_empty {
      Crew<T>.request_scan called or Heaps<T>.note_if_empty(heap) returned true
    }
  }

  first = @rng.below(@setup.heap_count)
  insertion = @flush_to(first)
  has_taken = @take_any(first, insertion.top else Int.max_value())
  announce_items<T>(insertion.was_found_empty and not Heaps<T>.note_if_empty(first))
  has_taken
}

// Takes from a second heap unless its top is above the first's, or else tries them all in turn.
fn Worker.take_any(edit self, first: Size, first_top: Int) -> Bool {
  proved require @hand.items().size == 0 and @progress is :running and first < @setup.heap_count
  claim result or @hand.is_out_of_work(@setup.heap_count)
  claim @hand.has_same_balance(old @hand) and @hand.outgoing.size == 0
  claim result != @hand.incoming.is_empty() and @hand.incoming.size() <= @buffer.items

  count = @setup.heap_count
  if count > 1 and @take_from((first + 1 + @rng.below(count - 1)) % count, first_top) {
    return true
  }

  for offset in 0..count {
    invariant every heap in 0..count {
      if first <= heap < first + offset or heap < first + offset - count {
        @hand.found_empty.has(heap)
      }
    }

    if @take_from((first + offset) % count, Int.max_value()) { return true }
  }

  false
}

// Returns false if the heap is empty, or its top is above `rival`.
fn Worker.take_from(edit self, heap: Int, rival: Int) -> Bool {
  proved require @hand.incoming.is_empty() and @progress is :running
  claim result or @hand.has_scanned(old @hand, heap, rival)
  claim @hand.has_same_balance(old @hand) and identical(@hand.outgoing, old @hand.outgoing)
  claim result != @hand.incoming.is_empty() and @hand.incoming.size() <= @buffer.items

  // A heap looks empty while it's on loan, so whoever rested meanwhile has to be called back.
  claim after Heaps<T>.restore returned true { Crew<T>.request_scan called }

  was_found_empty = @hand.take_from(heap, @buffer.items, rival)
  announce_items<T>(was_found_empty)
  not @hand.incoming.is_empty()
}

fn Worker.leave(edit self) {
  claim @hand.has_same_balance(old @hand) and @hand.items().size == 0
  claim Crew<T>.leave(@index) called
  claim after Crew<T>.leave returned _ { Heaps<T>.insert never called }

  // Items that go back unpopped count neither as removed nor as inserted again.
  @counts.removed -= @hand.incoming.size()
  @counts.inserted -= @hand.incoming.size()
  @hand.incoming.drain(edit @hand.outgoing)
  @flush()
  Crew<T>.add_counts(@counts)
  Crew<T>.leave(@index)
}
