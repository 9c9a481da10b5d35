// One thread's access to a queue.

part of multiqueue

// The worker's task was canceled, or passed its deadline. `cores.each` cancels it when another
// fails.
pub data Canceled {}

Canceled is Shown {
  fn text(self) -> Text { "a worker of the queue was canceled" }
}

// It's unique because a copy would have the same items in its buffers.
pub unique type Worker<T: Copy + Owned> {
  // The workers are numbered from 0, in the order that they joined.
  pub readonly index: Size,
  plan: Plan,
  rng: random.Rng,
  buffer: BufferSize,

  // Items that were pushed, and aren't in a heap yet.
  outgoing: List<Item<T>> = [],

  // Items that were taken from a heap and haven't been popped yet, with the most urgent last.
  incoming: List<Item<T>> = [],

  // How far the crew had got when this worker last looked.
  progress: Progress = :in_round(0),
  counts: Counts = Counts {},
}

fn Worker.new(index: Size, plan: Plan) -> Worker<T> {
  buffer = BufferSize.new(plan.options.max_buffer, plan.options.redo_tolerance)
  Worker { index, plan, rng: random.stream(plan.options.seed, index), buffer }
}

// Inserts an item. Other workers can't take it until this one's buffer fills, or it calls `flush`,
// or it goes to the heaps for more work. Nothing may be pushed once `pop` has returned none.
pub fn Worker.push(edit self, priority: Int, take value: T) uses Crew, Heaps {
  require not @is_finished()

  @outgoing.push(Item { priority, value })
  @counts.inserted += 1
  if @outgoing.size >= @buffer.items { @flush() }
}

// Removes an item that's among the most urgent. If there's none to take, it waits, since another
// worker may push one. It returns none when all the work is done: the queue is empty, and every
// worker is either in this call or has returned.
pub fn Worker.pop(edit self) -> Item<T>? fails Canceled uses Crew, Heaps, tasks {
  if @incoming.is_empty() {
    @refill()
    @incoming.reverse()
  }

  item = try @incoming.pop()
  @counts.removed += 1
  item
}

// Like `pop`, but replaces the contents of `batch` with a whole buffer of items, the most urgent
// first. That lets the caller's own locks and cache misses serve many items too. Returns false,
// with an empty batch, when all the work is done.
pub fn Worker.pop_batch(edit self, edit batch: List<Item<T>>) -> Bool fails Canceled
    uses Crew, Heaps, tasks {
  batch.clear()
  if @incoming.is_empty() { @refill() } else { @incoming.reverse() }
  swap(edit batch, edit @incoming)
  @counts.removed += batch.size
  not batch.is_empty()
}

// Lets other workers take the items that this one has pushed. Call it before a long job.
pub fn Worker.flush(edit self) uses Crew, Heaps {
  if @outgoing.is_empty() { return }
  was_found_empty = Heaps<T>.insert(@rng.below(@plan.heap_count), edit @outgoing)
  if was_found_empty { Crew<T>.start_round() }
}

// Says that `count` of the popped items repeated work that had been done out of order. If that
// happens too often, this worker's buffers shrink, which tightens the order.
pub fn Worker.mark_redone(edit self, count: Size = 1) {
  @counts.redone += count
  @buffer.count_redone(count)
}

// The most items that each of this worker's buffers takes at present.
pub fn Worker.buffer_size(self) -> Int { @buffer.items }

// Whether this worker has been told that all the work is done.
pub fn Worker.is_finished(self) -> Bool { @progress is :finished }

// Fills `incoming`, with the most urgent item first, unless the queue is finished.
fn Worker.refill(edit self) fails Canceled {
  size_before = @buffer.items
  @buffer.adjust()
  @counts.shrinks += Int(@buffer.items < size_before)

  // The roster relies on this order: flush, find every heap empty, and only then rest.
  @flush()
  while @progress is :in_round(round) {
    if not tasks.may_wait() { fail Canceled {} }
    better = @better_of_two_heaps()
    for offset in 0..@plan.heap_count {
      Heaps<T>.remove((better + offset) % @plan.heap_count, @buffer.items, edit @incoming)
      if not @incoming.is_empty() { return @buffer.count_removed(@incoming.size) }
    }

    @rest(round)
  }
}

fn Worker.better_of_two_heaps(edit self) -> Int {
  count = @plan.heap_count
  if count == 1 { return 0 }
  a = @rng.below(count)
  b = (a + 1 + @rng.below(count - 1)) % count
  top_a = Heaps<T>.top(a) else return b
  top_b = Heaps<T>.top(b) else return a
  if top_a <= top_b { a } else { b }
}

// Waits until the round is over, or the queue is finished.
fn Worker.rest(edit self, round: Size) {
  Crew<T>.rest(@index, round)
  was_woken = @plan.changed.wait_until(() => Crew<T>.progress() != :in_round(round))

  // A canceled worker goes back to its caller, who may push more, so it mustn't count as resting.
  if not was_woken { Crew<T>.start_round() }
  @progress = Crew<T>.progress()
}

fn Worker.leave(edit self) {
  while @incoming.pop() is some(item) { @outgoing.push(item) }
  @flush()
  Crew<T>.add_counts(@counts)
  Crew<T>.leave(@index)
}
