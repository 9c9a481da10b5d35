// A priority queue for many threads, which gives up exact order so that they seldom wait.
//
//     with multiqueue.Queue = multiqueue.new(4, [Item { priority: 0, value: start }]) {
//       cores.each(4, _ => multiqueue.join((edit worker: Worker<Job>) => {
//         while worker.pop() is some(item) { … worker.push(priority, job) … }
//       }))
//     }
//
// It's a MultiQueue: insertions go to a random one of many locked heaps, and removals take the
// better top of two. Each worker buffers both, so that one lock serves a batch of items.

pub module

part crew, heaps, resting, worker, proofs/any_order

import random
import tasks
import ./core/batch { Batch }
import ./core/blocks { Block, Spares, all_precede, block_size, is_in_order }
import ./core/buffer_size { BufferSize }
import ./core/quickheap { QuickHeap }
import ./core/roster { Roster, Activity }

const default_heaps_per_worker = 4

// A value and its priority. A smaller priority is more urgent.
pub type Item<T: Owned> = blocks.Item<T>

pub type Positive = Int where it >= 1
pub type Percent = buffer_size.Percent

pub data Options {
  // More heaps mean less waiting and a looser order. The default is four for each worker.
  heaps: Positive? = none,

  // The most items in each of a worker's two buffers. With 1, nothing is buffered.
  max_buffer: Positive = 64,

  // A worker's buffers shrink when more than this share of its items are marked as redone, and grow
  // back when at most half as many are.
  redo_tolerance: Percent = 10,

  // Seeds the workers' choices of heaps.
  seed: Int = 0,
}

// Provide this around the call that starts the workers, with the value that `new` returns. A second
// Queue of the same item type hides the first, and a worker panics if it's used while its own is
// hidden.
pub port Queue<T: Copy + Owned> {}

// The fields are public only so that `with` can lend them. Leave them alone.
pub type MultiQueue<T: Copy + Owned> {
  pub heaps: List<LockedHeap<T>>,
  pub crew: LockedCrew<T>,
  pub key: QueueKey<T>,
}

spec fn copies_in_heaps<T: Copy + Owned>(heaps: [LockedHeap<T>], item: Item<T>) -> Int {
  heaps.sum(heap => heap.items.items().count_of(item))
}

pub MultiQueue<T> is Queue<T> {
  with Heaps = edit @heaps
  with Crew = edit @crew
  with Identity = @key
}

// Says which queue is provided. It has no lock, so a worker can afford to ask on every call.
port Identity<T: Copy + Owned> {
  is_queue_of(setup: Setup) -> Bool
}

// A Notify serves as a queue's name, since `Notify.new` never returns the same one twice.
pub type QueueKey<T: Copy + Owned> { name: tasks.Notify }

QueueKey<T> is Identity<T> {
  fn is_queue_of(self, setup: Setup) -> Bool { setup.name == @name }
}

// Returns a queue that holds the `first` items, for exactly `worker_count` calls of `join`.
pub fn new<T: Copy + Owned>(
  worker_count: Positive,
  take first: List<Item<T>> = [],
  options: Options = Options {},
) -> MultiQueue<T> uses tasks {
  claim every item: Item<T> { copies_in_heaps(result.heaps, item) == first.count_of(item) }
  claim result.crew.setup.heap_count == result.heaps.size and result.crew.setup.options == options
  claim identical(result.crew.roster, Roster.new(worker_count))

  heap_count = options.heaps else (default_heaps_per_worker * worker_count)
  name = tasks.Notify.new()
  setup = Setup { options, heap_count, home: tasks.current_unit(), name }
  crew = LockedCrew<T> {
    setup,
    roster: Roster.new(worker_count),
    bells: Bells.new(worker_count),
    counts: Counts { inserted: first.size },
  }

  var rng = random.stream(options.seed, worker_count), heaps = List<LockedHeap<T>>()
  for items in take deal(first, heap_count, edit rng) {
    heaps.push(LockedHeap { items, may_lend: heap_count > worker_count })
  }

  MultiQueue { heaps, crew, key: QueueKey { name } }
}

// Puts each item in a random one of some new heaps.
fn deal<T: Copy + Owned>(
  take items: List<Item<T>>,
  heap_count: Positive,
  edit rng: random.Rng,
) -> List<QuickHeap<T>> {
  claim result.size == heap_count
  claim every item: Item<T> {
    result.sum(heap => heap.items().count_of(item)) == items.count_of(item)
  }

  var heaps = List.filled_by(heap_count, _ => QuickHeap<T>.new())
  var shares = List.filled_by(heap_count, _ => Block<T>()), spares = Spares<T>.new()
  for at, item in take items {
    invariant every each: Item<T> {
      heaps.sum(heap => heap.items().count_of(each)) + shares.sum(share => share.count_of(each))
        == (old items)[..at].count_of(each)
    }

    heap = rng.below(heap_count)
    shares[heap].push(item)
    if shares[heap].size == block_size { heaps[heap].push_all(edit shares[heap], edit spares) }
  }

  for heap in 0..heap_count {
    invariant every each: Item<T> {
      heaps.sum(one => one.items().count_of(each)) + shares.sum(share => share.count_of(each))
        == (old items).count_of(each)
    }

    invariant every done in 0..heap { shares[done].size == 0 }

    heaps[heap].push_all(edit shares[heap], edit spares)
  }

  heaps
}

// Calls `work` as one of the queue's workers. The queue can't finish until all of them have joined,
// so they have to run at the same time, as they do under `cores.each` or `tasks.each_index`.
//
// If `work` returns or fails early, the items in its buffers go back for the other workers. If it
// panics or is stopped in a unit of work before the queue has finished, the items that it holds
// are lost. The others then do the rest of the work, and their `pop` fails with WorkerLost. The
// queue can't know of a thread that dies before it calls `join`, so the others wait for that one.
//
// Run either all of the workers in `tasks.isolated` or none. If only some are, a large queue is
// very slow unless it has no more heaps than workers.
pub fn join<T: Copy + Owned, R: Owned, E>(work: fn(edit Worker<T>) -> R fails E) -> R fails E
    uses Crew, Heaps, Identity, tasks {
  // However the work ends, what's in the buffers goes back.
  claim Worker.leave called

  // It acts as the worker that the crew says it is, with the queue's own options.
  claim before Worker<T>.new(as_index, by_setup) {
    last Crew<T>.join returned some((given_index, given_setup))
      and as_index == given_index
      and identical(by_setup, given_setup)
  }

  (index, setup) = Crew<T>.join() else panic("more workers joined than the queue was made for")
  var worker = Worker<T>.new(index, setup)
  result = work(edit worker) catch e {
    worker.leave()
    fail e
  }

  worker.leave()
  result
}

pub data Counts {
  // The items that were inserted, including the first ones, and those that were removed. Once the
  // queue has finished, these are equal.
  inserted: Int = 0,
  removed: Int = 0,

  // The items that were marked as redone, and how many times a worker's buffers shrank.
  redone: Int = 0,
  shrinks: Int = 0,
}

// Returns the queue's totals. A worker's own counts are added when its `join` returns or fails.
pub fn counts<T: Copy + Owned>() -> Counts uses Crew { Crew<T>.totals() }

// Removes and returns what's in the heaps, with the most urgent item first. Once every `join` has
// ended, that's all the work that the workers left undone, apart from what any lost ones held.
pub fn drain<T: Copy + Owned>() -> List<Item<T>> uses Crew, Heaps {
  claim Hand<T>.empty_heaps.calls.size == 1
  claim last Hand<T>.empty_heaps returned taken and is_permutation(result, taken)
  claim is_in_order(result)

  var hand = Hand<T> {}
  var items = hand.empty_heaps()
  Crew<T>.add_counts(Counts { removed: items.size })
  items.sort_by_int(item => item.priority)
  items
}

// Returns the items of every heap.
fn Hand.empty_heaps(edit self) -> List<Item<T>> {
  proved require @items().size == 0
  claim last Crew<T>.heap_count returned count
    and every heap in 0..count { Heaps<T>.remove_all(heap) called }

  // The list has exactly what the hand has taken from the heaps.
  claim @items().size == 0 and every item: Item<T> {
    result.count_of(item) + @balance(item) == (old self).balance(item)
  }

  var items = List<Item<T>>()
  for heap in 0..Crew<T>.heap_count() {
    Heaps<T>.remove_all(heap, edit self)
    @incoming.drain(edit items)
  }

  items
}
