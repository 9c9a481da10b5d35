// A priority queue for many threads, which gives up exact order so that they seldom wait.
//
//     with multiqueue.Queue = multiqueue.new<Text>() {
//       report = multiqueue.run([Item { priority: 0, value: Text("start") }], (edit worker) => {
//         while worker.pop() is some(item) { … worker.push(priority, value) … }
//       })
//     }
//
// It's a MultiQueue: insertions go to a random one of many locked heaps, and removals take the
// better top of two. Each worker buffers both, so that one lock serves a batch of items.

pub module

part crew, heaps, worker

import cores
import random
import tasks
import ./core/buffer_size { BufferSize }
import ./core/quickheap { QuickHeap }
import ./core/roster { Roster }

const default_heaps_per_worker = 4

// A value and its priority. A smaller priority is more urgent.
pub type Item<T: Owned> = quickheap.Item<T>

// The upper limit is the most threads that Stet starts.
pub type WorkerCount = Int where 1 <= it <= 256
pub type Positive = Int where it >= 1
pub type Percent = buffer_size.Percent

pub data Options {
  // How many threads a run has. The default is one for each core.
  workers: WorkerCount? = none,

  // More heaps mean less waiting and a looser order. The default is four for each worker.
  heaps: Positive? = none,

  // The most items in each of a worker's two buffers. With 1, nothing is buffered.
  max_buffer: Positive = 64,

  // A worker's buffers shrink when more than this share of its items are marked as redone, and grow
  // back when at most half as many are.
  redo_tolerance: Percent = 10,

  // Seeds the workers' choices of heaps.
  seed: Int = 0,
}

// Provide this around `run`, with the value that `new` returns. A worker uses the nearest Queue of
// its item type, so don't provide a second one of that type inside a run.
pub port Queue<T: Copy + Owned> {}

// The fields are public only so that `with` can lend them. Leave them alone.
pub type MultiQueue<T: Copy + Owned> { pub heaps: List<LockedHeap<T>>, pub crew: LockedCrew<T> }

pub MultiQueue<T> is Queue<T> {
  with Heaps = edit @heaps
  with Crew = edit @crew
}

// Returns an empty queue.
pub fn new<T: Copy + Owned>(options: Options = Options {}) -> MultiQueue<T> uses tasks {
  worker_count = options.workers else cores.count()
  heap_count = options.heaps else (default_heaps_per_worker * worker_count)
  plan = Plan {
    worker_count,
    heap_count,
    max_buffer: options.max_buffer,
    redo_tolerance: options.redo_tolerance,
    seed: options.seed,
    changed: tasks.Notify.new(),
  }

  MultiQueue {
    heaps: List.filled_by(heap_count, _ => LockedHeap<T>.new()),
    crew: LockedCrew.new(plan),
  }
}

pub data Report<R: Copy + Owned> {
  // What each worker returned, in the order of their indexes.
  results: List<R> = [],

  // The items that this run inserted, including the first ones, and those that it removed.
  inserted: Int = 0,
  removed: Int = 0,

  // The items that are still in the queue, because every worker returned before it was finished.
  // The next run gets them.
  remaining: Int = 0,

  // The items that were marked as redone, and how many times a worker's buffers shrank.
  redone: Int = 0,
  shrinks: Int = 0,
}

// Inserts the `first` items, and calls `work` once on each worker's thread. Only main's own task
// can start threads, so call it from there.
//
// If `work` returns or fails early, the items in its buffers go back in the queue. A failure also
// cancels the other workers, and the run then fails with it.
pub fn run<T: Copy + Owned, R: Copy + Owned, E: Copy>(
  take first: List<Item<T>>,
  work: concurrent fn(edit Worker<T>) -> R fails E,
) -> Report<R> fails E uses Crew, Heaps, tasks {
  plan = Crew<T>.begin()
  var report = Report<R> { inserted: first.size }
  scatter(first, plan)

  var outcomes = OutcomeList<R> {}
  with Outcomes = edit outcomes {
    cores.each(plan.worker_count, index => {
      var worker = Worker<T>.new(index, plan)
      result = work(edit worker) catch e {
        worker.leave()
        fail e
      }

      worker.leave()
      Outcomes<R>.add(Outcome { index, result, counts: worker.counts })
    })
  }

  outcomes.all.sort_by(outcome => outcome.index)
  for outcome in take outcomes.all {
    report.inserted += outcome.counts.inserted
    report.removed += outcome.counts.removed
    report.redone += outcome.counts.redone
    report.shrinks += outcome.counts.shrinks
    report.results.push(outcome.result)
  }

  for heap in 0..plan.heap_count { report.remaining += Heaps<T>.size(heap) }
  report
}

// Puts each item in a random heap, before any worker has started.
fn scatter<T: Copy + Owned>(take items: List<Item<T>>, plan: Plan) {
  var rng = random.stream(plan.seed, plan.worker_count)
  var shares = List.filled_by(plan.heap_count, _ => List<Item<T>>())
  for item in take items { shares[rng.below(plan.heap_count)].push(item) }
  for heap, edit share in shares { _ = Heaps<T>.insert(heap, edit share) }
}

// Carries each worker's result back from its thread.
port Outcomes<R: Copy + Owned> {
  add(take outcome: Outcome<R>)
}

type Outcome<R: Copy + Owned> { index: Int, result: R, counts: Counts }
locked type OutcomeList<R: Copy + Owned> { all: List<Outcome<R>> = [] }

OutcomeList<R> is Outcomes<R> {
  fn add(edit self, take outcome: Outcome<R>) { @all.push(outcome) }
}
