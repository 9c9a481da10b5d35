// Times the queue by itself. Each item that's removed is inserted again a little later, until it
// has been round a set number of times.

import cores
import multiqueue { Item, Options, Worker }
import random

const total_items = 4_000_000

fn recycle(edit worker: Worker<Int>) {
  var rng = random.stream(1, worker.index)
  while worker.pop() is some(item) {
    if item.value > 1 {
      worker.push(item.priority + rng.below(1_000_000), item.value - 1)
    }
  }
}

fn time(label: Str, size: Int, workers: Int, options: Options) {
  var rng = random.new(0)
  first =
    List.filled_by(size, _ => Item { priority: rng.below(1_000_000), value: total_items / size })
  with multiqueue.Queue = multiqueue.new(workers, first, options) {
    began = Clock.monotonic()
    cores.each(workers, _ => multiqueue.join(recycle))
    nanoseconds = 1000 * (Clock.monotonic() - began).micros() / multiqueue.counts<Int>().removed
    Console.print("  {label.pad_end(24)}{nanoseconds} ns an item")
  }
}

fn main() {
  workers = cores.count()
  for size in [1, 10_000, 1_000_000] {
    Console.print("{size.with_commas()} in the queue, and {workers} threads:")
    time("one shared heap", size, workers, Options { heaps: 1, max_buffer: 1 })
    time("one heap and buffers", size, workers, Options { heaps: 1 })
    time("many heaps", size, workers, Options { max_buffer: 1 })
    time("many heaps and buffers", size, workers, Options {})
  }
}
