// Times the queue under a steady load. A million items are waiting at the start, and 100 million
// are popped, each leading to none, one or two of a later priority.

import cli
import cores
import multiqueue { Item, Positive, Worker }
import random

// Times the queue under a steady load.
data Arguments {
  waiting: Positive = 1_000_000,  // the items at the start
  pushes: Size = 99_000_000,      // the items that are pushed later
  spread: Positive = 1_000_000,   // the first priorities are below this
  delay: Positive = 1_000_000,    // how much later a pushed item may be
}

Arguments is cli.Cli

// The workers draw on this in lots, so that they all stop pushing at about the same time.
locked port Budget = Pushes { draw }

type Pushes { left: Size }

fn Pushes.draw(edit self) -> Size {
  lot = min(@left, 10_000)
  @left -= lot
  lot
}

fn work(edit worker: Worker<Int>, delay: Positive) {
  var rng = random.stream(1, worker.index), lot = Budget.draw()
  while worker.pop() is some(item) {
    for _ in 0..rng.below(3) {
      if lot == 0 { break }
      worker.push(item.priority + 1 + rng.below(delay), item.value)
      lot -= 1
      if lot == 0 { lot = Budget.draw() }
    }
  }
}

fn main() -> u8 {
  load = cli.read<Arguments>("steady") catch e { return cli.report(e) }
  workers = cores.count()
  var rng = random.new(0)
  first = List.filled_by(load.waiting, value => Item { priority: rng.below(load.spread), value })
  began = Clock.monotonic()
  with multiqueue.Queue = multiqueue.new(workers, first), Budget = Pushes { left: load.pushes } {
    cores.each(
      workers,
      _ => multiqueue.join((edit worker: Worker<Int>) => work(edit worker, load.delay)),
    )
    removed = multiqueue.counts<Int>().removed
    Console.print("{removed.with_commas()} items in {(Clock.monotonic() - began).ms()} ms")
  }

  0
}
