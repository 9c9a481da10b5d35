// Makes every call that the package offers, with several types of value. importer.sh checks this
// from outside, since generic and inline code is checked afresh in each program that uses it.

import cores
import error
import multiqueue { Item, Options, Worker }

data Parcel { label: Text, stops: List<Int> }

fn work<T: Copy + Owned>(edit worker: Worker<T>, value: T) {
  worker.push(worker.index, value)
  worker.flush()
  if worker.pop() is some(item) { worker.push(item.priority, item.value) }

  var batch = List<Item<T>>()
  while worker.pop_batch(edit batch) { worker.mark_redone(batch.size) }
  if not worker.is_finished() or worker.buffer_size() != 64 {
    fail error.other("a worker is wrong")
  }
}

fn use_queue<T: Copy + Owned>(value: T) {
  with multiqueue.Queue = multiqueue.new(2, [Item { priority: 0, value }], Options { heaps: 3 }) {
    cores.each(2, _ => multiqueue.join((edit worker: Worker<T>) => work(edit worker, value)))
    totals = multiqueue.counts<T>()
    if totals.removed != totals.inserted or not multiqueue.drain<T>().is_empty() {
      fail error.other("an item was left")
    }
  }
}

fn main() {
  use_queue(1)
  use_queue(u8(1))
  use_queue(Text("one"))
  use_queue(Parcel { label: "one", stops: [1] })
}
