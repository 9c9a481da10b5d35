// Makes every call that the package offers, with several types of value. importer.sh checks this
// from outside, since generic and inline code is checked afresh in each program that uses it.

import cores
import error
import multiqueue { Item, Options, Worker }
import multiqueue/routing { Link, Network, Question, Search, Start }

data Parcel { label: Text, stops: List<Int> }

fn work<T: Copy + Owned>(edit worker: Worker<T>, value: T) {
  worker.push(worker.index, value)
  worker.flush()
  if worker.pop() is some(item) { worker.push(item.priority, item.value) }

  var batch = List<Item<T>>()
  while worker.pop_batch(edit batch) { worker.mark_redone(batch.size) }
  if not worker.is_finished() or worker.buffer_size() != 64 {
    fail error.other("a worker is wrong")
  }
}

fn use_queue<T: Copy + Owned>(value: T) {
  with multiqueue.Queue = multiqueue.new(2, [Item { priority: 0, value }], Options { heaps: 3 }) {
    cores.each(2, _ => multiqueue.join((edit worker: Worker<T>) => work(edit worker, value)))
    totals = multiqueue.counts<T>()
    if totals.removed != totals.inserted or not multiqueue.drain<T>().is_empty() {
      fail error.other("an item was left")
    }
  }
}

fn use_routing<V: Copy + Owned>(value: V) {
  network = Network.new(2, [Link { from: 0, to: 1, cost: 3, value }])
  question = Question {
    starts: [Start { place: 1, opening_cost: 4 }],
    direction: :inward,
    budget: 7,
    destination: 0,
  }

  var search = Search.new(network, question, 2, Options { heaps: 3 })
  with routing.Searching = edit search {
    cores.each(2, at => if at == 0 { routing.join<V>() } else { routing.join((_: V) => true) })
  }

  answer = search.finish()
  if answer.reached != 2 or answer.cost(0) != 7 or answer.start(0) != 1 or answer.route(0) != [0] {
    fail error.other("an answer is wrong")
  }
}

fn main() {
  use_queue(1)
  use_queue(u8(1))
  use_queue(Text("one"))
  use_queue(Parcel { label: "one", stops: [1] })
  use_routing(1)
  use_routing(Parcel { label: "one", stops: [1] })
}
