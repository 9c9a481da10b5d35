// What one heap does, and how little an isolated worker brings to it.

import sim
import /test/helpers/workers { Call, Starter, UpTo4, UpTo40, jobs, make_calls, through }

fn empty_heaps(count: Size) -> List<LockedHeap<Int>> {
  List.filled_by(count, _ => LockedHeap<Int> {
    items: QuickHeap.new(),
    may_lend: true,
    is_used_at_home: true,
  })
}

fn insert(heap: Int, priorities: [Int]) -> Bool {
  var hand = Hand<Int> { outgoing: priorities.map(priority => Item { priority, value: 0 }) }
  Heaps<Int>.insert(heap, edit hand).was_found_empty
}

fn remove(heap: Int, limit: Positive, rival: Int = Int.max_value()) -> List<Int> {
  var hand = Hand<Int> {}, items = List<Item<Int>>()
  _ = hand.take_from(heap, limit, rival)
  hand.incoming.drain(edit items)
  items.map(item => item.priority)
}

// Removals and loans

test "a removal takes the most urgent items, and at most half of them" {
  with Heaps = empty_heaps(2) {
    _ = insert(0, [5, 3, 9, 1, 7, 8, 2])
    expect Heaps<Int>.top(0) == 1 and Heaps<Int>.top(1) is none
    expect remove(0, 2) == [1, 2]
    expect remove(0, 99) == [3, 5, 7]
    expect Heaps<Int>.top(0) == 8
    expect remove(0, 99) == [8] and remove(0, 99) == [9]
    expect Heaps<Int>.top(0) is none
  }
}

test "only the first insertion after a fruitless removal asks for a wake" {
  with Heaps = empty_heaps(1) {
    expect not insert(0, [1])
    expect remove(0, 1) == [1]
    expect not insert(0, [2])
    expect remove(0, 1) == [2] and remove(0, 1) == []
    expect insert(0, [3])
    expect not insert(0, [4])
  }
}

test "a heap that's noted as empty asks for a wake too" {
  with Heaps = empty_heaps(1) {
    expect Heaps<Int>.note_if_empty(0) and insert(0, [1])
    expect not Heaps<Int>.note_if_empty(0) and not insert(0, [2])
  }
}

test "a heap gives nothing if its rival's top is better" {
  with Heaps = empty_heaps(1) {
    _ = insert(0, [5, 6])
    expect remove(0, 1, rival: 4) == [] and remove(0, 1, rival: 5) == [5]
    expect not insert(0, [1])
  }
}

test "a large batch follows the same rules, through a loan" {
  with Heaps = empty_heaps(1) {
    _ = insert(0, through(0, 199).reversed())
    expect remove(0, 64) == through(0, 63) and remove(0, 999) == through(64, 131)
    expect Heaps<Int>.top(0) == 132
  }
}

test "what's inserted during a loan is kept, and a worker that found nothing is woken" {
  late = through(-each(0, 3, 300), -1)
  with Heaps = empty_heaps(1) {
    var hand = Hand<Int> {}
    _ = insert(0, through(0, 99))
    Heaps<Int>.remove(0, 64, Int.max_value(), edit hand)
    expect hand.borrowed.size == 100

    _ = insert(0, late)
    if late.is_empty() { expect remove(0, 1) == [] }
    expect Heaps<Int>.restore(0, edit hand) == late.is_empty()
    expect hand.borrowed.size == 0

    var removed = List<Int>()
    while Heaps<Int>.top(0) is not none { removed.append(remove(0, 64)) }
    expect removed == late + through(0, 99)
  }
}

// What an isolated worker copies

// Checks how many items go into and come out of each call of a heap.
type LightHands { most_items: Int }

fn LightHands.check(self, hand: Hand<Int>) {
  expect hand.outgoing.size + hand.incoming.size() + hand.borrowed.size <= @most_items
}

LightHands is Heaps<Int> {
  forward top, note_if_empty, remove_all

  fn insert(self, heap: Int, edit hand: Hand<Int>) -> Insertion {
    @check(hand)
    Heaps<Int>.insert(heap, edit hand)
  }

  fn remove(self, heap: Int, limit: Positive, rival: Int, edit hand: Hand<Int>) {
    Heaps<Int>.remove(heap, limit, rival, edit hand)
    @check(hand)
  }

  fn restore(self, heap: Int, edit hand: Hand<Int>) -> Bool {
    @check(hand)
    Heaps<Int>.restore(heap, edit hand)
  }
}

// All that an isolated worker holds is copied at each call, so it mustn't grow with the queue.
test "isolated workers never hold more than their two buffers" (
  starter: Starter,
  workers: UpTo4,
  heaps: UpTo40,
  max_buffer: UpTo40,
) {
  last = 1000
  with Queue = new(workers, jobs(1, last / 2), Options { heaps, max_buffer }),
      Heaps = LightHands { most_items: 2 * max_buffer } {
    starter.run(workers, _ => double_jobs_in_isolation(last))
    expect counts<Int>() == Counts { inserted: last, removed: last }
  }
}

fn double_jobs_in_isolation(last: Int) {
  tasks.isolated(() => join((edit worker: Worker<Int>) => {
    while worker.pop() is some(job) {
      if job.value <= last / 2 { worker.push(job.value, job.value + last / 2) }
    }
  }))
}

type Hundreds = Int where 1 <= it <= 100
type Doublings = Int where 0 <= it <= 20

// Returns the bytes that an isolated worker asks for, on average, each time it makes these calls.
// Before that, it pops some of a burst of items.
fn bytes_for_calls(calls: [Call], burst: Size, popped: Size, options: Options) -> Int {
  with Queue = new(1, jobs(1, burst), options) {
    tasks.isolated(() => join((edit worker: Worker<Int>) => {
      for _ in 0..popped { _ = worker.pop() }
      _ = make_calls(edit worker, calls, 0)
      sim.bytes_allocated(() => for _ in 0..100 { _ = make_calls(edit worker, calls, 0) }) / 100
    }))
  }
}

test "a burst that's over doesn't add to what an isolated worker copies" (
  hundreds: Hundreds,
  heaps: UpTo4,
  doublings: Doublings,
) {
  (burst, options) = (100 * hundreds, Options { heaps, max_buffer: 1 << doublings })
  expect bytes_for_calls([:push, :pop], burst, burst, options)
    <= 2 * bytes_for_calls([:push, :pop], 0, 0, options)
}

test "a batch that an isolated worker has yet to pop doesn't add to what its pushes copy" (
  hundreds: Hundreds,
  heaps: UpTo4,
  doublings: Doublings,
) {
  options = Options { heaps, max_buffer: 1 << doublings }

  // This allows for its spare blocks, of which there are never many.
  expect bytes_for_calls([:push, :flush], 100 * hundreds, 1, options) < 20_000
}
