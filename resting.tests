// Resting workers cost the others little, and yet are called back for every job that's shared.

import cores
import sim
import /test/helpers/workers { Count, Starter, UpTo24, UpTo4, UpTo40, item, through }

// Idle workers do little

// Counts the attempts to remove items, which is where a worker with nothing to do spends its time.
locked port Attempts = Count { add, total }

type CountedHeaps {}

CountedHeaps is Heaps<Int> {
  forward top, note_if_empty, insert, restore, remove_all

  fn remove(self, heap: Int, limit: Positive, rival: Int, edit hand: Hand<Int>) {
    Attempts.add(1)
    Heaps<Int>.remove(heap, limit, rival, edit hand)
  }
}

// What a worker does once it has pushed the next job of a chain.
type Habit = carries_on | flushes | leaves

fn do_chain(edit worker: Worker<Int>, habit: Habit, last: Int) {
  while worker.pop() is some(job) {
    _ = tasks.sleep(1s)
    if job.value == last { continue }
    worker.push(job.value + 1, job.value + 1)
    match habit {
      :carries_on => {}
      :flushes => worker.flush()
      :leaves => return
    }
  }
}

fn join_chain(turn: Int, habit: Habit, last: Int, do_some_give_up: Bool) {
  patience = if do_some_give_up and turn >= last { 100ms * turn } else { 24h }
  tasks.limit_waits(patience, () => {
    join((edit worker: Worker<Int>) => do_chain(edit worker, habit, last)) catch Canceled(_) {}
  })
}

test "however many workers are idle, a job or a worker only leads to a few scans of the heaps" (
  starter: Starter,
  idle: UpTo40,
  last: UpTo24,
  habit: Habit,
  heaps: UpTo4,
  max_buffer: UpTo4,
  do_some_give_up: Bool,
) {
  // Those that give up are canceled one by one, while they rest.
  workers = last + idle
  with Queue = new(workers, [item(1)], Options { heaps, max_buffer }),
      Attempts = Count {},
      Heaps = CountedHeaps {} {
    starter.run(workers, turn => join_chain(turn, habit, last, do_some_give_up))
    expect counts<Int>().removed == last
    expect Attempts.total() <= 4 * (last + workers) * (heaps + 1)
  }
}

test "a worker that takes back the one job that it pushed wakes nobody" (idle: UpTo40, seed: u8) {
  (workers, last) = (1 + idle, 100)
  with Queue = new(workers, [item(1)], Options { seed }),
      Attempts = Count {},
      Heaps = CountedHeaps {} {
    tasks.each_index(workers, turn => join_chain(turn, :carries_on, last, false))

    // Each worker scans every heap as it starts, and one does again at the end.
    expect Attempts.total() <= 2 * last + (workers + 1) * (4 * workers + 1)
  }
}

// Shared jobs don't wait

test "a resting worker is woken to share new work" {
  sim.set_max_delay(0ms)
  start = Clock.monotonic()
  with Queue = new<Int>(2) {
    results = race(2, (edit worker) => {
      if worker.index == 0 {
        popped = worker.pop() else return []
        expect Clock.monotonic() - start < 1m
        return [popped.value]
      }

      _ = tasks.sleep(1s)
      worker.push(1, 1)
      worker.flush()
      _ = tasks.sleep(1h)
      []
    })

    expect results == [[1], []]
  }
}

// Worker 1's deadline passes just as the job is shared, so it may be woken for a job that it can't
// take. The workers stay in their joins, since leaving would wake the third anyway.
test "in any order, a worker that's canceled as it's called back passes the call on" {
  sim.set_max_delay(0ms)
  (starter, start) = (each(Starter.all), Clock.monotonic())
  with Queue = new<Int>(3), Done = Numbers {} {
    simulate(only: [], () => starter.run(3, turn => join((edit worker: Worker<Int>) => {
      match turn {
        0 => {
          _ = tasks.sleep(1s)
          worker.push(1, 1)
          worker.flush()
        }
        1 => {
          popped = tasks.limit_waits(1s, () => worker.pop()) catch Canceled(_) { none }
          if popped is some(job) { do_promptly(job, start) }
        }
        else => while worker.pop() is some(job) { do_promptly(job, start) }
      }

      if turn < 2 { _ = tasks.sleep(1h) }
    })))

    expect Done.sorted() == [1]
  }
}

fn do_promptly(job: Item<Int>, start: MonotonicTime) {
  expect Clock.monotonic() - start < 1m
  Done.add(job.value)
}

type Bursts = List<UpTo4> where it.size <= 3

// Each job takes an hour, so a job that had to wait for a busy worker would show. The first job of
// each burst leads to the next burst.
fn do_bursts(bursts: [UpTo4]) {
  join(
    (edit worker: Worker<Int>) => while worker.pop() is some(job) {
      _ = tasks.sleep(1h)
      if bursts.get(job.value) is some(size) {
        for at in 0..size {
          worker.push(0, if at == 0 { job.value + 1 } else { -1 })
        }
      }
    }
  )
}

test "in any order, no job that has been shared waits while a worker rests" (
  bursts: Bursts,
  spare_workers: UpTo4,
  heaps: UpTo4,
  seed: u8,
) {
  sim.set_max_delay(0ms)
  (starter, start) = (each(Starter.all), Clock.monotonic())
  workers = (bursts.max() else 1) + spare_workers - 1
  with Queue = new(workers, [item(0)], Options { heaps, max_buffer: 1, seed }) {
    simulate(only: [], () => starter.run(workers, _ => do_bursts(bursts)))
    expect counts<Int>().removed == 1 + bursts.sum()
    expect Clock.monotonic() - start < 1h * (1 + bursts.size) + 1m
  }
}

test "in any order, a job that a worker inserts as it pops doesn't wait while another rests" (
  chain: UpTo4,
  heaps: UpTo4,
  seed: u8,
) {
  sim.set_max_delay(0ms)
  start = Clock.monotonic()
  bursts = List.filled(chain, UpTo4(1)) + [UpTo4(2)]
  with Queue = new(2, [item(0)], Options { heaps, seed }) {
    simulate(only: [], () => cores.each(2, _ => do_bursts(bursts)))
    expect Clock.monotonic() - start < 1h * (1 + bursts.size) + 1m
  }
}

// Just before a loan ends, has worker 1 scan the heaps and rest, as it might on another thread.
type RestDuringLoan {}

RestDuringLoan is Heaps<Int> {
  forward top, note_if_empty, insert, remove, remove_all

  fn restore(self, heap: Int, edit hand: Hand<Int>) -> Bool {
    (index, setup) = Crew<Int>.join() else panic("there's one loan")
    var other = Worker<Int>.new(index, setup)
    expect not other.flush_and_take()
    _ = Crew<Int>.rest(index)
    Heaps<Int>.restore(heap, edit hand)
  }
}

test "the end of a loan requests a scan, if a worker rested during it" {
  with Queue = new<Int>(2, options: Options { heaps: 3 }), Heaps = RestDuringLoan {} {
    join((edit worker: Worker<Int>) => {
      for job in through(1, 40) { worker.push(job, job) }
      expect worker.pop() == item(1)
      expect Crew<Int>.try_resume(1) and Crew<Int>.progress() == :running
    })
  }
}

test "in any order, a worker gets its share of a heap that another has borrowed" {
  sim.set_max_delay(0ms)
  start = Clock.monotonic()
  with Queue = new<Int>(2, options: Options { heaps: 3, seed: each(0..3) }) {
    results = race(2, (edit worker) => {
      if worker.index == 0 {
        for job in through(1, 40) { worker.push(job, job) }
      }

      popped = worker.pop() else return []
      expect Clock.monotonic() - start < 1m
      _ = tasks.sleep(1h)
      [popped.value]
    })

    expect results.flatten().sorted() == [1, 21]
  }
}
