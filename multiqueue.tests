// Every item is removed exactly once, and the queue finishes just when the work is done. The tests
// of the queue's parts use the helpers here too.

import cores
import sim
import /test/helpers/workers { BadJob, Count, UpTo24, UpTo4, item, jobs, pop_all, through }

// Job n leads to jobs 2n and 2n + 1, so job 1 leads to each of 1..=last once.
fn push_children(edit worker: Worker<Int>, job: Int, last: Int) {
  for child in 2 * job..=min(2 * job + 1, last) { worker.push(child, child) }
}

// The jobs that the workers have done.
locked port Done = Numbers { add, sorted }

type Numbers { all: List<Int> = [] }

fn Numbers.add(edit self, number: Int) { @all.push(number) }
fn Numbers.sorted(self) -> List<Int> { @all.sorted() }

// Counts the jobs that have been created and not yet completed, independently of the queue.
locked port Unfinished = Count { add, total }

locked port Results = ResultList { set, all }

type ResultList { lists: List<List<Int>> }

fn ResultList.set(edit self, index: Int, take values: List<Int>) { @lists[index] = values }
fn ResultList.all(self) -> List<List<Int>> { @lists }

// Runs each worker on a core of its own, in many different orders, and returns their results.
fn race<E: Copy>(
  workers: UpTo4,
  work: concurrent fn(edit Worker<Int>) -> List<Int> fails E,
) -> List<List<Int>> fails E {
  with Results = ResultList { lists: List.filled(workers, List<Int>()) } {
    simulate(only: [], () => cores.each(workers, _ => {
      join((edit worker: Worker<Int>) => Results.set(worker.index, work(edit worker)))
    }))

    Results.all()
  }
}

// Each item is removed once

test "workers at once remove each item exactly once" (
  workers: UpTo4,
  heaps: UpTo4,
  max_buffer: UpTo4,
  last: UpTo24,
  seed: Int,
) {
  with Queue = new(workers, [item(1)], Options { heaps, max_buffer, seed }) {
    results = race(workers, (edit worker) => {
      var done = List<Int>()
      while worker.pop() is some(job) {
        done.push(job.value)
        push_children(edit worker, job.value, last)
      }

      done
    })

    expect results.flatten().sorted() == through(1, last)
    expect counts<Int>() == Counts { inserted: last, removed: last }
    expect drain<Int>().is_empty()
  }
}

test "workers that borrow whole heaps lose nothing, and don't finish early" (seed: u8) {
  (workers, first, last) = (2, 120, 240)
  with Queue = new(workers, jobs(1, first), Options { heaps: 3, max_buffer: 16, seed }),
      Unfinished = Count { so_far: last } {
    results = race(workers, (edit worker) => {
      var done = List<Int>(), batch = List<Item<Int>>()
      while worker.pop_batch(edit batch) {
        for job in batch {
          done.push(job.value)
          if job.value + first <= last { worker.push(job.value, job.value + first) }
        }

        Unfinished.add(-batch.size)
      }

      expect Unfinished.total() == 0
      done
    })

    expect results.flatten().sorted() == through(1, last)
    expect counts<Int>() == Counts { inserted: last, removed: last }
  }
}

// When the queue finishes

test "an empty queue is finished at once" {
  with Queue = new<Int>(3) {
    expect race(3, pop_all) == [[], [], []]
    expect counts<Int>() == Counts {}
  }
}

test "it isn't finished while a slow worker holds work" (
  heaps: UpTo4,
  max_buffer: UpTo4,
  last: UpTo24,
) {
  with Queue = new(3, [item(1)], Options { heaps, max_buffer }),
      Unfinished = Count { so_far: last } {
    results = race(3, (edit worker) => {
      if worker.index == 2 { _ = tasks.sleep(1s) }
      while worker.pop() is some(job) {
        push_children(edit worker, job.value, last)
        if job.value % 3 == 1 { _ = tasks.sleep(1s) }
        Unfinished.add(-1)
      }

      [Unfinished.total()]
    })

    expect results == [[0], [0], [0]]
  }
}

test "it isn't finished before a late worker has pushed its items" {
  with Queue = new<Int>(2) {
    (popped, _) = simulate(
      only: [],
      () => tasks.all(
        () => join(pop_all),
        () => {
          _ = tasks.sleep(1h)
          join((edit worker: Worker<Int>) => worker.push(1, 1))
        },
      ),
    )

    expect popped == [1]
  }
}

// A worker that leaves also wakes the others, so here they all stay.
test "every worker is told of the finish, even while the others stay in their joins" {
  sim.set_max_delay(0ms)
  start = Clock.monotonic()
  with Queue = new(3, [item(1)]) {
    results = race(3, (edit worker) => {
      _ = tasks.sleep(1s * worker.index)
      popped = pop_all(edit worker)
      expect Clock.monotonic() - start < 1m
      _ = tasks.sleep(1h)
      popped
    })

    expect results == [[1], [], []]
  }
}

test "endless work ends at a deadline, as a failure" {
  with Queue = new(2, [item(1)]) {
    expect tasks.limit_waits(1m, () => cores.each(2, _ => join((edit worker: Worker<Int>) => {
      while worker.pop() is some(job) {
        _ = tasks.sleep(1s)
        worker.push(job.priority, job.value)
      }
    }))) fails Canceled {}
  }
}

test "a worker that gave up waiting counts as busy again" {
  with Queue = new<Int>(2) {
    results = race(2, (edit worker) => {
      if worker.index == 0 {
        _ = tasks.sleep(1m)
        return pop_all(edit worker)
      }

      expect tasks.limit_waits(1s, () => worker.pop()) fails Canceled {}
      _ = tasks.sleep(1h)
      worker.push(1, 1)
      []
    })

    expect results == [[1], []]
  }
}

// What workers leave behind

test "the others do the work that a worker leaves behind" {
  last = 7
  workers = each(2, 3)
  options = Options { heaps: each(1, 2), max_buffer: 4, seed: each(0..3) }
  with Queue = new(workers, [item(1)], options), Unfinished = Count { so_far: last } {
    results = race(workers, (edit worker) => {
      var done = List<Int>()
      while worker.pop() is some(job) {
        done.push(job.value)
        push_children(edit worker, job.value, last)
        Unfinished.add(-1)
        if worker.index > 0 { return done }
      }

      expect Unfinished.total() == 0
      done
    })

    expect results.flatten().sorted() == through(1, last)
  }
}

test "what every worker leaves behind can be drained" {
  with Queue = new(2, jobs(1, 10), Options { heaps: each(1, 3) }) {
    popped = race(2, (edit worker) => {
      worker.push(0, 11 + worker.index)
      [worker.pop()?.value else panic("there are enough items")]
    })

    expect counts<Int>() == Counts { inserted: 12, removed: 2 }
    left = drain<Int>()
    expect left.map(job => job.priority).is_sorted()
    expect (popped.flatten() + left.map(job => job.value)).sorted() == through(1, 12)
    expect counts<Int>() == Counts { inserted: 12, removed: 12 }
  }
}

test "a drain returns all that's left, in order" (
  priorities: List<Int>,
  copies: UpTo4,
  heaps: UpTo4,
) {
  first = List.filled(40 * copies, priorities).flatten()
  with Queue = new(1, first.map(item), Options { heaps }) {
    expect drain<Int>() == first.sorted().map(item)
    expect drain<Int>().is_empty()
  }
}

test "a failure stops the other workers, and loses no item" {
  with Queue = new(3, jobs(1, 9), Options { max_buffer: 2 }), Unfinished = Count { so_far: 9 } {
    expect race(3, (edit worker) => {
      while worker.pop() is some(job) {
        Unfinished.add(-1)
        if job.value == 3 { fail BadJob {} }
        _ = tasks.sleep(1s)
      }

      []
    }) fails BadJob {}

    expect drain<Int>().size == Unfinished.total()
  }
}
