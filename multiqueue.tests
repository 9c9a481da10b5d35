import sim

type Few = Int where 1 <= it <= 4
type Jobs = Int where 1 <= it <= 24

const no_items: List<Item<Int>> = []

fn item(priority: Int) -> Item<Int> { Item { priority, value: priority } }

fn pop_all(edit worker: Worker<Int>) -> List<Int> {
  var values = List<Int>()
  while worker.pop() is some(popped) { values.push(popped.value) }
  values
}

// Job n leads to jobs 2n and 2n + 1, so job 1 leads to each of 1..=last once.
fn push_children(edit worker: Worker<Int>, job: Int, last: Int) {
  for child in 2 * job..=min(2 * job + 1, last) { worker.push(child, child) }
}

fn numbers(last: Int) -> List<Int> { List.filled_by(last, i => i + 1) }

test "an empty queue is finished at once" {
  with Queue = new<Int>(Options { workers: 3 }) {
    expect run([], pop_all) == Report { results: [[], [], []] }
  }
}

test "one heap and one worker give exact order" (priorities: List<Int>, max_buffer: Few) {
  with Queue = new<Int>(Options { workers: 1, heaps: 1, max_buffer }) {
    expect run(priorities.map(item), pop_all).results == [priorities.sorted()]
  }
}

test "a removal takes the better top of two heaps" (priorities: List<Int>, seed: Int) {
  with Queue = new<Int>(Options { workers: 1, heaps: 2, max_buffer: 1, seed }) {
    expect run(priorities.map(item), pop_all).results == [priorities.sorted()]
  }
}

test "workers at once remove each item exactly once" (
  workers: Few,
  heaps: Few,
  max_buffer: Few,
  last: Jobs,
  seed: Int,
) {
  with Queue = new<Int>(Options { workers, heaps, max_buffer, seed }) {
    report = simulate(only: [], () => run([item(1)], (edit worker) => {
      var done = List<Int>()
      while worker.pop() is some(job) {
        done.push(job.value)
        push_children(edit worker, job.value, last)
      }

      done
    }))

    expect report.results.flatten().sorted() == numbers(last)
    expect (report.inserted, report.removed, report.remaining) == (last, last, 0)
  }
}

// Counts the jobs that have been created and not yet completed, independently of the queue.
locked port Unfinished = JobCount { add, count }

type JobCount { jobs: Int }

fn JobCount.add(edit self, change: Int) { @jobs += change }
fn JobCount.count(self) -> Int { @jobs }

test "it isn't finished while a slow worker holds work" (heaps: Few, max_buffer: Few, last: Jobs) {
  with Queue = new<Int>(Options { workers: 3, heaps, max_buffer }),
      Unfinished = JobCount { jobs: last } {
    report = simulate(only: [], () => run([item(1)], (edit worker) => {
      if worker.index == 2 { _ = tasks.sleep(1s) }
      while worker.pop() is some(job) {
        push_children(edit worker, job.value, last)
        if job.value % 3 == 1 { _ = tasks.sleep(1s) }
        Unfinished.add(-1)
      }

      Unfinished.count()
    }))

    expect report.results == [0, 0, 0]
  }
}

test "it isn't finished before a late worker has pushed its items" {
  with Queue = new<Int>(Options { workers: 2 }) {
    report = simulate(only: [], () => run(no_items, (edit worker) => {
      if worker.index == 0 { return pop_all(edit worker) }
      _ = tasks.sleep(1h)
      worker.push(1, 1)
      []
    }))

    expect report.results == [[1], []]
  }
}

test "the others do the work that a worker leaves behind" {
  last = 7
  options = Options { workers: each(2, 3), heaps: each(1, 2), max_buffer: 4, seed: each(0..3) }
  with Queue = new<Int>(options), Unfinished = JobCount { jobs: last } {
    report = simulate(only: [], () => run([item(1)], (edit worker) => {
      var done = List<Int>()
      while worker.pop() is some(job) {
        done.push(job.value)
        push_children(edit worker, job.value, last)
        Unfinished.add(-1)
        if worker.index > 0 { return done }
      }

      expect Unfinished.count() == 0
      done
    }))

    expect report.results.flatten().sorted() == numbers(last)
  }
}

test "a resting worker is woken to share new work" {
  sim.set_max_delay(0ms)
  start = Clock.monotonic()
  with Queue = new<Int>(Options { workers: 2 }) {
    report = simulate(only: [], () => run(no_items, (edit worker) => {
      if worker.index == 0 {
        return worker.pop() is not none and Clock.monotonic() - start < 1m
      }

      _ = tasks.sleep(1s)
      worker.push(1, 1)
      worker.flush()
      tasks.sleep(1h) is :woke
    }))

    expect report.results == [true, true]
  }
}

test "what every worker leaves behind is kept for the next run" {
  with Queue = new<Int>(Options { workers: 2, heaps: 1 }) {
    first = run(numbers(10).map(item), (edit worker) => {
      worker.push(0, 11 + worker.index)
      worker.pop()?.value else panic("there are enough items")
    })

    expect (first.inserted, first.removed, first.remaining) == (12, 2, 10)
    second = run([], pop_all)
    expect (first.results + second.results.flatten()).sorted() == numbers(12)
  }
}

data Broken { job: Int }

test "a failure stops the other workers, and loses no item" {
  with Queue = new<Int>(Options { workers: 3, max_buffer: 2 }), Unfinished = JobCount { jobs: 9 } {
    expect simulate(only: [], () => run(numbers(9).map(item), (edit worker) => {
      while worker.pop() is some(job) {
        Unfinished.add(-1)
        if job.value == 3 { fail Broken { job: 3 } }
        _ = tasks.sleep(1s)
      }
    })) fails Broken { job: 3 }

    expect run([], pop_all).removed == Unfinished.count()
  }
}

test "endless work ends at a deadline, as a failure" {
  with Queue = new<Int>(Options { workers: 2 }) {
    expect tasks.limit_waits(1m, () => run([item(1)], (edit worker) => {
      while worker.pop() is some(job) {
        _ = tasks.sleep(1s)
        worker.push(job.priority, job.value)
      }
    })) fails Canceled {}
  }
}

test "a worker that gave up waiting counts as busy again" {
  with Queue = new<Int>(Options { workers: 2 }) {
    report = simulate(only: [], () => run(no_items, (edit worker) => {
      if worker.index == 0 {
        _ = tasks.sleep(1m)
        return pop_all(edit worker)
      }

      expect tasks.limit_waits(1s, () => worker.pop()) fails Canceled {}
      _ = tasks.sleep(1h)
      worker.push(1, 1)
      []
    }))

    expect report.results == [[1], []]
  }
}

test "buffers shrink while work is redone, and then grow back" {
  with Queue = new<Int>(Options { workers: 1, max_buffer: 16 }) {
    report = run(numbers(4000).map(item), (edit worker) => {
      var sizes = List<Int>(), popped = 0
      while worker.pop() is not none {
        popped += 1
        if popped <= 2000 { worker.mark_redone() }
        sizes.push(worker.buffer_size())
      }

      sizes.dedup()
      sizes
    })

    expect report.results == [[16, 8, 4, 2, 1, 2, 4, 8, 16]]
    expect (report.removed, report.redone, report.shrinks) == (4000, 2000, 4)
  }
}

test "a shrunken buffer holds nothing back" {
  with Queue = new<Int>(Options { workers: 1, heaps: 1, max_buffer: 2 }) {
    _ = run(numbers(1000).map(item), (edit worker) => {
      while worker.buffer_size() > 1 and worker.pop() is not none { worker.mark_redone() }
      size = Heaps<Int>.size(0)
      worker.push(0, 0)
      expect Heaps<Int>.size(0) == size + 1
      expect worker.pop() == item(0) and worker.pop() is not none
      expect Heaps<Int>.size(0) == size - 1
    })
  }
}
