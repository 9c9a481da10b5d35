type Few = Int where 1 <= it <= 4
type Jobs = Int where 1 <= it <= 24

fn item(priority: Int) -> Item<Int> { Item { priority, value: priority } }

fn pop_all(edit worker: Worker<Int>) -> List<Int> {
  var values = List<Int>()
  while worker.pop() is some(popped) { values.push(popped.value) }
  values
}

// Job n leads to jobs 2n and 2n + 1, so job 1 leads to each of 1..=last once.
fn push_children(edit worker: Worker<Int>, job: Int, last: Int) {
  for child in 2 * job..=min(2 * job + 1, last) { worker.push(child, child) }
}

fn numbers(last: Int) -> List<Int> { List.filled_by(last, i => i + 1) }

test "an empty queue is finished at once" {
  with Queue = new<Int>(Options { workers: 3 }) {
    expect run([], pop_all) == Report { results: [[], [], []] }
  }
}

test "one heap and one worker give exact order" (priorities: List<Int>, max_buffer: Few) {
  with Queue = new<Int>(Options { workers: 1, heaps: 1, max_buffer }) {
    expect run(priorities.map(item), pop_all).results == [priorities.sorted()]
  }
}

test "a removal takes the better top of two heaps" (priorities: List<Int>, seed: Int) {
  with Queue = new<Int>(Options { workers: 1, heaps: 2, max_buffer: 1, seed }) {
    expect run(priorities.map(item), pop_all).results == [priorities.sorted()]
  }
}

test "workers at once remove each item exactly once" (
  workers: Few,
  heaps: Few,
  max_buffer: Few,
  last: Jobs,
  seed: Int,
) {
  with Queue = new<Int>(Options { workers, heaps, max_buffer, seed }) {
    report = simulate(only: [], () => run([item(1)], (edit worker) => {
      var done = List<Int>()
      while worker.pop() is some(job) {
        done.push(job.value)
        push_children(edit worker, job.value, last)
      }

      done
    }))

    expect report.results.flatten().sorted() == numbers(last)
    expect (report.inserted, report.removed, report.remaining) == (last, last, 0)
  }
}
