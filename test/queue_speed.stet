// Times the queue on the loads that are easiest to make slow: bursts, and workers with nothing to
// do.

import multiqueue { Options, Positive, Worker }
import tasks
import ./helpers/checks { check, million, timed }
import ./helpers/workers { item, jobs, through }

fn check_each_once(done: [Int], count: Int) {
  check(done.sorted() == through(0, count - 1), "a job was lost or repeated")
}

// An isolated worker mustn't keep copying the room that a burst left in its buffers.
fn run_burst_and_chain() {
  count = 1_200_000
  with multiqueue.Queue = multiqueue.new(1, jobs(0, million - 1), Options { max_buffer: 100_000 }) {
    removed = timed("the burst and its chain", 5s, () => tasks.isolated(() => {
      multiqueue.join((edit worker: Worker<Int>) => {
        var done = List<Int>()
        while worker.pop() is some(job) {
          done.push(job.value)
          if million <= job.value + 1 < count { worker.push(job.value + 1, job.value + 1) }
        }

        done
      })
    }))

    check_each_once(removed, count)
  }
}

// Starts with job 0, and runs the workers as tasks. Each job sleeps, and then pushes those that
// follow it. Returns the jobs that were done.
fn run_tasks(
  workers: Positive,
  options: Options,
  sleep_for: concurrent fn(Int) -> Duration,
  following: concurrent fn(Int) -> List<Int>,
) -> List<Int> {
  with multiqueue.Queue = multiqueue.new(workers, [item(0)], options) {
    tasks
      .map_index(workers, _ => multiqueue.join((edit worker: Worker<Int>) => {
        var done = List<Int>()
        while worker.pop() is some(job) {
          _ = tasks.sleep(sleep_for(job.value))
          done.push(job.value)
          for next in following(job.value) { worker.push(next, next) }
        }

        done
      }))
      .flatten()
  }
}

// A thousand idle workers mustn't slow a chain of single jobs.
fn run_quiet_chain() {
  done = timed("the quiet chain", 5s, () => {
    run_tasks(1000, Options {}, _ => 1ms, job => if job < 999 { [job + 1] } else { [] })
  })

  check_each_once(done, 1000)
}

// Workers that have been resting all take up a burst of slow jobs.
fn run_sudden_burst() {
  done = timed(
    "the sudden burst",
    3s,
    () => run_tasks(
      100,
      Options { max_buffer: 1 },
      job => if job == 0 { 100ms } else { 1s },
      job => if job == 0 { through(1, 100) } else { [] },
    ),
  )

  check_each_once(done, 101)
}

fn main() {
  run_burst_and_chain()
  run_sudden_burst()
  run_quiet_chain()
}
