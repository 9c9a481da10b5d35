// Runs the cases of the ticket "Five small jobs that take far too much work" at their full size.

import multiqueue { Options, Positive, Worker }
import tasks
import multiqueue/routing { Question, Start }
import ./helpers/checks { check, million, timed }
import ./helpers/searches { ask, ask_counting, from, grid_links, is_unsearched, network_of, to }
import ./helpers/workers { item, jobs, through }

const departure = 1_800_000_000_000

fn check_calls(calls: Int, limit: Int) {
  check(calls < limit, "there were {calls} calls of the test, and not under {limit}")
}

// Cases 1 and 2. The memory was measured by hand.
fn search_station(workers: Positive, options: Options, is_isolated: Bool) {
  n = 30_000
  var links = List<(Int, Int, Int)>()
  for stop in 0..n - 1 { links.push((stop, stop + 1, 1)) }
  for stop in 0..n { links.push((stop, n, 2 * (n - stop))) }
  for place in n + 1..=2 * n { links.push((n, place, 1)) }
  outward = network_of(2 * n + 1, links)
  inward = network_of(2 * n + 1, links.map(((from, to, cost)) => (to, from, cost)))
  for (network, question) in [(outward, from(0)), (inward, to(0))] {
    (answer, calls) =
      timed("the station", 2s, () => ask_counting(network, question, workers, options, is_isolated))
    check_calls(calls, 20 * links.size)
    check(answer.reached == 60_001, "the station's count is wrong")
    check(answer.cost(n) == 30_001 and answer.route(n)?.size == 30_000, "the station is wrong")
    check(answer.cost(2 * n) == 30_002 and answer.route(2 * n)?.size == 30_001, "a place is wrong")
  }

  trip = Question { ..from(0), destination: n - 1 }
  (answer, calls) = timed(
    "the station's road",
    2s,
    () => ask_counting(outward, trip, workers, options, is_isolated),
  )
  check_calls(calls, 20 * links.size)
  check(answer.reached == 30_000 and answer.cost(n - 1) == 29_999, "the station's road is wrong")
  check(is_unsearched(answer, n), "a place beyond the destination has an answer")
}

// Case 3.
fn search_depot() {
  last = 1_200_000
  var links = List<(Int, Int, Int)>()
  for place in 1..=million { links.push((0, place, place)) }
  for place in million..last { links.push((place, place + 1, 1)) }
  network = network_of(last + 1, links)
  options = Options { max_buffer: million }
  answer = timed("the depot", 5s, () => ask(network, from(0), 4, options, is_isolated: true))
  check(answer.reached == last + 1 and answer.cost(last) == last, "the depot's costs are wrong")
  check(answer.route(last)?.size == 200_001, "the depot's route is wrong")
}

fn check_each_once(done: [Int], count: Int) {
  check(done.sorted() == through(0, count - 1), "a job was lost or repeated")
}

// Case 4.
fn run_burst_and_chain() {
  count = 1_200_000
  with multiqueue.Queue = multiqueue.new(1, jobs(0, million - 1), Options { max_buffer: 100_000 }) {
    removed = timed("the burst and its chain", 5s, () => tasks.isolated(() => {
      multiqueue.join((edit worker: Worker<Int>) => {
        var done = List<Int>()
        while worker.pop() is some(job) {
          done.push(job.value)
          if million <= job.value + 1 < count { worker.push(job.value + 1, job.value + 1) }
        }

        done
      })
    }))

    check_each_once(removed, count)
  }
}

// Case 5.
fn take_slow_trip() {
  (corner, side) = (211, 500)
  var links = List<(Int, Int, Int)>()
  for place in 0..10 { links.push((place, place + 1, 1000)) }
  for cost in 1..=200 { links.push((0, 10 + cost, cost)) }
  links.push((0, corner, 10_001))
  links.append(grid_links(side, corner, _ => 1))
  network = network_of(corner + side * side, links)
  trip = Question { ..from(0), destination: 10 }
  (answer, calls) = ask_counting(network, trip, 4, slow_links: 10, delay: 100ms)
  check_calls(calls, 20_000)
  check(answer.reached == 211 and answer.cost(10) == 10_000, "the slow trip's costs are wrong")
  check(answer.route(10) == through(0, 9), "the slow trip's route is wrong")
  check(is_unsearched(answer, corner), "a place beyond the destination has an answer")
}

// Case 6. The large cost is either the opening cost, or is added to each of the start's links.
fn take_late_trip(opening_cost: Int, surcharge: Int) {
  last = 1_111_111
  var links: List<(Int, Int, Int)> = [(0, 1, surcharge + 41)]
  for place in 2..=last { links.push(((place - 2) / 10 + 1, place, 0)) }
  for cost in 1..=40 { links.push((0, last + cost, surcharge + cost)) }
  network = network_of(last + 41, links)
  trip = Question { starts: [Start { place: 0, opening_cost }], destination: 5000 }
  for workers in [1, 4] {
    for seed in 0..100 {
      (answer, calls) = ask_counting(network, trip, workers, Options { seed })
      check_calls(calls, 100_000)
      check(answer.reached == 11_152, "the late trip's count is wrong")
      check(answer.cost(5000) == departure + 41, "the late trip's cost is wrong")
      check(answer.route(5000) == [0, 4, 49, 499, 4999], "the late trip's route is wrong")
    }
  }
}

// Starts with job 0, and runs the workers as tasks. Each job sleeps, and then pushes those that
// follow it. Returns the jobs that were done.
fn run_tasks(
  workers: Positive,
  options: Options,
  sleep_for: concurrent fn(Int) -> Duration,
  following: concurrent fn(Int) -> List<Int>,
) -> List<Int> {
  with multiqueue.Queue = multiqueue.new(workers, [item(0)], options) {
    tasks
      .map_index(workers, _ => multiqueue.join((edit worker: Worker<Int>) => {
        var done = List<Int>()
        while worker.pop() is some(job) {
          _ = tasks.sleep(sleep_for(job.value))
          done.push(job.value)
          for next in following(job.value) { worker.push(next, next) }
        }

        done
      }))
      .flatten()
  }
}

// Case 7.
fn run_quiet_chain() {
  done = timed("the quiet chain", 5s, () => {
    run_tasks(1000, Options {}, _ => 1ms, job => if job < 999 { [job + 1] } else { [] })
  })

  check_each_once(done, 1000)
}

// Case 8.
fn run_sudden_burst() {
  done = timed(
    "the sudden burst",
    3s,
    () => run_tasks(
      100,
      Options { max_buffer: 1 },
      job => if job == 0 { 100ms } else { 1s },
      job => if job == 0 { through(1, 100) } else { [] },
    ),
  )

  check_each_once(done, 101)
}

fn main() {
  for workers in [1, 4] {
    search_station(workers, Options {}, is_isolated: false)
    search_station(workers, Options { max_buffer: 1 }, is_isolated: false)
    search_station(workers, Options {}, is_isolated: true)
  }

  search_depot()
  run_burst_and_chain()
  run_sudden_burst()
  run_quiet_chain()
  take_late_trip(departure, 0)
  take_late_trip(0, departure)
  take_slow_trip()
}
