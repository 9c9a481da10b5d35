// Runs the cases of the ticket "Five small jobs that take far too much work" at their full size.

import cores
import error
import multiqueue { Item, Options, Positive, Worker }
import tasks
import multiqueue/routing { Answer, Link, Network, NotSearched, Question, Search, Start }

const million = 1_000_000
const departure = 1_800_000_000_000
const from_first = Question { starts: [Start { place: 0 }] }

fn check(is_true: Bool, problem: LogLine) {
  if not is_true { fail error.other(problem) }
}

fn timed<R: Owned, E>(name: Str, limit: Duration, job: fn() -> R fails E) -> R {
  began = Clock.monotonic()
  result = job()
  time = Clock.monotonic() - began
  check(time < limit, "{name} took {time}")
  result
}

// Each link's value is its number.
fn network_of(place_count: Int, links: [(Int, Int, Int)]) -> Network<Int> {
  Network.new(place_count, List.filled_by(links.size, number => {
    (from, to, cost) = links[number]
    Link { from, to, cost, value: number }
  }))
}

locked port Calls = CallCount { add, total }

type CallCount { count: Int = 0 }

fn CallCount.add(edit self) { @count += 1 }
fn CallCount.total(self) -> Int { @count }

// `slow_links` is how many of the first links the test sleeps on.
data Setup {
  workers: Positive,
  options: Options = Options {},
  is_isolated: Bool = false,
  slow_links: Size = 0,
}

// Fails if the test is called `call_limit` times or more.
fn ask(network: Network<Int>, question: Question, setup: Setup, call_limit: Int) -> Answer<Int> {
  var search = Search.new(network, question, setup.workers, setup.options)
  with routing.Searching = edit search, Calls = CallCount {} {
    cores.each(setup.workers, _ => {
      if setup.is_isolated { tasks.isolated(() => explore(setup)) } else { explore(setup) }
    })

    check(
      Calls.total() < call_limit,
      "there were {Calls.total()} calls, and not under {call_limit}",
    )
  }

  search.finish()
}

fn explore(setup: Setup) {
  routing.join((number: Int) => {
    Calls.add()
    if number < setup.slow_links { _ = tasks.sleep(100ms) }
    true
  })
}

fn check_not_searched(answer: Answer<Int>, place: Int) {
  _ = answer.cost(place) catch NotSearched(_) { return }
  fail error.other("a place beyond the destination has an answer")
}

// Cases 1 and 2. The memory was measured by hand.
fn search_station(setup: Setup) {
  n = 30_000
  var links = List<(Int, Int, Int)>()
  for stop in 0..n - 1 { links.push((stop, stop + 1, 1)) }
  for stop in 0..n { links.push((stop, n, 2 * (n - stop))) }
  for place in n + 1..=2 * n { links.push((n, place, 1)) }
  outward = network_of(2 * n + 1, links)
  inward = network_of(2 * n + 1, links.map(((from, to, cost)) => (to, from, cost)))
  call_limit = 20 * links.size

  to_first = Question { ..from_first, direction: :inward }
  for (network, question) in [(outward, from_first), (inward, to_first)] {
    answer = timed("the station", 2s, () => ask(network, question, setup, call_limit))
    check(answer.reached == 60_001, "the station's count is wrong")
    check(answer.cost(n) == 30_001 and answer.route(n)?.size == 30_000, "the station is wrong")
    check(answer.cost(2 * n) == 30_002 and answer.route(2 * n)?.size == 30_001, "a place is wrong")
  }

  trip = Question { ..from_first, destination: n - 1 }
  answer = timed("the station's road", 2s, () => ask(outward, trip, setup, call_limit))
  check(answer.reached == 30_000 and answer.cost(n - 1) == 29_999, "the station's road is wrong")
  check_not_searched(answer, n)
}

// Case 3.
fn search_depot() {
  last = 1_200_000
  var links = List<(Int, Int, Int)>()
  for place in 1..=million { links.push((0, place, place)) }
  for place in million..last { links.push((place, place + 1, 1)) }
  network = network_of(last + 1, links)
  answer = timed("the depot", 5s, () => {
    var search = Search.new(network, from_first, 4, Options { max_buffer: million })
    with routing.Searching = edit search {
      cores.each(4, _ => tasks.isolated(() => routing.join<Int>()))
    }

    search.finish()
  })

  check(answer.reached == last + 1 and answer.cost(last) == last, "the depot's costs are wrong")
  check(answer.route(last)?.size == 200_001, "the depot's route is wrong")
}

fn first_jobs(count: Int) -> List<Item<Int>> {
  List.filled_by(count, job => Item { priority: job, value: job })
}

fn check_each_once(done: [Int], count: Int) {
  check(done.sorted() == List.filled_by(count, job => job), "a job was lost or repeated")
}

// Case 4.
fn run_burst_and_chain() {
  count = 1_200_000
  with multiqueue.Queue = multiqueue.new(1, first_jobs(million), Options { max_buffer: 100_000 }) {
    removed = timed("the burst and its chain", 5s, () => tasks.isolated(() => {
      multiqueue.join((edit worker: Worker<Int>) => {
        var done = List<Int>()
        while worker.pop() is some(job) {
          done.push(job.value)
          if million <= job.value + 1 < count { worker.push(job.value + 1, job.value + 1) }
        }

        done
      })
    }))

    check_each_once(removed, count)
  }
}

// Case 5.
fn take_slow_trip() {
  (corner, side) = (211, 500)
  var links = List<(Int, Int, Int)>()
  for place in 0..10 { links.push((place, place + 1, 1000)) }
  for cost in 1..=200 { links.push((0, 10 + cost, cost)) }
  links.push((0, corner, 10_001))
  for at in 0..side * side {
    place = corner + at
    if at % side > 0 { links.extend([(place, place - 1, 1), (place - 1, place, 1)]) }
    if at >= side {
      links.extend([(place, place - side, 1), (place - side, place, 1)])
    }
  }

  network = network_of(corner + side * side, links)
  trip = Question { ..from_first, destination: 10 }
  answer = ask(network, trip, Setup { workers: 4, slow_links: 10 }, 20_000)
  check(answer.reached == 211 and answer.cost(10) == 10_000, "the slow trip's costs are wrong")
  check(answer.route(10) == List.filled_by(10, n => n), "the slow trip's route is wrong")
  check_not_searched(answer, corner)
}

// Case 6. The large cost is either the opening cost, or is added to each of the start's links.
fn take_late_trip(opening_cost: Int, surcharge: Int) {
  last = 1_111_111
  var links: List<(Int, Int, Int)> = [(0, 1, surcharge + 41)]
  for place in 2..=last { links.push(((place - 2) / 10 + 1, place, 0)) }
  for cost in 1..=40 { links.push((0, last + cost, surcharge + cost)) }
  network = network_of(last + 41, links)
  trip = Question { starts: [Start { place: 0, opening_cost }], destination: 5000 }
  for workers in [1, 4] {
    for seed in 0..100 {
      answer = ask(network, trip, Setup { workers, options: Options { seed } }, 100_000)
      check(answer.reached == 11_152, "the late trip's count is wrong")
      check(answer.cost(5000) == departure + 41, "the late trip's cost is wrong")
      check(answer.route(5000) == [0, 4, 49, 499, 4999], "the late trip's route is wrong")
    }
  }
}

// Starts with job 0, and runs the workers as tasks. Each job sleeps, and then pushes those that
// follow it. Returns the jobs that were done.
fn run_tasks(
  workers: Positive,
  options: Options,
  sleep_for: concurrent fn(Int) -> Duration,
  following: concurrent fn(Int) -> List<Int>,
) -> List<Int> {
  with multiqueue.Queue = multiqueue.new(workers, first_jobs(1), options) {
    tasks
      .map_index(workers, _ => multiqueue.join((edit worker: Worker<Int>) => {
        var done = List<Int>()
        while worker.pop() is some(job) {
          _ = tasks.sleep(sleep_for(job.value))
          done.push(job.value)
          for next in following(job.value) { worker.push(next, next) }
        }

        done
      }))
      .flatten()
  }
}

// Case 7.
fn run_quiet_chain() {
  done = timed("the quiet chain", 5s, () => {
    run_tasks(1000, Options {}, _ => 1ms, job => if job < 999 { [job + 1] } else { [] })
  })

  check_each_once(done, 1000)
}

// Case 8.
fn run_sudden_burst() {
  done = timed(
    "the sudden burst",
    3s,
    () => run_tasks(
      100,
      Options { max_buffer: 1 },
      job => if job == 0 { 100ms } else { 1s },
      job => if job == 0 { List.filled_by(100, n => n + 1) } else { [] },
    ),
  )

  check_each_once(done, 101)
}

fn main() {
  for workers in [1, 4] {
    search_station(Setup { workers })
    search_station(Setup { workers, options: Options { max_buffer: 1 } })
    search_station(Setup { workers, is_isolated: true })
  }

  search_depot()
  run_burst_and_chain()
  run_sudden_burst()
  run_quiet_chain()
  take_late_trip(departure, 0)
  take_late_trip(0, departure)
  take_slow_trip()
}
