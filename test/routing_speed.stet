// Checks that a search's time and its calls of the test stay in proportion, on the networks that
// are easiest to make slow. routing/pacing.tests tries the bounds on many smaller ones.

import multiqueue { Options, Positive }
import multiqueue/routing { Link, Network, Question, Start }
import ./helpers/checks { check, million, timed }
import ./helpers/searches { ask, ask_counting, from, grid_links, is_unsearched, network_of, to }
import ./helpers/workers { through }

const departure = 1_800_000_000_000

fn check_calls(calls: Int, limit: Int) {
  check(calls < limit, "there were {calls} calls of the test, and not under {limit}")
}

// Each stop on a road has a cheaper fare to a station than the last, and the station's many links
// mustn't be followed again for each. The memory was measured by hand.
fn search_station(workers: Positive, options: Options, is_isolated: Bool) {
  n = 30_000
  var links = List<(Int, Int, Int)>()
  for stop in 0..n - 1 { links.push((stop, stop + 1, 1)) }
  for stop in 0..n { links.push((stop, n, 2 * (n - stop))) }
  for place in n + 1..=2 * n { links.push((n, place, 1)) }
  outward = network_of(2 * n + 1, links)
  inward = network_of(2 * n + 1, links.map(((from, to, cost)) => (to, from, cost)))
  for (network, question) in [(outward, from(0)), (inward, to(0))] {
    (answer, calls) =
      timed("the station", 2s, () => ask_counting(network, question, workers, options, is_isolated))
    check_calls(calls, 20 * links.size)
    check(answer.reached == 60_001, "the station's count is wrong")
    check(answer.cost(n) == 30_001 and answer.route(n)?.size == 30_000, "the station is wrong")
    check(answer.cost(2 * n) == 30_002 and answer.route(2 * n)?.size == 30_001, "a place is wrong")
  }

  trip = Question { ..from(0), destination: n - 1 }
  (answer, calls) = timed(
    "the station's road",
    2s,
    () => ask_counting(outward, trip, workers, options, is_isolated),
  )
  check_calls(calls, 20 * links.size)
  check(answer.reached == 30_000 and answer.cost(n - 1) == 29_999, "the station's road is wrong")
  check(is_unsearched(answer, n), "a place beyond the destination has an answer")
}

// Every place links to every later one, and short links are the cheapest way, so each place's route
// improves once for each place before it. The bound is README.md's, of 9 calls for each link.
fn search_dense_network() {
  var links = List<(Int, Int, Int)>()
  for i in 0..1000 {
    for j in i + 1..1000 { links.push((i, j, (j - i) * (j - i))) }
  }

  (answer, calls) = ask_counting(network_of(1000, links), from(0), 4)
  check(calls <= 4_495_500, "the dense network took {calls} calls of the test")
  check(answer.reached == 1000, "the dense network's count is wrong")
  check(answer.cost(999) == 999 and answer.route(999)?.size == 999, "its last place is wrong")
}

// A hub that's offered a million ever cheaper routes mustn't be expanded for each of them.
fn search_hub() {
  var links = List<Link<Int>>()
  for n in 0..million {
    links.push(Link { from: 0, to: 1, cost: million - n, value: n })
  }

  for n in 0..million {
    links.push(Link { from: 1, to: 2 + n, cost: 1, value: million + n })
  }

  network = Network.new(2 + million, links)
  for question in [from(0), Question { ..from(0), destination: 2 }] {
    answer = timed("the hub", 10s, () => ask(network, question, 4))
    check(answer.route(2) == [million - 1, million], "the hub's route is wrong")
  }
}

// A depot has a million roads, and the last goes on for a long way. Isolated workers mustn't keep
// copying the room that the burst left in their buffers.
fn search_depot() {
  last = 1_200_000
  var links = List<(Int, Int, Int)>()
  for place in 1..=million { links.push((0, place, place)) }
  for place in million..last { links.push((place, place + 1, 1)) }
  network = network_of(last + 1, links)
  options = Options { max_buffer: million }
  answer = timed("the depot", 5s, () => ask(network, from(0), 4, options, is_isolated: true))
  check(answer.reached == last + 1 and answer.cost(last) == last, "the depot's costs are wrong")
  check(answer.route(last)?.size == 200_001, "the depot's route is wrong")
}

// While the test is slow on a trip's ten links, the other workers mustn't spread over a grid that's
// beyond the destination.
fn take_slow_trip() {
  (corner, side) = (211, 500)
  var links = List<(Int, Int, Int)>()
  for place in 0..10 { links.push((place, place + 1, 1000)) }
  for cost in 1..=200 { links.push((0, 10 + cost, cost)) }
  links.push((0, corner, 10_001))
  links.append(grid_links(side, corner, _ => 1))
  network = network_of(corner + side * side, links)
  trip = Question { ..from(0), destination: 10 }
  (answer, calls) = ask_counting(network, trip, 4, slow_links: 10, delay: 100ms)
  check_calls(calls, 20_000)
  check(answer.reached == 211 and answer.cost(10) == 10_000, "the slow trip's costs are wrong")
  check(answer.route(10) == through(0, 9), "the slow trip's route is wrong")
  check(is_unsearched(answer, corner), "a place beyond the destination has an answer")
}

// A cost as large as a time in milliseconds mustn't spread a short trip over a tree of free links.
// It's either the opening cost, or is added to each of the start's links.
fn take_late_trip(opening_cost: Int, surcharge: Int) {
  last = 1_111_111
  var links: List<(Int, Int, Int)> = [(0, 1, surcharge + 41)]
  for place in 2..=last { links.push(((place - 2) / 10 + 1, place, 0)) }
  for cost in 1..=40 { links.push((0, last + cost, surcharge + cost)) }
  network = network_of(last + 41, links)
  trip = Question { starts: [Start { place: 0, opening_cost }], destination: 5000 }
  for workers in [1, 4] {
    for seed in 0..100 {
      (answer, calls) = ask_counting(network, trip, workers, Options { seed })
      check_calls(calls, 100_000)
      check(answer.reached == 11_152, "the late trip's count is wrong")
      check(answer.cost(5000) == departure + 41, "the late trip's cost is wrong")
      check(answer.route(5000) == [0, 4, 49, 499, 4999], "the late trip's route is wrong")
    }
  }
}

fn main() {
  for workers in [1, 4] {
    search_station(workers, Options {}, is_isolated: false)
    search_station(workers, Options { max_buffer: 1 }, is_isolated: false)
    search_station(workers, Options {}, is_isolated: true)
  }

  search_dense_network()
  search_hub()
  search_depot()
  take_late_trip(departure, 0)
  take_late_trip(0, departure)
  take_slow_trip()
}
