// Checks the answers and endings of large searches on real threads, which the simulated tests
// can't.

import cores
import error
import multiqueue { Canceled, Options }
import random
import tasks
import multiqueue/routing { Answer, Link, Network, Question, Search, Start, Unfinished }
import ./helpers/checks { check, million, timed }
import ./helpers/searches { ask, chain, from, grid_links, is_unsearched }
import ./helpers/workers { Starter, are_told_of_losses, isolated_ending_of, through }

fn ask_in_time(
  network: Network<Int>,
  question: Question,
  workers: Int,
  options: Options = Options {},
  allows: concurrent fn(Int) -> Bool = routing.allow_all,
) -> Answer<Int> {
  timed("a search", 10s, () => ask(network, question, workers, options, allows: allows))
}

// A route may have any number of links, even if they all cost nothing.
fn search_chain(network: Network<Int>) {
  answer = ask_in_time(network, from(0), 4)
  check(answer.reached == million + 1, "the chain wasn't all reached")
  for place in 0..=million {
    check(answer.cost(place) == 0 and answer.start(place) == 0, "a place on the chain is wrong")
  }

  check(answer.route(million) == through(0, million - 1), "the chain's route is wrong")
}

fn expect_no_answer(take search: Search<Int>) {
  _ = search.finish() catch Unfinished(_) { return }
  fail error.other("an unfinished search gave an answer")
}

// If the test panics, the other workers are told and there's no answer. If one were left waiting,
// this would deadlock.
fn panic_on_chain(network: Network<Int>, workers: Int) {
  var search = Search.new(network, from(0), workers)
  with routing.Searching = edit search {
    endings = Starter.cores.endings(workers, _ => isolated_ending_of(() => {
      routing.join((number: Int) => number != 500 or panic("this link is meant to be bad"))
    }))

    check(are_told_of_losses(endings, 1), "a worker wasn't told of a loss")
  }

  expect_no_answer(search)
}

fn cancel_on_chain(network: Network<Int>) {
  var search = Search.new(network, from(0), 4)
  with routing.Searching = edit search {
    tasks.limit_waits(5ms, () => cores.each(4, _ => routing.join<Int>())) catch Canceled(_) {}
  }

  expect_no_answer(search)
}

// A trip doesn't follow the links that are far beyond its destination.
fn stop_on_chain() {
  network = chain(million, cost: 1)
  trip = Question { ..from(0), destination: 10 }
  for workers in [1, 2, 4, 16] {
    answer = ask(network, trip, workers, allows: n => n != 500_000 or panic("it went too far"))
    check(answer.reached == 11 and answer.cost(10) == 10, "the trip on the chain is wrong")
    check(answer.route(10) == through(0, 9), "the trip's route is wrong")
  }
}

// Each link's value is its number, and those that end in 99 are barred.
fn is_open(number: Int) -> Bool { number % 100 != 99 }

fn grid(side: Int, dearest: Int, edit rng: random.Rng) -> List<Link<Int>> {
  var ends = grid_links(side, cost_at: _ => 0)
  rng.shuffle(edit ends)
  List.filled_by(ends.size, n => {
    Link { from: ends[n].0, to: ends[n].1, cost: rng.between(0, dearest), value: n }
  })
}

data Arrival { cost: Int, length: Int, link: Int, place: Int, start: Int }

fn comes_first(a: Arrival, b: Arrival) -> Bool {
  (a.cost, a.length, a.link) < (b.cost, b.length, b.link)
}

// Dijkstra's search, in which the first arrival at a place is its best.
fn plain_search(place_count: Int, links: [Link<Int>], question: Question) -> List<Arrival?> {
  var exits = List.filled(place_count, List<(Int, Int)>())
  for number, link in links {
    if not is_open(number) { continue }
    match question.direction {
      :outward => exits[link.from].push((number, link.to))
      :inward => exits[link.to].push((number, link.from))
    }
  }

  var best = List<Arrival?>.filled(place_count, none), heap = Heap<Arrival>()
  for Start { place, opening_cost } in question.starts {
    heap.push(Arrival { cost: opening_cost, length: 0, link: 0, place, start: place }, comes_first)
  }

  while heap.pop(comes_first) is some(here) {
    if best[here.place] is not none { continue }
    best[here.place] = here
    for (link, place) in exits[here.place] {
      cost = here.cost + links[link].cost
      heap.push(Arrival { ..here, cost, length: here.length + 1, link, place }, comes_first)
    }
  }

  best
}

// The costs are small, so that there are many ties for the threads to meet in different orders.
fn compare_on_grid(side: Int, workers: Int, options: Options, edit rng: random.Rng) {
  links = grid(side, rng.below(6), edit rng)
  opening_cost = if rng.chance(0.5) { 0 } else { 1 << 60 }
  question = Question {
    starts: List.filled_by(rng.between(1, 4), _ => {
      Start { place: rng.below(side * side), opening_cost: opening_cost + rng.below(3) }
    }),
    direction: if rng.chance(0.5) { :outward } else { :inward },
  }

  expected = plain_search(side * side, links, question)
  network = Network.new(side * side, links)
  compare(ask_in_time(network, question, workers, options, is_open), expected, question)

  trip = Question { ..question, destination: options.seed * 7919 % (side * side) }
  compare(ask_in_time(network, trip, workers, options, is_open), expected, trip)
}

fn is_searched(expected: [Arrival?], question: Question, place: Int) -> Bool {
  goal = expected[question.destination else return true] else return true
  expected[place] is some(best) and (best.cost, best.length) <= (goal.cost, goal.length)
}

fn compare(answer: Answer<Int>, expected: [Arrival?], question: Question) {
  var reached = 0
  for place, best in expected {
    if not is_searched(expected, question, place) {
      check(is_unsearched(answer, place), "a place beyond the destination has an answer")
      continue
    }

    reached += Int(best is not none)
    check(answer.cost(place) == best?.cost, "a cost differs")
    check(answer.start(place) == best?.start, "a start differs")
    if best is some(arrival) and answer.route(place) is some(route) {
      nearest = if question.direction is :outward { route.last() } else { route.first() }
      check(route.size == arrival.length and (nearest else 0) == arrival.link, "a route differs")
    }
  }

  check(answer.reached == reached, "the count differs")
}

fn main() {
  network = chain(million)
  for workers in [1, 2, 4, 16] { panic_on_chain(network, workers) }
  cancel_on_chain(network)
  search_chain(network)
  stop_on_chain()

  var rng = random.new(1)
  for seed in 0..300 {
    options = Options { heaps: rng.between(1, 40), max_buffer: 1 << rng.below(10), seed }
    compare_on_grid(rng.between(1, 80), rng.between(1, 8), options, edit rng)
  }

  compare_on_grid(100, 256, Options {}, edit rng)
  compare_on_grid(200, 256, Options { seed: 5 }, edit rng)
  compare_on_grid(400, 4, Options {}, edit rng)
}
