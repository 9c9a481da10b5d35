// Helps the tests and the scripts to make networks and search them. The models and plain searches
// that answers are compared with don't belong here.

import cores
import multiqueue { Options, Positive }
import tasks
import multiqueue/routing { Answer, Link, Network, NotSearched, Question, Search, Start }
import ./workers { Count }

// Each link is given as (from, to, cost), and its value is its number.
pub fn network_of(place_count: Int, links: [(Int, Int, Int)]) -> Network<Int> {
  Network.new(place_count, List.filled_by(links.size, number => {
    (from, to, cost) = links[number]
    Link { from, to, cost, value: number }
  }))
}

// Link n leads from place n to the next one.
pub fn chain(link_count: Int, cost: Int = 0) -> Network<Int> {
  network_of(link_count + 1, List.filled_by(link_count, n => (n, n + 1, cost)))
}

// Links each place of a square grid both ways with its neighbors. Its corner is place `first`.
pub fn grid_links(side: Int, first: Int = 0, cost_at: fn(Int) -> Int) -> List<(Int, Int, Int)> {
  var links = List<(Int, Int, Int)>()
  for at in 0..side * side {
    (place, cost) = (first + at, cost_at(at))
    if at % side > 0 {
      links.extend([(place, place - 1, cost), (place - 1, place, cost)])
    }

    if at >= side {
      links.extend([(place, place - side, cost), (place - side, place, cost)])
    }
  }

  links
}

// The questions that search outward from a place, and inward to one.
pub fn from(place: Int, budget: Int? = none) -> Question {
  Question { starts: [Start { place }], budget }
}

pub fn to(place: Int) -> Question { Question { starts: [Start { place }], direction: :inward } }

// Each start is given as (place, opening cost).
pub fn opening(starts: [(Int, Int)], budget: Int? = none) -> Question {
  Question { starts: starts.map(((place, opening_cost)) => Start { place, opening_cost }), budget }
}

// Runs a whole search, with each worker on a core of its own.
pub fn ask<V: Copy + Owned>(
  network: Network<V>,
  question: Question,
  workers: Positive,
  options: Options = Options {},
  is_isolated: Bool = false,
  allows: concurrent fn(V) -> Bool = routing.allow_all,
) -> Answer<V> {
  var search = Search.new(network, question, workers, options)
  with routing.Searching = edit search {
    cores.each(workers, _ => {
      if is_isolated { tasks.isolated(() => routing.join(allows)) } else { routing.join(allows) }
    })
  }

  search.finish()
}

locked port Calls = Count { add, total }

// Returns the answer, and how often the test was called. That allows every link, but sleeps for
// `delay` on each that's numbered below `slow_links`.
pub fn ask_counting(
  network: Network<Int>,
  question: Question,
  workers: Positive,
  options: Options = Options {},
  is_isolated: Bool = false,
  slow_links: Int = 0,
  delay: Duration = 1s,
) -> (Answer<Int>, Int) {
  with Calls = Count {} {
    answer = ask(network, question, workers, options, is_isolated, (number: Int) => {
      Calls.add(1)
      if number < slow_links { _ = tasks.sleep(delay) }
      true
    })

    (answer, Calls.total())
  }
}

pub fn is_unsearched(answer: Answer<Int>, place: Int) -> Bool {
  _ = answer.cost(place) catch NotSearched(_) { return true }
  false
}
