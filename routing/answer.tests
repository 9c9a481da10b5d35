// Compares the search with a slow model, which tries every route and follows the ticket's words.

import cores
import random

// With so few costs there are many ties, and the large ones overflow in pairs.
const costs = [0, 0, 0, 1, 1, 2, 3, 1 << 62, Int.max_value() - 1, Int.max_value()]

// Each link's value says whether it may be used.
data Trial { place_count: Int, links: List<Link<Bool>>, question: Question }

fn random_trial(seed: Int) -> Trial {
  var rng = random.new(seed)
  place_count = rng.between(1, 6)
  choices = if rng.chance(0.5) { costs.size } else { rng.between(3, costs.size) }
  links = List.filled_by(rng.below(14), _ => Link {
    from: rng.below(place_count),
    to: rng.below(place_count),
    cost: costs[rng.below(choices)],
    value: rng.chance(0.85),
  })

  question = Question {
    starts: List.filled_by(rng.between(1, 3), _ => Start {
      place: rng.below(place_count),
      opening_cost: costs[rng.below(choices)],
    }),
    direction: if rng.chance(0.5) { :outward } else { :inward },
    budget: if rng.chance(0.3) { some(costs[rng.below(costs.size)]) } else { none },
  }

  Trial { place_count, links, question }
}

// A route's links are listed from the place that was asked about toward the start.
data Candidate { cost: i128, links: List<Int>, start: Int }

// Every route between a start and `at` that passes no place twice, after the links in `so_far`.
fn Trial.routes(self, at: Int, so_far: List<Int>, passed: List<Int>) -> List<Candidate> {
  var found = List<Candidate>()
  for start in @question.starts {
    if start.place != at { continue }
    var cost = i128(start.opening_cost)
    for number in so_far { cost += @links[number].cost }
    found.push(Candidate { cost, links: so_far, start: at })
  }

  for number, link in @links {
    (here, next) = if @question.direction is :outward {
      (link.to, link.from)
    } else {
      (link.from, link.to)
    }

    if link.value and here == at and not passed.has(next) {
      found.append(@routes(next, so_far + [number], passed + [next]))
    }
  }

  found
}

data Found { cost: Int, start: Int, route: List<Int> }

// Returns none if some cost is too large.
fn Trial.expected(self) -> List<Found?>? {
  var all = List<Found?>()
  for place in 0..@place_count {
    routes = @routes(place, [], [place])
    best = routes.min_by(route => (route.cost, route.links.size, route.links))
    if best is some(route) and not (@question.budget is some(budget) and route.cost > budget) {
      traveled = if @question.direction is :outward { route.links.reversed() } else { route.links }
      all.push(Found { cost: try Int.of(route.cost), start: route.start, route: traveled })
    } else {
      all.push(none)
    }
  }

  all
}

fn Trial.searched(self, workers: Positive, options: Options) -> List<Found?>? {
  var search = Search.new(Network.new(@place_count, @links), @question, workers, options)
  with Searching = edit search { cores.each(workers, _ => join((is_open: Bool) => is_open)) }
  answer = search.finish() catch TooLarge(_) { return none }
  all = List.filled_by(@place_count, place => {
    some(Found {
      cost: try answer.cost(place),
      start: try answer.start(place),
      route: try answer.route(place),
    })
  })

  expect answer.reached == all.count(found => found is not none)
  all
}

test "the answers are the model's, for many small networks" {
  var too_large = 0
  for seed in 0..2000 {
    trial = random_trial(seed)
    expected = trial.expected()
    options = Options { heaps: 1 + seed % 7, max_buffer: 1 + seed % 5, seed }
    expect trial.searched(1 + seed % 3, options) == expected
    too_large += Int(expected is none)
  }

  expect 20 < too_large < 200
}

type Few = Int where 1 <= it <= 4

test "in any order of the threads, the answers are the model's" (
  seed: u32,
  workers: Few,
  heaps: Few,
  max_buffer: Few,
) {
  trial = random_trial(seed)
  found = simulate(only: [], () => trial.searched(workers, Options { heaps, max_buffer, seed }))
  expect found == trial.expected()
}
