// Compares the search with a slow model, which tries every route and follows README.md's words.

import random
import /test/helpers/searches { ask }
import /test/helpers/workers { UpTo4 }

// With so few costs there are many ties, and the large ones overflow in pairs.
const costs = [0, 0, 0, 1, 1, 2, 3, 1 << 62, Int.max_value() - 1, Int.max_value()]

// Each link's value says whether it may be used.
data Trial { place_count: Int, links: List<Link<Bool>>, question: Question }

fn random_trial(seed: Int) -> Trial {
  var rng = random.new(seed)
  place_count = rng.between(1, 6)
  choices = if rng.chance(0.5) { costs.size } else { rng.between(3, costs.size) }
  links = List.filled_by(rng.below(14), _ => Link {
    from: rng.below(place_count),
    to: rng.below(place_count),
    cost: costs[rng.below(choices)],
    value: rng.chance(0.85),
  })

  question = Question {
    starts: List.filled_by(rng.between(1, 3), _ => Start {
      place: rng.below(place_count),
      opening_cost: costs[rng.below(choices)],
    }),
    direction: if rng.chance(0.5) { :outward } else { :inward },
    budget: if rng.chance(0.3) { some(costs[rng.below(costs.size)]) } else { none },
  }

  Trial { place_count, links, question }
}

// A route's links are listed from the place that was asked about toward the start.
data Candidate { cost: i128, links: List<Int>, start: Int }

// Every route between a start and `at` that passes no place twice, after the links in `so_far`.
fn Trial.routes(self, at: Int, so_far: List<Int>, passed: List<Int>) -> List<Candidate> {
  var found = List<Candidate>()
  for start in @question.starts {
    if start.place != at { continue }
    var cost = i128(start.opening_cost)
    for number in so_far { cost += @links[number].cost }
    found.push(Candidate { cost, links: so_far, start: at })
  }

  for number, link in @links {
    (here, next) = if @question.direction is :outward {
      (link.to, link.from)
    } else {
      (link.from, link.to)
    }

    if link.value and here == at and not passed.has(next) {
      found.append(@routes(next, so_far + [number], passed + [next]))
    }
  }

  found
}

data Found { cost: Int, start: Int, route: List<Int> }
type Outcome = reached(Found) | out_of_reach | not_searched

fn Trial.best_route(self, place: Int) -> Candidate? {
  routes = @routes(place, [], [place])
  best = try routes.min_by(route => (route.cost, route.links.size, route.links))
  if @question.budget is some(budget) and best.cost > budget { none } else { best }
}

// A destination that's out of reach or too large is as good as none.
fn Trial.is_searched(self, place: Int) -> Bool {
  trip = @best_route(@question.destination else return true) else return true
  if trip.cost > Int.max_value() { return true }
  route = @best_route(place) else return false
  (route.cost, route.links.size) <= (trip.cost, trip.links.size)
}

// Returns none if some cost is too large.
fn Trial.expected(self) -> List<Outcome>? {
  var all = List<Outcome>()
  for place in 0..@place_count {
    if not @is_searched(place) {
      all.push(:not_searched)
    } else if @best_route(place) is some(route) {
      traveled = if @question.direction is :outward { route.links.reversed() } else { route.links }
      all.push(:reached(Found {
        cost: try Int.of(route.cost),
        start: route.start,
        route: traveled,
      }))
    } else {
      all.push(:out_of_reach)
    }
  }

  all
}

fn Answer.outcome(self, place: Int) -> Outcome {
  cost = @cost(place) catch NotSearched(_) { return :not_searched }
  (some(least), some(start), some(route)) =
    (cost, @start(place), @route(place)) else return :out_of_reach

  :reached(Found { cost: least, start, route })
}

fn Trial.searched(self, workers: Positive, options: Options) -> List<Outcome>? {
  network = Network.new(@place_count, @links)
  answer = ask(network, @question, workers, options, allows: is_open => is_open) catch TooLarge(_) {
    return none
  }

  all = List.filled_by(@place_count, place => answer.outcome(place))
  expect answer.reached == all.count(outcome => outcome is :reached(_))
  all
}

test "the answers are the model's, for many small networks" {
  var too_large = 0
  for seed in 0..2000 {
    trial = random_trial(seed)
    expected = trial.expected()
    options = Options { heaps: 1 + seed % 7, max_buffer: 1 + seed % 5, seed }
    expect trial.searched(1 + seed % 3, options) == expected
    too_large += Int(expected is none)
  }

  expect 20 < too_large < 200
}

test "in any order of the threads, the answers are the model's" (
  seed: u32,
  workers: UpTo4,
  heaps: UpTo4,
  max_buffer: UpTo4,
) {
  trial = random_trial(seed)
  found = simulate(only: [], () => trial.searched(workers, Options { heaps, max_buffer, seed }))
  expect found == trial.expected()
}

fn random_trip(seed: Int) -> Trial {
  trial = random_trial(seed)
  Trial { ..trial, question: trial.question.until(seed % trial.place_count) }
}

test "with a destination, the answers are the model's, for many small networks" {
  var too_large = 0, stopped = 0
  for seed in 0..2000 {
    trial = random_trip(seed)
    expected = trial.expected()
    options = Options { heaps: 1 + seed % 7, max_buffer: 1 + seed / 7 % 5, seed }
    expect trial.searched(1 + seed / 6 % 3, options) == expected
    if expected is some(all) { stopped += Int(all.has(:not_searched)) } else { too_large += 1 }
  }

  expect too_large > 20 and stopped > 500
}

test "with a destination, in any order of the threads, the answers are the model's" (
  seed: u32,
  workers: UpTo4,
  heaps: UpTo4,
  max_buffer: UpTo4,
) {
  trial = random_trip(seed)
  found = simulate(only: [], () => trial.searched(workers, Options { heaps, max_buffer, seed }))
  expect found == trial.expected()
}
