// What a search answers, on networks that are small enough to check by hand. routing/answer.tests
// compares it with a model on many others.

import cores
import /test/helpers/searches { ask, from, grid_links, network_of, opening, to }

const largest = Int.max_value()

// Link 4 has stairs.
fn six_places() -> Network<Int> {
  network_of(6, [
    (0, 1, 4),
    (0, 2, 1),
    (2, 1, 2),
    (1, 3, 5),
    (0, 3, 2),
    (3, 4, 3),
    (3, 0, 7),
    (2, 0, 1),
  ])
}

// Link 2 has stairs, and place 5 has no links.
fn four_streets() -> Network<Int> { network_of(6, [(0, 1, 2), (1, 2, 3), (2, 3, 4), (3, 4, 5)]) }

// Links 0 and 1 are parallel, and with `tied_starts`, link 2's route to place 2 ties with theirs.
fn tied_routes() -> Network<Int> {
  network_of(5, [(0, 2, 5), (0, 2, 5), (1, 2, 3), (2, 3, 0), (3, 4, 1)])
}

fn tied_starts() -> Question { opening([(0, 0), (1, 2)], budget: 5) }

fn Question.until(self, destination: Int) -> Question { Question { ..self, destination } }

fn any_workers() -> Int { each(1, 2, 3, 4, 9) }

fn Answer.costs(self) -> List<Int?> {
  List.filled_by(@plan.network.graph.place_count, place => @cost(place))
}

// Costs and routes

test "each cost is the least of the routes that are allowed and within the budget" {
  (network, workers) = (six_places(), any_workers())
  open = ask(network, from(0), workers)
  expect open.costs() == [0, 3, 1, 2, 5, none] and open.reached == 5
  expect open.route(4) == [4, 5] and open.start(4) == 0
  expect open.route(5) is none and open.start(5) is none

  step_free = ask(network, from(0), workers, allows: link => link != 4)
  expect step_free.costs() == [0, 3, 1, 8, 11, none] and step_free.route(4) == [1, 2, 3, 5]
  expect ask(network, from(0, budget: 8), workers, allows: link => link != 4).costs()
    == [0, 3, 1, 8, none, none]

  near = ask(network, from(0, budget: 7), workers, allows: link => link != 4)
  expect near.costs() == [0, 3, 1, none, none, none] and near.reached == 3
}

test "an inward search finds the routes from each place to the start" {
  answer = ask(six_places(), to(0), any_workers())
  expect answer.costs() == [0, 12, 1, 7, none, none]
  expect answer.route(1) == [3, 6] and answer.start(1) == 0
}

test "each route is from its cheapest start, and with no start nothing is reached" {
  workers = any_workers()
  answer = ask(
    six_places(),
    opening([(0, 0), (1, 9), (3, 20), (3, 8)]),
    workers,
    allows: link => link != 4,
  )
  expect answer.costs() == [0, 3, 1, 8, 11, none]
  expect answer.route(1) == [1, 2] and answer.start(1) == 0
  expect answer.route(3) == [] and answer.start(3) == 3
  expect answer.route(4) == [5] and answer.start(4) == 3

  nowhere = ask(six_places(), opening([]), workers)
  expect nowhere.reached == 0 and nowhere.costs().all(cost => cost is none)
  expect ask(network_of(0, []), opening([]), workers).reached == 0
}

test "a start that's above the budget is out of reach, unless a cheaper route leads there" {
  answer = ask(six_places(), opening([(4, 6), (5, 5), (2, 4), (0, 6)], budget: 5), any_workers())
  expect answer.costs() == [5, none, 4, none, none, 5]
}

test "of the cheapest routes, the shortest is chosen, and then the one with the lower link" {
  links: List<(Int, Int, Int)> = [
    (0, 1, 1),
    (0, 2, 1),
    (2, 3, 1),
    (1, 3, 1),
    (1, 2, 0),
    (2, 1, 0),
    (3, 3, 0),
  ]
  (network, workers) = (network_of(4, links), any_workers())
  outward = ask(network, from(0), workers)
  expect outward.route(3) == [1, 2] and outward.cost(3) == 2
  inward = ask(network, to(3), workers)
  expect inward.route(0) == [0, 3] and inward.cost(0) == 2
}

test "a tie between starts goes to the lower link, and a free link goes on at the budget" {
  answer = ask(tied_routes(), tied_starts(), any_workers())
  expect answer.reached == 4 and answer.cost(4) is none
  expect answer.cost(3) == 5 and answer.start(3) == 0 and answer.route(3) == [0, 3]
}

test "a least cost that's too large is a failure, unless there's a budget" {
  (network, workers) = (network_of(3, [(0, 1, largest), (1, 2, 1), (0, 2, 5)]), any_workers())
  expect ask(network, from(0), workers).costs() == [0, largest, 5]
  expect ask(network, from(0), workers, allows: link => link != 2) fails TooLarge {}
  expect ask(network, from(0, budget: largest), workers, allows: link => link != 2).costs()
    == [0, largest, none]
}

test "with no test, every link may be used" {
  var search = Search.new(six_places(), from(0), 2)
  with Searching = edit search { cores.each(2, _ => join<Int>()) }
  expect search.finish().costs() == [0, 3, 1, 2, 5, none]
}

fn counts_on_grid(options: Options) -> multiqueue.Counts {
  network = network_of(2500, grid_links(50, cost_at: place => 1 + place * place % 97))
  var search = Search.new(network, from(0), 1, options)
  with Searching = edit search {
    join<Int>()
    multiqueue.counts<Visit>()
  }
}

test "the queue has the search's options, and is told of redone work" {
  expect counts_on_grid(Options { heaps: 1, max_buffer: 1 }).redone == 0
  expect counts_on_grid(Options { heaps: 64, redo_tolerance: 1 }).shrinks > 0
  expect counts_on_grid(Options { heaps: 64, redo_tolerance: 100 }).shrinks == 0
}

// Destinations

test "places beyond the destination aren't searched" {
  answer = ask(four_streets(), from(0).until(2), any_workers())
  expect answer.reached == 3 and answer.cost(1) == 2
  expect answer.cost(2) == 5 and answer.route(2) == [0, 1] and answer.start(2) == 0
  for place in 3..=5 {
    expect answer.cost(place) fails NotSearched { place }
    expect answer.start(place) fails NotSearched { place }
    expect answer.route(place) fails NotSearched { place }
  }

  expect answer.cost(6) fails NoSuchPlace { place: 6 }
}

test "an inward trip doesn't search the places beyond its destination either" {
  answer = ask(four_streets(), to(4).until(2), any_workers())
  expect answer.reached == 3
  expect answer.cost(2) == 9 and answer.route(2) == [2, 3] and answer.start(2) == 4
  expect answer.cost(1) fails NotSearched { place: 1 }
}

test "a destination that is the start has a route of no links" {
  answer = ask(four_streets(), opening([(0, 7)]).until(0), any_workers())
  expect answer.reached == 1 and answer.cost(0) == 7 and answer.route(0) == []
}

test "a destination that's out of reach changes nothing" {
  (network, workers) = (four_streets(), any_workers())
  expect ask(network, from(0).until(5), workers).costs() == [0, 2, 5, 9, 14, none]
  expect ask(network, from(0).until(3), workers, allows: link => link != 2).costs()
    == [0, 2, 5, none, none, none]
  expect ask(network, from(0, budget: 8).until(3), workers).costs() == [0, 2, 5, none, none, none]
  expect ask(network, opening([]).until(3), workers).costs().all(cost => cost is none)

  afforded = ask(network, from(0, budget: 9).until(3), workers)
  expect afforded.cost(3) == 9
  expect afforded.cost(4) fails NotSearched { place: 4 }
}

test "only a place that was searched can be too large" {
  (network, workers) = (network_of(3, [(0, 1, largest), (1, 2, 1)]), any_workers())
  answer = ask(network, from(0).until(1), workers)
  expect answer.cost(1) == largest
  expect answer.cost(2) fails NotSearched { place: 2 }
  expect ask(network, from(0).until(2), workers) fails TooLarge {}
}

test "the first route to the destination isn't taken for the best" {
  network = network_of(4, [(0, 3, 9), (0, 1, 1), (1, 2, 1), (2, 3, 1)])
  answer = ask(network, opening([(3, 20), (0, 0)]).until(3), any_workers())
  expect answer.cost(3) == 3 and answer.route(3) == [1, 2, 3] and answer.start(3) == 0
}

test "a place that costs as much as the destination is searched, unless it takes more links" {
  network = network_of(4, [(0, 1, 5), (0, 2, 5), (2, 3, 0)])
  answer = ask(network, from(0).until(1), any_workers())
  expect answer.reached == 3 and answer.cost(2) == 5
  expect answer.cost(3) fails NotSearched { place: 3 }
}

test "of the routes that tie for a destination, the one with the lowest allowed link is chosen" {
  (first_allowed, start) = each((0, 0), (1, 0), (2, 1))
  trip = tied_starts().until(2)
  answer = ask(tied_routes(), trip, any_workers(), allows: link => link >= first_allowed)
  expect answer.reached == 3 and answer.cost(2) == 5
  expect answer.start(2) == start and answer.route(2) == [first_allowed]
  for place in 3..=4 { expect answer.cost(place) fails NotSearched { place } }
}

// Refusals and other failures

test "a bad question is refused" {
  network = six_places()
  expect ask(network, opening([(0, 0), (6, 0), (-1, 0)]), 1) fails :start_names_no_place(1)
  expect ask(network, opening([(-1, -1)], budget: -1), 1) fails :start_names_no_place(0)
  expect ask(network, opening([(0, 0), (0, -1), (6, 0)]), 1) fails :negative_opening_cost(1)
  expect ask(network, from(0, budget: -1), 1) fails :negative_budget
}

test "a bad destination is refused, after the starts and the budget" {
  network = four_streets()
  expect ask(network, from(0).until(each(-1, 6)), 1) fails :destination_names_no_place
  expect ask(network, from(0, budget: -1).until(6), 1) fails :negative_budget
  expect ask(network, from(6).until(6), 1) fails :start_names_no_place(0)
  expect ask(network_of(0, []), opening([]).until(0), 1) fails :destination_names_no_place
}

test "an answer refuses a place that the network doesn't have" {
  answer = ask(six_places(), from(0), any_workers())
  expect answer.cost(6) fails NoSuchPlace { place: 6 }
  expect answer.cost(-1) fails NoSuchPlace { place: -1 }
  expect answer.start(6) fails NoSuchPlace { place: 6 }
  expect answer.route(6) fails NoSuchPlace { place: 6 }
}

test "a refusal says what's wrong, and names the bad link or start" {
  expect "{Refusal.negative_place_count}" == "the number of places is negative"
  expect "{Refusal.link_names_no_place(3)}" == "link 3 names no place"
  expect "{Refusal.negative_link_cost(3)}" == "link 3 has a negative cost"
  expect "{Refusal.start_names_no_place(3)}" == "start 3 names no place"
  expect "{Refusal.negative_opening_cost(3)}" == "start 3 has a negative opening cost"
  expect "{Refusal.negative_budget}" == "the budget is negative"
  expect "{Refusal.destination_names_no_place}" == "the destination names no place"
}

test "each other failure says what happened" {
  expect "{TooLarge {}}" == "the least cost of a place is too large for an integer"
  expect "{Unfinished {}}" == "the search was left unfinished"
  expect "{Canceled {}}" == "a worker of the queue was canceled"
  expect "{WorkerLost {}}" == "a worker was lost with the work it held"
  expect "{NoSuchPlace { place: 9 }}" == "the network has no place 9"
  expect "{NotSearched { place: 9 }}" == "place 9 wasn't searched"
}
