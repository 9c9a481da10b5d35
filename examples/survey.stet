// Times a search of a square grid, a trip across part of it, and a plain search of it with one
// thread and one heap.

import cli
import cores
import error
import multiqueue { Options, Positive }
import random
import multiqueue/routing { Answer, Link, Network, Question, Search, Start }

// Times a search of a square grid, with links both ways between neighbors.
data Arguments {
  side: Positive = 2000,  // the places along each side
  cheapest: Size = 1,     // the least cost of a link
  dearest: Size = 100,    // the greatest cost of a link
  starts: Positive = 1,   // the first is a corner, and the others are random
  opening: Size = 0,      // the opening cost of each start
  trip: Size = 10,        // the streets from the corner to the trip's destination
  workers: Positive = 4,
  runs: Positive = 7,
}

Arguments is cli.Cli

data Street { has_stairs: Bool }

// The links are in order of the places that they leave.
fn grid(arguments: Arguments, edit rng: random.Rng) -> List<Link<Street>> {
  side = arguments.side
  var links = List<Link<Street>>()
  for y in 0..side {
    for x in 0..side {
      for (to_x, to_y) in [(x + 1, y), (x - 1, y), (x, y + 1), (x, y - 1)] {
        if not (0 <= to_x < side and 0 <= to_y < side) { continue }
        links.push(Link {
          from: y * side + x,
          to: to_y * side + to_x,
          cost: rng.between(arguments.cheapest, arguments.dearest),
          value: Street { has_stairs: rng.chance(0.01) },
        })
      }
    }
  }

  links
}

// The plain search has a compact copy of the links, and only finds costs, so it has less to do.
data Exit { to: u32, street: Street, cost: Int }
type Exits { firsts: List<u32>, all: List<Exit> }

fn Exits.new(place_count: Size, links: [Link<Street>]) -> Exits {
  Exits {
    firsts: List.filled_by(
      place_count + 1,
      place => u32(links.partition_point(link => link.from < place)),
    ),
    all: links.map(link => Exit { to: u32(link.to), street: link.value, cost: link.cost }),
  }
}

const out_of_reach = Int.max_value()

data Waiting { cost: Int, place: Int }

fn is_cheaper(a: Waiting, b: Waiting) -> Bool { a.cost < b.cost }

fn Exits.plain_search(self, starts: [Start]) -> List<Int> {
  var costs = List.filled(@firsts.size - 1, out_of_reach), heap = Heap<Waiting>()
  for start in starts {
    costs[start.place] = start.opening_cost
    heap.push(Waiting { cost: start.opening_cost, place: start.place }, is_cheaper)
  }

  while heap.pop(is_cheaper) is some(here) {
    if here.cost > costs[here.place] { continue }
    for exit in @all[@firsts[here.place]..@firsts[here.place + 1]] {
      cost = here.cost + exit.cost
      if not exit.street.has_stairs and cost < costs[exit.to] {
        costs[exit.to] = cost
        heap.push(Waiting { cost, place: exit.to }, is_cheaper)
      }
    }
  }

  costs
}

fn ask(
  network: Network<Street>,
  question: Question,
  workers: Positive,
  seed: Int,
) -> Answer<Street> {
  var search = Search.new(network, question, workers, Options { seed })
  with routing.Searching = edit search {
    cores.each(workers, _ => routing.join((street: Street) => not street.has_stairs))
  }

  search.finish()
}

fn median_ms(times: [Duration]) -> Text {
  (times.sorted()[times.size / 2].float_seconds() * 1000.0).to_fixed(1)
}

fn main() -> u8 {
  arguments = cli.read<Arguments>("survey") catch e { return cli.report(e) }
  (place_count, workers) = (arguments.side * arguments.side, arguments.workers)
  var rng = random.new(0)
  links = grid(arguments, edit rng)
  exits = Exits.new(place_count, links)
  starts = List.filled_by(arguments.starts, n => Start {
    place: if n == 0 { 0 } else { rng.below(place_count) },
    opening_cost: arguments.opening,
  })

  // On a small grid, the trip ends at the far corner.
  streets = min(arguments.trip, 2 * (arguments.side - 1))
  destination = streets / 2 * arguments.side + streets.ceil_div(2)

  question = Question { starts }
  trip_question = Question { starts, destination }
  var began = Clock.monotonic()
  network = Network.new(place_count, links)
  Console.print("Network       {(Clock.monotonic() - began).ms()} ms to build")

  var plain_times = List<Duration>(), times = List<Duration>(), trip_times = List<Duration>()
  for seed in 0..arguments.runs {
    began = Clock.monotonic()
    costs = exits.plain_search(question.starts)
    plain_times.push(Clock.monotonic() - began)

    began = Clock.monotonic()
    answer = ask(network, question, workers, seed)
    times.push(Clock.monotonic() - began)

    for place, cost in costs {
      if (answer.cost(place) else out_of_reach) != cost { fail error.other("the costs differ") }
    }

    began = Clock.monotonic()
    trip = ask(network, trip_question, workers, seed)
    trip_times.push(Clock.monotonic() - began)

    if trip.route(destination) != answer.route(destination) {
      fail error.other("the trip's route differs")
    }
  }

  Console.print("Plain search  {median_ms(plain_times)} ms")
  Console.print("On the queue  {median_ms(times)} ms with {workers.with_noun("worker", "workers")}")
  Console.print("A trip        {median_ms(trip_times)} ms for {streets} streets")
  0
}
