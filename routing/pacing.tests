// How often a search calls its test, which is how many links it follows.
// test/routing_speed.stet has larger networks.

import random
import /test/helpers/searches { ask, ask_counting, chain, from, grid_links, network_of, opening }
import /test/helpers/workers { UpTo4, through }

// test/routing_threads.stet does this on a chain of a million links.
test "no link beyond the destination is followed, even if it costs nothing" {
  (workers, bad) = (each(1, 2, 4), each(10, 15))
  answer = simulate(only: [], () => {
    ask(
      chain(20),
      from(0).until(10),
      workers,
      is_isolated: true,
      allows: link => link != bad or panic("it went too far"),
    )
  })

  expect answer.reached == 11 and answer.route(10) == through(0, 9)
}

test "where links cost nothing, each is still only followed once or twice" {
  (opening_cost, most_times) = each((0, 1), (1 << 60, 2))
  links = grid_links(50, cost_at: _ => 0)
  in_order = Options { heaps: 1, max_buffer: 1 }
  (answer, calls) = ask_counting(network_of(2500, links), opening([(0, opening_cost)]), 1, in_order)
  expect calls <= most_times * links.size
  expect answer.route(2499)?.size == 98
}

test "a trip of ten streets follows under a tenth of a grid's links, whatever they cost" {
  dearest = each(0, 1, 97)
  links = grid_links(50, cost_at: place => dearest - place * place % max(dearest, 1))
  question = opening([(0, each(0, 1 << 60))]).until(5 * 50 + 5)
  options = each(Options {}, Options { heaps: 1, max_buffer: 1 }, Options { heaps: 256 })
  (answer, calls) = ask_counting(network_of(2500, links), question, each(1, 4), options)
  expect calls < links.size / 10
  expect answer.cost(5 * 50 + 5) is not none
}

test "while the worker on a trip is held up, the others go at most twice as far" {
  (cost, trip) = (each(0, 1, 1 << 40), each(10, 60))

  // Two branches leave the start. The slow one is the trip, and the other is longer.
  links = List.filled_by(300, n => (if n == trip { 0 } else { n }, n + 1, cost))
  question = opening([(0, each(0, 1 << 60))]).until(trip)
  (network, options) = (network_of(301, links), Options { max_buffer: 1 })
  (answer, calls) =
    simulate(only: [], () => ask_counting(network, question, 3, options, slow_links: trip))
  expect calls <= trip + 2 * trip + 1
  expect answer.reached == 1 + 2 * trip
}

// Adds links that lead from the `first` place to all the others before `end`. They make a tree, of
// any shape from a chain to a star, with some shortcuts.
fn add_district(edit links: List<(Int, Int, Int)>, first: Int, end: Int, edit rng: random.Rng) {
  (fanout, dearest) = (1 << rng.below(10), [0, 0, 1, 100][rng.below(4)])
  for place in first + 1..end {
    links.push((first + (place - first - 1) / fanout, place, rng.between(0, dearest)))
  }

  for _ in 0..rng.below(end - first) {
    links.push((rng.between(first, end - 1), rng.between(first, end - 1), rng.between(0, dearest)))
  }
}

// The destination is at the end of a road, or in a much larger district that begins about as far
// away. The dead ends give a search many costs to get past first.
fn check_random_trip(seed: Int, workers: Positive, options: Options, district_size: Int) {
  var rng = random.new(seed), links = List<(Int, Int, Int)>()
  (road, dead_ends) = (rng.between(1, 10), rng.below(100))
  (toll, turning) = ([0, 100, 1000, 1 << 40][rng.below(4)], rng.below(road))
  (gate, end) = (road + dead_ends + 1, road + dead_ends + 1 + district_size)
  for place in 0..road { links.push((place, place + 1, toll)) }
  for at in 1..=dead_ends { links.push((0, road + at, at)) }
  links.push((turning, gate, (road - turning) * toll + rng.below(3)))
  add_district(edit links, gate, end, edit rng)

  destination = if rng.chance(0.5) { road } else { gate + rng.below(district_size / 20) }
  question = opening([(0, [0, 1 << 40, 1 << 60][rng.below(3)])]).until(destination)
  slow = if rng.chance(0.7) { road } else { 0 }
  (answer, calls) =
    ask_counting(network_of(end, links), question, workers, options, slow_links: slow)
  expect calls
    <= 5 * links.count(((from, _, _)) => (answer.cost(from) catch _ { none }) is not none)
}

test "a trip follows at most five times the links that lead on from the places searched" {
  for seed in 0..300 {
    options = Options { heaps: 1 + seed % 11, max_buffer: 1 << (seed % 7), seed }
    check_random_trip(seed, 1 + seed % 4, options, 1000)
  }
}

test "in any order of the threads, a trip keeps to that bound" (
  seed: u32,
  workers: UpTo4,
  heaps: UpTo4,
  max_buffer: UpTo4,
) {
  simulate(
    only: [],
    () => check_random_trip(seed, workers, Options { heaps, max_buffer, seed }, 60),
  )
}

// Each stop on a road offers some of a district's places a cheaper route than the last stop did.
fn check_random_bargains(seed: Int, workers: Positive, options: Options, road: Int) {
  var rng = random.new(seed), links = List<(Int, Int, Int)>()
  (end, gates) = (6 * road, rng.between(1, 3))
  for stop in 0..road - 1 { links.push((stop, stop + 1, 1)) }
  for stop in 0..road {
    for gate in 0..gates { links.push((stop, road + gate, 2 * (road - stop))) }
  }

  add_district(edit links, road, end, edit rng)
  question = opening([(0, [0, 1 << 60][rng.below(2)])])
  slow = if rng.chance(0.7) { road - 1 } else { 0 }
  network = network_of(end, links)
  (answer, calls) = ask_counting(network, question, workers, options, slow_links: slow)
  expect calls <= 9 * links.size

  in_order = ask(network, question, 1, options: Options { heaps: 1, max_buffer: 1 })
  expect answer.costs() == in_order.costs() and answer.route(end - 1) == in_order.route(end - 1)
}

test "a search follows at most nine times the network's links, however often its routes improve" {
  for seed in 0..100 {
    options = Options { heaps: 1 + seed % 11, max_buffer: 1 << (seed % 7), seed }
    check_random_bargains(seed, 1 + seed % 4, options, 60)
  }
}

test "in any order of the threads, a search keeps to that bound" (
  seed: u32,
  workers: UpTo4,
  heaps: UpTo4,
  max_buffer: UpTo4,
) {
  options = Options { heaps, max_buffer, seed }
  simulate(only: [], () => check_random_bargains(seed, workers, options, 16))
}
