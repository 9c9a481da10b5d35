// A search that a cancel or a lost worker leaves unfinished gives no answer, and one that the other
// workers can finish gives the whole answer.

import sim
import /test/helpers/searches { ask, chain, from, network_of, opening }
import /test/helpers/workers {
  Ending, Starter, are_told_of_losses, ending_of, isolated_ending_of, through,
}

fn expect_whole_chain(answer: Answer<Int>, link_count: Int) {
  expect answer.reached == link_count + 1 and answer.costs().all(cost => cost == 0)
  expect answer.route(link_count) == through(0, link_count - 1)
}

fn panic_at(number: Int, bad: Int) -> Bool { number != bad or panic("a bad link") }

fn join_isolated(bad: Int) -> Ending {
  isolated_ending_of(() => join((number: Int) => panic_at(number, bad)))
}

// Runs the workers on cores, in many orders, and returns their endings.
fn race(workers: Int, run_worker: concurrent fn(Int) -> Ending) -> List<Ending> {
  simulate(only: [], () => Starter.cores.endings(workers, run_worker))
}

// test/routing_threads.stet does this on a chain of a million links.
test "if the test panics, the other workers are told, and there's no answer" {
  sim.allow_panics(1)
  (network, workers) = (chain(20), each(1, 2, 4))
  var search = Search.new(network, from(0), workers)
  with Searching = edit search {
    endings = race(workers, _ => join_isolated(10))
    expect are_told_of_losses(endings, 1)
  }

  expect search.finish() fails Unfinished {}
  expect_whole_chain(ask(network, from(0), workers), 20)
}

test "if one stop ends all of the workers, there's no answer" {
  sim.allow_panics(1)
  var search = Search.new(chain(20), from(0), 3)
  with Searching = edit search {
    expect tasks.isolated(
      () => tasks.each_index(3, _ => join((n: Int) => panic_at(n, 10)))
    ) fails tasks.StopReport(_)
  }

  expect search.finish() fails Unfinished {}
}

// Each link takes a second.
fn join_slowly(time_limit: Duration) -> Ending {
  ending_of(() => tasks.limit_waits(time_limit, () => join((_: Int) => {
    _ = tasks.sleep(1s)
    true
  })))
}

test "if every worker is canceled partway, there's no answer" {
  (workers, time_limit) = (each(1, 3), each(0s, 10s))
  var search = Search.new(chain(20), each(from(0), from(0).until(20)), workers)
  with Searching = edit search {
    endings = race(workers, _ => join_slowly(time_limit))
    expect endings.all(ending => ending is :canceled)
  }

  expect search.finish() fails Unfinished {}
}

test "if only some workers are canceled, the others finish the search" {
  var search = Search.new(chain(20), each(from(0), from(0).until(20)), 3)
  with Searching = edit search {
    endings = race(3, at => join_slowly([5s, 10s, 24h][at]))
    expect endings == [:canceled, :canceled, :returned]
  }

  expect_whole_chain(search.finish(), 20)
}

test "an unfinished search fails as that, even if a cost is too large" {
  expect Search.new(chain(1), opening([]), 1).finish() fails Unfinished {}

  sim.allow_panics(1)
  var search =
    Search.new(network_of(4, [(0, 1, 1), (0, 2, 0), (2, 3, 0)]), opening([(0, largest)]), 1)
  with Searching = edit search { expect join_isolated(2) == :stopped }
  expect search.finish() fails Unfinished {}
}

test "a worker panics if its search is hidden by one with another type of value" {
  sim.allow_panics(1)
  var outer = Search.new(chain(1), from(0), 1)
  var inner = Search.new(Network<Bool>.new(2, []), from(0), 1)
  with Searching = edit outer, Searching = edit inner { expect join_isolated(-1) == :stopped }
  expect inner.finish() fails Unfinished {}
}

test "if a worker is lost on the way to the destination, there's no answer" {
  sim.allow_panics(1)
  workers = each(1, 2, 4)

  // The dearer route is found first.
  network = network_of(4, [(0, 3, 9), (0, 1, 1), (1, 2, 1), (2, 3, 1)])
  var search = Search.new(network, from(0).until(3), workers)
  with Searching = edit search {
    endings = race(workers, _ => join_isolated(3))
    expect are_told_of_losses(endings, 1)
  }

  expect search.finish() fails Unfinished {}
}
