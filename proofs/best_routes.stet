// What it means for a search's answer to be right, and why *settled* labels give that answer.
//
// Each link's value here stands for what the caller's test says of it. A route's links are listed
// from the place that was asked about toward the start, and its cost is exact, however large.

part of routing

spec data Problem { links: List<Link<Bool>>, question: Question }
spec data Route { links: List<Int>, start: Start }

// Whether these links are allowed, and lead from the place to one of the starts with no gap.
spec fn Problem.is_route(self, place: Int, links: [Int], start: Start) -> Bool {
  number = links.first() else return start.place == place and @question.starts.has(start)
  link = @links.get(number) else return false
  link.value and match @question.direction {
    :outward => link.to == place and @is_route(link.from, links[1..], start)
    :inward => link.from == place and @is_route(link.to, links[1..], start)
  }
}

spec fn Problem.cost_of(self, links: [Int], start: Start) -> Int {
  number = links.first() else return start.opening_cost
  (@links.get(number)?.cost else 0) + @cost_of(links[1..], start)
}

spec fn Problem.can_afford(self, cost: Int) -> Bool { cost <= (@question.budget else cost) }

// Of two lists of one length, the first has the lower number where they first differ, if they do.
spec fn wins_tie(these: [Int], those: [Int]) -> Bool {
  these.size == 0
    or those.size == 0
    or these[0] < those[0]
    or (these[0] == those[0] and wins_tie(these[1..], those[1..]))
}

// These links are a route of this cost, within the budget, and no other route beats it.
spec fn Problem.is_best(self, place: Int, cost: Int, links: [Int]) -> Bool {
  @can_afford(cost)
    and (any start in @question.starts {
      @is_route(place, links, start) and @cost_of(links, start) == cost
    })
    and every rival: Route {
      if @is_route(place, rival.links, rival.start) {
        @beats(cost, links, rival.links, rival.start)
      }
    }
}

spec fn Problem.beats(self, cost: Int, links: [Int], rival: [Int], start: Start) -> Bool {
  cost < @cost_of(rival, start)
    or (cost == @cost_of(rival, start)
      and (links.size < rival.size or (links.size == rival.size and wins_tie(links, rival))))
}

spec fn Problem.is_out_of_reach(self, place: Int) -> Bool {
  every route: Route {
    if @is_route(place, route.links, route.start) {
      not @can_afford(@cost_of(route.links, route.start))
    }
  }
}

// There's no budget, and the place has a route, but none whose cost fits in an Int.
spec fn Problem.is_too_dear(self, place: Int) -> Bool {
  @question.budget is none and not @is_out_of_reach(place) and every route: Route {
    if @is_route(place, route.links, route.start) {
      @cost_of(route.links, route.start) > Int.max_value()
    }
  }
}

spec fn goal_of(ways: [Way], destination: Int?) -> Way {
  place = destination else return no_way
  ways.get(place) else no_way
}

// Whether the destination has a way, and a route of this cost and length is farther.
spec fn is_beyond(ways: [Way], destination: Int?, cost: Int, length: Int) -> Bool {
  goal = goal_of(ways, destination)
  goal != no_way and (cost > goal.cost or (cost == goal.cost and length > goal.length))
}

spec fn is_searched(ways: [Way], destination: Int?, place: Int) -> Bool {
  ways.get(place) is some(way)
    and not goal_of(ways, destination).is_nearer_than(way.cost, way.length)
}

spec fn Problem.has_too_large(self, ways: [Way]) -> Bool {
  any place, way in ways {
    is_searched(ways, @question.destination, place) and way.is_too_large()
  }
}

// Up to the destination, no link or start would improve on a label, and each label comes from one
// of them.
spec fn Problem.is_settled(self, ways: [Way]) -> Bool {
  (every link in @links { link.is_valid(ways.size) })
    and @question.is_valid(ways.size)
    and (every place, way in ways {
      if way.cost == no_cost {
        way == no_way
      } else if is_searched(ways, @question.destination, place) {
        @accounts_for(ways, place, way)
      }
    })
    and (every start in @question.starts {
      if @can_afford(start.opening_cost) {
        @has_no_use_for(ways, start.place, start.opening_cost, 0, 0)
      }
    })
    and every number, link in @links {
      near = ways[link.near_end(@question.direction)]
      if link.value and near.cost <= Int.max_value() and @can_afford(near.cost + link.cost) {
        far = link.far_end(@question.direction)
        @has_no_use_for(ways, far, near.cost + link.cost, near.length + 1, number)
      }
    }
}

// A route to this place is no better than its label, or is beyond the destination.
spec fn Problem.has_no_use_for(
  self,
  ways: [Way],
  place: Int,
  cost: Int,
  length: Int,
  link: Int,
) -> Bool {
  is_beyond(ways, @question.destination, cost, length)
    or (ways.get(place) is some(way)
      and way.cost != no_cost
      and way.is_no_worse(cost, length, link))
}

spec fn Problem.accounts_for(self, ways: [Way], place: Int, way: Way) -> Bool {
  @can_afford(way.cost)
    and if way.length == 0 {
      any start in @question.starts { start.place == place and start.opening_cost == way.cost }
    } else {
      way.length > 0
        and @links.get(way.link) is some(link)
        and link.value
        and link.far_end(@question.direction) == place
        and ways.get(link.near_end(@question.direction)) is some(near)
        and near.cost <= Int.max_value()
        and way.cost == near.cost + link.cost
        and way.length == near.length + 1
    }
}

// Whether the labels lead from the place to a start by these links.
spec fn is_traced<V: Copy + Owned>(
  ways: [Way],
  all: [Link<V>],
  direction: Direction,
  place: Int,
  links: [Int],
) -> Bool {
  follows_labels(ways, all, direction, place, links)
    and ways.get(stop(all, direction, place, links, links.size)) is some(way)
    and way.length <= 0
}

spec fn follows_labels<V: Copy + Owned>(
  ways: [Way],
  all: [Link<V>],
  direction: Direction,
  place: Int,
  links: [Int],
) -> Bool {
  every at, number in links {
    ways.get(stop(all, direction, place, links, at)) is some(way)
      and way.length > 0
      and way.link == number
  }
}

// Where the first `count` of the links lead, from the place toward a start.
spec fn stop<V: Copy + Owned>(
  all: [Link<V>],
  direction: Direction,
  place: Int,
  links: [Int],
  count: Int,
) -> Int {
  number = links.get(count - 1) else return place
  link = all.get(number) else return -1
  link.near_end(direction)
}

// If no searched place's cost is too large, each one's label gives its best route, or it has none
// in the budget.
internal proof fn settled_labels_are_right(
  problem: Problem,
  ways: [Way],
  place: Size,
  links: [Int],
) {
  require problem.is_settled(ways) and is_searched(ways, problem.question.destination, place)
  require not problem.has_too_large(ways)
  claim if ways[place].cost == no_cost {
    problem.is_out_of_reach(place)
  } else if is_traced(ways, problem.links, problem.question.direction, place, links) {
    problem.is_best(place, ways[place].cost, links)
  }

  prove every rival: Route {
    if problem.is_route(place, rival.links, rival.start)
        and problem.can_afford(problem.cost_of(rival.links, rival.start)) {
      ways[place].cost != no_cost
    }
  } by {
    no_route_is_better(problem, ways, place, rival.links, rival.start)
  }

  if ways[place].cost != no_cost
      and is_traced(ways, problem.links, problem.question.direction, place, links) {
    traced_links_add_up(problem, ways, place, links)
    prove every rival: Route {
      if problem.is_route(place, rival.links, rival.start) {
        problem.beats(ways[place].cost, links, rival.links, rival.start)
      }
    } by {
      traced_links_win(problem, ways, place, links, rival.links, rival.start)
    }
  }
}

// The places that aren't searched are just those that have no route as near as the destination's
// best one. If that's out of reach, they're all searched.
internal proof fn just_farther_places_are_unsearched(
  problem: Problem,
  ways: [Way],
  place: Size,
  destination: Size,
) {
  spec goal = ways[destination]

  require problem.is_settled(ways) and place < ways.size and destination < ways.size
  require problem.question.destination == destination and not problem.has_too_large(ways)

  claim is_searched(ways, destination, destination)
  claim is_searched(ways, destination, place)
    == (problem.is_out_of_reach(destination) or any route: Route {
      problem.is_route(place, route.links, route.start)
        and problem.cost_of(route.links, route.start) <= goal.cost
        and (problem.cost_of(route.links, route.start) < goal.cost
          or route.links.size <= goal.length)
    })

  settled_labels_are_right(problem, ways, destination, [])
  if goal != no_way {
    trip = route_to(problem, ways, destination)
    prove problem.is_route(destination, trip.links, trip.start)
    if is_searched(ways, destination, place) {
      route = route_to(problem, ways, place)
      prove problem.is_route(place, route.links, route.start)
    } else {
      prove every rival: Route {
        if problem.is_route(place, rival.links, rival.start) {
          is_beyond(ways, destination, problem.cost_of(rival.links, rival.start), rival.links.size)
        }
      } by {
        no_route_is_better(problem, ways, place, rival.links, rival.start)
      }
    }
  }
}

// A searched place's label is only too large if its least cost is.
internal proof fn too_large_is_true(problem: Problem, ways: [Way], place: Size) {
  require problem.is_settled(ways) and is_searched(ways, problem.question.destination, place)
  require ways[place].is_too_large()
  claim problem.is_too_dear(place)

  route = route_to(problem, ways, place)
  prove problem.is_route(place, route.links, route.start)
  prove every rival: Route {
    if problem.is_route(place, rival.links, rival.start) {
      problem.cost_of(rival.links, rival.start) > Int.max_value()
    }
  } by {
    no_route_is_better(problem, ways, place, rival.links, rival.start)
  }
}

spec fn route_to(problem: Problem, ways: [Way], place: Int) -> Route {
  require problem.is_settled(ways) and is_searched(ways, problem.question.destination, place)
  require ways[place].cost != no_cost
  decreases ways[place].length
  claim problem.is_route(place, result.links, result.start)
  claim problem.cost_of(result.links, result.start) == ways[place].cost
  claim result.links.size == ways[place].length

  way = ways[place]
  if way.length == 0 {
    return Route { links: [], start: Start { place, opening_cost: way.cost } }
  }

  rest = route_to(problem, ways, problem.links[way.link].near_end(problem.question.direction))
  Route { links: [way.link] + rest.links, start: rest.start }
}

proof fn no_route_is_better(problem: Problem, ways: [Way], place: Int, links: [Int], start: Start) {
  spec cost = problem.cost_of(links, start)

  require problem.is_settled(ways) and problem.is_route(place, links, start)

  claim 0 <= place < ways.size and cost >= 0
  claim if problem.can_afford(cost)
      and (cost <= Int.max_value() or not problem.has_too_large(ways)) {
    problem.has_no_use_for(ways, place, cost, links.size, links.first() else 0)
  }

  if links.first() is some(number) {
    near = problem.links[number].near_end(problem.question.direction)
    no_route_is_better(problem, ways, near, links[1..], start)
  }
}

proof fn traced_links_add_up(problem: Problem, ways: [Way], place: Int, links: [Int]) {
  require problem.is_settled(ways) and is_searched(ways, problem.question.destination, place)
  require ways[place].cost != no_cost
  require is_traced(ways, problem.links, problem.question.direction, place, links)
  claim links.size == ways[place].length and any start in problem.question.starts {
    problem.is_route(place, links, start) and problem.cost_of(links, start) == ways[place].cost
  }

  if links.first() is some(number) {
    near = problem.links[number].near_end(problem.question.direction)
    traced_links_add_up(problem, ways, near, links[1..])
  }
}

proof fn traced_links_win(
  problem: Problem,
  ways: [Way],
  place: Int,
  links: [Int],
  rival: [Int],
  start: Start,
) {
  require problem.is_settled(ways) and is_searched(ways, problem.question.destination, place)
  require ways[place].cost <= Int.max_value() and problem.is_route(place, rival, start)
  require is_traced(ways, problem.links, problem.question.direction, place, links)
  claim problem.beats(ways[place].cost, links, rival, start)

  no_route_is_better(problem, ways, place, rival, start)
  traced_links_add_up(problem, ways, place, links)
  if links.first() is some(number) and rival.first() == number {
    near = problem.links[number].near_end(problem.question.direction)
    traced_links_win(problem, ways, near, links[1..], rival[1..], start)
  }
}
