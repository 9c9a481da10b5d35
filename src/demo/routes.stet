// What it means for a route to be safe and unbroken, and for a map of efforts to be exact.

import ./city { City, Direction }
import ./efforts { unreachable }
import ./streets { Limits }

// One street of a route.
pub data Leg { from: Size, direction: Direction }

pub spec fn Leg.is_safe(self, city: City, limits: Limits) -> Bool {
  @from < city.junctions.size
    and city.exit(@from, @direction) is some(exit)
    and streets.is_within(limits, exit.street, exit.rise)
}

pub spec fn Leg.to(self, town: City) -> Int { @from + city.offset(@direction, town.side) }

// This is 0 unless the leg is safe.
pub spec fn Leg.effort(self, city: City, limits: Limits) -> Int {
  claim result >= 0 and (result > 0) == @is_safe(city, limits)

  if @from < city.junctions.size { Int(city.effort(@from, @direction, limits) else 0) } else { 0 }
}

// Whether these streets are within the limits, and lead from `start` to `goal` with no gap.
pub spec fn is_route(legs: [Leg], start: Int, goal: Int, city: City, limits: Limits) -> Bool {
  (every leg in legs { leg.is_safe(city, limits) })
    and (every at in 1..legs.size { legs[at - 1].to(city) == legs[at].from })
    and if legs.size == 0 {
      start == goal
    } else {
      legs[0].from == start and legs[legs.size - 1].to(city) == goal
    }
}

pub spec fn total_effort(legs: [Leg], city: City, limits: Limits) -> Int {
  legs.sum(leg => leg.effort(city, limits))
}

// A route of any length.
pub spec data Route { legs: List<Leg> }

// No route to `goal` is easier than `effort`, and one takes just that unless it's `unreachable`.
pub spec fn is_least(effort: Int, start: Int, goal: Int, city: City, limits: Limits) -> Bool {
  (every route: Route {
    if is_route(route.legs, start, goal, city, limits) {
      effort != unreachable and effort <= total_effort(route.legs, city, limits)
    }
  })
    and (effort == unreachable or any route: Route {
      is_route(route.legs, start, goal, city, limits)
        and effort == total_effort(route.legs, city, limits)
    })
}

// The list has the least effort of reaching each junction.
pub spec fn are_exact(efforts: [Int], start: Int, city: City, limits: Limits) -> Bool {
  opaque

  efforts.size == city.junctions.size
    and efforts.get(start) == 0
    and every goal, effort in efforts { is_least(effort, start, goal, city, limits) }
}

// Taking this street from a junction that has been reached wouldn't improve on `efforts`.
pub spec fn is_no_shortcut(leg: Leg, efforts: [Int], city: City, limits: Limits) -> Bool {
  here = efforts.get(leg.from) else unreachable
  there = efforts.get(leg.to(city)) else unreachable
  here == unreachable
    or not leg.is_safe(city, limits)
    or (there != unreachable and there <= here + leg.effort(city, limits))
}

// This street accounts for the effort at `goal`.
pub spec fn accounts_for(leg: Leg, goal: Int, efforts: [Int], city: City, limits: Limits) -> Bool {
  leg.is_safe(city, limits)
    and leg.to(city) == goal
    and efforts.get(leg.from) is some(here)
    and efforts.get(goal) is some(there)
    and here + leg.effort(city, limits) <= there
}

// What a search has to show, a street at a time.
pub spec fn are_settled(efforts: [Int], start: Int, city: City, limits: Limits) -> Bool {
  efforts.size == city.junctions.size
    and efforts.get(start) == 0
    and (every effort in efforts { 0 <= effort <= unreachable })
    and (every leg: Leg { is_no_shortcut(leg, efforts, city, limits) })
    and every goal, effort in efforts {
      goal == start
        or effort == unreachable
        or any leg: Leg { accounts_for(leg, goal, efforts, city, limits) }
    }
}

pub proof fn settled_efforts_are_exact(efforts: [Int], start: Int, city: City, limits: Limits) {
  require are_settled(efforts, start, city, limits)
  claim are_exact(efforts, start, city, limits)

  prove every goal, effort in efforts { is_least(effort, start, goal, city, limits) } by {
    prove every route: Route {
      if is_route(route.legs, start, goal, city, limits) {
        effort != unreachable and effort <= total_effort(route.legs, city, limits)
      }
    } by {
      no_route_is_easier(route.legs, goal, efforts, start, city, limits)
    }

    if effort != unreachable {
      route = Route { legs: traced_back(goal, efforts, start, city, limits) }
      no_route_is_easier(route.legs, goal, efforts, start, city, limits)
      prove is_route(route.legs, start, goal, city, limits)
        and effort == total_effort(route.legs, city, limits)
    }
  }
}

proof fn no_route_is_easier(
  legs: [Leg],
  goal: Int,
  efforts: [Int],
  start: Int,
  city: City,
  limits: Limits,
) {
  require are_settled(efforts, start, city, limits) and is_route(legs, start, goal, city, limits)
  claim efforts.get(goal) is some(effort)
    and effort != unreachable
    and effort <= total_effort(legs, city, limits)

  if legs.last() is some(last) {
    no_route_is_easier(legs[..legs.size - 1], last.from, efforts, start, city, limits)
  }
}

// A route that takes no more than the effort at `goal`.
spec fn traced_back(goal: Int, efforts: [Int], start: Int, town: City, limits: Limits) -> [Leg] {
  require are_settled(efforts, start, town, limits)
  require 0 <= goal < efforts.size and efforts[goal] != unreachable
  decreases efforts[goal]
  claim is_route(result, start, goal, town, limits)
    and total_effort(result, town, limits) <= efforts[goal]

  if goal == start { return [] }
  for direction in Direction.all {
    from = goal - city.offset(direction, town.side)
    if 0 <= from < efforts.size
        and accounts_for(Leg { from, direction }, goal, efforts, town, limits) {
      return traced_back(from, efforts, start, town, limits) + [Leg { from, direction }]
    }
  }

  never
}
