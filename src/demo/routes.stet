// What it means for a route to be safe and unbroken.

import ./city { City, Direction }
import ./streets { Limits }

// One street of a route.
pub data Leg { from: Size, direction: Direction }

pub spec fn Leg.is_safe(self, city: City, limits: Limits) -> Bool {
  @from < city.junctions.size
    and city.exit(@from, @direction) is some(exit)
    and streets.is_within(limits, exit.street, exit.rise)
}

pub spec fn Leg.to(self, town: City) -> Int { @from + city.offset(@direction, town.side) }

// This is 0 unless the leg is safe.
pub spec fn Leg.effort(self, city: City, limits: Limits) -> Int {
  claim result >= 0 and (result > 0) == @is_safe(city, limits)

  if @from < city.junctions.size { Int(city.effort(@from, @direction, limits) else 0) } else { 0 }
}

// Whether these streets are within the limits, and lead from `start` to `goal` with no gap.
pub spec fn is_route(legs: [Leg], start: Int, goal: Int, city: City, limits: Limits) -> Bool {
  (every leg in legs { leg.is_safe(city, limits) })
    and (every at in 1..legs.size { legs[at - 1].to(city) == legs[at].from })
    and if legs.size == 0 {
      start == goal
    } else {
      legs[0].from == start and legs[legs.size - 1].to(city) == goal
    }
}

pub spec fn total_effort(legs: [Leg], city: City, limits: Limits) -> Int {
  legs.sum(leg => leg.effort(city, limits))
}
