// The result of a search, and the routes that it stands for.

import ./city { City, Direction }
import ./streets { Limits }

pub const unreachable = Int.max_value()

// The least effort that takes a user from `start` to each junction, in joules.
pub data EffortMap { start: Size, efforts: List<Int> }

// One street of a route.
pub data Leg { from: Size, direction: Direction }

pub spec fn is_safe(leg: Leg, city: City, limits: Limits) -> Bool {
  leg.from < city.junctions.size
    and city.exit(leg.from, leg.direction) is some(exit)
    and streets.is_within(limits, exit.street, exit.rise)
}

// Returns an easiest route to `goal`, or none if it can't be reached. The city and the limits have
// to be those that the map was made for.
pub fn EffortMap.route_to(self, goal: Size, city: City, limits: Limits) -> List<Leg>? {
  require goal < @efforts.size, @efforts.size == city.junctions.size
  claim (result is none) == (@efforts[goal] == unreachable)
  claim if result is some(legs) {
    every leg in legs { is_safe(leg, city, limits) }
  }

  if @efforts[goal] == unreachable { return none }
  var legs = List<Leg>(), at = goal
  while at != @start {
    leg = @last_leg_to(at, city, limits) else panic("the map wasn't made for these streets")
    legs.push(leg)
    at = leg.from
  }

  legs.reversed()
}

// Finds the street whose effort accounts for the map's effort at `junction`.
fn EffortMap.last_leg_to(self, junction: Size, city: City, limits: Limits) -> Leg? {
  claim if result is some(leg) { is_safe(leg, city, limits) }

  for way in Direction.all {
    back = city.exit(junction, way) else continue
    leg = Leg { from: back.to, direction: way.opposite() }
    effort = city.effort(leg.from, leg.direction, limits) else continue
    if @efforts[leg.from] == @efforts[junction] - effort { return leg }
  }

  none
}

pub fn EffortMap.reachable_count(self) -> Size { @efforts.count(effort => effort != unreachable) }

// The reachable junction that takes the most effort, or the first of several that tie.
pub fn EffortMap.hardest(self) -> Size {
  var found = @start
  for junction, effort in @efforts {
    if effort != unreachable and effort > @efforts[found] { found = junction }
  }

  found
}
