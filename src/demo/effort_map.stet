// The result of a search, and the routes that it stands for.

import parallel
import ./city { City, Direction }
import ./efforts { Efforts, unreachable }
import ./grid { Grid }
import ./layout { Layout }
import ./routes { Leg, is_route, total_effort }
import ./streets { Limits }

// A whole map is read in runs of at most this many slots, on all cores.
const max_run = 1 << 16

// The least effort that takes a user from `start` to each junction, in joules.
// It keeps a search's own table, however that was divided, since a copy would be as large again.
pub type EffortMap { pub readonly start: Size, grid: Grid, layout: Layout, regions: List<Efforts> }

pub fn EffortMap.new(
  start: Size,
  grid: Grid,
  layout: Layout,
  take regions: List<Efforts>,
) -> EffortMap {
  require regions.size == layout.region_count(), layout.slot_count == grid.slot_count()

  EffortMap { start, grid, layout, regions }
}

// Returns `unreachable` if there's no route.
pub fn EffortMap.effort_at(self, junction: Size) -> Int { @effort_in(@grid.slot_of(junction)) }

fn EffortMap.effort_in(self, slot: Int) -> Int {
  @regions[@layout.region_of(slot)].get(@layout.place_of(slot))
}

// Returns an easiest route to `goal`, or none if it can't be reached. The city and the limits have
// to be those that the map was made for.
pub fn EffortMap.route_to(self, goal: Size, city: City, limits: Limits) -> List<Leg>? {
  require goal < city.junctions.size
  claim (result is none) == (@effort_at(goal) == unreachable)
  claim if result is some(legs) {
    is_route(legs, @start, goal, city, limits)
      and total_effort(legs, city, limits) == @effort_at(goal) - @effort_at(@start)
  }

  if @effort_at(goal) == unreachable { return none }
  var legs = List<Leg>(), at = goal
  while at != @start {
    invariant is_route(legs.reversed(), at, goal, city, limits)
    invariant total_effort(legs, city, limits) == @effort_at(goal) - @effort_at(at)

    leg = @last_leg_to(at, city, limits) else panic("the map wasn't made for these streets")
    legs.push(leg)
    at = leg.from
  }

  legs.reversed()
}

// Finds the street whose effort accounts for the map's effort at `junction`.
fn EffortMap.last_leg_to(self, junction: Size, city: City, limits: Limits) -> Leg? {
  claim if result is some(leg) {
    leg.is_safe(city, limits)
      and leg.to(city) == junction
      and @effort_at(leg.from) + leg.effort(city, limits) == @effort_at(junction)
  }

  for way in Direction.all {
    back = city.exit(junction, way) else continue
    leg = Leg { from: back.to, direction: way.opposite() }
    effort = city.effort(leg.from, leg.direction, limits) else continue
    if @effort_at(leg.from) == @effort_at(junction) - effort { return leg }
  }

  none
}

// Whether two maps of one city have the same start and efforts.
pub fn EffortMap.agrees_with(self, other: EffortMap) -> Bool {
  require @grid.side == other.grid.side

  run = min(@run_size(), other.run_size())
  are_same = parallel.filled_by(@layout.slot_count.ceil_div(run), index => {
    slot = index * run
    theirs = other.regions[other.layout.region_of(slot)]
    count = min(run, @layout.slot_count - slot)
    @regions[@layout.region_of(slot)].agree(
      @layout.place_of(slot),
      theirs,
      other.layout.place_of(slot),
      count,
    )
  })

  @start == other.start and not are_same.has(false)
}

pub data Summary {
  reachable_count: Size,

  // The reachable junction that takes the most effort, or the first of several that tie.
  hardest: Size,
  greatest_effort: Int,
}

pub fn EffortMap.summary(self) -> Summary {
  run = @run_size()
  surveys = parallel.filled_by(@layout.slot_count.ceil_div(run), index => {
    slot = index * run
    count = min(run, @layout.slot_count - slot)
    @regions[@layout.region_of(slot)].survey(@layout.place_of(slot), u32(count))
  })

  greatest_effort = surveys.map(survey => survey.greatest).max() else panic("a city isn't empty")
  var hardest = Int.max_value()
  for index, survey in surveys {
    if survey.reached == 0 or survey.greatest < greatest_effort { continue }
    for slot in index * run..min((index + 1) * run, @layout.slot_count) {
      if @effort_in(slot) == greatest_effort and @grid.junction_at(slot) is some(junction) {
        hardest = min(hardest, junction)
      }
    }
  }

  Summary { reachable_count: surveys.sum(survey => survey.reached), hardest, greatest_effort }
}

// A run of this size, starting at a multiple of it, lies in one region.
fn EffortMap.run_size(self) -> Int { min(@layout.block_size(), max_run) }
