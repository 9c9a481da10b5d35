// The result of a search, and the routes that it stands for.

import parallel
import ./city { City, Direction }
import ./efforts { Efforts, unreachable }
import ./grid { Grid }
import ./layout { Layout }
import ./routes { Leg, is_route, total_effort }
import ./streets { Limits }

// A whole map is read in runs of at most 2^16 slots, on all cores.
const max_run_bits = 16

// The least effort that takes a user from `start` to each junction, in joules.
// It keeps a search's own table, however that was divided, since a copy would be as large again.
pub type EffortMap {
  pub readonly start: Size,
  pub readonly grid: Grid,
  layout: Layout,
  regions: List<Efforts>,
}
  claim @layout.slot_count == @grid.slot_count()

// The effort at each junction.
pub spec fn EffortMap.efforts(self) -> [Int] {
  range_list(0, @grid.junction_count()).map(junction => @slot_effort(@grid.slot(junction)))
}

spec fn EffortMap.slot_effort(self, slot: Int) -> Int {
  region = @regions.get(@layout.region(slot)) else return unreachable
  region.effort(@layout.offset(slot))
}

pub fn EffortMap.new(
  start: Size,
  grid: Grid,
  layout: Layout,
  take regions: List<Efforts>,
) -> EffortMap {
  require regions.size == layout.region_count(), layout.slot_count == grid.slot_count()

  EffortMap { start, grid, layout, regions }
}

// Returns `unreachable` if there's no route.
pub fn EffortMap.effort_at(self, junction: Size) -> Int {
  claim junction < @efforts().size and result == @efforts()[junction]

  @effort_in(@grid.slot_of(junction))
}

fn EffortMap.effort_in(self, slot: Int) -> Int {
  claim result == @slot_effort(slot)

  @regions[@layout.region_of(slot)].get(@layout.offset_of(slot))
}

// Returns an easiest route to `goal`, or none if it can't be reached. The city and the limits have
// to be those that the map was made for.
pub fn EffortMap.route_to(self, goal: Size, city: City, limits: Limits) -> List<Leg>? {
  require goal < city.junctions.size
  claim (result is none) == (@effort_at(goal) == unreachable)
  claim if result is some(legs) {
    is_route(legs, @start, goal, city, limits)
      and total_effort(legs, city, limits) == @effort_at(goal) - @effort_at(@start)
  }

  if @effort_at(goal) == unreachable { return none }
  var legs = List<Leg>(), at = goal
  while at != @start {
    invariant is_route(legs.reversed(), at, goal, city, limits)
    invariant total_effort(legs, city, limits) == @effort_at(goal) - @effort_at(at)

    leg = @last_leg_to(at, city, limits) else panic("the map wasn't made for these streets")
    legs.push(leg)
    at = leg.from
  }

  legs.reversed()
}

// Finds the street whose effort accounts for the map's effort at `junction`.
fn EffortMap.last_leg_to(self, junction: Size, city: City, limits: Limits) -> Leg? {
  claim if result is some(leg) {
    leg.is_safe(city, limits)
      and leg.to(city) == junction
      and @effort_at(leg.from) + leg.effort(city, limits) == @effort_at(junction)
  }

  for way in Direction.all {
    back = city.exit(junction, way) else continue
    leg = Leg { from: back.to, direction: way.opposite() }
    effort = city.effort(leg.from, leg.direction, limits) else continue
    if @effort_at(leg.from) == @effort_at(junction) - effort { return leg }
  }

  none
}

// Whether two maps of one city have the same start and efforts.
pub fn EffortMap.agrees_with(self, other: EffortMap) -> Bool {
  require @grid.side == other.grid.side
  claim if result { @start == other.start and @efforts() == other.efforts() }

  run_bits = min(@run_bits(), other.run_bits())
  run_count = @layout.slot_count.ceil_div(1 << run_bits)
  are_same = parallel.filled_by(run_count, index => @agrees_in_run(other, index, run_bits))
  prove every slot in 0..@layout.slot_count {
    if are_same[slot / (1 << run_bits)] { @slot_effort(slot) == other.slot_effort(slot) }
  }

  @start == other.start and not are_same.has(false)
}

fn EffortMap.agrees_in_run(self, other: EffortMap, index: Size, run_bits: Size) -> Bool {
  require run_bits <= @layout.block_bits, run_bits <= other.layout.block_bits
  claim every slot in 0..@layout.slot_count {
    if result and slot / (1 << run_bits) == index { @slot_effort(slot) == other.slot_effort(slot) }
  } by {
    layout.runs_stay_together(@layout, run_bits, slot)
    layout.runs_stay_together(other.layout, run_bits, slot)
  }

  first = index * (1 << run_bits)
  count = min(1 << run_bits, @layout.slot_count - first)
  ours = @regions[@layout.region_of(first)]
  theirs = other.regions[other.layout.region_of(first)]
  ours.agree(@layout.offset_of(first), theirs, other.layout.offset_of(first), count)
}

pub data Summary {
  reachable_count: Size,

  // The reachable junction that takes the most effort, or the first of several that tie.
  hardest: Size,
  greatest_effort: Int,
}

pub fn EffortMap.summary(self) -> Summary {
  claim @efforts().get(result.hardest) == result.greatest_effort

  run = 1 << @run_bits()
  surveys = parallel.filled_by(@layout.slot_count.ceil_div(run), index => {
    slot = index * run
    count = min(run, @layout.slot_count - slot)
    @regions[@layout.region_of(slot)].survey(@layout.offset_of(slot), u32(count))
  })

  greatest_effort = surveys.map(survey => survey.greatest).max() else panic("a city isn't empty")
  var hardest = Int.max_value()
  for index, survey in surveys {
    invariant hardest == Int.max_value() or @efforts().get(hardest) == greatest_effort

    if survey.reached == 0 or survey.greatest < greatest_effort { continue }
    for slot in index * run..min((index + 1) * run, @layout.slot_count) {
      invariant hardest == Int.max_value() or @efforts().get(hardest) == greatest_effort

      if @effort_in(slot) == greatest_effort and @grid.junction_at(slot) is some(junction) {
        hardest = min(hardest, junction)
      }
    }
  }

  Summary { reachable_count: surveys.sum(survey => survey.reached), hardest, greatest_effort }
}

// A run of 2 to this power, starting at a multiple of its size, lies in one region.
fn EffortMap.run_bits(self) -> Size { min(@layout.block_bits, max_run_bits) }
