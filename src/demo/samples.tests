// Small, awkward cities, and a slow model of a search that shares no logic with the demo.

import random
import ./city { City, Direction }
import ./effort_map { EffortMap }
import ./efforts { Efforts }
import ./grid { Grid }
import ./junctions { Junction }
import ./layout { Layout }
import ./streets { Limits, Obstacle, Street, Surface }

pub type SmallSide = Int where 1 <= it <= 7

pub data Sample { city: City, limits: Limits, start: Size }

// The numbers are few and round, so that routes often tie, and streets are often right at a limit.
pub fn sample(side: city.Side, seed: u16) -> Sample {
  var rng = random.new(seed), all = List<Junction>()
  for _ in 0..side * side {
    height_mm = 100 * rng.below(8)
    all.push(Junction { height_mm, east: street(edit rng), south: street(edit rng) })
  }

  limits = Limits {
    uphill: rng.between(2, 7),
    downhill: rng.between(2, 7),
    curb_mm: u8(20 * rng.below(3)),
  }

  Sample { city: city_of(all), limits, start: rng.below(side * side) }
}

pub fn city_of(all: [Junction]) -> City {
  City { side: all.size.isqrt(), junctions: all.map(junction => junction.packed()) }
}

fn street(edit rng: random.Rng) -> Street? {
  obstacle: Obstacle = match rng.below(16) {
    0 => return none
    1 => :stairs
    2 => :curb(20)
    3 => :curb(40)
    else => :clear
  }

  Street { meters: u8(10 * rng.between(1, 2)), surface: Surface.all[rng.below(3)], obstacle }
}

// A map with these efforts, which are in the order of the junctions.
pub fn map_of(start: Size, all: [Int], min_regions: Int = 1) -> EffortMap {
  slots = Grid.new(all.size.isqrt())
  shares = Layout.new(slots.slot_count(), min_regions)
  var regions = List.filled_by(shares.region_count(), at => Efforts.new(shares.region_size(at)))
  for junction, effort in all {
    slot = slots.slot_of(junction)
    if effort == efforts.unreachable { continue }
    _ = regions[shares.region_of(slot)].improve(shares.offset_of(slot), effort)
  }

  EffortMap.new(start, slots, shares, regions)
}

pub fn efforts_of(map: EffortMap, town: City) -> List<Int> {
  List.filled_by(town.junctions.size, junction => map.effort_at(junction))
}

pub data Link { from: Int, direction: Direction, to: Int, effort: Int }

// Every street that the user can take, once for each direction that they can take it in.
pub fn Sample.links(self) -> List<Link> {
  side = @city.side
  var links = List<Link>()
  for at in 0..side * side {
    junction = @city.junction(at)
    if at % side < side - 1 and junction.east is some(east) {
      @add_link(edit links, east, at, :east, at + 1)
      @add_link(edit links, east, at + 1, :west, at)
    }

    if at / side < side - 1 and junction.south is some(south) {
      @add_link(edit links, south, at, :south, at + side)
      @add_link(edit links, south, at + side, :north, at)
    }
  }

  links
}

fn Sample.add_link(
  self,
  edit links: List<Link>,
  way: Street,
  from: Int,
  direction: Direction,
  to: Int,
) {
  rise = @city.junction(to).height_mm - @city.junction(from).height_mm
  limit = if rise > 0 { @limits.uphill } else { @limits.downhill }
  curb = if way.obstacle is :curb(mm) { Int(mm) } else { 0 }
  if way.obstacle is :stairs or curb > @limits.curb_mm { return }
  if 100 * rise.abs() > limit * 1000 * way.meters { return }
  effort = [12, 24, 45][Int(way.surface)] * Int(way.meters) + max(rise, -rise / 5) + 2 * curb
  links.push(Link { from, direction, to, effort })
}

// The least efforts, by trying every street as many times as there are junctions.
pub fn Sample.efforts(self) -> List<Int> {
  links = @links()
  var best = List.filled(@city.junctions.size, Int.max_value())
  best[@start] = 0
  for _ in 0..best.size {
    for link in links {
      if best[link.from] < best[link.to] - link.effort {
        best[link.to] = best[link.from] + link.effort
      }
    }
  }

  best
}

// Dijkstra's search with a binary heap, for cities that are too large for the slow model.
pub fn Sample.plain_search(self) -> List<Int> {
  var best = List.filled(@city.junctions.size, Int.max_value()), arrivals = Heap<(Int, Int)>()
  best[@start] = 0
  arrivals.push((0, @start), (a, b) => a < b)
  while arrivals.pop((a, b) => a < b) is some((effort, from)) {
    if effort > best[from] { continue }
    for way in Direction.all {
      next = effort + (@city.effort(from, way, @limits) else continue)
      to = from + city.offset(way, @city.side)
      if next < best[to] {
        best[to] = next
        arrivals.push((next, to), (a, b) => a < b)
      }
    }
  }

  best
}
