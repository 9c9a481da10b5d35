// Small, awkward cities, and a slow model of a search that shares no logic with the demo.

import random
import ./city { City, Direction, Junction }
import ./streets { Limits, Obstacle, Street, Surface }

pub type SmallSide = Int where 1 <= it <= 7

pub data Sample { city: City, limits: Limits, start: Size }

// The numbers are few and round, so that routes often tie, and streets are often right at a limit.
pub fn sample(side: SmallSide, seed: u16) -> Sample {
  var rng = random.new(seed), junctions = List<Junction>()
  for _ in 0..side * side {
    height_mm = i32(100 * rng.below(8))
    junctions.push(Junction { height_mm, east: street(edit rng), south: street(edit rng) })
  }

  limits = Limits {
    uphill: rng.between(2, 7),
    downhill: rng.between(2, 7),
    curb_mm: u8(20 * rng.below(3)),
  }

  Sample { city: City { side, junctions }, limits, start: rng.below(side * side) }
}

fn street(edit rng: random.Rng) -> Street? {
  obstacle: Obstacle = match rng.below(16) {
    0 => return none
    1 => :stairs
    2 => :curb(20)
    3 => :curb(40)
    else => :clear
  }

  Street { meters: u8(10 * rng.between(1, 2)), surface: Surface.all[rng.below(3)], obstacle }
}

pub data Link { from: Int, direction: Direction, to: Int, effort: Int }

// Every street that the user can take, once for each direction that they can take it in.
pub fn Sample.links(self) -> List<Link> {
  side = @city.side
  var links = List<Link>()
  for at, junction in @city.junctions {
    if at % side < side - 1 and junction.east is some(east) {
      @add_link(edit links, east, at, :east, at + 1)
      @add_link(edit links, east, at + 1, :west, at)
    }

    if at / side < side - 1 and junction.south is some(south) {
      @add_link(edit links, south, at, :south, at + side)
      @add_link(edit links, south, at + side, :north, at)
    }
  }

  links
}

fn Sample.add_link(
  self,
  edit links: List<Link>,
  way: Street,
  from: Int,
  direction: Direction,
  to: Int,
) {
  rise = Int(@city.junctions[to].height_mm) - @city.junctions[from].height_mm
  limit = if rise > 0 { @limits.uphill } else { @limits.downhill }
  curb = if way.obstacle is :curb(mm) { Int(mm) } else { 0 }
  if way.obstacle is :stairs or curb > @limits.curb_mm { return }
  if 100 * rise.abs() > limit * 1000 * way.meters { return }
  effort = [12, 24, 45][Int(way.surface)] * Int(way.meters) + max(rise, -rise / 5) + 2 * curb
  links.push(Link { from, direction, to, effort })
}

// The least efforts, by trying every street as many times as there are junctions.
pub fn Sample.efforts(self) -> List<Int> {
  links = @links()
  var best = List.filled(@city.junctions.size, Int.max_value())
  best[@start] = 0
  for _ in 0..best.size {
    for link in links {
      if best[link.from] < best[link.to] - link.effort {
        best[link.to] = best[link.from] + link.effort
      }
    }
  }

  best
}
