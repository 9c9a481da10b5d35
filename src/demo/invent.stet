// Invents a hilly city from a seed. It has a river, cobbled quarters, stairs on its steepest
// streets, and avenues that are free of obstacles, though not of slopes.

import parallel
import random
import shading
import ./city { City, Junction, Side }
import ./streets { Obstacle, Street, Surface }

// In junctions.
const avenue_spacing = 16
const bridge_spacing = 8 * avenue_spacing

// As a share of the side.
const river_half_width: F32 = 0.012

// The same seed gives the same city, on any number of cores.
pub fn city(side: Side, seed: Int) -> City {
  land = Land.new(side, seed)
  ground = parallel.filled_by(side * side, at => land.junction(at % side, at / side))

  var junctions = copy ground
  junctions.parallel_chunks(side, (first, edit row) => {
    y = first / side
    var row_rng = random.stream(seed, 1 + y)
    for x, edit here in row {
      surface = land.surface(x, y)
      if x + 1 < side {
        road: Road = if y % avenue_spacing == 0 { :avenue } else { :lane }
        here.east = street(here, ground[first + x + 1], road, surface, edit row_rng)
      }

      if y + 1 < side {
        here.south =
          street(here, ground[first + x + side], southward_road(x), surface, edit row_rng)
      }
    }
  })

  City { side, junctions }
}

// Where the middle avenue meets the river's north bank. The ground there is nearly level, so that
// even a user with strict limits can set out.
pub fn quay(side: Side, seed: Int) -> Size {
  x = side / 2 / avenue_spacing * avenue_spacing
  bank = Land.new(side, seed).river_at(x) - 2.0 * river_half_width
  y = (bank * F32(side)).to_int() else panic("noise is finite")
  y * side + x
}

// The shifts choose which part of the noise this city is built on.
type Land { side: Side, shift_x: F32, shift_y: F32 }

fn Land.new(side: Side, seed: Int) -> Land {
  var rng = random.new(seed)
  Land { side, shift_x: F32(rng.below(200)), shift_y: F32(rng.below(200)) }
}

// Smooth noise from 0 to 1, with this many bumps across the city.
fn Land.noise(self, x: Int, y: Int, bumps: F32) -> F32 {
  scale = bumps / F32(@side)
  shading.noise(shading.vec2(F32(x) * scale + @shift_x, F32(y) * scale + @shift_y))
}

// How far south the middle of the river is, as a share of the side.
fn Land.river_at(self, x: Int) -> F32 { 0.55 + 0.25 * @noise(x, 0, 4.0) }

// Heights grow with the side, so that a city of any size has the same slopes.
fn Land.junction(self, x: Int, y: Int) -> Junction {
  side = F32(@side)
  from_river = shading.abs(F32(y) / side - @river_at(x))
  valley = shading.smoothstep(0.0, 0.3, from_river)
  hills = 0.66 * @noise(x, y, 5.0) + 0.26 * @noise(x, y, 12.0) + 0.08 * @noise(x, y, 29.0)
  height = 400.0 * side * hills * (0.1 + 0.9 * valley)
  height_mm = height.to_int() else panic("noise is finite")
  Junction { height_mm: i32(height_mm), is_water: from_river < river_half_width }
}

fn Land.surface(self, x: Int, y: Int) -> Surface {
  age = @noise(y, x, 9.0)
  if age > 0.75 { :cobbled } else if age > 0.6 { :rough } else { :paved }
}

// A bridge is an avenue that also crosses water.
type Road = lane | avenue | bridge

fn southward_road(x: Int) -> Road {
  if x % bridge_spacing == 0 { :bridge } else if x % avenue_spacing == 0 { :avenue } else { :lane }
}

fn street(
  from: Junction,
  to: Junction,
  road: Road,
  surface: Surface,
  edit rng: random.Rng,
) -> Street? {
  if (from.is_water or to.is_water) and road is not :bridge { return none }
  meters = u8(rng.between(12, 20))
  if road is not :lane { return Street { meters } }

  is_steep = (Int(to.height_mm) - from.height_mm).abs() > 140 * Int(meters)
  obstacle: Obstacle = match rng.below(100) {
    0..=7 => return none
    8..=19 => :curb(u8(rng.between(10, 150)))
    20..=21 => :stairs
    22..=59 if is_steep => :stairs
    else => :clear
  }

  Street { meters, surface, obstacle }
}
