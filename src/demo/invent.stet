// Invents a hilly city from a seed. It has a river, cobbled quarters, stairs on its steepest
// streets, and avenues that are free of obstacles, though not of slopes.

import random
import shading
import ./city { City, Side }
import ./junctions { PackedJunction, StreetCode, clear_code, no_street }
import ./streets { Surface }

// In junctions.
const avenue_spacing = 16
const bridge_spacing = 8 * avenue_spacing

// As a share of the side.
const river_half_width: F32 = 0.012

// A thread invents this many rows at a time, and needs the ground of one more.
const rows_per_job = 32

// The same seed gives the same city, on any number of cores.
pub fn city(side: Side, seed: Int) -> City {
  land = Land.new(side, seed)
  river = List.filled_by(side, x => land.river_at(x))
  var all = List.filled(side * side, PackedJunction { bits: 0 })
  all.parallel_chunks(rows_per_job * side, (first, edit rows) => {
    var ground = Ground.new(side), below = Ground.new(side)
    ground.survey(land, river, first / side)
    for row in 0..rows.size / side {
      y = first / side + row
      if y + 1 < side { below.survey(land, river, y + 1) }
      lay_streets(edit rows.chunk(row, side), y, ground, below, seed)
      swap(edit ground, edit below)
    }
  })

  City { side, junctions: all }
}

// Where the middle avenue meets the river's north bank. The ground there is nearly level, so that
// even a user with strict limits can set out.
pub fn quay(side: Side, seed: Int) -> Size {
  x = side / 2 / avenue_spacing * avenue_spacing
  bank = Land.new(side, seed).river_at(x) - 2.0 * river_half_width
  y = (bank * F32(side)).to_int() else panic("noise is finite")
  y * side + x
}

// The shifts choose which part of the noise this city is built on.
type Land { side: Side, shift_x: F32, shift_y: F32 }

fn Land.new(side: Side, seed: Int) -> Land {
  var rng = random.new(seed)
  Land { side, shift_x: F32(rng.below(200)), shift_y: F32(rng.below(200)) }
}

// Smooth noise from 0 to 1, with this many bumps across the city.
inline fn Land.noise(self, x: i32, y: i32, bumps: F32) -> F32 {
  scale = bumps / F32(@side)
  shading.noise(shading.vec2(F32(x) * scale + @shift_x, F32(y) * scale + @shift_y))
}

// How far south the middle of the river is, as a share of the side.
fn Land.river_at(self, x: Int) -> F32 { 0.55 + 0.25 * @noise(i32(x), 0, 4.0) }

// One row of the land. A surface is its position in Surface.all.
type Ground { heights: List<i32>, is_water: List<u8>, surfaces: List<u8> }

fn Ground.new(side: Side) -> Ground {
  Ground {
    heights: List.filled(side, 0),
    is_water: List.filled(side, 0),
    surfaces: List.filled(side, 0),
  }
}

// Heights grow with the side, so that a city of any size has the same slopes.
simd fn Ground.survey(edit self, land: Land, river: [F32], row: Size) {
  require river.size == land.side, row < land.side
  require @heights.size == land.side, @is_water.size == land.side, @surfaces.size == land.side

  side = F32(land.side)
  y = i32(row)
  for at in 0..land.side {
    x = i32(at)
    from_river = shading.abs(F32(y) / side - river[at])
    valley = shading.smoothstep(0.0, 0.3, from_river)
    hills =
      0.66 * land.noise(x, y, 5.0) + 0.26 * land.noise(x, y, 12.0) + 0.08 * land.noise(x, y, 29.0)
    height = 400.0 * side * hills * (0.1 + 0.9 * valley)
    @heights[at] = i32(height.to_int() else panic("noise is finite"))
    @is_water[at] = u8(from_river < river_half_width)
    age = land.noise(y, x, 9.0)
    @surfaces[at] = u8(age > 0.6) + u8(age > 0.75)
  }
}

// A bridge is an avenue that also crosses water.
type Road = lane | avenue | bridge

fn southward_road(x: Size) -> Road {
  if x % bridge_spacing == 0 { :bridge } else if x % avenue_spacing == 0 { :avenue } else { :lane }
}

simd fn lay_streets(edit row: [PackedJunction], y: Size, ground: Ground, below: Ground, seed: Int) {
  side = row.size
  (heights, is_water, surfaces) =
    (ground.heights[..side], ground.is_water[..side], ground.surfaces[..side])
  (heights_below, is_water_below) = (below.heights[..side], below.is_water[..side])
  eastward_road: Road = if y % avenue_spacing == 0 { :avenue } else { :lane }
  var rng = random.stream(seed, 1 + y)
  for x in 0..side {
    var east = no_street, south = no_street
    if x + 1 < side {
      is_wet = is_water[x] | is_water[x + 1] != 0
      east = street(Int(heights[x + 1]) - heights[x], is_wet, eastward_road, surfaces[x], edit rng)
    }

    if y + 1 < side {
      is_wet = is_water[x] | is_water_below[x] != 0
      south =
        street(Int(heights_below[x]) - heights[x], is_wet, southward_road(x), surfaces[x], edit rng)
    }

    row[x] = PackedJunction.new(heights[x], is_water[x] != 0, east, south)
  }
}

// Of 100 lanes, 8 are missing, 12 have a curb, and 2 have stairs, or 40 if they're steep. Only the
// curb takes a branch, since that's when another number is drawn.
inline fn street(
  rise: Int,
  is_wet: Bool,
  road: Road,
  surface: u8,
  edit rng: random.Rng,
) -> StreetCode {
  if is_wet and road is not :bridge { return no_street }
  meters = u8(12 + rng.below(9))
  if road is not :lane {
    return StreetCode.new(meters, u8(Int(Surface.paved)), clear_code)
  }

  luck = rng.below(100)
  if luck is 8..=19 {
    return StreetCode.new(meters, surface, u32(10 + rng.below(141)))
  }

  is_steep = rise.abs() > 140 * Int(meters)
  has_stairs = luck < 22 + 38 * Int(is_steep)
  lane = StreetCode.new(meters, surface, clear_code + u32(has_stairs))
  StreetCode { bits: lane.bits * u32(luck >= 8) }
}
