// Invents a hilly city from a seed. It has a river, cobbled quarters, stairs on its steepest
// streets, and avenues that are free of obstacles, though not of slopes.

import random
import shading
import ./city { City, Side }
import ./junctions { PackedJunction, StreetCode, clear_code, no_street, stairs_code }
import ./noise { Axis }
import ./streets { Surface }

// In junctions.
const avenue_spacing = 16
const bridge_spacing = 8 * avenue_spacing

// As a share of the side.
const river_half_width: F32 = 0.012

// A thread invents this many rows at a time, and needs the ground of one more.
const rows_per_job = 64

// The same seed gives the same city, on any number of cores.
pub fn city(side: Side, seed: Int) -> City {
  land = Land.new(side, seed)
  river = List.filled_by(side, x => land.river_at(x))
  (across, down) = land.axes(9.0)
  ages = noise.TurnedRows.new(across, down, side)
  var all = List.filled(side * side, PackedJunction { bits: 0 })
  all.parallel_chunks(rows_per_job * side, (first, edit rows) => {
    var hills = Hills.new(land), ground = Ground.new(side), below = Ground.new(side)
    var row_ages = List.filled(side, F32(0))
    hills.survey(first / side, river, edit ground)
    for row in 0..rows.size / side {
      y = first / side + row
      if y + 1 < side { hills.survey(y + 1, river, edit below) }
      ages.write(y, edit row_ages)
      lay_streets(edit rows.chunk(row, side), y, ground, below, row_ages, seed)
      swap(edit ground, edit below)
    }
  })

  City { side, junctions: all }
}

// Where the middle avenue meets the river's north bank. The ground there is nearly level, so that
// even a user with strict limits can set out.
pub fn quay(side: Side, seed: Int) -> Size {
  x = side / 2 / avenue_spacing * avenue_spacing
  bank = Land.new(side, seed).river_at(x) - 2.0 * river_half_width
  y = (bank * F32(side)).to_int() else panic("noise is finite")
  y * side + x
}

// The shifts choose which part of the noise this city is built on.
type Land { side: Side, shift_x: F32, shift_y: F32 }

fn Land.new(side: Side, seed: Int) -> Land {
  var rng = random.new(seed)
  Land { side, shift_x: F32(rng.below(200)), shift_y: F32(rng.below(200)) }
}

// The axes of noise that has this many bumps across the city.
fn Land.axes(self, bumps: F32) -> (Axis, Axis) {
  scale = bumps / F32(@side)
  (Axis { scale, shift: @shift_x }, Axis { scale, shift: @shift_y })
}

// How far south the middle of the river is, as a share of the side.
fn Land.river_at(self, x: Int) -> F32 {
  (across, down) = @axes(4.0)
  0.55 + 0.25 * noise.at(across, down, x, 0)
}

type Hills { broad: noise.Rows, middling: noise.Rows, fine: noise.Rows }

fn Hills.new(land: Land) -> Hills {
  Hills { broad: land.rows(5.0), middling: land.rows(12.0), fine: land.rows(29.0) }
}

fn Land.rows(self, bumps: F32) -> noise.Rows {
  (across, down) = @axes(bumps)
  noise.Rows.new(across, down, @side)
}

// One row of the land. Its lists have an item for each junction, and 1 stands for water.
type Ground { heights: List<i32>, water: List<u8> }

fn Ground.new(side: Side) -> Ground {
  Ground { heights: List.filled(side, 0), water: List.filled(side, 0) }
}

// Heights grow with the side, so that a city of any size has the same slopes.
simd fn Hills.survey(edit self, y: Size, river: [F32], edit ground: Ground) {
  require ground.heights.size == river.size, ground.water.size == river.size

  @broad.move_to(y)
  @middling.move_to(y)
  @fine.move_to(y)
  side = F32(river.size)
  southness = F32(y) / side
  for x in 0..river.size {
    from_river = shading.abs(southness - river[x])
    valley = shading.smoothstep(0.0, 0.3, from_river)
    hills = 0.66 * @broad.get(x) + 0.26 * @middling.get(x) + 0.08 * @fine.get(x)
    height = 400.0 * side * hills * (0.1 + 0.9 * valley)
    ground.heights[x] = i32(height.to_int(0, 1 << 24) else panic("noise is from 0 to 1"))
    ground.water[x] = u8(from_river < river_half_width)
  }
}

// Older quarters have rougher streets. This is a position in Surface.all.
fn surface_at(age: F32) -> u8 { u8(age > 0.6) + u8(age > 0.75) }

// A bridge is an avenue that also crosses water.
type Road = lane | avenue | bridge

fn southward_road(x: Size) -> Road {
  if x % bridge_spacing == 0 { :bridge } else if x % avenue_spacing == 0 { :avenue } else { :lane }
}

simd fn lay_streets(
  edit row: [PackedJunction],
  y: Size,
  ground: Ground,
  below: Ground,
  ages: [F32],
  seed: Int,
) {
  require ages.size == row.size

  side = row.size
  (heights, water) = (ground.heights[..side], ground.water[..side])
  (heights_below, water_below) = (below.heights[..side], below.water[..side])
  eastward_road: Road = if y % avenue_spacing == 0 { :avenue } else { :lane }
  var rng = random.stream(seed, 1 + y)
  for x in 0..side {
    surface = surface_at(ages[x])
    var east = no_street, south = no_street
    if x + 1 < side {
      rise = Int(heights[x + 1]) - heights[x]
      east = street(rise, water[x] | water[x + 1] != 0, eastward_road, surface, edit rng)
    }

    if y + 1 < side {
      rise = Int(heights_below[x]) - heights[x]
      south = street(rise, water[x] | water_below[x] != 0, southward_road(x), surface, edit rng)
    }

    row[x] = PackedJunction.new(heights[x], water[x] != 0, east, south)
  }
}

// Of 100 lanes, 8 are missing, 12 have a curb, and 2 have stairs, or 40 if they're steep. Only the
// curb takes a branch, since that's when another number is drawn.
inline fn street(
  rise: Int,
  is_wet: Bool,
  road: Road,
  surface: u8,
  edit rng: random.Rng,
) -> StreetCode {
  if is_wet and road is not :bridge { return no_street }
  meters = u8(12 + rng.below(9))
  if road is not :lane {
    return StreetCode.new(meters, u8(Int(Surface.paved)), clear_code)
  }

  luck = rng.below(100)
  if luck is 8..=19 {
    return StreetCode.new(meters, surface, u32(10 + rng.below(141)))
  }

  is_steep = rise.abs() > 140 * Int(meters)
  has_stairs = luck < 22 + 38 * Int(is_steep)
  lane = StreetCode.new(meters, surface, if has_stairs { stairs_code } else { clear_code })
  StreetCode { bits: lane.bits * u32(luck >= 8) }
}
