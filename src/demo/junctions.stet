// A junction and its streets, and how they're packed into eight bytes.

import ./streets { Limits, Obstacle, Street, Surface }

// In millimeters. The hills of the largest city stay under 14 km.
pub type Height = Int where -(1 << 24) <= it < 1 << 24

// A junction holds its streets to the east and the south, and its neighbors hold the other two.
pub data Junction {
  height_mm: Height,
  east: Street? = none,
  south: Street? = none,
  is_water: Bool = false,
}

// From the lowest bit, a street's length has 8 bits, its surface 2 and its obstacle 9. A length of
// 0 means that there's no street.
pub data StreetCode { bits: u32 }

const street_bits = 19
pub const no_street = StreetCode { bits: 0 }

// An obstacle's code is a curb's height, or one of these.
pub const clear_code: u32 = 256
pub const stairs_code: u32 = 257

pub inline fn StreetCode.new(meters: u8, surface: u8, obstacle: u32) -> StreetCode {
  StreetCode { bits: u32(meters) | (u32(surface) << 8) | (obstacle << 10) }
}

pub inline fn StreetCode.meters(self) -> u32 { @bits & 255 }
pub inline fn StreetCode.surface(self) -> u32 { (@bits >> 8) & 3 }
pub inline fn StreetCode.obstacle(self) -> u32 { (@bits >> 10) & 511 }

pub fn StreetCode.of(maybe: Street?) -> StreetCode {
  claim result.street() == maybe and result.bits < 1 << street_bits

  street = maybe else return no_street
  obstacle = match street.obstacle {
    :clear => clear_code
    :curb(mm) => u32(mm)
    :stairs => stairs_code
  }

  StreetCode.new(street.meters, u8(Int(street.surface)), obstacle)
}

pub fn StreetCode.street(self) -> Street? {
  if @meters() == 0 { return none }
  obstacle: Obstacle = match @obstacle() {
    0..=255 => :curb(u8(@obstacle()))
    junctions.clear_code => :clear
    else => :stairs
  }

  surface: Surface = match @surface() {
    0 => :paved
    1 => :rough
    else => :cobbled
  }

  Street { meters: u8(@meters()), surface, obstacle }
}

// Like `streets.effort`, but returns 0 for a street that can't be taken, and runs in vector lanes.
pub inline fn StreetCode.effort(self, rise: i32, limits: Limits) -> u32 {
  claim result
    == if @street() is some(plain) { streets.effort(plain, rise, limits) else 0 } else { 0 }

  // The code for stairs is above any curb that a user could allow.
  curb_mm = if @obstacle() == clear_code { 0 } else { @obstacle() }
  meters = i32(@meters())
  is_gentle =
    (meters * i32(-10 * limits.downhill) <= rise) & (rise <= meters * i32(10 * limits.uphill))
  is_open = is_gentle & (meters > 0) & (curb_mm <= limits.curb_mm)
  newtons: u32 = match @surface() {
    0 => Surface.paved.newtons
    1 => Surface.rough.newtons
    else => Surface.cobbled.newtons
  }

  slope_joules = if rise > 0 { u32(rise) } else { u32(-Int(rise)) / 5 }
  if is_open { @meters() * newtons + slope_joules + 2 * curb_mm } else { 0 }
}

// From the lowest bit, this has the east street, the south street, whether it's water, and the
// height.
pub data PackedJunction { bits: Int }

const water_bit = 2 * street_bits
const height_shift = water_bit + 1

pub inline fn PackedJunction.new(
  height_mm: Height,
  is_water: Bool,
  east: StreetCode,
  south: StreetCode,
) -> PackedJunction {
  claim if east.bits < 1 << street_bits and south.bits < 1 << street_bits {
    result.height_mm() == height_mm
      and result.is_water() == is_water
      and result.east() == east
      and result.south() == south
  }

  ground = height_mm * (1 << height_shift) + (Int(is_water) << water_bit)
  PackedJunction { bits: ground | (Int(south.bits) << street_bits) | Int(east.bits) }
}

pub inline fn PackedJunction.height_mm(self) -> Height { @bits >> height_shift }
pub inline fn PackedJunction.is_water(self) -> Bool { (@bits >> water_bit) & 1 == 1 }
pub inline fn PackedJunction.east(self) -> StreetCode { street_at(@bits) }
pub inline fn PackedJunction.south(self) -> StreetCode { street_at(@bits >> street_bits) }

inline fn street_at(bits: Int) -> StreetCode {
  StreetCode { bits: u32(bits & ((1 << street_bits) - 1)) }
}

pub fn Junction.packed(self) -> PackedJunction {
  claim result.unpacked() == self

  PackedJunction.new(@height_mm, @is_water, StreetCode.of(@east), StreetCode.of(@south))
}

pub fn PackedJunction.unpacked(self) -> Junction {
  Junction {
    height_mm: @height_mm(),
    east: @east().street(),
    south: @south().street(),
    is_water: @is_water(),
  }
}
