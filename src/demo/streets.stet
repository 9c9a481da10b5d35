// Which streets a wheelchair user can take, and how much effort each one costs.
//
// Effort is in joules, by an invented formula for a user and chair of 100 kg.

must only panic explicitly

// The force that it takes to keep rolling on the level.
pub table Surface | newtons: u8 {
  paved           | 12
  rough           | 24
  cobbled         | 45
}

// A curb's height is in millimeters.
pub type Obstacle = clear | curb(u8) | stairs

// A stretch of sidewalk between two junctions, with an even slope.
pub data Street { meters: u8, surface: Surface = :paved, obstacle: Obstacle = :clear }
  where meters >= 1

pub type Percent = Int where 0 <= it <= 100

// The steepest slopes and the highest curb that a user can manage.
pub data Limits { uphill: Percent, downhill: Percent, curb_mm: u8 }

// How far a street climbs in the direction of travel, in millimeters. A descent is negative.
pub type Rise = Int where -(1 << 32) < it < 1 << 32

// The rule, in the user's terms. A slope of 1% climbs 1 mm in every 100 mm.
pub spec fn is_within(limits: Limits, street: Street, rise: Int) -> Bool {
  length_mm = 1000 * street.meters
  100 * rise <= limits.uphill * length_mm
    and 100 * -rise <= limits.downhill * length_mm
    and street.obstacle != :stairs
    and (if street.obstacle is :curb(mm) { mm <= limits.curb_mm })
}

// Returns the effort of taking a street, or none if it's beyond the user's limits.
pub fn effort(street: Street, rise: Rise, limits: Limits) -> u32? {
  claim (result is not none) == is_within(limits, street, rise)

  // A search could circle forever on streets that cost nothing.
  claim if result is some(joules) { joules > 0 }

  meters = Int(street.meters)
  if not (-10 * meters * limits.downhill <= rise <= 10 * meters * limits.uphill) { return none }
  curb_mm = match street.obstacle {
    :clear => 0
    :curb(mm) if mm <= limits.curb_mm => Int(mm)
    :curb(_) | :stairs => return none
  }

  // Lifting 100 kg by a millimeter takes about a joule, and braking on the way down takes less.
  slope_joules = if rise > 0 { rise } else { -rise / 5 }
  u32(meters * street.surface.newtons + slope_joules + 2 * curb_mm)
}
