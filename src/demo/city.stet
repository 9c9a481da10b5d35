// A square grid of junctions, and the streets between neighbors.

import ./streets { Limits, Street }

// The largest side whose picture fits in a BMP file.
pub type Side = Int where 1 <= it <= 32_768

pub type Direction = east | south | west | north

pub fn Direction.opposite(self) -> Direction {
  match self {
    :east => :west
    :south => :north
    :west => :east
    :north => :south
  }
}

// A junction holds its streets to the east and the south, and its neighbors hold the other two.
pub data Junction {
  height_mm: i32,
  east: Street? = none,
  south: Street? = none,
  is_water: Bool = false,
}

// Junctions are numbered row by row, from the northwest corner.
pub data City { side: Side, junctions: List<Junction> } where junctions.size == side * side

// A way out of a junction.
pub data Exit { to: Size, street: Street, rise: streets.Rise }

pub fn City.exit(self, from: Size, direction: Direction) -> Exit? {
  require from < @junctions.size

  to = from + offset(direction, @side)
  if not (0 <= to < @junctions.size) { return none }
  street = try match direction {
    :east => if to % @side > 0 { @junctions[from].east } else { none }
    :south => @junctions[from].south
    :west => if from % @side > 0 { @junctions[to].east } else { none }
    :north => @junctions[to].south
  }

  Exit { to, street, rise: Int(@junctions[to].height_mm) - @junctions[from].height_mm }
}

// Returns the effort of leaving a junction, or none if there's no street that the user can take.
pub fn City.effort(self, from: Size, direction: Direction, limits: Limits) -> u32? {
  require from < @junctions.size

  exit = try @exit(from, direction)
  streets.effort(exit.street, exit.rise, limits)
}

// What to add to a junction's number to get its neighbor's.
pub fn offset(direction: Direction, side: Side) -> Int {
  match direction {
    :east => 1
    :south => side
    :west => -1
    :north => -side
  }
}

pub fn City.street_count(self) -> Int {
  @junctions.sum(junction => Int(junction.east is not none) + Int(junction.south is not none))
}
