// A square grid of junctions, and the streets between neighbors.

import parallel
import ./junctions { Junction, PackedJunction }
import ./streets { Limits, Street }

// The largest side whose junctions can be numbered in 30 bits. Its picture fits in a BMP file too.
pub type Side = Int where 1 <= it <= 32_768

pub type Direction = east | south | west | north

pub fn Direction.opposite(self) -> Direction {
  match self {
    :east => :west
    :south => :north
    :west => :east
    :north => :south
  }
}

// Junctions are numbered row by row, from the northwest corner.
pub data City { side: Side, junctions: List<PackedJunction> } where junctions.size == side * side

pub fn City.junction(self, at: Size) -> Junction { @junctions[at].unpacked() }

// A way out of a junction.
pub data Exit { to: Size, street: Street, rise: streets.Rise }

pub fn City.exit(self, from: Size, direction: Direction) -> Exit? {
  spec x = from % @side
  spec y = from / @side

  require from < @junctions.size

  // A street is the same one from both of its ends, and none leaves the grid.
  claim result?.street == match direction {
    :east => if x + 1 < @side { @junction(from).east } else { none }
    :south => if y + 1 < @side { @junction(from).south } else { none }
    :west => if x > 0 { @junction(from - 1).east } else { none }
    :north => if y > 0 { @junction(from - @side).south } else { none }
  }

  claim if result is some(exit) {
    exit.to == from + offset(direction, @side)
      and exit.to < @junctions.size
      and exit.rise == @junction(exit.to).height_mm - @junction(from).height_mm
  }

  to = from + offset(direction, @side)
  if not (0 <= to < @junctions.size) { return none }
  street = try match direction {
    :east => if to % @side > 0 { @junction(from).east } else { none }
    :south => @junction(from).south
    :west => if from % @side > 0 { @junction(to).east } else { none }
    :north => @junction(to).south
  }

  Exit { to, street, rise: @junctions[to].height_mm() - @junctions[from].height_mm() }
}

// Returns the effort of leaving a junction, or none if there's no street that the user can take.
pub fn City.effort(self, from: Size, direction: Direction, limits: Limits) -> u32? {
  require from < @junctions.size

  exit = try @exit(from, direction)
  streets.effort(exit.street, exit.rise, limits)
}

// What to add to a junction's number to get its neighbor's.
pub fn offset(direction: Direction, side: Side) -> Int {
  match direction {
    :east => 1
    :south => side
    :west => -1
    :north => -side
  }
}

pub fn City.street_count(self) -> Int {
  parallel.filled_by(@side, y => count_streets(@junctions.chunk(y, @side))).sum()
}

simd fn count_streets(row: [PackedJunction]) -> Int {
  var count = 0
  for here in row {
    count += Int(here.east().meters() > 0) + Int(here.south().meters() > 0)
  }

  count
}
