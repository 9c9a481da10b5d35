// The terms in which Moves.of is proved to copy a city faithfully.

part of moves

spec fn is_inside(city: City, x: Int, y: Int) -> Bool { 0 <= x < city.side and 0 <= y < city.side }

// The effort of leaving a junction, or 0 if there's no such junction or no open street.
spec fn effort_from(city: City, limits: Limits, x: Int, y: Int, way: Int) -> Int {
  require 0 <= way < 4

  if is_inside(city, x, y) { leg_of(y * city.side + x, way).effort(city, limits) } else { 0 }
}

// Where a panel's slot is in the panel.
spec fn column_of(at: Int) -> Int { at % strip_size / strip_height }
spec fn row_of(at: Int) -> Int { at / strip_size * strip_height + at % strip_height }

spec fn effort_in_panel(city: City, limits: Limits, left: Int, at: Int, way: Int) -> Int {
  require 0 <= way < 4

  effort_from(city, limits, left + column_of(at), row_of(at), way)
}

// The first `rows` of a panel have their efforts, and the rest are barred.
spec fn is_filled_to(rows: Int, panel: [Ways], city: City, limits: Limits, left: Int) -> Bool {
  every at, ways in panel {
    every way in 0..4 {
      ways[way]
        == if row_of(at) < rows { effort_in_panel(city, limits, left, at, way) } else { barred }
    }
  }
}

// What a Row has for a junction, which may be outside the city.
spec fn height_at(city: City, x: Int, y: Int) -> Int {
  if is_inside(city, x, y) { city.junctions[y * city.side + x].height_mm() } else { 0 }
}

spec fn east_at(city: City, x: Int, y: Int) -> u32 {
  if is_inside(city, x, y) and x + 1 < city.side {
    city.junctions[y * city.side + x].east().bits
  } else {
    0
  }
}

spec fn south_at(city: City, x: Int, y: Int) -> u32 {
  if is_inside(city, x, y) and y + 1 < city.side {
    city.junctions[y * city.side + x].south().bits
  } else {
    0
  }
}

// The last junction's street to the east isn't used.
spec fn Row.is_read_from(self, city: City, left: Int, y: Int) -> Bool {
  every k in 0..panel_width + 2 {
    @heights[k] == height_at(city, left + k - 1, y)
      and @south[k] == south_at(city, left + k - 1, y)
      and (k > panel_width or @east[k] == east_at(city, left + k - 1, y))
  }
}

spec fn coded_effort(street: u32, rise: Int, limits: Limits) -> Int {
  opaque

  plain = StreetCode { bits: street }.street() else return 0
  if -(1 << 32) < rise < 1 << 32 { Int(streets.effort(plain, rise, limits) else 0) } else { 0 }
}

spec fn has_lane(
  efforts: [Lanes; 4],
  k: Int,
  above: Row,
  row: Row,
  below: Row,
  limits: Limits,
) -> Bool {
  require 0 <= k < panel_width

  height = row.heights[k + 1]
  efforts[0][k] == coded_effort(row.east[k + 1], row.heights[k + 2] - height, limits)
    and efforts[1][k] == coded_effort(row.south[k + 1], below.heights[k + 1] - height, limits)
    and efforts[2][k] == coded_effort(row.east[k], row.heights[k] - height, limits)
    and efforts[3][k] == coded_effort(above.south[k + 1], above.heights[k + 1] - height, limits)
}

proof fn rows_give_the_efforts(city: City, limits: Limits, x: Int, y: Int) {
  spec height = height_at(city, x, y)

  claim effort_from(city, limits, x, y, 0)
    == coded_effort(east_at(city, x, y), height_at(city, x + 1, y) - height, limits)
  claim effort_from(city, limits, x, y, 1)
    == coded_effort(south_at(city, x, y), height_at(city, x, y + 1) - height, limits)
  claim effort_from(city, limits, x, y, 2)
    == coded_effort(east_at(city, x - 1, y), height_at(city, x - 1, y) - height, limits)
  claim effort_from(city, limits, x, y, 3)
    == coded_effort(south_at(city, x, y - 1), height_at(city, x, y - 1) - height, limits)
}
