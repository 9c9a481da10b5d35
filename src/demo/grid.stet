// Where the searches keep each junction's data.
//
// A search's frontier is a long ring, so row by row it would touch a new cache line and a new page
// with almost every step north or south. So the city is cut into narrow *panels* that run from
// north to south, and those into *strips* of four rows, which are stored a column at a time. A
// cache line then holds a small square of junctions, and a page holds a larger one.

import ./city { Side }

pub const panel_width = 32
pub const strip_height = 4
pub const strip_size = panel_width * strip_height

// A position in that order. Those beyond the city's east and south edges aren't used.
pub type Slot = Int where 0 <= it < 1 << 30

// What to add to a slot to get its neighbors', in the order of Direction.all.
pub type Steps = [i32; 4]

pub type Grid {
  pub readonly side: Side,
  pub readonly panel_size: Size,

  // They're the same for each strip.
  steps: [Steps; strip_size],
}
  claim @panel_size == @side.ceil_div(strip_height) * strip_size
  claim every at in 0..strip_size {
    every way in 0..4 { @steps[at][way] == step_from(at, way, @panel_size) }
  }

spec fn step_from(at: Int, way: Int, panel_size: Int) -> Int {
  (column, row) = (at / strip_height, at % strip_height)
  to_next_panel = panel_size - (panel_width - 1) * strip_height
  to_next_strip = strip_size - (strip_height - 1)
  match way {
    0 => if column == panel_width - 1 { to_next_panel } else { strip_height }
    1 => if row == strip_height - 1 { to_next_strip } else { 1 }
    2 => if column == 0 { -to_next_panel } else { -strip_height }
    else => if row == 0 { -to_next_strip } else { -1 }
  }
}

// Where a junction is in its panel.
spec fn place_in_panel(column: Int, y: Int) -> Int {
  y / strip_height * strip_size + column * strip_height + y % strip_height
}

pub spec fn Grid.slot_at(self, x: Int, y: Int) -> Int {
  x / panel_width * @panel_size + place_in_panel(x % panel_width, y)
}

pub spec fn Grid.slot(self, junction: Int) -> Int { @slot_at(junction % @side, junction / @side) }

pub fn Grid.new(side: Side) -> Grid {
  claim result.side == side

  panel_size = side.round_up(strip_height) * panel_width
  to_next_panel = panel_size - (strip_size - strip_height)
  to_next_strip = strip_size - (strip_height - 1)
  var steps = [[i32(0); 4]; strip_size]
  for at in 0..strip_size {
    (column, row) = (at / strip_height, at % strip_height)
    steps[at] = [
      i32(if column == panel_width - 1 { to_next_panel } else { strip_height }),
      i32(if row == strip_height - 1 { to_next_strip } else { 1 }),
      i32(if column == 0 { -to_next_panel } else { -strip_height }),
      i32(if row == 0 { -to_next_strip } else { -1 }),
    ]
  }

  Grid { side, panel_size, steps }
}

pub fn Grid.junction_count(self) -> Size { @side * @side }
pub fn Grid.slot_count(self) -> Size { @side.ceil_div(panel_width) * @panel_size }

pub fn Grid.slot_of(self, junction: Size) -> Slot {
  require junction < @junction_count()
  claim result == @slot(junction) and result < @slot_count()

  (x, y) = (junction % @side, junction / @side)
  strip = x / panel_width * @panel_size + y / strip_height * strip_size
  strip + x % panel_width * strip_height + y % strip_height
}

// Returns none if the slot isn't used.
pub fn Grid.junction_at(self, slot: Slot) -> Size? {
  claim if result is some(junction) { junction < @junction_count() and @slot(junction) == slot }

  x = slot / @panel_size * panel_width + slot % strip_size / strip_height
  y = slot % @panel_size / strip_size * strip_height + slot % strip_height
  if x < @side and y < @side { y * @side + x } else { none }
}

pub inline fn Grid.steps_from(self, slot: Slot) -> Steps { @steps[slot % strip_size] }

// No two junctions share a slot.
pub proof fn slot_is_its_own(grid: Grid, junction: Size) {
  require junction < grid.junction_count()
  claim 0 <= grid.slot(junction) < grid.slot_count() <= 1 << 30
  claim grid.junction_at(grid.slot(junction)) == junction
}

// Each step leads to the neighbor's slot, if that neighbor is in the city.
pub proof fn steps_lead_to_neighbors(grid: Grid, x: Int, y: Int) {
  spec slot = grid.slot_at(x, y)
  spec steps = grid.steps_from(slot)

  require 0 <= x < grid.side and 0 <= y < grid.side

  claim 0 <= slot < 1 << 30
  claim slot + steps[0] == grid.slot_at(x + 1, y) and slot + steps[1] == grid.slot_at(x, y + 1)
  claim if x > 0 { slot + steps[2] == grid.slot_at(x - 1, y) }
  claim if y > 0 { slot + steps[3] == grid.slot_at(x, y - 1) }
}
