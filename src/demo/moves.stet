// A city as one user sees it, in the compact form that the searches read.

import multiqueue { Item }
import parallel
import ./city { City }
import ./grid { Grid, Slot, panel_width, strip_height, strip_size }
import ./junctions { StreetCode }
import ./streets { Limits }

// No street that can be taken is free, so 0 can stand for one that can't.
const barred: u16 = 0

// What `easiest` is until an open street is found.
const none_open = u32(u16.max_value())

// The efforts of leaving a junction, in the order of Direction.all. An invented street is at most
// 20 m long, so even at a slope of 100% it takes less than a third of what these hold.
type Ways = [u16; 4]

pub type Moves {
  pub readonly grid: Grid,

  // No open street takes less effort than the first of these, or more than the second.
  pub readonly easiest: u16,
  pub readonly hardest: u16,
  ways: List<Ways>,
}

pub fn Moves.of(city: City, limits: Limits) -> Moves {
  slots = Grid.new(city.side)
  var ways = List.filled(slots.slot_count(), [barred; 4])
  var ranges = List.filled(city.side.ceil_div(panel_width), (u16(0), u16(0)))
  parallel.each_index(ranges.size, panel => {
    ranges[panel] =
      fill_panel(edit ways.chunk(panel, slots.panel_size), city, panel * panel_width, limits)
  })

  easiest = ranges.map(range => range.0).min() else panic("a city has a panel")
  hardest = ranges.map(range => range.1).max() else panic("a city has a panel")
  Moves { grid: slots, easiest, hardest, ways }
}

// One row of a panel, with a junction more at each end. Those outside the city have no streets.
type Row {
  heights: [i32; panel_width + 2],
  east: [u32; panel_width + 2],
  south: [u32; panel_width + 2],
}

const no_row = Row {
  heights: [0; panel_width + 2],
  east: [0; panel_width + 2],
  south: [0; panel_width + 2],
}

inline fn read_row(city: City, left: Size, y: Size) -> Row {
  side = city.side
  if y >= side { return no_row }

  // Each row is in another page, so the processor wouldn't fetch ahead by itself.
  later = (y + 8) * side + left - 1
  for k in 0..=panel_width + 8 by 8 { city.junctions.prefetch(later + k) }

  var row = no_row
  if left > 0 and left + panel_width < side and y + 1 < side {
    cells = city.junctions[y * side + left - 1..][..panel_width + 2]
    for k in 0..panel_width + 2 {
      row.heights[k] = i32(cells[k].height_mm())
      row.east[k] = cells[k].east().bits
      row.south[k] = cells[k].south().bits
    }
  } else {
    for x in max(left - 1, 0)..min(left + panel_width + 1, side) {
      here = city.junctions[y * side + x]
      k = x - left + 1
      row.heights[k] = i32(here.height_mm())
      if x + 1 < side { row.east[k] = here.east().bits }
      if y + 1 < side { row.south[k] = here.south().bits }
    }
  }

  row
}

inline fn effort(street: u32, rise: i32, limits: Limits) -> u32 {
  StreetCode { bits: street }.effort(rise, limits)
}

// Returns the least and the greatest effort of the panel's open streets.
simd fn fill_panel(edit panel: [Ways], city: City, left: Size, limits: Limits) -> (u16, u16) {
  var above = no_row, row = read_row(city, left, 0)
  var easiest = [none_open; panel_width], hardest = [u32(0); panel_width]
  for y in 0..city.side {
    below = read_row(city, left, y + 1)
    var efforts = [[u32(0); panel_width]; 4]
    for k in 0..panel_width {
      height = row.heights[k + 1]
      efforts[0][k] = effort(row.east[k + 1], row.heights[k + 2] - height, limits)
      efforts[1][k] = effort(row.south[k + 1], below.heights[k + 1] - height, limits)
      efforts[2][k] = effort(row.east[k], row.heights[k] - height, limits)
      efforts[3][k] = effort(above.south[k + 1], above.heights[k + 1] - height, limits)
    }

    for way in 0..4 {
      for k in 0..panel_width {
        easiest[k] = min(easiest[k], if efforts[way][k] == 0 { none_open } else { efforts[way][k] })
        hardest[k] = max(hardest[k], efforts[way][k])
      }
    }

    edit strip = panel[y / strip_height * strip_size..][..strip_size]
    for k in 0..panel_width {
      strip[k * strip_height + y % strip_height] = [
        u16(efforts[0][k]),
        u16(efforts[1][k]),
        u16(efforts[2][k]),
        u16(efforts[3][k]),
      ]
    }

    (above, row) = (row, below)
  }

  (u16(easiest.min() else 0), u16(hardest.max() else 0))
}

pub inline fn Moves.prefetch(self, slot: Int) { @ways.prefetch(slot) }

// A way of reaching a junction. Its priority is the effort, and its value is the slot.
pub type Arrival = Item<u32>

// Writes an arrival for each street that the user can take from a slot, and returns how many there
// are. This has no branch on the street, since it would often be mispredicted.
pub inline fn Moves.follow(self, from: Slot, effort: Size, edit out: [Arrival]) -> Int {
  require out.size == 4

  ways = @ways[from]
  steps = @grid.steps_from(from)
  var count = 0
  for way in 0..4 {
    // A barred street's step may lead off the grid, but then its arrival isn't counted.
    out[count] = Item { priority: effort + ways[way], value: u32.wrap(from + steps[way]) }
    count += Int(ways[way] != barred)
  }

  count
}
