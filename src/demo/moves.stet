// A city as one user sees it, in the compact form that the searches read.

part proofs/moves

import multiqueue { Item }
import parallel
import ./city { City, Direction }
import ./grid { Grid, Slot, panel_width, strip_height, strip_size }
import ./junctions { StreetCode }
import ./routes { Leg }
import ./streets { Limits }

// No street that can be taken is free, so 0 can stand for one that can't.
const barred: u16 = 0

// What `easiest` is until an open street is found.
const none_open = u32(u16.max_value())

// The efforts of leaving a junction, in the order of Direction.all. An invented street is at most
// 20 m long, so even at a slope of 100% it takes less than a third of what these hold.
type Ways = [u16; 4]

pub type Moves {
  pub readonly grid: Grid,

  // No open street takes less effort than the first of these, or more than the second.
  pub readonly easiest: u16,
  pub readonly hardest: u16,
  ways: List<Ways>,

  // What it was made from.
  pub readonly city: ProofOnly<City>,
  pub readonly limits: ProofOnly<Limits>,
}
  // The moves are exactly the streets that are within the user's limits, with their efforts.
  claim @grid.side == @city.side and @ways.size == @grid.slot_count()
  claim every slot, ways in @ways {
    every way in 0..4 {
      ways[way]
        == if @grid.junction_at(slot) is some(from) {
          leg_of(from, way).effort(@city, @limits)
        } else {
          barred
        }
    }
  }

  claim @easiest > 0 and are_in_range(@ways, @easiest, @hardest)

pub spec fn leg_of(from: Size, way: Int) -> Leg {
  require 0 <= way < 4

  Leg { from, direction: Direction.all[way] }
}

spec fn are_in_range(all: [Ways], easiest: Int, hardest: Int) -> Bool {
  every ways in all {
    every way in 0..4 { ways[way] == barred or easiest <= ways[way] <= hardest }
  }
}

pub fn Moves.of(city: City, limits: Limits) -> Moves {
  claim result.city == city and result.limits == limits

  slots = Grid.new(city.side)
  var ways = List.filled(slots.slot_count(), [barred; 4])
  var ranges = List.filled(city.side.ceil_div(panel_width), (u16(0), u16(0)))
  parallel.each_index(ranges.size, panel => {
    invariant every slot in 0..ways.size {
      every way in 0..4 {
        if slot / slots.panel_size < panel {
          ways[slot][way] == effort_in_panel(
            city,
            limits,
            slot / slots.panel_size * panel_width,
            slot % slots.panel_size,
            way,
          )
            and (ways[slot][way] == barred
              or ranges[slot / slots.panel_size].0
                <= ways[slot][way]
                <= ranges[slot / slots.panel_size].1)
        } else {
          ways[slot][way] == barred
        }
      }
    }

    invariant every done in 0..panel { ranges[done].0 > 0 }

    ranges[panel] =
      fill_panel(edit ways.chunk(panel, slots.panel_size), city, panel * panel_width, limits)
  })

  easiest = ranges.map(range => range.0).min() else panic("a city has a panel")
  hardest = ranges.map(range => range.1).max() else panic("a city has a panel")
  Moves { grid: slots, easiest, hardest, ways, city: proof_only(city), limits: proof_only(limits) }
}

// One row of a panel, with a junction more at each end. Those outside the city have no streets.
type Row {
  heights: [i32; panel_width + 2],
  east: [u32; panel_width + 2],
  south: [u32; panel_width + 2],
}

const no_row = Row {
  heights: [0; panel_width + 2],
  east: [0; panel_width + 2],
  south: [0; panel_width + 2],
}

inline fn read_row(city: City, left: Size, y: Size) -> Row {
  claim result.is_read_from(city, left, y)

  side = city.side
  if y >= side { return no_row }

  // Each row is in another page, so the processor wouldn't fetch ahead by itself.
  later = (y + 8) * side + left - 1
  for k in 0..=panel_width + 8 by 8 { city.junctions.prefetch(later + k) }

  var row = no_row
  if left > 0 and left + panel_width < side and y + 1 < side {
    cells = city.junctions[y * side + left - 1..][..panel_width + 2]
    for k in 0..panel_width + 2 {
      row.heights[k] = i32(cells[k].height_mm())
      row.east[k] = cells[k].east().bits
      row.south[k] = cells[k].south().bits
    }
  } else {
    for x in max(left - 1, 0)..min(left + panel_width + 1, side) {
      here = city.junctions[y * side + x]
      k = x - left + 1
      row.heights[k] = i32(here.height_mm())
      if x + 1 < side { row.east[k] = here.east().bits }
      if y + 1 < side { row.south[k] = here.south().bits }
    }
  }

  row
}

inline fn effort(street: u32, rise: i32, limits: Limits) -> u32 {
  claim result == coded_effort(street, rise, limits)

  StreetCode { bits: street }.effort(rise, limits)
}

// Returns the least and the greatest effort of the panel's open streets.
simd fn fill_panel(edit panel: [Ways], city: City, left: Size, limits: Limits) -> (u16, u16) {
  proved require panel.size == city.side.ceil_div(strip_height) * strip_size
  proved require is_filled_to(0, panel, city, limits, left)
  claim is_filled_to(city.side, panel, city, limits, left)
  claim result.0 > 0 and are_in_range(panel, result.0, result.1)

  var above = no_row, row = read_row(city, left, 0)
  var easiest = [none_open; panel_width], hardest = [u32(0); panel_width]
  for y in 0..city.side {
    invariant above.is_read_from(city, left, y - 1) and row.is_read_from(city, left, y)
    invariant is_filled_to(y, panel, city, limits, left)
    invariant every at, ways in panel {
      every way in 0..4 {
        ways[way] == barred or easiest[column_of(at)] <= ways[way] <= hardest[column_of(at)]
      }
    }

    below = read_row(city, left, y + 1)
    efforts = efforts_of(above, row, below, limits)
    prove every k in 0..panel_width {
      every way in 0..4 {
        efforts[way][k] == effort_from(city, limits, left + k, y, way)
      }
    } by {
      rows_give_the_efforts(city, limits, left + k, y)
    }

    widen(edit easiest, edit hardest, efforts)
    store(efforts, y, edit panel)
    (above, row) = (row, below)
  }

  (u16(easiest.min() else 0), u16(hardest.max() else 0))
}

// A number for each junction in a panel's row.
type Lanes = [u32; panel_width]

// The efforts of leaving each junction of `row`, in the order of Direction.all.
inline fn efforts_of(above: Row, row: Row, below: Row, limits: Limits) -> [Lanes; 4] {
  claim every k in 0..panel_width { has_lane(result, k, above, row, below, limits) }

  var efforts = [[u32(0); panel_width]; 4]
  for k in 0..panel_width {
    height = row.heights[k + 1]
    efforts[0][k] = effort(row.east[k + 1], row.heights[k + 2] - height, limits)
    efforts[1][k] = effort(row.south[k + 1], below.heights[k + 1] - height, limits)
    efforts[2][k] = effort(row.east[k], row.heights[k] - height, limits)
    efforts[3][k] = effort(above.south[k + 1], above.heights[k + 1] - height, limits)
  }

  efforts
}

// Widens each lane's range to take in its open streets.
inline fn widen(edit easiest: Lanes, edit hardest: Lanes, efforts: [Lanes; 4]) {
  proved require every least in easiest { least > 0 }
  claim every k in 0..panel_width {
    0 < easiest[k] <= (old easiest)[k] and hardest[k] >= (old hardest)[k]
  }

  claim every way in 0..4 {
    every k in 0..panel_width {
      efforts[way][k] == 0 or easiest[k] <= efforts[way][k] <= hardest[k]
    }
  }

  for way in 0..4 {
    for k in 0..panel_width {
      easiest[k] = min(easiest[k], if efforts[way][k] == 0 { none_open } else { efforts[way][k] })
      hardest[k] = max(hardest[k], efforts[way][k])
    }
  }
}

// Writes row `y` of a panel.
inline fn store(efforts: [Lanes; 4], y: Size, edit panel: [Ways]) {
  claim every at, ways in panel {
    every way in 0..4 {
      ways[way] == if row_of(at) == y { efforts[way][column_of(at)] } else { (old panel)[at][way] }
    }
  }

  edit strip = panel[y / strip_height * strip_size..][..strip_size]
  for k in 0..panel_width {
    strip[k * strip_height + y % strip_height] = [
      u16(efforts[0][k]),
      u16(efforts[1][k]),
      u16(efforts[2][k]),
      u16(efforts[3][k]),
    ]
  }
}

// The effort of one of a slot's four moves, or 0 if it's barred.
pub spec fn Moves.cost(self, from: Int, way: Int) -> Int {
  opaque

  claim result == 0 or (0 <= way < 4 and 0 <= from < 1 << 30 and @easiest <= result <= @hardest)
  claim result >= 0

  if 0 <= from < @ways.size and from < 1 << 30 and 0 <= way < 4 { Int(@ways[from][way]) } else { 0 }
}

// The slot that a move leads to.
pub spec fn Moves.to(self, from: Int, way: Int) -> u32 {
  opaque

  if 0 <= from < 1 << 30 and 0 <= way < 4 {
    u32.wrap(from + @grid.steps_from(from)[way])
  } else {
    0
  }
}

// Whether this is where a move leads, from a slot that was reached with this effort.
pub spec fn Moves.gives(self, arrival: Arrival, from: Int, way: Int, effort: Int) -> Bool {
  @cost(from, way) > 0
    and arrival.value == @to(from, way)
    and arrival.priority == effort + @cost(from, way)
}

// Each street that the user can take is a move.
pub proof fn street_is_a_move(moves: Moves, leg: Leg) {
  spec from = moves.grid.slot(leg.from)

  require leg.is_safe(moves.city, moves.limits)

  claim 0 <= leg.to(moves.city) < moves.grid.junction_count()
  claim moves.cost(from, Int(leg.direction)) == leg.effort(moves.city, moves.limits)
  claim moves.to(from, Int(leg.direction)) == moves.grid.slot(leg.to(moves.city))

  grid.slot_is_its_own(moves.grid, leg.from)
  grid.slot_is_its_own(moves.grid, leg.to(moves.city))
  grid.steps_lead_to_neighbors(moves.grid, leg.from % moves.grid.side, leg.from / moves.grid.side)
}

// Each move is a street that the user can take.
pub proof fn move_is_a_street(moves: Moves, from: Int, way: Int) {
  require moves.cost(from, way) > 0
  claim moves.grid.junction_at(from) is some(junction)
    and leg_of(junction, way).is_safe(moves.city, moves.limits)
}

pub inline fn Moves.prefetch(self, slot: Int) { @ways.prefetch(slot) }

// A way of reaching a junction. Its priority is the effort, and its value is the slot.
pub type Arrival = Item<u32>

// Writes an arrival for each street that the user can take from a slot, and returns how many there
// are. This has no branch on the street, since it would often be mispredicted.
pub inline fn Moves.follow(self, from: Slot, effort: Size, edit out: [Arrival]) -> Int {
  require out.size == 4
  claim 0 <= result <= 4
  claim every arrival in out[..result] {
    any way in 0..4 { @gives(arrival, from, way, effort) }
  }

  claim every way in 0..4 {
    @cost(from, way) == 0 or any arrival in out[..result] { @gives(arrival, from, way, effort) }
  }

  ways = @ways[from]
  steps = @grid.steps_from(from)
  var count = 0
  for way in 0..4 {
    // A barred street's step may lead off the grid, but then its arrival isn't counted.
    out[count] = Item { priority: effort + ways[way], value: u32.wrap(from + steps[way]) }
    count += Int(ways[way] != barred)
  }

  count
}
