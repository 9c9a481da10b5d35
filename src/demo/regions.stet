// The best effort that's known so far for each junction, shared by a search's workers.
//
// The table is divided into a few regions with a lock each. A worker takes a lock once for all of
// its batch that lies in that region, which was twice as fast as taking one for each junction.

import multiqueue { Item }
import parallel
import ./effort_map { unreachable }
import ./moves { Moves }

// A way of reaching a junction. Its priority is the effort, and its value is the junction.
pub type Arrival = Item<Int>

type Bits = Int where 0 <= it <= 30

// Junctions are dealt out to the regions in blocks, so that most neighbors share a region, and yet
// a search's frontier is spread over all of them.
pub type Layout { junction_count: Size, region_bits: Bits, block_bits: Bits }

// Gives each worker at least two regions, and each region four to eight blocks.
pub fn Layout.new(junction_count: Size, worker_count: Int) -> Layout {
  region_bits = u64(2 * worker_count - 1).bit_width()
  block_bits = max(u64(junction_count - 1).bit_width() - region_bits - 3, 0)
  Layout { junction_count, region_bits, block_bits }
}

pub fn Layout.region_count(self) -> Int { 1 << @region_bits }

pub fn Layout.region_of(self, junction: Int) -> Int {
  (junction >> @block_bits) & (@region_count() - 1)
}

// Where a junction is in its region's list.
fn Layout.slot_of(self, junction: Int) -> Int {
  block = junction >> (@block_bits + @region_bits)
  (block << @block_bits) | (junction & ((1 << @block_bits) - 1))
}

pub data Expansion {
  // The arrivals that were the best so far at their junctions, and so have to be queued.
  improved: List<Arrival> = [],

  // The arrivals in other regions, which have yet to be offered there.
  crossing: List<Arrival> = [],
}

// The List that `new` returns provides this, and the first argument picks a region.
pub port Regions {
  // Records an arrival and returns true, if it's the best so far at its junction.
  offer(region: Int, arrival: Arrival) -> Bool

  // Follows each street out of these arrivals' junctions, skipping arrivals that have been beaten.
  // Returns how many of the junctions had been expanded before, with an effort that was too high.
  expand(region: Int, arrivals: [Arrival], moves: Moves, edit out: Expansion) -> Size
}

// An entry is twice the effort, plus 1 once the junction has been expanded.
const never_reached = Int.max_value() - 1

pub locked type Region { layout: Layout, entries: List<Int> }

pub fn new(layout: Layout) -> List<Region> {
  size = layout.slot_of(layout.junction_count - 1) | ((1 << layout.block_bits) - 1)
  List.filled_by(layout.region_count(), _ => {
    Region { layout, entries: List.filled(size + 1, never_reached) }
  })
}

pub Region is Regions {
  fn offer(edit self, _region: Int, arrival: Arrival) -> Bool {
    improve(edit @entries[@layout.slot_of(arrival.value)], arrival.priority)
  }

  fn expand(
    edit self,
    region: Int,
    arrivals: [Arrival],
    moves: Moves,
    edit out: Expansion,
  ) -> Size {
    // Most of these entries were last written by another core, so fetch them side by side.
    layout = @layout
    for arrival in arrivals {
      slot = layout.slot_of(arrival.value)
      for row in -1..=1 { @entries.prefetch(slot + row * moves.side) }
    }

    var redone = 0
    for arrival in arrivals {
      edit entry = @entries[layout.slot_of(arrival.value)]
      if entry >> 1 < arrival.priority { continue }
      redone += entry & 1
      entry |= 1
      moves.each_from(arrival.value, (junction, effort) => {
        next = Item { priority: arrival.priority + effort, value: junction }
        if layout.region_of(junction) != region {
          out.crossing.push(next)
        } else if improve(edit @entries[layout.slot_of(junction)], next.priority) {
          out.improved.push(next)
        }
      })
    }

    redone
  }
}

fn improve(edit entry: Int, effort: Int) -> Bool {
  if effort >= entry >> 1 { return false }
  entry = 2 * effort + (entry & 1)
  true
}

// Returns each junction's effort, in the junctions' own order.
pub fn efforts(regions: [Region], layout: Layout) -> List<Int> {
  parallel.filled_by(layout.junction_count, junction => {
    entry = regions[layout.region_of(junction)].entries[layout.slot_of(junction)]
    if entry == never_reached { unreachable } else { entry >> 1 }
  })
}
