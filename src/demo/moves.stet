// A city as one user sees it, in the compact form that the searches read.

import multiqueue { Item }
import parallel
import ./city { City, Direction }
import ./grid { Grid, Slot }
import ./streets { Limits }

// No street that can be taken is free, so 0 can stand for one that can't.
const barred: u16 = 0

// The efforts of leaving a junction, in the order of Direction.all. An invented street is at most
// 20 m long, so even at a slope of 100% it takes less than a third of what these hold.
type Ways = [u16; 4]

pub type Moves {
  pub readonly grid: Grid,

  // No open street takes less effort than the first of these, or more than the second.
  pub readonly easiest: u16,
  pub readonly hardest: u16,
  ways: List<Ways>,
}

pub fn Moves.of(city: City, limits: Limits) -> Moves {
  slots = Grid.new(city.side)
  ways = parallel.filled_by(slots.slot_count(), slot => {
    var efforts = [barred; 4]
    from = slots.junction_at(slot) else return efforts
    for way in Direction.all {
      efforts[Int(way)] = u16(city.effort(from, way, limits) else barred)
    }

    efforts
  })

  var easiest = u16.max_value(), hardest: u16 = 0
  for efforts in ways {
    for effort in efforts {
      if effort != barred {
        (easiest, hardest) = (min(easiest, effort), max(hardest, effort))
      }
    }
  }

  Moves { grid: slots, easiest, hardest, ways }
}

pub inline fn Moves.prefetch(self, slot: Int) { @ways.prefetch(slot) }

// A way of reaching a junction. Its priority is the effort, and its value is the slot.
pub type Arrival = Item<u32>

// Writes an arrival for each street that the user can take from a slot, and returns how many there
// are. This has no branch on the street, since it would often be mispredicted.
pub inline fn Moves.follow(self, from: Slot, effort: Size, edit out: [Arrival]) -> Int {
  require out.size == 4

  ways = @ways[from]
  steps = @grid.steps_from(from)
  var count = 0
  for way in 0..4 {
    // A barred street's step may lead off the grid, but then its arrival isn't counted.
    out[count] = Item { priority: effort + ways[way], value: u32.wrap(from + steps[way]) }
    count += Int(ways[way] != barred)
  }

  count
}
