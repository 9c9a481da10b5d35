// The best effort that's known so far for each junction, shared by a search's workers.
//
// The table is divided into a few regions with a lock each. A worker takes a lock once for all of
// its batch that lies in that region, which was twice as fast as taking one for each junction.

import multiqueue { Item }
import parallel
import ./efforts { Efforts }
import ./grid { Slot }
import ./layout { Layout }
import ./moves { Arrival, Moves }

// An arrival is usually entered in the table as it's found, and only queued if it's the best so
// far. One in another region is queued with this bit in its value, which is cheaper than taking
// that region's lock too.
const unentered: u32 = 1 << 30

pub fn unentered_arrival(effort: Size, slot: Slot) -> Arrival {
  Item { priority: effort, value: u32(slot) | unentered }
}

pub fn slot_of(arrival: Arrival) -> Slot { arrival.value % unentered }

// The arrivals that are worth queueing are the first `count`. The rest are room for more.
pub type Found { arrivals: List<Arrival>, count: Size }

pub fn Found.new() -> Found { Found { arrivals: [], count: 0 } }
pub fn Found.all(self) -> [Arrival] { @arrivals[..@count] }
pub fn Found.clear(edit self) { @count = 0 }

// The List that `new` returns provides this, and the first argument picks a region.
pub port Regions {
  // Follows each street out of these arrivals' junctions, skipping arrivals that have been beaten.
  // Returns how many of the junctions had been expanded before, with an effort that was too high.
  expand(region: Int, arrivals: [Arrival], moves: Moves, edit found: Found) -> Size
}

pub locked type Region {
  layout: Layout,
  efforts: Efforts,

  // This keeps neighboring regions out of each other's cache lines.
  _padding: [u8; 128] = [0; 128],
}

pub fn new(layout: Layout) -> List<Region> {
  var all = List<Region>()
  tables = parallel.filled_by(layout.region_count(), at => Efforts.new(layout.region_size(at)))
  for efforts in take tables { all.push(Region { layout, efforts }) }
  all
}

pub fn into_efforts(take regions: List<Region>) -> List<Efforts> {
  var all = List<Efforts>()
  for edit region in regions { all.push(replace(edit region.efforts, Efforts.new(0))) }
  all
}

pub Region is Regions {
  fn expand(edit self, region: Int, arrivals: [Arrival], moves: Moves, edit found: Found) -> Size {
    found.arrivals.grow_to(found.count + 4 * arrivals.size, Item { priority: 0, value: 0 })
    (redone, count) = expand_all(
      edit @efforts,
      @layout,
      region,
      arrivals,
      moves,
      edit found.arrivals[found.count..],
    )
    found.count += count
    redone
  }
}

simd fn expand_all(
  edit table: Efforts,
  layout: Layout,
  region: Int,
  arrivals: [Arrival],
  moves: Moves,
  edit out: [Arrival],
) -> (Size, Size) {
  // Most of these entries were last written by another core, so fetch them side by side.
  for arrival in arrivals {
    slot = slot_of(arrival)
    table.prefetch_around(layout.offset_of(slot), moves.grid.steps_from(slot))
  }

  var redone = 0, count = 0
  for arrival in arrivals {
    slot = slot_of(arrival)
    offset = layout.offset_of(slot)
    effort: Size = arrival.priority
    is_best = if arrival.value < unentered {
      table.get(offset) == effort
    } else {
      table.improve(offset, effort)
    }

    if not is_best { continue }
    redone += Int(table.mark_expanded(offset))
    count += moves.follow(slot, effort, edit out[count..count + 4])
  }

  var kept = 0
  for at in 0..count {
    arrival = out[at]
    if layout.region_of(arrival.value) == region {
      out[kept] = arrival
      kept += Int(table.improve(layout.offset_of(arrival.value), arrival.priority))
    } else {
      out[kept] = unentered_arrival(arrival.priority, arrival.value)
      kept += 1
    }
  }

  (redone, kept)
}
