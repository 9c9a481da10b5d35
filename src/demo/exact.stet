// Dijkstra's search on one thread, which the parallel search has to agree with.
//
// It uses Dial's buckets in place of a heap. A bucket's range of efforts is no wider than the
// easiest street, so no junction in it can lead to another, and they can be taken in any order.

import ./effort_map { EffortMap }
import ./efforts { Efforts }
import ./layout { Layout }
import ./moves { Arrival, Moves }

// A bucket is expanded this many junctions at a time, so that their arrivals stay in the cache.
const chunk_size = 32

pub fn search(moves: Moves, start: Size) -> EffortMap {
  require start < moves.grid.junction_count()

  // The buckets form a ring, which reaches further than any one street does.
  width_bits = moves.easiest.bit_width() - 1
  ring_size = 1 << u32((moves.hardest >> width_bits) + 1).bit_width()
  var buckets = List.filled(ring_size, List<u32>())
  var found = [Arrival { priority: 0, value: 0 }; 4 * chunk_size]
  var table = Efforts.new(moves.grid.slot_count()), waiting = 1, now = 0
  _ = table.improve(moves.grid.slot_of(start), 0)
  buckets[0].push(u32(moves.grid.slot_of(start)))
  while waiting > 0 {
    waiting -= buckets[now].size
    for at in 0..buckets[now].size by chunk_size {
      count = expand(edit table, moves, buckets[now][at..], edit found)
      for arrival in found[..count] {
        buckets[(arrival.priority >> width_bits) & (ring_size - 1)].push(arrival.value)
      }

      waiting += count
    }

    buckets[now].clear()
    now = (now + 1) % ring_size
  }

  EffortMap.new(start, moves.grid, Layout.new(moves.grid.slot_count(), 1), [table])
}

// Expands the first chunk of the slots while it fetches the next. Writes the arrivals that are the
// best so far to `out`, and returns how many there are.
simd fn expand(
  edit table: Efforts,
  moves: Moves,
  slots: [u32],
  edit out: [Arrival; 4 * chunk_size],
) -> Int {
  var count = 0
  for at, slot in slots.first_items(chunk_size) {
    if slots.get(at + chunk_size) is some(later) {
      table.prefetch_around(later, moves.grid.steps_from(later))
      moves.prefetch(later)
    }

    was_expanded = table.mark_expanded(slot)
    count += moves.follow(slot, table.get(slot), edit out[count..count + 4]) * Int(not was_expanded)
  }

  var kept = 0
  for at in 0..count {
    arrival = out[at]
    out[kept] = arrival
    kept += Int(table.improve(arrival.value, arrival.priority))
  }

  kept
}
