// A search on several threads, which share a MultiQueue.
//
// The queue's order is loose, so a junction may be expanded before its easiest route is known. When
// an easier one turns up, the junction is queued and expanded again. So the final efforts are
// exact, provided that the queue loses nothing and doesn't finish early.

import cores
import multiqueue { Worker }
import ./effort_map { EffortMap }
import ./journal { Journal, Log }
import ./layout { Layout }
import ./moves { Arrival, Moves }
import ./regions { Found, Regions, slot_of }

// The upper limit is the most threads that `cores.each` starts.
pub type WorkerCount = Int where 1 <= it <= 256

pub data Search { map: EffortMap, counts: multiqueue.Counts }

// Tells the Journal of each insertion and removal.
pub fn search(
  moves: Moves,
  start: Size,
  workers: WorkerCount,
  options: multiqueue.Options,
) -> Search {
  require start < moves.grid.junction_count()

  shares = Layout.new(moves.grid.slot_count(), 2 * workers)
  first = regions.unentered_arrival(0, moves.grid.slot_of(start))
  var table = regions.new(shares)
  counts = with Regions = edit table, multiqueue.Queue = multiqueue.new(workers, [first], options) {
    var log = Log.new()
    log.record(:inserted, [first])
    Journal.hand_in(edit log)
    cores.each(
      workers,
      _ => multiqueue.join((edit worker: Worker<u32>) => explore(edit worker, moves, shares)),
    )
    multiqueue.counts<u32>()
  }

  Search { map: EffortMap.new(start, moves.grid, shares, regions.into_efforts(table)), counts }
}

simd fn explore(edit worker: Worker<u32>, moves: Moves, shares: Layout) {
  var batch = List<Arrival>(), found = Found.new(), log = Log.new()
  var by_region = List.filled(shares.region_count(), List<Arrival>())
  while worker.pop_batch(edit batch) {
    log.record(:removed, batch)
    for arrival in batch {
      moves.prefetch(slot_of(arrival))
      by_region[shares.region_of(slot_of(arrival))].push(arrival)
    }

    // Starting at different regions keeps the workers from queueing up behind each other.
    first_region = shares.region_of(slot_of(batch[0]))
    for step in 0..by_region.size {
      region = (first_region + step) & (by_region.size - 1)
      if by_region[region].is_empty() { continue }
      worker.mark_redone(Regions.expand(region, by_region[region], moves, edit found))
      by_region[region].clear()
    }

    log.record(:inserted, found.all())
    for arrival in found.all() { worker.push(arrival.priority, arrival.value) }
    found.clear()
  }

  Journal.hand_in(edit log)
}
