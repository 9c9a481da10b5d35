// A search on several threads, which share a MultiQueue.
//
// The queue's order is loose, so a junction may be expanded before its easiest route is known. When
// an easier one turns up, the junction is queued and expanded again. So the final efforts are
// exact, provided that the queue loses nothing and doesn't finish early.

import cores
import multiqueue { Item, Worker }
import ./disorder { Journal }
import ./effort_map { EffortMap }
import ./moves { Moves }
import ./regions { Arrival, Expansion, Layout, Regions }

// The upper limit is the most threads that `cores.each` starts.
pub type WorkerCount = Int where 1 <= it <= 256

pub data Search { map: EffortMap, counts: multiqueue.Counts }

// Tells the Journal of each insertion and removal.
pub fn search(
  moves: Moves,
  start: Size,
  workers: WorkerCount,
  options: multiqueue.Options,
) -> Search {
  require start < moves.junction_count()

  layout = Layout.new(moves.junction_count(), workers)
  first: Arrival = Item { priority: 0, value: start }
  var table = regions.new(layout)
  counts = with Regions = edit table, multiqueue.Queue = multiqueue.new(workers, [first], options) {
    _ = Regions.offer(layout.region_of(start), first)
    Journal.record(:inserted, [first])
    cores.each(
      workers,
      _ => multiqueue.join((edit worker: Worker<Int>) => explore(edit worker, moves, layout)),
    )
    multiqueue.counts<Int>()
  }

  Search { map: EffortMap { start, efforts: regions.efforts(table, layout) }, counts }
}

fn explore(edit worker: Worker<Int>, moves: Moves, layout: Layout) {
  var batch = List<Arrival>(), found = Expansion {}
  var by_region = List.filled(layout.region_count(), List<Arrival>())
  while worker.pop_batch(edit batch) {
    Journal.record(:removed, batch)
    for arrival in batch {
      moves.prefetch(arrival.value)
      by_region[layout.region_of(arrival.value)].push(arrival)
    }

    // Starting at different regions keeps the workers from queueing up behind each other.
    first_region = layout.region_of(batch[0].value)
    for step in 0..by_region.size {
      region = (first_region + step) % by_region.size
      if by_region[region].is_empty() { continue }
      worker.mark_redone(Regions.expand(region, by_region[region], moves, edit found))
      by_region[region].clear()
    }

    while found.crossing.pop() is some(arrival) {
      if Regions.offer(layout.region_of(arrival.value), arrival) { found.improved.push(arrival) }
    }

    Journal.record(:inserted, found.improved)
    for arrival in found.improved { worker.push(arrival.priority, arrival.value) }
    found.improved.clear()
  }
}
