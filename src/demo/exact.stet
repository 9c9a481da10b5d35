// Dijkstra's search on one thread, which the parallel search has to agree with.

import ./effort_map { EffortMap, unreachable }
import ./moves { Moves }

type Arrival { effort: Int, junction: Int }

fn is_easier(a: Arrival, b: Arrival) -> Bool { a.effort < b.effort }

pub fn search(moves: Moves, start: Size) -> EffortMap {
  require start < moves.junction_count()

  var efforts = List.filled(moves.junction_count(), unreachable), arrivals = Heap<Arrival>()
  efforts[start] = 0
  arrivals.push(Arrival { effort: 0, junction: start }, is_easier)
  while arrivals.pop(is_easier) is some(arrival) {
    if arrival.effort > efforts[arrival.junction] { continue }
    moves.each_from(arrival.junction, (next, street_effort) => {
      effort = arrival.effort + street_effort
      if effort < efforts[next] {
        efforts[next] = effort
        arrivals.push(Arrival { effort, junction: next }, is_easier)
      }
    })
  }

  EffortMap { start, efforts }
}
