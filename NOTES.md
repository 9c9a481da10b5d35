# Notes

## Rules that must always hold
1. Every item that I insert is removed exactly once, unless a lost worker held it. No item is handed
   out twice.
2. The queue never says that it's finished while a heap, a buffer or a worker still holds work, or
   if a lost worker took some with it.
3. Once the work has run out, every worker is told so, and none is left waiting, even if
   another was lost.
4. The effort shown for each place is the same as an exact search on one thread would find.
5. No route takes me over a step, or up or down a slope, that's beyond my limits.
6. A route runs from my start to its goal with no gap, and its streets add up to the effort shown.

In a search of my own network:

7. Each cost is the least of any route that I allow, and a place is out of reach only if it has none
   within my budget.
8. A route is unbroken, uses no link that I barred, and adds up to its cost.
9. The same question always gets the same costs and routes, whatever the workers, options and
   timing.
10. A search that a cancel or a lost worker leaves unfinished gives no costs.
11. A short trip doesn't follow the links of the whole network, whatever its costs and however slow
    my test or a worker is. README.md gives the bound.
12. A search's time and memory grow roughly in step with the network, however often its routes
    improve.

## Other rules
- Items of equal priority come out in any order, and there's no bound on how far out of order one
  removal can be.
- A worker holds work from one `pop` to its next, and one that hasn't joined yet counts as busy.
- Resting workers go back to work one at a time, and each that finds an item calls for the next. A
  call is offered to about 32 of them, so it waits if all of those are on cores that are busy.
- A removal takes at most half of a heap, rounded up. If both sampled heaps are empty, it tries all
  the others. A heap that another worker has borrowed only offers what was inserted since then.
- Heaps are only lent once a worker in the unit of work that made the queue has used them, as the
  first of `cores.each` is. If that one does something else, a busy queue is about a third slower.
- A worker notices a cancel when it goes to the heaps, so it may first pop what's in its buffer.
  Before that `pop` fails, it shares what the worker has pushed.
- A worker that's stopped after the finish changes nothing. One that's stopped while it waits for work
  counts as lost, unless the queue finishes before that's noticed.
- A push after `WorkerLost` doesn't panic, as one after the finish does. No worker pops that item,
  and `drain` returns it.
- Once a worker has been told of a loss, its `pop` fails with `WorkerLost` even if it's canceled.
- Buffers start at `max_buffer`. They halve when too much was redone, and double when at most half
  of the tolerated share was.
- A slope or a curb that's exactly at the user's limit is allowed. A curb bars both directions.
  The limit is for one curb, and stairs are always barred.
- Effort is 12, 24 or 45 J a meter on paved, rough or cobbled streets, plus 1 J for each millimeter
  climbed, 1 J for each 5 mm descended, and 2 J for each millimeter of a curb. That's invented, like
  the streets, and shouldn't be used to plan a real journey.
- The demo queues single junctions, since it's there to show the queue. Redone work is a junction
  that's expanded again after an easier route turns up.
- The rank error comes from a separate, recorded search. A batch counts as removed, in order, when
  its worker takes it. The record is replayed on another core while the exact search is timed.
- A network's number of places is checked before its links. A search's starts are checked first,
  then its budget, and then its destination. A link or a start that both names no place and has a
  negative cost is refused for its place.
- A network may have no places. A bad start is refused even if it's above the budget.
- If only some of a search's workers are canceled, the others finish it, and its answer stands. If
  one is lost before the finish, there's no answer, even if that one held no work.
- A search that's unfinished fails as that, even if it has already met a cost that's too large.
- If my destination is reached, a place that's above my budget is "not searched", and not out of reach.
- A worker that's lost after a route to my destination has been found, but before the finish, still
  leaves no answer.
- My test is only asked about links that lead on from a place that a route has been found to, and
  that keep within my budget. With a destination, that place may still end up as not searched.
