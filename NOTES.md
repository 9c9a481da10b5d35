# Notes

## Rules that must always hold
1. Every item that I insert is removed exactly once, unless a lost worker held it. No item is handed
   out twice.
2. The queue never says that it's finished while a heap, a buffer or a worker still holds work, or
   if a lost worker took some with it.
3. Once the work has run out, every worker is told so, and none is left waiting, even if another was
   lost.
4. Each cost, and each effort in the demo, is the least of any route that I allow, as an exact
   search on one thread would find. A place is out of reach only if it has none within my budget.
5. A route runs from its start to its goal with no gap, and adds up to the cost or effort shown. It
   uses no link that I barred, and in the demo no step or slope that's beyond my limits.
6. The same question always gets the same costs and routes, whatever the workers, options and
   timing.
7. A search that a cancel or a lost worker leaves unfinished gives no costs.
8. A search's time and memory grow roughly in step with the network, however often its routes
   improve. A short trip doesn't follow the links of the whole network, whatever its costs and
   however slow my test or a worker is. README.md gives the bounds.

## Other rules

### The queue
- Items of equal priority come out in any order, and there's no bound on how far out of order one
  removal can be.
- A removal takes at most half of a heap, rounded up. If both sampled heaps are empty, it tries all
  the others.
- A worker that takes a large batch borrows the whole heap, which meanwhile only offers what was
  inserted since. Heaps are only lent once a worker in the unit of work that made the queue has used
  them, as the first of `cores.each` is. If that one does something else, a busy queue is about a
  third slower.
- Buffers start at `max_buffer`. They halve when too much was redone, and double when at most half
  of the tolerated share was.
- A worker holds work from one `pop` to its next, and one that hasn't joined yet counts as busy.
- Resting workers go back to work one at a time, and each that finds an item calls for the next. A
  call is offered to about 32 of them, so it waits if all of those are on cores that are busy.
- A worker notices a cancel when it goes to the heaps, so it may first pop what's in its buffer.
  Before that `pop` fails, it shares what the worker has pushed.
- A worker that's stopped while it waits for work counts as lost, unless the queue finishes before
  that's noticed.
- Once a worker has been told of a loss, its `pop` fails with `WorkerLost` even if it's canceled.
  Its pushes don't panic, as they would after the finish. No worker pops those items, and `drain`
  returns them.

### A search
- A network may have no places. Its number of places is checked before its links. A search's starts
  are checked first, even those above the budget, then its budget, and then its destination. A link
  or a start that both names no place and has a negative cost is refused for its place.
- If only some of a search's workers are canceled, the others finish it, and its answer stands. If
  one is lost before the finish, the search fails as unfinished. That's so even if that worker held
  no work, or a route to my destination had been found.
- A search that's unfinished fails as that, even if it has already met a cost that's too large.
- If my destination is reached, a place that's above my budget is "not searched", and not out of
  reach.
- My test is only asked about links that lead on from a place that a route has been found to, and
  that keep within my budget. With a destination, that place may still end up as not searched.

### The demo
- A slope or a curb that's exactly at the user's limit is allowed. A curb bars both directions. The
  limit is for one curb, and stairs are always barred.
- Effort is 12, 24 or 45 J a meter on paved, rough or cobbled streets, plus 1 J for each millimeter
  climbed, 1 J for each 5 mm descended, and 2 J for each millimeter of a curb. That's invented, like
  the streets, and shouldn't be used to plan a real journey.
- An item is a single junction, and redone work is one that's expanded again after an easier route
  turns up.
- The rank error comes from a separate, recorded search. A batch counts as removed, in order, when
  its worker takes it. The record is replayed on another core while the exact search is timed.
