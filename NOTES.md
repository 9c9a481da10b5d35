# Notes

## Open questions
- The spec doesn't say how effort is measured. The demo's formula is invented, like its streets,
  and shouldn't be used to plan a real journey.
- "Steps beyond the user's limits" is read cautiously. The limit is the height of one curb, and a
  flight of stairs is never used, whatever that limit is.
- Should the map count a place that the user can reach, but can't get back from? It does, since the
  spec only speaks of reaching. With the default limits and city, that's 23,190 of the 879,995 places
  shown, each beyond a descent that's too steep to climb. A second search could mark them.
- What should the other workers do if one panics or is stopped in `tasks.isolated`, and the program
  catches that? Its items are lost, so the queue never finishes, and they wait until they're canceled
  or the runtime finds the deadlock. Their `pop` could fail instead, with a new kind of failure.
- Does the demo have to queue single junctions? It does so, since that's what its counts and rank
  errors describe. But then the exact search on one thread is faster than the parallel one on four.
  Queueing whole districts would probably be several times faster, and would hardly use the queue.
- Will anyone run some of a queue's workers in `tasks.isolated` and others not? The isolated ones then
  copy a whole heap for each batch, so the time grows with the square of the queue's size, unless
  `heaps` is at most the number of workers. Never lending heaps would end that, but would make
  examples/steady.stet about a third slower.

## Rules that must always hold
1. Every item that I insert is removed exactly once.
2. The queue never says that it's finished while a heap, a buffer or a worker still holds work.
3. Once the work has run out, every worker is told so, and none is left waiting.
4. The effort shown for each place is the same as an exact search on one thread would find.
5. No route takes me over a step, or up or down a slope, that's beyond my limits.
6. A route runs from my start to its goal with no gap, and its streets add up to the effort shown.

## Other rules
- Items of equal priority come out in any order, and there's no bound on how far out of order one
  removal can be.
- A worker holds work from one `pop` to its next, and one that hasn't joined yet counts as busy.
- A removal takes at most half of a heap, rounded up. If both sampled heaps are empty, it tries all
  the others. A heap that another worker has borrowed only offers what was inserted since then.
- Heaps are only lent once a worker in the unit of work that made the queue has used them, as the
  first of `cores.each` is. If that one does something else, a busy queue is about a third slower.
- A worker notices a cancel when it goes to the heaps, so it may first pop what's in its buffer.
  Before that `pop` fails, it shares what the worker has pushed.
- Buffers start at `max_buffer`. They halve when too much was redone, and double when at most half
  of the tolerated share was.
- A slope or a curb that's exactly at the user's limit is allowed. A curb bars both directions.
- The map is of the way out. A place that's reached by a steep descent may have no way back.
- Effort is 12, 24 or 45 J a meter on paved, rough or cobbled streets, plus 1 J for each millimeter
  climbed, 1 J for each 5 mm descended, and 2 J for each millimeter of a curb.
- In the demo, redone work is a junction that's expanded again after an easier route turns up.
- The rank error comes from a separate, recorded search. A batch counts as removed, in order, when
  its worker takes it. The record is replayed on another core while the exact search is timed.
