# Notes

## Open questions
- The spec doesn't say how effort is measured. The demo's formula is invented, like its streets,
  and shouldn't be used to plan a real journey.
- "Steps beyond the user's limits" is read cautiously. The limit is the height of one curb, and a
  flight of stairs is never used, whatever that limit is.

## Rules that must always hold
1. Every item that I insert is removed exactly once.
2. The queue never says that it's finished while a heap, a buffer or a worker still holds work.
3. Once the work has run out, every worker is told so, and none is left waiting.
4. The effort shown for each place is the same as an exact search on one thread would find.
5. No route takes me over a step, or up or down a slope, that's beyond my limits.
