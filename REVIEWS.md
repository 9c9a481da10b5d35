# Reviews

## 2027-01-09, of bca3ce8
I found two bugs, both in how much work a search does. I saw no wrong cost or route, and no lost or
repeated item. Everything was run on four cores, with the default options unless others are given.

### Bugs
**1. A network of 90,000 links takes 53 s and 8.9 GB, if a hub is offered ever cheaper routes.**

Think of a road to a station, where the fare from each stop falls as you get nearer. For a size N:
- Places 0 to N-1 are the road, with links i→i+1 (cost 1).
- Place N is the hub. Each place i of the road has a link i→N (cost 2 × (N - i)).
- The hub has a link (cost 1) to each of the places N+1 to 2N.

Search outward from 0, with every link allowed, and no budget or destination. That should take
milliseconds, as a plain Dijkstra's search does. README's figures give it a few megabytes. The costs
come out right, but the time and memory grow with the square of N:

| N | Links | Plain search | One worker | Four workers |
|-:|-:|-:|-:|-:|
| 3,000 | 8,999 | 1 ms | 0.2 s, 115 MB | 0.6 s, 130 MB |
| 10,000 | 29,999 | 3 ms | 2.3 s, 950 MB | 5.8 s, 1.2 GB |
| 30,000 | 89,999 | 9 ms | not run | 53 s, 8.9 GB |

At N = 3,000, four workers called the test 4.3 million times. At N = 10,000 they took 16 s with
`max_buffer: 1`, 0.1 s with `heaps: 1` as well, and 1.2 s and 250 MB with destination N-1.

**2. A trip of ten streets follows every link of the network, if its test is slow on those streets.**
- The trip is places 0 to 10, with links i→i+1 (cost 1,000).
- Place 0 also has 200 dead ends, which cost 1, 2, … 200.
- It has one more link (cost 10,001), to the corner of a 500 by 500 grid. The grid's neighbors are
  linked both ways (cost 1). So all of the grid is farther than the destination.

Search outward from 0 with destination 10 and four workers. The test allows everything, and sleeps
for 100 ms on each of the trip's ten links. Only 211 places are searched, so a few hundred calls of
the test should do. NOTES.md's rule 11 and the ticket say that a short trip doesn't follow the links
of the whole network, and README says that it follows few "even if … a worker is held up".

It reached the 211, but in each of three runs the test was called over 1,000,000 times, on a
network of 998,211 links. It was called 16,124 times with a sleep of 1 ms, and 211 times with no
sleep or with one worker. This keeps to README's other bound, of twice the destination's cost, so
that bound doesn't ensure rule 11.

### Known gaps, for the owner to decide
- **The demo's map shows places with no way back.** With the default options, that's 23,190 of the
  879,995 junctions that it calls reachable. README warns of this, but the demo's output doesn't.
- **A thread that dies before `join` leaves the others waiting.** Three workers waited until my 5 s
  limit canceled them, and weren't told of a loss.
- **A destination can cost more than README's "a third longer"**, which was measured with one start.
  On a grid of a million places that were all starts, a trip that searched 82% of them took four
  workers 556 ms, against 119 ms with no destination. On a star of 2 million places, it was 896 ms
  against 91 ms.

### What else I tried
- 30,000 random searches on real threads, against my own Dijkstra's search, comparing each cost,
  start, route and unsearched place. They had ties, free links, loops, costs around 2^38 and up to
  the largest Int, up to four starts, both directions, budgets, destinations and extreme options.
- Chains, stars, dense networks and grids of up to 6 million links, some with huge, tied costs.
- Links with Text values, isolated workers, and four searches of one network at once.
- 400 trips with workers canceled partway, and 200 with a link that makes the test panic. Each gave
  the right route or `Unfinished`.
- The queue with 2 million Text items, in nine patterns of priority (equal, rising, falling, the two
  extremes and others), with buffers from 1 to the largest Int. The counts and sums all balanced.
- The demo on 300 small cities, at the edges of its options, and saving through a link, to a folder
  and to a missing one. I didn't try a network or a city that's too large for the machine.
