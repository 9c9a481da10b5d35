# Reviews

## 2027-01-09, of bca3ce8
I found two bugs, both in how much work a search does. I saw no wrong cost or route, and no lost or
repeated item. Everything was run on four cores, with the default options unless others are given.

### Bugs
**1. A network of 90,000 links takes 53 s and 8.9 GB, if a hub is offered ever cheaper routes.**

Think of a road to a station, where the fare from each stop falls as you get nearer. For a size N:
- Places 0 to N-1 are the road, with links i→i+1 (cost 1).
- Place N is the hub. Each place i of the road has a link i→N (cost 2 × (N - i)).
- The hub has a link (cost 1) to each of the places N+1 to 2N.

Search outward from 0, with every link allowed, and no budget or destination. That should take
milliseconds, as a plain Dijkstra's search does. README's figures give it a few megabytes. The costs
come out right, but the time and memory grow with the square of N:

| N | Links | Plain search | One worker | Four workers |
|-:|-:|-:|-:|-:|
| 3,000 | 8,999 | 1 ms | 0.2 s, 115 MB | 0.6 s, 130 MB |
| 10,000 | 29,999 | 3 ms | 2.3 s, 950 MB | 5.8 s, 1.2 GB |
| 30,000 | 89,999 | 9 ms | not run | 53 s, 8.9 GB |

At N = 3,000, four workers called the test 4.3 million times. At N = 10,000 they took 16 s with
`max_buffer: 1`, 0.1 s with `heaps: 1` as well, and 1.2 s and 250 MB with destination N-1.

**2. A trip of ten streets follows every link of the network, if its test is slow on those streets.**
- The trip is places 0 to 10, with links i→i+1 (cost 1,000).
- Place 0 also has 200 dead ends, which cost 1, 2, … 200.
- It has one more link (cost 10,001), to the corner of a 500 by 500 grid. The grid's neighbors are
  linked both ways (cost 1). So all of the grid is farther than the destination.

Search outward from 0 with destination 10 and four workers. The test allows everything, and sleeps
for 100 ms on each of the trip's ten links. Only 211 places are searched, so a few hundred calls of
the test should do. NOTES.md's rule 11 and the ticket say that a short trip doesn't follow the links
of the whole network, and README says that it follows few "even if … a worker is held up".

It reached the 211, but in each of three runs the test was called over 1,000,000 times, on a
network of 998,211 links. It was called 16,124 times with a sleep of 1 ms, and 211 times with no
sleep or with one worker. This keeps to README's other bound, of twice the destination's cost, so
that bound doesn't ensure rule 11.

### Known gaps, for the owner to decide
- **The demo's map shows places with no way back.** With the default options, that's 23,190 of the
  879,995 junctions that it calls reachable. README warns of this, but the demo's output doesn't.
- **A thread that dies before `join` leaves the others waiting.** Three workers waited until my 5 s
  limit canceled them, and weren't told of a loss.
- **A destination can cost more than README's "a third longer"**, which was measured with one start.
  On a grid of a million places that were all starts, a trip that searched 82% of them took four
  workers 556 ms, against 119 ms with no destination. On a star of 2 million places, it was 896 ms
  against 91 ms.

### What else I tried
- 30,000 random searches on real threads, against my own Dijkstra's search, comparing each cost,
  start, route and unsearched place. They had ties, free links, loops, costs around 2^38 and up to
  the largest Int, up to four starts, both directions, budgets, destinations and extreme options.
- Chains, stars, dense networks and grids of up to 6 million links, some with huge, tied costs.
- Links with Text values, isolated workers, and four searches of one network at once.
- 400 trips with workers canceled partway, and 200 with a link that makes the test panic. Each gave
  the right route or `Unfinished`.
- The queue with 2 million Text items, in nine patterns of priority (equal, rising, falling, the two
  extremes and others), with buffers from 1 to the largest Int. The counts and sums all balanced.
- The demo on 300 small cities, at the edges of its options, and saving through a link, to a folder
  and to a missing one. I didn't try a network or a city that's too large for the machine.

## 2027-01-09, of 979bbf3
A second look, where the review above didn't go. The code is the same, so its two bugs still stand,
and I didn't run them again. I found two more, and both are again in how much work is done. I saw no
wrong cost, no lost or repeated item, and no hang. Everything was run on four cores.

### Bugs
**1. Isolated workers with a large `max_buffer` take minutes, if a burst of work has a thin tail.**

The network is a depot with N roads, the last of which goes on for a long way:
- Place 0 has a link to each place i from 1 to N (cost i).
- From place N, a chain of N/5 links (cost 1) leads on to new places.

Search outward from 0 with `Options { max_buffer: 1_000_000 }` and four workers, each started as
README advises, by `tasks.isolated(() => routing.join<Int>())`. That should take a second or two, as
it does with either the isolation or the large buffer alone. README puts no upper limit on
`max_buffer`, only warns of a *mix* of isolated and plain workers, and says that isolated ones "copy
no more than their buffers". On the chain there's only one item to hold. The costs come out right,
but the time grows at least with the square of N:

| N | Links | Isolated, default buffer | Large buffer, not isolated | Both |
|-:|-:|-:|-:|-:|
| 250,000 | 300,000 | 0.2 s | 0.1 s | 1.6 s |
| 500,000 | 600,000 | 0.3 s | 0.1 s | 8.9 s |
| 1,000,000 | 1,200,000 | 0.9 s | 0.3 s | 45 s |
| 2,000,000 | 2,400,000 | 1.6 s | 0.6 s | 269 s |

At N = 1,000,000, a `max_buffer` of 100,000 took 27 s, 10,000 took 3 s, and 1,000 took 1 s.

The queue does the same with no search. Start it with a million jobs whose priorities are 0, 1, 2, …,
and let the last lead to a chain of 200,000 single jobs. With `max_buffer: 100_000`, one isolated
worker took 48 s, and one plain worker took 36 ms.

**2. With an opening cost of 2^38 or more, a short trip over free links can follow half the network.**

A departure time in Unix milliseconds is that large. This needs no slow test and no second worker,
unlike bug 2 above. The links, in order, are:
- 0→1 (cost 41).
- A tree of free links, (p - 2) / 10 + 1 → p (cost 0), for each p from 2 to 1,111,111.
- 40 dead ends from place 0, which cost 1, 2, … 40.

Search outward from 0 with destination 5,000, which is five links away, one worker, and a test that
allows everything and counts its calls. 11,152 places are searched, 1% of them all, so about that
many calls should do. The opening cost adds the same to every route, and shouldn't change that.
README says that a short trip follows few links "even if they cost nothing" (NOTES.md's rule 11).
These are the calls for `seed` 0 to 99, on a network of 1,111,151 links:

| Opening cost | Median | Most | Runs over a tenth of the links |
|-|-:|-:|-:|
| 0, or 274,877,900,000 (just under 2^38) | 11,461 | 16,381 | 0 |
| 2^38, or 1,800,000,000,000 | 111,741 | 570,841 (`seed: 16`) | 50 |

With four workers and the default options, opening at 1,800,000,000,000, 206 of the trips to places
1,112 to 2,111 followed over a tenth of the links, and one made 844,571 calls. Opening at 0, none
went over a tenth. The costs were right. With so cheap a test the waste is only some 30 ms, so this
matters where the test is costly, or panics on a far link.

### Known gaps, for the owner to decide
- **Many idle workers make each job slow.** README warns of having fewer items than threads, but
  gives "about 1 µs" a job. A chain of 1,000 jobs that each sleep 1 ms took 1.1 s with 4 workers
  under `tasks.each_index`, 2.4 s with 256, and 36 s with 1,000.
- **A waiting item can take nearly three times README's 16 bytes.** One worker that pushed two and
  popped one, 5 million times with falling priorities, used 225 MB. With tied or random priorities
  it used under 90 MB.
- **A city that's too large takes all of the machine's memory before it ends.** `--size 32768` is in
  the range that `--help` gives. On 24 GB it printed two lines and was killed by the system, even
  with `STET_MEMORY` set to 1 GB. README warns of this, and `--help` doesn't.

### What else I tried
- From an importing project: queues and networks of ten types of value (an empty record, NaN, none,
  a large array, a recursive variant, a Frozen, a Map and others), which also passed `stet release`.
  Also a search in a queue's job, a search in a search's test, and a queue in a queue's job.
- A whole queue inside `tasks.isolated`, `cores.map` or `cores.each`, with its workers as tasks on
  one core. Also one made in a unit of work that had ended, and a mix of isolated and plain workers.
- 10,000 queues on real threads, whose workers left, failed or met deadlines at random, followed by
  `drain`. Each job was accounted for once, and the counts balanced. Endless work stopped at a
  deadline or a worker's failure, with every item left for `drain`.
- Ladders, diamonds, bands, trees, dense and random networks of up to 4 million links, opening at 0
  and above 2^38, against a plain Dijkstra's search's costs. Also up to 256 workers on a chain and
  a grid.
- The demo on 2,500 seeds, with mixed sizes, limits and workers. Its picture was the same with
  `STET_CORES` from 1 to 1,000. `--heaps 10000` took 9 s and `--heaps 100000` over 40 s, which I
  don't count, since that's the loose order that was asked for.
