import ./invent
import ./samples { Sample, SmallSide, efforts_of, sample }
import ./streets { Limits }

with Journal = journal.Unrecorded {}

type Few = Int where 1 <= it <= 4

test "in any order of the threads, the efforts are the model's" (
  side: SmallSide,
  seed: u16,
  workers: Few,
  heaps: Few,
  max_buffer: Few,
) {
  given = sample(side, seed)
  moves = Moves.of(given.city, given.limits)
  options = multiqueue.Options { heaps, max_buffer, seed }
  found = simulate(only: [], () => search(moves, given.start, workers, options))
  expect efforts_of(found.map, given.city) == given.efforts()
  expect found.counts.removed == found.counts.inserted
}

test "it agrees with a plain search on an invented city of several panels" {
  limits = Limits { uphill: 6, downhill: 8, curb_mm: 30 }
  given = Sample { city: invent.city(70, 1), limits, start: invent.quay(70, 1) }
  found = search(Moves.of(given.city, limits), given.start, each(1, 4), multiqueue.Options {})
  expect efforts_of(found.map, given.city) == given.plain_search()
}

test "work is redone only when the order is loose" {
  var redone_when_loose = 0
  for seed in 0..20 {
    given = sample(7, u16(seed))
    moves = Moves.of(given.city, given.limits)
    in_order = search(moves, given.start, 1, multiqueue.Options { heaps: 1, max_buffer: 1 })
    expect in_order.counts.redone == 0

    loose = search(moves, given.start, 1, multiqueue.Options { heaps: 16 })
    expect efforts_of(loose.map, given.city) == given.efforts()
    redone_when_loose += loose.counts.redone
  }

  expect redone_when_loose > 0
}

test "the journal has each item's insertion, and later its removal" (side: SmallSide, seed: u16) {
  given = sample(side, seed)
  moves = Moves.of(given.city, given.limits)
  var recording = journal.Recording.new(), waiting = List<Int>()
  found = with Journal = edit recording {
    simulate(only: [], () => search(moves, given.start, 3, multiqueue.Options { max_buffer: 2 }))
  }

  var events = 0
  journal.replay(journal.into_logs(recording), (change, base, offsets) => {
    events += offsets.size
    for offset in offsets {
      match change {
        :inserted => waiting.push(base + offset)
        :removed => _ = waiting.remove(waiting.find(base + offset) else panic("it isn't waiting"))
      }
    }
  })

  expect waiting.is_empty() and events == 2 * found.counts.inserted
}
