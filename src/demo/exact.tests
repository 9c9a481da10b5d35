import ./invent
import ./samples { Sample, SmallSide, efforts_of, sample }
import ./streets { Limits }

test "the exact search agrees with a slow model" (side: SmallSide, seed: u16) {
  given = sample(side, seed)
  map = search(Moves.of(given.city, given.limits), given.start)
  expect efforts_of(map, given.city) == given.efforts()
}

test "it agrees with a plain search on invented cities of several panels" {
  (side, seed) = each((33, 1), (64, 2), (99, 3))
  limits = each(
    Limits { uphill: 6, downhill: 8, curb_mm: 30 },
    Limits { uphill: 100, downhill: 100, curb_mm: 255 },
  )

  given = Sample { city: invent.city(side, seed), limits, start: invent.quay(side, seed) }
  map = search(Moves.of(given.city, limits), given.start)
  expect efforts_of(map, given.city) == given.plain_search()
}
