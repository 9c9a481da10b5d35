import ./samples { SmallSide, sample }

test "the exact search agrees with a slow model" (side: SmallSide, seed: u16) {
  given = sample(side, seed)
  expect search(Moves.of(given.city, given.limits), given.start).efforts == given.efforts()
}
