// Keeps a search with a destination from running far ahead of its slowest worker.
//
// If the worker that has the way to the destination is held up, by a slow test or a busy machine,
// the others could search the whole network meanwhile. So items beyond a *horizon* are held back,
// and it only widens once all the work within it is done. No worker waits here: those with nothing
// to do rest in the queue, which knows of cancels and losses.

part of routing

port Pacing {
  // This can't change while a worker has a batch that it hasn't reported.
  horizon() -> i128

  // Says that a batch of `popped` items is done, apart from the `held` ones, and that it found
  // `found` more. Returns any items that are now to be queued again. A worker has to call this
  // before it pushes what it found, or another might report those first.
  report(popped: Size, found: Size, held: [Held]) -> List<Item<Visit>>
}

// A way's cost and length as one number. This only affects the speed.
fn distance_of(way: Way) -> i128 { i128(way.cost) * (1 << 32) + way.length }

type Held { distance: i128, item: Item<Visit> }

fn Held.is_nearer(self, other: Held) -> Bool { @distance < other.distance }

pub locked type Pacer {
  // How many items are in the queue, or in a batch that hasn't been reported.
  open: Size,
  held: Heap<Held> = Heap(),
  horizon: i128 = -1,

  // How far the next horizon will be beyond the nearest held item. It doubles, so there are few
  // rounds, and yet it's never more than the distance that the search has covered.
  step: i128 = 0,
}
  claim @step >= 0

  // The queue can't run out while an item is held.
  claim @held.size == 0 or @open > 0

Pacer is Pacing {
  fn horizon(self) -> i128 { @horizon }

  fn report(edit self, popped: Size, found: Size, held: [Held]) -> List<Item<Visit>> {
    claim @open == old @open - popped + found + result.size
    claim every one in (old @held).items() + held { @held.items().has(one) or result.has(one.item) }

    for one in held { @held.push(one, Held.is_nearer) }

    @open += found - popped
    if @open > 0 { return [] }

    nearest = @held.peek() else return []
    @horizon = nearest.distance + @step
    @step = 2 * @step + 1

    spec waiting = @held.items()
    var released = List<Item<Visit>>()
    while @held.peek() is some(next) and next.distance <= @horizon {
      invariant released.size > 0 or @held.items() == waiting

      released.push(next.item)
      @held.pop(Held.is_nearer)
    }

    @open += released.size
    released
  }
}
