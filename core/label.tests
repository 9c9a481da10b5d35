type Small = Int where 0 <= it <= 2

fn way(cost: Int, length: Int, link: Int) -> Way { Way { cost: u64(cost), length, link } }

test "a label keeps the cheapest way, then the shortest, then the lowest link" (
  offers: List<(Small, Small, Small)>,
) {
  var label = Label.new()
  for (cost, length, link) in offers { _ = label.offer(way(cost, length, link)) }
  expect label.way
    == if offers.min() is some((cost, length, link)) {
      way(cost, length, link)
    } else {
      Label.new().way
    }
}

test "a place is expanded for its latest way, and only once" {
  var label = Label.new()
  dear = label.offer(way(9, 1, 0)) else panic("it's due")
  cheap = label.offer(way(5, 3, 1)) else panic("it's due")
  expect cheap < dear and not label.is_due_at(dear)

  short = label.offer(way(5, 2, 7)) else panic("it's due")
  expect short < cheap and not label.is_due_at(cheap)
  expect label.is_due_at(short) and label.expand(0) and not label.is_due_at(short)

  // A lower link changes nothing for the places beyond, but a shorter way does.
  expect label.offer(way(5, 2, 6)) is none and label.way.link == 6
  expect label.offer(way(5, 1, 8)) is not none
}

test "only a place's first expansion in each round is new" {
  var label = Label.new()
  expect label.expand(0) and not label.expand(0)
  expect label.expand(7) and not label.expand(7)
}

test "a cost that's too large is kept, but never followed" {
  largest = Way.at_start(Int.max_value())
  var label = Label.new()
  expect not label.way.is_too_large()
  expect label.offer(largest.followed_by(0, each(1, Int.max_value()))) is none
  expect label.way.is_too_large()
  expect label.offer(largest.followed_by(1, 0)) is not none
  expect not label.way.is_too_large()
}

fn priority_of(way: Way) -> Int {
  var label = Label.new()
  label.offer(way) else panic("it's due")
}

test "a cheaper way is more urgent, however long it is" {
  cost = each(0, small_costs - 2, small_costs - 1, small_costs, Int.max_value() - 1)
  expect priority_of(way(cost, 16_000_000, 0)) < priority_of(way(cost + 1, 0, 0))
}

test "at a large cost, a way that's only shorter waits for every cost" {
  var label = Label.new()
  expect label.offer(way(small_costs, 9, 0)) is not none and label.expand(0)
  shorter = label.offer(way(small_costs, 8, 0)) else panic("it's due")
  shortest = label.offer(way(small_costs, 1, 0)) else panic("it's due")
  expect priority_of(way(Int.max_value(), 9, 0)) < shortest < shorter
}
