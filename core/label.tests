type Small = Int where 0 <= it <= 2

fn way(cost: Int, length: Int, link: Int) -> Way { Way { cost: u64(cost), length, link } }

test "a label keeps the cheapest way, then the shortest, then the lowest link" (
  offers: List<(Small, Small, Small)>,
) {
  var label = Label.new()
  for (cost, length, link) in offers { _ = label.offer(way(cost, length, link)) }
  expect label.way
    == if offers.min() is some((cost, length, link)) {
      way(cost, length, link)
    } else {
      Label.new().way
    }
}

test "a place is expanded for its latest cost, and only once" {
  var label = Label.new()
  dear = label.offer(way(9, 1, 0)) else panic("it's due")
  cheap = label.offer(way(5, 3, 1)) else panic("it's due")
  expect cheap < dear and not label.expand(dear)

  // It's in the queue at this priority already.
  expect label.offer(way(5, 2, 7)) is none
  expect label.expand(cheap) and not label.expand(cheap)

  // A lower link changes nothing for the places beyond, but a shorter way does.
  expect label.offer(way(5, 2, 6)) is none and label.way.link == 6
  expect label.offer(way(5, 1, 8)) == cheap
}

test "a cost that's too large is kept, but never followed" {
  largest = Way.at_start(Int.max_value())
  var label = Label.new()
  expect not label.way.is_too_large()
  expect label.offer(largest.followed_by(0, each(1, Int.max_value()))) is none
  expect label.way.is_too_large()
  expect label.offer(largest.followed_by(1, 0)) is not none
  expect not label.way.is_too_large()
}
