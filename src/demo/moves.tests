import ./city { Direction }
import ./samples { sample }

// The samples have streets that lead off the grid, which mustn't become moves.
test "each junction's moves are the city's open streets, in and between panels" {
  given = sample(each(1, 2, 31, 32, 33, 65, 70), each(1, 2))
  open = Moves.of(given.city, given.limits)
  var all = List<u16>()
  for slot, ways in open.ways {
    junction = open.grid.junction_at(slot)
    for way in Direction.all {
      expected = if junction is some(from) {
        given.city.effort(from, way, given.limits)
      } else {
        none
      }

      expect ways[Int(way)] == (expected else 0)
      if expected is some(joules) { all.push(u16(joules)) }
    }
  }

  expect open.easiest == (all.min() else u16.max_value()) and open.hardest == (all.max() else 0)
}
