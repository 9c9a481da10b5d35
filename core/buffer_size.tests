// Returns the size after each sample, given how many of its 1,000 items were redone.
fn sizes_after(max_items: Int, samples: [Size]) -> List<Int> {
  var size = BufferSize.new(max_items, 10), sizes = List<Int>()
  for redone in samples {
    size.count_removed(1000)
    size.count_redone(redone)
    size.adjust()
    sizes.push(size.items)
  }

  sizes
}

test sizes_after {
  8, [101, 101, 101, 1000]     => [4, 2, 1, 1]
  8, [101, 100, 51, 50, 0]     => [4, 4, 4, 8, 8]
  5, [500, 500, 500, 0, 0, 0]  => [3, 2, 1, 2, 4, 5]
  Int.max_value(), [0, 500, 0] => [Int.max_value(), 0x4000_0000_0000_0000, Int.max_value()]
}
