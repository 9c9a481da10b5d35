test "every junction has an entry of its own" {
  layout = Layout.new(each(1, 2, 63, 64, 65, 1000, 4097), each(1, 3, 4, 256))
  var table = new(layout)
  with Regions = edit table {
    for junction in 1..layout.junction_count {
      expect Regions.offer(layout.region_of(junction), Item { priority: junction, value: junction })
    }
  }

  expect efforts(table, layout)
    == List.filled_by(layout.junction_count, i => if i == 0 { unreachable } else { i })
}
