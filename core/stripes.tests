test "each place has an offset of its own" {
  place_count = each(0, 1, 2, 127, 128, 1000, 4096, 5001)
  stripes = Stripes.new(place_count, each(1, 2, 3, 8, 512))
  var taken = Set<(Int, Int)>()
  for place in 0..place_count {
    (region, offset) = (stripes.region_of(place), stripes.offset_of(place))
    expect 0 <= region < stripes.region_count() and 0 <= offset < stripes.region_size
    taken.add((region, offset))
  }

  expect taken.size == place_count
}

test "a large network has few spare offsets" {
  place_count = each(4_000_000, 1 << 22, 5_000_000_000)
  stripes = Stripes.new(place_count, each(2, 8, 512))
  expect stripes.region_count() * stripes.region_size <= place_count + place_count / 64
}
