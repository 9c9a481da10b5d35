test "a seed decides the city" {
  expect city(20, 1) == city(20, 1)
  expect city(20, 1) != city(20, 2)
}

test "the quay is a junction on dry land" (seed: Int) {
  side = each(1, 2, 17, 32, 33)
  expect not city(side, seed).junctions[quay(side, seed)].is_water
}

test "a city has every kind of obstacle and surface, and only bridges cross its river" {
  invented = city(100, 1)
  lanes = invented.junctions.filter_map(junction => junction.east)
  expect lanes.any(lane => lane.obstacle is :stairs)
    and lanes.any(lane => lane.obstacle is :curb(_))
  expect Surface.all.all(surface => lanes.any(lane => lane.surface == surface))
  expect invented.junctions.any(junction => junction.is_water)
  for at, junction in invented.junctions {
    if junction.is_water {
      expect junction.east is none and (junction.south is not none) == (at % 100 == 0)
    }
  }
}
