import ./samples

test "a street runs both ways, and none leaves the grid" {
  street = Street { meters: 10 }
  all = List.filled_by(4, i => Junction { height_mm: 100 * i, east: street, south: street })
  city = samples.city_of(all)
  exits = List.filled_by(4, from => {
    Direction.all.filter_map(way => city.exit(from, way)).map(exit => (exit.to, exit.rise))
  })

  expect exits[0] == [(1, 100), (2, 200)]
  expect exits[1] == [(3, 200), (0, -100)]
  expect exits[2] == [(3, 100), (0, -200)]
  expect exits[3] == [(2, -100), (1, -200)]
}
