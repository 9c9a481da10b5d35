import ./samples { SmallSide, sample }

test "each route is unbroken, within the limits and as easy as any" (side: SmallSide, seed: u16) {
  given = sample(side, seed)
  links = given.links()
  map = EffortMap { start: given.start, efforts: given.efforts() }
  for goal, least in map.efforts {
    route = map.route_to(goal, given.city, given.limits)
    expect (route is none) == (least == unreachable)
    var at: Int = given.start, total = 0
    for leg in route else continue {
      expect leg.from == at
      link = links.first_where(open => open.from == at and open.direction == leg.direction)
        else panic("this street is beyond the user's limits")
      at = link.to
      total += link.effort
    }

    expect at == goal and total == least
  }
}

test "the hardest junction is one that can be reached" {
  map = EffortMap { start: 1, efforts: [unreachable, 0, 9, 4, 9] }
  expect map.hardest() == 2 and map.reachable_count() == 4
}
