import ./samples { SmallSide, map_of, sample }

test "each route is unbroken, within the limits and as easy as any" (side: SmallSide, seed: u16) {
  given = sample(side, seed)
  links = given.links()
  map = map_of(given.start, given.efforts())
  for goal, least in given.efforts() {
    route = map.route_to(goal, given.city, given.limits)
    expect (route is none) == (least == unreachable)
    var at: Int = given.start, total = 0
    for leg in route else continue {
      expect leg.from == at
      link = links.first_where(open => open.from == at and open.direction == leg.direction)
        else panic("this street is beyond the user's limits")
      at = link.to
      total += link.effort
    }

    expect at == goal and total == least
  }
}

test "the hardest junction is one that can be reached, and the first of any that tie" {
  hard = each(9, 1 << 40)
  map = map_of(1, [unreachable, 0, hard, 4, unreachable, 1, hard, 2, 3], each(1, 4))
  expect map.summary() == Summary { reachable_count: 7, hardest: 2, greatest_effort: hard }
}

test "maps agree only if every effort does, however they're divided" {
  base = each(5, 1 << 40)
  all = List.filled_by(25, junction => base * junction)
  var changed = copy all
  changed[each(1, 12, 24)] = each(1, base + 1, unreachable)
  map = map_of(0, all)
  expect map.agrees_with(map_of(0, all, 4)) and not map.agrees_with(map_of(1, all))
  expect not map.agrees_with(map_of(0, changed, 4)) and not map_of(0, changed).agrees_with(map)
}
