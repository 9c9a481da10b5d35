import ./city { Direction }

test "each junction has a slot of its own, and the steps lead to its neighbors'" {
  side = each(1, 2, 31, 32, 33, 70)
  slots = Grid.new(side)
  for junction in 0..side * side {
    slot = slots.slot_of(junction)
    expect slot < slots.slot_count() and slots.junction_at(slot) == junction
    (x, y) = (junction % side, junction / side)
    for way, is_inside in [x + 1 < side, y + 1 < side, x > 0, y > 0] {
      if not is_inside { continue }
      neighbor = junction + city.offset(Direction.all[way], side)
      expect slot + slots.steps_from(slot)[way] == slots.slot_of(neighbor)
    }
  }
}

test "the largest city's slots fit" {
  slots = Grid.new(32_768)
  expect slots.slot_of(slots.junction_count() - 1) == (1 << 30) - 1
}
