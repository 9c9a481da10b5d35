const limits = Limits { uphill: 8, downhill: 10, curb_mm: 30 }

fn effort_of_ten_meters(rise: Rise, surface: Surface, obstacle: Obstacle) -> u32? {
  effort(Street { meters: 10, surface, obstacle }, rise, limits)
}

test effort_of_ten_meters {
  0, :paved, :clear     => 120
  0, :rough, :clear     => 240
  0, :cobbled, :clear   => 450
  800, :paved, :clear   => 920
  801, :paved, :clear   => none
  -1000, :paved, :clear => 320
  -1001, :paved, :clear => none
  0, :paved, :curb(30)  => 180
  0, :paved, :curb(31)  => none
  0, :paved, :stairs    => none
}

test "even the widest limits allow no stairs" {
  widest = Limits { uphill: 100, downhill: 100, curb_mm: 255 }
  expect effort(Street { meters: 1, obstacle: :stairs }, 0, widest) is none
}
