import ./junctions { Junction }
import ./samples
import ./streets { Limits, Street }

test "only a new best arrival is followed, and a second one counts as redone" {
  street = Street { meters: 10 }
  all = List.filled(4, Junction { height_mm: 0, east: street, south: street })
  open = Moves.of(samples.city_of(all), Limits { uphill: 0, downhill: 0, curb_mm: 0 })
  base = each(0, (1 << 31) - 100, 1 << 40)
  with Regions = new(Layout.new(open.grid.slot_count(), 1)) {
    var found = Found.new()
    expect Regions.expand(0, [unentered_arrival(base + 9, 0)], open, edit found) == 0
    expect found.all().map(arrival => arrival.priority - base) == [129, 129]
    beaten = copy found.all()
    found.clear()

    expect Regions.expand(0, [unentered_arrival(base + 9, 0)], open, edit found) == 0
    expect found.all().is_empty()
    expect Regions.expand(0, [unentered_arrival(base, 0)], open, edit found) == 1
    expect found.all().map(arrival => arrival.priority - base) == [120, 120]
    found.clear()

    expect Regions.expand(0, beaten, open, edit found) == 0 and found.all().is_empty()
  }
}
