test "every slot has an offset of its own, and no offset is left over" {
  shares = Layout.new(each(1, 2, 63, 64, 65, 1000, 4097), each(1, 3, 4, 256))
  var uses_of = List.filled_by(shares.region_count(), at => List.filled(shares.region_size(at), 0))
  for slot in 0..shares.slot_count { uses_of[shares.region_of(slot)][shares.offset_of(slot)] += 1 }
  expect uses_of.flatten().all(count => count == 1)
}
