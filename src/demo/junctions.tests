test "a junction unpacks as it was" (junction: Junction) {
  expect junction.packed().unpacked() == junction
}

test "a code's effort is its street's" (street: Street, limits: Limits, small_rise: i16) {
  steepest = 10 * Int(street.meters) * each(limits.uphill, -limits.downhill)
  rise = each(Int(small_rise), steepest - 1, steepest, steepest + 1)
  expect StreetCode.of(street).effort(i32(rise), limits)
    == (streets.effort(street, rise, limits) else 0)
  expect no_street.effort(i32(rise), limits) == 0
}
