test "it finishes when the last worker rests" {
  var roster = Roster.new(2)
  roster.rest(0)
  expect not roster.is_over
  roster.rest(1)
  expect roster.is_over

  roster.request_scan()
  roster.resume(1)
  roster.leave(0)
  expect roster.is_over and not roster.has_request
}

test "a worker that was woken has to scan again, and the others go on resting" {
  var roster = Roster.new(3)
  roster.rest(0)
  roster.rest(2)
  roster.request_scan()
  roster.resume(0)
  roster.rest(1)
  expect not roster.is_over
  roster.rest(0)
  expect roster.is_over
}

test "a scan doesn't count if another worker left during it" {
  var roster = Roster.new(2)
  roster.leave(1)
  roster.rest(0)
  expect not roster.is_over
  roster.resume(0)
  roster.rest(0)
  expect roster.is_over
}

test "it isn't finished if every worker left early" {
  var roster = Roster.new(2)
  roster.rest(0)
  roster.leave(1)
  roster.resume(0)
  roster.leave(0)
  expect not roster.is_over
}
