test "it finishes when the last worker rests" {
  var roster = Roster.new(2)
  roster.rest(0, 0)
  expect not roster.is_over
  roster.rest(1, 0)
  expect roster.is_over

  roster.start_round()
  roster.leave(0)
  expect roster.is_over and roster.round == 0
}

test "a worker that was woken has to search again" {
  var roster = Roster.new(2)
  roster.rest(0, 0)
  roster.start_round()
  roster.rest(1, 1)
  expect not roster.is_over
  roster.rest(0, 1)
  expect roster.is_over
}

test "a search doesn't count if another worker left during it" {
  var roster = Roster.new(2)
  roster.leave(1)
  roster.rest(0, 0)
  expect not roster.is_over
  roster.rest(0, 1)
  expect roster.is_over
}

test "it isn't finished if every worker left early" {
  var roster = Roster.new(2)
  roster.rest(0, 0)
  roster.leave(1)
  roster.leave(0)
  expect not roster.is_over
}
