test "rows have exactly the noise of each point" (shifts: (u8, u8), bumps: u8) {
  side = each(1, 7, 40)
  scale = F32(bumps % 32) / F32(side)
  (across, down) = (Axis { scale, shift: F32(shifts.0) }, Axis { scale, shift: F32(shifts.1) })
  turned = TurnedRows.new(across, down, side)
  var rows = Rows.new(across, down, side), turned_row = List.filled(side, F32(0))
  for y in 0..side {
    rows.move_to(y)
    turned.write(y, edit turned_row)
    for x in 0..side {
      expect rows.get(x) == at(across, down, x, y) and turned_row[x] == at(across, down, y, x)
    }
  }
}
