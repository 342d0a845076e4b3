test "a cell has the same text as plain formatting gives" (
  number: geometry.Delay,
  wide: u64,
  spare: u8,
) {
  cells = [seconds(number), "{number}", "{wide}"].map(cell => " ".repeat(spare % 8) + cell)
  var row = List.filled(200, u8(0)), at: Size = 0
  put_time(edit row, edit at, cells[0].size, number)
  put_number(edit row, edit at, cells[1].size, number)
  put_wide_number(edit row, edit at, cells[2].size, wide)
  expect row[..at] == cells.join("").bytes
}
