test "a cell has the same text as plain formatting gives" (number: geometry.Delay, wide: u64) {
  var row = List<u8>()
  add_cell(edit row, 20, number, places: 6)
  add_cell(edit row, 20, number)
  add_wide_cell(edit row, 20, wide)
  expect row
    == [seconds(number), "{number}", "{wide}"].map(cell => cell.pad_start(20)).join("").bytes
}
