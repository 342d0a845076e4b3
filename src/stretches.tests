test "corners read back as they were pushed" {
  count = each(0, 1, 3000)
  corners = List.filled_by(count + 1, i => Point { time: i.pow(5) - 99, bytes: (i / 2).pow(5) })
  var all = Stretches(corners[0])
  for corner in corners[1..] { all.push(corner) }
  expect all.unpack() == corners
  expect (all.count, all.end) == (count, corners[count])
}
