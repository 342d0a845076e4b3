test "frames that are due together share a deadline, and empty ones have none" {
  var recording = Recording()
  for (due, size) in [(-3, 0), (0, 5), (0, 2), (4, 0), (6, 1), (9, 0)] {
    recording.add_frame(due, size)
  }

  expect recording.deadlines == [Point { time: 0, bytes: 7 }, Point { time: 6, bytes: 8 }]
  expect (recording.frame_count, recording.first_due, recording.last_due) == (6, -3, 9)
  expect recording.total_bytes() == 8
}

test "a frame can't be due before the last one, even an empty one" {
  var recording = Recording()
  recording.add_frame(5, each(0, 1))
  expect recording.add_frame(4, 1) fails :out_of_order
}

test "a total that's out of range is refused" {
  var recording = Recording()
  recording.add_frame(0, geometry.max_bytes)
  expect recording.add_frame(1, 1) fails :too_large
}
