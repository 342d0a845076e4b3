import ./samples { points }

// Frames of 2, 2 and 8 bytes are due at 0, 2 and 4, and the buffer holds 9.
fn checked(corners: [(Int, Int)]) -> Schedule {
  var draft = Draft(Point { time: -2, bytes: 0 })
  for (time, least, most) in [(0, 2, 9), (2, 4, 11), (4, 12, 12)] {
    draft.add_limits([Point { time, bytes: least }], [Point { time, bytes: most }])
  }

  draft.add_corners(points(corners))
  draft.finish()
}

test "the checks accept the taut string" {
  expect checked([(4, 12)]).peak == Rate { bytes: 12, micros: 6 }
}

test "the checks reject wrong schedules" {
  expect checked([(2, 4), (4, 12)]) fails :slack_at_peak
  expect checked([(1, 2), (4, 12)]) fails :leaves_limits
  expect checked([(0, 10), (4, 12)]) fails :leaves_limits
  expect checked([(0, 2)]) fails :ends_early
  expect checked([(0, 9), (2, 8), (4, 12)]) fails :goes_back
  expect checked([(-2, 4), (4, 12)]) fails :goes_back
}

test "the checks reject a bend that no limit causes, even below the peak" {
  var draft = Draft(Point { time: 0, bytes: 0 })
  (peak, end) = (Point { time: 1, bytes: 90 }, Point { time: 5, bytes: 98 })
  draft.add_limits([peak, end], [end])
  draft.add_corners([peak, Point { time: 3, bytes: each(93, 95) }, end])
  expect draft.finish() fails :slack
}

test "the checks reject a point that arrives after its stretch" {
  var draft = Draft(Point { time: 0, bytes: 0 })
  draft.add_corners([Point { time: 2, bytes: 2 }])
  draft.add_limits([Point { time: 1, bytes: 2 }], [])
  expect draft.add_corners([Point { time: 4, bytes: 2 }]) fails :leaves_limits
}
