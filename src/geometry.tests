test "rates that a float couldn't tell apart are compared exactly" {
  faster = Rate { bytes: max_bytes - 1, micros: max_micros }
  slower = Rate { bytes: max_bytes - 2, micros: max_micros - 1 }
  expect faster.exceeds(slower) and not slower.exceeds(faster) and not faster.exceeds(faster)
}

test "of three points in a line, neither is steeper" {
  start = Point { time: -2, bytes: 1 }
  near = Point { time: 0, bytes: 4 }
  far = Point { time: 2, bytes: 7 }
  expect not start.is_steeper_to(near, far) and not start.is_steeper_to(far, near)
  expect start.is_steeper_to(Point { time: 2, bytes: 8 }, near)
  expect start.rate_to(far) == Rate { bytes: 6, micros: 4 }
}

test "a rate per second is rounded up" {
  expect idle.bytes_per_second() == 0
  expect Rate { bytes: 9, micros: 3_000_000 }.bytes_per_second() == 3
  expect Rate { bytes: 10, micros: 3_000_000 }.bytes_per_second() == 4
}
