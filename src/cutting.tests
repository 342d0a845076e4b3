import ./samples { Small, points }

fn corners_after_cutting(corners: [Point], longest: Longest) -> List<Point> {
  var all = Stretches(corners[0])
  for corner in corners[1..] { all.push(corner) }

  var cut: List<Point> = [corners[0]]
  each_piece(all, longest, (from, to) => {
    expect from == cut[cut.size - 1]
    cut.push(to)
  })

  expect count_pieces(all, longest) == cut.size - 1
  cut
}

test "pieces count from their own stretch's start, and the odd bytes come early" {
  whole = [(-500, 0), (0, 7), (5000, 9), (9000, 12)]
  cut = [(-500, 0), (0, 7), (2000, 8), (4000, 9), (5000, 9), (7000, 11), (9000, 12)]
  expect corners_after_cutting(points(whole, time_unit: 1000), 2_000_000)
    == points(cut, time_unit: 1000)
  expect corners_after_cutting(points([(0, 0)]), 1_000_000) == points([(0, 0)])
}

test "each piece is within a byte of its share, and only the last is short" (
  bytes: geometry.ByteCount,
  seconds: Small,
  whole_pieces: Small,
  rest: u32,
) {
  longest = (1 + seconds) * each(1, 10.pow(10)) * micros_per_second
  last = each(1, 1 + rest % longest, longest)
  from = Point { time: -2 * geometry.max_micros, bytes: 0 }
  length = whole_pieces * longest + last
  to = Point { time: from.time + length, bytes }

  cut = corners_after_cutting([from, to], longest)
  expect cut.size == whole_pieces + 2 and cut.last() == to
  for i, (start, end) in list_pieces(from, to, longest) {
    expect (start, end) == (cut[i], cut[i + 1])
    piece = start.rate_to(end)
    expect piece.micros == if i < whole_pieces { longest } else { last }
    expect -length < i128(piece.bytes) * length - i128(bytes) * piece.micros < length
    expect piece.bytes_per_second() <= from.rate_to(to).bytes_per_second()
  }
}

test "stretches on many pages are all cut" {
  corners = List.filled_by(3001, i => Point { time: i * 2_500_000, bytes: i * 5 })
  cut = corners_after_cutting(corners, 1_000_000)
  expect cut.size == 9001 and List.filled_by(3001, i => cut[3 * i]) == corners
}
