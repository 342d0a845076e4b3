// What it means to cut stretches into pieces.
import ../geometry { Point }

pub spec fn piece_count(from: Point, to: Point, longest: Int) -> Int {
  max(to.time - from.time, 1).ceil_div(max(longest, 1))
}

// Where a stretch's piece `k` begins, counting from 0, and so where the one before it ends.
pub spec fn piece_corner(from: Point, to: Point, longest: Int, k: Int) -> Point {
  opaque
  (elapsed, length) = (k * longest, to.time - from.time)
  if elapsed <= 0 or to.bytes < from.bytes { return from }
  if elapsed >= length { return to }
  share = ((to.bytes - from.bytes) * elapsed).ceil_div(length)
  Point { time: from.time + elapsed, bytes: from.bytes + share }
}

// The corners after every stretch has been cut.
pub spec fn cut_up(corners: [Point], longest: Int) -> [Point] {
  if corners.size < 2 { return corners }
  (from, to) = (corners[corners.size - 2], corners[corners.size - 1])
  cut_up(corners[..corners.size - 1], longest)
    + piece_ends(from, to, longest, piece_count(from, to, longest))
}

pub spec fn piece_ends(from: Point, to: Point, longest: Int, count: Int) -> [Point] {
  claim result.size == max(count, 0)
  claim every k, end in result { end == piece_corner(from, to, longest, k + 1) }

  if count <= 0 { return [] }
  piece_ends(from, to, longest, count - 1) + [piece_corner(from, to, longest, count)]
}
