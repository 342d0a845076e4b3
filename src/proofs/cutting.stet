// Why rounding a cut up keeps the rules.
part of cutting

// Whether the point is on the stretch's line, or less than a byte above it.
spec fn is_just_above(from: Point, to: Point, point: Point) -> Bool {
  0 <= limits.beyond(from, to, :floor, point) < to.time - from.time
}

proof fn corner_is_just_above(from: Point, to: Point, longest: Longest, k: Int) {
  spec corner = piece_corner(from, to, longest, k)

  require from.time < to.time, from.bytes <= to.bytes, 0 <= k <= piece_count(from, to, longest)

  claim is_just_above(from, to, corner)
  claim if k < piece_count(from, to, longest) {
    corner.time == from.time + k * longest and corner.time < to.time
  } else {
    corner == to and to.time <= from.time + k * longest
  }

  unfold piece_corner(from, to, longest, k)
}
