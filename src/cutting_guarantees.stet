// The rules that a stretch's pieces keep.
part of cutting

// Rule 13: the pieces start and end where their stretch does, in both time and bytes.
pub proof fn pieces_cover_stretch(from: Point, to: Point, longest: Longest) {
  require from.time < to.time, from.bytes <= to.bytes
  claim piece_count(from, to, longest) > 0 and piece_corner(from, to, longest, 0) == from
  claim piece_corner(from, to, longest, piece_count(from, to, longest)) == to

  unfold piece_corner(from, to, longest, 0)
  unfold piece_corner(from, to, longest, piece_count(from, to, longest))
}

pub proof fn piece_has_its_share(from: Point, to: Point, longest: Longest, k: Int) {
  spec (start, end) = (piece_corner(from, to, longest, k), piece_corner(from, to, longest, k + 1))
  spec (micros, length) = (end.time - start.time, to.time - from.time)

  require from.time < to.time, from.bytes <= to.bytes, 0 <= k < piece_count(from, to, longest)

  // Rule 12. Only the last piece may be shorter.
  claim 0 < micros <= longest and (micros == longest or k == piece_count(from, to, longest) - 1)

  // It's less than a byte from its exact share.
  claim start.bytes <= end.bytes
  claim -length < (end.bytes - start.bytes) * length - (to.bytes - from.bytes) * micros < length

  corner_is_just_above(from, to, longest, k)
  corner_is_just_above(from, to, longest, k + 1)
}
