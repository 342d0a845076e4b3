// Why rounding a cut up keeps the rules.
part of cutting

// Whether the point is on the stretch's line, or less than a byte above it.
spec fn is_just_above(from: Point, to: Point, point: Point) -> Bool {
  0 <= limits.beyond(from, to, :floor, point) < to.time - from.time
}

proof fn corner_is_just_above(from: Point, to: Point, longest: Longest, k: Int) {
  spec corner = piece_corner(from, to, longest, k)

  require from.time < to.time, from.bytes <= to.bytes, 0 <= k <= piece_count(from, to, longest)

  claim is_just_above(from, to, corner)
  claim if k < piece_count(from, to, longest) {
    corner.time == from.time + k * longest and corner.time < to.time
  } else {
    corner == to and to.time <= from.time + k * longest
  }
}

// The last piece has no more than its share. Each other has less than a byte more, and lasts whole
// seconds, in which the limit allows whole bytes.
proof fn piece_keeps_whole_rate(from: Point, to: Point, longest: Longest, k: Int, limit: Rate) {
  spec (start, end) = (piece_corner(from, to, longest, k), piece_corner(from, to, longest, k + 1))

  require from.time < to.time, from.bytes <= to.bytes, 0 <= k < piece_count(from, to, longest)
  require can_reach(limit, from, to), limit.micros == micros_per_second

  claim can_reach(limit, start, end)

  piece_has_its_share(from, to, longest, k)
  if k == piece_count(from, to, longest) - 1 {
    replay.part_is_in_reach(from, to, limit, end.bytes - start.bytes, end.time - start.time)
  }
}

// Between two points that are just above a line, rounding down gives one of the whole numbers next
// to that line.
proof fn piece_keeps_limit(
  from: Point,
  to: Point,
  start: Point,
  end: Point,
  side: Side,
  time: Int,
  bytes: Int,
) {
  spec sent = replay.whole_bytes_at(start, end, time)

  require is_just_above(from, to, start), is_just_above(from, to, end)
  require start.time < time <= end.time,
    start.bytes <= end.bytes,
    passes(from, to, side, time, bytes)

  claim if side == :floor { sent >= bytes } else { sent <= bytes }

  spec (length, micros) = (to.time - from.time, end.time - start.time)
  spec above = limits.beyond(from, to, :floor, start) * (end.time - time)
    + limits.beyond(from, to, :floor, end) * (time - start.time)
  prove 0 <= above < length * micros
  prove limits.excess(from, to, :floor, time, bytes) * micros
    == limits.excess(start, end, :floor, time, bytes) * length + above
  if side == :floor {
    prove limits.excess(start, end, :floor, time, bytes) <= 0
  } else {
    prove limits.excess(start, end, :floor, time, bytes) > -micros
  }
}

// If stretch `i` passes a point of a limit, so do the whole bytes that the pieces send.
proof fn cutting_keeps_limit(
  corners: [Point],
  longest: Longest,
  i: Int,
  side: Side,
  time: Int,
  bytes: Int,
) {
  spec cut = cut_up(corners, longest)

  require moves_forward(corners), 1 <= i < corners.size
  require passes(corners[i - 1], corners[i], side, time, bytes)

  claim if side == :floor { sent_by(cut, time) >= bytes } else { sent_by(cut, time) <= bytes }

  spec (from, to) = (corners[corners.size - 2], corners[corners.size - 1])
  spec earlier = cut_up(corners[..corners.size - 1], longest)
  no_row_is_too_long(corners, longest)
  no_row_is_too_long(corners[..corners.size - 1], longest)
  if i < corners.size - 1 {
    cutting_keeps_limit(corners[..corners.size - 1], longest, i, side, time, bytes)
    replay.corners_are_ordered(corners, i, corners.size - 2)
    later_corners_are_ignored(cut, earlier.size, time)
    prove cut[..earlier.size] == earlier
  } else if time == from.time {
    rules.sent_at_corner(cut, earlier.size - 1)
  } else {
    spec k = (time - from.time).ceil_div(longest) - 1
    prove 0 <= k < piece_count(from, to, longest)
    pieces_cover_stretch(from, to, longest)
    piece_has_its_share(from, to, longest, k)
    corner_is_just_above(from, to, longest, k)
    corner_is_just_above(from, to, longest, k + 1)
    spec (start, end) = (cut[earlier.size + k - 1], cut[earlier.size + k])
    prove start == piece_corner(from, to, longest, k)
      and end == piece_corner(from, to, longest, k + 1)
    replay.sent_in_stretch(cut, earlier.size + k, time)
    piece_keeps_limit(from, to, start, end, side, time, bytes)
  }
}

proof fn later_corners_are_ignored(corners: [Point], count: Int, time: Int) {
  require moves_forward(corners), 0 < count <= corners.size, time <= corners[count - 1].time
  claim sent_by(corners, time) == sent_by(corners[..count], time)

  if count < corners.size {
    later_corners_are_ignored(corners[..corners.size - 1], count, time)
  }
}
