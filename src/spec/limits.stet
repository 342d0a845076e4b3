// What it means for a series of corners to stay within a limit, and to be taut.
import ../geometry { Point, Side }
import ./replay { moves_forward }

// How far the line from `from` to `to` is on the wrong side of a limit's point, times the line's
// length in time, to keep it whole.
pub spec fn excess(from: Point, to: Point, side: Side, time: Int, bytes: Int) -> Int {
  above =
    (bytes - from.bytes) * (to.time - from.time) - (to.bytes - from.bytes) * (time - from.time)
  if side == :floor { above } else { -above }
}

pub spec fn passes(from: Point, to: Point, side: Side, time: Int, bytes: Int) -> Bool {
  from.time <= time <= to.time and excess(from, to, side, time, bytes) <= 0
}

// Whether some stretch passes this point of a limit on the proper side.
pub spec fn clears(corners: [Point], side: Side, time: Int, bytes: Int) -> Bool {
  opaque
  any i in 1..corners.size { passes(corners[i - 1], corners[i], side, time, bytes) }
}

// Whether the string bends at `corner` as a point of this side would bend it.
pub spec fn bends(side: Side, before: Point, corner: Point, after: Point) -> Bool {
  excess(before, corner, side, after.time, after.bytes) < 0
}

// Whether it only bends that way on one of these points.
pub spec fn only_bends_on(corners: [Point], side: Side, points: [Point]) -> Bool {
  every i in 1..corners.size - 1 {
    if bends(side, corners[i - 1], corners[i], corners[i + 1]) { points.has(corners[i]) }
  }
}

pub spec fn is_taut(corners: [Point], lower: [Point], upper: [Point]) -> Bool {
  only_bends_on(corners, :floor, lower) and only_bends_on(corners, :ceiling, upper)
}

pub proof fn stays_taut(corners: [Point], next: Point, lower: [Point], upper: [Point]) {
  spec last = corners.size - 1

  require is_taut(corners, lower, upper)
  require if last > 0 and bends(:floor, corners[last - 1], corners[last], next) {
    lower.has(corners[last])
  }

  require if last > 0 and bends(:ceiling, corners[last - 1], corners[last], next) {
    upper.has(corners[last])
  }

  claim is_taut(corners + [next], lower, upper)
}

// The index of the corner that ends that stretch.
pub spec fn stretch_that_clears(corners: [Point], side: Side, time: Int, bytes: Int) -> Int {
  opaque

  require clears(corners, side, time, bytes)
  claim 1 <= result < corners.size
    and passes(corners[result - 1], corners[result], side, time, bytes)

  proof unfold clears(corners, side, time, bytes)
  prove every i in 1..corners.size { range_list(1, corners.size)[i - 1] == i }

  range_list(1, corners.size)
      .first_where(i => passes(corners[i - 1], corners[i], side, time, bytes))
    else 0
}

pub proof fn clears_higher_ceiling(corners: [Point], time: Int, bytes: Int, higher: Int) {
  require clears(corners, :ceiling, time, bytes), bytes <= higher
  claim clears(corners, :ceiling, time, higher)
}

pub proof fn more_follows_upward_bend(corners: [Point], k: Int) {
  require moves_forward(corners),
    0 < k < corners.size - 1,
    bends(:ceiling, corners[k - 1], corners[k], corners[k + 1])
  claim corners[k].bytes < corners[corners.size - 1].bytes

  prove corners[k].bytes < corners[k + 1].bytes
}

pub spec fn opposite(side: Side) -> Side {
  if side == :floor { :ceiling } else { :floor }
}

pub spec fn beyond(from: Point, to: Point, side: Side, point: Point) -> Int {
  excess(from, to, side, point.time, point.bytes)
}

pub proof fn keeps_turning_away(from: Point, to: Point, side: Side, a: Point, b: Point, c: Point) {
  require from.time < to.time, a.time < b.time < c.time, not bends(opposite(side), a, b, c)
  claim if beyond(from, to, side, b) <= beyond(from, to, side, a) {
    beyond(from, to, side, c) <= beyond(from, to, side, b)
  }

  claim if beyond(from, to, side, b) <= beyond(from, to, side, c) {
    beyond(from, to, side, a) <= beyond(from, to, side, b)
  }

  spec first = beyond(from, to, side, b) - beyond(from, to, side, a)
  spec second = beyond(from, to, side, c) - beyond(from, to, side, b)
  signs_follow(
    second,
    b.time - a.time,
    first,
    c.time - b.time,
    beyond(a, b, side, c),
    to.time - from.time,
  )
}

proof fn signs_follow(x: Int, p: Int, y: Int, q: Int, z: Int, r: Int) {
  require p > 0, q > 0, r > 0, z <= 0, x * p == y * q + z * r
  claim y > 0 or x <= 0, x < 0 or y >= 0
}

// A line that's clear of a stretch is clear of what the stretch passes.
pub proof fn line_clears_passed(
  from: Point,
  to: Point,
  side: Side,
  a: Point,
  b: Point,
  time: Int,
  bytes: Int,
) {
  require from.time < to.time, a.time < b.time, passes(a, b, side, time, bytes)
  require time == b.time or beyond(from, to, side, a) <= 0
  require time == a.time or beyond(from, to, side, b) <= 0
  claim excess(from, to, side, time, bytes) <= 0

  prove excess(from, to, side, time, bytes) * (b.time - a.time)
    == excess(a, b, side, time, bytes) * (to.time - from.time)
      + beyond(from, to, side, a) * (b.time - time)
      + beyond(from, to, side, b) * (time - a.time)
}
