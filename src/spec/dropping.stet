// Why a taut string that clears the points that thinning kept clears those that it dropped too.
//
// Suppose that a stretch misses a dropped point of the floor. Extend the stretch to a line. The
// string stays on or under that line in both directions, until the upper limit bends it up. Climb
// from the missed point to ones that are further above the line. Each step is shorter than the
// buffer, so the climb can't get past such a bend, where the buffer is full. So it ends on a kept
// point that the string misses too. The ceiling is the same, upside down.
import ../geometry { Point, Side }
import ./limits {
  bends, beyond, clears, excess, keeps_turning_away, line_clears_passed, opposite, passes,
}
import ./replay { corners_are_ordered, moves_forward }
import ./thinning { can_drop, climb_left, is_sorted, uphill }

// The height of the limit that byte `i` sets.
pub spec fn limit_of(side: Side, buffer: Int, i: Int) -> Int {
  i + if side == :floor { 1 } else { buffer }
}

pub spec fn is_on_limit(dues: [Int], side: Side, buffer: Int, point: Point) -> Bool {
  dues.get(point.bytes - limit_of(side, buffer, 0)) == point.time
}

// What the checks show, of one side.
pub spec fn clears_kept(corners: [Point], dues: [Int], side: Side, buffer: Int) -> Bool {
  moves_forward(corners)
    and is_sorted(dues)
    and buffer >= 0
    and (every due in dues { corners[0].time <= due <= corners[corners.size - 1].time })
    and (every i, due in dues {
      can_drop(dues, side, buffer, i) or clears(corners, side, due, limit_of(side, buffer, i))
    })
    and every k in 1..corners.size - 1 {
      if bends(opposite(side), corners[k - 1], corners[k], corners[k + 1]) {
        is_on_limit(dues, opposite(side), buffer, corners[k])
      }
    }
}

pub proof fn dropping_is_safe(corners: [Point], dues: [Int], side: Side, buffer: Int, i: Int) {
  require clears_kept(corners, dues, side, buffer), corners.size >= 2, 0 <= i < dues.size
  claim clears(corners, side, dues[i], limit_of(side, buffer, i))

  spec k = stretch_at(corners, dues[i], corners.size - 1)
  spec (from, to) = (corners[k - 1], corners[k])
  spec first = first_shielded(corners, side, from, to, k - 1)
  spec last = last_shielded(corners, side, from, to, k)
  corners_are_ordered(corners, first, k - 1)
  line_clears(corners, dues, side, buffer, from, to, first, last, i)
}

spec fn stretch_at(corners: [Point], time: Int, k: Int) -> Int {
  require 1 <= k < corners.size, corners[0].time <= time <= corners[k].time
  claim 1 <= result <= k and corners[result - 1].time <= time <= corners[result].time

  if corners[k - 1].time <= time { k } else { stretch_at(corners, time, k - 1) }
}

// From corner `k` on, the string moves away from the line as far as this corner.
spec fn last_shielded(corners: [Point], side: Side, from: Point, to: Point, k: Int) -> Int {
  require moves_forward(corners), from.time < to.time, 1 <= k < corners.size
  require beyond(from, to, side, corners[k]) <= min(beyond(from, to, side, corners[k - 1]), 0)
  claim k <= result < corners.size
  claim every m in k..result + 1 { beyond(from, to, side, corners[m]) <= 0 }
  claim result == corners.size - 1
    or bends(opposite(side), corners[result - 1], corners[result], corners[result + 1])
  decreases corners.size - k

  if k == corners.size - 1 or bends(opposite(side), corners[k - 1], corners[k], corners[k + 1]) {
    return k
  }

  proof keeps_turning_away(from, to, side, corners[k - 1], corners[k], corners[k + 1])
  last_shielded(corners, side, from, to, k + 1)
}

spec fn first_shielded(corners: [Point], side: Side, from: Point, to: Point, k: Int) -> Int {
  require moves_forward(corners), from.time < to.time, 0 <= k < corners.size - 1
  require beyond(from, to, side, corners[k]) <= min(beyond(from, to, side, corners[k + 1]), 0)
  claim 0 <= result <= k
  claim every m in result..k + 1 { beyond(from, to, side, corners[m]) <= 0 }
  claim result == 0
    or bends(opposite(side), corners[result - 1], corners[result], corners[result + 1])

  if k == 0 or bends(opposite(side), corners[k - 1], corners[k], corners[k + 1]) { return k }
  proof keeps_turning_away(from, to, side, corners[k - 1], corners[k], corners[k + 1])
  first_shielded(corners, side, from, to, k - 1)
}

proof fn line_clears_cleared(
  corners: [Point],
  side: Side,
  from: Point,
  to: Point,
  first: Int,
  last: Int,
  time: Int,
  bytes: Int,
) {
  require moves_forward(corners), from.time < to.time, 0 <= first < last < corners.size
  require every m in first..last + 1 { beyond(from, to, side, corners[m]) <= 0 }
  require corners[first].time <= time <= corners[last].time, clears(corners, side, time, bytes)
  claim excess(from, to, side, time, bytes) <= 0

  prove every k in 1..corners.size {
    if passes(corners[k - 1], corners[k], side, time, bytes) {
      excess(from, to, side, time, bytes) <= 0
    }
  } by {
    if k - 1 > last { corners_are_ordered(corners, last, k - 2) }
    line_clears_passed(from, to, side, corners[k - 1], corners[k], time, bytes)
  }
}

// The climb.
proof fn line_clears(
  corners: [Point],
  dues: [Int],
  side: Side,
  buffer: Int,
  from: Point,
  to: Point,
  first: Int,
  last: Int,
  i: Int,
) {
  spec (bytes, micros) = (to.bytes - from.bytes, to.time - from.time)

  require clears_kept(corners, dues, side, buffer), bytes >= 0, micros > 0
  require 0 <= first < last < corners.size
  require every m in first..last + 1 { beyond(from, to, side, corners[m]) <= 0 }
  require first == 0 or is_on_limit(dues, opposite(side), buffer, corners[first])
  require last == corners.size - 1 or is_on_limit(dues, opposite(side), buffer, corners[last])
  require 0 <= i < dues.size, corners[first].time <= dues[i] <= corners[last].time

  claim excess(from, to, side, dues[i], limit_of(side, buffer, i)) <= 0

  decreases (climb_left(dues, side, bytes, micros, i), dues.size - i)

  if not can_drop(dues, side, buffer, i) {
    line_clears_cleared(corners, side, from, to, first, last, dues[i], limit_of(side, buffer, i))
  } else if excess(from, to, side, dues[i], limit_of(side, buffer, i)) > 0 {
    spec next = uphill(dues, side, buffer, bytes, micros, i)
    if first > 0 {
      bend_stops_climb(dues, side, buffer, from, to, corners[first], i, next)
    }

    if last < corners.size - 1 {
      bend_stops_climb(dues, side, buffer, from, to, corners[last], i, next)
    }

    line_clears(corners, dues, side, buffer, from, to, first, last, next)
  }
}

proof fn bend_stops_climb(
  dues: [Int],
  side: Side,
  buffer: Int,
  from: Point,
  to: Point,
  bend: Point,
  i: Int,
  next: Int,
) {
  spec (bytes, micros) = (to.bytes - from.bytes, to.time - from.time)

  require is_sorted(dues), buffer >= 0, bytes >= 0, micros > 0
  require is_on_limit(dues, opposite(side), buffer, bend), beyond(from, to, side, bend) <= 0
  require thinning.is_uphill(dues, side, buffer, bytes, micros, i, next)
  require excess(from, to, side, dues[i], limit_of(side, buffer, i)) > 0

  claim if bend.time <= dues[i] { bend.time <= dues[next] }
  claim if bend.time >= dues[i] { bend.time >= dues[next] }

  missed_is_further(from, to, side, bend, dues[i], limit_of(side, buffer, i))
  missed_is_further(from, to, side, bend, dues[next], limit_of(side, buffer, next))
}

// A line never goes down.
proof fn missed_is_further(from: Point, to: Point, side: Side, bend: Point, time: Int, bytes: Int) {
  require from.time < to.time, from.bytes <= to.bytes
  require beyond(from, to, side, bend) <= 0 < excess(from, to, side, time, bytes)
  claim if side == :floor {
    time < bend.time or bytes > bend.bytes
  } else {
    time > bend.time or bytes < bend.bytes
  }
}
