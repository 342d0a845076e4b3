// The rule on which points of the limits may be dropped.
//
// Proofs see a recording as its `dues`: the due time of each of its bytes, in order. Byte `i` has
// to have arrived by `dues[i]`, which puts a point of the floor at height `i + 1`. Until then it
// takes up room, which puts a point of the ceiling at height `i`.
import ../geometry { Point, Rate, Side }

pub spec fn is_sorted(dues: [Int]) -> Bool {
  every later in 0..dues.size {
    every earlier in 0..later { dues[earlier] <= dues[later] }
  }
}

// The byte that a point at this height stands for.
pub spec fn byte_at(side: Side, height: Int) -> Int {
  if side == :floor { height - 1 } else { height }
}

pub spec fn is_on(dues: [Int], side: Side, point: Point) -> Bool {
  dues.get(byte_at(side, point.bytes)) == point.time
}

// Whether a neighbor is due at the same time, and so is a stricter limit than byte `i`.
pub spec fn is_outdone(dues: [Int], side: Side, i: Int) -> Bool {
  0 <= i < dues.size and dues.get(if side == :floor { i + 1 } else { i - 1 }) == dues[i]
}

// Whether byte `i` doesn't jut out past the line between two others, which are both within reach.
pub spec fn is_hidden(
  dues: [Int],
  side: Side,
  reach: Int,
  before: Int,
  i: Int,
  after: Int,
) -> Bool {
  0 <= before < i < after < dues.size
    and i - before < reach
    and after - i < reach
    and is_flush(side, i - before, dues[i] - dues[before], after - i, dues[after] - dues[i])
}

// Whether a limit that makes these two steps has no corner between them that juts out.
pub spec fn is_flush(side: Side, rise: Int, gap: Int, next_rise: Int, next_gap: Int) -> Bool {
  if side == :floor {
    rise * next_gap <= next_rise * gap
  } else {
    rise * next_gap >= next_rise * gap
  }
}

// The others needn't be kept themselves, so any number of points can be dropped at once.
pub spec fn can_drop(dues: [Int], side: Side, reach: Int, i: Int) -> Bool {
  opaque
  is_outdone(dues, side, i) or any before in 0..i {
    any after in i + 1..dues.size { is_hidden(dues, side, reach, before, i, after) }
  }
}

// Whether these are points of the bytes `from..to`, in order, and all that's left out can be
// dropped.
pub spec fn outlines(
  points: [Point],
  dues: [Int],
  side: Side,
  reach: Int,
  from: Int,
  to: Int,
) -> Bool {
  (every point in points {
    is_on(dues, side, point) and from <= byte_at(side, point.bytes) < to
  })
    and is_rising(points)
    and every i in from..to { can_drop(dues, side, reach, i) or has_byte(points, side, i) }
}

pub spec fn is_rising(points: [Point]) -> Bool {
  every later in 0..points.size {
    every earlier in 0..later { points[earlier].bytes < points[later].bytes }
  }
}

pub spec fn has_byte(points: [Point], side: Side, i: Int) -> Bool {
  any point in points { byte_at(side, point.bytes) == i }
}

// Whether `dues` has `part` from `offset` on.
pub spec fn has_part(dues: [Int], part: [Int], offset: Int) -> Bool {
  0 <= offset
    and offset + part.size <= dues.size
    and every i, due in part { dues[offset + i] == due }
}

// How far byte `i` reaches toward the other side, measured from a line at `bytes` per `micros`.
pub spec fn depth(dues: [Int], side: Side, bytes: Int, micros: Int, i: Int) -> Int {
  above = i * micros - bytes * (dues.get(i) else 0)
  if side == :floor { above } else { -above }
}

// How far the point is above a line at this rate through the origin, times `rate.micros`.
pub spec fn level(point: Point, rate: Rate) -> Int {
  point.bytes * rate.micros - rate.bytes * point.time
}

// The `level` of the ceiling's point for byte `i`.
pub spec fn byte_level(dues: [Int], i: Int, rate: Rate) -> Int {
  depth(dues, :floor, rate.bytes, rate.micros, i)
}

// A byte that can be dropped is never the last of those that reach furthest past a line. This finds
// one nearby that beats it. So whatever a dropped byte breaks, a climb from there leads to a kept
// byte that breaks it too.
pub spec fn uphill(dues: [Int], side: Side, reach: Int, bytes: Int, micros: Int, i: Int) -> Int {
  opaque

  require bytes >= 0, micros > 0, is_sorted(dues), can_drop(dues, side, reach, i)
  claim is_uphill(dues, side, reach, bytes, micros, i, result) by {
    has_uphill(dues, side, reach, bytes, micros, i)
  }

  range_list(0, dues.size).first_where(next => is_uphill(dues, side, reach, bytes, micros, i, next))
    else 0
}

pub spec fn is_uphill(
  dues: [Int],
  side: Side,
  reach: Int,
  bytes: Int,
  micros: Int,
  i: Int,
  next: Int,
) -> Bool {
  gain = depth(dues, side, bytes, micros, next) - depth(dues, side, bytes, micros, i)
  0 <= i < dues.size
    and 0 <= next < dues.size
    and (gain > 0 or (gain == 0 and next > i))
    and if dues[next] == dues[i] {
      (next > i) == (side == :floor)
    } else {
      (next - i).abs() < reach and not is_in_burst(dues, side, reach, i)
    }
}

// Whether `reach` more bytes are due together with byte `i`, on its less strict side.
pub spec fn is_in_burst(dues: [Int], side: Side, reach: Int, i: Int) -> Bool {
  0 <= i < dues.size and dues.get(if side == :floor { i - reach } else { i + reach }) == dues[i]
}

proof fn has_uphill(dues: [Int], side: Side, reach: Int, bytes: Int, micros: Int, i: Int) {
  require bytes >= 0, micros > 0, is_sorted(dues), can_drop(dues, side, reach, i)
  claim any next in 0..dues.size { is_uphill(dues, side, reach, bytes, micros, i, next) }

  if is_outdone(dues, side, i) {} else {
    prove every before in 0..i {
      every after in i + 1..dues.size {
        if is_hidden(dues, side, reach, before, i, after) {
          is_uphill(dues, side, reach, bytes, micros, i, before)
            or is_uphill(dues, side, reach, bytes, micros, i, after)
        }
      }
    } by {
      one_end_is_uphill(
        side,
        i - before,
        dues[i] - dues[before],
        after - i,
        dues[after] - dues[i],
        bytes,
        micros,
      )
    }
  }
}

proof fn one_end_is_uphill(
  side: Side,
  rise: Int,
  gap: Int,
  next_rise: Int,
  next_gap: Int,
  bytes: Int,
  micros: Int,
) {
  require rise > 0, next_rise > 0, gap > 0, next_gap > 0, bytes >= 0, micros > 0
  require is_flush(side, rise, gap, next_rise, next_gap)
  claim if side == :floor {
    rise * micros < bytes * gap or next_rise * micros >= bytes * next_gap
  } else {
    rise * micros > bytes * gap or next_rise * micros <= bytes * next_gap
  }
}

// How much further a climb from byte `i` could go.
pub spec fn climb_left(dues: [Int], side: Side, bytes: Int, micros: Int, i: Int) -> Int {
  claim if 0 <= i < dues.size { result >= 0 }

  greatest_depth(dues, side, bytes, micros, dues.size) - depth(dues, side, bytes, micros, i)
}

spec fn greatest_depth(dues: [Int], side: Side, bytes: Int, micros: Int, count: Int) -> Int {
  claim every i in 0..count { depth(dues, side, bytes, micros, i) <= result }

  if count <= 0 { return 0 }
  max(
    depth(dues, side, bytes, micros, count - 1),
    greatest_depth(dues, side, bytes, micros, count - 1),
  )
}

// Whether the points on both sides of `points[i]` hide it.
pub spec fn is_hidden_in(points: [Point], side: Side, reach: Int, i: Int) -> Bool {
  opaque
  0 < i < points.size - 1 and hides(side, reach, points[i - 1], points[i], points[i + 1])
}

pub spec fn hides(side: Side, reach: Int, before: Point, point: Point, after: Point) -> Bool {
  (rise, next_rise) = (point.bytes - before.bytes, after.bytes - point.bytes)
  rise < reach
    and next_rise < reach
    and is_flush(side, rise, point.time - before.time, next_rise, after.time - point.time)
}

// Whether a round of thinning may keep just these, of the first `count` points.
pub spec fn thins(kept: [Point], points: [Point], side: Side, reach: Int, count: Int) -> Bool {
  is_rising(kept)
    and (every point in kept {
      any i in 0..min(count, points.size) { points[i] == point }
    })
    and every i in 0..min(count, points.size) {
      kept.has(points[i]) or is_hidden_in(points, side, reach, i)
    }
}

pub proof fn hidden_point_can_drop(
  dues: [Int],
  side: Side,
  reach: Int,
  before: Point,
  point: Point,
  after: Point,
) {
  require is_on(dues, side, before), is_on(dues, side, point), is_on(dues, side, after)
  require before.bytes < point.bytes < after.bytes, hides(side, reach, before, point, after)
  claim can_drop(dues, side, reach, byte_at(side, point.bytes))
}

// The bytes `from..to` of a recording.
pub spec data Excerpt { dues: List<Int> = [], from: Int = 0, to: Int = 0 }

pub spec fn Excerpt.is_outlined_by(self, points: [Point], side: Side, reach: Int) -> Bool {
  outlines(points, @dues, side, reach, @from, @to)
}

pub proof fn round_keeps_outline(
  kept: [Point],
  points: [Point],
  excerpt: Excerpt,
  side: Side,
  reach: Int,
) {
  require excerpt.is_outlined_by(points, side, reach), thins(kept, points, side, reach, points.size)
  claim excerpt.is_outlined_by(kept, side, reach)
}

// Whether this is what comes after the earlier bytes, as far as the end so far.
pub spec fn Excerpt.follows(self, earlier: [Int]) -> Bool {
  is_sorted(@dues) and earlier.is_prefix_of(@dues) and @from == earlier.size and @to == @dues.size
}

pub proof fn last_byte_is_kept(floor: [Point], excerpt: Excerpt, reach: Int) {
  require excerpt.is_outlined_by(floor, :floor, reach), excerpt.to == excerpt.dues.size
  claim if floor.last() is some(last) {
    last.bytes == excerpt.to
  } else {
    excerpt.from >= excerpt.to
  }
}

pub spec fn are_raised(raised: [Point], points: [Point], bytes: Int) -> Bool {
  raised.size == points.size and every i, point in points {
    raised[i].time == point.time and raised[i].bytes == point.bytes + bytes
  }
}

// A part's outline is an outline of its place in the whole recording, once it's raised.
pub proof fn raised_part_outlines(
  raised: [Point],
  points: [Point],
  part: [Int],
  added: Excerpt,
  side: Side,
  reach: Int,
  further: Int,
) {
  require outlines(points, part, side, reach, 0, part.size), are_raised(raised, points, added.from)
  require has_part(added.dues, part, added.from),
    added.to == added.from + part.size,
    reach <= further
  claim added.is_outlined_by(raised, side, further)

  prove every i in added.from..added.to {
    can_drop(added.dues, side, further, i) or has_byte(raised, side, i)
  }
}

pub proof fn first_deadline_is_kept(floor: [Point], excerpt: Excerpt, reach: Int, i: Int) {
  require excerpt.is_outlined_by(floor, :floor, reach), is_sorted(excerpt.dues)
  require 0 <= excerpt.from <= i < excerpt.to,
    excerpt.to == excerpt.dues.size,
    excerpt.dues[i] == excerpt.dues[0]
  claim floor.size > 0 and floor[0].time == excerpt.dues[0]
  decreases excerpt.to - i

  if is_outdone(excerpt.dues, :floor, i) { first_deadline_is_kept(floor, excerpt, reach, i + 1) }
}
