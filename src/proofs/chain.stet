// Why a chain's vector code keeps every point that the rule on thinning needs.
part of chain

spec fn LowBits.starts_with(self, points: [Point]) -> Bool {
  points.size <= capacity
    and every i, point in points { are_low_bits(@times[i], @totals[i], point) }
}

// Whether the kept points are at the front, and the source's are still there from `at` on.
spec fn LowBits.is_moving(self, kept: [Point], source: [Point], at: Int) -> Bool {
  @starts_with(kept)
    and kept.size <= at
    and source.size <= capacity
    and every i in at..source.size { are_low_bits(@times[i], @totals[i], source[i]) }
}

// Some of the points from `source[at]` on are to follow those that are stored so far.
spec data Move { so_far: List<Point>, source: List<Point>, at: Int }

pub proof fn low_bits_give_step(from: Point, to: Point) {
  require is_near(from, to)
  claim u32.wrap(to.time) -% u32.wrap(from.time) == to.time - from.time
  claim u32.wrap(to.bytes) -% u32.wrap(from.bytes) == to.bytes - from.bytes
}

spec fn LowBits.looks_hidden(self, side: Side, reach: Int, i: Int) -> Bool {
  if i < 1 or i > capacity { return false }
  (rise, next_rise) = (@totals[i] -% @totals[i - 1], @totals[i + 1] -% @totals[i])
  (gap, next_gap) = (@times[i] -% @times[i - 1], @times[i + 1] -% @times[i])
  rise < reach and next_rise < reach and thinning.is_flush(side, rise, gap, next_rise, next_gap)
}

// Whether each of a row's points before `end` is either marked or hidden.
spec fn only_drops_hidden(
  marks: u16,
  points: [Point],
  side: Side,
  reach: Int,
  row: Int,
  end: Int,
) -> Bool {
  every k in 0..lanes {
    has_bit(marks, k)
      or row * lanes + k + 1 >= end
      or is_hidden_in(points, side, reach, row * lanes + k + 1)
  }
}

spec fn are_final(marks: u16, points: [Point], side: Side, reach: Int, row: Int) -> Bool {
  only_drops_hidden(marks, points, side, reach, row, points.size) and every k in 0..lanes {
    if has_bit(marks, k) { row * lanes + k + 1 < points.size }
  }
}

proof fn row_drops_hidden(
  low: LowBits,
  marks: u16,
  points: [Point],
  side: Side,
  near: Int,
  reach: Int,
  row: Int,
) {
  require low.starts_with(points), near <= reach, row >= 0
  require every i in 1..points.size { is_near(points[i - 1], points[i]) }
  require every k in 0..lanes {
    has_bit(marks, k) or low.looks_hidden(side, near, row * lanes + k + 1)
  }

  claim only_drops_hidden(marks, points, side, reach, row, points.size - 1)
}

proof fn marked_row_thins(
  kept: [Point],
  points: [Point],
  side: Side,
  reach: Int,
  row: Int,
  marks: u16,
  count: Int,
) {
  spec at = 1 + row * lanes

  require is_rising(points),
    row >= 0,
    0 <= count <= lanes,
    are_final(marks, points, side, reach, row)
  require thins(kept, points, side, reach, at)

  claim thins(kept + marked(points, at, marks, count), points, side, reach, at + count)

  decreases count

  if count > 0 {
    marked_row_thins(kept, points, side, reach, row, marks, count - 1)
  }
}

proof fn marked_by_halves(points: [Point], at: Int, marks: u16, half: Int, count: Int) {
  require 0 <= half < 2, 0 <= count <= 8
  claim marked(points, at, marks, 8 * half + count)
    == marked(points, at, marks, 8 * half)
      + marked(points, at + 8 * half, half_of(marks, half), count)

  if count > 0 { marked_by_halves(points, at, marks, half, count - 1) }
}

// How many of the lowest `count` bits are set.
spec fn ones_below(marks: u8, count: Int) -> Int {
  claim 0 <= result <= max(count, 0)

  if count <= 0 {
    0
  } else {
    ones_below(marks, count - 1) + Int(has_bit(marks, count - 1))
  }
}

proof fn table_is_right(marks: u8) {
  claim ones_below(marks, 8) == marks.count_ones()
  claim every bit in 0..8 {
    if has_bit(marks, bit) { set_bits[marks][ones_below(marks, bit)] == bit }
  }
}

proof fn table_finds_marked(
  times: [u32; 8],
  totals: [u32; 8],
  marks: u8,
  points: [Point],
  at: Int,
  count: Int,
) {
  require are_lanes_of(times, totals, marks, points, at), 0 <= count <= 8
  claim marked(points, at, marks, count).size == ones_below(marks, count)
  claim ones_below(marks, 8) == marks.count_ones()
  claim every k, point in marked(points, at, marks, count) {
    k < 8 and are_low_bits(times[set_bits[marks][k] & 7], totals[set_bits[marks][k] & 7], point)
  }

  table_is_right(marks)
  if count > 0 {
    table_finds_marked(times, totals, marks, points, at, count - 1)
  }
}
