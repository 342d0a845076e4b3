// One side's points from a window, thinned by the rule in outline.stet with vector instructions.
part proofs/chain

import masks
import ./geometry { ByteCount, Point, Side }
import ./sieve { Count, capacity, lanes }
import ./spec/thinning { Excerpt, hides, is_hidden_in, is_rising, thins }

// For each byte, the positions of its set bits.
const set_bits: List<[u8; 8]> = List.filled_by(256, byte => positions_in(byte))

pub type Chain {
  count: Count = 0,
  low: LowBits = LowBits {},
  marks: [u16; capacity / lanes] = [0; capacity / lanes],
  pub readonly points: ProofOnly<List<Point>> = proof_only([]),
}
  claim @points.size == @count and @low.starts_with(@points)

// The low 32 bits of times and totals that are within 2^31 of each other.
type LowBits {
  times: [u32; capacity + 2 * lanes] = [0; capacity + 2 * lanes],
  totals: [u32; capacity + 2 * lanes] = [0; capacity + 2 * lanes],
}

pub spec fn are_low_bits(time: u32, total: u32, point: Point) -> Bool {
  time == u32.wrap(point.time) and total == u32.wrap(point.bytes)
}

// Whether the low bits are enough to tell where a point is.
pub spec fn is_near(origin: Point, point: Point) -> Bool {
  0 <= point.time - origin.time < 1 << 31 and 0 <= point.bytes - origin.bytes < 1 << 31
}

// Those of the `count` points from `at` on whose bits are set.
pub spec fn marked(points: [Point], at: Int, marks: u16, count: Int) -> [Point] {
  if count <= 0 { return [] }
  earlier = marked(points, at, marks, count - 1)
  if has_bit(marks, count - 1) and points.get(at + count - 1) is some(point) {
    earlier + [point]
  } else {
    earlier
  }
}

// Whether each lane whose bit is set has the point that's that far on from `at`.
pub spec fn are_lanes_of(
  times: [u32],
  totals: [u32],
  marks: u16,
  points: [Point],
  at: Int,
) -> Bool {
  times.size == totals.size and at >= 0 and every k in 0..times.size {
    if has_bit(marks, k) {
      at + k < points.size and are_low_bits(times[k], totals[k], points[at + k])
    }
  }
}

pub inline fn Chain.new() -> Chain { Chain {} }

pub fn Chain.clear(edit self) {
  claim @points.is_empty()

  (@count, @points) = (0, proof_only([]))
}

pub fn Chain.push(edit self, time: u32, total: u32, point: ProofOnly<Point>) {
  require @count < capacity
  proved require are_low_bits(time, total, point)
  claim @points == old @points + [point]

  (@low.times[@count], @low.totals[@count]) = (time, total)
  @count += 1
  @points = proof_only(@points + [point])
}

// Adds those of a row's points whose bits are set. The row is `source[at..]`.
pub inline fn Chain.push_marked(
  edit self,
  times: [u32],
  totals: [u32],
  marks: u16,
  source: ProofOnly<List<Point>>,
  at: Size,
) {
  proved require times.size == lanes, are_lanes_of(times, totals, marks, source, at)
  proved require @count + marked(source, at, marks, lanes).size <= capacity
  claim @points == old @points + marked(source, at, marks, lanes)

  var count = @count
  for half in 0..2 {
    spec so_far = @points + marked(source, at, marks, 8 * half)

    proof marked_by_halves(source, at, marks, half, 8)
    count = @low.store_marked(
      count,
      eight(times, 8 * half),
      eight(totals, 8 * half),
      half_of(marks, half),
      proof_only(Move { so_far, source, at: at + 8 * half }),
    )
  }

  @count = count
  @points = proof_only(@points + marked(source, at, marks, lanes))
}

pub simd fn Chain.thin(
  edit self,
  side: Side,
  reach: ByteCount,
  origin: ProofOnly<Point>,
  excerpt: ProofOnly<Excerpt>,
) {
  proved require excerpt.is_outlined_by(@points, side, reach), thinning.is_sorted(excerpt.dues)
  proved require every point in @points { is_near(origin, point) }
  claim excerpt.is_outlined_by(@points, side, reach)
  claim every point in @points { is_near(origin, point) }

  near = u32(min(reach, 1 << 31))
  while @count > 2 {
    invariant excerpt.is_outlined_by(@points, side, reach)
    invariant every point in @points { is_near(origin, point) }

    count = @count
    spec all = @points
    match side {
      :floor => @low.mark_jutting(count, near, :floor, edit @marks, @points, proof_only(reach))
      :ceiling => @low.mark_jutting(count, near, :ceiling, edit @marks, @points, proof_only(reach))
    }

    @keep_marked(proof_only(side), proof_only(reach))
    proof thinning.round_keeps_outline(@points, all, excerpt, side, reach)
    if count - @count <= count / 16 { break }
  }
}

pub simd fn Chain.copy_to(self, edit points: List<Point>, origin: Point) {
  proved require every point in @points { is_near(origin, point) }
  claim points == old points + @points

  (time, bytes) = (origin.time, origin.bytes)
  for i in 0..@count {
    points.push(Point {
      time: time + (@low.times[i] -% u32.wrap(time)),
      bytes: bytes + (@low.totals[i] -% u32.wrap(bytes)),
    })
  }
}

// Marks which points stay, from the second on.
inline fn LowBits.mark_jutting(
  self,
  count: Count,
  near: u32,
  side: Side,
  edit marks: [u16],
  points: ProofOnly<List<Point>>,
  reach: ProofOnly<Int>,
) {
  proved require count == points.size, count > 2, near <= reach, @starts_with(points)
  proved require every i in 1..count { is_near(points[i - 1], points[i]) }
  claim every row in 0..(count + lanes - 2) / lanes {
    row < marks.size and only_drops_hidden(marks[row], points, side, reach, row, count - 1)
  }

  for row in 0..(count + lanes - 2) / lanes {
    invariant every done in 0..row {
      done < marks.size and only_drops_hidden(marks[done], points, side, reach, done, count - 1)
    }

    marks[row] = @jutting_in(row, near, side)
    proof row_drops_hidden(self, marks[row], points, side, near, reach, row)
  }
}

inline fn LowBits.jutting_in(self, row: Size, reach: u32, side: Side) -> u16 {
  proved require row < capacity / lanes
  claim every k in 0..lanes {
    has_bit(result, k) or @looks_hidden(side, reach, row * lanes + k + 1)
  }

  var gaps = [[u32(0); lanes]; 2], rises = [[u32(0); lanes]; 2]
  for i in 0..2 {
    gaps[i] = steps_from(@times, row * lanes + i)
    rises[i] = steps_from(@totals, row * lanes + i)
  }

  (steep, gentle) = if side == :floor { (0, 1) } else { (1, 0) }
  juts = masks.bitmask_x16(
    k => u64(rises[steep][k]) * gaps[gentle][k] > u64(rises[gentle][k]) * gaps[steep][k]
  )
  far = masks.bitmask_x16(k => max(rises[0][k], rises[1][k]) >= reach)
  juts | far
}

inline fn steps_from(numbers: [u32], at: Size) -> [u32; lanes] {
  proved require at + lanes < numbers.size
  claim every k in 0..lanes { result[k] == numbers[at + k + 1] -% numbers[at + k] }

  var steps = [u32(0); lanes]
  for k in 0..lanes { steps[k] = numbers[at + k + 1] -% numbers[at + k] }
  steps
}

// The first and the last point always stay.
inline fn Chain.keep_marked(edit self, side: ProofOnly<Side>, reach: ProofOnly<Int>) {
  proved require @count > 2, is_rising(@points)
  proved require every row in 0..(@count + lanes - 2) / lanes {
    only_drops_hidden(@marks[row], @points, side, reach, row, @count - 1)
  }

  claim thins(@points, old @points, side, reach, old @points.size)

  last_row = (@count - 2) / lanes
  @marks[last_row] = ending_at(@marks[last_row], (@count - 2) % lanes)

  var count: Count = 1
  spec var kept = @points[..1]
  for row in 0..last_row + 1 {
    proof marked_row_thins(kept, @points, side, reach, row, @marks[row], lanes)
    count = @low.keep_row(count, 1 + row * lanes, @marks[row], proof_only(kept), @points)
    spec kept = kept + marked(@points, 1 + row * lanes, @marks[row], lanes)
  }

  @count = count
  @points = proof_only(kept)
}

// Moves the marked points of the row at `from` back to `to`, and returns where they end.
inline fn LowBits.keep_row(
  edit self,
  to: Count,
  from: Size,
  marks: u16,
  kept: ProofOnly<List<Point>>,
  source: ProofOnly<List<Point>>,
) -> Count {
  spec all = kept + marked(source, from, marks, lanes)
  proved require to == kept.size, @is_moving(kept, source, from), from <= capacity
  proved require every k in 0..lanes {
    if has_bit(marks, k) { from + k < source.size }
  }

  claim result == all.size and @is_moving(all, source, from + lanes)

  var count = to
  for half in 0..2 {
    spec so_far = kept + marked(source, from, marks, 8 * half)

    invariant count == so_far.size and @is_moving(so_far, source, from + 8 * half)

    at = from + 8 * half
    proof marked_by_halves(source, from, marks, half, 8)
    count = @store_marked(
      count,
      eight(@times, at),
      eight(@totals, at),
      half_of(marks, half),
      proof_only(Move { so_far, source, at }),
    )
  }

  count
}

// Sets this bit, and clears those above it.
inline fn ending_at(marks: u16, last: masks.Lane16) -> u16 {
  claim every k in 0..lanes {
    has_bit(result, k) == (k == last or (k < last and has_bit(marks, k)))
  }

  last_bit = u16(1) << last
  (marks & (last_bit - 1)) | last_bit
}

inline fn half_of(marks: u16, half: Size) -> u8 {
  require half < 2
  claim every k in 0..8 { has_bit(result, k) == has_bit(marks, 8 * half + k) }

  u8.wrap(marks >> (8 * half))
}

// Stores all eight, with the marked ones first, and returns where those end.
inline fn LowBits.store_marked(
  edit self,
  at: Count,
  times: [u32; 8],
  totals: [u32; 8],
  marks: u8,
  move: ProofOnly<Move>,
) -> Count {
  spec all = move.so_far + marked(move.source, move.at, marks, 8)
  proved require at == move.so_far.size, all.size <= capacity, @starts_with(move.so_far)
  proved require are_lanes_of(times, totals, marks, move.source, move.at)
  claim result == all.size and result <= at + 8 and @starts_with(all)
  claim every i in at + 8..capacity {
    @times[i] == (old @times)[i] and @totals[i] == (old @totals)[i]
  }

  order = set_bits[marks]
  store_in_order(edit @times, at, times, order)
  store_in_order(edit @totals, at, totals, order)
  proof table_finds_marked(times, totals, marks, move.source, move.at, 8)
  at + marks.count_ones()
}

inline fn store_in_order(edit numbers: [u32], at: Size, row: [u32; 8], order: [u8; 8]) {
  proved require at + 8 <= numbers.size
  claim every i, number in numbers {
    number == if at <= i < at + 8 { row[order[i - at] & 7] } else { (old numbers)[i] }
  }

  for k in 0..8 { numbers[at + k] = row[order[k] & 7] }
}

inline fn eight(numbers: [u32], at: Size) -> [u32; 8] {
  proved require at + 8 <= numbers.size
  claim every k in 0..8 { result[k] == numbers[at + k] }

  var row = [u32(0); 8]
  for k in 0..8 { row[k] = numbers[at + k] }
  row
}

fn positions_in(byte: Int) -> [u8; 8] {
  var positions = [u8(0); 8], count = 0
  for bit in 0..8 {
    positions[count] = u8(bit)
    count += (byte >> bit) & 1
  }

  positions
}
