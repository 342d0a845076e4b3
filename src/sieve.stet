// A first round of thinning, sixteen deadlines at a time, for frames that come at a steady pace.
//
// It applies the rule in outline.stet to the points 1, 2 and 4 places away, and to whole rows of
// sixteen that are further off. Since the gaps between deadlines are nearly equal, it can measure
// slopes in bytes per deadline and ignore times.
//
// A point of the floor is dropped if some slope behind it is no steeper than one ahead, and a point
// of the ceiling if it's the other way around.
part proofs/sieve

import masks
import ./geometry { ByteCount, Side }
import ./spec/thinning

pub const capacity = 1 << 13

pub const lanes = 16
const max_rows = capacity / lanes

// Whole rows are compared with those up to this far away.
const row_levels = 6
const margin = 1 << row_levels

// Slopes are in bytes per 16 deadlines, so looking no further than this keeps them in 32 bits.
// Whatever that misses is left to the later rounds.
type Reach = u32 where it <= 1 << 26
const out_of_reach: u32 = 1 << 30

pub type Count = Int where 0 <= it <= capacity

// The shortest and the longest time from one deadline to the next.
pub data Gaps { least: Int, most: Int }

pub fn Gaps.include(edit self, other: Gaps) {
  (@least, @most) = (min(@least, other.least), max(@most, other.most))
}

// The gaps differ by at most one part in 2^shift.
type Jitter { shift: Int where 0 <= it < 32, rounding: u32 where it < 1 << 31 }

// For each row: looking one way from any of its points, there's a slope of at most `least`, and one
// of at least `most`.
type Slopes { least: [u32; max_rows] = [0; max_rows], most: [u32; max_rows] = [0; max_rows] }

// A row, with a bit for each of its totals whose point is kept.
pub data Marks { row: u16 where it < max_rows, floor: u16 = 0xffff, ceiling: u16 = 0xffff }

pub inline fn Marks.of(self, side: Side) -> u16 {
  if side == :floor { @floor } else { @ceiling }
}

pub type Sieve {
  row_totals: [u32; max_rows + 2 * margin + lanes] = [0; max_rows + 2 * margin + lanes],
  behind: Slopes = Slopes {},
  ahead: Slopes = Slopes {},

  // A row whose frames are all at most this size has no point to keep.
  dull_sizes: [u32; max_rows] = [0; max_rows],
  pub readonly kept: [Marks; max_rows] = [Marks { row: 0 }; max_rows],
  pub readonly kept_count: Int where 0 <= it <= max_rows = 0,
}

pub inline fn Sieve.new() -> Sieve { Sieve {} }

// How far a total is above the first.
pub spec fn height(totals: [u32], i: Int) -> Int {
  opaque
  if 0 <= i < totals.size { totals[i] -% totals[0] } else { 0 }
}

pub spec fn are_rising(totals: [u32]) -> Bool {
  every later in 0..totals.size {
    0 <= height(totals, later) < 1 << 31
      and every earlier in 0..later { height(totals, earlier) < height(totals, later) }
  }
}

// Whether two other totals hide this one's point, whatever the times are, if they have these gaps.
pub spec fn is_dull(totals: [u32], gaps: Gaps, reach: Int, side: Side, i: Int) -> Bool {
  opaque
  any before in 0..i {
    any after in i + 1..totals.size - 1 {
      is_dull_between(totals, gaps, reach, side, before, i, after)
    }
  }
}

pub spec fn is_dull_between(
  totals: [u32],
  gaps: Gaps,
  reach: Int,
  side: Side,
  before: Int,
  i: Int,
  after: Int,
) -> Bool {
  rise = height(totals, i) - height(totals, before)
  next_rise = height(totals, after) - height(totals, i)
  (gap, next_gap) = if side == :floor { (gaps.least, gaps.most) } else { (gaps.most, gaps.least) }
  rise < reach
    and next_rise < reach
    and thinning.is_flush(side, rise, (i - before) * gap, next_rise, (after - i) * next_gap)
}

// Whether the kept rows are in order, and every point that they don't mark is dull.
pub spec fn Sieve.has_sifted(self, totals: [u32], gaps: Gaps, reach: Int, side: Side) -> Bool {
  rows = @kept[..@kept_count]
  are_in_order(rows, totals.size.ceil_div(lanes)) and every i in 0..totals.size {
    is_dull(totals, gaps, reach, side, i) or any marks in rows {
      marks.row == i / lanes and has_bit(marks.of(side), i % lanes)
    }
  }
}

pub spec fn are_in_order(rows: [Marks], end_row: Int) -> Bool {
  every later in 0..rows.size {
    rows[later].row < end_row and every earlier in 0..later { rows[earlier].row < rows[later].row }
  }
}

// `totals` has the low 32 bits of the bytes due by each deadline.
pub fn Sieve.sift(edit self, totals: [u32], gaps: Gaps, reach: ByteCount) {
  require totals.size <= capacity
  proved require are_rising(totals), totals.size < 2 or 0 <= gaps.least <= gaps.most
  claim every side: Side { @has_sifted(totals, gaps, reach, side) }

  @kept_count = 0
  var unsifted = 0
  spec batch = Batch { totals, gaps, reach }

  // Rows at the ends lack neighbors, and are kept whole.
  end_row = totals.size / lanes - 1
  if end_row > 1 and jitter_of(gaps) is some(jitter) {
    near = Reach(min(reach, 1 << 26))
    @keep_whole(0)
    @compare_rows(totals, end_row, jitter, near, proof_only(batch))
    @keep_lively_rows(totals, end_row, proof_only(batch))
    @compare_points(totals, jitter, near, proof_only(batch))
    unsifted = end_row
  }

  for row in unsifted..totals.size.ceil_div(lanes) {
    invariant @kept_count <= row and batch.is_sifted_by(@kept[..@kept_count], row)

    @keep_whole(row)
  }

  prove batch.is_sifted_by(@kept[..@kept_count], totals.size.ceil_div(lanes))
  prove every side: Side { @has_sifted(totals, gaps, reach, side) } by {
    unmarked_are_dull(batch, @kept[..@kept_count], side)
  }
}

// Leaves out the marks from the total `end` on.
pub inline fn Marks.before(self, side: Side, end: Count) -> u16 {
  claim every k in 0..lanes {
    has_bit(result, k) == (has_bit(@of(side), k) and @row * lanes + k < end)
  }

  count = end - Int(@row) * lanes
  if count < lanes { lowest_bits(@of(side), count) } else { @of(side) }
}

inline fn lowest_bits(marks: u16, count: masks.Lane16) -> u16 {
  claim every k in 0..lanes { has_bit(result, k) == (has_bit(marks, k) and k < count) }

  marks & ((u16(1) << count) - 1)
}

fn Sieve.keep_whole(edit self, row: Size) {
  require row < max_rows, @kept_count < max_rows
  claim @kept[..@kept_count] == (old @kept)[..old @kept_count] + [Marks { row: u16(row) }]

  @kept[@kept_count] = Marks { row: u16(row) }
  @kept_count += 1
}

// Returns none if the pace is too uneven.
fn jitter_of(gaps: Gaps) -> Jitter? {
  proved require 0 <= gaps.least <= gaps.most
  claim if result is some(jitter) { jitter.allows(gaps) }

  if gaps.most == gaps.least { return Jitter { shift: 31, rounding: 0 } }
  if gaps.most - gaps.least > gaps.least { return none }

  shift = (gaps.least / (gaps.most - gaps.least)).bit_width() - 1
  prove 1 << shift <= gaps.least / (gaps.most - gaps.least)
  Jitter { shift, rounding: (u32(1) << shift) - 1 }
}

// A slope that's no steeper than this one, even if its gaps are the shortest and this one's the
// longest. Slopes are below 2^31, so nothing wraps.
inline fn Jitter.discount(self, slope: u32) -> u32 { slope -% ((slope +% @rounding) >> @shift) }

simd fn Sieve.compare_rows(
  edit self,
  totals: [u32],
  end_row: Size,
  jitter: Jitter,
  reach: Reach,
  batch: ProofOnly<Batch>,
) {
  require end_row < max_rows, end_row * lanes < totals.size
  proved require batch.is_given_as(totals, jitter, reach), end_row == batch.end_row()
  claim every row in 0..end_row { @has_compared(batch, row) }

  note_row_totals(edit @row_totals, totals, end_row)
  for group in 0..end_row.ceil_div(lanes) {
    invariant every row in 0..group * lanes { @has_compared(batch, row) }

    first = group * lanes
    at = margin + first
    var behind = Bounds {}, ahead = Bounds {}
    for level in 1..=row_levels {
      invariant behind.are_of_rows(batch, :behind, first)
        and ahead.are_of_rows(batch, :ahead, first)

      rows = 1 << level
      for k in 0..lanes {
        proof slopes_to_rows_behind(batch, @row_totals, first + k, level)
        (start, end) = (@row_totals[at + k], @row_totals[at + k + 1])
        (near, far) = (@row_totals[at + k + 1 - rows], @row_totals[at + k - rows])
        behind.note_most(k, (start -% near) >> level, end -% near < reach)
        behind.note_least(k, ((end -% far) >> level) + 1, end -% far < reach)
      }

      for k in 0..lanes {
        proof slopes_to_rows_ahead(batch, @row_totals, first + k, level)
        (start, end) = (@row_totals[at + k], @row_totals[at + k + 1])
        (near, far) = (@row_totals[at + k + rows], @row_totals[at + k + rows + 1])
        ahead.note_most(k, (near -% end) >> level, near -% start < reach)
        ahead.note_least(k, ((far -% start) >> level) + 1, far -% start < reach)
      }
    }

    var dull = [u32(0); lanes]
    for k in 0..lanes {
      proof small_frames_are_dull(batch, jitter, first + k, behind.most[k], ahead.most[k])
      dull[k] = jitter.discount(min(behind.most[k], ahead.most[k])) / lanes
    }

    store_lanes(edit @behind.least, first, behind.least)
    store_lanes(edit @behind.most, first, behind.most)
    store_lanes(edit @ahead.least, first, ahead.least)
    store_lanes(edit @ahead.most, first, ahead.most)
    store_lanes(edit @dull_sizes, first, dull)
  }
}

// The margins are out of every row's reach.
inline fn note_row_totals(edit row_totals: [u32], totals: [u32], end_row: Size) {
  claim are_row_totals(row_totals, totals, end_row)

  row_totals[..margin].fill(totals[0] -% out_of_reach)
  for row in 0..=end_row { row_totals[margin + row] = totals[row * lanes] }
  row_totals[margin + end_row + 1..].fill(totals[end_row * lanes] +% out_of_reach)
}

pub inline fn store_lanes(edit numbers: [u32], at: Size, row: [u32; lanes]) {
  require at + lanes <= numbers.size
  claim every i, number in numbers {
    number == if at <= i < at + lanes { row[i - at] } else { (old numbers)[i] }
  }

  for k in 0..lanes { numbers[at + k] = row[k] }
}

simd fn Sieve.keep_lively_rows(edit self, totals: [u32], end_row: Size, batch: ProofOnly<Batch>) {
  require end_row < max_rows, end_row * lanes < totals.size
  proved require totals == batch.totals,
    end_row == batch.end_row(),
    end_row > 0,
    @kept[0] == Marks { row: 0 }
  proved require every row in 0..end_row { batch.is_dull_size(row, @dull_sizes[row]) }
  claim @kept_count <= end_row
  claim batch.has_lively_rows_in(@kept[..@kept_count], end_row) and @kept[0] == Marks { row: 0 }

  var count: Size = 1
  for row in 1..end_row {
    at = row * lanes
    dull = @dull_sizes[row]
    large = masks.bitmask_x16(k => {
      max(totals[at + k] -% totals[at + k - 1], totals[at + k + 1] -% totals[at + k]) > dull
    })

    @kept[count].row = u16(row)
    count += Int(large != 0)
  }

  @kept_count = count
}

simd fn Sieve.compare_points(
  edit self,
  totals: [u32],
  jitter: Jitter,
  reach: Reach,
  batch: ProofOnly<Batch>,
) {
  proved require batch.is_given_as(totals, jitter, reach), @kept[0] == Marks { row: 0 }
  proved require batch.has_lively_rows_in(@kept[..@kept_count], batch.end_row())
  proved require every row in 0..batch.end_row() { @has_compared(batch, row) }
  claim batch.is_sifted_by(@kept[..@kept_count], batch.end_row())

  for i in 1..@kept_count {
    row = Int(@kept[i].row)
    around = totals[(row - 1) * lanes..(row + 2) * lanes]
    var behind = Bounds { least: [@behind.least[row]; lanes], most: [@behind.most[row]; lanes] }
    var ahead = Bounds { least: [@ahead.least[row]; lanes], most: [@ahead.most[row]; lanes] }
    look_both_ways(around, 1, reach, edit behind, edit ahead, batch, row)
    look_both_ways(around, 2, reach, edit behind, edit ahead, batch, row)
    look_both_ways(around, 4, reach, edit behind, edit ahead, batch, row)

    @kept[i].floor = masks.bitmask_x16(k => behind.least[k] > jitter.discount(ahead.most[k]))
    @kept[i].ceiling = masks.bitmask_x16(k => ahead.least[k] > jitter.discount(behind.most[k]))
    proof slopes_mark_row(batch, jitter, @kept[i], behind, ahead)
  }
}

// Notes the slopes from the middle one of three rows to the points `distance` places away.
inline fn look_both_ways(
  around: [u32],
  distance: Size,
  reach: Reach,
  edit behind: Bounds,
  edit ahead: Bounds,
  batch: ProofOnly<Batch>,
  row: Size,
) {
  proved require batch.is_around(around, row), reach == batch.near(), distance is 1 | 2 | 4
  proved require behind.are_of_points(batch, :behind, row), ahead.are_of_points(batch, :ahead, row)
  claim behind.are_of_points(batch, :behind, row) and ahead.are_of_points(batch, :ahead, row)

  // Only a rise that's out of reach can wrap when it's scaled, and that one is ignored.
  scale = u32(lanes / distance)
  for k in 0..lanes {
    proof slope_to_neighbor(batch, row * lanes + k - distance, distance)
    rise = around[lanes + k] -% around[lanes + k - distance]
    behind.note_least(k, rise *% scale, rise < reach)
    behind.note_most(k, rise *% scale, rise < reach)
  }

  for k in 0..lanes {
    proof slope_to_neighbor(batch, row * lanes + k, distance)
    rise = around[lanes + k + distance] -% around[lanes + k]
    ahead.note_least(k, rise *% scale, rise < reach)
    ahead.note_most(k, rise *% scale, rise < reach)
  }
}

// The gentlest and the steepest slope that each lane has seen.
type Bounds { least: [u32; lanes] = [u32.max_value(); lanes], most: [u32; lanes] = [0; lanes] }

inline fn Bounds.note_least(edit self, lane: Size, slope: u32, is_in_reach: Bool) {
  @least[lane] = if is_in_reach { min(@least[lane], slope) } else { @least[lane] }
}

inline fn Bounds.note_most(edit self, lane: Size, slope: u32, is_in_reach: Bool) {
  @most[lane] = if is_in_reach { max(@most[lane], slope) } else { @most[lane] }
}
