// A first round of thinning, sixteen deadlines at a time, for frames that come at a steady pace.
//
// It applies the rule in outline.stet to the points 1, 2 and 4 places away, and to whole rows of
// sixteen that are further off. Since the gaps between deadlines are nearly equal, it can measure
// slopes in bytes per deadline and ignore times.
//
// A point of the floor is dropped if some slope behind it is no steeper than one ahead, and a point
// of the ceiling if it's the other way around.
import masks
import ./geometry { ByteCount, Side }

pub const capacity = 1 << 13

pub const lanes = 16
const max_rows = capacity / lanes

// Whole rows are compared with those up to this far away.
const row_levels = 6
const margin = 1 << row_levels

// Slopes are in bytes per 16 deadlines, so looking no further than this keeps them in 32 bits.
// Whatever that misses is left to the later rounds.
type Reach = u32 where it <= 1 << 26
const out_of_reach: u32 = 1 << 30

pub type Count = Int where 0 <= it <= capacity

// The shortest and the longest time from one deadline to the next.
pub data Gaps { least: Int, most: Int }

pub fn Gaps.include(edit self, other: Gaps) {
  (@least, @most) = (min(@least, other.least), max(@most, other.most))
}

// The gaps differ by at most one part in 2^shift.
type Jitter { shift: Int where 0 <= it < 32, rounding: u32 where it < 1 << 31 }

// For each row: looking one way from any of its points, there's a slope of at most `least`, and one
// of at least `most`.
type Slopes { least: [u32; max_rows] = [0; max_rows], most: [u32; max_rows] = [0; max_rows] }

// A row, with a bit for each of its totals whose point is kept.
type Marks { row: u16 where it < max_rows, floor: u16 = 0xffff, ceiling: u16 = 0xffff }

pub type Sieve {
  row_totals: [u32; max_rows + 2 * margin + lanes] = [0; max_rows + 2 * margin + lanes],
  behind: Slopes = Slopes {},
  ahead: Slopes = Slopes {},

  // A row whose frames are all at most this size has no point to keep.
  dull_sizes: [u32; max_rows] = [0; max_rows],
  kept: [Marks; max_rows] = [Marks { row: 0 }; max_rows],
  kept_count: Int where 0 <= it <= max_rows = 0,
}

pub inline fn Sieve.new() -> Sieve { Sieve {} }

// `totals` has the low 32 bits of the bytes due by each deadline. They have to rise, by less than
// 2^31 in all.
pub fn Sieve.sift(edit self, totals: [u32], gaps: Gaps, reach: ByteCount) {
  require totals.size <= capacity

  @kept_count = 0
  var unsifted = 0

  // Rows at the ends lack neighbors, and are kept whole.
  end_row = totals.size / lanes - 1
  if end_row > 1 and jitter_of(gaps) is some(jitter) {
    near = Reach(min(reach, 1 << 26))
    @keep_whole(0)
    @compare_rows(totals, end_row, jitter, near)
    @keep_lively_rows(totals, end_row)
    @compare_points(totals, jitter, near)
    unsifted = end_row
  }

  for row in unsifted..totals.size.ceil_div(lanes) { @keep_whole(row) }
}

// Visits each kept row's first index and marks, as far as `count` totals.
pub inline fn Sieve.each_row(self, side: Side, count: Count, visit: fn(Size, u16)) {
  for kept in @kept[..@kept_count] {
    at = Int(kept.row) * lanes
    var marks = if side == :floor { kept.floor } else { kept.ceiling }
    if count - at < lanes { marks &= (u16(1) << (count - at)) - 1 }
    visit(at, marks)
  }
}

fn Sieve.keep_whole(edit self, row: Size) {
  @kept[@kept_count] = Marks { row: u16(row) }
  @kept_count += 1
}

// Returns none if the pace is too uneven.
fn jitter_of(gaps: Gaps) -> Jitter? {
  if gaps.most == gaps.least { return Jitter { shift: 31, rounding: 0 } }
  if gaps.most > 2 * gaps.least { return none }

  shift = (gaps.least / (gaps.most - gaps.least)).bit_width() - 1
  Jitter { shift, rounding: (u32(1) << shift) - 1 }
}

// A slope that's no steeper than this one, even if its gaps are the shortest and this one's the
// longest. Slopes are below 2^31, so nothing wraps.
inline fn Jitter.discount(self, slope: u32) -> u32 { slope -% ((slope +% @rounding) >> @shift) }

simd fn Sieve.compare_rows(edit self, totals: [u32], end_row: Size, jitter: Jitter, reach: Reach) {
  require end_row < max_rows, end_row * lanes < totals.size

  // The margins are out of every row's reach.
  @row_totals[..margin].fill(totals[0] -% out_of_reach)
  for row in 0..=end_row { @row_totals[margin + row] = totals[row * lanes] }
  @row_totals[margin + end_row + 1..].fill(totals[end_row * lanes] +% out_of_reach)

  for group in 0..end_row.ceil_div(lanes) {
    first = group * lanes
    at = margin + first
    var behind = Bounds {}, ahead = Bounds {}
    for level in 1..=row_levels {
      rows = 1 << level
      for k in 0..lanes {
        (start, end) = (@row_totals[at + k], @row_totals[at + k + 1])
        (near, far) = (@row_totals[at + k + 1 - rows], @row_totals[at + k - rows])
        behind.note_most(k, (start -% near) >> level, end -% near < reach)
        behind.note_least(k, ((end -% far) >> level) + 1, end -% far < reach)
      }

      for k in 0..lanes {
        (start, end) = (@row_totals[at + k], @row_totals[at + k + 1])
        (near, far) = (@row_totals[at + k + rows], @row_totals[at + k + rows + 1])
        ahead.note_most(k, (near -% end) >> level, near -% start < reach)
        ahead.note_least(k, ((far -% start) >> level) + 1, far -% start < reach)
      }
    }

    for k in 0..lanes { @behind.least[first + k] = behind.least[k] }
    for k in 0..lanes { @behind.most[first + k] = behind.most[k] }
    for k in 0..lanes { @ahead.least[first + k] = ahead.least[k] }
    for k in 0..lanes { @ahead.most[first + k] = ahead.most[k] }
    for k in 0..lanes {
      @dull_sizes[first + k] = jitter.discount(min(behind.most[k], ahead.most[k])) / lanes
    }
  }
}

simd fn Sieve.keep_lively_rows(edit self, totals: [u32], end_row: Size) {
  require end_row < max_rows, end_row * lanes < totals.size

  var count: Size = 1
  for row in 1..end_row {
    at = row * lanes
    dull = @dull_sizes[row]
    large = masks.bitmask_x16(k => {
      max(totals[at + k] -% totals[at + k - 1], totals[at + k + 1] -% totals[at + k]) > dull
    })

    @kept[count].row = u16(row)
    count += Int(large != 0)
  }

  @kept_count = count
}

simd fn Sieve.compare_points(edit self, totals: [u32], jitter: Jitter, reach: Reach) {
  for i in 1..@kept_count {
    row = Int(@kept[i].row)
    around = totals[(row - 1) * lanes..(row + 2) * lanes]
    var behind = Bounds { least: [@behind.least[row]; lanes], most: [@behind.most[row]; lanes] }
    var ahead = Bounds { least: [@ahead.least[row]; lanes], most: [@ahead.most[row]; lanes] }
    look_both_ways(around, 1, reach, edit behind, edit ahead)
    look_both_ways(around, 2, reach, edit behind, edit ahead)
    look_both_ways(around, 4, reach, edit behind, edit ahead)

    @kept[i].floor = masks.bitmask_x16(k => behind.least[k] > jitter.discount(ahead.most[k]))
    @kept[i].ceiling = masks.bitmask_x16(k => ahead.least[k] > jitter.discount(behind.most[k]))
  }
}

// Notes the slopes from the middle one of three rows to the points `distance` places away.
inline fn look_both_ways(
  around: [u32],
  distance: Size,
  reach: Reach,
  edit behind: Bounds,
  edit ahead: Bounds,
) {
  // Only a rise that's out of reach can wrap when it's scaled, and that one is ignored.
  scale = u32(lanes / distance)
  for k in 0..lanes {
    rise = around[lanes + k] -% around[lanes + k - distance]
    behind.note_least(k, rise *% scale, rise < reach)
    behind.note_most(k, rise *% scale, rise < reach)
  }

  for k in 0..lanes {
    rise = around[lanes + k + distance] -% around[lanes + k]
    ahead.note_least(k, rise *% scale, rise < reach)
    ahead.note_most(k, rise *% scale, rise < reach)
  }
}

// The gentlest and the steepest slope that each lane has seen.
type Bounds { least: [u32; lanes] = [u32.max_value(); lanes], most: [u32; lanes] = [0; lanes] }

inline fn Bounds.note_least(edit self, lane: Size, slope: u32, is_in_reach: Bool) {
  @least[lane] = if is_in_reach { min(@least[lane], slope) } else { @least[lane] }
}

inline fn Bounds.note_most(edit self, lane: Size, slope: u32, is_in_reach: Bool) {
  @most[lane] = if is_in_reach { max(@most[lane], slope) } else { @most[lane] }
}
