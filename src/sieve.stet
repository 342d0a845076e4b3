// A first round of thinning, sixteen deadlines at a time, for frames that come at a steady pace.
//
// It applies the rule in outline.stet to the points 1, 2, 4 and so on places away. Since the gaps
// between deadlines are nearly equal, it can measure slopes in bytes per deadline and ignore times.
// A point of the floor is dropped if some slope behind it is no steeper than one ahead, and a point
// of the ceiling if it's the other way around.
import masks
import ./geometry { ByteCount, Side }

pub const capacity = 1 << 13

const lanes = 16
const max_rows = capacity / lanes

// Whole rows are compared with those up to this far away.
const row_levels = 6
const margin = 1 << row_levels

// Slopes are in bytes per 16 deadlines, so looking no further than this keeps them in 32 bits.
// Whatever that misses is left to the later rounds.
type Reach = u32 where it <= 1 << 26
const out_of_reach: u32 = 1 << 30

pub type Count = Int where 0 <= it <= capacity

// The shortest and the longest time from one deadline to the next.
pub data Gaps { least: Int, most: Int }

pub fn Gaps.include(edit self, other: Gaps) {
  (@least, @most) = (min(@least, other.least), max(@most, other.most))
}

// The gaps differ by at most one part in 2^shift.
type Jitter { shift: Int where 0 <= it < 32, rounding: u32 where it < 1 << 31 }

// For each row: looking one way from any of its points, there's a slope of at most `least`, and one
// of at least `most`.
type Slopes { least: [u32; max_rows] = [0; max_rows], most: [u32; max_rows] = [0; max_rows] }

pub type Sieve {
  row_totals: [u32; max_rows + 2 * margin + lanes] = [0; max_rows + 2 * margin + lanes],
  behind: Slopes = Slopes {},
  ahead: Slopes = Slopes {},

  // A row whose frames are all at most this size has no point to keep.
  dull_sizes: [u32; max_rows] = [0; max_rows],
  lively_rows: [u16; max_rows] = [0; max_rows],

  // A bit for each total whose point is kept.
  floor: [u8; capacity / 8] = [0; capacity / 8],
  ceiling: [u8; capacity / 8] = [0; capacity / 8],
}

pub fn Sieve.new() -> Sieve { Sieve {} }

// Each total is the height of the floor at its own deadline, and of the ceiling at the next. They
// have to rise, and stay below 2^31.
pub fn Sieve.sift(edit self, totals: [u32], gaps: Gaps, reach: ByteCount) {
  require totals.size <= capacity

  @floor.fill(0xff)
  @ceiling.fill(0xff)

  // Rows at the ends lack neighbors, and are kept.
  end_row = totals.size / lanes - 1
  if end_row < 2 { return }
  jitter = jitter_of(gaps) else return
  near = Reach(min(reach, 1 << 26))

  @floor[2..2 * end_row].fill(0)
  @ceiling[2..2 * end_row].fill(0)
  @compare_rows(totals, end_row, jitter, near)
  @compare_points(totals, @find_lively_rows(totals, end_row), jitter, near)
}

// Visits the index of each total below `count` whose point is kept.
pub inline fn Sieve.each_kept(self, side: Side, count: Count, visit: fn(Size)) {
  bits = if side == :floor { @floor[..] } else { @ceiling[..] }
  for word in 0..count.ceil_div(64) {
    var kept = bits.load_le64(8 * word)
    if count - 64 * word < 64 { kept &= (u64(1) << (count - 64 * word)) - 1 }
    while kept != 0 {
      visit(64 * word + masks.first_set_bit(kept))
      kept = masks.clear_first_set_bit(kept)
    }
  }
}

// Returns none if the pace is too uneven.
fn jitter_of(gaps: Gaps) -> Jitter? {
  if gaps.most == gaps.least { return Jitter { shift: 31, rounding: 0 } }
  if gaps.most > 2 * gaps.least { return none }

  shift = (gaps.least / (gaps.most - gaps.least)).bit_width() - 1
  Jitter { shift, rounding: (u32(1) << shift) - 1 }
}

// A slope that's no steeper than this one, even if its gaps are the shortest and this one's the
// longest. Slopes are below 2^31, so nothing wraps.
inline fn Jitter.discount(self, slope: u32) -> u32 { slope -% ((slope +% @rounding) >> @shift) }

simd fn Sieve.compare_rows(edit self, totals: [u32], end_row: Size, jitter: Jitter, reach: Reach) {
  require end_row < max_rows, end_row * lanes < totals.size

  // Differences wrap around, which puts the margins out of every row's reach.
  @row_totals[..margin].fill(0 -% out_of_reach)
  for row in 0..=end_row { @row_totals[margin + row] = totals[row * lanes] }
  @row_totals[margin + end_row + 1..].fill(3 * out_of_reach)

  for group in 0..end_row.ceil_div(lanes) {
    first = group * lanes
    at = margin + first
    var behind = Bounds {}, ahead = Bounds {}
    for level in 1..=row_levels {
      rows = 1 << level
      for k in 0..lanes {
        (start, end) = (@row_totals[at + k], @row_totals[at + k + 1])
        (near, far) = (@row_totals[at + k + 1 - rows], @row_totals[at + k - rows])
        behind.note_most(k, (start -% near) >> level, end -% near < reach)
        behind.note_least(k, ((end -% far) >> level) + 1, end -% far < reach)
      }

      for k in 0..lanes {
        (start, end) = (@row_totals[at + k], @row_totals[at + k + 1])
        (near, far) = (@row_totals[at + k + rows], @row_totals[at + k + rows + 1])
        ahead.note_most(k, (near -% end) >> level, near -% start < reach)
        ahead.note_least(k, ((far -% start) >> level) + 1, far -% start < reach)
      }
    }

    for k in 0..lanes { @behind.least[first + k] = behind.least[k] }
    for k in 0..lanes { @behind.most[first + k] = behind.most[k] }
    for k in 0..lanes { @ahead.least[first + k] = ahead.least[k] }
    for k in 0..lanes { @ahead.most[first + k] = ahead.most[k] }
    for k in 0..lanes {
      @dull_sizes[first + k] = jitter.discount(min(behind.most[k], ahead.most[k])) / lanes
    }
  }
}

// Lists the rows that aren't dull, and returns their count.
simd fn Sieve.find_lively_rows(edit self, totals: [u32], end_row: Size) -> Size {
  require end_row < max_rows, end_row * lanes < totals.size

  var count: Size = 0
  for row in 1..end_row {
    at = row * lanes
    dull = @dull_sizes[row]
    large = masks.bitmask_x16(k => {
      max(totals[at + k] -% totals[at + k - 1], totals[at + k + 1] -% totals[at + k]) > dull
    })

    @lively_rows[count] = u16(row)
    count += Int(large != 0)
  }

  count
}

simd fn Sieve.compare_points(edit self, totals: [u32], count: Size, jitter: Jitter, reach: Reach) {
  for i in 0..count {
    row = Int(@lively_rows[i])
    around = totals[(row - 1) * lanes..(row + 2) * lanes]
    var behind = Bounds { least: [@behind.least[row]; lanes], most: [@behind.most[row]; lanes] }
    var ahead = Bounds { least: [@ahead.least[row]; lanes], most: [@ahead.most[row]; lanes] }
    look_both_ways(around, 1, reach, edit behind, edit ahead)
    look_both_ways(around, 2, reach, edit behind, edit ahead)
    look_both_ways(around, 4, reach, edit behind, edit ahead)
    look_both_ways(around, 8, reach, edit behind, edit ahead)
    look_both_ways(around, 16, reach, edit behind, edit ahead)

    @floor.store_le16(
      2 * row,
      masks.bitmask_x16(k => behind.least[k] > jitter.discount(ahead.most[k])),
    )
    @ceiling.store_le16(
      2 * row,
      masks.bitmask_x16(k => ahead.least[k] > jitter.discount(behind.most[k])),
    )
  }
}

// Notes the slopes from the middle one of three rows to the points `distance` places away.
inline fn look_both_ways(
  around: [u32],
  distance: Size,
  reach: Reach,
  edit behind: Bounds,
  edit ahead: Bounds,
) {
  scale = u32(lanes / distance)
  for k in 0..lanes {
    rise = around[lanes + k] -% around[lanes + k - distance]
    behind.note_least(k, rise *% scale, rise < reach)
    behind.note_most(k, rise *% scale, rise < reach)
  }

  for k in 0..lanes {
    rise = around[lanes + k + distance] -% around[lanes + k]
    ahead.note_least(k, rise *% scale, rise < reach)
    ahead.note_most(k, rise *% scale, rise < reach)
  }
}

// The gentlest and the steepest slope that each lane has seen.
type Bounds { least: [u32; lanes] = [u32.max_value(); lanes], most: [u32; lanes] = [0; lanes] }

inline fn Bounds.note_least(edit self, lane: Size, slope: u32, is_in_reach: Bool) {
  @least[lane] = if is_in_reach { min(@least[lane], slope) } else { @least[lane] }
}

inline fn Bounds.note_most(edit self, lane: Size, slope: u32, is_in_reach: Bool) {
  @most[lane] = if is_in_reach { max(@most[lane], slope) } else { @most[lane] }
}
