// Parses a run of lines that share a layout, sixteen at a time.
//
// A first pass copies each line's head and tail to fixed places, and a second turns those into
// numbers. Neither branches on a line's contents. What's wrong with a run only shows at its end,
// and the caller then parses its lines one by one.
part proofs/taking_lines

import masks
import ./geometry { ByteCount }
import ./layout { Layout, Pattern, head_bytes, tail_bytes }
import ./sieve { Gaps }
import ./tally { Tally }
import ./window { Deadlines, Run, max_span }

// A run can only start this far into the text, since a head may begin before its line does.
pub const lead_in = head_bytes

const lanes = 16
const block_bytes = 64

// A run ends with the block that takes it to this many lines.
const run_lines = 500

// The room that a run needs, with the spare slots that are written past its end.
pub const slots = 592

// Once it's XORed with '0', a blank or a comma has this bit set, and a digit doesn't.
const separator_bits: u64 = 0x1010_1010_1010_1010

pub type RunParser {
  heads: [u8; head_bytes * slots] = [0; head_bytes * slots],
  tails: [u8; tail_bytes * slots] = [0; tail_bytes * slots],
  line_count: Int where 0 <= it < run_lines + block_bytes = 0,
  byte_count: Size = 0,
  pub readonly lines: ProofOnly<Lines> = proof_only(Lines {}),
}

// Some lines of a text. The last of the `starts` is where they end.
pub spec data Lines { text: List<u8> = [], starts: List<Int> = [] }

pub spec fn Lines.are_between(self, start: Int, end: Int) -> Bool {
  @starts.first() == start and @starts.last() == end and 0 <= start <= end <= @text.size
}

// Whether the lines' heads and tails are in their places.
pub spec fn RunParser.has_taken(self, shape: Layout) -> Bool {
  @lines.starts.size == @line_count + 1
    and @byte_count == @lines.starts[@line_count] - @lines.starts[0]
    and @lines.are_whole()
    and @has_copied(shape.size_at)
}

pub inline fn RunParser.new() -> RunParser { RunParser {} }

// Takes some whole lines from `start` on, and returns where they end. It takes none from the last
// few dozen bytes of the text.
pub simd fn RunParser.take_lines(edit self, text: [u8], start: Size, shape: Layout) -> Size {
  require lead_in <= start <= text.size
  claim start <= result <= text.size
  claim if result > start {
    @has_taken(shape)
      and @lines.text == text
      and @lines.are_between(start, result)
      and text[result - 1] == '\n'
  }

  size_at = shape.size_at
  (@line_count, @lines) = (0, proof_only(Lines { text, starts: [start] }))
  if start + size_at > text.size { return start }
  @heads[..head_bytes].copy_from(text[start + size_at - head_bytes..start + size_at])

  var count: Size = 0, at = start
  while count < run_lines and at < text.size - block_bytes - head_bytes {
    invariant @lines.text == text and @lines.starts.size == count + 1 and @lines.starts[0] == start
    invariant @lines.are_whole() and @lines.are_all_before(at) and @has_copied(size_at)

    text.prefetch(at + 8 * block_bytes)
    block = text[at - lead_in..at + block_bytes + head_bytes + 1]
    var ends = masks.bitmask_x64(k => block[lead_in + k] == '\n')
    found = ends.count_ones()
    spec all = @lines.starts + starts_in(ends, at)
    proof block_adds_lines(@lines, at, ends)

    // Copying four whether or not there are that many avoids a branch that's hard to predict.
    @copy_four(block, size_at, count, edit ends, proof_only(at))
    if found > 4 {
      for group in 1..(found + 3) / 4 {
        invariant @lines.text == text and @lines.starts + starts_in(ends, at) == all
        invariant @is_ready_for(count + 4 * group, ends, size_at)

        @copy_four(block, size_at, count + 4 * group, edit ends, proof_only(at))
      }
    }

    prove starts_in(ends, at).size == 0 and @lines == Lines { text, starts: all }
    count += found
    at += block_bytes
  }

  @line_count = count
  @byte_count = if text[start..at].find_last('\n') is some(last) { last + 1 } else { 0 }
  proof last_line_ends_last(@lines, start, at, @byte_count)
  start + @byte_count
}

// For each of the next four line ends, copies that line's tail and the next line's head.
inline fn RunParser.copy_four(
  edit self,
  block: [u8],
  size_at: Size,
  slot: Size,
  edit ends: u64,
  at: ProofOnly<Int>,
) {
  proved require @is_ready_for(slot, ends, size_at),
    slot + 4 < slots,
    @lines.has_block(block, at),
    size_at <= head_bytes
  claim @is_ready_for(slot + 4, ends, size_at) and @lines.text == old @lines.text
  claim @lines.starts + starts_in(ends, at) == old @lines.starts + starts_in(old ends, at)

  shifted = block[size_at + 1..]
  for i in 0..4 {
    invariant @is_ready_for(slot + i, ends, size_at) and @lines.text == old @lines.text
    invariant @lines.starts + starts_in(ends, at) == old @lines.starts + starts_in(old ends, at)

    end = masks.first_set_bit(ends)
    proof unfold starts_in(ends, at)
    @lines = proof_only(
      if ends == 0 {
        @lines
      } else {
        Lines { text: @lines.text, starts: @lines.starts + [at + end + 1] }
      }
    )
    ends = masks.clear_first_set_bit(ends)
    copy_tail(edit @tails, slot + i, block, lead_in - tail_bytes + end)
    copy_head(edit @heads, slot + i + 1, shifted, end)
  }
}

inline fn copy_tail(edit tails: [u8], slot: Size, text: [u8], from: Size) {
  claim is_copied(tails, old tails, tail_bytes * slot, text, from, tail_bytes)

  tails.store_le64(tail_bytes * slot, text.load_le64(from))
}

inline fn copy_head(edit heads: [u8], slot: Size, text: [u8], from: Size) {
  claim is_copied(heads, old heads, head_bytes * slot, text, from, head_bytes)

  heads.chunk(slot, head_bytes).copy_from(text[from..from + head_bytes])
}

// Parses the lines that were taken into `out`, from `at` on, with totals that start from `before`.
// Returns none unless they all fit the layout, are in order, and fit in a window.
pub simd fn RunParser.parse(
  edit self,
  shape: Layout,
  before: ByteCount,
  edit out: Deadlines,
  at: Size,
) -> Run? {
  count = @line_count
  if count < 2 { return none }

  // Copies of the last line fill the last row.
  padded = count.round_up(lanes)
  for i in 0..lanes {
    @heads.copy16(head_bytes * (count - 1), head_bytes * (count + i))
    @tails.store_le64(tail_bytes * (count + i), @tails.load_le64(tail_bytes * (count - 1)))
  }

  edit times = out.times[at..at + slots]
  edit totals = out.totals[at..at + slots]
  (earliest, latest) = try @read_times(shape, padded / lanes, edit times)
  sizes = try @read_sizes(shape, padded / lanes, u32.wrap(before), edit totals)
  if max(latest - earliest, sizes.sum) > max_span { return none }

  // No line is shorter than its head and its size, so if their lengths add up, none is longer.
  last_tail = @tails.load_le64(tail_bytes * (count - 1)) ^ shape.tail.expected.load_le64(0)
  padding = (padded - count) * (bits_after_separator(last_tail, shape.has_cr) / 8)
  if count * (shape.size_at + 1) + sizes.length - padding != @byte_count { return none }

  gaps = gaps_between(times[..count])
  if gaps.least < 0 { return none }

  Run {
    tally: Tally {
      line_count: count,
      frame_count: count,
      first_due: earliest + (times[0] -% u32.wrap(earliest)),
      last_due: earliest + (times[count - 1] -% u32.wrap(earliest)),
      total_bytes: totals[count - 1] -% u32.wrap(before),
    },
    gaps,
    is_strict: gaps.least > 0 and sizes.least > 0,
    frames: proof_only([]),
  }
}

// Returns two times that all the due times are between.
inline fn RunParser.read_times(self, shape: Layout, rows: Size, edit times: [u32]) -> (Int, Int)? {
  head = copy shape.head
  (high_unit, low_unit) = (u32.wrap(shape.units[0]), u32.wrap(shape.units[1]))
  var worst = [u8(0); 64], highs = Extremes {}, lows = Extremes {}
  for row in 0..rows {
    heads = @heads.chunk(row, head_bytes * lanes)
    var halves = [[u32(0); lanes]; 2]
    for half in 0..2 {
      var digits = [[u8(0); 64]; 2]
      for i in 0..2 {
        for k in 0..64 {
          digits[i][k] = heads[128 * half + 64 * i + k] ^ head.expected[k]
        }
      }

      halves[half] = numbers(head, digits, edit worst)
    }

    var high = [u32(0); lanes], low = [u32(0); lanes]
    for k in 0..lanes { high[k] = halves[k / 8][lane_of(2 * k % lanes)] }
    for k in 0..lanes { low[k] = halves[k / 8][lane_of(2 * k % lanes + 1)] }
    highs.note(high)
    lows.note(low)
    for k in 0..lanes {
      times[row * lanes + k] = high[k] *% high_unit +% low[k] *% low_unit
    }
  }

  if not fits(head, worst) { return none }
  (
    highs.lowest() * shape.units[0] + lows.lowest() * shape.units[1],
    highs.highest() * shape.units[0] + lows.highest() * shape.units[1],
  )
}

// `length` is how many bytes of the text the sizes take, with any CRs.
type Sizes { sum: Int, least: Int, length: Int }

inline fn RunParser.read_sizes(
  self,
  shape: Layout,
  rows: Size,
  start: u32,
  edit out: [u32],
) -> Sizes? {
  tail = copy shape.tail
  has_cr = shape.has_cr
  var worst = [u8(0); 64], bit_counts = [u64(0); 8], extremes = Extremes {}
  var sums = [u32(0); lanes], totals = [start; lanes]
  for row in 0..rows {
    tails = @tails.chunk(row, tail_bytes * lanes)
    var digits = [[u8(0); 64]; 2]
    for i in 0..2 {
      var words = [u64(0); 8]
      for k in 0..8 {
        words[k] = tails.load_le64(64 * i + 8 * k) ^ tail.expected.load_le64(8 * k)
      }

      for k in 0..8 {
        bits = bits_after_separator(words[k], has_cr)
        bit_counts[k] = bit_counts[k] +% u64(bits)
        words[k] &= ~(u64.max_value() >> bits)
      }

      for k in 0..8 { digits[i].store_le64(8 * k, words[k]) }
    }

    shuffled = numbers(tail, digits, edit worst)
    var sizes = [u32(0); lanes]
    for k in 0..lanes { sizes[k] = shuffled[lane_of(k)] }
    extremes.note(sizes)

    // A lane's sum of seven-digit sizes can't wrap. The totals only do if the sum is too large.
    for k in 0..lanes { sums[k] = sums[k] +% sizes[k] }
    before = totals[lanes - 1]
    totals = add_earlier(add_earlier(add_earlier(add_earlier(sizes, 1), 2), 4), 8)
    for k in 0..lanes { totals[k] = totals[k] +% before }
    for k in 0..lanes { out[row * lanes + k] = totals[k] }
  }

  if not fits(tail, worst) { return none }
  length = Int(bit_counts.sum()) / 8
  Sizes { sum: sums.sum(sum => Int(sum)), least: extremes.lowest(), length }
}

// The last byte before the line's ending always counts as a digit, and the tail's first never does.
// Where that's wrong, the digits or the length won't fit.
inline fn bits_after_separator(tail: u64, has_cr: Bool) -> Int {
  ((tail & (separator_bits >> if has_cr { 16 } else { 8 })) | 0x10).leading_zeros() & 56
}

// Reads each eight digits as a number, and keeps the largest byte seen in each place.
inline fn numbers(pattern: Pattern, digits: [[u8; 64]; 2], edit worst: [u8; 64]) -> [u32; lanes] {
  var wide = [[i32(0); lanes]; 2]
  for i in 0..2 {
    for k in 0..64 { worst[k] = max(worst[k], digits[i][k]) }

    // The clamps are part of the instructions, and only affect bytes that don't fit.
    var pairs = [i16(0); 32]
    for k in 0..32 {
      pair = i32(digits[i][2 * k]) * pattern.byte_weights[2 * k]
        + i32(digits[i][2 * k + 1]) * pattern.byte_weights[2 * k + 1]
      pairs[k] = i16(pair.clamp(-32_768, 32_767))
    }

    for k in 0..lanes { wide[i][k] = join(pairs, pattern.pair_weights, k) }
  }

  var quads = [i16(0); 32], all = [u32(0); lanes]
  for k in 0..32 {
    quads[k] = i16(wide[k / 4 % 2][k / 8 * 4 + k % 4].clamp(-32_768, 32_767))
  }

  for k in 0..lanes { all[k] = u32.wrap(join(quads, pattern.quad_weights, k)) }
  all
}

// Where `numbers` leaves each of its sixteen, since narrowing two vectors interleaves them.
inline fn lane_of(number: Size) -> Size { number % 8 / 2 * 4 + number / 8 * 2 + number % 2 }

inline fn join(parts: [i16; 32], weights: [i16; 32], k: Size) -> i32 {
  i32(parts[2 * k]) * weights[2 * k] +% i32(parts[2 * k + 1]) * weights[2 * k + 1]
}

inline fn fits(pattern: Pattern, worst: [u8; 64]) -> Bool {
  masks.bitmask_x64(k => worst[k] > pattern.limits[k]) == 0
}

inline fn add_earlier(row: [u32; lanes], distance: Size) -> [u32; lanes] {
  var sums = [u32(0); lanes]
  for k in 0..lanes {
    sums[k] = if k >= distance { row[k - distance] } else { 0 }
  }

  for k in 0..lanes { sums[k] = sums[k] +% row[k] }
  sums
}

// The times are within 2^31 of each other, so their low bits give the gaps exactly.
inline fn gaps_between(times: [u32]) -> Gaps {
  var least = i32.max_value(), most = i32(0)
  for i in 1..times.size {
    gap = i32.wrap(times[i] -% times[i - 1])
    (least, most) = (min(least, gap), max(most, gap))
  }

  Gaps { least, most }
}

type Extremes { least: [u32; lanes] = [u32.max_value(); lanes], most: [u32; lanes] = [0; lanes] }

inline fn Extremes.note(edit self, row: [u32; lanes]) {
  for k in 0..lanes { @least[k] = min(@least[k], row[k]) }
  for k in 0..lanes { @most[k] = max(@most[k], row[k]) }
}

inline fn Extremes.lowest(self) -> Int {
  var lowest = u32.max_value()
  for k in 0..lanes { lowest = min(lowest, @least[k]) }
  lowest
}

inline fn Extremes.highest(self) -> Int {
  var highest = u32(0)
  for k in 0..lanes { highest = max(highest, @most[k]) }
  highest
}
