// Parses a streak of lines that share a layout, sixteen at a time.
//
// A first pass copies each line's head and tail to fixed places, and a second turns those into
// numbers. Neither branches on a line's contents. What's wrong with a streak only shows at its end,
// and the caller then parses its lines one by one.
part proofs/taking_lines, proofs/digits, proofs/streaks

import masks
import ./frame_list { Frame }
import ./geometry { ByteCount }
import ./layout { Layout, Pattern, head_bytes, scale, tail_bytes }
import ./sieve { Gaps, store_lanes }
import ./spec/format { byte_of }
import ./spec/rules { size_of }
import ./tally { Tally }
import ./window { Deadlines, Streak, max_span }

// A streak can only start this far into the text, since a head may begin before its line does.
pub const lead_in = head_bytes

const lanes = 16
const block_bytes = 64

// A streak ends with the block that takes it to this many lines.
const streak_lines = 500

// The room that a streak needs, with the spare slots that are written past its end.
pub const slots = 592

type Rows = Int where 0 < it < slots / lanes

// Once it's XORed with '0', a blank or a comma has this bit set, and a digit doesn't.
const separator_bits: u64 = 0x1010_1010_1010_1010

pub type StreakParser {
  heads: [u8; head_bytes * slots] = [0; head_bytes * slots],
  tails: [u8; tail_bytes * slots] = [0; tail_bytes * slots],
  line_count: Int where 0 <= it < streak_lines + block_bytes = 0,
  byte_count: Size = 0,
  pub readonly lines: ProofOnly<Lines> = proof_only(Lines {}),
}

// Some lines of a text. The last of the `starts` is where they end.
pub spec data Lines { text: List<u8> = [], starts: List<Int> = [] }

pub spec fn Lines.are_between(self, start: Int, end: Int) -> Bool {
  @starts.first() == start and @starts.last() == end and 0 <= start <= end <= @text.size
}

pub spec fn Lines.whole(self) -> [u8] {
  (start, end) = (@starts.first() else 0, @starts.last() else 0)
  if @are_between(start, end) { @text[start..end] } else { [] }
}

// Whether the lines' heads and tails are in their places.
pub spec fn StreakParser.has_taken(self, shape: Layout) -> Bool {
  @lines.starts.size == @line_count + 1
    and @byte_count == @lines.starts[@line_count] - @lines.starts[0]
    and @lines.are_whole()
    and @has_copied(shape.size_at)
}

pub inline fn StreakParser.new() -> StreakParser { StreakParser {} }

// Takes some whole lines from `start` on, and returns where they end. It takes none from the last
// few dozen bytes of the text.
pub simd fn StreakParser.take_lines(edit self, text: [u8], start: Size, shape: Layout) -> Size {
  require lead_in <= start <= text.size
  claim never panics
  claim start <= result <= text.size
  claim if result > start {
    @has_taken(shape)
      and @lines.text == text
      and @lines.are_between(start, result)
      and text[result - 1] == '\n'
  }

  size_at = shape.size_at
  (@line_count, @lines) = (0, proof_only(Lines { text, starts: [start] }))
  if start + size_at > text.size { return start }
  @heads[..head_bytes].copy_from(text[start + size_at - head_bytes..start + size_at])

  var count: Size = 0, at = start
  while count < streak_lines and at < text.size - block_bytes - head_bytes {
    invariant @lines.text == text and @lines.starts.size == count + 1 and @lines.starts[0] == start
    invariant @lines.are_whole() and @lines.are_all_before(at) and @has_copied(size_at)

    text.prefetch(at + 8 * block_bytes)
    block = text[at - lead_in..at + block_bytes + head_bytes + 1]
    var ends = masks.bitmask_x64(k => block[lead_in + k] == '\n')
    found = ends.count_ones()
    spec all = @lines.starts + starts_in(ends, at)
    proof block_adds_lines(@lines, at, ends)

    // Copying four whether or not there are that many avoids a branch that's hard to predict.
    @copy_four(block, size_at, count, edit ends, proof_only(at))
    if found > 4 {
      for group in 1..(found + 3) / 4 {
        invariant @lines.text == text and @lines.starts + starts_in(ends, at) == all
        invariant @is_ready_for(count + 4 * group, ends, size_at)

        @copy_four(block, size_at, count + 4 * group, edit ends, proof_only(at))
      }
    }

    prove starts_in(ends, at).size == 0 and @lines == Lines { text, starts: all }
    count += found
    at += block_bytes
  }

  @line_count = count
  @byte_count = if text[start..at].find_last('\n') is some(last) { last + 1 } else { 0 }
  start + @byte_count
}

// For each of the next four line ends, copies that line's tail and the next line's head.
inline fn StreakParser.copy_four(
  edit self,
  block: [u8],
  size_at: Size,
  slot: Size,
  edit ends: u64,
  at: ProofOnly<Int>,
) {
  proved require @is_ready_for(slot, ends, size_at),
    slot + 4 < slots,
    @lines.has_block(block, at),
    size_at <= head_bytes
  claim @is_ready_for(slot + 4, ends, size_at) and @lines.text == old @lines.text
  claim @lines.starts + starts_in(ends, at) == old @lines.starts + starts_in(old ends, at)

  shifted = block[size_at + 1..]
  for i in 0..4 {
    invariant @is_ready_for(slot + i, ends, size_at) and @lines.text == old @lines.text

    end = masks.first_set_bit(ends)
    @lines = proof_only(
      if ends == 0 {
        @lines
      } else {
        Lines { text: @lines.text, starts: @lines.starts + [at + end + 1] }
      }
    )
    ends = masks.clear_first_set_bit(ends)
    copy_tail(edit @tails, slot + i, block, lead_in - tail_bytes + end)
    copy_head(edit @heads, slot + i + 1, shifted, end)
  }
}

inline fn copy_tail(edit tails: [u8], slot: Size, text: [u8], from: Size) {
  claim is_copied(tails, old tails, tail_bytes * slot, text, from, tail_bytes)

  tails.store_le64(tail_bytes * slot, text.load_le64(from))
}

inline fn copy_head(edit heads: [u8], slot: Size, text: [u8], from: Size) {
  claim is_copied(heads, old heads, head_bytes * slot, text, from, head_bytes)

  heads.chunk(slot, head_bytes).copy_from(text[from..from + head_bytes])
}

// Parses the lines that were taken into `out`, from `at` on, with totals that start from `before`.
// Returns none unless they all fit the layout, are in order, and fit in a window.
pub simd fn StreakParser.parse(
  edit self,
  shape: Layout,
  before: ByteCount,
  edit out: Deadlines,
  at: Size,
) -> Streak? {
  require at + slots <= sieve.capacity
  proved require @has_taken(shape)

  // The streak has exactly the frames that the lines spell out, and they're in order.
  claim if result is some(streak) {
    format.lists((old @lines).whole(), streak.frames) and streak.is_valid()
  }

  claim if result is some(streak) {
    out.has_streak(at, streak.frames, before) and streak.frames.size > 0
  }

  claim if result is some(streak) {
    max(streak.tally.last_due - streak.tally.first_due, streak.tally.total_bytes) <= max_span
  }

  claim out.agrees_with(old out, 0, at)
  claim never panics

  count = @line_count
  if count < 2 { return none }

  padded = count.round_up(lanes)
  @pad(proof_only(shape))
  spec parsed = Parsed { parser: self, shape }

  edit times = out.times[at..at + slots]
  edit totals = out.totals[at..at + slots]
  (earliest, latest) = try @read_times(shape, padded / lanes, edit times)
  sizes = try @read_sizes(shape, padded / lanes, u32.wrap(before), edit totals)
  if max(latest - earliest, sizes.sum) > max_span { return none }

  // No line is shorter than its head and its size, so if their lengths add up, none is longer.
  last_tail = @tails.load_le64(tail_bytes * (count - 1)) ^ shape.tail.expected.load_le64(0)
  proof padding_repeats_length(parsed, padded)
  padding = (padded - count) * (bits_after_separator(last_tail, shape.has_cr) / 8)
  if count * (shape.size_at + 1) + sizes.length - padding != @byte_count { return none }

  gaps = gaps_between(times[..count])
  if gaps.least < 0 { return none }

  spec frames = parsed.frames(count)
  proof lines_are_listed(parsed, count)
  proof sizes_add_up(parsed, padded)
  prove every i, frame in frames {
    earliest <= frame.due <= latest and times[i] == u32.wrap(frame.due)
  }

  prove every i in 0..count { totals[i] == (before + size_of(frames[..i + 1])) % (1 << 32) }
  proof low_bits_give_order(frames, times[..count], earliest, gaps)

  Streak {
    tally: Tally {
      line_count: count,
      frame_count: count,
      first_due: earliest + (times[0] -% u32.wrap(earliest)),
      last_due: earliest + (times[count - 1] -% u32.wrap(earliest)),
      total_bytes: totals[count - 1] -% u32.wrap(before),
    },
    gaps,
    is_strict: gaps.least > 0 and sizes.least > 0,
    frames: proof_only(frames),
  }
}

// Copies of the last line fill the last row.
inline fn StreakParser.pad(edit self, shape: ProofOnly<Layout>) {
  require @line_count > 0
  proved require @has_taken(shape)
  claim @has_slots(shape.size_at, @line_count + lanes)

  count = @line_count
  for slot in count..count + lanes {
    invariant @has_slots(shape.size_at, slot)

    repeat_head(edit @heads, head_bytes * (count - 1), head_bytes * slot)
    repeat_tail(edit @tails, tail_bytes * (count - 1), tail_bytes * slot)
  }
}

inline fn repeat_head(edit heads: [u8], from: Size, to: Size) {
  claim is_copied(heads, old heads, to, old heads, from, head_bytes)

  heads.copy16(from, to)
}

inline fn repeat_tail(edit tails: [u8], from: Size, to: Size) {
  claim is_copied(tails, old tails, to, old tails, from, tail_bytes)

  tails.store_le64(to, tails.load_le64(from))
}

// Returns two times that all the due times are between.
inline fn StreakParser.read_times(
  self,
  shape: Layout,
  rows: Rows,
  edit times: [u32],
) -> (Int, Int)? {
  spec all = head_digits(@heads, shape)
  require times.size == slots
  claim if result is some((earliest, latest)) {
    0 <= earliest <= latest <= geometry.max_micros
      and all_fit(shape.head, all, rows * lanes * head_bytes)
      and every slot in 0..rows * lanes {
        earliest <= due_in(shape, all, slot) <= latest
          and times[slot] == due_in(shape, all, slot) % (1 << 32)
      }
  }

  head = copy shape.head
  (high_unit, low_unit) = (u32.wrap(shape.units[0]), u32.wrap(shape.units[1]))
  var worst = [u8(0); 64], highs = Extremes {}, lows = Extremes {}
  for row in 0..rows {
    invariant if is_within(head, worst) {
      all_fit(head, all, row * lanes * head_bytes)
        and highs.are_of_half(head, all, 0, row)
        and lows.are_of_half(head, all, 1, row)
        and every slot in 0..row * lanes { times[slot] == due_in(shape, all, slot) % (1 << 32) }
    }

    (high, low) = @read_heads(head, row, edit worst, proof_only(all))
    highs.note(high)
    lows.note(low)
    var dues = [u32(0); lanes]
    for k in 0..lanes { dues[k] = high[k] *% high_unit +% low[k] *% low_unit }

    store_lanes(edit times, row * lanes, dues)
  }

  if not fits(head, worst) { return none }
  (least, most) = ([highs.lowest(), lows.lowest()], [highs.highest(), lows.highest()])
  proof extremes_bound_dues(shape, all, rows * lanes, least, most)
  (
    least[0] * shape.units[0] + least[1] * shape.units[1],
    most[0] * shape.units[0] + most[1] * shape.units[1],
  )
}

// Reads the two halves of each of a row's heads.
inline fn StreakParser.read_heads(
  self,
  head: Pattern,
  row: Size,
  edit worst: [u8; 64],
  all: ProofOnly<List<u8>>,
) -> ([u32; lanes], [u32; lanes]) {
  require row < slots / lanes
  proved require head.is_weighted(), repeats(head), are_head_digits(all, @heads, head)
  proved require if is_within(head, worst) { all_fit(head, all, row * lanes * head_bytes) }
  claim if is_within(head, worst) {
    is_within(head, old worst)
      and all_fit(head, all, (row + 1) * lanes * head_bytes)
      and are_halves(result.0, head, all, 0, row)
      and are_halves(result.1, head, all, 1, row)
  }

  at = row * lanes * head_bytes
  halves = [
    numbers(head, [@head_block(head, at), @head_block(head, at + 64)], edit worst, all, at),
    numbers(
      head,
      [@head_block(head, at + 128), @head_block(head, at + 192)],
      edit worst,
      all,
      at + 128,
    ),
  ]

  var high = [u32(0); lanes], low = [u32(0); lanes]
  for k in 0..lanes { high[k] = halves[k / 8][lane_of(2 * k % lanes)] }
  for k in 0..lanes { low[k] = halves[k / 8][lane_of(2 * k % lanes + 1)] }
  proof if is_within(head, worst) {
    prove every k in 0..lanes {
      is_half(high[k], head, all, 0, row * lanes + k)
        and is_half(low[k], head, all, 1, row * lanes + k)
    } by {
      number_is_below_scale(head, all, 2 * (row * lanes + k))
      number_is_below_scale(head, all, 2 * (row * lanes + k) + 1)
    }
  }

  (high, low)
}

inline fn StreakParser.head_block(self, head: Pattern, at: Size) -> [u8; 64] {
  require at + 64 <= head_bytes * slots
  claim every k in 0..64 { result[k] == @heads[at + k] ^ head.expected[k] }

  var digits = [u8(0); 64]
  for k in 0..64 { digits[k] = @heads[at + k] ^ head.expected[k] }
  digits
}

// `length` is how many bytes of the text the sizes take, with any CRs.
type Sizes { sum: Int, least: Int, length: Int }

inline fn StreakParser.read_sizes(
  self,
  shape: Layout,
  rows: Rows,
  start: u32,
  edit out: [u32],
) -> Sizes? {
  spec all = tail_digits(@tails, shape)
  require out.size == slots
  claim if result is some(sizes) {
    all_fit(shape.tail, all, rows * lanes * tail_bytes)
      and sizes.sum == total_in(shape.tail, all, rows * lanes)
      and sizes.length == length_in(@tails, shape, rows * lanes)
      and every slot in 0..rows * lanes {
        sizes.least <= number_at(shape.tail, all, slot)
          and out[slot] == (start + total_in(shape.tail, all, slot + 1)) % (1 << 32)
      }
  }

  tail = copy shape.tail
  has_cr = shape.has_cr
  var worst = [u8(0); 64], bit_counts = [u64(0); 8], extremes = Extremes {}
  var sums = [u32(0); lanes], totals = [start; lanes]
  for row in 0..rows {
    invariant are_bit_counts(bit_counts, @tails, shape, row * lanes)
    invariant if is_within(tail, worst) {
      all_fit(tail, all, row * lanes * tail_bytes)
        and sums.sum(sum => Int(sum)) == total_in(tail, all, row * lanes)
        and (every k in 0..lanes { sums[k] <= row * size_limit })
        and totals[lanes - 1] == (start + total_in(tail, all, row * lanes)) % (1 << 32)
        and every slot in 0..row * lanes {
          extremes.least[slot % lanes] <= number_at(tail, all, slot)
            and out[slot] == (start + total_in(tail, all, slot + 1)) % (1 << 32)
        }
    }

    slot = row * lanes
    digits = [
      @tail_block(tail, has_cr, slot, edit bit_counts, proof_only(shape)),
      @tail_block(tail, has_cr, slot + 8, edit bit_counts, proof_only(shape)),
    ]

    shuffled = numbers(tail, digits, edit worst, proof_only(all), slot * tail_bytes)
    var sizes = [u32(0); lanes]
    for k in 0..lanes { sizes[k] = shuffled[lane_of(k)] }
    extremes.note(sizes)
    proof if is_within(tail, worst) {
      row_adds_up(tail, all, slot, sizes, sums, totals[lanes - 1], start)
    }

    // A lane's sum of seven-digit sizes can't wrap. The totals only do if the sum is too large.
    sums = add_lanes(sums, sizes)
    totals = add_lanes(running_sums(sizes), [totals[lanes - 1]; lanes])
    store_lanes(edit out, slot, totals)
  }

  if not fits(tail, worst) { return none }
  length = Int(bit_counts.sum()) / 8
  Sizes { sum: sums.sum(sum => Int(sum)), least: extremes.lowest(), length }
}

// The digits of eight sizes, with zeros in front. Adds the bits that each takes to its lane's
// count.
inline fn StreakParser.tail_block(
  self,
  tail: Pattern,
  has_cr: Bool,
  slot: Size,
  edit bit_counts: [u64; 8],
  shape: ProofOnly<Layout>,
) -> [u8; 64] {
  require slot + 8 <= slots
  proved require tail == shape.tail, has_cr == shape.has_cr, slot % 8 == 0
  proved require are_bit_counts(bit_counts, @tails, shape, slot)
  claim are_bit_counts(bit_counts, @tails, shape, slot + 8)
  claim are_digits_at(result, tail_digits(@tails, shape), slot * tail_bytes)

  var words = [u64(0); 8], digits = [u8(0); 64]
  for k in 0..8 {
    invariant every done in 0..k { words[done] == tail_word(@tails, shape, slot + done) }

    words[k] = @tails.load_le64(tail_bytes * (slot + k)) ^ tail.expected.load_le64(8 * k)
  }

  for k in 0..8 {
    invariant every done in 0..k { words[done] == size_word(@tails, shape, slot + done) }
    invariant bit_counts.sum() == 8 * length_in(@tails, shape, slot + k)

    bits = bits_after_separator(words[k], has_cr)
    proof unfold size_length(@tails, shape, slot + k)
    bit_counts[k] = bit_counts[k] +% u64(bits)
    words[k] = top_bits(words[k], bits)
  }

  for k in 0..8 {
    invariant every at in 0..8 * k {
      digits[at] == tail_digits(@tails, shape)[slot * tail_bytes + at]
    }

    proof word_has_digits(@tails, shape, slot + k)
    store_word(edit digits, 8 * k, words[k])
  }

  digits
}

inline fn top_bits(word: u64, count: masks.Lane64) -> u64 { word & ~(u64.max_value() >> count) }

inline fn store_word(edit bytes: [u8], at: Size, word: u64) {
  require at + 8 <= bytes.size
  claim every i, byte in bytes {
    byte == if at <= i < at + 8 { byte_of(word, i - at) } else { (old bytes)[i] }
  }

  bytes.store_le64(at, word)
}

// The last byte before the line's ending always counts as a digit, and the tail's first never does.
// Where that's wrong, the digits or the length won't fit.
inline fn bits_after_separator(tail: u64, has_cr: Bool) -> Int {
  claim result % 8 == 0 and 8 + 8 * Int(has_cr) <= result <= 56

  ((tail & (separator_bits >> if has_cr { 16 } else { 8 })) | 0x10).leading_zeros() & 56
}

// Reads each eight digits as a number, and keeps the largest byte seen in each place. The digits
// are those of `all` from `at` on.
inline fn numbers(
  pattern: Pattern,
  digits: [[u8; 64]; 2],
  edit worst: [u8; 64],
  all: ProofOnly<List<u8>>,
  at: Size,
) -> [u32; lanes] {
  proved require pattern.is_weighted(), repeats(pattern), at % 128 == 0
  proved require are_digits_at(digits[0], all, at), are_digits_at(digits[1], all, at + 64)
  proved require if is_within(pattern, worst) { all_fit(pattern, all, at) }
  claim if is_within(pattern, worst) {
    is_within(pattern, old worst)
      and all_fit(pattern, all, at + 128)
      and every n in 0..lanes { result[lane_of(n)] == number_at(pattern, all, at / 8 + n) }
  }

  wide = [
    quads(pattern, digits[0], edit worst, all, at),
    quads(pattern, digits[1], edit worst, all, at + 64),
  ]
  var narrow = [i16(0); 32], joined = [u32(0); lanes]
  for k in 0..32 {
    narrow[k] = i16(wide[k / 4 % 2][k / 8 * 4 + k % 4].clamp(-32_768, 32_767))
  }

  for k in 0..lanes { joined[k] = u32.wrap(join(narrow, pattern.quad_weights, k)) }
  prove if is_within(pattern, worst) {
    every n in 0..lanes { joined[lane_of(n)] == number_at(pattern, all, at / 8 + n) }
  } by {
    prove every n in 0..lanes {
      u32.wrap(join(narrow, pattern.quad_weights, lane_of(n)))
        == number_at(pattern, all, at / 8 + n)
    } by {
      prove narrow[2 * lane_of(n)] == wide[n / 8][2 * (n % 8)]
          and narrow[2 * lane_of(n) + 1] == wide[n / 8][2 * (n % 8) + 1] by {
        cases n
      }

      quads_join(pattern, all, at, narrow, n)
    }
  }

  joined
}

// Reads each four digits as a number.
inline fn quads(
  pattern: Pattern,
  digits: [u8; 64],
  edit worst: [u8; 64],
  all: ProofOnly<List<u8>>,
  at: Size,
) -> [i32; lanes] {
  proved require pattern.is_weighted(), at % 64 == 0, are_digits_at(digits, all, at)
  proved require if is_within(pattern, worst) { all_fit(pattern, all, at) }
  claim if is_within(pattern, worst) {
    is_within(pattern, old worst) and all_fit(pattern, all, at + 64)
  }

  claim if is_within(pattern, worst) {
    every k in 0..lanes {
      result[k] == weighed(pattern, all, at + 4 * k, 4) and 0 <= result[k] < 10_000
    }
  }

  for k in 0..64 { worst[k] = max(worst[k], digits[k]) }
  prove if is_within(pattern, worst) { all_fit(pattern, all, at + 64) }

  var pairs = [i16(0); 32], joined = [i32(0); lanes]
  for k in 0..32 { pairs[k] = pair(digits, pattern.byte_weights, k) }
  for k in 0..lanes { joined[k] = join(pairs, pattern.pair_weights, k) }
  proof if is_within(pattern, worst) {
    prove every k in 0..lanes {
      joined[k] == weighed(pattern, all, at + 4 * k, 4) and 0 <= joined[k] < 10_000
    } by {
      pairs_join(pattern, all, at, digits, pairs, k)
    }
  }

  joined
}

// The clamp is part of the instruction, and only affects bytes that don't fit.
inline fn pair(digits: [u8; 64], weights: [i8; 64], k: masks.Lane32) -> i16 {
  sum = i32(digits[2 * k]) * weights[2 * k] + i32(digits[2 * k + 1]) * weights[2 * k + 1]
  i16(sum.clamp(-32_768, 32_767))
}

// Where `numbers` leaves each of its sixteen, since narrowing two vectors interleaves them.
inline fn lane_of(number: masks.Lane16) -> masks.Lane16 {
  number % 8 / 2 * 4 + number / 8 * 2 + number % 2
}

inline fn join(parts: [i16; 32], weights: [i16; 32], k: masks.Lane16) -> i32 {
  i32(parts[2 * k]) * weights[2 * k] +% i32(parts[2 * k + 1]) * weights[2 * k + 1]
}

inline fn fits(pattern: Pattern, worst: [u8; 64]) -> Bool {
  claim if result { is_within(pattern, worst) }

  masks.bitmask_x64(k => worst[k] > pattern.limits[k]) == 0
}

inline fn running_sums(row: [u32; lanes]) -> [u32; lanes] {
  claim if every k in 0..lanes { row[k] <= size_limit } { are_sums_of(result, row, 16) }

  twos = add_earlier(row, 1)
  fours = add_earlier(twos, 2)
  eights = add_earlier(fours, 4)
  proof if every k in 0..lanes { row[k] <= size_limit } { sums_double(row, row, 1) }

  add_earlier(eights, 8)
}

inline fn add_earlier(row: [u32; lanes], distance: Size) -> [u32; lanes] {
  claim every k in 0..lanes {
    result[k] == if k >= distance { row[k - distance] +% row[k] } else { row[k] }
  }

  var earlier = [u32(0); lanes]
  for k in 0..lanes {
    earlier[k] = if k >= distance { row[k - distance] } else { 0 }
  }

  add_lanes(earlier, row)
}

inline fn add_lanes(first: [u32; lanes], second: [u32; lanes]) -> [u32; lanes] {
  claim every k in 0..lanes { result[k] == first[k] +% second[k] }

  var sums = [u32(0); lanes]
  for k in 0..lanes { sums[k] = first[k] +% second[k] }
  sums
}

// The times are within 2^31 of each other, so their low bits give the gaps exactly.
inline fn gaps_between(times: [u32]) -> Gaps {
  claim every i in 1..times.size {
    result.least <= i32.wrap(times[i] -% times[i - 1]) <= result.most
  }

  var least = i32.max_value(), most = i32(0)
  for i in 1..times.size {
    gap = i32.wrap(times[i] -% times[i - 1])
    (least, most) = (min(least, gap), max(most, gap))
  }

  Gaps { least, most }
}

type Extremes { least: [u32; lanes] = [u32.max_value(); lanes], most: [u32; lanes] = [0; lanes] }

inline fn Extremes.note(edit self, row: [u32; lanes]) {
  claim every k in 0..lanes {
    @least[k] == min((old @least)[k], row[k]) and @most[k] == max((old @most)[k], row[k])
  }

  for k in 0..lanes { @least[k] = min(@least[k], row[k]) }
  for k in 0..lanes { @most[k] = max(@most[k], row[k]) }
}

inline fn Extremes.lowest(self) -> Int {
  claim every k in 0..lanes { 0 <= result <= @least[k] }

  var lowest = u32.max_value()
  for k in 0..lanes { lowest = min(lowest, @least[k]) }
  lowest
}

inline fn Extremes.highest(self) -> Int {
  claim every k in 0..lanes { @most[k] <= result }
  claim result == 0 or any k in 0..lanes { @most[k] == result }

  var highest = u32(0)
  for k in 0..lanes { highest = max(highest, @most[k]) }
  highest
}
