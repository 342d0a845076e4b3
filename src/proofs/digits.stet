// Why the second pass's vector arithmetic gives the number that each eight digits make.
part of streak_parser

const size_limit = 100_000_000

spec fn repeats(pattern: Pattern) -> Bool {
  every k in 0..64 { pattern.expected[k] == pattern.expected[k % 16] }
}

spec fn are_digits_at(digits: [u8; 64], all: [u8], at: Int) -> Bool {
  0 <= at <= all.size - 64 and every k in 0..64 { digits[k] == all[at + k] }
}

spec fn is_within(pattern: Pattern, worst: [u8; 64]) -> Bool {
  every k in 0..64 { worst[k] <= pattern.limits[k] }
}

spec fn all_fit(pattern: Pattern, all: [u8], count: Int) -> Bool {
  count <= all.size and every at in 0..count { all[at] <= pattern.limits[at % 64] }
}

// The number that `count` bytes make, leaving out those in places where the pattern has no digit.
spec fn weighed(pattern: Pattern, all: [u8], at: Int, count: Int) -> Int {
  claim result >= 0

  last = at + count - 1
  if count <= 0 or not 0 <= last < all.size { return 0 }
  earlier = weighed(pattern, all, at, count - 1)
  if format.is_digit(pattern.expected[last % 64]) { earlier * 10 + all[last] } else { earlier }
}

spec fn number_at(pattern: Pattern, all: [u8], index: Int) -> Int {
  opaque

  claim result >= 0

  weighed(pattern, all, 8 * index, 8)
}

proof fn weighed_splits(pattern: Pattern, all: [u8], at: Int, first: Int, second: Int) {
  require at >= 0,
    first >= 0,
    second >= 0,
    at % 64 + first + second <= 64,
    at + first + second <= all.size

  spec middle = at % 64 + first
  claim weighed(pattern, all, at, first + second)
    == weighed(pattern, all, at, first) * scale(pattern.expected, middle, middle + second)
      + weighed(pattern, all, at + first, second)

  decreases second

  if second > 0 { weighed_splits(pattern, all, at, first, second - 1) }
}

proof fn weighed_is_below_scale(pattern: Pattern, all: [u8], at: Int, count: Int) {
  require pattern.is_weighted(),
    at >= 0,
    count >= 0,
    at % 64 + count <= 64,
    all_fit(pattern, all, at + count)
  claim weighed(pattern, all, at, count)
    < scale(pattern.expected, at % 64, at % 64 + count)
    <= 10.power(count)
  decreases count

  if count > 0 { weighed_is_below_scale(pattern, all, at, count - 1) }
}

proof fn number_is_below_scale(pattern: Pattern, all: [u8], index: Int) {
  require pattern.is_weighted(), repeats(pattern), index >= 0, all_fit(pattern, all, 8 * index + 8)
  claim number_at(pattern, all, index)
    < scale(pattern.expected, 8 * (index % 2), 8 * (index % 2) + 8)
    <= size_limit

  weighed_is_below_scale(pattern, all, 8 * index, 8)
  layout.scales_agree(pattern.expected, 8 * index % 64, pattern.expected, 8 * (index % 2), 8)
}

proof fn digits_pair(pattern: Pattern, all: [u8], at: Int, digits: [u8; 64], k: masks.Lane32) {
  require pattern.is_weighted(),
    at % 64 == 0,
    are_digits_at(digits, all, at),
    all_fit(pattern, all, at + 64)
  claim pair(digits, pattern.byte_weights, k) == weighed(pattern, all, at + 2 * k, 2)
  claim weighed(pattern, all, at + 2 * k, 2) < scale(pattern.expected, 2 * k, 2 * k + 2) <= 100
}

proof fn pairs_join(
  pattern: Pattern,
  all: [u8],
  at: Int,
  digits: [u8; 64],
  pairs: [i16; 32],
  k: masks.Lane16,
) {
  require pattern.is_weighted(),
    at % 64 == 0,
    are_digits_at(digits, all, at),
    all_fit(pattern, all, at + 64)
  require every i in 0..32 { pairs[i] == pair(digits, pattern.byte_weights, i) }
  claim join(pairs, pattern.pair_weights, k) == weighed(pattern, all, at + 4 * k, 4) < 10_000

  digits_pair(pattern, all, at, digits, 2 * k)
  digits_pair(pattern, all, at, digits, 2 * k + 1)
}

proof fn quads_join(pattern: Pattern, all: [u8], at: Int, parts: [i16; 32], n: masks.Lane16) {
  require pattern.is_weighted(),
    repeats(pattern),
    at >= 0,
    at % 128 == 0,
    all_fit(pattern, all, at + 128)
  require parts[2 * lane_of(n)] == weighed(pattern, all, at + 8 * n, 4)
  require parts[2 * lane_of(n) + 1] == weighed(pattern, all, at + 8 * n + 4, 4)
  claim u32.wrap(join(parts, pattern.quad_weights, lane_of(n)))
    == number_at(pattern, all, at / 8 + n)

  spec (middle, first_middle) = ((at + 8 * n) % 64 + 4, 8 * (n % 2) + 4)
  number_is_below_scale(pattern, all, at / 8 + n)
  weighed_splits(pattern, all, at + 8 * n, 4, 4)
  layout.scales_agree(pattern.expected, middle, pattern.expected, first_middle, 4)
  layout.scales_agree(
    pattern.expected,
    4 * (2 * lane_of(n) % 16 + 1),
    pattern.expected,
    first_middle,
    4,
  )
  unfold pattern.is_weighted()
}

spec fn are_head_digits(all: [u8], heads: [u8], head: Pattern) -> Bool {
  all.size == heads.size and every at, byte in heads { all[at] == byte ^ head.expected[at % 64] }
}

spec fn head_digits(heads: [u8], shape: Layout) -> [u8] {
  opaque

  claim are_head_digits(result, heads, shape.head)

  range_list(0, heads.size).map(at => heads[at] ^ shape.head.expected[at % 64])
}

spec fn due_in(shape: Layout, all: [u8], slot: Int) -> Int {
  number_at(shape.head, all, 2 * slot) * shape.units[0]
    + number_at(shape.head, all, 2 * slot + 1) * shape.units[1]
}

spec fn is_half(number: Int, head: Pattern, all: [u8], half: Int, slot: Int) -> Bool {
  number == number_at(head, all, 2 * slot + half)
    and number < scale(head.expected, 8 * half, 8 * half + 8)
}

spec fn are_halves(
  row_halves: [u32; lanes],
  head: Pattern,
  all: [u8],
  half: Int,
  row: Int,
) -> Bool {
  every k in 0..lanes { is_half(row_halves[k], head, all, half, row * lanes + k) }
}

spec fn Extremes.are_of_half(self, head: Pattern, all: [u8], half: Int, rows: Int) -> Bool {
  (every k in 0..lanes { @most[k] < scale(head.expected, 8 * half, 8 * half + 8) })
    and every slot in 0..rows * lanes {
      @least[slot % lanes] <= number_at(head, all, 2 * slot + half) <= @most[slot % lanes]
    }
}

proof fn extremes_bound_dues(
  shape: Layout,
  all: [u8],
  count: Int,
  least: [Int; 2],
  most: [Int; 2],
) {
  require count > 0, least[0] >= 0, least[1] >= 0
  require most[0] < scale(shape.head.expected, 0, 8), most[1] < scale(shape.head.expected, 8, 16)
  require every slot in 0..count { least[0] <= number_at(shape.head, all, 2 * slot) <= most[0] }
  require every slot in 0..count {
    least[1] <= number_at(shape.head, all, 2 * slot + 1) <= most[1]
  }

  spec (high, low) = (shape.units[0], shape.units[1])
  claim 0 <= least[0] * high <= most[0] * high and 0 <= least[1] * low <= most[1] * low
  claim most[0] * high + most[1] * low <= geometry.max_micros
  claim every slot in 0..count {
    least[0] * high + least[1] * low <= due_in(shape, all, slot) <= most[0] * high + most[1] * low
  }

  prove least[1] <= number_at(shape.head, all, 2 * (count - 1) + 1) <= most[1]
  scaling_keeps_order(most[0], scale(shape.head.expected, 0, 8), high)
}

spec fn tail_word(tails: [u8; tail_bytes * slots], shape: Layout, slot: Int) -> u64 {
  if 0 <= slot < slots {
    tails.load_le64(tail_bytes * slot) ^ shape.tail.expected.load_le64(0)
  } else {
    0
  }
}

// How many of a tail's bytes are taken as its size, with any CR.
spec fn size_length(tails: [u8; tail_bytes * slots], shape: Layout, slot: Int) -> Int {
  opaque

  claim Int(shape.has_cr) < result < tail_bytes

  bits_after_separator(tail_word(tails, shape, slot), shape.has_cr) / 8
}

spec fn size_word(tails: [u8; tail_bytes * slots], shape: Layout, slot: Int) -> u64 {
  top_bits(tail_word(tails, shape, slot), 8 * size_length(tails, shape, slot))
}

spec fn length_in(tails: [u8; tail_bytes * slots], shape: Layout, count: Int) -> Int {
  claim 0 <= result <= tail_bytes * max(count, 0)

  if count <= 0 {
    0
  } else {
    length_in(tails, shape, count - 1) + size_length(tails, shape, count - 1)
  }
}

spec fn are_bit_counts(
  counts: [u64; 8],
  tails: [u8; tail_bytes * slots],
  shape: Layout,
  count: Int,
) -> Bool {
  counts.sum() == 8 * length_in(tails, shape, count)
    and every lane in 0..8 { counts[lane] <= 8 * count }
}

spec fn tail_digit(tails: [u8; tail_bytes * slots], shape: Layout, at: Int) -> u8 {
  is_in_size = 0 <= at < tails.size and at % 8 >= 8 - size_length(tails, shape, at / 8)
  if is_in_size { tails[at] ^ shape.tail.expected[at % 8] } else { 0 }
}

spec fn tail_digits(tails: [u8; tail_bytes * slots], shape: Layout) -> [u8] {
  opaque

  claim result.size == tails.size
    and every at, digit in result { digit == tail_digit(tails, shape, at) }

  range_list(0, tails.size).map(at => tail_digit(tails, shape, at))
}

proof fn top_bytes_stay(word: u64, other: u64, length: Int, i: Int) {
  require 0 < length < 8, 0 <= i < 8
  claim byte_of(top_bits(word ^ other, 8 * length), i)
    == if i >= 8 - length { byte_of(word, i) ^ byte_of(other, i) } else { 0 } by bits
}

proof fn word_has_bytes(bytes: [u8], at: Size, i: Int) {
  require at + 8 <= bytes.size, 0 <= i < 8
  claim byte_of(bytes.load_le64(at), i) == bytes[at + i]
}

proof fn word_has_digits(tails: [u8; tail_bytes * slots], shape: Layout, slot: Int) {
  require 0 <= slot < slots
  claim every i in 0..8 {
    byte_of(size_word(tails, shape, slot), i) == tail_digits(tails, shape)[8 * slot + i]
  } by {
    top_bytes_stay(
      tails.load_le64(8 * slot),
      shape.tail.expected.load_le64(0),
      size_length(tails, shape, slot),
      i,
    )
    word_has_bytes(tails, 8 * slot, i)
    word_has_bytes(shape.tail.expected, 0, i)
  }
}

spec fn total_in(tail: Pattern, all: [u8], count: Int) -> Int {
  claim result >= 0

  if count <= 0 {
    0
  } else {
    total_in(tail, all, count - 1) + number_at(tail, all, count - 1)
  }
}

spec fn row_total(row: [u32; lanes], count: Int) -> Int {
  if 0 < count <= lanes { row_total(row, count - 1) + row[count - 1] } else { 0 }
}

// Whether each lane has the sum of the last `width` lanes up to it.
spec fn are_sums_of(sums: [u32; lanes], row: [u32; lanes], width: Int) -> Bool {
  every k in 0..lanes {
    sums[k] == row_total(row, k + 1) - row_total(row, k + 1 - width)
      and sums[k] <= width * size_limit
  }
}

proof fn sums_double(sums: [u32; lanes], row: [u32; lanes], width: Size) {
  require width <= 8, are_sums_of(sums, row, width)
  claim are_sums_of(add_earlier(sums, width), row, 2 * width)
}

proof fn row_adds_up(
  tail: Pattern,
  all: [u8],
  slot: Int,
  sizes: [u32; lanes],
  sums: [u32; lanes],
  before: u32,
  start: u32,
) {
  require tail.is_weighted(),
    repeats(tail),
    0 <= slot < slots,
    all_fit(tail, all, (slot + lanes) * tail_bytes)
  require every k in 0..lanes {
    sizes[k] == number_at(tail, all, slot + k) and sums[k] <= slot / lanes * size_limit
  }

  require before == (start + total_in(tail, all, slot)) % (1 << 32)
  claim every k in 0..lanes { add_lanes(sums, sizes)[k] <= (slot / lanes + 1) * size_limit }
  claim add_lanes(sums, sizes).sum(sum => Int(sum)) - sums.sum(sum => Int(sum))
    == total_in(tail, all, slot + lanes) - total_in(tail, all, slot)
  claim every k in 0..lanes {
    add_lanes(running_sums(sizes), [before; lanes])[k]
      == (start + total_in(tail, all, slot + k + 1)) % (1 << 32)
  }

  spec more = add_lanes(sums, sizes)
  prove every k in 0..lanes { sizes[k] <= size_limit } by {
    number_is_below_scale(tail, all, slot + k)
  }

  prove every k in 0..lanes + 1 {
    total_in(tail, all, slot + k) == total_in(tail, all, slot) + row_total(sizes, k)
  }

  prove every k in 0..lanes + 1 {
    more[..k].sum(sum => Int(sum)) == sums[..k].sum(sum => Int(sum)) + row_total(sizes, k)
  }
}
