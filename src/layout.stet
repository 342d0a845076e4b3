// What the lines of a program-written file have in common: the same characters in the same places
// up to the size, apart from which digits they are. It's kept as tables for vector code.
part proofs/layout

must not panic

import ./frame_list
import ./geometry
import ./spec/format { is_digit, number_in, read }

// A line's head is the bytes just before its size, and its tail is those just before its LF.
pub const head_bytes = 16
pub const tail_bytes = 8

// With this many, a due time can't be out of range.
const max_whole_digits = 12

// `size_at` is where a line's size starts. Each half of the head is read as a number, and `units`
// has the microseconds that each counts in.
pub type Layout {
  pub readonly size_at: Int where 1 <= it <= head_bytes,
  pub readonly has_cr: Bool,
  pub readonly head: Pattern,
  pub readonly tail: Pattern,
  pub readonly units: [Int; 2],

  // What comes before the size, in the line that it was taken from.
  pub readonly sample: ProofOnly<List<u8>>,
}
  claim @sample.size == @size_at and is_head(@sample, @units[1])
  claim @head.is_of(@sample, head_bytes) and @head.is_weighted()
  claim @tail.is_of_tail(@has_cr) and @tail.is_weighted()
  claim @units[1] > 0 and @units[0] == @units[1] * scale(@head.expected, 8, 16)
  claim @units[0] * scale(@head.expected, 0, 8) <= geometry.max_micros

// How to check 64 bytes, and read the digits in each eight of them as a number.
pub data Pattern {
  // A byte fits if `byte ^ expected` is at most its limit.
  expected: [u8; 64] = [0; 64],
  limits: [u8; 64] = [255; 64],

  // Neighbors are joined in three steps. What isn't a digit weighs nothing.
  byte_weights: [i8; 64] = [0; 64],
  pair_weights: [i16; 32] = [1; 32],
  quad_weights: [i16; 32] = [1; 32],
}

// Returns the layout of this line, which has no LF, if every line that fits it would be a frame.
pub fn Layout.of_line(line: [u8]) -> Layout? {
  body = line.strip_suffix("\r") else line
  _frame = try (frame_list.parse_line(body) catch _ { none })
  size_at = 1 + try body.find_last_where(byte => not byte.is_digit())
  if size_at > head_bytes or size_at == body.size or body.has('#') or body.has('-') { return none }

  sample = body[..size_at]
  point = sample.find_or_end('.')
  (whole_digits, places) = (digit_count(sample[..point]), digit_count(sample[point..]))
  if whole_digits > max_whole_digits or places > frame_list.max_places { return none }

  has_cr = body.size < line.size
  unit = 10.pow(frame_list.max_places - places)
  head = pattern(sample, head_bytes)
  tail = pattern(if has_cr { "0000000\r" } else { "00000000" }, tail_bytes)
  proof {
    sample_is_head(body, _frame, size_at, point, unit)
    head_is_in_range(head, sample, point, unit)
  }

  units = [unit * weight(head.expected, 8, 16), unit]
  Layout { size_at, has_cr, head, tail, units, sample: proof_only(sample) }
}

// Each `width` bytes have to end like the sample.
fn pattern(sample: [u8], width: Size) -> Pattern {
  require width == head_bytes or width == tail_bytes
  claim result.is_of(sample, width) and result.is_weighted()

  var made = Pattern {}
  for at in 0..64 {
    byte = sample.get(at % width + sample.size - width) else continue
    made.expected[at] = if byte.is_digit() { '0' } else { byte }
    made.limits[at] = if byte.is_digit() { 9 } else { 0 }
  }

  expected = made.expected
  for i in 0..64 {
    made.byte_weights[i] = if expected[i].is_digit() { i8(join_weight(expected, i, 1)) } else { 0 }
  }

  for i in 0..32 { made.pair_weights[i] = join_weight(expected, i, 2) }
  for i in 0..32 { made.quad_weights[i] = join_weight(expected, i % 16, 4) }
  made
}

// The left one of two neighbors is moved up by as many places as the right one has digits.
fn join_weight(expected: [u8; 64], index: Size, width: Size) -> i16 {
  require width is 1 | 2 | 4, index * width < 64
  claim result == weight_of(expected, index, width)
    and 1 <= result <= if width == 1 { 10 } else { 10_000 }

  if index % 2 == 1 { return 1 }
  i16(weight(expected, (index + 1) * width, (index + 2) * width))
}

fn weight(expected: [u8], from: Size, to: Size) -> Int {
  require from <= to <= min(from + 8, expected.size)
  claim result == scale(expected, from, to) and 1 <= result <= 10.power(to - from) <= 100_000_000

  count = digit_count(expected[from..to])
  proof {
    scale_counts_digits(expected, from, to)
    powers_grow(to - from, 8)
  }

  10.pow(count)
}

fn digit_count(text: [u8]) -> Size {
  claim result <= text.size

  claim result == text.count(byte => is_digit(byte))

  text.count(byte => byte.is_digit())
}
