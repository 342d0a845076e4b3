// What the lines of a program-written file have in common: the same characters in the same places
// up to the size, apart from which digits they are. It's kept as tables for vector code.
import ./frame_list

// A line's head is the bytes just before its size, and its tail is those just before its LF.
pub const head_bytes = 16
pub const tail_bytes = 8

// With this many, a due time can't be out of range.
const max_whole_digits = 12

// `size_at` is where a line's size starts. Each half of the head is read as a number, and `units`
// has the microseconds that each counts in.
pub data Layout {
  size_at: Int where 1 <= it <= head_bytes,
  has_cr: Bool,
  head: Pattern,
  tail: Pattern,
  units: [Int; 2],
}

// How to check 64 bytes, and read the digits in each eight of them as a number.
pub data Pattern {
  // A byte fits if `byte ^ expected` is at most its limit.
  expected: [u8; 64] = [0; 64],
  limits: [u8; 64] = [255; 64],

  // Neighbors are joined in three steps. What isn't a digit weighs nothing.
  byte_weights: [i8; 64] = [0; 64],
  pair_weights: [i16; 32] = [1; 32],
  quad_weights: [i16; 32] = [1; 32],
}

// Returns the layout of this line, which has no LF, if every line that fits it would be a frame.
pub fn Layout.of_line(line: [u8]) -> Layout? {
  body = line.strip_suffix("\r") else line
  _ = try (frame_list.parse_line(body) catch _ { none })
  size_at = 1 + try body.find_last_where(byte => not byte.is_digit())
  if size_at > head_bytes or size_at == body.size or body.has('#') or body.has('-') { return none }

  (whole, fraction) = body[..size_at].cut('.')
  places = digit_count(fraction else [])
  if digit_count(whole) > max_whole_digits or places > frame_list.max_places { return none }

  has_cr = body.size < line.size
  unit = 10.pow(frame_list.max_places - places)
  Layout {
    size_at,
    has_cr,
    head: pattern(body[..size_at], head_bytes),
    tail: pattern(if has_cr { "0000000\r" } else { "00000000" }, tail_bytes),
    units: [unit * 10.pow(digit_count(body[..size_at].last_items(8))), unit],
  }
}

// Each `width` bytes have to end like the sample.
fn pattern(sample: [u8], width: Size) -> Pattern {
  var made = Pattern {}
  for end in width..=64 by width {
    for i, byte in sample {
      at = end - sample.size + i
      made.expected[at] = if byte.is_digit() { '0' } else { byte }
      made.limits[at] = if byte.is_digit() { 9 } else { 0 }
      made.byte_weights[at] = i8(byte.is_digit())
    }
  }

  // The left one of two neighbors is moved up by as many places as the right one has digits.
  for i in 0..64 by 2 {
    made.byte_weights[i] *= i8(weight(made.expected.chunk(i + 1, 1)))
  }

  for i in 0..32 by 2 {
    made.pair_weights[i] = weight(made.expected.chunk(i + 1, 2))
    made.quad_weights[i] = weight(made.expected.chunk(i % 16 + 1, 4))
  }

  made
}

fn weight(following: [u8]) -> i16 { i16(10.pow(digit_count(following))) }

fn digit_count(text: [u8]) -> Size { text.count(byte => byte.is_digit()) }
