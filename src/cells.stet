// Writes the numbers in the list of stretches. There may be millions, so their digits are worked
// out eight at a time.
part proofs/cells

import ./geometry { micros_per_second }
import ./spec/format { byte_of }

// A cell is written eight bytes at a time, and may spill this far past its start.
pub const cell_room = 32

const zeros: u64 = 0x3030_3030_3030_3030

// Whether `out` now has `text` from `from` to `to`, and is unchanged before that.
pub spec fn is_put(text: [u8], before: [u8], from: Int, out: [u8], to: Int) -> Bool {
  0 <= from <= to <= out.size and out.size == before.size and out[..to] == before[..from] + text
}

pub spec fn cell_of(number: Int, width: Int) -> [u8] {
  opaque
  repeated_byte(' ', width - signed_decimal(number).size) + signed_decimal(number)
}

pub spec fn time_cell(micros: Int, width: Int) -> [u8] {
  cell_of(micros / 1_000_000, width - 7)
    + ['.']
    + range_list(0, 6).map(i => digit_at(micros % 1_000_000, 5 - i))
}

// The digit that's so many places from the right.
spec fn digit_at(number: Int, place: Int) -> u8 {
  u8('0' + without_digits(number, place).floor_mod(10))
}

spec fn without_digits(number: Int, count: Int) -> Int {
  if count <= 0 { number } else { without_digits(number / 10, count - 1) }
}

pub inline fn put_time(edit out: [u8], edit at: Size, width: Size, micros: Int) {
  claim is_put(time_cell(micros, width), old out, old at, out, at)

  put_number(edit out, edit at, width - 7, micros / micros_per_second)
  out[at] = '.'
  put_last_bytes(edit out, at + 1, eight_digits(micros % micros_per_second) | zeros, 6)
  at += 7
}

// Puts a number at the right of `width` columns.
pub inline fn put_number(edit out: [u8], edit at: Size, width: Size, number: Int) {
  require width <= cell_room
  claim is_put(cell_of(number, width), old out, old at, out, at)

  var first = number, later_groups = 0
  while first >= 100_000_000 {
    invariant first == without_digits(number, 8 * later_groups) and first <= number
    invariant later_groups == 0 or (later_groups > 0 and first > 0)

    first /= 100_000_000
    later_groups += 1
  }

  room = width - 8 * later_groups
  put_first_group(edit out, at, room, first)
  spec started = out
  at += width

  var rest = number
  for group in 0..later_groups {
    invariant rest == without_digits(number, 8 * group)
      and out.size == started.size
      and at <= out.size
    invariant every i in 0..old at + room { out[i] == started[i] }
    invariant every i in at - 8 * group..at { out[i] == digit_at(number, at - 1 - i) }

    proof group_drops_eight(number, 8 * group)
    put_last_bytes(edit out, at - 8 * group - 8, eight_digits(rest % 100_000_000) | zeros, 8)
    rest /= 100_000_000
  }

  proof groups_make_cell(out, old at, at, number, 8 * later_groups)
}

inline fn put_first_group(edit out: [u8], at: Size, room: Int, number: Int) {
  require room <= cell_room
  claim number >= 0 and room > 0 and without_digits(number, room) == 0
  claim at + cell_room <= out.size and every i in 0..at { out[i] == (old out)[i] }
  claim every i in at..at + room { out[i] == shown_at(number, at + room - 1 - i) }

  digits = eight_digits(number)
  blanks = leading_blanks(digits)
  if 8 - blanks > room { panic("a number is wider than its column") }
  proof blanks_are_leading_zeros(number, digits, blanks, room)
  out[at..at + cell_room].fill(' ')
  put_last_bytes(edit out, at + max(room - 8, 0), with_blanks(digits, blanks), min(room, 8))
  prove every i in at..at + room { out[i] == shown_at(number, at + room - 1 - i) } by {
    spec k = 8 - (at + room - i)
    if k >= 0 { digit_or_blank(byte_of(digits, k)) }
  }
}

// How many zeros come before the first other digit, or the last.
inline fn leading_blanks(digits: u64) -> Int {
  claim 0 <= result < 8 and (result == 7 or byte_of(digits, result) != 0)
  claim every k in 0..8 { k >= result or byte_of(digits, k) == 0 }

  (digits | 1 << 56).trailing_zeros() / 8
}

// A space differs from '0' by one bit.
inline fn with_blanks(digits: u64, count: Int) -> u64 {
  require 0 <= count < 8
  claim every k in 0..8 {
    byte_of(result, k) == (byte_of(digits, k) | '0') ^ if k < count { 0x10 } else { 0 }
  }

  (digits | zeros) ^ (0x1010_1010_1010_1010 & ((u64(1) << (8 * count)) - 1))
}

// It overwrites eight bytes, whatever the count.
inline fn put_last_bytes(edit out: [u8], at: Size, word: u64, count: Int) {
  require 0 < count <= 8
  claim at + 8 <= out.size
    and every i in at..at + count { out[i] == byte_of(word, 8 - count + i - at) }
  claim every i, byte in out { at <= i < at + 8 or byte == (old out)[i] }

  out.store_le64(at, word >> (8 * (8 - count)))
}

pub inline fn put_wide_number(edit out: [u8], edit at: Size, width: Size, number: i128) {
  claim is_put(cell_of(number, width), old out, old at, out, at)

  if number <= Int.max_value() {
    put_number(edit out, edit at, width, Int(number))
  } else {
    out[at..at + width].copy_from("{number}".pad_start(width))
    at += width
  }
}

// A digit in each byte, with the first in the lowest.
inline fn eight_digits(number: Int) -> u64 {
  require 0 <= number < 100_000_000
  claim every k in 0..8 { byte_of(result, k) == without_digits(number, 7 - k) % 10 }
  claim every k in 0..8 { byte_of(result | zeros, k) == digit_at(number, 7 - k) }

  digits = split_fours(u64(number / 10_000), u64(number % 10_000))
  proof fours_make_eight(number, digits)
  digits
}

// It halves the numbers twice, and divides all the parts at once by multiplying.
inline fn split_fours(high: u64, low: u64) -> u64 {
  require high < 10_000, low < 10_000
  claim are_four_digits(result, 0, high) and are_four_digits(result, 4, low) by bits

  fours = high | (low << 32)
  high_twos = ((fours * 10_486) >> 20) & 0x7f_0000_007f
  twos = high_twos | ((fours - high_twos * 100) << 16)
  tens = ((twos * 103) >> 10) & 0xf_000f_000f_000f
  tens | ((twos - tens * 10) << 8)
}
