// The input format: a line for each frame, with its due time in seconds and its size in bytes.
//
//   # Blank lines and comments are skipped.
//   0.00 48000
//   0.04,950

must not panic

import ./geometry { ByteCount, DueTime }

const blanks = ascii_set(" \t")
const separators = ascii_set(" \t,#")

// What a fraction of a second counts in, by how many places it has.
const micros_per_unit = [1_000_000, 100_000, 10_000, 1000, 100, 10, 1]
pub const max_places = 6

pub data Frame { due: DueTime, size: ByteCount }

pub table BadLine | message: Str {
  wrong_fields    | "expected a due time and a size, as in \"0.04 1500\""
  bad_time        | "the due time has to be a decimal number of seconds, within 10^12 of zero"
  too_precise     | "the due time is finer than a microsecond"
  bad_size        | "the size has to be a whole number of bytes, up to 10^18"
}

// Returns none for a line that's blank or only a comment.
pub fn parse_line(line: [u8]) -> Frame? fails BadLine {
  due_start = line.skip(0, blanks)
  if is_finished(line, due_start) { return none }
  due_end = field_end(line, due_start)

  var size_start = line.skip(due_end, blanks)
  if line.get(size_start) == ',' { size_start = line.skip(size_start + 1, blanks) }
  size_end = field_end(line, size_start)
  if size_end == size_start or not is_finished(line, line.skip(size_end, blanks)) {
    fail :wrong_fields
  }

  due = parse_due(line[due_start..due_end])
  size = line[size_start..size_end].parse_digits_max(10, geometry.max_bytes) else fail :bad_size
  Frame { due, size }
}

fn is_finished(line: [u8], at: Size) -> Bool { at >= line.size or line[at] == '#' }

fn field_end(line: [u8], start: Size) -> Size {
  require start <= line.size
  claim start <= result <= line.size

  if line[start..].find_in(separators) is some(length) { start + length } else { line.size }
}

fn parse_due(field: [u8]) -> DueTime fails BadLine {
  is_negative = field.first() == '-'
  (whole, fraction) = field[Int(is_negative)..].cut('.')
  seconds =
    whole.parse_digits_max(10, geometry.max_micros / geometry.micros_per_second) else fail :bad_time

  var micros = seconds * geometry.micros_per_second
  if fraction is some(digits) { micros += parse_fraction(digits) }
  DueTime.of(if is_negative { -micros } else { micros }) else fail :bad_time
}

// Rounding either way could make a frame late or overflow the buffer, so any places past the sixth
// have to be zeros.
fn parse_fraction(digits: [u8]) -> Size fails BadLine {
  places = min(digits.size, max_places)
  units = digits[..places].parse_digits_max(10, 999_999) else fail :bad_time
  for digit in digits[places..] {
    if not digit.is_digit() { fail :bad_time }
    if digit != '0' { fail :too_precise }
  }

  units * micros_per_unit[places]
}
