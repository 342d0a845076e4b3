// The input format: a line for each frame, with its due time in seconds and its size in bytes.
//
//   # Blank lines and comments are skipped.
//   0.00 48000
//   0.04,950
//
// A line ends in LF or CR LF, and the input's last line may also end in a CR or in nothing. Any
// other line break makes its line bad, even in a comment, since it could hide a frame (rule 9).

must not panic

import masks
import ./geometry { ByteCount, DueTime }
import ./spec/format { is_blank, is_digit, number_in, read }

const blanks = ascii_set(" \t")
const separators = ascii_set(" \t,#")

// What a fraction of a second counts in, by how many places it has.
const micros_per_unit = [1_000_000, 100_000, 10_000, 1000, 100, 10, 1]
pub const max_places = 6

// Line breaks are looked for in this many places at once. The longest has three bytes, so one that
// starts in the last place needs two more.
const search_places = 64
const search_bytes = search_places + 2

pub data Frame { due: DueTime, size: ByteCount }

pub table BadLine | message: Str {
  wrong_fields    | "expected a due time and a size, as in \"0.04 1500\""
  bad_time        | "the due time has to be a decimal number of seconds, within 10^12 of zero"
  too_precise     | "the due time is finer than a microsecond"
  bad_size        | "the size has to be a whole number of bytes, up to 10^18"
  lone_cr         | "a carriage return alone doesn't end a line"
  other_break     | "only LF or CR LF can end a line"
}

// Reads the line that starts at `at`, and moves past its ending. Returns its frame, if it has one.
pub inline fn read_line(text: [u8], edit at: Size) -> Frame? fails BadLine {
  require at < text.size
  claim if succeeds { old at < at <= text.size and format.starts_line(text, at) }
  claim if succeeds {
    if result is some(frame) {
      format.lists(text[old at..at], [frame])
    } else {
      format.lists(text[old at..at], [])
    }
  }

  body_end = find_break(text, at)
  end = if text.get(body_end) == '\r' { body_end + 1 } else { body_end }
  if end < text.size and text[end] != '\n' { fail stray_break(text[at..].cut('\n').0) }

  found = parse_line(text[at..body_end])
  at = min(end + 1, text.size)
  found
}

// Why a line with a break inside it is bad. A carriage return alone comes first, wherever it is.
fn stray_break(line: [u8]) -> BadLine {
  if (line.strip_suffix("\r") else line).has('\r') { :lone_cr } else { :other_break }
}

// Returns where the next line break of any kind starts, or else the text's end.
simd fn find_break(text: [u8], from: Size) -> Size {
  require from <= text.size
  claim from <= result <= text.size
  claim result == text.size or format.has_break_at(text, result)
  claim every i in from..result { not format.has_break_at(text, i) }

  var at = from
  while at + search_bytes <= text.size {
    block = text[at..at + search_bytes]
    found = masks.bitmask_x64(k => starts_break(block[k], block[k + 1], block[k + 2]))
    if found != 0 { return at + masks.first_set_bit(found) }
    at += search_places
  }

  for i in at..text.size {
    if starts_break(text[i], text.get(i + 1) else 0, text.get(i + 2) else 0) { return i }
  }

  text.size
}

// LF, VT, FF and CR are one byte each. U+0085 is two in UTF-8, and U+2028 and U+2029 are three.
inline fn starts_break(first: u8, second: u8, third: u8) -> Bool {
  first is '\n'..='\r'
    or (first == 0xc2 and second == 0x85)
    or (first == 0xe2 and second == 0x80 and third is 0xa8 | 0xa9)
}

// The line comes without its ending. Returns none if it's blank or only a comment.
pub fn parse_line(line: [u8]) -> Frame? fails BadLine {
  claim if succeeds {
    if result is some(frame) { format.spells(line, frame) } else { format.has_no_frame(line) }
  }

  due_start = skip_blanks(line, 0)
  proof format.reads_past_filler(line, due_start, line.size)
  if is_finished(line, due_start) { return none }
  due_end = field_end(line, due_start)

  var size_start = skip_blanks(line, due_end)
  if line.get(size_start) == ',' { size_start = skip_blanks(line, size_start + 1) }
  size_end = field_end(line, size_start)
  rest = skip_blanks(line, size_end)
  if size_end == size_start or not is_finished(line, rest) { fail :wrong_fields }

  due = parse_due(line, due_start, due_end)
  prove read(line, size_start).stage is :gap | :comma and has_due(read(line, size_start), due)
  size = parse_number(line, size_start, size_end, geometry.max_bytes) else fail :bad_size
  proof format.reads_digits(line, size_start, size_end)
  proof format.reads_past_filler(line, rest, line.size)
  Frame { due, size }
}

inline fn skip_blanks(line: [u8], from: Size) -> Size {
  require from <= line.size
  spec before = read(line, from)
  claim from <= result <= line.size
  claim result == line.size or not is_blank(line[result])
  claim if from < result {
    read(line, result) == format.Reading { ..before, stage: format.stage_after(before.stage, ' ') }
  }

  end = line.skip(from, blanks)
  proof format.reads_past_filler(line, from, end)
  end
}

inline fn parse_number(line: [u8], from: Size, to: Size, limit: Int) -> Int? {
  require from <= to <= line.size
  claim if result is some(number) { 0 <= number <= limit and from < to }
  claim if result is some(number) {
    number == number_in(line, from, to) and every i in from..to { is_digit(line[i]) }
  }

  number = try line[from..to].parse_digits_max(10, limit)
  proof digits_agree(line, from, to)
  number
}

proof fn digits_agree(line: [u8], from: Int, to: Int) {
  require 0 <= from <= to <= line.size, every i in from..to { is_digit(line[i]) }
  claim value_of_digits(line[from..to], 10) == number_in(line, from, to)
  decreases to

  if from < to { digits_agree(line, from, to - 1) }
}

spec fn has_due(so_far: format.Reading, due: Int) -> Bool {
  so_far.size == 0
    and so_far.places >= 0
    and due * 10.power(so_far.places)
      == so_far.ticks * if so_far.is_negative { -1_000_000 } else { 1_000_000 }
}

fn is_finished(line: [u8], at: Size) -> Bool { at >= line.size or line[at] == '#' }

fn field_end(line: [u8], start: Size) -> Size {
  require start <= line.size
  claim start <= result <= line.size

  if line[start..].find_in(separators) is some(length) { start + length } else { line.size }
}

fn parse_due(line: [u8], start: Size, end: Size) -> DueTime fails BadLine {
  require start <= end <= line.size
  proved require read(line, start) == format.Reading {}
  claim if succeeds {
    read(line, end).stage is :whole | :fraction and has_due(read(line, end), result)
  }

  is_negative = start < end and line[start] == '-'
  whole = start + Int(is_negative)
  prove read(line, whole)
    == format.Reading { stage: if is_negative { :sign } else { :indent }, is_negative }
  point = whole + line[whole..end].find_or_end('.')
  seconds = parse_number(line, whole, point, geometry.max_micros / geometry.micros_per_second)
    else fail :bad_time
  proof format.reads_digits(line, whole, point)

  var micros = seconds * geometry.micros_per_second
  if point < end { micros += parse_fraction(line, point + 1, end) }
  DueTime.of(if is_negative { -micros } else { micros }) else fail :bad_time
}

// Rounding either way could make a frame late or overflow the buffer, so any places past the sixth
// have to be zeros.
fn parse_fraction(line: [u8], start: Size, end: Size) -> Size fails BadLine {
  require start <= end <= line.size
  spec before = read(line, start)
  spec after = read(line, end)
  proved require before.stage == :point, before.places == 0
  claim if succeeds {
    after.stage == :fraction
      and after.is_negative == before.is_negative
      and after.size == before.size
  }

  claim if succeeds {
    (before.ticks * 1_000_000 + result) * 10.power(after.places) == after.ticks * 1_000_000
  }

  places = min(end - start, max_places)
  units = parse_number(line, start, start + places, 999_999) else fail :bad_time
  micros = units * micros_per_unit[places]
  proof format.reads_digits(line, start, start + places)
  for at in start + places..end {
    spec so_far = read(line, at)

    invariant so_far.stage == :fraction
      and so_far.is_negative == before.is_negative
      and so_far.size == before.size
    invariant (before.ticks * 1_000_000 + micros) * 10.power(so_far.places)
      == so_far.ticks * 1_000_000

    if not line[at].is_digit() { fail :bad_time }
    if line[at] != '0' { fail :too_precise }
  }

  micros
}
