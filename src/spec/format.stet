// What the input's text means, read a byte at a time. It shares no code with either parser.
import ../frame_list { Frame }

// How far the reading of a line has got. A comment is a `remark` if it has no frame.
pub spec type Stage =
  | indent
  | remark
  | sign
  | whole
  | point
  | fraction
  | gap
  | comma
  | size
  | trailing
  | comment
  | bad

// `ticks` is the due time without its sign or its point.
pub spec data Reading {
  stage: Stage = :indent,
  is_negative: Bool = false,
  ticks: Int = 0,
  places: Int = 0,
  size: Int = 0,
}

pub spec fn is_digit(byte: u8) -> Bool { '0' <= byte <= '9' }

pub spec fn is_blank(byte: u8) -> Bool { byte == ' ' or byte == '\t' }

pub spec fn stage_after(stage: Stage, byte: u8) -> Stage {
  if stage is :remark | :comment { return stage }
  if is_digit(byte) {
    return match stage {
      :indent | :sign | :whole => :whole
      :point | :fraction => :fraction
      :gap | :comma | :size => :size
      else => :bad
    }
  }

  match (stage, byte) {
    (:indent | :gap | :comma, ' ' | '\t') => stage
    (:whole | :fraction, ' ' | '\t') => :gap
    (:size | :trailing, ' ' | '\t') => :trailing
    (:indent, '-') => :sign
    (:whole, '.') => :point
    (:whole | :fraction | :gap, ',') => :comma
    (:indent, '#') => :remark
    (:size | :trailing, '#') => :comment
    else => :bad
  }
}

pub spec fn Reading.after(self, byte: u8) -> Reading {
  (stage, digit) = (stage_after(@stage, byte), Int(byte) - '0')
  Reading {
    stage,
    is_negative: @is_negative or stage == :sign,
    ticks: if stage is :whole | :fraction { @ticks * 10 + digit } else { @ticks },
    places: if stage == :fraction { @places + 1 } else { @places },
    size: if stage == :size { @size * 10 + digit } else { @size },
  }
}

// Reads the first `count` bytes of a line.
pub spec fn read(line: [u8], count: Int) -> Reading {
  claim result.places >= 0

  if 0 < count <= line.size { read(line, count - 1).after(line[count - 1]) } else { Reading {} }
}

// Whether the line has exactly this due time and size. Nothing is rounded.
pub spec fn spells(line: [u8], frame: Frame) -> Bool {
  opaque
  all = read(line, line.size)
  all.stage is :size | :trailing | :comment
    and frame.size == all.size
    and frame.due * 10.power(all.places)
      == all.ticks * if all.is_negative { -1_000_000 } else { 1_000_000 }
}

pub spec fn has_no_frame(line: [u8]) -> Bool {
  opaque
  read(line, line.size).stage is :indent | :remark
}

pub spec fn without_cr(line: [u8]) -> [u8] {
  if line.last() == '\r' { line[..line.size - 1] } else { line }
}

pub spec fn line_end(text: [u8]) -> Int {
  opaque

  claim 0 <= result <= text.size and (result == text.size or text[result] == '\n')
  claim every i in 0..result { text[i] != '\n' }

  text.find_where(byte => byte == '\n') else text.size
}

// Whether one of Unicode's line breaks starts here: LF, VT, FF, CR, U+0085, U+2028 or U+2029.
pub spec fn has_break_at(text: [u8], at: Int) -> Bool {
  (first, second, third) = (text.get(at), text.get(at + 1), text.get(at + 2))
  first == '\n'
    or first == 0x0b
    or first == 0x0c
    or first == '\r'
    or (first == 0xc2 and second == 0x85)
    or (first == 0xe2 and second == 0x80 and (third == 0xa8 or third == 0xa9))
}

// Whether the text has just these frames, in this order, and no bad line. A break inside a line
// makes it bad, even in a comment, since what follows may be meant as another line.
pub spec fn lists(text: [u8], frames: [Frame]) -> Bool {
  decreases text.size

  if text.is_empty() { return frames.is_empty() }
  (line, rest) = (without_cr(text[..line_end(text)]), text[min(line_end(text) + 1, text.size)..])
  if any at in 0..line.size { has_break_at(line, at) } { return false }
  (has_no_frame(line) and lists(rest, frames))
    or (frames.size > 0 and spells(line, frames[0]) and lists(rest, frames[1..]))
}

pub spec fn starts_line(text: [u8], at: Int) -> Bool {
  at == 0 or at == text.size or text.get(at - 1) == '\n'
}

pub proof fn lists_join(
  text: [u8],
  start: Int,
  middle: Int,
  end: Int,
  earlier: [Frame],
  later: [Frame],
) {
  require 0 <= start <= middle <= end <= text.size, start == middle or starts_line(text, middle)
  require lists(text[start..middle], earlier), lists(text[middle..end], later)
  claim lists(text[start..end], earlier + later)
  decreases middle - start

  spec (first, whole) = (text[start..middle], text[start..end])
  if start == middle {} else if middle == end {} else {
    spec length = line_end(first)
    spec next = start + length + 1
    if has_no_frame(without_cr(first[..length])) and lists(text[next..middle], earlier) {
      lists_join(text, next, middle, end, earlier, later)
    } else {
      lists_join(text, next, middle, end, earlier[1..], later)
    }
  }
}

// Blanks after the first change nothing, and nor does the rest of a comment.
pub proof fn reads_past_filler(line: [u8], from: Int, to: Int) {
  require 0 <= from <= to <= line.size
  claim if from < to and (line[from] == '#' or every i in from..to { is_blank(line[i]) }) {
    read(line, to)
      == Reading { ..read(line, from), stage: stage_after(read(line, from).stage, line[from]) }
  }

  decreases to

  if from < to { reads_past_filler(line, from, to - 1) }
}

// The number that the digits among these bytes make.
pub spec fn number_in(line: [u8], from: Int, to: Int) -> Int {
  claim result >= 0

  if to <= from or to <= 0 or to > line.size { return 0 }
  earlier = number_in(line, from, to - 1)
  if is_digit(line[to - 1]) { earlier * 10 + line[to - 1] - '0' } else { earlier }
}

pub proof fn reads_digits(line: [u8], from: Int, to: Int) {
  require 0 <= from < to <= line.size, every i in from..to { is_digit(line[i]) }

  spec (before, after) = (read(line, from), read(line, to))
  spec (scale, number) = (10.power(to - from), number_in(line, from, to))
  claim after.stage == stage_after(before.stage, '0') and after.is_negative == before.is_negative
  claim after.ticks
    == if after.stage is :whole | :fraction { before.ticks * scale + number } else { before.ticks }
  claim after.places == before.places + if after.stage == :fraction { to - from } else { 0 }
  claim after.size == if after.stage == :size { before.size * scale + number } else { before.size }

  decreases to

  if from < to - 1 { reads_digits(line, from, to - 1) }
}

pub spec fn are_alike(byte: u8, other: u8) -> Bool {
  byte == other or (is_digit(byte) and is_digit(other))
}

// No line break has any of these bytes.
pub spec fn is_plain(byte: u8) -> Bool { byte == '\t' or ' ' <= byte <= '~' }

// Up to its size, a line that only differs from a sample in its digits is read in the same way.
pub proof fn alike_lines_read_alike(sample: [u8], line: [u8], count: Int) {
  require 0 <= count <= min(sample.size, line.size),
    every i in 0..count { are_alike(sample[i], line[i]) }
  require read(sample, count).stage is :indent | :sign | :whole | :point | :fraction | :gap | :comma
  claim read(line, count)
    == Reading { ..read(sample, count), ticks: number_in(line, 0, count), size: 0 }
  claim every i in 0..count { is_plain(line[i]) }

  if count > 0 { alike_lines_read_alike(sample, line, count - 1) }
}

// The lowest byte comes first in a text.
pub spec fn byte_of(word: u64, index: Int) -> u8 { u8.wrap(word >> (8 * index.clamp(0, 7))) }
