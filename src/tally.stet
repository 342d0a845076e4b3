// What a run of input lines adds up to, and the rules on which frame may come next.
import masks
import ./frame_list { BadLine, Frame }
import ./geometry { ByteCount, DueTime }
import ./spec/format
import ./spec/rules { are_in_order, dues_of, size_of }

pub table BadFrame | message: Str {
  out_of_order     | "this frame is due earlier than the one before it"
  too_large        | "the recording is larger than 10^18 bytes"
}

// The due times mean nothing if there are no frames.
pub data Tally {
  line_count: Size = 0,
  frame_count: Size = 0,
  first_due: DueTime = 0,
  last_due: DueTime = 0,
  total_bytes: ByteCount = 0,
}

// Whether this is what these frames add up to, and they follow the rules.
pub spec fn Tally.is_of(self, frames: [Frame]) -> Bool {
  are_in_order(frames)
    and @frame_count == frames.size
    and @total_bytes == size_of(frames)
    and if frames.size > 0 {
      @first_due == frames[0].due and @last_due == frames[frames.size - 1].due
    }
}

// Adds lines as far as the first bad one, and visits each frame with the bytes that came before it.
pub fn Tally.add_lines(edit self, text: [u8], visit: fn(Frame, ByteCount))
    fails BadLine | BadFrame {
  var at: Size = 0
  while at < text.size {
    before = @total_bytes
    if @add_line(text, edit at) is some(frame) { visit(frame, before) }
  }
}

// Adds the line that starts at `at`, and moves past it. Returns its frame, if it has one.
pub inline fn Tally.add_line(edit self, text: [u8], edit at: Size) -> Frame?
    fails BadLine | BadFrame {
  require at < text.size
  claim if fails { self == old self }
  claim if succeeds { old at < at <= text.size and format.starts_line(text, at) }
  claim if succeeds {
    if result is some(frame) {
      format.lists(text[old at..at], [frame]) and @is_sum_of(old self, Tally.of_frame(frame))
    } else {
      format.lists(text[old at..at], []) and @is_sum_of(old self, Tally { line_count: 1 })
    }
  }

  body_end = find_break(text, at)
  end = if text.get(body_end) == '\r' { body_end + 1 } else { body_end }
  if end < text.size and text[end] != '\n' { fail stray_break(text[at..].cut('\n').0) }

  found = frame_list.parse_line(text[at..body_end])
  @add(if found is some(frame) { Tally.of_frame(frame) } else { Tally { line_count: 1 } })
  at = min(end + 1, text.size)
  found
}

// Why a line with a break inside it is bad. A carriage return alone comes first, wherever it is.
fn stray_break(line: [u8]) -> BadLine {
  if (line.strip_suffix("\r") else line).has('\r') { :lone_cr } else { :other_break }
}

// Returns where the next line break of any kind starts, or else the text's end.
simd fn find_break(text: [u8], from: Size) -> Size {
  require from <= text.size
  claim from <= result <= text.size
  claim result == text.size or format.has_break_at(text, result)
  claim every i in from..result { not format.has_break_at(text, i) }

  var at = from
  while at + 66 <= text.size {
    block = text[at..at + 66]
    found = masks.bitmask_x64(k => starts_break(block[k], block[k + 1], block[k + 2]))
    if found != 0 { return at + masks.first_set_bit(found) }
    at += 64
  }

  for i in at..text.size {
    if starts_break(text[i], text.get(i + 1) else 0, text.get(i + 2) else 0) { return i }
  }

  text.size
}

// LF, VT, FF and CR are one byte each. U+0085 is two in UTF-8, and U+2028 and U+2029 are three.
inline fn starts_break(first: u8, second: u8, third: u8) -> Bool {
  first is '\n'..='\r'
    or (first == 0xc2 and second == 0x85)
    or (first == 0xe2 and second == 0x80 and third is 0xa8 | 0xa9)
}

pub fn Tally.of_frame(frame: Frame) -> Tally {
  Tally {
    line_count: 1,
    frame_count: 1,
    first_due: frame.due,
    last_due: frame.due,
    total_bytes: frame.size,
  }
}

pub spec fn Tally.is_sum_of(self, earlier: Tally, later: Tally) -> Bool {
  (earlier.frame_count == 0 or later.frame_count == 0 or earlier.last_due <= later.first_due)
    and @line_count == earlier.line_count + later.line_count
    and @frame_count == earlier.frame_count + later.frame_count
    and @total_bytes == earlier.total_bytes + later.total_bytes
    and (@frame_count == 0
      or @first_due == if earlier.frame_count > 0 { earlier.first_due } else { later.first_due })
    and @last_due == if later.frame_count > 0 { later.last_due } else { earlier.last_due }
}

pub proof fn tallies_add_up(
  sum: Tally,
  earlier: Tally,
  later: Tally,
  frames: [Frame],
  more: [Frame],
) {
  require sum.is_sum_of(earlier, later), earlier.is_of(frames), later.is_of(more)
  claim sum.is_of(frames + more) and dues_of(frames + more) == dues_of(frames) + dues_of(more)
  claim if more.size > 0 {
    every due in dues_of(frames) { due <= later.first_due }
  }

  rules.dues_add_up(frames, more)
  rules.dues_are_sorted(frames)
}

pub fn Tally.add(edit self, later: Tally) fails BadFrame {
  claim fails
    == ((old @frame_count > 0 and later.frame_count > 0 and later.first_due < old @last_due)
      or old @total_bytes + later.total_bytes > geometry.max_bytes)
  claim if succeeds { @total_bytes == old @total_bytes + later.total_bytes }
  claim if succeeds { @frame_count == old @frame_count + later.frame_count }
  claim if succeeds {
    @last_due == if later.frame_count > 0 { later.last_due } else { old @last_due }
  }

  claim if succeeds { @is_sum_of(old self, later) } else { self == old self }

  if @frame_count > 0 and later.frame_count > 0 and later.first_due < @last_due {
    fail :out_of_order
  }

  @total_bytes = ByteCount.of(@total_bytes + later.total_bytes) else fail :too_large
  if later.frame_count > 0 {
    if @frame_count == 0 { @first_due = later.first_due }
    @last_due = later.last_due
  }

  @line_count += later.line_count
  @frame_count += later.frame_count
}
