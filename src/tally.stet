// What consecutive lines of the input add up to, and the rules on which frame may come next.
import ./frame_list { BadLine, Frame }
import ./geometry { ByteCount, DueTime }
import ./spec/format
import ./spec/rules { are_in_order, dues_of, size_of }

pub table BadFrame | message: Str {
  out_of_order     | "this frame is due earlier than the one before it"
  too_large        | "the recording is larger than 10^18 bytes"
}

// The due times mean nothing if there are no frames.
pub data Tally {
  line_count: Size = 0,
  frame_count: Size = 0,
  first_due: DueTime = 0,
  last_due: DueTime = 0,
  total_bytes: ByteCount = 0,
}

// Whether this is what these frames add up to, and they follow the rules.
pub spec fn Tally.is_of(self, frames: [Frame]) -> Bool {
  are_in_order(frames)
    and @frame_count == frames.size
    and @total_bytes == size_of(frames)
    and if frames.size > 0 {
      @first_due == frames[0].due and @last_due == frames[frames.size - 1].due
    }
}

// Adds lines as far as the first bad one, and visits each frame with the bytes that came before it.
pub fn Tally.add_lines(edit self, text: [u8], visit: fn(Frame, ByteCount))
    fails BadLine | BadFrame {
  var at: Size = 0
  while at < text.size {
    before = @total_bytes
    if @add_line(text, edit at) is some(frame) { visit(frame, before) }
  }
}

// Adds the line that starts at `at`, and moves past it. Returns its frame, if it has one.
pub inline fn Tally.add_line(edit self, text: [u8], edit at: Size) -> Frame?
    fails BadLine | BadFrame {
  require at < text.size
  claim if fails { self == old self }
  claim if succeeds { old at < at <= text.size and format.starts_line(text, at) }
  claim if succeeds {
    if result is some(frame) {
      format.lists(text[old at..at], [frame]) and @is_sum_of(old self, Tally.of_frame(frame))
    } else {
      format.lists(text[old at..at], []) and @is_sum_of(old self, Tally { line_count: 1 })
    }
  }

  found = frame_list.read_line(text, edit at)
  @add(if found is some(frame) { Tally.of_frame(frame) } else { Tally { line_count: 1 } })
  found
}

pub fn Tally.of_frame(frame: Frame) -> Tally {
  Tally {
    line_count: 1,
    frame_count: 1,
    first_due: frame.due,
    last_due: frame.due,
    total_bytes: frame.size,
  }
}

pub spec fn Tally.is_sum_of(self, earlier: Tally, later: Tally) -> Bool {
  (earlier.frame_count == 0 or later.frame_count == 0 or earlier.last_due <= later.first_due)
    and @line_count == earlier.line_count + later.line_count
    and @frame_count == earlier.frame_count + later.frame_count
    and @total_bytes == earlier.total_bytes + later.total_bytes
    and (@frame_count == 0
      or @first_due == if earlier.frame_count > 0 { earlier.first_due } else { later.first_due })
    and @last_due == if later.frame_count > 0 { later.last_due } else { earlier.last_due }
}

pub proof fn tallies_add_up(
  sum: Tally,
  earlier: Tally,
  later: Tally,
  frames: [Frame],
  more: [Frame],
) {
  require sum.is_sum_of(earlier, later), earlier.is_of(frames), later.is_of(more)
  claim sum.is_of(frames + more) and dues_of(frames + more) == dues_of(frames) + dues_of(more)
  claim if more.size > 0 {
    every due in dues_of(frames) { due <= later.first_due }
  }

  rules.dues_add_up(frames, more)
  rules.dues_are_sorted(frames)
}

pub fn Tally.add(edit self, later: Tally) fails BadFrame {
  claim fails
    == ((old @frame_count > 0 and later.frame_count > 0 and later.first_due < old @last_due)
      or old @total_bytes + later.total_bytes > geometry.max_bytes)
  claim if succeeds { @is_sum_of(old self, later) } else { self == old self }

  if @frame_count > 0 and later.frame_count > 0 and later.first_due < @last_due {
    fail :out_of_order
  }

  @total_bytes = ByteCount.of(@total_bytes + later.total_bytes) else fail :too_large
  if later.frame_count > 0 {
    if @frame_count == 0 { @first_due = later.first_due }
    @last_due = later.last_due
  }

  @line_count += later.line_count
  @frame_count += later.frame_count
}
