// What a run of input lines adds up to, and the rules on which frame may come next.
import ./frame_list { BadLine, Frame }
import ./geometry { ByteCount, DueTime }
import ./spec/rules { are_in_order, size_of }

pub table BadFrame | message: Str {
  out_of_order     | "this frame is due earlier than the one before it"
  too_large        | "the recording is larger than 10^18 bytes"
}

// The due times mean nothing if there are no frames.
pub data Tally {
  line_count: Size = 0,
  frame_count: Size = 0,
  first_due: DueTime = 0,
  last_due: DueTime = 0,
  total_bytes: ByteCount = 0,
}

// Whether this is what these frames add up to, and they follow the rules.
pub spec fn Tally.is_of(self, frames: [Frame]) -> Bool {
  are_in_order(frames)
    and @frame_count == frames.size
    and @total_bytes == size_of(frames)
    and if frames.size > 0 {
      @first_due == frames[0].due and @last_due == frames[frames.size - 1].due
    }
}

// Adds lines as far as the first bad one, and visits each frame with the bytes that came before it.
pub fn Tally.add_lines(edit self, text: [u8], visit: fn(Frame, ByteCount))
    fails BadLine | BadFrame {
  for line in (text.strip_suffix("\n") else text).split('\n') {
    frame = frame_list.parse_line(line.strip_suffix("\r") else line) else {
      @line_count += 1
      continue
    }

    before = @total_bytes
    @add(Tally {
      line_count: 1,
      frame_count: 1,
      first_due: frame.due,
      last_due: frame.due,
      total_bytes: frame.size,
    })

    visit(frame, before)
  }
}

pub fn Tally.add(edit self, later: Tally) fails BadFrame {
  claim fails
    == ((old @frame_count > 0 and later.frame_count > 0 and later.first_due < old @last_due)
      or old @total_bytes + later.total_bytes > geometry.max_bytes)
  claim if succeeds { @total_bytes == old @total_bytes + later.total_bytes }
  claim if succeeds { @frame_count == old @frame_count + later.frame_count }
  claim if succeeds {
    @last_due == if later.frame_count > 0 { later.last_due } else { old @last_due }
  }

  if later.frame_count > 0 {
    if @frame_count > 0 and later.first_due < @last_due { fail :out_of_order }
    if @frame_count == 0 { @first_due = later.first_due }
    @last_due = later.last_due
  }

  @total_bytes = ByteCount.of(@total_bytes + later.total_bytes) else fail :too_large
  @line_count += later.line_count
  @frame_count += later.frame_count
}
