// A recording, kept as the lower limit on total bytes sent.
import ../geometry { ByteCount, Delay, DueTime, Point }

pub table BadFrame | message: Str {
  out_of_order     | "this frame is due earlier than the one before it"
  too_large        | "the recording is larger than 10^18 bytes"
}

pub type Recording {
  // For each time at which some bytes are due, the total that's due by then. Frames that are due
  // together share a deadline, and an empty frame needs none.
  pub readonly deadlines: List<Point> = [],
  pub readonly frame_count: Size = 0,
  pub readonly first_due: DueTime = 0,
  pub readonly last_due: DueTime = 0,
}
  claim is_rising(@deadlines)
  claim every deadline in @deadlines { @frame_count > 0 and deadline.time <= @last_due }

pub spec fn is_rising(deadlines: [Point]) -> Bool {
  every later in 0..deadlines.size {
    every earlier in 0..later {
      deadlines[earlier].time < deadlines[later].time
        and deadlines[earlier].bytes < deadlines[later].bytes
    }
  }
}

spec fn due_by(deadlines: [Point], time: Int) -> Int {
  last = deadlines.last() else return 0
  if last.time <= time { last.bytes } else { due_by(deadlines[..deadlines.size - 1], time) }
}

pub fn Recording.new() -> Recording { Recording {} }

pub fn Recording.total_bytes(self) -> ByteCount { @deadlines.last()?.bytes else 0 }

pub fn Recording.add_frame(edit self, due: DueTime, size: ByteCount) fails BadFrame {
  claim fails
    == ((old @frame_count > 0 and due < old @last_due)
      or (old self).total_bytes() + size > geometry.max_bytes)
  claim if succeeds { @total_bytes() == (old self).total_bytes() + size }

  // The frame counts in full from its due time on, and not before.
  claim if succeeds {
    every time: Int {
      due_by(@deadlines, time) == due_by(old @deadlines, time) + if due <= time { size } else { 0 }
    }
  }

  if @frame_count > 0 and due < @last_due { fail :out_of_order }
  total = ByteCount.of(@total_bytes() + size) else fail :too_large

  if @frame_count == 0 { @first_due = due }
  @last_due = due
  @frame_count += 1
  if size == 0 { return }

  if edit @deadlines.last() is some(last) and last.time == due {
    last.bytes = total
  } else {
    @deadlines.push(Point { time: due, bytes: total })
  }
}

// Where sending starts, `delay` before the first frame is due. Returns none if that leaves no time
// at all to send the first bytes.
pub fn Recording.start(self, delay: Delay) -> Point? {
  time = @first_due - delay
  if @deadlines.first() is some(first) and first.time <= time { return none }

  Point { time, bytes: 0 }
}
