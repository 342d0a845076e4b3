// What a startup delay buys: the lowest peak rate that it allows, and the buffer that this needs.
import ../geometry { ByteCount, Delay, Point, Rate }
import ./recording { Recording }

pub data Need { peak: Rate, buffer: ByteCount }

// Returns none if no buffer would do, because the delay leaves no time to send the first bytes.
pub fn need(recording: Recording, delay: Delay) -> Need? {
  start = try recording.start(delay)
  peak = lowest_peak(start, recording.deadlines)
  Need { peak, buffer: smallest_buffer(start, recording.deadlines, peak) }
}

// With no upper limit, the peak is set by the deadline that's steepest from the start.
fn lowest_peak(start: Point, deadlines: [Point]) -> Rate {
  var peak = geometry.idle, at: Size = 0

  // A running maximum would be slower, since each comparison would wait for the one before it.
  while deadlines[at..].find_where(later => start.rate_to(later).exceeds(peak)) is some(skipped) {
    peak = start.rate_to(deadlines[at + skipped])
    at += skipped + 1
  }

  peak
}

// Whatever a run of frames takes beyond what `rate` delivers meanwhile has to be in the buffer when
// the run begins. A leaky bucket finds the worst run: frames pour in, and it drains at `rate`.
fn smallest_buffer(start: Point, deadlines: [Point], rate: Rate) -> ByteCount {
  // Levels are in bytes times `rate.micros`, which keeps them whole.
  var level = i128(0), highest = i128(0), previous = start
  for deadline in deadlines {
    drained = i128(rate.bytes) * (deadline.time - previous.time)
    level = max(level - drained, 0) + i128(deadline.bytes - previous.bytes) * rate.micros
    highest = max(highest, level)
    previous = deadline
  }

  Int((highest + rate.micros - 1) / rate.micros)
}
