// Plans the sending of a recording a part at a time, or finds that no schedule exists.
import ./funnel { Funnel }
import ./geometry { ByteCount, Point, Time }
import ./outline { Outline }
import ./schedule { Draft, Schedule }

// Why no schedule exists.
pub type Impossible = no_time_to_start | buffer_too_small(needed: ByteCount)

pub type Planner {
  start: Time,
  buffer: ByteCount,
  funnel: Funnel,
  draft: Draft,
  is_due_at_start: Bool = false,
  is_too_small: Bool = false,

  // The latest deadline, with the bytes that were due before it, and with those due by then.
  played: Point,
  due: Point,

  // The most bytes that are due at one time, all of which have to be in the buffer together. It's
  // only measured once they don't fit.
  largest_burst: ByteCount = 0,
}

pub fn Planner.new(start: Time, buffer: ByteCount) -> Planner {
  origin = Point { time: start, bytes: 0 }
  Planner {
    start,
    buffer,
    funnel: Funnel(origin),
    draft: Draft(origin),
    played: origin,
    due: origin,
  }
}

// The part may have been thinned as far as the buffer's size.
pub fn Planner.add(edit self, part: Outline) {
  @due = part.floor.last() else return
  if part.floor[0].time <= @start { @is_due_at_start = true }
  if @is_due_at_start { return }

  // The string never rises past the recording's size, so a limit above that changes nothing.
  buffer = @buffer
  upper = part.ceiling.map(point => Point {
    ..point,
    bytes: min(point.bytes + buffer, geometry.max_bytes),
  })

  if not @is_too_small { @pull(part.floor, upper) }
  if @is_too_small { @measure_bursts(part) }
  if @due.time > @played.time {
    @played = part.ceiling[part.ceiling.partition_point(point => point.time < @due.time)]
  }
}

pub fn Planner.finish(take self) -> Schedule fails Impossible {
  if @is_due_at_start { fail :no_time_to_start }
  if @is_too_small { fail :buffer_too_small(@largest_burst) }

  // There's no more to send than what's due, so both walls then run straight to that point.
  if @due.bytes > 0 {
    @pull([], [@due])
    @draft.add_corners([@due]) catch _ { panic("the taut string failed its checks") }
  }

  (take @draft).finish() catch _ { panic("the taut string failed its checks") }
}

fn Planner.pull(edit self, lower: [Point], upper: [Point]) {
  corners = @funnel.add(lower, upper) catch funnel.LimitsCross(_) {
    @is_too_small = true
    return
  }

  @draft.add_limits(lower, upper)
  @draft.add_corners(corners) catch _ { panic("the taut string failed its checks") }
}

fn Planner.measure_bursts(edit self, part: Outline) {
  outline.walk(part.floor, part.ceiling, (side, _, point) => match side {
    :ceiling => if point.time > @played.time { @played = point }
    :floor => if point.time == @played.time {
      @largest_burst = max(@largest_burst, point.bytes - @played.bytes)
    }
  })
}
