// Plans the sending of a recording a part at a time, or finds that no schedule exists.
import ./funnel { Funnel }
import ./geometry { ByteCount, Point, Side, Time }
import ./outline { Outline }
import ./schedule { Draft, Schedule }

// Why no schedule exists.
pub type Impossible = no_time_to_start | buffer_too_small(needed: ByteCount)

pub type Planner {
  start: Time,
  buffer: ByteCount,
  funnel: Funnel,
  draft: Draft,
  is_due_at_start: Bool = false,

  // The latest deadline, with the bytes that were due before it, and with those due by then.
  played: Point,
  due: Point,

  // The most bytes that are due at one time, all of which have to be in the buffer together. It's
  // only exact if they don't fit, since thinning may drop a smaller burst.
  largest_burst: ByteCount = 0,
}

pub fn Planner.new(start: Time, buffer: ByteCount) -> Planner {
  origin = Point { time: start, bytes: 0 }
  Planner {
    start,
    buffer,
    funnel: Funnel(origin),
    draft: Draft(origin),
    played: origin,
    due: origin,
  }
}

// The part may have been thinned as far as the buffer's size.
pub fn Planner.add(edit self, part: Outline) {
  if part.floor.first() is some(first) and first.time <= @start { @is_due_at_start = true }
  if @is_due_at_start { return }

  var corners = List<Point>()
  part.walk((side, point) => match side {
    :ceiling => {
      if point.time > @played.time { @played = point }

      // The string never rises past the recording's size, so a limit above that changes nothing.
      full = min(point.bytes + @buffer, geometry.max_bytes)
      @add_limit(:ceiling, Point { time: point.time, bytes: full }, edit corners)
    }
    :floor => {
      if point.time == @played.time {
        @largest_burst = max(@largest_burst, point.bytes - @played.bytes)
      }

      @due = point
      @add_limit(:floor, point, edit corners)
    }
  })

  @draft.add_corners(corners) catch _ { panic("the taut string failed its checks") }
  @funnel.forget_settled()
}

inline fn Planner.add_limit(edit self, side: Side, point: Point, edit corners: List<Point>) {
  if @largest_burst > @buffer { return }
  @draft.add_limit(side, point)
  @funnel.add(side, point, edit corners)
}

pub fn Planner.finish(take self) -> Schedule fails Impossible {
  if @is_due_at_start { fail :no_time_to_start }
  if @largest_burst > @buffer { fail :buffer_too_small(@largest_burst) }

  // There's no more to send than what's due, so both walls now run straight to that point.
  if @due.bytes > 0 {
    var corners = List<Point>()
    @add_limit(:ceiling, @due, edit corners)
    corners.push(@due)
    @draft.add_corners(corners) catch _ { panic("the taut string failed its checks") }
  }

  (take @draft).finish() catch _ { panic("the taut string failed its checks") }
}
