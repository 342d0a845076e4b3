// The upper and lower limits on total bytes sent.
//
// Both limits are staircases that step up at each deadline, and a schedule never goes down. So it
// stays between them exactly if it passes through the gate that they leave at each deadline.
import ../geometry { ByteCount, Delay, Point }
import ./recording { Recording, is_rising }

pub type Corridor {
  pub readonly start: Point,
  pub readonly deadlines: [Point],
  pub readonly buffer: ByteCount,
}
  claim is_rising(@deadlines)
  claim @start.bytes == 0 and every deadline in @deadlines { @start.time < deadline.time }
  claim every gate, deadline in @deadlines {
    deadline.bytes - played_before(@deadlines, gate) <= @buffer
  }

// Why no schedule exists.
pub type Impossible = no_time_to_start | buffer_too_small(needed: ByteCount)

pub fn Corridor.new(recording: Recording, delay: Delay, buffer: ByteCount) -> Corridor
    fails Impossible {
  claim succeeds == every gate, deadline in recording.deadlines {
    deadline.time > recording.first_due - delay
      and deadline.bytes - played_before(recording.deadlines, gate) <= buffer
  }

  claim if succeeds {
    result.deadlines == recording.deadlines
      and result.buffer == buffer
      and result.start.time == recording.first_due - delay
  }

  start = recording.start(delay) else fail :no_time_to_start
  needed = largest_burst(recording.deadlines)
  if needed > buffer { fail :buffer_too_small(needed) }

  Corridor { start, deadlines: recording.deadlines, buffer }
}

// The bottom of a gate. With fewer bytes sent, a frame is late.
pub fn Corridor.lower(self, gate: Size) -> Point { @deadlines[gate] }

// The top of a gate. With more bytes sent, the buffer overflows, or the recording has run out.
pub fn Corridor.upper(self, gate: Size) -> Point {
  full = played_before(@deadlines, gate) + @buffer
  Point { time: @deadlines[gate].time, bytes: min(full, @end().bytes) }
}

pub fn Corridor.end(self) -> Point { @deadlines.last() else @start }

// Whether the line from `from` to `to` passes through a gate that comes after `from`.
pub fn Corridor.lets_through(self, gate: Size, from: Point, to: Point) -> Bool {
  not from.is_steeper_to(@lower(gate), to) and not from.is_steeper_to(to, @upper(gate))
}

// Whether `from` is on the upper limit and `to` on the lower one.
pub fn Corridor.forces(self, from: Point, to: Point) -> Bool {
  starts_on_top =
    from == @start or (@first_gate_from(from.time) is some(first) and from == @upper(first))
  starts_on_top and @first_gate_from(to.time) is some(last) and to == @lower(last)
}

fn Corridor.first_gate_from(self, time: Int) -> Size? {
  gate = @deadlines.partition_point(deadline => deadline.time < time)
  if gate < @deadlines.size { gate } else { none }
}

fn played_before(deadlines: [Point], gate: Size) -> ByteCount {
  if gate == 0 { 0 } else { deadlines[gate - 1].bytes }
}

// The most bytes that are due at one time, all of which have to be in the buffer together.
fn largest_burst(deadlines: [Point]) -> ByteCount {
  claim every gate, deadline in deadlines {
    deadline.bytes - played_before(deadlines, gate) <= result
  }

  claim result == 0
    or any gate, deadline in deadlines { deadline.bytes - played_before(deadlines, gate) == result }

  var largest: ByteCount = 0
  for gate, deadline in deadlines {
    largest = max(largest, deadline.bytes - played_before(deadlines, gate))
  }

  largest
}
