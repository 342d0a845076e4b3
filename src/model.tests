// The spec's rules, worked out slowly from the frames. It calls none of the program's code.
import ./samples { Frame }

pub fn start_time(frames: [Frame], delay: Int) -> Int { (frames.first()?.due else 0) - delay }

pub fn due_by(frames: [Frame], time: Int) -> Int {
  frames.sum(frame => if frame.due <= time { frame.size } else { 0 })
}

pub fn most_due_at_once(frames: [Frame]) -> Int {
  frames.map(frame => due_by(frames, frame.due) - due_by(frames, frame.due - 1)).max() else 0
}

pub fn has_schedule(frames: [Frame], delay: Int, buffer: Int) -> Bool {
  due_by(frames, start_time(frames, delay)) == 0 and most_due_at_once(frames) <= buffer
}

pub data Corner { time: Int, bytes: Int }

// The taut string, found another way: start with a straight line, pin it to the limit that it
// breaks by most, and do the same on each side of the pin.
pub fn taut_string(frames: [Frame], delay: Int, buffer: Int) -> List<Corner> {
  start = Corner { time: start_time(frames, delay), bytes: 0 }
  last = frames.last_where(frame => frame.size > 0) else return [start]
  end = Corner { time: last.due, bytes: due_by(frames, last.due) }
  var pins: List<Corner> = [start]
  add_pins(frames, buffer, start, end, edit pins)

  var corners: List<Corner> = [start]
  for i in 1..pins.size - 1 {
    if height_above(pins[i - 1], pins[i + 1], pins[i]) != 0 { corners.push(pins[i]) }
  }

  corners + [end]
}

fn add_pins(frames: [Frame], buffer: Int, from: Corner, to: Corner, edit pins: List<Corner>) {
  var worst: Corner? = none, worst_excess = i128(0)
  for frame in frames.filter(frame => from.time < frame.due < to.time) {
    least = Corner { time: frame.due, bytes: due_by(frames, frame.due) }
    most = Corner { time: frame.due, bytes: due_by(frames, frame.due - 1) + buffer }
    excesses = [(least, height_above(from, to, least)), (most, -height_above(from, to, most))]
    for (limit, excess) in excesses {
      if excess > worst_excess {
        worst = limit
        worst_excess = excess
      }
    }
  }

  if worst is some(pin) {
    add_pins(frames, buffer, from, pin, edit pins)
    add_pins(frames, buffer, pin, to, edit pins)
  } else {
    pins.push(to)
  }
}

// How far the point is above the line, times the line's length in time.
fn height_above(from: Corner, to: Corner, point: Corner) -> i128 {
  i128(point.bytes - from.bytes) * (to.time - from.time)
    - i128(to.bytes - from.bytes) * (point.time - from.time)
}

pub type Replay = clean | late | overflow | wrong_total

// Runs a player one microsecond at a time. Only whole bytes arrive, and a frame leaves the buffer
// when it's due.
pub fn replay(frames: [Frame], delay: Int, buffer: Int, corners: [Corner]) -> Replay {
  var sent = 0, held = 0
  for time in start_time(frames, delay)..=(frames.last()?.due else 0) {
    arrived = sent_by(corners, time) - sent
    sent += arrived
    held += arrived
    if held > buffer { return :overflow }

    for frame in frames {
      if frame.due == time { held -= frame.size }
    }

    if held < 0 { return :late }
  }

  if held == 0 and sent == sent_by(corners, Int.max_value()) { :clean } else { :wrong_total }
}

fn sent_by(corners: [Corner], time: Int) -> Int {
  var sent = 0
  for i in 1..corners.size {
    (from, to) = (corners[i - 1], corners[i])
    elapsed = time.clamp(from.time, to.time) - from.time
    sent += (to.bytes - from.bytes) * elapsed / (to.time - from.time)
  }

  sent
}

// Whether a sender that always goes as fast as this rate and the buffer allow is never late. If it
// is, so is any schedule with that peak. Amounts are times `micros`, to keep them whole.
pub fn keeps_up(frames: [Frame], delay: Int, buffer: Int, bytes: Int, micros: Int) -> Bool {
  var sent = 0, time = start_time(frames, delay)
  for frame in frames {
    room = (due_by(frames, frame.due - 1) + buffer) * micros
    sent = min(sent + bytes * (frame.due - time), room)
    time = frame.due
    if sent < due_by(frames, time) * micros { return false }
  }

  true
}

// The least number from `low` to `high` that passes, given that all greater ones do.
pub fn least(low: Int, high: Int, passes: fn(Int) -> Bool) -> Int {
  var from = low, to = high
  while from < to {
    middle = (from + to) / 2
    if passes(middle) { to = middle } else { from = middle + 1 }
  }

  from
}

// No sample needs a longer delay or a larger buffer than this.
pub const plenty = 1_000_000_000

pub fn shortest_delay(frames: [Frame], bytes: Int, micros: Int) -> Int {
  least(0, plenty, delay => keeps_up(frames, delay, plenty, bytes, micros))
}

pub fn smallest_buffer(frames: [Frame], bytes: Int, micros: Int) -> Int {
  least(0, plenty, buffer => keeps_up(frames, plenty, buffer, bytes, micros))
}

// The first and last due times of the run that most exceeds what the link carries between them.
// Runs are tried in order of their ends, shortest first, so the first of a tie stays.
pub fn hardest_run(frames: [Frame], bytes: Int, micros: Int) -> (Int, Int)? {
  var hardest: (Int, Int)? = none, worst = i128(0)
  for last in 0..frames.size {
    var total = 0
    for first in reverse 0..last + 1 {
      total += frames[first].size
      excess = i128(total) * micros - i128(bytes) * (frames[last].due - frames[first].due)
      if excess > worst {
        worst = excess
        hardest = (frames[first].due, frames[last].due)
      }
    }
  }

  hardest
}
