// The rules in NOTES.md in terms of frames, and how they follow from facts about each byte.
import ../frame_list { Frame }
import ../geometry { Point, Rate }
import ./limits { clears, passes }
import ./replay {
  can_send, corners_are_in_reach, corners_are_ordered, moves_forward, part_is_in_reach, sent_by,
  stays_under,
}
import ./thinning { is_sorted }

// Each frame counts in full from its due time on, and not before.
pub spec fn due_by(frames: [Frame], time: Int) -> Int {
  frames.sum(frame => if frame.due <= time { frame.size } else { 0 })
}

pub spec fn size_of(frames: [Frame]) -> Int { frames.sum(frame => frame.size) }

pub spec fn are_in_order(frames: [Frame]) -> Bool {
  every later in 0..frames.size {
    every earlier in 0..later { frames[earlier].due <= frames[later].due }
  }
}

// When sending starts.
pub spec fn start_of(frames: [Frame], delay: Int) -> Int { (frames.first()?.due else 0) - delay }

// Rules 1 to 3.
pub spec fn replays_cleanly(corners: [Point], frames: [Frame], buffer: Int) -> Bool {
  is_never_late = every time: Int { sent_by(corners, time) >= due_by(frames, time) }
  never_overflows = every time: Int { sent_by(corners, time) - due_by(frames, time - 1) <= buffer }
  moves_forward(corners)
    and is_never_late
    and never_overflows
    and corners[corners.size - 1].bytes == size_of(frames)
}

pub spec fn due_at(frames: [Frame], time: Int) -> Int {
  due_by(frames, time) - due_by(frames, time - 1)
}

// Whether some bytes are due the moment that sending starts, or more at once than the buffer holds.
pub spec fn is_impossible(frames: [Frame], delay: Int, buffer: Int) -> Bool {
  due_by(frames, start_of(frames, delay)) > 0 or any time: Int { due_at(frames, time) > buffer }
}

// The due time of each byte.
pub spec fn dues_of(frames: [Frame]) -> [Int] {
  claim result.size == size_of(frames)

  last = frames.last() else return []
  dues_of(frames[..frames.size - 1]) + repeated(last.due, last.size)
}

pub spec fn repeated(due: Int, count: Int) -> [Int] {
  claim result.size == max(count, 0) and every item in result { item == due }

  if count <= 0 { [] } else { repeated(due, count - 1) + [due] }
}

// Whether the exact line stays between the limits that every byte sets, and sends them all.
pub spec fn fits(corners: [Point], dues: [Int], buffer: Int) -> Bool {
  moves_forward(corners) and corners[corners.size - 1].bytes == dues.size and every i, due in dues {
    clears(corners, :floor, due, i + 1) and clears(corners, :ceiling, due, i + buffer)
  }
}

// Whether this rate is enough to send each byte in time, from the start.
pub spec fn keeps_up(dues: [Int], start: Int, rate: Rate) -> Bool {
  every last, due in dues { can_send(rate, last + 1, due - start) }
}

// Whether it's enough for the bytes from `first` to `last`, if the buffer is full at the first.
pub spec fn covers_run(dues: [Int], buffer: Int, rate: Rate, first: Int, last: Int) -> Bool {
  if 0 <= first <= last < dues.size {
    can_send(rate, last + 1 - first - buffer, dues[last] - dues[first])
  }
}

pub spec fn covers_runs(dues: [Int], buffer: Int, rate: Rate) -> Bool {
  every last in 0..dues.size {
    every first in 0..last + 1 { covers_run(dues, buffer, rate, first, last) }
  }
}

pub spec fn is_enough(rate: Rate, dues: [Int], start: Int, buffer: Int) -> Bool {
  keeps_up(dues, start, rate) and covers_runs(dues, buffer, rate)
}

// Whether no lower rate is enough.
pub spec fn is_needed(peak: Rate, dues: [Int], start: Int, buffer: Int) -> Bool {
  every rate: Rate {
    if is_enough(rate, dues, start, buffer) { replay.is_at_most(peak, rate) }
  }
}

// Whether this many bytes are due at one time.
pub spec fn has_burst(dues: [Int], size: Int) -> Bool {
  opaque
  size <= 0 or any first, due in dues { dues.get(first + size - 1) == due }
}

pub proof fn one_more_frame(frames: [Frame], i: Int) {
  require 0 <= i < frames.size
  claim dues_of(frames[..i + 1]) == dues_of(frames[..i]) + repeated(frames[i].due, frames[i].size)
  claim 0 <= size_of(frames[..i]) and size_of(frames[..i + 1]) <= size_of(frames)
  claim size_of(frames[..i + 1]) == size_of(frames[..i]) + frames[i].size
}

pub proof fn dues_add_up(earlier: [Frame], later: [Frame]) {
  claim dues_of(earlier + later) == dues_of(earlier) + dues_of(later)

  if later.size > 0 { dues_add_up(earlier, later[..later.size - 1]) }
}

pub proof fn dues_are_sorted(frames: [Frame]) {
  require are_in_order(frames)
  claim is_sorted(dues_of(frames))
  claim every due in dues_of(frames) {
    frames.size > 0 and frames[0].due <= due <= frames[frames.size - 1].due
  }

  if frames.size > 0 { dues_are_sorted(frames[..frames.size - 1]) }
}

pub proof fn due_by_counts_bytes(frames: [Frame], time: Int) {
  require are_in_order(frames)
  claim 0 <= due_by(frames, time) <= dues_of(frames).size
  claim every i, due in dues_of(frames) { (due <= time) == (i < due_by(frames, time)) }

  if frames.size > 0 {
    spec earlier = frames[..frames.size - 1]
    due_by_counts_bytes(earlier, time)
  }
}

// The limits are whole numbers, so rounding down to whole bytes can't cross one.
proof fn cleared_in_whole_bytes(corners: [Point], time: Int, bytes: Int) {
  require moves_forward(corners)
  claim if clears(corners, :floor, time, bytes) { sent_by(corners, time) >= bytes }
  claim if clears(corners, :ceiling, time, bytes) { sent_by(corners, time) <= bytes }

  prove every k in 1..corners.size {
    if corners[k - 1].time <= time <= corners[k].time {
      (not passes(corners[k - 1], corners[k], :floor, time, bytes)
          or sent_by(corners, time) >= bytes)
        and (not passes(corners[k - 1], corners[k], :ceiling, time, bytes)
          or sent_by(corners, time) <= bytes)
    }
  } by {
    if time == corners[k - 1].time {
      sent_at_corner(corners, k - 1)
    } else {
      replay.sent_in_stretch(corners, k, time)
    }
  }
}

pub proof fn sent_at_corner(corners: [Point], k: Int) {
  require moves_forward(corners), 0 <= k < corners.size
  claim sent_by(corners, corners[k].time) == corners[k].bytes

  if k < corners.size - 1 { sent_at_corner(corners[..corners.size - 1], k) }
}

pub proof fn fitting_replays_cleanly(corners: [Point], frames: [Frame], buffer: Int) {
  require are_in_order(frames), buffer >= 0, fits(corners, dues_of(frames), buffer)
  claim replays_cleanly(corners, frames, buffer)

  prove every i, due in dues_of(frames) { i < sent_by(corners, due) <= i + buffer } by {
    cleared_in_whole_bytes(corners, due, i + 1)
    cleared_in_whole_bytes(corners, due, i + buffer)
  }

  deadlines_are_enough(corners, frames, buffer)
}

// A replay is clean at all times if it is when each byte is due.
pub proof fn deadlines_are_enough(corners: [Point], frames: [Frame], buffer: Int) {
  spec dues = dues_of(frames)

  require are_in_order(frames), buffer >= 0
  require moves_forward(corners), corners[corners.size - 1].bytes == dues.size
  require every i, due in dues { i < sent_by(corners, due) <= i + buffer }

  claim replays_cleanly(corners, frames, buffer)

  prove every time: Int { sent_by(corners, time) >= due_by(frames, time) } by {
    spec count = due_by(frames, time)
    due_by_counts_bytes(frames, time)
    if count > 0 { replay.sent_only_grows(corners, dues[count - 1], time) }
  }

  prove every time: Int { sent_by(corners, time) - due_by(frames, time - 1) <= buffer } by {
    spec played = due_by(frames, time - 1)
    due_by_counts_bytes(frames, time - 1)
    replay.sent_only_grows(corners, time, dues.get(played) else time)
  }
}

// Whatever rate a schedule between the limits stays under is enough for every run of bytes.
pub proof fn fitting_rate_is_enough(corners: [Point], dues: [Int], buffer: Int, rate: Rate) {
  require is_sorted(dues), fits(corners, dues, buffer), stays_under(corners, rate)
  claim keeps_up(dues, corners[0].time, rate) and covers_runs(dues, buffer, rate)

  prove every last, due in dues { can_send(rate, last + 1, due - corners[0].time) } by {
    spec k = limits.stretch_that_clears(corners, :floor, due, last + 1)
    floor_is_in_reach(corners, rate, 0, k, due, last + 1)
  }

  prove every last in 0..dues.size {
    every first in 0..last + 1 { covers_run(dues, buffer, rate, first, last) }
  } by {
    limits_are_in_reach(corners, rate, dues[first], first + buffer, dues[last], last + 1)
  }
}

// The way from corner `from` is some whole stretches, and then a part of stretch `k`.
proof fn floor_is_in_reach(corners: [Point], rate: Rate, from: Int, k: Int, time: Int, bytes: Int) {
  require moves_forward(corners), stays_under(corners, rate), 0 <= from < k < corners.size
  require passes(corners[k - 1], corners[k], :floor, time, bytes)
  claim can_send(rate, bytes - corners[from].bytes, time - corners[from].time)

  corners_are_in_reach(corners, rate, from, k - 1)
  part_is_in_reach(
    corners[k - 1],
    corners[k],
    rate,
    bytes - corners[k - 1].bytes,
    time - corners[k - 1].time,
  )
}

// A schedule is below a point of the upper limit and above a later one of the lower limit, so its
// peak rate has to cover the difference.
proof fn limits_are_in_reach(
  corners: [Point],
  rate: Rate,
  early: Int,
  most: Int,
  late: Int,
  least: Int,
) {
  require moves_forward(corners), stays_under(corners, rate), early <= late
  require clears(corners, :ceiling, early, most), clears(corners, :floor, late, least)
  claim can_send(rate, least - most, late - early)

  spec i = limits.stretch_that_clears(corners, :ceiling, early, most)
  spec j = limits.stretch_that_clears(corners, :floor, late, least)
  if i == j {} else {
    part_is_in_reach(
      corners[i - 1],
      corners[i],
      rate,
      corners[i].bytes - most,
      corners[i].time - early,
    )
    if i < j {
      floor_is_in_reach(corners, rate, i, j, late, least)
    } else {
      if j < i - 1 { corners_are_ordered(corners, j + 1, i - 1) }
      prove early == late and least <= corners[j].bytes <= most
    }
  }
}
