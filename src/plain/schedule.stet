// A sending schedule. The taut string proposes it, and it's checked here before anyone can use it.
part replay_proofs, peak_proofs

import ./corridor { Corridor }
import ../geometry { Point, Rate }
import ../spec/replay {
  can_reach, can_send, corners_are_in_reach, corners_are_ordered, is_at_most, is_between,
  moves_forward, part_is_in_reach, rounding_is_safe, sent_by, sent_in_stretch, sent_only_grows,
  stays_under,
}
import ./taut_string

// Each pair of neighboring corners is a stretch at a constant rate.
pub type Schedule { pub readonly corners: List<Point>, pub readonly peak: Rate }

pub fn plan(corridor: Corridor) -> Schedule {
  // No frame is late.
  claim every gate, deadline in corridor.deadlines {
    sent_by(result.corners, deadline.time) >= deadline.bytes
  } by {
    gate_replays_cleanly(result.corners, corridor, gate)
  }

  // The buffer doesn't overflow at any time.
  claim every gate, deadline in corridor.deadlines {
    every time: Int {
      if time <= deadline.time {
        sent_by(result.corners, time) - played(corridor, gate) <= corridor.buffer
      }
    }
  } by {
    sent_only_grows(result.corners, time, deadline.time)
  }

  // It sends the whole recording, and no more.
  claim sent_by(result.corners, corridor.end().time) == (corridor.deadlines.last()?.bytes else 0)
  claim fits(result.corners, corridor)

  // No stretch is faster than the peak, and the limits force a rate that high.
  claim stays_under(result.corners, result.peak) and is_forced(corridor, result.peak)

  corners = taut_string.pull(corridor)
  if not stays_within(corners, corridor) { panic("the taut string left its limits") }
  peak = forced_peak(corners, corridor) else panic("the string is slack at its peak")

  Schedule { corners, peak }
}

// Whether the stretches lead from the start to the end, through every gate.
fn stays_within(corners: [Point], corridor: Corridor) -> Bool {
  claim if result { fits(corners, corridor) }

  if corners.first() != corridor.start or corners.last() != corridor.end() { return false }

  var gate: Size = 0
  for i in 1..corners.size {
    invariant if gate < corridor.deadlines.size {
      corners[i - 1].time < corridor.deadlines[gate].time
    }

    from = corners[i - 1]
    to = corners[i]
    if to.time <= from.time or to.bytes < from.bytes { return false }

    while gate < corridor.deadlines.size and corridor.deadlines[gate].time <= to.time {
      invariant every done in 0..gate { is_passed(corners, corridor, done) }

      if not corridor.lets_through(gate, from, to) { return false }
      prove passes(corners[i - 1], corners[i], corridor, gate)
      gate += 1
    }
  }

  true
}

// Returns the steepest stretch's rate, if it begins as far ahead as a schedule can be, and ends
// just in time. Every schedule has to send as much in that time, so none has a lower peak.
fn forced_peak(corners: [Point], corridor: Corridor) -> Rate? {
  claim if result is some(rate) { stays_under(corners, rate) and is_forced(corridor, rate) }

  var peak = geometry.idle, steepest: Size = 0
  for i in 1..corners.size {
    // The peak covers every stretch so far, and is the rate of one of them.
    invariant every done in 1..i { can_reach(peak, corners[done - 1], corners[done]) }
    invariant if steepest > 0 { peak == corners[steepest - 1].rate_to(corners[steepest]) }

    rate = corners[i - 1].rate_to(corners[i])
    if rate.exceeds(peak) {
      peak = rate
      steepest = i
    }
  }

  if steepest == 0 or corridor.forces(corners[steepest - 1], corners[steepest]) {
    peak
  } else {
    none
  }
}
