// A sending schedule. The taut string proposes it, and it's checked here before anyone can use it.
import ./corridor { Corridor }
import ./geometry { Point, Rate }
import ./taut_string

// Each pair of neighboring corners is a stretch at a constant rate.
pub type Schedule { pub readonly corners: List<Point>, pub readonly peak: Rate }

pub fn plan(corridor: Corridor) -> Schedule {
  corners = taut_string.pull(corridor)
  if not stays_within(corners, corridor) { panic("the taut string left its limits") }
  peak = forced_peak(corners, corridor) else panic("the string is slack at its peak")

  Schedule { corners, peak }
}

// Whether the stretches lead from the start to the end, through every gate.
fn stays_within(corners: [Point], corridor: Corridor) -> Bool {
  if corners.first() != corridor.start or corners.last() != corridor.end() { return false }

  var gate: Size = 0
  for i in 1..corners.size {
    from = corners[i - 1]
    to = corners[i]
    if to.time <= from.time or to.bytes < from.bytes { return false }

    while gate < corridor.deadlines.size and corridor.deadlines[gate].time <= to.time {
      if not corridor.lets_through(gate, from, to) { return false }
      gate += 1
    }
  }

  true
}

// Returns the steepest stretch's rate, if it begins as far ahead as a schedule can be, and ends
// just in time. Every schedule has to send as much in that time, so none has a lower peak.
fn forced_peak(corners: [Point], corridor: Corridor) -> Rate? {
  var peak = geometry.idle, steepest: Size = 0
  for i in 1..corners.size {
    rate = corners[i - 1].rate_to(corners[i])
    if rate.exceeds(peak) {
      peak = rate
      steepest = i
    }
  }

  if steepest == 0 or corridor.forces(corners[steepest - 1], corners[steepest]) {
    peak
  } else {
    none
  }
}
