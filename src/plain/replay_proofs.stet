// What it means to replay a schedule, and why one that passes every gate replays cleanly.
part of schedule

// The bytes that have left the buffer before a deadline's frames do.
spec fn played(corridor: Corridor, gate: Int) -> Int {
  if 0 < gate <= corridor.deadlines.size { corridor.deadlines[gate - 1].bytes } else { 0 }
}

spec fn passes(from: Point, to: Point, corridor: Corridor, gate: Int) -> Bool {
  deadline = corridor.deadlines.get(gate) else return false
  from.time < deadline.time <= to.time
    and is_between(
      from,
      to,
      deadline.time,
      deadline.bytes,
      played(corridor, gate) + corridor.buffer,
    )
}

spec fn is_passed(corners: [Point], corridor: Corridor, gate: Int) -> Bool {
  any i in 1..corners.size { passes(corners[i - 1], corners[i], corridor, gate) }
}

spec fn fits(corners: [Point], corridor: Corridor) -> Bool {
  moves_forward(corners)
    and corners[0] == corridor.start
    and corners[corners.size - 1] == (corridor.deadlines.last() else corridor.start)
    and every gate in 0..corridor.deadlines.size { is_passed(corners, corridor, gate) }
}

proof fn gate_replays_cleanly(corners: [Point], corridor: Corridor, gate: Int) {
  require fits(corners, corridor), 0 <= gate < corridor.deadlines.size

  spec deadline = corridor.deadlines[gate]
  spec full = played(corridor, gate) + corridor.buffer
  claim deadline.bytes <= sent_by(corners, deadline.time) <= full

  prove every i in 1..corners.size {
    if passes(corners[i - 1], corners[i], corridor, gate) {
      deadline.bytes <= sent_by(corners, deadline.time) <= full
    }
  } by {
    sent_in_stretch(corners, i, deadline.time)
    rounding_is_safe(corners[i - 1], corners[i], deadline.time, deadline.bytes, full)
  }
}
