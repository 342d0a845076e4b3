// What it means to replay a schedule, and why one that passes every gate replays cleanly.
part of schedule

// The whole bytes that have arrived by `time`.
spec fn sent_by(corners: [Point], time: Int) -> Int {
  if corners.size < 2 { return 0 }
  (from, to) = (corners[corners.size - 2], corners[corners.size - 1])
  if time <= from.time { return sent_by(corners[..corners.size - 1], time) }
  if time >= to.time { to.bytes } else { whole_bytes_at(from, to, time) }
}

spec fn whole_bytes_at(from: Point, to: Point, time: Int) -> Int {
  from.bytes + (to.bytes - from.bytes) * (time - from.time) / max(to.time - from.time, 1)
}

// The bytes that have left the buffer before a deadline's frames do.
spec fn played(corridor: Corridor, gate: Int) -> Int {
  if 0 < gate <= corridor.deadlines.size { corridor.deadlines[gate - 1].bytes } else { 0 }
}

spec fn moves_forward(corners: [Point]) -> Bool {
  corners.size > 0 and corners[0].bytes == 0 and every i in 1..corners.size {
    corners[i - 1].time < corners[i].time and corners[i - 1].bytes <= corners[i].bytes
  }
}

// Whether the line's exact height at `time` is from `least` to `most`.
spec fn is_between(from: Point, to: Point, time: Int, least: Int, most: Int) -> Bool {
  (least - from.bytes) * (to.time - from.time)
    <= (to.bytes - from.bytes) * (time - from.time)
    <= (most - from.bytes) * (to.time - from.time)
}

spec fn passes(from: Point, to: Point, corridor: Corridor, gate: Int) -> Bool {
  deadline = corridor.deadlines.get(gate) else return false
  from.time < deadline.time <= to.time
    and is_between(
      from,
      to,
      deadline.time,
      deadline.bytes,
      played(corridor, gate) + corridor.buffer,
    )
}

spec fn is_passed(corners: [Point], corridor: Corridor, gate: Int) -> Bool {
  any i in 1..corners.size { passes(corners[i - 1], corners[i], corridor, gate) }
}

spec fn fits(corners: [Point], corridor: Corridor) -> Bool {
  moves_forward(corners)
    and corners[0] == corridor.start
    and corners[corners.size - 1] == (corridor.deadlines.last() else corridor.start)
    and every gate in 0..corridor.deadlines.size { is_passed(corners, corridor, gate) }
}

proof fn corners_are_ordered(corners: [Point], earlier: Int, later: Int) {
  require moves_forward(corners), 0 <= earlier <= later < corners.size
  claim corners[earlier].time <= corners[later].time
  decreases later

  if earlier < later { corners_are_ordered(corners, earlier, later - 1) }
}

proof fn sent_in_stretch(corners: [Point], i: Int, time: Int) {
  require moves_forward(corners), 1 <= i < corners.size
  require corners[i - 1].time < time <= corners[i].time
  claim sent_by(corners, time) == whole_bytes_at(corners[i - 1], corners[i], time)

  if i < corners.size - 1 { sent_in_stretch(corners[..corners.size - 1], i, time) }
}

// The limits are whole numbers, so rounding down to whole bytes can't cross one.
proof fn rounding_is_safe(from: Point, to: Point, time: Int, least: Int, most: Int) {
  require from.time < time <= to.time, from.bytes <= to.bytes
  require is_between(from, to, time, least, most)
  claim least <= whole_bytes_at(from, to, time) <= most
}

proof fn gate_replays_cleanly(corners: [Point], corridor: Corridor, gate: Int) {
  require fits(corners, corridor), 0 <= gate < corridor.deadlines.size

  spec deadline = corridor.deadlines[gate]
  spec full = played(corridor, gate) + corridor.buffer
  claim deadline.bytes <= sent_by(corners, deadline.time) <= full

  prove every i in 1..corners.size {
    if passes(corners[i - 1], corners[i], corridor, gate) {
      deadline.bytes <= sent_by(corners, deadline.time) <= full
    }
  } by {
    sent_in_stretch(corners, i, deadline.time)
    rounding_is_safe(corners[i - 1], corners[i], deadline.time, deadline.bytes, full)
  }
}

// So the buffer is at its fullest just before a deadline.
proof fn sent_only_grows(corners: [Point], earlier: Int, later: Int) {
  require moves_forward(corners), earlier <= later
  claim sent_by(corners, earlier) <= sent_by(corners, later) <= corners[corners.size - 1].bytes

  if corners.size >= 2 { sent_only_grows(corners[..corners.size - 1], earlier, later) }
}
