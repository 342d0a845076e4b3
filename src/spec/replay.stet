// What it means to replay a series of corners, and to stay under a rate.
import ../geometry { Point, Rate }

// The whole bytes that have arrived by `time`.
pub spec fn sent_by(corners: [Point], time: Int) -> Int {
  if corners.size < 2 { return 0 }
  (from, to) = (corners[corners.size - 2], corners[corners.size - 1])
  if time <= from.time { return sent_by(corners[..corners.size - 1], time) }
  if time >= to.time { to.bytes } else { whole_bytes_at(from, to, time) }
}

pub spec fn whole_bytes_at(from: Point, to: Point, time: Int) -> Int {
  from.bytes + (to.bytes - from.bytes) * (time - from.time) / max(to.time - from.time, 1)
}

pub spec fn moves_forward(corners: [Point]) -> Bool {
  corners.size > 0 and corners[0].bytes == 0 and every i in 1..corners.size {
    corners[i - 1].time < corners[i].time and corners[i - 1].bytes <= corners[i].bytes
  }
}

// Whether the line's exact height at `time` is from `least` to `most`.
pub spec fn is_between(from: Point, to: Point, time: Int, least: Int, most: Int) -> Bool {
  (least - from.bytes) * (to.time - from.time)
    <= (to.bytes - from.bytes) * (time - from.time)
    <= (most - from.bytes) * (to.time - from.time)
}

pub spec fn is_at_most(rate: Rate, limit: Rate) -> Bool { can_send(limit, rate.bytes, rate.micros) }

pub spec fn can_send(rate: Rate, bytes: Int, micros: Int) -> Bool {
  bytes * rate.micros <= rate.bytes * micros
}

pub spec fn can_reach(rate: Rate, from: Point, to: Point) -> Bool {
  can_send(rate, to.bytes - from.bytes, to.time - from.time)
}

pub spec fn stays_under(corners: [Point], limit: Rate) -> Bool {
  every i in 1..corners.size { can_reach(limit, corners[i - 1], corners[i]) }
}

pub proof fn corners_are_ordered(corners: [Point], earlier: Int, later: Int) {
  require moves_forward(corners), 0 <= earlier <= later < corners.size
  claim corners[earlier].time <= corners[later].time
  decreases later

  if earlier < later { corners_are_ordered(corners, earlier, later - 1) }
}

pub proof fn sent_in_stretch(corners: [Point], i: Int, time: Int) {
  require moves_forward(corners), 1 <= i < corners.size
  require corners[i - 1].time < time <= corners[i].time
  claim sent_by(corners, time) == whole_bytes_at(corners[i - 1], corners[i], time)

  if i < corners.size - 1 { sent_in_stretch(corners[..corners.size - 1], i, time) }
}

// The limits are whole numbers, so rounding down to whole bytes can't cross one.
pub proof fn rounding_is_safe(from: Point, to: Point, time: Int, least: Int, most: Int) {
  require from.time < time <= to.time, from.bytes <= to.bytes
  require is_between(from, to, time, least, most)
  claim least <= whole_bytes_at(from, to, time) <= most
}

// So the buffer is at its fullest just before a deadline.
pub proof fn sent_only_grows(corners: [Point], earlier: Int, later: Int) {
  require moves_forward(corners), earlier <= later
  claim sent_by(corners, earlier) <= sent_by(corners, later) <= corners[corners.size - 1].bytes

  if corners.size >= 2 { sent_only_grows(corners[..corners.size - 1], earlier, later) }
}

pub proof fn corners_are_in_reach(corners: [Point], limit: Rate, earlier: Int, later: Int) {
  require stays_under(corners, limit), 0 <= earlier <= later < corners.size
  claim can_reach(limit, corners[earlier], corners[later])
  decreases later

  if earlier < later { corners_are_in_reach(corners, limit, earlier, later - 1) }
}

// What's no steeper than a stretch is no steeper than that stretch's limit.
pub proof fn part_is_in_reach(from: Point, to: Point, limit: Rate, bytes: Int, micros: Int) {
  require from.time < to.time, can_reach(limit, from, to), micros >= 0
  require bytes * (to.time - from.time) <= (to.bytes - from.bytes) * micros
  claim can_send(limit, bytes, micros)
}
