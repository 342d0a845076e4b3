// Why no schedule has a lower peak than the planned one, and so a larger buffer can't raise it.
part of schedule

pub proof fn larger_buffer_never_raises_peak(small: Corridor, large: Corridor) {
  require small.deadlines == large.deadlines, small.start == large.start
  require small.buffer <= large.buffer
  claim if plan(small) returns tight {
    if plan(large) returns roomy { is_at_most(roomy.peak, tight.peak) }
  } by {
    still_fits(plan(small).corners, small, large)
    nothing_beats_forced(plan(small).corners, large, plan(small).peak, plan(large).peak)
  }
}

// Whether it takes this rate to meet the deadline `last`, from the start or from a full buffer.
spec fn is_forced_at(corridor: Corridor, rate: Rate, last: Int) -> Bool {
  due = corridor.deadlines.get(last) else return false
  (rate.bytes == due.bytes and rate.micros == due.time - corridor.start.time)
    or any first in 0..last {
      rate.bytes == due.bytes - played(corridor, first) - corridor.buffer
        and rate.micros == due.time - corridor.deadlines[first].time
    }
}

spec fn is_forced(corridor: Corridor, rate: Rate) -> Bool {
  rate.bytes == 0 or any last in 0..corridor.deadlines.size { is_forced_at(corridor, rate, last) }
}

proof fn still_fits(corners: [Point], small: Corridor, large: Corridor) {
  require small.deadlines == large.deadlines, small.start == large.start
  require small.buffer <= large.buffer, fits(corners, small)
  claim fits(corners, large)

  prove every gate in 0..small.deadlines.size { is_passed(corners, large, gate) }
}

// The index of the corner that ends the stretch which passes a gate.
spec fn stretch_at(corners: [Point], corridor: Corridor, gate: Int) -> Int {
  claim if is_passed(corners, corridor, gate) {
    1 <= result < corners.size and passes(corners[result - 1], corners[result], corridor, gate)
  }

  last = corners.size - 1
  if last < 1 or passes(corners[last - 1], corners[last], corridor, gate) { return last }
  stretch_at(corners[..last], corridor, gate)
}

proof fn deadline_is_in_reach(
  corners: [Point],
  corridor: Corridor,
  limit: Rate,
  from: Int,
  j: Int,
  last: Int,
) {
  require stays_under(corners, limit), 0 <= from < j < corners.size
  require passes(corners[j - 1], corners[j], corridor, last)

  spec due = corridor.deadlines[last]
  claim can_reach(limit, corners[from], due)

  // The way there is some whole stretches, and then a part of the one that ends at corner j.
  spec before = corners[j - 1]
  corners_are_in_reach(corners, limit, from, j - 1)
  part_is_in_reach(before, corners[j], limit, due.bytes - before.bytes, due.time - before.time)
}

// A schedule is below the top of one gate and above the bottom of a later one, so its peak rate has
// to cover the difference.
proof fn gates_are_in_reach(
  corners: [Point],
  corridor: Corridor,
  limit: Rate,
  first: Int,
  last: Int,
) {
  require fits(corners, corridor), stays_under(corners, limit)
  require 0 <= first < last < corridor.deadlines.size

  spec full = played(corridor, first) + corridor.buffer
  spec time = corridor.deadlines[first].time
  spec due = corridor.deadlines[last]
  claim can_send(limit, due.bytes - full, due.time - time)

  spec i = stretch_at(corners, corridor, first)
  spec j = stretch_at(corners, corridor, last)
  prove i <= j by {
    if j < i { corners_are_ordered(corners, j, i - 1) }
  }

  if i == j {
    part_is_in_reach(corners[i - 1], corners[i], limit, due.bytes - full, due.time - time)
  } else {
    part_is_in_reach(
      corners[i - 1],
      corners[i],
      limit,
      corners[i].bytes - full,
      corners[i].time - time,
    )
    deadline_is_in_reach(corners, corridor, limit, i, j, last)
  }
}

proof fn nothing_beats_forced(corners: [Point], corridor: Corridor, limit: Rate, forced: Rate) {
  require fits(corners, corridor), stays_under(corners, limit), is_forced(corridor, forced)
  claim is_at_most(forced, limit)

  prove every last in 0..corridor.deadlines.size {
    if is_forced_at(corridor, forced, last) { is_at_most(forced, limit) }
  } by {
    spec due = corridor.deadlines[last]
    deadline_is_in_reach(corners, corridor, limit, 0, stretch_at(corners, corridor, last), last)
    prove every first in 0..last {
      can_send(
        limit,
        due.bytes - played(corridor, first) - corridor.buffer,
        due.time - corridor.deadlines[first].time,
      )
    } by {
      gates_are_in_reach(corners, corridor, limit, first, last)
    }
  }
}
