// The rules that compare an answer with another, or with any other schedule.
part of progress

// No series of stretches between the same limits has a lower peak rate.
pub proof fn no_schedule_has_a_lower_peak(answer: Answer, corners: [Point], rate: Rate) {
  require fits(corners, dues_of(answer.frames), answer.request.buffer), stays_under(corners, rate)
  require corners[0] == answer.schedule.stretches.start
  claim is_at_most(answer.schedule.peak, rate)

  rules.dues_are_sorted(answer.frames)
  rules.fitting_rate_is_enough(corners, dues_of(answer.frames), answer.request.buffer, rate)
}

// Rule 4.
pub proof fn larger_buffer_never_raises_peak(small: Answer, large: Answer) {
  require small.frames == large.frames, small.request.delay == large.request.delay
  require small.request.buffer <= large.request.buffer
  claim is_at_most(large.schedule.peak, small.schedule.peak)

  peak_is_enough(small)
  enough.larger_buffer_covers_runs(
    dues_of(small.frames),
    small.schedule.peak,
    small.request.buffer,
    large.request.buffer,
  )
}

// Rule 5: planned again with a row's delay, the peak is never below the row's rate, and is that
// rate exactly if the buffer is at least the row's. These are the rates before they're rounded up.
pub proof fn listed_buffer_is_just_enough(answer: Answer, row: delay_table.Row, again: Answer) {
  require answer.delays.has(row), again.frames == answer.frames, again.request.delay == row.delay
  claim if row.need is some(need) {
    is_at_most(need.peak, again.schedule.peak)
      and is_at_most(again.schedule.peak, need.peak) == (again.request.buffer >= need.buffer)
  }

  spec (dues, buffer, peak) = (dues_of(answer.frames), again.request.buffer, again.schedule.peak)
  peak_is_enough(again)
  rules.dues_are_sorted(answer.frames)
  if row.need is some(need) {
    if buffer >= need.buffer {
      enough.larger_buffer_covers_runs(dues, need.peak, need.buffer, buffer)
    } else if is_at_most(peak, need.peak) {
      enough.faster_rate_covers_runs(dues, buffer, peak, need.peak)
      enough.larger_buffer_covers_runs(dues, need.peak, buffer, need.buffer - 1)
    }
  }
}

// A row's buffer is never refused, and a row is only blank if every buffer would be.
pub proof fn listed_buffer_has_a_schedule(answer: Answer, row: delay_table.Row, buffer: ByteCount) {
  require answer.delays.has(row)
  claim if row.need is some(need) {
    buffer < need.buffer or not is_impossible(answer.frames, row.delay, buffer)
  } else {
    is_impossible(answer.frames, row.delay, buffer)
  }

  spec (frames, start) = (answer.frames, start_of(answer.frames, row.delay))
  prove row.is_right(dues_of(frames), start)
  rules.due_by_counts_bytes(frames, start)
  if row.need is some(need) {
    enough.enough_has_a_schedule(frames, need.peak, start, need.buffer)
  }
}

// What rule 6 calls impossible really is.
pub proof fn impossible_has_no_schedule(
  frames: [frame_list.Frame],
  delay: Delay,
  buffer: ByteCount,
  corners: [Point],
) {
  require replays_cleanly(corners, frames, buffer), corners[0].time == start_of(frames, delay)
  claim not is_impossible(frames, delay, buffer)

  rules.sent_at_corner(corners, 0)

  // All that's due at one time has arrived by then, and none of it has left the buffer.
  prove every time: Int { due_at(frames, time) <= buffer }
}

proof fn refusal_is_true(frames: [frame_list.Frame], request: Request, reason: Impossible) {
  spec (dues, start) = (dues_of(frames), start_of(frames, request.delay))

  require rules.are_in_order(frames)
  require if reason is :buffer_too_small(needed) {
    needed > 0 and rules.has_burst(dues, needed)
  } else {
    dues.first() == start
  }

  claim if reason is :buffer_too_small(needed) {
    any time: Int { due_at(frames, time) >= needed }
  } else {
    due_by(frames, start) > 0
  }

  if reason is :buffer_too_small(needed) {
    prove every first, due in dues {
      if dues.get(first + needed - 1) == due { due_at(frames, due) >= needed }
    } by {
      rules.due_by_counts_bytes(frames, due - 1)
      rules.due_by_counts_bytes(frames, due)
    }
  }
}

pub proof fn peak_is_enough(answer: Answer) {
  spec (dues, buffer) = (dues_of(answer.frames), answer.request.buffer)
  claim rules.is_enough(
    answer.schedule.peak,
    dues,
    start_of(answer.frames, answer.request.delay),
    buffer,
  )

  rules.dues_are_sorted(answer.frames)
  rules.fitting_rate_is_enough(
    answer.schedule.stretches.corners, dues, buffer, answer.schedule.peak,
  )
}
