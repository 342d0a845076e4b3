import ../model
import ../samples {
  Frame, Small, Steps, bursty_frames, frames_after, frames_of, points, recording_of,
}

fn plan_for(frames: [Frame], delay: Int, buffer: Int) -> Schedule {
  recording = recording_of(frames)
  plan(Corridor(recording, delay, buffer))
}

test "a replay is never late, never overflows and sends every byte" (
  steps: Steps,
  seed: u32,
  wait: Small,
  spare: Small,
) {
  for frames in [frames_after(steps), bursty_frames(seed)] {
    buffer = model.most_due_at_once(frames) + spare
    corners = plan_for(frames, 1 + wait, buffer).corners
      .map(corner => model.Corner { time: corner.time, bytes: corner.bytes })
    expect model.replay(frames, 1 + wait, buffer, corners) == :clean
  }
}

test "a larger buffer never gives a higher peak" (seed: u32, wait: Small) {
  frames = bursty_frames(seed)
  least = model.most_due_at_once(frames)
  peaks = List.filled_by(100, spare => plan_for(frames, 1 + wait, least + spare).peak)
  for i in 1..peaks.size { expect not peaks[i].exceeds(peaks[i - 1]) }
}

test "no sender keeps up at less than the peak" (seed: u32, wait: Small, spare: Small) {
  frames = bursty_frames(seed)
  buffer = model.most_due_at_once(frames) + spare * 5
  peak = plan_for(frames, 1 + wait, buffer).peak
  expect model.keeps_up(frames, 1 + wait, buffer, peak.bytes, peak.micros)
  expect not model.keeps_up(frames, 1 + wait, buffer, peak.bytes * 1000 - 1, peak.micros * 1000)
}

// The claims only cover plans that get past their checks.
test "the checks accept the string for any corridor" (corridor: Corridor) {
  expect plan(corridor).corners.last() == corridor.end()
}

test "the checks reject wrong schedules" {
  recording = recording_of(frames_of([(0, 2), (2, 2), (4, 8)]))
  corridor = Corridor(recording, 2, 9)
  taut = points([(-2, 0), (4, 12)])
  expect stays_within(taut, corridor)
  expect forced_peak(taut, corridor) == Rate { bytes: 12, micros: 6 }

  slack = points([(-2, 0), (2, 4), (4, 12)])
  expect stays_within(slack, corridor) and forced_peak(slack, corridor) is none

  late = points([(-2, 0), (1, 2), (4, 12)])
  overflowing = points([(-2, 0), (0, 10), (4, 12)])
  early = points([(-3, 0), (4, 12)])
  short = points([(-2, 0), (2, 8)])
  falling = points([(-2, 0), (0, 9), (2, 8), (4, 12)])
  sudden = points([(-2, 0), (-2, 4), (4, 12)])
  for wrong in [late, overflowing, early, short, falling, sudden, points([])] {
    expect not stays_within(wrong, corridor)
  }
}
