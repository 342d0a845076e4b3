import ./model
import ./plain/corridor { Corridor }
import ./plain/schedule as plain_schedule
import ./samples {
  Frame, Small, Steps, bursty_frames, enlarged, frames_after, no_excerpt, parts_of, recording_of,
}

fn plan_in_parts(frames: [Frame], delay: Int, buffer: Int, cuts: u32) -> Schedule {
  var planner = Planner(model.start_time(frames, delay), buffer), parts = parts_of(frames, cuts)
  for edit part in parts {
    part.thin(buffer, no_excerpt())
    planner.add(part, no_excerpt())
  }

  planner.finish()
}

fn expect_plain_answer(frames: [Frame], delay: Int, spare: Int, cuts: u32) {
  buffer = min(model.most_due_at_once(frames) + spare, geometry.max_bytes)
  recording = recording_of(frames)
  expected = plain_schedule.plan(Corridor(recording, delay, buffer))
  plan = plan_in_parts(frames, delay, buffer, cuts)
  expect plan.stretches.unpack() == expected.corners
  expect plan.peak == expected.peak
}

test "it matches the plain version" (
  steps: Steps,
  seed: u32,
  cuts: u32,
  wait: Small,
  spare: Small,
) {
  expect_plain_answer(frames_after(steps), 1 + wait, spare, cuts)
  expect_plain_answer(bursty_frames(seed), 1 + wait, spare * spare, cuts)
}

test "it matches the plain version near the numbers' limits" (
  steps: Steps,
  cuts: u32,
  spare: Small,
) {
  for room in [geometry.max_bytes / 400 * spare, geometry.max_bytes] {
    expect_plain_answer(enlarged(frames_after(steps)), geometry.max_micros, room, cuts)
  }
}

test "it matches the plain version on a recording of the largest size" (seed: u32, spare: Small) {
  var frames = bursty_frames(seed)
  scale = geometry.max_bytes / frames.sum(frame => frame.size)
  for edit frame in frames { frame.size *= scale }
  frames[0].size += geometry.max_bytes - frames.sum(frame => frame.size)
  expect_plain_answer(frames, 1, spare * scale, seed)
}

test "it matches the plain version on every recording of five small frames" {
  for sizes in 0..1 << 10 {
    frames = List.filled_by(5, i => Frame { due: i, size: (sizes >> (2 * i)) & 3 })
    for spare in 0..4 { expect_plain_answer(frames, 1, spare, u32(sizes)) }
  }
}

test "it's refused only if no schedule exists, and says why" (
  steps: Steps,
  cuts: u32,
  delay: Small,
  short: Small,
) {
  frames = frames_after(steps)
  needed = model.most_due_at_once(frames)
  buffer = max(needed - short, 0)
  if model.has_schedule(frames, delay, buffer) {
    expect plan_in_parts(frames, delay, buffer, cuts) succeeds
  } else if model.has_schedule(frames, delay, needed) {
    expect plan_in_parts(frames, delay, buffer, cuts) fails :buffer_too_small(size)
      and size == needed
  } else {
    expect plan_in_parts(frames, delay, buffer, cuts) fails :no_time_to_start
  }
}
