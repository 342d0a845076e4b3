// Runs all the steps from text to answer, and compares that with the plain version's.
import random
import ./plain/corridor { Corridor }
import ./plain/schedule as plain_schedule
import ./plain/startup
import ./samples { Frame, collect_in_parts, recording_of }

// Slides, motion and key frames, at any scale. Now and then a frame is empty, early or late.
fn any_lesson(edit rng: random.Rng, count: Size) -> List<Frame> {
  var frames = List<Frame>(), due = [0, -3_000_000, 4_290_000_000, 99_990_000_000][rng.below(4)]
  var is_busy = false
  gap = [1, 33_366, 33_366, 9_000_000][rng.below(4)]
  scale = [1, 1, 100, 30_000][rng.below(4)]
  oddness = [3, 300, 1_000_000][rng.below(3)]
  for i in 0..count {
    if rng.below(300) == 0 { is_busy = not is_busy }
    most = if i % 120 == 0 { 90_000 } else if is_busy { 12_000 } else { 400 }
    frames.push(Frame {
      due,
      size: if rng.below(oddness) == 0 { 0 } else { 1 + rng.below(most * scale) },
    })

    due += if rng.below(oddness) == 0 { gap * rng.below(3) } else { gap + rng.below(2) }
  }

  frames
}

fn largest_burst(frames: [Frame]) -> Int {
  frames.chunks_by(frame => frame.due).map(same => same.sum(frame => frame.size)).max() else 0
}

fn answer_for(frames: [Frame], request: Request, edit rng: random.Rng) -> Answer {
  frames_per_part = 1 + frames.size / (1 + rng.below(5))
  done = collect_in_parts(Progress(request), frames, frames_per_part, edit rng)
  done.finish() else panic("there are frames")
}

fn expect_plain_answer(seed: u32, count: Size) {
  var rng = random.new(seed)
  frames = any_lesson(edit rng, count)
  burst = largest_burst(frames)
  (buffer, delay) = (burst + rng.below(1 + (burst << rng.below(8))), 1 << rng.below(24))

  answer = answer_for(frames, Request { buffer, delay, compared: [delay, 30 * delay] }, edit rng)
  recording = recording_of(frames)
  expected = plain_schedule.plan(Corridor(recording, delay, buffer))
  expect answer.schedule.stretches.unpack() == expected.corners
    and answer.schedule.peak == expected.peak
  expect (answer.tally.frame_count, answer.tally.total_bytes) == (count, recording.total_bytes())
  for row in answer.delays {
    plain = startup.need(recording, row.delay)
    expect row.need?.buffer == plain?.buffer
    expect row.need?.peak.bytes_per_second() == plain?.peak.bytes_per_second()
  }
}

test "it matches the plain version" (seed: u32, length: u8) {
  expect_plain_answer(seed, 1 + 6 * Int(length))
}

test "it matches the plain version over several windows" {
  set_time_limit(120s)
  expect_plain_answer(u32(each(0..12)), 25_000)
}

test "a refusal names the smallest buffer that would do" (seed: u32, length: u8) {
  var rng = random.new(seed)
  frames = [Frame { due: -3_000_000, size: 1 }] + any_lesson(edit rng, 3 * Int(length))
  burst = largest_burst(frames)
  for buffer in [burst - 1, rng.below(burst)] {
    request = Request { buffer, delay: 1, compared: [1] }
    expect answer_for(frames, request, edit rng) fails :buffer_too_small(needed) and needed == burst
  }
}
