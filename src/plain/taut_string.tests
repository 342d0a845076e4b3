import ../model
import ../samples {
  Frame, Small, Steps, bursty_frames, enlarged, frames_after, frames_of, recording_of,
}

fn corners_for(frames: [Frame], delay: Int, buffer: Int) -> List<(Int, Int)> {
  recording = recording_of(frames)
  pull(Corridor(recording, delay, buffer)).map(corner => (Int(corner.time), Int(corner.bytes)))
}

fn expect_model_answer(frames: [Frame], delay: Int, spare: Int) {
  buffer = model.most_due_at_once(frames) + spare
  expect corners_for(frames, delay, buffer)
    == model.taut_string(frames, delay, buffer).map(corner => (corner.time, corner.bytes))
}

test "a burst between two lulls, worked by hand" {
  frames = frames_of([(0, 1), (1, 1), (2, 1), (3, 10), (4, 10), (5, 1)])
  expect corners_for(frames, 1, 10) == [(-1, 0), (3, 13), (4, 23), (5, 24)]
  expect corners_for(frames, 1, 99) == [(-1, 0), (4, 23), (5, 24)]
  expect corners_for(frames, 19, 99) == [(-19, 0), (5, 24)]
}

test "frames that are all empty need no stretch" {
  expect corners_for(frames_of([(3, 0), (4, 0)]), 0, 0) == [(3, 0)]
}

test "it matches the slow model" (steps: Steps, wait: Small, spare: Small) {
  expect_model_answer(frames_after(steps), 1 + wait, spare)
}

test "it matches the slow model on bursty recordings" (seed: u32, wait: Small, spare: Small) {
  expect_model_answer(bursty_frames(seed), 1 + wait, spare * 5)
}

test "it matches the slow model near the numbers' limits" (steps: Steps, spare: Small) {
  scale = geometry.max_bytes / 400
  expect_model_answer(enlarged(frames_after(steps)), geometry.max_micros, spare * scale)
}

test "it matches the slow model on every recording of five small frames" {
  for sizes in 0..1 << 10 {
    frames = List.filled_by(5, i => Frame { due: i, size: (sizes >> (2 * i)) & 3 })
    for spare in 0..3 { expect_model_answer(frames, 1, spare) }
  }
}
