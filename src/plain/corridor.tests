import ../model
import ../samples { Small, Steps, frames_after, frames_of, recording_of }

test "the gates, worked by hand" {
  recording = recording_of(frames_of([(10, 4), (20, 6), (30, 1)]))
  corridor = Corridor(recording, 3, 7)
  expect corridor.start == Point { time: 7, bytes: 0 }
  expect corridor.end() == Point { time: 30, bytes: 11 }
  expect [0, 1, 2].map(gate => corridor.lower(gate).bytes) == [4, 10, 11]
  expect [0, 1, 2].map(gate => corridor.upper(gate).bytes) == [7, 11, 11]
}

test "a refusal says why" {
  recording = recording_of(frames_of([(0, 5), (1, 4), (1, 4)]))
  expect Corridor(recording, 1, 7) fails :buffer_too_small(8)
  expect Corridor(recording, 0, 8) fails :no_time_to_start
}

test "it's refused only if no schedule exists" (steps: Steps, delay: Small, spare: Small) {
  frames = frames_after(steps)
  recording = recording_of(frames)
  buffer = max(model.most_due_at_once(frames) + spare - 3, 0)
  if model.has_schedule(frames, delay, buffer) {
    expect Corridor(recording, delay, buffer) succeeds
  } else {
    expect Corridor(recording, delay, buffer) fails _
  }
}
