import ./corridor { Corridor }
import ../model
import ../samples { Small, Steps, bursty_frames, frames_after, frames_of, recording_of }
import ./schedule

test "a longer wait trades a lower rate for a larger buffer" {
  recording = recording_of(frames_of([(0, 10), (1, 10), (2, 10)]))
  expect need(recording, 0) is none
  expect need(recording, 1) == Need { peak: Rate { bytes: 10, micros: 1 }, buffer: 10 }
  expect need(recording, 8) == Need { peak: Rate { bytes: 30, micros: 10 }, buffer: 24 }
}

test "the buffer is just enough, and no buffer gives a lower peak" (
  steps: Steps,
  seed: u32,
  wait: Small,
) {
  delay = 1 + wait * 3
  for frames in [frames_after(steps), bursty_frames(seed)] {
    recording = recording_of(frames)
    Need { peak, buffer } = need(recording, delay) else panic("there's time to start")
    expect model.keeps_up(frames, delay, buffer, peak.bytes, peak.micros)
    expect buffer == 0 or not model.keeps_up(frames, delay, buffer - 1, peak.bytes, peak.micros)

    for size in [buffer, geometry.max_bytes] {
      planned = schedule.plan(Corridor(recording, delay, size)).peak
      expect not planned.exceeds(peak) and not peak.exceeds(planned)
    }
  }
}

test "the largest numbers don't overflow" {
  (half, far) = (geometry.max_bytes / 2, geometry.max_micros)
  recording = recording_of(frames_of([(-far, 0), (far - 1, half), (far, half)]))
  expect need(recording, far)?.buffer == geometry.max_bytes
  expect need(recording_of(frames_of([(-far, half), (far, half)])), 1)?.buffer == half
}
