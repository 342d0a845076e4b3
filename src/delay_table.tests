import ./plain/startup
import ./samples {
  Frame, Small, Steps, bursty_frames, enlarged, frames_after, frames_of, no_excerpt, parts_of,
  recording_of,
}

fn expect_plain_answer(frames: [Frame], delays: [Delay], cuts: u32) {
  recording = recording_of(frames)
  var needs = DelayTable(delays), parts = parts_of(frames, cuts)
  for edit part in parts {
    part.thin(needs.reach(), no_excerpt())
    needs.add(part, recording.first_due, no_excerpt())
  }

  expect needs.rows.map(row => row.delay) == delays
  for row in needs.rows {
    expected = startup.need(recording, row.delay)
    expect row.need?.buffer == expected?.buffer
    if row.need is some(fast) and expected is some(plain) {
      expect not fast.peak.exceeds(plain.peak) and not plain.peak.exceeds(fast.peak)
    }
  }
}

test "it matches the plain version" (steps: Steps, seed: u32, cuts: u32, wait: Small) {
  for frames in [frames_after(steps), bursty_frames(seed)] {
    expect_plain_answer(frames, [wait * 3], cuts)
    expect_plain_answer(frames, [0, 1 + wait, 200], cuts)
  }
}

test "it matches the plain version when the peak keeps rising" (seed: u32, wait: Small) {
  frames = bursty_frames(seed).map(frame => Frame { ..frame, size: frame.size + frame.due })
  expect_plain_answer(frames, [1 + wait], seed)
}

test "it matches the plain version near the numbers' limits" (steps: Steps, cuts: u32) {
  (half, far) = (geometry.max_bytes / 2, geometry.max_micros)
  expect_plain_answer(enlarged(frames_after(steps)), [1, far], cuts)
  expect_plain_answer(frames_of([(-far, 0), (far - 1, half), (far, half)]), [1, far], cuts)
}

test "a deadline may be spread over several parts" {
  expect_plain_answer(frames_of([(0, 1), (1, 2), (1, 3), (1, 4), (2, 1)]), [1], u32(each(0..100)))
}
