import ./model
import ./samples {
  Frame, Small, Steps, bursty_frames, enlarged, frames_after, frames_of, no_excerpt, parts_of,
}

// Each part is thinned as far as the link allows.
fn measured(frames: [Frame], rate: LinkRate, cuts: u32) -> Link {
  var link = Link(rate), parts = parts_of(frames, cuts)
  for edit part in parts {
    part.thin(link.reach(), no_excerpt())
    link.add(part, frames.first()?.due else 0, no_excerpt())
  }

  link
}

fn Link.hardest_times(self) -> (Int, Int)? {
  run = try @hardest
  (run.from.time, run.to.time)
}

test "it matches the slow model" (steps: Steps, seed: u32, cuts: u32, more: Small, longer: Small) {
  (bytes, micros) = (1 + more, 1 + longer)
  for frames in [frames_after(steps), bursty_frames(seed)] {
    link = measured(frames, Rate { bytes, micros }, cuts)
    expect link.shortest_delay() == model.shortest_delay(frames, bytes, micros)
    expect link.smallest_buffer() == model.smallest_buffer(frames, bytes, micros)
    expect link.hardest_times() == model.hardest_run(frames, bytes, micros)
  }
}

test "of equally hard runs, the one that ends first is taken, and then the shortest" {
  // The link keeps exact pace with the frames around each burst.
  frames = List.filled_by(60, i => Frame { due: i, size: if i % 30 is 10 | 11 { 9 } else { 2 } })
  twice = frames.map(frame => if 20 <= frame.due < 27 { Frame { ..frame, size: 0 } } else { frame })
  link = measured(twice, Rate { bytes: 2, micros: 1 }, u32(each(0..50)))
  expect link.hardest_times() == (10, 11) and link.smallest_buffer() == 16
}

test "runs that need the same whole buffer aren't tied" {
  frames = frames_of([(0, 5), (2, 5), (100, 5), (101, 5)])
  link = measured(frames, Rate { bytes: 1, micros: 3 }, 0)
  expect link.hardest_times() == (100, 101) and link.smallest_buffer() == 10
}

test "it's exact near the numbers' limits" (steps: Steps, cuts: u32) {
  frames = enlarged(frames_after(steps))
  for bytes in [1, 1_000_000, geometry.max_bytes] {
    link = measured(frames, Rate { bytes, micros: 1_000_000 }, cuts)
    expect link.hardest_times() == model.hardest_run(frames, bytes, 1_000_000)
  }

  far = geometry.max_micros
  ends = frames_of([(-far, 1), (far, geometry.max_bytes - 1)])
  slowest = measured(ends, Rate { bytes: 1, micros: 1_000_000 }, cuts)
  expect slowest.shortest_delay() == i128(geometry.max_bytes) * 1_000_000 - 2 * far
  expect slowest.smallest_buffer() == geometry.max_bytes - 1
}
