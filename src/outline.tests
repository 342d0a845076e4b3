import ./model
import ./samples { Small, bursty_frames, no_excerpt, parts_of }

fn times_kept(sizes: [Int], reach: ByteCount) -> (List<Int>, List<Int>) {
  var outline = Outline {}
  for i in 0..sizes.size {
    outline.add_deadline(i, sizes[..i].sum(), sizes[..i + 1].sum())
  }

  outline.thin(reach, no_excerpt())
  (outline.floor.map(point => Int(point.time)), outline.ceiling.map(point => Int(point.time)))
}

test "a key frame and the ends stay, and nothing out of reach is dropped" {
  expect times_kept([1, 1, 1, 9, 1, 1, 1], 100) == ([0, 3, 6], [0, 3, 6])
  expect times_kept([1, 1, 1, 9, 1, 1, 1], 9) == ([0, 2, 3, 6], [0, 3, 4, 6])
  expect times_kept([2, 2, 2], 2) == ([0, 1, 2], [0, 1, 2])
}

test "every corner of the string stays" (seed: u32, wait: Small, spare: Small) {
  frames = bursty_frames(seed)
  buffer = model.most_due_at_once(frames) + spare * 5
  var parts = parts_of(frames, seed)
  for edit part in parts { part.thin(buffer, no_excerpt()) }

  for corner in model.taut_string(frames, 1 + wait, buffer)[1..] {
    expect parts.any(part => {
      part.floor.any(point => (point.time, point.bytes) == (corner.time, corner.bytes))
        or part.ceiling.any(
          point => (point.time, point.bytes + buffer) == (corner.time, corner.bytes)
        )
    })
  }
}
