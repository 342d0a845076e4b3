import random

// The rule in outline.stet, tried with every pair of points in reach.
fn is_droppable(side: Side, points: [Point], at: Size, reach: ByteCount) -> Bool {
  point = points[at]
  later = points[at + 1..].filter(after => after.bytes - point.bytes < reach)
  points[..at].reversed().any(before => {
    point.bytes - before.bytes < reach
      and later.any(after => not side.is_further_in(before, point, after))
  })
}

// Returns all the points, and those that are kept.
fn sifted(steps: [(Int, Int)], reach: ByteCount) -> (Outline, Outline) {
  // The low 32 bits of both soon wrap around.
  var window = Window(), all = Outline {}, time = -50, total = (1 << 32) - 70
  window.start(Thinned { reach }, Thinned { reach })
  for (gap, size) in steps {
    time += gap
    window.add_frame(Point { time, bytes: total }, size)
    all.add_deadline(time, total, total + size)
    total += size
  }

  (all, window.finish().0)
}

test "only points that the rule allows are dropped" (seed: u32) {
  var rng = random.new(seed), steps = List<(Int, Int)>(), is_busy = false
  gap = 1 + rng.below(1 << rng.below(12))
  jitter = rng.below(2 + (gap >> rng.below(6)))
  scale = 1 << rng.below(18)
  for _ in 0..rng.below(400) {
    if rng.below(80) == 0 { is_busy = not is_busy }
    most = if rng.below(50) == 0 { 300 } else if is_busy { 20 } else { 2 }
    steps.push(
      (gap + if is_busy { jitter } else { rng.below(jitter + 1) }, 1 + rng.below(most * scale))
    )
  }

  reach = rng.below(scale << rng.below(14))
  (all, kept) = sifted(steps, reach)
  for (side, points, left) in [
    (Side.floor, all.floor, kept.floor),
    (Side.ceiling, all.ceiling, kept.ceiling),
  ] {
    expect left == points.filter(point => left.has(point))
    for at, point in points {
      expect left.has(point) or is_droppable(side, points, at, reach)
    }
  }
}

test "a change of pace is kept, though the sizes are equal" {
  (all, kept) =
    sifted(List.filled_by(300, i => (if 100 < i <= 200 { 1001 } else { 1000 }, 5)), 9999)
  expect kept.floor.has(all.floor[100]) and kept.ceiling.has(all.ceiling[200])
}

test "of a full window of slides, little but the key frames is kept" {
  steps = List.filled_by(
    capacity,
    i => (33_366 + i % 2, if i % 120 == 0 { 60_000 } else { 20 + i * i % 381 }),
  )
  (_, kept) = sifted(steps, 128_000)
  expect max(kept.floor.size, kept.ceiling.size) < capacity / 100
}

test "frames that don't fit in a window come out exactly" {
  large = max_span + each(-1, 0, 1, 1 << 32)
  (all, kept) = sifted([(1, large), (1, 1), (large, 1), (1, large), (large, large), (1, 1)], 0)
  expect kept == all
}

test "a window that fills up loses no point" {
  (all, kept) = sifted(List.filled(capacity + each(-1, 0, 1), (1, 1)), 0)
  expect kept == all
}
