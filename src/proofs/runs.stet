// What a search needs of a part, and what it finds among the points that were kept.
part of runs

// Whether a run is harder if it starts at this point than at the other, or as hard and shorter.
pub spec fn is_lower(point: Point, rate: Rate, other_level: Int, other_bytes: Int) -> Bool {
  level(point, rate) < other_level
    or (level(point, rate) == other_level and point.bytes >= other_bytes)
}

pub spec fn can_follow(part: Outline, earlier: Point, so_far: Run) -> Bool {
  are_in_time(part.floor)
    and are_in_time(part.ceiling)
    and is_rising(part.floor)
    and is_rising(part.ceiling)
    and part.floor.size > 0
    and (every to in part.floor { earlier.time <= to.time and so_far.to.bytes < to.bytes })
    and every from in part.ceiling {
      earlier.bytes <= from.bytes and from.time <= part.floor[part.floor.size - 1].time
    }
}

// Whether it's the lowest of `earlier` and the first `count` points of the ceiling.
pub spec fn is_lowest_kept(
  low: Point,
  earlier: Point,
  ceiling: [Point],
  count: Int,
  rate: Rate,
) -> Bool {
  0 <= count <= ceiling.size
    and is_lower(low, rate, level(earlier, rate), earlier.bytes)
    and (every i in 0..count {
      is_lower(low, rate, level(ceiling[i], rate), ceiling[i].bytes)
    })
    and (low == earlier or any i in 0..count { low == ceiling[i] })
}

// Whether it's the hardest of `so_far` and the runs to the first `count` points of the floor.
pub spec fn is_hardest_kept(
  run: Run,
  so_far: Run,
  earlier: Point,
  part: Outline,
  count: Int,
  rate: Rate,
) -> Bool {
  is_new = run.excess(rate) > so_far.excess(rate)
    and run.from.time <= run.to.time
    and (run.from == earlier or part.ceiling.has(run.from))
    and any i in 0..min(count, part.floor.size) { run.to == part.floor[i] }
  (run == so_far or is_new) and every i in 0..min(count, part.floor.size) {
    to = part.floor[i]
    run.beats_points(rate, earlier, to) and every from in part.ceiling {
      if from.time <= to.time { run.beats_points(rate, from, to) }
    }
  }
}

spec fn Run.beats_points(self, rate: Rate, from: Point, to: Point) -> Bool {
  @beats(rate, level(to, rate) - level(from, rate), from.bytes, to.bytes)
}
