// Why the table is right for every run of bytes, though it only sees the points that were kept.
//
// A run that the buffer doesn't cover is longer than the buffer, and so than the reach. So each of
// its ends can climb to a kept point without passing the other, and the run only gets worse.
part of delay_table

// The bytes so far, those being added, and how far they were thinned.
spec data Step { earlier: List<Int>, added: Excerpt, reach: Int }

spec fn Step.is_given_as(self, part: Outline, hull: [Point]) -> Bool {
  @added.follows(@earlier)
    and part.is_of(@added, @reach)
    and is_hull(hull, @earlier, @earlier.size)
    and is_under_all(hull, @earlier)
}

// With no points, it's above any level.
spec fn lowest(points: [Point], rate: Rate) -> Int {
  claim every point in points { result <= level(point, rate) }
  claim points.is_empty() or any point in points { result >= level(point, rate) }

  last = points.last() else return 1 << 128
  min(lowest(points[..points.size - 1], rate), level(last, rate))
}

spec fn is_convex(hull: [Point]) -> Bool {
  (every i in 1..hull.size {
    hull[i - 1].bytes < hull[i].bytes and hull[i - 1].time <= hull[i].time
  })
    and every i in 2..hull.size {
      Side.ceiling.is_further_in(hull[i - 2], hull[i - 1], hull[i])
    }
}

spec fn is_hull(hull: [Point], dues: [Int], end: Int) -> Bool {
  is_convex(hull) and every point in hull { is_on(dues, :ceiling, point) and point.bytes < end }
}

spec fn is_under_all(hull: [Point], dues: [Int]) -> Bool {
  hull.is_empty() == dues.is_empty() and every rate: Rate {
    every i in 0..dues.size { lowest(hull, rate) <= byte_level(dues, i, rate) }
  }
}

// Whether no run to one of the first `count` points of the floor rises by more than `room`.
spec fn covers_kept(part: Outline, earlier: Point, rate: Rate, room: Int, count: Int) -> Bool {
  every i in 0..min(count, part.floor.size) {
    end = part.floor[i]
    level(end, rate) - level(earlier, rate) <= room and every from in part.ceiling {
      if from.time <= end.time { level(end, rate) - level(from, rate) <= room }
    }
  }
}

// Of two steps, the steeper one can't fall while the other doesn't.
proof fn steeper_step_rises(rate: Rate, rise: Int, gap: Int, steep_rise: Int, steep_gap: Int) {
  require rise > 0, steep_rise > 0, rise * steep_gap <= steep_rise * gap
  claim if rise * rate.micros >= rate.bytes * gap {
    steep_rise * rate.micros >= rate.bytes * steep_gap
  }
}

proof fn hull_has_one_dip(hull: [Point], rate: Rate, at: Int) {
  require is_convex(hull), 0 <= at < hull.size - 1
  claim if falls(hull, rate, at) {
    every i in 0..at + 1 { level(hull[at + 1], rate) <= level(hull[i], rate) }
  } else {
    every i in at..hull.size { level(hull[at], rate) <= level(hull[i], rate) }
  }

  decreases if falls(hull, rate, at) { at } else { hull.size - at }

  spec other = if falls(hull, rate, at) { at - 1 } else { at + 1 }
  if 0 <= other < hull.size - 1 {
    spec first = min(at, other)
    spec (a, b, c) = (hull[first], hull[first + 1], hull[first + 2])
    steeper_step_rises(rate, b.bytes - a.bytes, b.time - a.time, c.bytes - b.bytes, c.time - b.time)
    hull_has_one_dip(hull, rate, other)
  }
}

spec fn falls(hull: [Point], rate: Rate, at: Int) -> Bool {
  0 <= at < hull.size - 1 and level(hull[at + 1], rate) < level(hull[at], rate)
}

proof fn inner_point_is_never_lowest(hull: [Point], next: Point) {
  require is_convex(hull), hull.size >= 2

  spec (before, last) = (hull[hull.size - 2], hull[hull.size - 1])

  require last.bytes < next.bytes, not Side.ceiling.is_further_in(before, last, next)

  claim every rate: Rate {
    min(lowest(hull[..hull.size - 1], rate), level(next, rate)) <= lowest(hull, rate)
  } by {
    steeper_step_rises(
      rate,
      next.bytes - last.bytes,
      next.time - last.time,
      last.bytes - before.bytes,
      last.time - before.time,
    )
  }
}

proof fn hull_is_under_byte(step: Step, hull: [Point], ceiling: [Point], rate: Rate, i: Int) {
  spec dues = step.added.dues

  require step.added.follows(step.earlier), step.added.is_outlined_by(ceiling, :ceiling, step.reach)
  require is_under_all(hull, step.earlier), 0 <= i < dues.size

  claim min(lowest(hull, rate), lowest(ceiling, rate)) <= byte_level(dues, i, rate)

  decreases (climb_left(dues, :ceiling, rate.bytes, rate.micros, i), dues.size - i)

  if i < step.earlier.size {} else if can_drop(dues, :ceiling, step.reach, i) {
    hull_is_under_byte(
      step,
      hull,
      ceiling,
      rate,
      uphill(dues, :ceiling, step.reach, rate.bytes, rate.micros, i),
    )
  }
}

spec fn Step.can_start_at(self, run_start: Point) -> Bool {
  is_on(@added.dues, :ceiling, run_start) and run_start.bytes <= @earlier.size
}

proof fn runs_start_in_order(step: Step, part: Outline, hull: [Point], run_start: Point) {
  require step.is_given_as(part, hull),
    if hull.is_empty() { part.ceiling.first() == run_start } else { hull.has(run_start) }
  require not part.floor.is_empty()

  claim runs.can_follow(part, run_start, Run { from: run_start, to: run_start })
  claim step.can_start_at(run_start)

  thinning.last_byte_is_kept(part.floor, step.added, step.reach)
}

proof fn peak_reaches_byte(
  step: Step,
  floor: [Point],
  start: Point,
  before: Rate,
  peak: Rate,
  i: Int,
) {
  spec dues = step.added.dues

  require step.added.follows(step.earlier), step.added.is_outlined_by(floor, :floor, step.reach)
  require keeps_up(step.earlier, start.time, before), is_at_most(before, peak), start.bytes == 0
  require every point in floor { can_reach(peak, start, point) }, 0 <= i < dues.size

  claim can_send(peak, i + 1, dues[i] - start.time)

  decreases (climb_left(dues, :floor, peak.bytes, peak.micros, i), dues.size - i)

  if i < step.earlier.size {} else if can_drop(dues, :floor, step.reach, i) {
    peak_reaches_byte(
      step,
      floor,
      start,
      before,
      peak,
      uphill(dues, :floor, step.reach, peak.bytes, peak.micros, i),
    )
  }
}

spec fn Step.is_measured(self, part: Outline, before: Need, after: Need, run_start: Point) -> Bool {
  @added.follows(@earlier)
    and part.is_of(@added, @reach)
    and covers_runs(@earlier, before.buffer, before.peak)
    and is_at_most(before.peak, after.peak)
    and @reach <= before.buffer <= after.buffer
    and (every i in 0..@earlier.size {
      level(run_start, after.peak) <= byte_level(@earlier, i, after.peak)
    })
    and covers_kept(part, run_start, after.peak, after.buffer * after.peak.micros, part.floor.size)
}

proof fn run_is_covered(
  step: Step,
  part: Outline,
  before: Need,
  after: Need,
  run_start: Point,
  first: Int,
  last: Int,
) {
  spec (dues, bytes, micros) = (step.added.dues, after.peak.bytes, after.peak.micros)

  require step.is_measured(part, before, after, run_start), 0 <= first <= last < dues.size

  claim covers_run(dues, after.buffer, after.peak, first, last)

  decreases (
    climb_left(dues, :ceiling, bytes, micros, first)
      + climb_left(dues, :floor, bytes, micros, last),
    2 * dues.size - first - last,
  )

  if last - first < after.buffer { return }
  if last < step.earlier.size {} else if can_drop(dues, :floor, step.reach, last) {
    run_is_covered(
      step,
      part,
      before,
      after,
      run_start,
      first,
      uphill(dues, :floor, step.reach, bytes, micros, last),
    )
  } else if can_drop(dues, :ceiling, step.reach, first) {
    run_is_covered(
      step,
      part,
      before,
      after,
      run_start,
      uphill(dues, :ceiling, step.reach, bytes, micros, first),
      last,
    )
  }
}

proof fn need_is_enough(
  step: Step,
  part: Outline,
  hull: [Point],
  start: Point,
  before: Need,
  after: Need,
  run_start: Point,
) {
  spec dues = step.added.dues

  require step.is_given_as(part, hull), before.is_right(step.earlier, start.time), start.bytes == 0
  require is_at_most(before.peak, after.peak), step.reach <= before.buffer <= after.buffer
  require every point in part.floor { can_reach(after.peak, start, point) }
  require every point in hull { level(run_start, after.peak) <= level(point, after.peak) }
  require covers_kept(
    part,
    run_start,
    after.peak,
    after.buffer * after.peak.micros,
    part.floor.size,
  )

  claim rules.is_enough(after.peak, dues, start.time, after.buffer)

  prove every i, due in dues { can_send(after.peak, i + 1, due - start.time) } by {
    peak_reaches_byte(step, part.floor, start, before.peak, after.peak, i)
  }

  prove every last in 0..dues.size {
    every first in 0..last + 1 { covers_run(dues, after.buffer, after.peak, first, last) }
  } by {
    run_is_covered(step, part, before, after, run_start, first, last)
  }
}

proof fn need_is_least(
  step: Step,
  part: Outline,
  hull: [Point],
  start: Point,
  before: Need,
  after: Need,
  run_start: Point,
) {
  spec (dues, less) = (step.added.dues, after.buffer - 1)

  require step.is_given_as(part, hull),
    before.is_right(step.earlier, start.time),
    step.can_start_at(run_start)
  require is_at_most(before.peak, after.peak)
  require after.peak == before.peak
    or (after.peak.bytes > step.earlier.size
      and dues.get(after.peak.bytes - 1) == start.time + after.peak.micros)
  require after.buffer == before.buffer
    or not covers_kept(part, run_start, after.peak, less * after.peak.micros, part.floor.size)

  claim after.buffer == 0 or not covers_runs(dues, less, after.peak)

  if after.buffer == 0 or not covers_runs(dues, less, after.peak) { return }
  if after.buffer == before.buffer {
    prove every last in 0..step.earlier.size {
      every first in 0..last + 1 { covers_run(step.earlier, less, before.peak, first, last) }
    } by {
      if after.peak == before.peak {} else {
        // The same run, carried on to the new steepest deadline, needs at least as much.
        prove covers_run(dues, less, after.peak, first, after.peak.bytes - 1)
        enough.slower_sends_less(before.peak, after.peak, first + less, dues[first] - start.time)
      }
    }
  } else {
    prove every end in part.floor {
      every from in part.ceiling + [run_start] {
        if from.time <= end.time {
          level(end, after.peak) - level(from, after.peak) <= less * after.peak.micros
        }
      }
    } by {
      points_are_covered(dues, less, after.peak, from, end)
    }
  }
}

proof fn points_are_covered(dues: [Int], buffer: Int, rate: Rate, from: Point, end: Point) {
  require covers_runs(dues, buffer, rate), buffer >= 0, from.time <= end.time
  require is_on(dues, :ceiling, from), is_on(dues, :floor, end)
  claim level(end, rate) - level(from, rate) <= buffer * rate.micros
}
