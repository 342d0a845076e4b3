// Why checking a schedule against the kept points is as good as checking it against every byte.
part of planner

spec data Kept { floor: List<Point> = [], ceiling: List<Point> = [] }

spec fn Kept.with_part(self, part: Outline) -> Kept {
  Kept { floor: @floor + part.floor, ceiling: @ceiling + part.ceiling }
}

spec fn are_raised(upper: [Point], ceiling: [Point], buffer: ByteCount) -> Bool {
  upper.size == ceiling.size
    and every i, point in ceiling { upper[i] == upper_limit(point, buffer) }
}

spec fn Kept.are_limits(
  self,
  dues: [Int],
  buffer: ByteCount,
  lower: [Point],
  upper: [Point],
) -> Bool {
  thinning.outlines(@floor, dues, :floor, buffer, 0, dues.size)
    and thinning.outlines(@ceiling, dues, :ceiling, buffer, 0, dues.size)
    and lower == @floor
    and are_raised(upper, @ceiling, buffer)
}

spec fn Bursts.are_in(self, dues: [Int], start: Int) -> Bool {
  has_burst(dues, @largest)
    and (is_on(dues, :ceiling, @played) or (@played.time == start and @played.bytes == 0))
}

// What a finished draft shows.
spec fn is_checked(done: Schedule, lower: [Point], upper: [Point], end: Point) -> Bool {
  corners = done.stretches.corners
  tops = if end.bytes > 0 { upper + [end] } else { upper }
  (if end.bytes > 0 { done.stretches.end == end } else { corners.size == 1 })
    and (every low in lower { clears(corners, :floor, low.time, low.bytes) })
    and (every top in tops { clears(corners, :ceiling, top.time, top.bytes) })
    and limits.is_taut(corners, lower, tops)
    and schedule.is_forced(done.peak, corners[0], lower, tops)
}

proof fn bursts_remain(bursts: Bursts, dues: [Int], more: [Int], start: Int) {
  require bursts.are_in(dues, start), dues.is_prefix_of(more)
  claim bursts.are_in(more, start)
}

proof fn limits_grow(
  kept: Kept,
  dues: [Int],
  buffer: ByteCount,
  lower: [Point],
  upper: [Point],
  part: Outline,
  raised: [Point],
  added: Excerpt,
) {
  require kept.are_limits(dues, buffer, lower, upper),
    added.follows(dues),
    part.is_of(added, buffer)
  require are_raised(raised, part.ceiling, buffer)
  claim kept.with_part(part).are_limits(added.dues, buffer, lower + part.floor, upper + raised)
}

proof fn checks_are_enough(done: Schedule, planned: Planner) {
  spec (kept, dues, buffer, end) = (planned.kept, planned.dues, planned.buffer, planned.due)
  spec (lower, upper) = (planned.string.lower(), planned.string.upper())
  spec (corners, start) = (done.stretches.corners, done.stretches.start.time)

  require kept.are_limits(dues, buffer, lower, upper), is_checked(done, lower, upper, end)
  require start == planned.start

  claim rules.fits(corners, dues, buffer) and rules.is_needed(done.peak, dues, start, buffer)

  spec tops = if end.bytes > 0 { upper + [end] } else { upper }
  prove every top in tops { is_full_at(dues, buffer, top) }
  forced_rate_is_needed(done.peak, corners[0], lower, tops, dues, buffer)
  if dues.is_empty() { return }

  prove every i, point in kept.ceiling {
    clears(corners, :ceiling, point.time, point.bytes + buffer)
  } by {
    prove tops[i] == upper_limit(point, buffer)
    limits.clears_higher_ceiling(corners, point.time, tops[i].bytes, point.bytes + buffer)
  }

  prove every k in 1..corners.size - 1 {
    if limits.bends(:ceiling, corners[k - 1], corners[k], corners[k + 1]) {
      dropping.is_on_limit(dues, :ceiling, buffer, corners[k])
    }
  } by {
    limits.more_follows_upward_bend(corners, k)
  }

  prove dropping.clears_kept(corners, dues, :floor, buffer)
  prove dropping.clears_kept(corners, dues, :ceiling, buffer)
  prove every i, due in dues {
    clears(corners, :floor, due, i + 1) and clears(corners, :ceiling, due, i + buffer)
  } by {
    dropping.dropping_is_safe(corners, dues, :floor, buffer, i)
    dropping.dropping_is_safe(corners, dues, :ceiling, buffer, i)
  }
}

// Whether no more can have been sent by then, since the buffer is full or nothing is left.
spec fn is_full_at(dues: [Int], buffer: Int, top: Point) -> Bool {
  top.bytes >= dues.size or dropping.is_on_limit(dues, :ceiling, buffer, top)
}

proof fn forced_rate_is_needed(
  peak: Rate,
  start: Point,
  lower: [Point],
  tops: [Point],
  dues: [Int],
  buffer: Int,
) {
  require schedule.is_forced(peak, start, lower, tops), start.bytes == 0, is_sorted(dues)
  require every low in lower { is_on(dues, :floor, low) },
    every top in tops { is_full_at(dues, buffer, top) }
  claim rules.is_needed(peak, dues, start.time, buffer)
}

spec fn TautString.limits(self) -> Limits { @draft.limits() }

spec fn TautString.is_on_track(self) -> Bool {
  @funnel.is_valid()
    and @draft.is_on_track()
    and @funnel.pulled.limits == @limits()
    and @funnel.pulled.corners() == @draft.stretches.corners
}

spec fn TautString.can_take(self, lower: [Point], upper: [Point]) -> Bool {
  @is_on_track()
    and are_in_time(lower)
    and are_in_time(upper)
    and @limits().with_more(lower, upper).only_rise()
    and (every low in lower { @funnel.pulled.is_before(low.time) })
    and every top in upper { @funnel.pulled.is_before(top.time) }
}

spec fn TautString.can_end_at(self, end: Point) -> Bool {
  if end.bytes == 0 {
    return @is_on_track() and @draft.is_complete() and @draft.stretches.count == 0
  }

  @can_take([], [end]) and @lower().has(end) and every low in @lower() { low.bytes <= end.bytes }
}

proof fn limits_only_rise(all: Limits, dues: [Int], buffer: ByteCount) {
  require is_sorted(dues), every low in all.lower { is_on(dues, :floor, low) }
  require every top in all.upper { is_full_at(dues, buffer, top) }
  claim all.only_rise()
}

proof fn part_can_follow(
  string: TautString,
  kept: Kept,
  added: Excerpt,
  buffer: ByteCount,
  part: Outline,
  upper: [Point],
) {
  spec all = string.limits().with_more(part.floor, upper)

  require string.is_on_track(),
    is_sorted(added.dues),
    kept.are_limits(added.dues, buffer, all.lower, all.upper)
  require part.is_of(added, buffer), are_raised(upper, part.ceiling, buffer)
  require 0 <= added.from < added.dues.size <= geometry.max_bytes,
    string.draft.stretches.start.time < added.dues[0]
  require every low in string.lower() { low.time <= added.dues[added.from] }
  require every top in string.upper() { top.time <= added.dues[added.from] }

  claim string.can_take(part.floor, upper)

  limits_only_rise(all, added.dues, buffer)
}

proof fn crossing_is_burst(
  crossing: LimitsCross,
  all: Limits,
  kept: Kept,
  dues: [Int],
  buffer: ByteCount,
) {
  require crossing.is_in(all), kept.are_limits(dues, buffer, all.lower, all.upper)
  claim buffer <= crossing.top.bytes
    and has_burst(dues, buffer + crossing.low.bytes - crossing.top.bytes)
}

proof fn string_can_end(planned: Planner) {
  spec (string, dues, end) = (planned.string, planned.dues, planned.due)

  require not planned.is_due_at_start, planned.bursts.largest <= planned.buffer

  claim string.can_end_at(end)

  if dues.is_empty() { return }
  limits_only_rise(string.limits().with_more([], [end]), dues, planned.buffer)
  thinning.last_byte_is_kept(string.lower(), Excerpt { dues, to: dues.size }, planned.buffer)
  prove every top in string.upper() { top.time <= end.time }
}
