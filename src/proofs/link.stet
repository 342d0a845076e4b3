// Why a link's measures are right for every run of bytes, though it only sees the points that were
// kept.
//
// A run that's as hard as the hardest so far is at least as long as the reach. So each of its ends
// can climb to a kept point without passing the other, and at a tie they move toward each other.
part of link

// The bytes so far, those being added, how far they were thinned, and the link's rate.
spec data Step { earlier: List<Int>, added: Excerpt, reach: Int, rate: Rate }

spec fn Step.is_given_as(self, part: Outline) -> Bool {
  @added.follows(@earlier) and part.is_of(@added, @reach)
}

// How far a sender with no delay is behind when byte `i` is due, times `rate.micros`.
spec fn overdue(dues: [Int], first_due: Int, rate: Rate, i: Int) -> Int {
  byte_level(dues, i, rate) + rate.micros + rate.bytes * first_due
}

spec fn is_backlog(backlog: Int, dues: [Int], first_due: Int, rate: Rate) -> Bool {
  0 <= backlog < 1 << 126
    and (every i in 0..dues.size { overdue(dues, first_due, rate, i) <= backlog })
    and (backlog == 0 or any i in 0..dues.size { overdue(dues, first_due, rate, i) == backlog })
}

spec fn is_below(point: Point, dues: [Int], rate: Rate, i: Int) -> Bool {
  is_lower(point, rate, byte_level(dues, i, rate), i)
}

spec fn is_lowest(point: Point, dues: [Int], rate: Rate) -> Bool {
  is_on(dues, :ceiling, point) and every i in 0..dues.size { is_below(point, dues, rate, i) }
}

proof fn backlog_covers(step: Step, part: Outline, first_due: Int, backlog: Int, i: Int) {
  spec (dues, rate) = (step.added.dues, step.rate)

  require step.is_given_as(part), 0 <= i < dues.size
  require every k in 0..step.earlier.size { overdue(step.earlier, first_due, rate, k) <= backlog }
  require every point in part.floor { level(point, rate) + rate.bytes * first_due <= backlog }

  claim overdue(dues, first_due, rate, i) <= backlog

  decreases (climb_left(dues, :floor, rate.bytes, rate.micros, i), dues.size - i)

  if i >= step.earlier.size and can_drop(dues, :floor, step.reach, i) {
    spec next = uphill(dues, :floor, step.reach, rate.bytes, rate.micros, i)
    backlog_covers(step, part, first_due, backlog, next)
  }
}

proof fn lowest_is_below(step: Step, part: Outline, earlier: Point, low: Point, i: Int) {
  spec (dues, rate) = (step.added.dues, step.rate)

  require step.is_given_as(part), 0 <= i < dues.size
  require every k in 0..step.earlier.size { is_below(earlier, step.earlier, rate, k) }
  require is_lowest_kept(low, earlier, part.ceiling, part.ceiling.size, rate)

  claim is_below(low, dues, rate, i)

  decreases (climb_left(dues, :ceiling, rate.bytes, rate.micros, i), dues.size - i)

  if i >= step.earlier.size and can_drop(dues, :ceiling, step.reach, i) {
    spec next = uphill(dues, :ceiling, step.reach, rate.bytes, rate.micros, i)
    lowest_is_below(step, part, earlier, low, next)
  }
}

proof fn hardest_beats(
  step: Step,
  part: Outline,
  earlier: Point,
  so_far: Run,
  run: Run,
  first: Int,
  last: Int,
) {
  spec (dues, rate) = (step.added.dues, step.rate)

  require step.is_given_as(part), 0 <= first <= last < dues.size
  require step.earlier.is_empty() or so_far.is_hardest(step.earlier, rate)
  require every k in 0..step.earlier.size { is_below(earlier, step.earlier, rate, k) }
  require is_hardest_kept(run, so_far, earlier, part, part.floor.size, rate)
  require step.reach * rate.micros <= so_far.excess(rate)

  claim run.beats_bytes(dues, rate, first, last)

  decreases (
    climb_left(dues, :ceiling, rate.bytes, rate.micros, first)
      + climb_left(dues, :floor, rate.bytes, rate.micros, last),
    last - first,
  )

  if last + 1 - first < step.reach { return }
  if last < step.earlier.size {} else if thinning.is_outdone(dues, :floor, last) {
    hardest_beats(step, part, earlier, so_far, run, first, last + 1)
  } else if can_drop(dues, :floor, step.reach, last) {
    prove every before in 0..last {
      every after in last + 1..dues.size {
        if thinning.is_hidden(dues, :floor, step.reach, before, last, after) {
          run.beats_bytes(dues, rate, first, last)
        }
      }
    } by {
      hidden_end_is_outdone(dues, step.reach, rate, before, last, after)
      spec is_level = byte_level(dues, before, rate) >= byte_level(dues, last, rate)
      hardest_beats(step, part, earlier, so_far, run, first, if is_level { before } else { after })
    }
  } else if first >= step.earlier.size and can_drop(dues, :ceiling, step.reach, first) {
    spec next = uphill(dues, :ceiling, step.reach, rate.bytes, rate.micros, first)
    hardest_beats(step, part, earlier, so_far, run, next, last)
  }
}

// Unlike `uphill`, this leads to the earlier byte at a tie.
proof fn hidden_end_is_outdone(
  dues: [Int],
  reach: Int,
  rate: Rate,
  before: Int,
  i: Int,
  after: Int,
) {
  require is_sorted(dues), thinning.is_hidden(dues, :floor, reach, before, i, after)
  claim byte_level(dues, before, rate) >= byte_level(dues, i, rate)
    or byte_level(dues, after, rate) > byte_level(dues, i, rate)

  flush_step_rises(rate, i - before, dues[i] - dues[before], after - i, dues[after] - dues[i])
}

proof fn flush_step_rises(rate: Rate, rise: Int, gap: Int, next_rise: Int, next_gap: Int) {
  require rise > 0, next_rise > 0, gap >= 0, next_gap >= 0, rise * next_gap <= next_rise * gap
  claim if rise * rate.micros > rate.bytes * gap { next_rise * rate.micros > rate.bytes * next_gap }
}

proof fn hardest_is_a_run(step: Step, part: Outline, earlier: Point, so_far: Run, run: Run) {
  spec (dues, rate) = (step.added.dues, step.rate)

  require step.is_given_as(part), not part.floor.is_empty(), is_on(dues, :ceiling, earlier)
  require if step.earlier.is_empty() {
    so_far.from == so_far.to
  } else {
    so_far.is_hardest(step.earlier, rate)
  }

  require is_hardest_kept(run, so_far, earlier, part, part.floor.size, rate)
  require run.beats_bytes(dues, rate, 0, 0)

  claim is_on(dues, :ceiling, run.from) and is_on(dues, :floor, run.to)
  claim run.from.bytes < run.to.bytes
}
