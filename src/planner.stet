// Plans the sending of a recording a part at a time, or finds that no schedule exists.
part proofs/planner

import ./funnel { Funnel, LimitsCross }
import ./geometry { ByteCount, Point, Rate, Side, Time }
import ./outline { Outline }
import ./schedule { Draft, Schedule }
import ./spec/dropping
import ./spec/limits { clears }
import ./spec/replay
import ./spec/rules { has_burst }
import ./spec/taut { Limits, are_in_time }
import ./spec/thinning { Excerpt, is_on, is_sorted }

// Why no schedule exists.
pub type Impossible = no_time_to_start | buffer_too_small(needed: ByteCount)

pub type Planner {
  pub readonly start: Time,
  pub readonly buffer: ByteCount,
  string: TautString,
  bursts: Bursts,
  is_due_at_start: Bool = false,

  // The latest deadline, with the bytes that are due by then.
  due: Point,

  // The due time of each byte so far, and the points that thinning kept.
  pub readonly dues: ProofOnly<List<Int>> = proof_only([]),
  kept: ProofOnly<Kept> = proof_only(Kept {}),
}
  claim is_sorted(@dues) and every time in @dues { @start <= time }
  claim @due.bytes == @dues.size and (@dues.is_empty() or is_on(@dues, :floor, @due))
  claim @is_due_at_start == (@dues.first() == @start)
  claim @bursts.are_in(@dues, @start)
  claim @string.draft.stretches.start.time == @start
  claim if @dues.is_empty() { @string.draft.stretches.count == 0 }
  claim @is_due_at_start
    or @bursts.largest > @buffer
    or (@string.is_on_track()
      and @kept.are_limits(@dues, @buffer, @string.lower(), @string.upper()))

// The funnel proposes the corners, and the draft checks them.
type TautString { funnel: Funnel, draft: Draft }

spec fn TautString.lower(self) -> [Point] { @draft.floor.all }

spec fn TautString.upper(self) -> [Point] { @draft.ceiling.all }

type Bursts {
  // The latest deadline, with the bytes that were due before it.
  played: Point,

  // The most bytes that are due at one time, all of which have to be in the buffer together. It's
  // only measured once they don't fit.
  largest: ByteCount = 0,
}

pub fn Planner.new(start: Time, buffer: ByteCount) -> Planner {
  claim result.start == start and result.buffer == buffer and result.dues.is_empty()

  origin = Point { time: start, bytes: 0 }
  Planner {
    start,
    buffer,
    string: TautString { funnel: Funnel(origin), draft: Draft(origin) },
    bursts: Bursts { played: origin },
    due: origin,
  }
}

// The part may have been thinned as far as the buffer's size.
pub fn Planner.add(edit self, part: Outline, added: ProofOnly<Excerpt>) {
  proved require added.follows(@dues), part.is_of(added, @buffer)
  proved require every time in added.dues { @start <= time }
  claim @dues == added.dues

  proof thinning.last_byte_is_kept(part.floor, added, @buffer)
  @due = part.floor.last() else return
  proof bursts_remain(@bursts, @dues, added.dues, @start)
  @dues = proof_only(added.dues)
  proof if added.from == 0 {
    thinning.first_deadline_is_kept(part.floor, added, @buffer, 0)
  }

  if part.floor[0].time <= @start { @is_due_at_start = true }
  if @is_due_at_start { return }

  if @bursts.largest <= @buffer {
    buffer = @buffer
    upper = part.ceiling.map(point => upper_limit(point, buffer))
    proof limits_grow(
      @kept,
      old @dues,
      buffer,
      @string.lower(),
      @string.upper(),
      part,
      upper,
      added,
    )
    @kept = proof_only(@kept.with_part(part))
    proof part_can_follow(@string, @kept, added, buffer, part, upper)
    @string.pull(part.floor, upper) catch crossing {
      proof crossing_is_burst(
        crossing,
        @string.limits().with_more(part.floor, upper),
        @kept,
        @dues,
        buffer,
      )
      @bursts.largest = buffer + crossing.low.bytes - crossing.top.bytes
    }
  }

  if @bursts.largest > @buffer { @bursts.measure(part, @dues, @start) }
  if part.ceiling.last() is some(last) and last.time > @bursts.played.time {
    @bursts.played = part.ceiling[part.ceiling.partition_point(point => point.time < last.time)]
  }
}

// The string never rises past the recording's size, so a limit above that changes nothing.
fn upper_limit(point: Point, buffer: ByteCount) -> Point {
  Point { ..point, bytes: min(point.bytes + buffer, geometry.max_bytes) }
}

pub fn Planner.finish(take self) -> Schedule fails Impossible {
  // The schedule keeps to every byte's limits, even those that thinning dropped, and no other that
  // does has a lower peak.
  claim if succeeds { result.stretches.start.time == @start }
  claim if succeeds { rules.fits(result.stretches.corners, @dues, @buffer) }
  claim if succeeds { rules.is_needed(result.peak, @dues, @start, @buffer) }

  // Each refusal's reason is true.
  claim if fails :no_time_to_start { @dues.first() == @start }
  claim if fails :buffer_too_small(needed) { needed > @buffer and has_burst(@dues, needed) }

  if @is_due_at_start { fail :no_time_to_start }
  if @bursts.largest > @buffer { fail :buffer_too_small(@bursts.largest) }

  spec planned = self
  proof string_can_end(planned)
  done = (take @string).finish(@due)
  proof checks_are_enough(done, planned)
  done
}

fn TautString.pull(edit self, lower: [Point], upper: [Point]) fails LimitsCross {
  spec all = (old self).limits().with_more(lower, upper)
  proved require @can_take(lower, upper)
  claim if succeeds { @is_on_track() and @limits() == all } else { @draft == old @draft }
  claim if fails crossing { crossing.is_in(all) }

  corners = @funnel.add(lower, upper)
  proof taut.string_never_falls(all, @funnel.pulled.corners(), @funnel.pulled.corners().size)
  @draft.add_limits(lower, upper)
  @draft.add_corners(corners) catch _ { failed_checks() }
}

fn TautString.finish(take self, end: Point) -> Schedule {
  proved require @can_end_at(end)
  claim result.stretches.start == @draft.stretches.start
  claim is_checked(result, @lower(), @upper(), end)

  // There's no more to send than what's due, so both walls then run straight to that point.
  if end.bytes > 0 {
    @pull([], [end]) catch _ { failed_checks() }
    proof {
      prove @upper()[@upper().size - 1] == end
      funnel.string_is_taut(@funnel)
      funnel.string_reaches_end(@funnel, end)
      taut.string_never_falls(
        @limits(),
        @funnel.pulled.corners() + [end],
        @funnel.pulled.corners().size + 1,
      )
    }

    @draft.add_corners([end]) catch _ { failed_checks() }
  }

  (take @draft).finish() catch _ { failed_checks() }
}

fn failed_checks() -> never {
  // The funnel's string always passes its checks.
  proved require false

  panic("the taut string failed its checks")
}

fn Bursts.measure(edit self, part: Outline, dues: ProofOnly<List<Int>>, start: Time) {
  proved require @are_in(dues, start), is_sorted(dues), every time in dues { start <= time }
  proved require every point in part.floor { is_on(dues, :floor, point) }
  proved require every point in part.ceiling { is_on(dues, :ceiling, point) }
  claim @are_in(dues, start)

  outline.walk(part.floor, part.ceiling, (side, point) => {
    invariant @are_in(dues, start)

    match side {
      :ceiling => if point.time > @played.time { @played = point }
      :floor => if point.time == @played.time {
        @largest = max(@largest, point.bytes - @played.bytes)
      }
    }
  })
}
