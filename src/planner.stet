// Plans the sending of a recording a part at a time, or finds that no schedule exists.
part proofs/planner

import ./funnel { Funnel }
import ./geometry { ByteCount, Point, Rate, Side, Time }
import ./outline { Outline }
import ./schedule { Draft, Schedule }
import ./spec/dropping
import ./spec/limits { clears }
import ./spec/replay
import ./spec/rules { has_burst }
import ./spec/thinning { Excerpt, is_on, is_sorted }

// Why no schedule exists.
pub type Impossible = no_time_to_start | buffer_too_small(needed: ByteCount)

pub type Planner {
  pub readonly start: Time,
  pub readonly buffer: ByteCount,
  string: TautString,
  bursts: Bursts,
  is_due_at_start: Bool = false,
  is_too_small: Bool = false,

  // The latest deadline, with the bytes that are due by then.
  due: Point,

  // The due time of each byte so far, and the points that thinning kept.
  pub readonly dues: ProofOnly<List<Int>> = proof_only([]),
  kept: ProofOnly<Kept> = proof_only(Kept {}),
}
  claim is_sorted(@dues) and every time in @dues { @start <= time }
  claim @due.bytes == @dues.size and (@dues.is_empty() or is_on(@dues, :floor, @due))
  claim if @is_due_at_start { @dues.first() == @start }
  claim @bursts.are_in(@dues, @start)
  claim @string.draft.stretches.start.time == @start
  claim if @dues.is_empty() { @string.draft.stretches.count == 0 }
  claim @is_due_at_start
    or @is_too_small
    or @kept.are_limits(@dues, @buffer, @string.lower(), @string.upper())

// The funnel proposes the corners, and the draft checks them.
type TautString { funnel: Funnel, draft: Draft }

spec fn TautString.lower(self) -> [Point] { @draft.floor.all }

spec fn TautString.upper(self) -> [Point] { @draft.ceiling.all }

type Bursts {
  // The latest deadline, with the bytes that were due before it.
  played: Point,

  // The most bytes that are due at one time, all of which have to be in the buffer together. It's
  // only measured once they don't fit.
  largest: ByteCount = 0,
}

pub fn Planner.new(start: Time, buffer: ByteCount) -> Planner {
  claim result.start == start and result.buffer == buffer and result.dues.is_empty()

  origin = Point { time: start, bytes: 0 }
  Planner {
    start,
    buffer,
    string: TautString { funnel: Funnel(origin), draft: Draft(origin) },
    bursts: Bursts { played: origin },
    due: origin,
  }
}

// The part may have been thinned as far as the buffer's size.
pub fn Planner.add(edit self, part: Outline, added: ProofOnly<Excerpt>) {
  proved require added.follows(@dues), part.is_of(added, @buffer)
  proved require every time in added.dues { @start <= time }
  claim @dues == added.dues

  proof thinning.last_byte_is_kept(part.floor, added, @buffer)
  prove if part.floor.is_empty() { added.dues == @dues }
  @due = part.floor.last() else return
  proof bursts_remain(@bursts, @dues, added.dues, @start)
  @dues = proof_only(added.dues)
  if part.floor[0].time <= @start { @is_due_at_start = true }
  if @is_due_at_start { return }

  if not @is_too_small {
    buffer = @buffer
    upper = part.ceiling.map(point => upper_limit(point, buffer))
    proof limits_grow(
      @kept,
      old @dues,
      buffer,
      @string.lower(),
      @string.upper(),
      part,
      upper,
      added,
    )
    @kept = proof_only(@kept.with_part(part))
    @is_too_small = not @string.pull(part.floor, upper)
  }

  if @is_too_small { @bursts.measure(part, @dues, @start) }
  if @due.time > @bursts.played.time {
    @bursts.played = part.ceiling[part.ceiling.partition_point(point => point.time < @due.time)]
  }
}

// The string never rises past the recording's size, so a limit above that changes nothing.
fn upper_limit(point: Point, buffer: ByteCount) -> Point {
  Point { ..point, bytes: min(point.bytes + buffer, geometry.max_bytes) }
}

pub fn Planner.finish(take self) -> Schedule fails Impossible {
  // The schedule keeps to every byte's limits, even those that thinning dropped, and no other that
  // does has a lower peak.
  claim if succeeds { result.stretches.start.time == @start }
  claim if succeeds { rules.fits(result.stretches.corners, @dues, @buffer) }
  claim if succeeds { rules.is_needed(result.peak, @dues, @start, @buffer) }

  // Each refusal's reason is true.
  claim if fails :no_time_to_start { @dues.first() == @start }
  claim if fails :buffer_too_small(needed) { needed > @buffer and has_burst(@dues, needed) }

  if @is_due_at_start { fail :no_time_to_start }
  if @bursts.largest > @buffer { fail :buffer_too_small(@bursts.largest) }
  if @is_too_small {
    panic("the limits crossed, but every deadline fits in the buffer")
  }

  spec planned = self
  done = (take @string).finish(@due)
  proof checks_are_enough(done, planned)
  done
}

// Returns false if the limits cross.
fn TautString.pull(edit self, lower: [Point], upper: [Point]) -> Bool {
  claim if result {
    @lower() == (old self).lower() + lower and @upper() == (old self).upper() + upper
  }

  corners = @funnel.add(lower, upper) catch funnel.LimitsCross(_) { return false }
  @draft.add_limits(lower, upper)
  @draft.add_corners(corners) catch _ { failed_checks() }
  true
}

fn TautString.finish(take self, end: Point) -> Schedule {
  proved require end.bytes > 0 or @draft.stretches.count == 0
  claim result.stretches.start == @draft.stretches.start
  claim is_checked(result, @lower(), @upper(), end)

  // There's no more to send than what's due, so both walls then run straight to that point.
  if end.bytes > 0 {
    if not @pull([], [end]) { failed_checks() }
    @draft.add_corners([end]) catch _ { failed_checks() }
  }

  (take @draft).finish() catch _ { failed_checks() }
}

fn failed_checks() -> never { panic("the taut string failed its checks") }

fn Bursts.measure(edit self, part: Outline, dues: ProofOnly<List<Int>>, start: Time) {
  proved require @are_in(dues, start), is_sorted(dues), every time in dues { start <= time }
  proved require every point in part.floor { is_on(dues, :floor, point) }
  proved require every point in part.ceiling { is_on(dues, :ceiling, point) }
  claim @are_in(dues, start)

  outline.walk(part.floor, part.ceiling, (side, _, point) => {
    invariant @are_in(dues, start)

    match side {
      :ceiling => if point.time > @played.time { @played = point }
      :floor => if point.time == @played.time {
        proof rules.ties_are_burst(dues, @played.bytes, point.bytes)
        @largest = max(@largest, point.bytes - @played.bytes)
      }
    }
  })
}
