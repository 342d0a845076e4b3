// A sending schedule. The funnel proposes its corners, and each is checked here, against the points
// of the limits that its stretch passes, before anyone can use it.
import ./geometry { Point, Rate, Side }
import ./spec/limits { clears, is_taut }
import ./spec/replay { can_reach, stays_under }
import ./spec/taut { Limits, are_in_time }
import ./stretches { Stretches }

pub type Schedule { pub readonly stretches: Stretches, pub readonly peak: Rate }
  // No stretch is faster than the peak.
  claim stays_under(@stretches.corners, @peak)

// A schedule so far. Its peak is forced if that stretch begins as far ahead as a schedule
// can be, and ends just in time. Every schedule has to send as much in that time.
pub type Draft {
  pub readonly stretches: Stretches,
  pub readonly floor: Limit = Limit {},
  pub readonly ceiling: Limit = Limit {},
  peak: Rate = geometry.idle,
  last_rate: Rate = geometry.idle,
  ends_on_floor: Bool = true,
  ends_on_top: Bool = true,
  is_peak_forced: Bool = true,
  is_taut: Bool = true,
}
  claim @floor.is_cleared_by(@stretches.corners, :floor)
  claim @ceiling.is_cleared_by(@stretches.corners, :ceiling)
  claim stays_under(@stretches.corners, @peak)
  claim if @is_peak_forced { is_forced(@peak, @stretches.start, @floor.all, @ceiling.all) }
  claim if @is_taut { is_taut(@stretches.corners, @floor.all, @ceiling.all) }
  claim if @stretches.count > 0 {
    is_rate_between(@last_rate, @stretches.corners[@stretches.count - 1], @stretches.end)
      and (not @ends_on_floor or @floor.all.has(@stretches.end))
      and (not @ends_on_top or @ceiling.all.has(@stretches.end))
  }

pub spec fn Draft.limits(self) -> Limits { Limits { lower: @floor.all, upper: @ceiling.all } }

// What holds as long as the corners are those of a taut string. If the peak isn't forced yet, a
// steeper stretch is still to come.
pub spec fn Draft.is_on_track(self) -> Bool {
  (end, is_new) = (@stretches.end, @stretches.count == 0)
  @is_taut
    and @floor.is_split_at(end.time)
    and @ceiling.is_split_at(end.time)
    and (@ends_on_floor or not (is_new or @floor.all.has(end)))
    and (@ends_on_top or not (is_new or @ceiling.all.has(end)))
    and replay.is_at_most(@last_rate, @peak)
    and (@is_peak_forced or (@peak == @last_rate and not @ends_on_floor))
}

// The funnel is proved to cause none of these.
pub type Fault = goes_back | leaves_limits | ends_early | slack_at_peak | slack

// No stretch has passed `points[passed..]` yet. `all` has every point that was ever added.
pub type Limit {
  points: List<Point> = [],
  passed: Size = 0,
  pub readonly all: ProofOnly<List<Point>> = proof_only([]),
}
  claim @passed <= @points.size <= @all.size
  claim every i, point in @points { point == @all[@all.size - @points.size + i] }

spec fn Limit.passed_in_all(self) -> Int { @all.size - @points.size + @passed }

spec fn Limit.is_split_at(self, time: Int) -> Bool {
  are_in_time(@all) and every i, point in @all { (point.time <= time) == (i < @passed_in_all()) }
}

spec fn Limit.is_cleared_by(self, corners: [Point], side: Side) -> Bool {
  every i in 0..@passed_in_all() { clears(corners, side, @all[i].time, @all[i].bytes) }
}

pub spec fn is_rate_between(rate: Rate, from: Point, to: Point) -> Bool {
  rate.bytes == to.bytes - from.bytes and rate.micros == to.time - from.time
}

// Whether it takes this rate to reach the lower limit, from the start or from the upper limit.
pub spec fn is_forced(rate: Rate, start: Point, lower: [Point], upper: [Point]) -> Bool {
  rate.bytes == 0 or any to in lower {
    is_rate_between(rate, start, to) or any from in upper { is_rate_between(rate, from, to) }
  }
}

pub fn Draft.new(start: Point) -> Draft {
  claim result.stretches.corners == [start]
  claim result.floor.all.is_empty() and result.ceiling.all.is_empty()

  Draft { stretches: Stretches(start) }
}

pub fn Draft.add_limits(edit self, lower: [Point], upper: [Point]) {
  claim @floor.all == old @floor.all + lower and @ceiling.all == old @ceiling.all + upper
  claim if (old self).is_on_track()
      and are_in_time(@floor.all)
      and are_in_time(@ceiling.all)
      and (every low in lower { @stretches.end.time < low.time })
      and (every top in upper { @stretches.end.time < top.time }) {
    @is_on_track()
  }

  @floor.add(lower)
  @ceiling.add(upper)
}

pub fn Draft.add_corners(edit self, corners: [Point]) {
  spec string = old @stretches.corners + corners
  spec is_good = (old self).is_on_track()
    and (old self).limits().have_string(string)
    and taut.never_falls(string)
  claim if is_good { succeeds and @is_on_track() }
  claim @floor.all == old @floor.all and @ceiling.all == old @ceiling.all
  claim if succeeds { @stretches.corners == old @stretches.corners + corners }

  for done, corner in corners {
    invariant @stretches.corners == old @stretches.corners + corners[..done]
    invariant if is_good { @is_on_track() }

    @add_stretch(corner)
  }

  @floor.forget_passed()
  @ceiling.forget_passed()
}

fn Draft.add_stretch(edit self, to: Point) {
  spec is_good = (old self).is_on_track()
    and old @stretches.end.bytes <= to.bytes
    and (old self).limits().allow(old @stretches.end, to)
    and (old self).limits().turn_toward(old @stretches.corners, to)
  claim if is_good { succeeds and @is_on_track() }
  claim @floor.all == old @floor.all and @ceiling.all == old @ceiling.all
  claim if succeeds { @stretches.corners == old @stretches.corners + [to] }

  from = @stretches.end

  if to.time <= from.time or to.bytes < from.bytes { fail Fault.goes_back }
  below = @floor.check(:floor, from, to)
  above = @ceiling.check(:ceiling, from, to)

  spec corners = @stretches.corners
  rate = from.rate_to(to)
  proof peak_covers_next(corners, to, @peak, rate)
  if rate.exceeds(@peak) {
    @peak = rate
    @is_peak_forced = @ends_on_top and below.touches
  }

  // Only the upper limit can bend a taut string up, and only the lower one can bend it down.
  if not @ends_on_top and rate.exceeds(@last_rate) { @is_taut = false }
  if not @ends_on_floor and @last_rate.exceeds(rate) { @is_taut = false }
  proof if @is_taut { limits.stays_taut(corners, to, @floor.all, @ceiling.all) }

  (@floor.passed, @ends_on_floor) = (below.end, below.touches)
  (@ceiling.passed, @ends_on_top) = (above.end, above.touches)
  @last_rate = rate
  @stretches.push(to)
}

pub fn Draft.finish(take self) -> Schedule {
  spec corners = old @stretches.corners
  claim if succeeds { result.stretches.corners == corners }
  claim if @is_on_track() and @is_complete() { succeeds }

  // It stays between all the points that it was given.
  claim if succeeds {
    every low in @floor.all { clears(corners, :floor, low.time, low.bytes) }
  }

  claim if succeeds {
    every top in @ceiling.all { clears(corners, :ceiling, top.time, top.bytes) }
  }

  // It only bends where they make it, and they force its peak.
  claim if succeeds { is_taut(corners, @floor.all, @ceiling.all) }
  claim if succeeds { is_forced(result.peak, corners[0], @floor.all, @ceiling.all) }

  if not (@floor.is_passed() and @ceiling.is_passed()) { fail Fault.ends_early }
  if not @is_peak_forced { fail Fault.slack_at_peak }
  if not @is_taut { fail Fault.slack }

  Schedule { peak: @peak, stretches: take @stretches }
}

pub spec fn Draft.is_complete(self) -> Bool {
  end = @stretches.end
  (@stretches.count == 0 or @floor.all.has(end))
    and (every low in @floor.all { low.time <= end.time })
    and every top in @ceiling.all { top.time <= end.time }
}

// Where the points end that a stretch passes, and whether it ends on one of them.
type Passage { end: Size, touches: Bool }

// Checks a stretch against the points up to its end.
inline fn Limit.check(self, side: Side, from: Point, to: Point) -> Passage {
  claim if succeeds { @passed <= result.end <= @points.size }
  claim if succeeds and result.touches { @all.has(to) }
  claim if succeeds {
    every i in @passed_in_all()..@all.size - @points.size + result.end {
      limits.passes(from, to, side, @all[i].time, @all[i].bytes)
    }
  }

  claim if @is_split_at(from.time) and from.time < to.time {
    if succeeds {
      (result.touches or not @all.has(to)) and every i, point in @all {
        (point.time <= to.time) == (i < @all.size - @points.size + result.end)
      }
    } else {
      any point in @all {
        from.time < point.time <= to.time and limits.beyond(from, to, side, point) > 0
      }
    }
  }

  var at = @passed, touches = false
  while at < @points.size and @points[at].time <= to.time {
    point = @points[at]
    if point.time < from.time or side.is_further_in(from, point, to) { fail Fault.leaves_limits }
    touches |= point == to
    at += 1
  }

  Passage { end: at, touches }
}

fn Limit.add(edit self, later: [Point]) {
  claim @all == old @all + later and @passed_in_all() == (old self).passed_in_all()

  @points.extend(later)
  @all = proof_only(@all + later)
}

fn Limit.is_passed(self) -> Bool { @passed == @points.size }

// Waiting until half of the points can go keeps the cost of moving the rest linear.
fn Limit.forget_passed(edit self) {
  claim @all == old @all and @passed_in_all() == (old self).passed_in_all()

  if @passed < @points.size / 2 { return }
  @points.remove_range(0, @passed)
  @passed = 0
}

proof fn peak_covers_next(corners: [Point], to: Point, peak: Rate, rate: Rate) {
  require replay.moves_forward(corners), stays_under(corners, peak)
  require is_rate_between(rate, corners[corners.size - 1], to)
  claim stays_under(corners + [to], if replay.is_at_most(rate, peak) { peak } else { rate })
}
