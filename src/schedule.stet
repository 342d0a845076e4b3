// A sending schedule. The funnel proposes its corners, and each is checked here, against the points
// of the limits that its stretch passes, before anyone can use it.
import ./geometry { Point, Rate, Side }
import ./stretches { Stretches }

pub type Schedule { pub readonly stretches: Stretches, pub readonly peak: Rate }

// A schedule so far. Its peak is forced if that stretch begins as far ahead as a schedule
// can be, and ends just in time. Every schedule has to send as much in that time.
pub type Draft {
  schedule: Schedule,
  floor: Limit = Limit {},
  ceiling: Limit = Limit {},
  ends_on_top: Bool = true,
  is_peak_forced: Bool = true,
}

// Only a bug can cause one of these.
pub type Fault = goes_back | leaves_limits | ends_early | slack_at_peak

// No stretch has passed `points[passed..]` yet.
type Limit { points: List<Point> = [], passed: Size = 0 }

pub fn Draft.new(start: Point) -> Draft {
  Draft { schedule: Schedule { stretches: Stretches(start), peak: geometry.idle } }
}

pub fn Draft.add_limits(edit self, lower: [Point], upper: [Point]) {
  @floor.points.extend(lower)
  @ceiling.points.extend(upper)
}

pub fn Draft.add_corners(edit self, corners: [Point]) {
  for corner in corners { @add_stretch(corner) }
  @floor.forget_passed()
  @ceiling.forget_passed()
}

fn Draft.add_stretch(edit self, to: Point) {
  from = @schedule.stretches.end
  if to.time <= from.time or to.bytes < from.bytes { fail Fault.goes_back }
  rate = from.rate_to(to)
  ends_on_floor = @floor.pass(:floor, from, to)
  if rate.exceeds(@schedule.peak) {
    @schedule.peak = rate
    @is_peak_forced = @ends_on_top and ends_on_floor
  }

  @ends_on_top = @ceiling.pass(:ceiling, from, to)
  @schedule.stretches.push(to)
}

pub fn Draft.finish(take self) -> Schedule {
  if not (@floor.is_passed() and @ceiling.is_passed()) { fail Fault.ends_early }
  if not @is_peak_forced { fail Fault.slack_at_peak }

  @schedule
}

// Checks a stretch against the points up to its end, and returns whether it ends on one of them.
inline fn Limit.pass(edit self, side: Side, from: Point, to: Point) -> Bool {
  var at = @passed, touches = false
  while at < @points.size and @points[at].time <= to.time {
    if side.is_further_in(from, @points[at], to) { fail Fault.leaves_limits }
    touches |= @points[at] == to
    at += 1
  }

  @passed = at
  touches
}

fn Limit.is_passed(self) -> Bool { @passed == @points.size }

// Waiting until half of the points can go keeps the cost of moving the rest linear.
fn Limit.forget_passed(edit self) {
  if @passed < @points.size / 2 { return }
  @points.remove_range(0, @passed)
  @passed = 0
}
