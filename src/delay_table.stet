// What each startup delay buys: the lowest peak rate that it allows, and the buffer that this
// needs. Both are worked out a part of the recording at a time.
//
// The peak is set by the deadline that's steepest from the start. The buffer is the most that a run
// of frames takes beyond what the peak delivers meanwhile. When a new part raises the peak, no run
// that ended earlier beats the same run carried on to the new steepest deadline. So of the earlier
// parts, only the places where a run might start have to be kept.
part proofs/delay_table

import ./geometry { ByteCount, Delay, DueTime, Point, Rate, Side, height }
import ./outline { Outline }
import ./runs { Run }
import ./spec/enough
import ./spec/replay { can_reach, can_send, is_at_most }
import ./spec/rules { covers_run, covers_runs, keeps_up }
import ./spec/taut { are_in_time }
import ./spec/thinning {
  Excerpt, byte_level, can_drop, climb_left, is_on, is_sorted, level, uphill,
}

pub data Need { peak: Rate = geometry.idle, buffer: ByteCount = 0 }

// `need` is none if no buffer would do, because the delay leaves no time to send the first bytes.
pub data Row { delay: Delay, need: Need? = Need {} }

pub spec fn Row.is_right(self, dues: [Int], start: Int) -> Bool {
  if @need is some(need) { need.is_right(dues, start) } else { dues.size > 0 and dues[0] <= start }
}

// Whether the peak is just enough from the start, and the buffer is just enough at that rate.
pub spec fn Need.is_right(self, dues: [Int], start: Int) -> Bool {
  rules.is_enough(@peak, dues, start, @buffer)
    and (@peak.bytes == 0 or dues.get(@peak.bytes - 1) == start + @peak.micros)
    and (@buffer == 0 or not covers_runs(dues, @buffer - 1, @peak))
}

// `hull` is the lower convex hull of the ceiling so far.
pub type DelayTable {
  pub readonly rows: List<Row>,
  hull: List<Point> = [],
  pub readonly dues: ProofOnly<List<Int>> = proof_only([]),
  pub readonly first_due: ProofOnly<Int> = proof_only(0),
}
  claim every row in @rows { row.is_right(@dues, @first_due - row.delay) }
  claim is_hull(@hull, @dues, @dues.size) and is_under_all(@hull, @dues)

pub fn DelayTable.new(delays: [Delay]) -> DelayTable {
  claim result.dues.is_empty() and result.rows.map(row => row.delay) == delays

  DelayTable { rows: delays.map(delay => Row { delay }) }
}

// How far later parts may be thinned. It stays valid, since the needed buffers only grow.
pub fn DelayTable.reach(self) -> ByteCount {
  claim every row in @rows {
    if row.need is some(need) { result <= need.buffer }
  }

  @rows.map(row => row.need?.buffer else geometry.max_bytes).min() else geometry.max_bytes
}

pub fn DelayTable.add(edit self, part: Outline, first_due: DueTime, added: ProofOnly<Excerpt>) {
  proved require added.follows(@dues), part.is_of(added, @reach())
  proved require @dues.is_empty() or first_due == @first_due
  claim @dues == added.dues and @first_due == first_due
  claim @rows.map(row => row.delay) == (old @rows).map(row => row.delay)

  spec reach = @reach()
  proof thinning.last_byte_is_kept(part.floor, added, reach)
  @first_due = proof_only(first_due)
  if part.floor.is_empty() { return }

  for i in 0..@rows.size {
    start = Point { time: first_due - @rows[i].delay, bytes: 0 }
    @rows[i].add(part, start, @hull, proof_only(Step { earlier: @dues, added, reach }))
  }

  extend_hull(edit @hull, part.ceiling, proof_only(Step { earlier: @dues, added, reach }))
  @dues = proof_only(added.dues)
}

fn Row.add(edit self, part: Outline, start: Point, hull: [Point], step: ProofOnly<Step>) {
  proved require step.is_given_as(part, hull), start.bytes == 0, not part.floor.is_empty()
  proved require @is_right(step.earlier, start.time),
    if @need is some(need) { step.reach <= need.buffer }
  claim @is_right(step.added.dues, start.time) and @delay == old @delay

  if part.floor[0].time <= start.time { @need = none }
  before = @need else return
  peak = raised_peak(before.peak, start, part.floor)
  run_start = lowest_on(hull, peak) else part.ceiling[0]
  proof runs_start_in_order(step, part, hull, run_start)
  after = Need { peak, buffer: max(before.buffer, buffer_for_runs(part, run_start, peak)) }
  proof need_is_enough(step, part, hull, start, before, after, run_start)
  proof need_is_least(step, part, hull, start, before, after, run_start)
  @need = after
}

fn extend_hull(edit hull: List<Point>, ceiling: [Point], step: ProofOnly<Step>) {
  spec dues = step.added.dues
  proved require step.added.follows(step.earlier),
    step.added.is_outlined_by(ceiling, :ceiling, step.reach)
  proved require is_hull(hull, step.earlier, step.earlier.size), is_under_all(hull, step.earlier)
  claim is_hull(hull, dues, dues.size) and is_under_all(hull, dues)

  for done, point in ceiling {
    invariant hull.is_empty() == (done == 0 and (old hull).is_empty())
    invariant every rate: Rate {
      lowest(hull, rate) <= min(lowest(old hull, rate), lowest(ceiling[..done], rate))
    }

    add_to_hull(edit hull, point, step)
  }

  prove every rate: Rate {
    every i in 0..dues.size { lowest(hull, rate) <= byte_level(dues, i, rate) }
  } by {
    hull_is_under_byte(step, old hull, ceiling, rate, i)
  }
}

inline fn add_to_hull(edit hull: List<Point>, point: Point, step: ProofOnly<Step>) {
  spec dues = step.added.dues
  proved require is_sorted(dues), is_on(dues, :ceiling, point), is_hull(hull, dues, point.bytes)
  claim is_hull(hull, dues, point.bytes + 1) and not hull.is_empty()
  claim every rate: Rate {
    lowest(hull, rate) <= min(lowest(old hull, rate), level(point, rate))
  }

  while hull.last_items(2) is [before, last]
      and not Side.ceiling.is_further_in(before, last, point) {
    proof inner_point_is_never_lowest(hull, point)
    hull.pop()
  }

  hull.push(point)
}

fn raised_peak(so_far: Rate, start: Point, floor: [Point]) -> Rate {
  proved require start.bytes == 0, every point in floor { start.time < point.time }
  claim is_at_most(so_far, result) and every point in floor { can_reach(result, start, point) }
  claim result == so_far or any point in floor { result == start.rate_to(point) }

  var peak = so_far, at: Size = 0

  // A running maximum would be slower, since each comparison would wait for the one before it.
  while floor[at..].find_where(later => start.rate_to(later).exceeds(peak)) is some(skipped) {
    invariant at <= floor.size and is_at_most(so_far, peak)

    peak = start.rate_to(floor[at + skipped])
    at += skipped + 1
  }

  peak
}

// The point that a line at this rate touches from below.
fn lowest_on(hull: [Point], rate: Rate) -> Point? {
  proved require is_convex(hull)
  claim if result is some(point) {
    hull.has(point) and every other in hull { level(point, rate) <= level(other, rate) }
  } else {
    hull.is_empty()
  }

  var low = 0, high = hull.size - 1
  while low < high {
    invariant 0 <= low and high < hull.size and (hull.is_empty() or low <= high)
    invariant every i in 0..low { level(hull[low], rate) <= level(hull[i], rate) }
    invariant every i in high + 1..hull.size { level(hull[high], rate) <= level(hull[i], rate) }

    middle = (low + high) / 2
    proof hull_has_one_dip(hull, rate, middle)
    if height(hull[middle + 1], rate) < height(hull[middle], rate) {
      low = middle + 1
    } else {
      high = middle
    }
  }

  hull.get(low)
}

// The buffer for the runs that end in this part, and start either in it or at `earlier`.
fn buffer_for_runs(part: Outline, earlier: Point, rate: Rate) -> ByteCount {
  proved require runs.can_follow(part, earlier, Run { from: earlier, to: earlier })
  claim covers_kept(part, earlier, rate, result * rate.micros, part.floor.size)
  claim result == 0
    or not covers_kept(part, earlier, rate, (result - 1) * rate.micros, part.floor.size)

  worst = runs.search(part, earlier, Run { from: earlier, to: earlier }, rate).excess
  buffer = (worst + rate.micros - 1) / rate.micros
  prove covers_kept(part, earlier, rate, geometry.max_bytes * rate.micros, part.floor.size)
  Int(buffer)
}
