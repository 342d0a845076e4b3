// What each startup delay buys: the lowest peak rate that it allows, and the buffer that this
// needs. Both are worked out a part of the recording at a time.
//
// The peak is set by the deadline that's steepest from the start. The buffer is the most that a run
// of frames takes beyond what the peak delivers meanwhile. When a new part raises the peak, no run
// that ended earlier beats the same run carried on to the new steepest deadline. So of the earlier
// parts, only the places where a run might start have to be kept.
import ./geometry { ByteCount, Delay, DueTime, Point, Rate, Side }
import ./outline { Outline }

pub data Need { peak: Rate = geometry.idle, buffer: ByteCount = 0 }

// `need` is none if no buffer would do, because the delay leaves no time to send the first bytes.
pub data Row { delay: Delay, need: Need? = Need {} }

// `hull` is the lower convex hull of the ceiling so far.
pub type DelayTable { pub readonly rows: List<Row>, hull: List<Point> = [] }

pub fn DelayTable.new(delays: [Delay]) -> DelayTable {
  DelayTable { rows: delays.map(delay => Row { delay }) }
}

// How far later parts may be thinned. It stays valid, since the needed buffers only grow.
pub fn DelayTable.reach(self) -> ByteCount {
  @rows.filter_map(row => row.need?.buffer).min() else geometry.max_bytes
}

pub fn DelayTable.add(edit self, part: Outline, first_due: DueTime) {
  first = part.floor.first() else return
  for edit row in @rows {
    start = Point { time: first_due - row.delay, bytes: 0 }
    if first.time <= start.time { row.need = none }
    edit need = row.need else continue
    need.peak = raised_peak(need.peak, start, part.floor)
    run_start = lowest_on(@hull, need.peak) else part.ceiling[0]
    need.buffer = max(need.buffer, worst_run(part, run_start, need.peak))
  }

  for point in part.ceiling {
    while @hull.last_items(2) is [before, last]
        and not Side.ceiling.is_further_in(before, last, point) {
      @hull.pop()
    }

    @hull.push(point)
  }
}

fn raised_peak(so_far: Rate, start: Point, floor: [Point]) -> Rate {
  var peak = so_far, at: Size = 0

  // A running maximum would be slower, since each comparison would wait for the one before it.
  while floor[at..].find_where(later => start.rate_to(later).exceeds(peak)) is some(skipped) {
    peak = start.rate_to(floor[at + skipped])
    at += skipped + 1
  }

  peak
}

// The point that a line at this rate touches from below.
fn lowest_on(hull: [Point], rate: Rate) -> Point? {
  var low = 0, high = hull.size - 1
  while low < high {
    middle = (low + high) / 2
    if height(hull[middle + 1], rate) < height(hull[middle], rate) {
      low = middle + 1
    } else {
      high = middle
    }
  }

  hull.get(low)
}

// The buffer for the runs that end in this part, and start either in it or at `earlier`.
fn worst_run(part: Outline, earlier: Point, rate: Rate) -> ByteCount {
  var lowest = height(earlier, rate), worst = i128(0)
  outline.walk(part.floor, part.ceiling, (side, _, point) => match side {
    :ceiling => lowest = min(lowest, height(point, rate))
    :floor => worst = max(worst, height(point, rate) - lowest)
  })

  Int((worst + rate.micros - 1) / rate.micros)
}

// How far the point is above a line at this rate, times `rate.micros` to keep it whole.
fn height(point: Point, rate: Rate) -> i128 {
  i128(point.bytes) * rate.micros - i128(rate.bytes) * point.time
}
