// The latest deadlines, kept in 32 bits until there are enough of them to thin.
import ./chain { Chain }
import ./geometry { ByteCount, Point, Side }
import ./outline { Outline }
import ./sieve { Count, Gaps, Sieve, capacity, lanes }
import ./tally { Tally }

// A window spans no more microseconds or bytes than this, so their low 32 bits are enough.
pub const max_span = (1 << 31) - 1

const no_gaps = Gaps { least: max_span, most: 0 }

// Frames that are added together. A run is strict if each has some bytes, and is due later than the
// one before.
pub data Run { tally: Tally, gaps: Gaps, is_strict: Bool }

// The low 32 bits of each due time, and of the bytes that are due by then.
pub data Deadlines {
  times: [u32; capacity + lanes] = [0; capacity + lanes],
  totals: [u32; capacity + lanes] = [0; capacity + lanes],
}

// An outline, and how far it's thinned.
pub type Thinned { reach: ByteCount = 0, points: Outline = Outline {} }

pub type Window {
  // A run is written here from `count` on, before it's added.
  pub deadlines: Deadlines = Deadlines {},
  pub readonly count: Count = 0,

  // A time no later than the first deadline, and the bytes that were due before that.
  origin: Point = Point { time: 0, bytes: 0 },
  gaps: Gaps = no_gaps,
  sieve: Sieve = Sieve(),
  chain: Chain = Chain(),
  fine: Thinned = Thinned {},
  coarse: Thinned = Thinned {},
}

pub inline fn Window.new() -> Window { Window {} }

pub fn Window.start(edit self, take fine: Thinned, take coarse: Thinned) {
  require @count == 0, fine.reach <= coarse.reach

  @fine = fine
  @coarse = coarse
}

pub fn Window.make_room(edit self, count: Count) {
  if @count + count > capacity { @drain() }
}

// `start` has the frame's due time and the bytes before it.
pub fn Window.add_frame(edit self, start: Point, size: ByteCount) {
  if size == 0 { return }
  end = Point { ..start, bytes: start.bytes + size }
  if @count == capacity or not @can_reach(end) { @drain() }

  if size > max_span {
    @fine.points.add_deadline(start.time, start.bytes, end.bytes)
    @coarse.points.add_deadline(start.time, start.bytes, end.bytes)
    return
  }

  if @count == 0 { @origin = start }
  @push(u32.wrap(end.time), u32.wrap(end.bytes))
}

// Takes in the run that has been written to `deadlines`.
pub fn Window.add_run(edit self, run: Run, before: ByteCount) {
  require max(run.tally.last_due - run.tally.first_due, run.tally.total_bytes) <= max_span

  (from, to) = (@count, @count + run.tally.frame_count)
  if not @can_reach(Point { time: run.tally.last_due, bytes: before + run.tally.total_bytes }) {
    @drain()
  }

  if @count == 0 { @origin = Point { time: run.tally.first_due, bytes: before } }

  var previous = u32.wrap(before)
  for i in from..to {
    (time, total) = (@deadlines.times[i], @deadlines.totals[i])
    if total != previous { @push(time, total) }
    previous = total

    // Usually the rest are then in place already.
    if run.is_strict and @count == i + 1 {
      @gaps.include(run.gaps)
      @count = to
      return
    }
  }
}

// Returns the fine outline and the coarse one.
pub fn Window.finish(edit self) -> (Outline, Outline) {
  @drain()
  @coarse.points.thin(@coarse.reach)
  (replace(edit @fine.points, Outline {}), replace(edit @coarse.points, Outline {}))
}

fn Window.can_reach(self, point: Point) -> Bool {
  max(point.time - @origin.time, point.bytes - @origin.bytes) <= max_span
}

// Frames that are due together share a deadline.
inline fn Window.push(edit self, time: u32, total: u32) {
  if @count > 0 {
    gap = time -% @deadlines.times[@count - 1]
    if gap == 0 { @count -= 1 } else { @gaps.include(Gaps { least: gap, most: gap }) }
  }

  @deadlines.times[@count] = time
  @deadlines.totals[@count] = total
  @count += 1
}

// Moves the points that may matter to the outlines, and leaves the window empty.
simd fn Window.drain(edit self) {
  if @count == 0 { return }
  @sieve.sift(@deadlines.totals[..@count], @gaps, @fine.reach)

  @chain.clear()
  @sieve.each_row(:floor, @count, (at, marks) => {
    @chain.push_marked(@deadlines.times[at..at + lanes], @deadlines.totals[at..at + lanes], marks)
  })

  @keep_chain(:floor)

  // A total is the height of the floor at its own deadline, and of the ceiling at the next.
  @chain.clear()
  @chain.push(@deadlines.times[0], u32.wrap(@origin.bytes))
  @sieve.each_row(:ceiling, @count - 1, (at, marks) => {
    @chain.push_marked(
      @deadlines.times[at + 1..at + 1 + lanes],
      @deadlines.totals[at..at + lanes],
      marks,
    )
  })

  @keep_chain(:ceiling)

  @count = 0
  @gaps = no_gaps
}

fn Window.keep_chain(edit self, side: Side) {
  @fine.add(side, edit @chain, @origin)
  @coarse.add(side, edit @chain, @origin)
}

pub fn Thinned.new(reach: ByteCount, take spare: Outline) -> Thinned {
  spare.floor.clear()
  spare.ceiling.clear()
  Thinned { reach, points: spare }
}

fn Thinned.add(edit self, side: Side, edit new_points: Chain, origin: Point) {
  new_points.thin(side, @reach)
  edit points = if side == :floor { @points.floor } else { @points.ceiling }
  new_points.copy_to(edit points, origin)
}
