// The latest deadlines, kept in 32 bits until there are enough of them to thin.
part proofs/window

import ./chain { Chain, are_low_bits, is_near }
import ./frame_list { Frame }
import ./geometry { ByteCount, Point, Side }
import ./outline { Outline }
import ./sieve { Count, Gaps, Marks, Sieve, capacity, lanes }
import ./spec/rules { dues_of, repeated, size_of }
import ./spec/thinning { Excerpt, byte_at, can_drop, is_rising, is_sorted }
import ./tally { Tally }

// A window spans no more microseconds or bytes than this, so their low 32 bits are enough.
pub const max_span = (1 << 31) - 1

const no_gaps = Gaps { least: max_span, most: 0 }

// The frames of consecutive lines that share a layout. A streak is strict if each has some bytes,
// and is due later than the one before.
pub data Streak { tally: Tally, gaps: Gaps, is_strict: Bool, frames: ProofOnly<List<Frame>> }

pub spec fn Streak.is_valid(self) -> Bool {
  @tally.is_of(@frames)
    and @gaps.least >= 0
    and (every i in 1..@frames.size {
      @gaps.least <= @frames[i].due - @frames[i - 1].due <= @gaps.most
    })
    and if @is_strict {
      every frame in @frames { frame.size > 0 }
    }
}

// The low 32 bits of each due time, and of the bytes that are due by then.
pub data Deadlines {
  times: [u32; capacity + lanes] = [0; capacity + lanes],
  totals: [u32; capacity + lanes] = [0; capacity + lanes],
}

// Whether these frames are written from `at` on, with totals that start from `before`.
pub spec fn Deadlines.has_streak(self, at: Int, frames: [Frame], before: Int) -> Bool {
  0 <= at and at + frames.size <= capacity and every i, frame in frames {
    @times[at + i] == u32.wrap(frame.due)
      and @totals[at + i] == (before + size_of(frames[..i + 1])) % (1 << 32)
  }
}

pub spec fn Deadlines.agrees_with(self, other: Deadlines, from: Int, to: Int) -> Bool {
  every i in max(from, 0)..min(to, capacity) {
    @times[i] == other.times[i] and @totals[i] == other.totals[i]
  }
}

// An outline, and how far it's thinned.
pub type Thinned { pub readonly reach: ByteCount = 0, pub readonly points: Outline = Outline {} }

pub type Window {
  // A streak is written here from `count` on, before it's added.
  pub deadlines: Deadlines = Deadlines {},
  pub readonly count: Count = 0,

  // A time no later than the first deadline, and the bytes that were due before that.
  origin: Point = Point { time: 0, bytes: 0 },
  gaps: Gaps = no_gaps,
  sieve: Sieve = Sieve(),
  chain: Chain = Chain(),
  fine: Thinned = Thinned {},
  coarse: Thinned = Thinned {},

  // The due time of each byte that has been added, and the deadlines in full.
  pub readonly dues: ProofOnly<List<Int>> = proof_only([]),
  ends: ProofOnly<List<Point>> = proof_only([]),
}

// Whether each byte is either in the window, or in both outlines. This isn't a claim on the type,
// since the parser writes to `deadlines`.
pub spec fn Window.is_valid(self) -> Bool {
  drained = Excerpt { dues: @dues, to: @drained_bytes() }
  is_sorted(@dues)
    and are_deadlines(@ends, @dues, @drained_bytes())
    and have_gaps(@ends, @gaps)
    and @ends.size == @count
    and (every i, end in @ends {
      are_low_bits(@deadlines.times[i], @deadlines.totals[i], end) and is_near(@origin, end)
    })
    and @fine.points.is_of(drained, @fine.reach)
    and @coarse.points.is_of(drained, @coarse.reach)
    and @fine.reach <= @coarse.reach
}

spec fn Window.drained_bytes(self) -> Int {
  if @count == 0 { @dues.size } else { @origin.bytes }
}

pub spec fn Window.reaches(self) -> (Int, Int) { (@fine.reach, @coarse.reach) }

pub inline fn Window.new() -> Window {
  claim result.is_valid() and result.dues.is_empty()

  Window {}
}

pub fn Window.start(edit self, take fine: Thinned, take coarse: Thinned) {
  require @count == 0, fine.reach <= coarse.reach
  proved require fine.points == Outline {}, coarse.points == Outline {}
  claim @is_valid() and @dues.is_empty() and @reaches() == (fine.reach, coarse.reach)

  @fine = fine
  @coarse = coarse
  (@gaps, @dues, @ends) = (no_gaps, proof_only([]), proof_only([]))
}

pub fn Window.make_room(edit self, count: Count) {
  proved require @is_valid()
  claim @is_valid() and @reaches() == (old self).reaches() and @dues == old @dues
  claim @count + count <= capacity

  if @count + count > capacity { @drain() }
}

// `start` has the frame's due time and the bytes before it.
pub fn Window.add_frame(edit self, start: Point, size: ByteCount) {
  require start.bytes + size <= geometry.max_bytes
  proved require @is_valid(), start.bytes == @dues.size, every due in @dues { due <= start.time }
  claim @is_valid() and @reaches() == (old self).reaches()
  claim @dues == old @dues + repeated(start.time, size)

  if size == 0 { return }
  end = Point { ..start, bytes: start.bytes + size }
  if @count == capacity or not @can_reach(end) { @drain() }

  if size > max_span {
    proof outline_takes_deadline(@fine.points, @dues, @fine.reach, start, end)
    proof outline_takes_deadline(@coarse.points, @dues, @coarse.reach, start, end)
    @dues = proof_only(@dues + repeated(start.time, size))
    @fine.points.add_deadline(start.time, start.bytes, end.bytes)
    @coarse.points.add_deadline(start.time, start.bytes, end.bytes)
    return
  }

  if @count == 0 { @origin = start }
  @push(u32.wrap(end.time), u32.wrap(end.bytes), proof_only(end))
}

// Takes in the streak that has been written to `deadlines`.
pub fn Window.add_streak(edit self, streak: Streak, before: ByteCount) {
  require max(streak.tally.last_due - streak.tally.first_due, streak.tally.total_bytes) <= max_span
  require before + streak.tally.total_bytes <= geometry.max_bytes
  proved require @is_valid(),
    before == @dues.size,
    every due in @dues { due <= streak.tally.first_due }
  proved require streak.is_valid(), @deadlines.has_streak(@count, streak.frames, before)
  claim @is_valid() and @reaches() == (old self).reaches()
  claim @dues == old @dues + dues_of(streak.frames)

  (from, to) = (@count, @count + streak.tally.frame_count)
  if not @can_reach(Point {
    time: streak.tally.last_due,
    bytes: before + streak.tally.total_bytes,
  }) {
    @drain()
  }

  if @count == 0 {
    @origin = Point { time: streak.tally.first_due, bytes: before }
  }

  spec origin = @origin
  var previous = u32.wrap(before)
  for i in from..to {
    invariant @is_valid() and @reaches() == (old self).reaches() and @origin == origin
    invariant @dues == old @dues + dues_of(streak.frames[..i - from])
    invariant @drained_bytes() == origin.bytes and previous == @dues.size % (1 << 32)
    invariant @count <= i and @deadlines.agrees_with(old @deadlines, i, to)

    proof rules.one_more_frame(streak.frames, i - from)
    spec end = end_of(streak.frames, before, i - from)
    (time, total) = (@deadlines.times[i], @deadlines.totals[i])
    prove are_low_bits(time, total, end) and is_near(origin, end)
    prove (total != previous) == (streak.frames[i - from].size > 0)
    if total != previous { @push(time, total, proof_only(end)) }
    previous = total

    // Usually the rest are then in place already.
    if streak.is_strict and @count == i + 1 {
      @take_rest(streak, proof_only(old @dues), i - from + 1)
      return
    }
  }
}

// Takes in the frames after the first `done`, which are in place.
inline fn Window.take_rest(edit self, streak: Streak, earlier: ProofOnly<List<Int>>, done: Size) {
  proved require @is_valid(),
    streak.is_valid(),
    streak.is_strict,
    0 < done <= min(streak.frames.size, @count)
  proved require @dues == earlier + dues_of(streak.frames[..done])
  proved require earlier.size + streak.tally.total_bytes
    <= min(geometry.max_bytes, @origin.bytes + max_span)
  proved require streak.tally.last_due <= @origin.time + max_span
  proved require @ends[@count - 1] == end_of(streak.frames, earlier.size, done - 1)
  proved require every i in done..streak.frames.size {
    at = @count + i - done
    at < capacity
      and are_low_bits(
        @deadlines.times[at],
        @deadlines.totals[at],
        end_of(streak.frames, earlier.size, i),
      )
  }

  claim @is_valid() and @reaches() == (old self).reaches()
  claim @dues == earlier + dues_of(streak.frames)

  spec dues = earlier + dues_of(streak.frames)
  proof streak_adds_deadlines(
    @ends, earlier, @origin.bytes, streak.frames, done, streak.frames.size,
  )
  proof outline_outlasts(@fine.points, @dues, dues, @fine.reach, @origin.bytes)
  proof outline_outlasts(@coarse.points, @dues, dues, @coarse.reach, @origin.bytes)
  @gaps.include(streak.gaps)
  @count += streak.tally.frame_count - done
  @dues = proof_only(dues)
  @ends = proof_only(@ends + ends_of(streak.frames, earlier.size, done, streak.frames.size))
}

// Returns the fine outline and the coarse one.
pub fn Window.finish(edit self) -> (Outline, Outline) {
  spec all = Excerpt { dues: old @dues, to: old @dues.size }
  proved require @is_valid()
  claim result.0.is_of(all, (old self).reaches().0) and result.1.is_of(all, (old self).reaches().1)
  claim @is_valid() and @dues.is_empty() and @reaches() == (old self).reaches()

  @drain()
  @coarse.points.thin(@coarse.reach, proof_only(all))
  @dues = proof_only([])
  (replace(edit @fine.points, Outline {}), replace(edit @coarse.points, Outline {}))
}

fn Window.can_reach(self, point: Point) -> Bool {
  max(point.time - @origin.time, point.bytes - @origin.bytes) <= max_span
}

// Frames that are due together share a deadline.
inline fn Window.push(edit self, time: u32, total: u32, end: ProofOnly<Point>) {
  proved require @is_valid(), @drained_bytes() == @origin.bytes, @count < capacity
  proved require are_low_bits(time, total, end), is_near(@origin, end)
  proved require end.bytes > @dues.size, every due in @dues { due <= end.time }
  claim @is_valid() and @reaches() == (old self).reaches() and @origin == old @origin
  claim @dues == old @dues + repeated(end.time, end.bytes - old @dues.size)
  claim 0 < @count <= old @count + 1 and @ends[@count - 1] == end
  claim @deadlines.agrees_with(old @deadlines, old @count + 1, capacity)

  spec dues = @dues + repeated(end.time, end.bytes - @dues.size)
  proof frame_adds_deadline(@ends, @dues, @origin.bytes, end)
  proof outline_outlasts(@fine.points, @dues, dues, @fine.reach, @origin.bytes)
  proof outline_outlasts(@coarse.points, @dues, dues, @coarse.reach, @origin.bytes)
  if @count > 0 {
    proof chain.low_bits_give_step(@ends[@count - 1], end)
    gap = time -% @deadlines.times[@count - 1]
    if gap == 0 { @count -= 1 } else { @gaps.include(Gaps { least: gap, most: gap }) }
  }

  @deadlines.times[@count] = time
  @deadlines.totals[@count] = total
  (@dues, @ends) = (proof_only(dues), proof_only(@ends[..@count] + [end]))
  @count += 1
}

// Moves the points that may matter to the outlines, and leaves the window empty.
simd fn Window.drain(edit self) {
  proved require @is_valid()
  claim @is_valid() and @reaches() == (old self).reaches() and @dues == old @dues and @count == 0

  if @count == 0 { return }
  proof totals_are_heights(@ends, @deadlines.totals[..@count], @origin)
  @sieve.sift(@deadlines.totals[..@count], @gaps, @fine.reach)
  @gather_chain(:floor)
  @keep_chain(:floor)
  @gather_chain(:ceiling)
  @keep_chain(:ceiling)
  (@count, @gaps, @ends) = (0, no_gaps, proof_only([]))
}

// Puts the points that the sieve marked in the chain.
inline fn Window.gather_chain(edit self, side: Side) {
  proved require @is_sifted(side)
  claim @has_chain(side)

  // A total is the height of the floor at its own deadline, and of the ceiling at the next.
  lag = Int(side == :ceiling)
  spec source = side_of(@ends, side, @origin.bytes)
  rows = @sieve.kept[..@sieve.kept_count]

  @chain.clear()
  if side == :ceiling {
    @chain.push(@deadlines.times[0], u32.wrap(@origin.bytes), proof_only(source[0]))
  }

  for done, row in rows {
    at = Int(row.row) * lanes
    marks = row.before(side, @count - lag)
    proof gathers_one_more(@chain.points, source, side, rows[..done + 1], marks)
    @chain.push_marked(
      @deadlines.times[at + lag..at + lag + lanes],
      @deadlines.totals[at..at + lanes],
      marks,
      proof_only(source),
      at + lag,
    )
  }

  proof gathered_is_outline(
    @chain.points,
    @ends,
    @dues,
    @origin,
    side,
    @sieve,
    @deadlines.totals[..@count],
    @gaps,
    @fine.reach,
  )
}

fn Window.keep_chain(edit self, side: Side) {
  spec drained = Excerpt { dues: old @dues, to: old @origin.bytes }
  spec all = Excerpt { dues: old @dues, to: old @dues.size }
  proved require @has_chain(side), is_sorted(@dues), @origin.bytes <= @dues.size
  proved require @fine.reach <= @coarse.reach,
    @fine.outlines(drained, side),
    @coarse.outlines(drained, side)
  claim @fine.outlines(all, side) and @coarse.outlines(all, side)
  claim @fine.only_differs_on(side, old @fine) and @coarse.only_differs_on(side, old @coarse)

  spec held = @held()
  @fine.add(side, edit @chain, @origin, proof_only(held))
  @coarse.add(side, edit @chain, @origin, proof_only(held))
}

pub fn Thinned.new(reach: ByteCount, take spare: Outline) -> Thinned {
  claim result.reach == reach and result.points == Outline {}

  spare.floor.clear()
  spare.ceiling.clear()
  Thinned { reach, points: spare }
}

fn Thinned.add(
  edit self,
  side: Side,
  edit new_points: Chain,
  origin: Point,
  held: ProofOnly<Excerpt>,
) {
  proved require @outlines(Excerpt { dues: held.dues, to: held.from }, side),
    0 <= held.from <= held.to
  proved require held.is_outlined_by(new_points.points, side, @reach), is_sorted(held.dues)
  proved require every point in new_points.points { is_near(origin, point) }
  claim @outlines(Excerpt { dues: held.dues, to: held.to }, side)
    and @only_differs_on(side, old self)
  claim held.is_outlined_by(new_points.points, side, @reach)
  claim every point in new_points.points { is_near(origin, point) }

  new_points.thin(side, @reach, proof_only(origin), held)
  edit points = if side == :floor { @points.floor } else { @points.ceiling }
  new_points.copy_to(edit points, origin)
}
