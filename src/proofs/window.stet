// Why a window's outlines have every point that the rule on thinning needs.
part of window

// The bytes that are due before deadline `i`.
spec fn bytes_before(ends: [Point], from: ByteCount, i: Int) -> ByteCount {
  ends.get(i - 1)?.bytes else from
}

// Whether each of the bytes from `from` on is due at the first deadline whose total includes it.
spec fn are_deadlines(ends: [Point], dues: [Int], from: Int) -> Bool {
  0 <= from <= geometry.max_bytes
    and is_rising(ends)
    and dues.size == bytes_before(ends, from, ends.size)
    and every i, end in ends {
      from < end.bytes <= dues.size
        and dues[end.bytes - 1] == end.time
        and dues.get(bytes_before(ends, from, i)) == end.time
    }
}

spec fn have_gaps(ends: [Point], gaps: Gaps) -> Bool {
  gaps.least >= 0
    and every i in 1..ends.size { gaps.least <= ends[i].time - ends[i - 1].time <= gaps.most }
}

spec fn side_of(ends: [Point], side: Side, from: ByteCount) -> [Point] {
  opaque

  claim result.size == ends.size and every i, end in ends {
    result[i].time == end.time
      and result[i].bytes == if side == :floor { end.bytes } else { bytes_before(ends, from, i) }
  }

  if side == :floor { return ends }
  range_list(0, ends.size)
    .map(i => Point { time: ends[i].time, bytes: bytes_before(ends, from, i) })
}

spec fn Window.held(self) -> Excerpt {
  Excerpt { dues: @dues, from: @origin.bytes, to: @dues.size }
}

spec fn Window.is_sifted(self, side: Side) -> Bool {
  @ends.size == @count
    and @count > 0
    and is_sorted(@dues)
    and are_deadlines(@ends, @dues, @origin.bytes)
    and have_gaps(@ends, @gaps)
    and (every i, end in @ends {
      are_low_bits(@deadlines.times[i], @deadlines.totals[i], end) and is_near(@origin, end)
    })
    and @sieve.has_sifted(@deadlines.totals[..@count], @gaps, @fine.reach, side)
}

spec fn Window.has_chain(self, side: Side) -> Bool {
  @held().is_outlined_by(@chain.points, side, @fine.reach)
    and every point in @chain.points { is_near(@origin, point) }
}

spec fn Thinned.outlines(self, excerpt: Excerpt, side: Side) -> Bool {
  excerpt.is_outlined_by(if side == :floor { @points.floor } else { @points.ceiling }, side, @reach)
}

spec fn Thinned.only_differs_on(self, side: Side, other: Thinned) -> Bool {
  @reach == other.reach
    and if side == :floor {
      @points.ceiling == other.points.ceiling
    } else {
      @points.floor == other.points.floor
    }
}

// The deadline of a streak's frame.
spec fn end_of(frames: [Frame], before: Int, i: Int) -> Point {
  require 0 <= i < frames.size

  Point {
    time: frames[i].due,
    bytes: (before + size_of(frames[..i + 1])).clamp(0, geometry.max_bytes),
  }
}

spec fn ends_of(frames: [Frame], before: Int, from: Int, to: Int) -> [Point] {
  require 0 <= from <= to <= frames.size
  claim result.size == to - from
    and every i, end in result { end == end_of(frames, before, from + i) }

  if from == to {
    []
  } else {
    ends_of(frames, before, from, to - 1) + [end_of(frames, before, to - 1)]
  }
}

proof fn frame_adds_deadline(ends: [Point], dues: [Int], from: Int, end: Point) {
  require is_sorted(dues), are_deadlines(ends, dues, from), end.bytes > dues.size
  require every due in dues { due <= end.time }

  spec more = dues + repeated(end.time, end.bytes - dues.size)
  claim is_sorted(more) and are_deadlines(ends + [end], more, from)
  claim if ends.last() is some(last) {
    last.time <= end.time
      and if last.time == end.time { are_deadlines(ends[..ends.size - 1] + [end], more, from) }
  }
}

proof fn streak_adds_deadlines(
  ends: [Point],
  earlier: [Int],
  from: Int,
  frames: [Frame],
  done: Int,
  to: Int,
) {
  require 0 < done <= to <= frames.size,
    rules.are_in_order(frames),
    every frame in frames { frame.size > 0 }
  require earlier.size + size_of(frames) <= geometry.max_bytes

  spec so_far = earlier + dues_of(frames[..done])
  spec dues = earlier + dues_of(frames[..to])

  require is_sorted(so_far), are_deadlines(ends, so_far, from)

  claim is_sorted(dues) and so_far.is_prefix_of(dues)
  claim are_deadlines(ends + ends_of(frames, earlier.size, done, to), dues, from)

  decreases to

  if done < to {
    spec fewer = earlier + dues_of(frames[..to - 1])
    spec fewer_ends = ends + ends_of(frames, earlier.size, done, to - 1)
    spec end = end_of(frames, earlier.size, to - 1)
    streak_adds_deadlines(ends, earlier, from, frames, done, to - 1)
    rules.one_more_frame(frames, to - 1)
    prove fewer[fewer.size - 1] == frames[to - 2].due
    frame_adds_deadline(fewer_ends, fewer, from, end)
  }
}

proof fn outline_outlasts(points: Outline, dues: [Int], more: [Int], reach: Int, to: Int) {
  require dues.is_prefix_of(more), points.is_of(Excerpt { dues, to }, reach)
  claim points.is_of(Excerpt { dues: more, to }, reach)
}

proof fn outline_takes_deadline(
  points: Outline,
  dues: [Int],
  reach: Int,
  start: Point,
  end: Point,
) {
  require points.is_of(Excerpt { dues, to: dues.size }, reach),
    is_sorted(dues),
    every due in dues { due <= end.time }
  require dues.size == start.bytes < end.bytes, start.time == end.time

  spec more = dues + repeated(end.time, end.bytes - dues.size)
  spec all = Excerpt { dues: more, to: more.size }
  claim is_sorted(more)
  claim all.is_outlined_by(points.floor + [end], :floor, reach)
  claim all.is_outlined_by(points.ceiling + [start], :ceiling, reach)
}

spec fn deadline_of(ends: [Point], from: ByteCount, byte: Int, last: Int) -> Int {
  require 0 <= last < ends.size, from <= byte < ends[last].bytes
  claim 0 <= result <= last and bytes_before(ends, from, result) <= byte < ends[result].bytes

  if bytes_before(ends, from, last) <= byte {
    last
  } else {
    deadline_of(ends, from, byte, last - 1)
  }
}

// Of the bytes that are due together, only the first and the last matter.
proof fn deadlines_are_outline(
  ends: [Point],
  dues: [Int],
  from: ByteCount,
  side: Side,
  reach: Int,
) {
  require is_sorted(dues), are_deadlines(ends, dues, from)

  spec points = side_of(ends, side, from)
  claim thinning.outlines(points, dues, side, reach, from, dues.size)

  prove every byte in from..dues.size {
    can_drop(dues, side, reach, byte) or thinning.has_byte(points, side, byte)
  } by {
    spec i = deadline_of(ends, from, byte, ends.size - 1)
    unfold can_drop(dues, side, reach, byte)
    prove byte_at(side, points[i].bytes) == byte or thinning.is_outdone(dues, side, byte)
  }
}

proof fn totals_are_heights(ends: [Point], totals: [u32], origin: Point) {
  require is_rising(ends), totals.size == ends.size
  require every i, end in ends { totals[i] == u32.wrap(end.bytes) and is_near(origin, end) }
  claim every i, end in ends { sieve.height(totals, i) == end.bytes - ends[0].bytes }

  claim sieve.are_rising(totals)
}

proof fn gaps_add_up(ends: [Point], gaps: Gaps, earlier: Int, later: Int) {
  require have_gaps(ends, gaps), 0 <= earlier <= later < ends.size
  claim (later - earlier) * gaps.least
    <= ends[later].time - ends[earlier].time
    <= (later - earlier) * gaps.most
  decreases later

  if earlier < later { gaps_add_up(ends, gaps, earlier, later - 1) }
}

// Whether the chain has just some of the source's points, including all that these rows mark.
spec fn gathers(points: [Point], source: [Point], side: Side, rows: [Marks]) -> Bool {
  lag = Int(side == :ceiling)
  end = lag + if rows.last() is some(last) { (last.row + 1) * lanes } else { 0 }
  is_rising(points)
    and points.size <= min(end, source.size)
    and (every point in points {
      any i in 0..min(end, source.size) { source[i] == point }
    })
    and (side == :floor or (source.size > 0 and points.has(source[0])))
    and every marks in rows {
      every i in lag..source.size {
        if (i - lag) / lanes == marks.row and has_bit(marks.of(side), (i - lag) % lanes) {
          points.has(source[i])
        }
      }
    }
}

proof fn gathers_one_more(points: [Point], source: [Point], side: Side, rows: [Marks], marks: u16) {
  require rows.size > 0, is_rising(source), gathers(points, source, side, rows[..rows.size - 1])

  spec row = rows[rows.size - 1]
  spec at = row.row * lanes + Int(side == :ceiling)

  require rows.size == 1 or rows[rows.size - 2].row < row.row
  require every k in 0..lanes {
    has_bit(marks, k) == (has_bit(row.of(side), k) and at + k < source.size)
  }

  claim gathers(points + chain.marked(source, at, marks, lanes), source, side, rows)

  marked_are_from_row(source, at, marks, lanes)
}

proof fn marked_are_from_row(source: [Point], at: Int, marks: u16, count: Int) {
  require is_rising(source), at >= 0, count >= 0

  spec points = chain.marked(source, at, marks, count)
  claim is_rising(points) and points.size <= max(min(count, source.size - at), 0)
  claim every point in points {
    any i in at..min(at + count, source.size) { source[i] == point }
  }

  claim every i in at..min(at + count, source.size) {
    if has_bit(marks, i - at) { points.has(source[i]) }
  }

  if count > 0 { marked_are_from_row(source, at, marks, count - 1) }
}

proof fn gathered_is_outline(
  points: [Point],
  ends: [Point],
  dues: [Int],
  origin: Point,
  side: Side,
  sifted: Sieve,
  totals: [u32],
  gaps: Gaps,
  reach: Int,
) {
  spec source = side_of(ends, side, origin.bytes)

  require is_sorted(dues), are_deadlines(ends, dues, origin.bytes), have_gaps(ends, gaps)
  require totals.size == ends.size,
    every i, end in ends { totals[i] == u32.wrap(end.bytes) and is_near(origin, end) }
  require sifted.has_sifted(totals, gaps, reach, side),
    gathers(points, source, side, sifted.kept[..sifted.kept_count])

  claim thinning.outlines(points, dues, side, reach, origin.bytes, dues.size)
  claim every point in points { is_near(origin, point) }

  spec lag = Int(side == :ceiling)
  deadlines_are_outline(ends, dues, origin.bytes, side, reach)
  prove every i, point in source {
    points.has(point) or can_drop(dues, side, reach, byte_at(side, point.bytes))
  } by {
    if i >= lag and sieve.is_dull(totals, gaps, reach, side, i - lag) {
      dull_can_drop(source, dues, side, totals, gaps, reach, ends[0].bytes, i - lag)
    }
  }
}

proof fn dull_can_drop(
  source: [Point],
  dues: [Int],
  side: Side,
  totals: [u32],
  gaps: Gaps,
  reach: Int,
  base: Int,
  i: Int,
) {
  spec lag = Int(side == :ceiling)

  require source.size == totals.size,
    0 <= i < source.size - lag,
    have_gaps(source, gaps),
    is_rising(source)
  require every point in source { thinning.is_on(dues, side, point) }
  require every at in 0..source.size - lag {
    source[at + lag].bytes == base + sieve.height(totals, at)
  }

  require sieve.is_dull(totals, gaps, reach, side, i)

  claim can_drop(dues, side, reach, byte_at(side, source[i + lag].bytes))

  spec point = source[i + lag]
  prove every before in 0..i {
    every after in i + 1..totals.size - 1 {
      if sieve.is_dull_between(totals, gaps, reach, side, before, i, after) {
        can_drop(dues, side, reach, byte_at(side, point.bytes))
      }
    }
  } by {
    spec (left, right) = (source[before + lag], source[after + lag])
    spec (gap, next_gap) = if side == :floor {
      (gaps.least, gaps.most)
    } else {
      (gaps.most, gaps.least)
    }

    gaps_add_up(source, gaps, before + lag, i + lag)
    stays_flush(
      side,
      point.bytes - left.bytes,
      right.bytes - point.bytes,
      (i - before) * gap,
      (after - i) * next_gap,
      point.time - left.time,
      right.time - point.time,
    )

    // So these two hide the point, which is what the rule on thinning asks.
    thinning.hidden_point_can_drop(dues, side, reach, left, point, right)
  }
}

proof fn stays_flush(
  side: Side,
  rise: Int,
  next_rise: Int,
  worst: Int,
  next_worst: Int,
  gap: Int,
  next_gap: Int,
) {
  require rise >= 0, next_rise >= 0, thinning.is_flush(side, rise, worst, next_rise, next_worst)
  require if side == :floor {
    worst <= gap and next_gap <= next_worst
  } else {
    gap <= worst and next_worst <= next_gap
  }

  claim thinning.is_flush(side, rise, gap, next_rise, next_gap)
}
