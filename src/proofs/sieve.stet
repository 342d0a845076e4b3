// Why the sieve only drops points that the rule on thinning allows. Each slope that it notes is
// backed by a real pair of points, so two of those can hide the point that they share.
part of sieve

// What's being sifted.
spec data Batch { totals: List<u32>, gaps: Gaps, reach: Int }

spec type Way = behind | ahead

spec fn Batch.end_row(self) -> Int { @totals.size / lanes - 1 }

spec fn Batch.near(self) -> Int { min(@reach, 1 << 26) }

spec fn Batch.is_given_as(self, totals: [u32], jitter: Jitter, reach: Int) -> Bool {
  totals == @totals and are_rising(@totals) and jitter.allows(@gaps) and reach == @near()
}

spec fn Batch.is_around(self, around: [u32], row: Int) -> Bool {
  are_rising(@totals)
    and 1 <= row < @end_row()
    and around == @totals[(row - 1) * lanes..(row + 2) * lanes]
}

spec fn Jitter.allows(self, gaps: Gaps) -> Bool {
  0 <= gaps.least <= gaps.most
    and ((gaps.least == gaps.most and @rounding == 0)
      or (@rounding == (1 << @shift) - 1 and (1 << @shift) * (gaps.most - gaps.least) <= gaps.most))
}

spec fn distance_to(way: Way, i: Int, other: Int) -> Int {
  if way == :ahead { other - i } else { i - other }
}

spec fn Batch.rise_to(self, way: Way, i: Int, other: Int) -> Int {
  distance_to(way, height(@totals, i), height(@totals, other))
}

spec fn Batch.sees(self, way: Way, i: Int, other: Int) -> Bool {
  0 <= other < @totals.size - 1
    and distance_to(way, i, other) > 0
    and 0 < @rise_to(way, i, other) < @near()
}

spec fn Batch.is_gentle_to(self, way: Way, i: Int, other: Int, slope: Int) -> Bool {
  @sees(way, i, other) and lanes * @rise_to(way, i, other) <= slope * distance_to(way, i, other)
}

spec fn Batch.is_steep_to(self, way: Way, i: Int, other: Int, slope: Int) -> Bool {
  @sees(way, i, other) and lanes * @rise_to(way, i, other) >= slope * distance_to(way, i, other)
}

// Whether, looking one way from a point, there's a slope of at most this.
spec fn Batch.has_gentle(self, way: Way, i: Int, slope: Int) -> Bool {
  opaque
  slope == u32.max_value() or any other in 0..@totals.size { @is_gentle_to(way, i, other, slope) }
}

spec fn Batch.has_steep(self, way: Way, i: Int, slope: Int) -> Bool {
  opaque
  slope == 0 or any other in 0..@totals.size { @is_steep_to(way, i, other, slope) }
}

spec fn Batch.row_has_gentle(self, way: Way, row: Int, slope: Int) -> Bool {
  row >= @end_row() or every i in row * lanes..(row + 1) * lanes { @has_gentle(way, i, slope) }
}

spec fn Batch.row_has_steep(self, way: Way, row: Int, slope: Int) -> Bool {
  row >= @end_row() or every i in row * lanes..(row + 1) * lanes { @has_steep(way, i, slope) }
}

spec fn Bounds.are_of_rows(self, batch: Batch, way: Way, first: Int) -> Bool {
  every k in 0..lanes {
    batch.row_has_gentle(way, first + k, @least[k])
      and batch.row_has_steep(way, first + k, @most[k])
  }
}

spec fn Bounds.are_of_points(self, batch: Batch, way: Way, row: Int) -> Bool {
  every k in 0..lanes {
    batch.has_gentle(way, row * lanes + k, @least[k])
      and batch.has_steep(way, row * lanes + k, @most[k])
  }
}

spec fn Sieve.has_compared(self, batch: Batch, row: Int) -> Bool {
  0 <= row < max_rows
    and batch.row_has_gentle(:behind, row, @behind.least[row])
    and batch.row_has_steep(:behind, row, @behind.most[row])
    and batch.row_has_gentle(:ahead, row, @ahead.least[row])
    and batch.row_has_steep(:ahead, row, @ahead.most[row])
    and batch.is_dull_size(row, @dull_sizes[row])
}

spec fn Batch.is_dull(self, side: Side, i: Int) -> Bool { is_dull(@totals, @gaps, @reach, side, i) }

spec fn Batch.has_small_frames(self, i: Int, size: Int) -> Bool {
  0 < i < @totals.size - 2
    and max(@totals[i] -% @totals[i - 1], @totals[i + 1] -% @totals[i]) <= size
}

spec fn Batch.is_dull_size(self, row: Int, size: Int) -> Bool {
  opaque
  row >= @end_row() or every i in row * lanes..(row + 1) * lanes {
    if @has_small_frames(i, size) { @is_dull(:floor, i) and @is_dull(:ceiling, i) }
  }
}

spec fn Batch.is_dull_row(self, row: Int) -> Bool {
  opaque
  every i in row * lanes..(row + 1) * lanes { @is_dull(:floor, i) and @is_dull(:ceiling, i) }
}

spec fn Batch.has_lively_rows_in(self, rows: [Marks], end_row: Int) -> Bool {
  are_in_order(rows, end_row) and every row in 0..end_row {
    @is_dull_row(row) or any marks in rows { marks.row == row }
  }
}

spec fn Batch.is_marked_by(self, marks: Marks) -> Bool {
  every k in 0..lanes {
    (has_bit(marks.floor, k) or @is_dull(:floor, marks.row * lanes + k))
      and (has_bit(marks.ceiling, k) or @is_dull(:ceiling, marks.row * lanes + k))
  }
}

spec fn Batch.is_sifted_by(self, rows: [Marks], end_row: Int) -> Bool {
  @has_lively_rows_in(rows, end_row) and every marks in rows { @is_marked_by(marks) }
}

proof fn unmarked_are_dull(batch: Batch, rows: [Marks], side: Side) {
  require batch.is_sifted_by(rows, batch.totals.size.ceil_div(lanes))
  claim every i in 0..batch.totals.size {
    batch.is_dull(side, i) or any marks in rows {
      marks.row == i / lanes and has_bit(marks.of(side), i % lanes)
    }
  } by {
    unfold batch.is_dull_row(i / lanes)
  }
}

proof fn low_bits_give_rise(totals: [u32], earlier: Int, later: Int) {
  require are_rising(totals), 0 <= earlier <= later < totals.size
  claim totals[later] -% totals[earlier] == height(totals, later) - height(totals, earlier)
}

proof fn slope_to_neighbor(batch: Batch, i: Int, distance: Int) {
  require are_rising(batch.totals),
    distance is 1 | 2 | 4,
    0 <= i,
    i + distance < batch.totals.size - 1

  spec rise = batch.totals[i + distance] -% batch.totals[i]
  spec slope = rise *% u32(lanes / distance)
  claim if rise < batch.near() {
    batch.has_gentle(:ahead, i, slope)
      and batch.has_steep(:ahead, i, slope)
      and batch.has_gentle(:behind, i + distance, slope)
      and batch.has_steep(:behind, i + distance, slope)
  }
}

spec fn are_row_totals(row_totals: [u32], totals: [u32], end_row: Int) -> Bool {
  0 <= end_row * lanes < totals.size and every at, total in row_totals {
    total
      == if at < margin {
        totals[0] -% out_of_reach
      } else if at > margin + end_row {
        totals[end_row * lanes] +% out_of_reach
      } else {
        totals[(at - margin) * lanes]
      }
  }
}

// Two rows are only within reach if neither is in a margin.
proof fn rows_in_reach(batch: Batch, row_totals: [u32], earlier: Int, later: Int) {
  require are_rising(batch.totals), are_row_totals(row_totals, batch.totals, batch.end_row())
  require -margin <= earlier <= later < row_totals.size - margin
  require 0 <= earlier <= batch.end_row() or 0 <= later <= batch.end_row()

  spec rise = row_totals[margin + later] -% row_totals[margin + earlier]
  claim if 0 <= earlier and later <= batch.end_row() {
    rise == height(batch.totals, later * lanes) - height(batch.totals, earlier * lanes)
  } else {
    rise >= out_of_reach
  }
}

proof fn slopes_to_rows_behind(batch: Batch, row_totals: [u32], row: Int, level: Int) {
  require are_rising(batch.totals), are_row_totals(row_totals, batch.totals, batch.end_row())
  require 1 <= level <= row_levels, 0 <= row < row_totals.size - 2 * margin - 1

  spec (at, rows) = (margin + row, 1 << level)
  spec (start, end) = (row_totals[at], row_totals[at + 1])
  spec (near, far) = (row_totals[at + 1 - rows], row_totals[at - rows])
  claim if end -% near < batch.near() {
    batch.row_has_steep(:behind, row, (start -% near) >> level)
  }

  claim if end -% far < batch.near() {
    batch.row_has_gentle(:behind, row, ((end -% far) >> level) + 1)
  }

  if row >= batch.end_row() { return }
  rows_in_reach(batch, row_totals, row + 1 - rows, row)
  rows_in_reach(batch, row_totals, row - rows, row + 1)
}

proof fn slopes_to_rows_ahead(batch: Batch, row_totals: [u32], row: Int, level: Int) {
  require are_rising(batch.totals), are_row_totals(row_totals, batch.totals, batch.end_row())
  require 1 <= level <= row_levels, 0 <= row < row_totals.size - 2 * margin - 1

  spec (at, rows) = (margin + row, 1 << level)
  spec (start, end) = (row_totals[at], row_totals[at + 1])
  spec (near, far) = (row_totals[at + rows], row_totals[at + rows + 1])
  claim if near -% start < batch.near() { batch.row_has_steep(:ahead, row, (near -% end) >> level) }
  claim if far -% start < batch.near() {
    batch.row_has_gentle(:ahead, row, ((far -% start) >> level) + 1)
  }

  if row >= batch.end_row() { return }
  rows_in_reach(batch, row_totals, row + 1, row + rows)
  rows_in_reach(batch, row_totals, row, row + rows + 1)
}

proof fn discount_covers_jitter(jitter: Jitter, gaps: Gaps, slope: u32) {
  require jitter.allows(gaps), slope < 1 << 31
  claim jitter.discount(slope) <= slope and jitter.discount(slope) * gaps.most <= slope * gaps.least

  spec cut = (slope +% jitter.rounding) >> jitter.shift
  if gaps.least < gaps.most {
    cut_covers_spread(slope, cut, 1 << jitter.shift, gaps.most - gaps.least, gaps.most)
  }
}

proof fn cut_covers_spread(slope: Int, cut: Int, parts: Int, spread: Int, most: Int) {
  require cut >= 0, spread >= 0, slope <= cut * parts, parts * spread <= most
  claim slope * spread <= cut * most
}

// Chains `low / low_count <= gentle / 16`, `gentle * most <= steep * least` and
// `steep / 16 <= high / high_count`.
proof fn slopes_compare(
  low: Int,
  low_count: Int,
  gentle: Int,
  steep: Int,
  high: Int,
  high_count: Int,
  gaps: Gaps,
) {
  require low_count > 0, high_count > 0, 0 <= gaps.least <= gaps.most
  require lanes * low <= gentle * low_count, lanes * high >= steep * high_count
  require gentle * gaps.most <= steep * gaps.least
  claim low * (high_count * gaps.most) <= high * (low_count * gaps.least)

  scaling_keeps_order(gentle * gaps.most, steep * gaps.least, low_count * high_count)
}

spec fn gentle_way(side: Side) -> Way {
  if side == :floor { :behind } else { :ahead }
}

spec fn steep_way(side: Side) -> Way {
  if side == :floor { :ahead } else { :behind }
}

proof fn slopes_hide_point(batch: Batch, side: Side, i: Int, gentle: Int, steep: Int) {
  require batch.has_gentle(gentle_way(side), i, gentle), batch.has_steep(steep_way(side), i, steep)
  require 0 <= batch.gaps.least <= batch.gaps.most, 0 <= gentle <= steep < 1 << 31
  require gentle * batch.gaps.most <= steep * batch.gaps.least
  claim batch.is_dull(side, i)

  spec (low_way, high_way) = (gentle_way(side), steep_way(side))
  prove every low in 0..batch.totals.size {
    every high in 0..batch.totals.size {
      if batch.is_gentle_to(low_way, i, low, gentle)
          and batch.is_steep_to(high_way, i, high, steep) {
        batch.is_dull(side, i)
      }
    }
  } by {
    slopes_compare(
      batch.rise_to(low_way, i, low),
      distance_to(low_way, i, low),
      gentle,
      steep,
      batch.rise_to(high_way, i, high),
      distance_to(high_way, i, high),
      batch.gaps,
    )
    if side == :floor {
      dull_between(batch, :floor, low, i, high)
    } else {
      dull_between(batch, :ceiling, high, i, low)
    }
  }
}

proof fn dull_between(batch: Batch, side: Side, before: Int, i: Int, after: Int) {
  require 0 <= before < i < after < batch.totals.size - 1
  require is_dull_between(batch.totals, batch.gaps, batch.reach, side, before, i, after)
  claim batch.is_dull(side, i)
}

proof fn discounted_slopes_hide_point(
  batch: Batch,
  jitter: Jitter,
  side: Side,
  i: Int,
  gentle: u32,
  between: u32,
  steep: u32,
) {
  require batch.has_gentle(gentle_way(side), i, gentle), batch.has_steep(steep_way(side), i, steep)
  require jitter.allows(batch.gaps), between <= steep
  claim if gentle <= jitter.discount(between) { batch.is_dull(side, i) }

  if gentle > jitter.discount(between) { return }
  discount_covers_jitter(jitter, batch.gaps, between)
  slopes_hide_point(batch, side, i, gentle, steep)
}

proof fn slopes_mark_row(
  batch: Batch,
  jitter: Jitter,
  marks: Marks,
  behind: Bounds,
  ahead: Bounds,
) {
  require jitter.allows(batch.gaps)
  require behind.are_of_points(batch, :behind, marks.row),
    ahead.are_of_points(batch, :ahead, marks.row)
  require every k in 0..lanes {
    has_bit(marks.floor, k) or behind.least[k] <= jitter.discount(ahead.most[k])
  }

  require every k in 0..lanes {
    has_bit(marks.ceiling, k) or ahead.least[k] <= jitter.discount(behind.most[k])
  }

  claim batch.is_marked_by(marks)

  prove every k in 0..lanes {
    (has_bit(marks.floor, k) or batch.is_dull(:floor, marks.row * lanes + k))
      and (has_bit(marks.ceiling, k) or batch.is_dull(:ceiling, marks.row * lanes + k))
  } by {
    spec i = marks.row * lanes + k
    discounted_slopes_hide_point(
      batch,
      jitter,
      :floor,
      i,
      behind.least[k],
      ahead.most[k],
      ahead.most[k],
    )
    discounted_slopes_hide_point(
      batch,
      jitter,
      :ceiling,
      i,
      ahead.least[k],
      behind.most[k],
      behind.most[k],
    )
  }
}

proof fn small_frames_are_dull(batch: Batch, jitter: Jitter, row: Int, behind: u32, ahead: u32) {
  require are_rising(batch.totals), jitter.allows(batch.gaps)
  require batch.row_has_steep(:behind, row, behind), batch.row_has_steep(:ahead, row, ahead)

  spec size = jitter.discount(min(behind, ahead)) / lanes
  claim batch.is_dull_size(row, size)

  if row >= batch.end_row() { return }
  prove every i in row * lanes..(row + 1) * lanes {
    if batch.has_small_frames(i, size) { batch.is_dull(:floor, i) and batch.is_dull(:ceiling, i) }
  } by {
    spec (rise, next_rise) =
      (batch.totals[i] -% batch.totals[i - 1], batch.totals[i + 1] -% batch.totals[i])
    low_bits_give_rise(batch.totals, i - 1, i)
    slope_to_neighbor(batch, i, 1)
    discounted_slopes_hide_point(batch, jitter, :floor, i, rise *% 16, min(behind, ahead), ahead)
    discounted_slopes_hide_point(
      batch,
      jitter,
      :ceiling,
      i,
      next_rise *% 16,
      min(behind, ahead),
      behind,
    )
  }
}
