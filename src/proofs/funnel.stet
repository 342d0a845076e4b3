// Why the corners that the funnel settles are those of a taut string.
part of funnel

spec fn LimitsCross.on(self, side: Side) -> Point {
  if side == :floor { @low } else { @top }
}

spec fn with_point(all: Limits, side: Side, point: Point) -> Limits {
  if side == :floor {
    Limits { ..all, lower: all.lower + [point] }
  } else {
    Limits { ..all, upper: all.upper + [point] }
  }
}

// Whether the line through `to` is clear of all of a limit's points that come after `from`.
spec fn is_clear(from: Point, to: Point, side: Side, limit: [Point]) -> Bool {
  every point in limit {
    if from.time < point.time { beyond(from, to, side, point) <= 0 }
  }
}

spec fn Pulled.sees(self, next: Point) -> Bool {
  @apex.time < next.time
    and is_clear(@apex, next, :floor, @limits.lower)
    and is_clear(@apex, next, :ceiling, @limits.upper)
}

// Whether the string is taut so far, and bends at the apex however it goes on.
spec fn Pulled.is_taut(self) -> Bool {
  opaque
  @limits.have_string(@corners())
    and (@settled.is_empty()
      or any point in @limits.lower + @limits.upper { @apex.time < point.time })
    and every next: Point {
      if @sees(next) { @limits.turn_toward(@corners(), next) }
    }
}

// Whether, seen from the apex, all of the floor is below all of the ceiling.
spec fn Pulled.is_open(self) -> Bool {
  opaque
  every top in @limits.upper {
    if @apex.time < top.time { is_clear(@apex, top, :floor, @limits.lower) }
  }
}

spec fn Pulled.moved_to(self, next: Point) -> Pulled {
  Pulled { limits: @limits, settled: @corners(), apex: next }
}

spec fn Wall.chain(self) -> [Point] {
  if @apex < @points.size { @points[@apex..] } else { [] }
}

// Whether the chain leads through points of the limit, and bends away at each.
spec fn is_curved(chain: [Point], side: Side, limit: [Point]) -> Bool {
  chain.size > 0
    and (every k in 1..chain.size { chain[k - 1].time < chain[k].time and limit.has(chain[k]) })
    and every k in 2..chain.size { bends(side, chain[k - 2], chain[k - 1], chain[k]) }
}

spec fn is_wall(chain: [Point], side: Side, limit: [Point]) -> Bool {
  opaque
  is_curved(chain, side, limit) and every point in limit {
    point.time <= chain[0].time or clears(chain, side, point.time, point.bytes)
  }
}

// Whether it would be a wall with an edge to `next`, but for the bend before that.
spec fn awaits(chain: [Point], side: Side, limit: [Point], next: Point) -> Bool {
  opaque
  last = chain.last() else return false
  is_curved(chain, side, limit)
    and chain[0].time < next.time
    and last.time <= next.time
    and every point in limit {
      point.time <= chain[0].time
        or clears(chain, side, point.time, point.bytes)
        or (last.time < next.time and passes(last, next, side, point.time, point.bytes))
    }
}

spec fn Wall.bounds(self, side: Side, apex: Point, limit: [Point]) -> Bool {
  @apex < @points.size and @points[@apex] == apex and is_wall(@chain(), side, limit)
}

spec fn Wall.is_at_rest(self, side: Side, pulled: Pulled) -> Bool {
  @built == 0
    and @bounds(side, pulled.apex, pulled.limits.on(side))
    and are_in_time(pulled.limits.on(side))
}

// Either the point at `start` hides all before it, or the wall is right as far as it's built.
spec fn Wall.can_build(
  self,
  side: Side,
  apex: Point,
  start: Int,
  earlier: [Point],
  added: [Point],
) -> Bool {
  @built <= added.size
    and start < added.size
    and are_in_time(earlier + added)
    and (every i in max(start, @built)..added.size { apex.time < added[i].time })
    and if start >= @built {
      is_clear(apex, added[start], side, earlier + added[..start])
    } else {
      @bounds(side, apex, earlier + added[..@built])
    }
}

// Whether the edge leads to the point that reaches furthest in, if any comes after the apex.
spec fn Edge.is_tip(self, apex: Point, side: Side, limit: [Point]) -> Bool {
  opaque
  (self == no_edge(side) and every point in limit { point.time <= apex.time })
    or any tip in limit { @leads_to(apex, tip) and is_clear(apex, tip, side, limit) }
}

spec fn Edge.leads_to(self, apex: Point, tip: Point) -> Bool {
  apex.time < tip.time and self == edge_between(apex, tip)
}

spec fn Caught.is_in_step(self) -> Bool {
  @apex == @pulled.apex and @pulled.is_taut() and @pulled.corners() == @before.corners() + @corners
}

spec fn Caught.is_sound(self, low: Front, high: Front) -> Bool { @is_sound_from(:floor, low, high) }

spec fn Caught.is_sound_from(self, side: Side, front: Front, other: Front) -> Bool {
  @is_in_step() and not front.edge.is_further_in(side, other.edge)
}

spec fn Caught.has_side(self, side: Side, wall: Wall, front: Front, added: [Point]) -> Bool {
  @pulled.limits.on(side) == @before.limits.on(side) + added
    and wall.can_build(side, @apex, front.start, @before.limits.on(side), added)
    and front.edge.is_tip(@apex, side, @pulled.limits.on(side))
}

spec fn Caught.is_catching(self, wall: Wall, side: Side, point: Point, earlier: Limits) -> Bool {
  @is_in_step()
    and @pulled.limits == with_point(earlier, side, point)
    and @pulled.is_before(point.time)
    and wall.bounds(opposite(side), @apex, earlier.on(opposite(side)))
    and is_clear(@apex, point, side, earlier.on(side))
}

// Whether the wall's first edge could be the next stretch.
spec fn Pulled.can_follow(self, chain: [Point], side: Side, earlier: Limits) -> Bool {
  chain.size < 2
    or (is_clear(@apex, chain[1], side, earlier.on(side))
      and @limits.turn_toward(@corners(), chain[1]))
}

// Seen from one place, what's no further in than something that's no further in than `c` isn't
// further in than `c`.
proof fn slopes_chain(from: Point, side: Side, a: Point, b: Point, c: Point) {
  require from.time < a.time, from.time < b.time, from.time < c.time
  require beyond(from, b, side, a) <= 0, beyond(from, c, side, b) <= 0
  claim beyond(from, c, side, a) <= 0

  prove beyond(from, c, side, a) * (b.time - from.time)
    == beyond(from, b, side, a) * (c.time - from.time)
      + beyond(from, c, side, b) * (a.time - from.time)
}

// Past the end of a stretch, a point on the near side of its line is further out than one beyond
// it.
proof fn line_parts_points(from: Point, to: Point, side: Side, near: Point, far: Point) {
  require from.time < to.time, to.time < near.time, to.time < far.time
  require beyond(from, to, side, near) <= 0 < beyond(from, to, side, far)
  claim beyond(to, far, side, near) < 0 < beyond(to, near, side, far)

  prove beyond(to, far, side, near) * (to.time - from.time)
    == beyond(from, to, side, near) * (far.time - to.time)
      - beyond(from, to, side, far) * (near.time - to.time)
}

proof fn further_in_is_clear(from: Point, tip: Point, to: Point, side: Side, limit: [Point]) {
  require from.time < tip.time,
    from.time < to.time,
    is_clear(from, tip, side, limit),
    beyond(from, to, side, tip) <= 0
  claim is_clear(from, to, side, limit)

  prove every point in limit {
    if from.time < point.time { beyond(from, to, side, point) <= 0 }
  } by {
    slopes_chain(from, side, point, tip, to)
  }
}

proof fn stays_clear_past_corner(
  from: Point,
  corner: Point,
  to: Point,
  side: Side,
  limit: [Point],
) {
  require from.time < corner.time < to.time,
    is_clear(from, corner, side, limit),
    beyond(from, corner, side, to) > 0
  claim is_clear(corner, to, side, limit)

  prove every point in limit {
    if corner.time < point.time { beyond(corner, to, side, point) <= 0 }
  } by {
    line_parts_points(from, corner, side, point, to)
  }
}

proof fn curve_leaves_first_edge(chain: [Point], side: Side, limit: [Point], k: Int) {
  require is_curved(chain, side, limit), 1 <= k < chain.size
  claim beyond(chain[0], chain[1], side, chain[k])
    <= beyond(chain[0], chain[1], side, chain[k - 1])
    <= 0
  decreases k

  if k > 1 {
    curve_leaves_first_edge(chain, side, limit, k - 1)
    limits.keeps_turning_away(chain[0], chain[1], side, chain[k - 2], chain[k - 1], chain[k])
  }
}

proof fn wall_starts_with_its_limit(chain: [Point], side: Side, limit: [Point]) {
  require is_wall(chain, side, limit), chain.size > 1
  claim chain[0].time < chain[1].time
    and limit.has(chain[1])
    and is_clear(chain[0], chain[1], side, limit)
  claim chain.size == 2
    or (chain[1].time < chain[2].time and bends(side, chain[0], chain[1], chain[2]))

  prove every point in limit {
    if chain[0].time < point.time { beyond(chain[0], chain[1], side, point) <= 0 }
  } by {
    spec k = limits.stretch_that_clears(chain, side, point.time, point.bytes)
    curve_leaves_first_edge(chain, side, limit, k)
    limits.line_clears_passed(
      chain[0],
      chain[1],
      side,
      chain[k - 1],
      chain[k],
      point.time,
      point.bytes,
    )
  }
}

proof fn first_edge_is_tip(chain: [Point], side: Side, limit: [Point]) {
  require chain.size > 0, is_wall(chain, side, limit)

  spec edge = if chain.size > 1 { edge_between(chain[0], chain[1]) } else { no_edge(side) }
  claim edge.is_tip(chain[0], side, limit)

  if chain.size > 1 { wall_starts_with_its_limit(chain, side, limit) }
}

proof fn one_edge_is_wall(apex: Point, side: Side, limit: [Point], point: Point) {
  require apex.time < point.time,
    is_clear(apex, point, side, limit),
    every other in limit { other.time <= point.time }
  claim is_wall([apex, point], side, limit + [point])
}

proof fn hidden_end_goes(chain: [Point], side: Side, limit: [Point], next: Point) {
  require awaits(chain, side, limit, next), chain.size > 1

  spec (before, last, rest) =
    (chain[chain.size - 2], chain[chain.size - 1], chain[..chain.size - 1])

  require beyond(before, next, side, last) <= 0

  claim awaits(rest, side, limit, next)

  prove every point in limit {
    if chain[0].time < point.time {
      clears(rest, side, point.time, point.bytes)
        or passes(before, next, side, point.time, point.bytes)
    }
  } by {
    if clears(chain, side, point.time, point.bytes) {
      spec k = limits.stretch_that_clears(chain, side, point.time, point.bytes)
      if k < rest.size {} else {
        limits.line_clears_passed(before, next, side, before, last, point.time, point.bytes)
      }
    } else {
      limits.line_clears_passed(before, next, side, last, next, point.time, point.bytes)
    }
  }
}

proof fn point_ends_wall(chain: [Point], side: Side, limit: [Point], next: Point) {
  require awaits(chain, side, limit, next), chain.size > 0

  spec last = chain[chain.size - 1]

  require chain.size == 1 or bends(side, chain[chain.size - 2], last, next)

  claim if last.time < next.time {
    is_wall(chain + [next], side, limit + [next])
  } else {
    is_wall(chain, side, limit + [next])
  }
}

proof fn point_is_tip(apex: Point, side: Side, limit: [Point], point: Point) {
  require apex.time < point.time, is_clear(apex, point, side, limit)
  claim edge_between(apex, point).is_tip(apex, side, limit + [point])
}

proof fn point_meets_edge(edge: Edge, apex: Point, side: Side, limit: [Point], point: Point) {
  require edge.is_tip(apex, side, limit), apex.time < point.time

  spec next = edge_between(apex, point)
  claim if edge.is_further_in(side, next) {
    edge.is_tip(apex, side, limit + [point])
  } else {
    is_clear(apex, point, side, limit) and next.is_tip(apex, side, limit + [point])
  }

  if limit.first_where(tip => edge.leads_to(apex, tip)) is some(tip) {
    if edge.is_further_in(side, next) { return }

    further_in_is_clear(apex, tip, point, side, limit)
  }
}

proof fn wall_can_wait(
  wall: Wall,
  side: Side,
  apex: Point,
  start: Int,
  earlier: [Point],
  added: [Point],
  point: Point,
) {
  require apex.time < point.time, wall.built <= added.size, are_in_time(earlier + added)
  require every other in earlier + added { other.time <= point.time }

  spec more = added + [point]
  claim if wall.can_build(side, apex, start, earlier, added) {
    wall.can_build(side, apex, start, earlier, more)
  }

  claim if is_clear(apex, point, side, earlier + added) {
    wall.can_build(side, apex, added.size, earlier, more)
  }

  claim earlier + more == earlier + added + [point]
}

proof fn edges_keep_it_open(pulled: Pulled, side: Side, edge: Edge, other: Edge) {
  spec (apex, lower, upper) = (pulled.apex, pulled.limits.lower, pulled.limits.upper)
  spec low = if side == :floor { edge } else { other }
  spec high = if side == :floor { other } else { edge }

  require low.is_tip(apex, :floor, lower),
    high.is_tip(apex, :ceiling, upper),
    not low.is_steeper(high)

  claim pulled.is_open()

  if lower.first_where(tip => low.leads_to(apex, tip)) is some(highest)
      and upper.first_where(tip => high.leads_to(apex, tip)) is some(lowest) {
    further_in_is_clear(apex, highest, lowest, :floor, lower)
    prove every top in upper {
      if apex.time < top.time { is_clear(apex, top, :floor, lower) }
    } by {
      further_in_is_clear(apex, lowest, top, :floor, lower)
    }
  }
}

proof fn point_keeps_it_taut(pulled: Pulled, side: Side, point: Point) {
  require pulled.is_taut(), pulled.apex.time < point.time

  spec more = Pulled { ..pulled, limits: with_point(pulled.limits, side, point) }
  claim more.is_taut()

  spec (lower, upper) =
    (with_point(Limits {}, side, point).lower, with_point(Limits {}, side, point).upper)
  taut.string_ignores_later_points(pulled.limits, pulled.corners(), lower, upper)
}

// The line to a point of one limit is clear of the other.
proof fn open_side_is_clear(pulled: Pulled, side: Side, point: Point) {
  require pulled.is_open(),
    pulled.limits.on(opposite(side)).has(point),
    pulled.apex.time < point.time
  claim is_clear(pulled.apex, point, side, pulled.limits.on(side))
}

proof fn wall_is_in_view(pulled: Pulled, chain: [Point], side: Side, point: Point) {
  require pulled.is_taut(), pulled.is_open(), chain.first() == pulled.apex
  require is_wall(chain, opposite(side), pulled.limits.on(opposite(side)))
  claim Pulled { ..pulled, limits: with_point(pulled.limits, side, point) }.can_follow(
    chain, side, pulled.limits,
  )

  if chain.size > 1 {
    wall_starts_with_its_limit(chain, opposite(side), pulled.limits.on(opposite(side)))
    open_side_is_clear(pulled, side, chain[1])
  }
}

proof fn apex_moves_on(pulled: Pulled, chain: [Point], side: Side, point: Point, earlier: Limits) {
  spec (all, apex, other) = (pulled.limits, pulled.apex, opposite(side))

  require pulled.is_taut(),
    all == with_point(earlier, side, point),
    chain.size > 1,
    chain[0] == apex
  require is_wall(chain, other, earlier.on(other)), pulled.can_follow(chain, side, earlier)
  require chain[1].time < point.time, beyond(apex, chain[1], side, point) > 0

  spec (corner, moved) = (chain[1], pulled.moved_to(chain[1]))
  claim moved.is_taut() and moved.can_follow(chain[1..], side, earlier)
  claim is_wall(chain[1..], other, earlier.on(other))
    and is_clear(corner, point, side, earlier.on(side))

  wall_starts_with_its_limit(chain, other, earlier.on(other))
  if chain.size > 2 {
    stays_clear_past_corner(apex, corner, chain[2], side, earlier.on(side))
  }

  corner_is_held(pulled, corner, side, point)
}

// Any way on from the new corner has to clear the point that caught the string there.
proof fn corner_is_held(pulled: Pulled, corner: Point, side: Side, point: Point) {
  spec (all, apex, moved) = (pulled.limits, pulled.apex, pulled.moved_to(corner))

  require pulled.is_taut(), all.allow(apex, corner), all.turn_toward(pulled.corners(), corner)
  require all.on(opposite(side)).has(corner), all.on(side).has(point)
  require apex.time < corner.time < point.time, beyond(apex, corner, side, point) > 0

  claim moved.is_taut()

  prove every next: Point {
    if moved.sees(next) { all.hold(apex, corner, next) }
  } by {
    if beyond(apex, corner, side, next) <= 0 { line_parts_points(apex, corner, side, next, point) }
  }
}

pub proof fn string_is_taut(pulling: Funnel) {
  require pulling.is_valid()

  spec (all, pulled) = (pulling.pulled.limits, pulling.pulled)
  claim all.have_string(pulled.corners()) and are_in_time(all.lower) and are_in_time(all.upper)
  claim pulled.settled.is_empty()
    or any point in all.lower + all.upper { pulled.apex.time < point.time }
}

// Where the limits meet, both walls run straight to that point.
pub proof fn string_reaches_end(pulling: Funnel, end: Point) {
  spec (all, pulled) = (pulling.pulled.limits, pulling.pulled)

  require pulling.is_valid(), all.lower.has(end), all.upper.has(end), pulled.apex.time < end.time

  claim all.have_string(pulled.corners() + [end])

  open_side_is_clear(pulled, :ceiling, end)
}
