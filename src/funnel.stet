// Pulls a line taut between the limits, a point at a time, by the funnel algorithm.
//
// The string is settled as far as its last corner, the apex. From there, the shortest paths to the
// latest point of each limit form a funnel: a ceiling that only bends up, and a floor that only
// bends down. When a new point drags one wall across the other, the string is caught on the other
// wall's nearest points, and they become corners.
//
// Each point joins a wall once and leaves it at most once, so the time is linear for any input.
//
// Only a wall's first edge is needed to notice a crossing, and a point that reaches past that edge
// replaces the whole wall. So the rest of a wall is only built when the string is caught on it.
part proofs/funnel

import ./geometry { Point, Side }
import ./spec/limits { bends, beyond, clears, opposite, passes }
import ./spec/taut { Limits, are_in_time }

pub type Funnel { floor: Wall, ceiling: Wall, pub readonly pulled: ProofOnly<Pulled> }

// This holds until the limits cross, which leaves the walls half built.
pub spec fn Funnel.is_valid(self) -> Bool {
  @pulled.is_taut()
    and @pulled.is_open()
    and @floor.is_at_rest(:floor, @pulled)
    and @ceiling.is_at_rest(:ceiling, @pulled)
}

// Every point that has been added, and the string as far as the apex.
pub spec data Pulled { limits: Limits = Limits {}, settled: List<Point> = [], apex: Point }

pub spec fn Pulled.corners(self) -> [Point] { @settled + [@apex] }

// Whether a point at this time may come next.
pub spec fn Pulled.is_before(self, time: Int) -> Bool {
  @apex.time < time
    and (every low in @limits.lower { low.time <= time })
    and every top in @limits.upper { top.time <= time }
}

// At this deadline, the floor is above the ceiling.
pub data LimitsCross { low: Point, top: Point }

pub spec fn LimitsCross.is_in(self, all: Limits) -> Bool {
  all.lower.has(@low) and all.upper.has(@top) and @low.time == @top.time and @low.bytes > @top.bytes
}

// The wall is `points[apex..]`. It has taken in the first `built` of the points being added.
type Wall { points: List<Point>, apex: Size = 0, built: Size = 0 }

// A wall's first edge, and where the wall was last replaced, among the points being added.
type Front { edge: Edge, start: Int = -1 }

// A step from the apex.
type Edge { micros: Int, bytes: Int }

// What a part has settled so far.
type Caught {
  apex: Point,
  corners: List<Point> = [],
  pulled: ProofOnly<Pulled>,
  before: ProofOnly<Pulled>,
}

pub fn Funnel.new(start: Point) -> Funnel {
  claim result.is_valid() and result.pulled == Pulled { apex: start }

  Funnel {
    floor: Wall { points: [start] },
    ceiling: Wall { points: [start] },
    pulled: proof_only(Pulled { apex: start }),
  }
}

// Adds the next points of the lower and the upper limit, and returns the corners that they settle.
pub fn Funnel.add(edit self, lower: [Point], upper: [Point]) -> List<Point> fails LimitsCross {
  spec all = (old @pulled).limits.with_more(lower, upper)
  proved require @is_valid(), are_in_time(lower), are_in_time(upper)
  proved require every low in lower { @pulled.is_before(low.time) }
  proved require every top in upper { @pulled.is_before(top.time) }
  claim if succeeds {
    @is_valid() and @pulled.limits == all and @pulled.corners() == (old @pulled).corners() + result
  }

  claim if fails crossing {
    crossing.is_in(all) and (lower.has(crossing.low) or upper.has(crossing.top))
  }

  pulled = @pulled
  var caught = Caught { apex: @floor.points[@floor.apex], pulled, before: pulled }
  var low = Front { edge: @floor.first_edge(:floor, pulled) }
  var high = Front { edge: @ceiling.first_edge(:ceiling, pulled) }

  // At a tie, the ceiling's point comes first.
  var lows: Size = 0, tops: Size = 0
  while lows < lower.size or tops < upper.size {
    invariant lows <= lower.size
      and tops <= upper.size
      and caught.before == pulled
      and caught.is_sound(low, high)
    invariant caught.has_side(:floor, @floor, low, lower[..lows])
      and caught.has_side(:ceiling, @ceiling, high, upper[..tops])
    invariant lows == lower.size or caught.pulled.is_before(lower[lows].time)
    invariant tops == upper.size or caught.pulled.is_before(upper[tops].time)

    if tops < upper.size and (lows == lower.size or upper[tops].time <= lower[lows].time) {
      prove upper[..tops + 1] == upper[..tops] + [upper[tops]]
      caught.add(
        :ceiling,
        upper[tops],
        @ceiling,
        edit high,
        upper[..tops],
        edit @floor,
        edit low,
        lower[..lows],
      )
      tops += 1
    } else {
      prove lower[..lows + 1] == lower[..lows] + [lower[lows]]
      caught.add(
        :floor,
        lower[lows],
        @floor,
        edit low,
        lower[..lows],
        edit @ceiling,
        edit high,
        upper[..tops],
      )
      lows += 1
    }
  }

  prove lower[..lows] == lower and upper[..tops] == upper
  proof edges_keep_it_open(caught.pulled, :floor, low.edge, high.edge)
  @floor.build(:floor, lower, low.start, caught.apex, proof_only(pulled.limits.lower))
  @ceiling.build(:ceiling, upper, high.start, caught.apex, proof_only(pulled.limits.upper))
  @floor.end_part()
  @ceiling.end_part()
  @pulled = caught.pulled
  take caught.corners
}

// Adds a point to one side. `added` and `other_added` are each side's points before it in the part.
inline fn Caught.add(
  edit self,
  side: Side,
  point: Point,
  wall: Wall,
  edit front: Front,
  added: [Point],
  edit other_wall: Wall,
  edit other_front: Front,
  other_added: [Point],
) fails LimitsCross {
  spec all = with_point((old @pulled).limits, side, point)
  proved require @has_side(side, wall, front, added),
    @has_side(opposite(side), other_wall, other_front, other_added)
  proved require @is_sound_from(side, front, other_front), @pulled.is_before(point.time)
  claim if succeeds {
    @has_side(side, wall, front, added + [point])
      and @has_side(opposite(side), other_wall, other_front, other_added)
  }

  claim if succeeds {
    @is_sound_from(side, front, other_front)
      and @pulled.is_before(point.time)
      and @before == old @before
  }

  claim if fails crossing { crossing.is_in(all) and crossing.on(side) == point }

  spec earlier = @pulled
  edge = edge_between(@apex, point)
  proof point_keeps_it_taut(earlier, side, point)
  proof point_meets_edge(front.edge, @apex, side, earlier.limits.on(side), point)
  proof edges_keep_it_open(earlier, side, front.edge, other_front.edge)
  @pulled = proof_only(Pulled { ..earlier, limits: all })
  if front.edge.is_further_in(side, edge) { return }

  front = Front { edge, start: added.size }
  if not edge.is_further_in(side, other_front.edge) { return }

  other = if side == :floor { Side.ceiling } else { Side.floor }
  other_wall.build(
    other,
    other_added,
    other_front.start,
    @apex,
    proof_only(@before.limits.on(other)),
  )
  @catch_on(edit other_wall, side, point, proof_only(earlier.limits))
  front.edge = edge_between(@apex, point)
  other_front.edge = other_wall.first_edge(other, @pulled)
  proof point_is_tip(@apex, side, earlier.limits.on(side), point)
  proof wall_can_wait(wall, side, @apex, front.start, @before.limits.on(side), added, point)
}

// Moves the apex along a wall until `point`, which is on `side` and faces that wall, is in view.
inline fn Caught.catch_on(
  edit self,
  edit wall: Wall,
  side: Side,
  point: Point,
  earlier: ProofOnly<Limits>,
) fails LimitsCross {
  spec all = with_point(earlier, side, point)
  proved require @is_catching(wall, side, point, earlier)
  proved require Pulled { ..@pulled, limits: earlier }.is_taut(),
    Pulled { ..@pulled, limits: earlier }.is_open()
  claim if succeeds {
    @is_catching(wall, side, point, earlier)
      and wall.built == old wall.built
      and @before == old @before
  }

  claim if succeeds and wall.chain().size > 1 { beyond(@apex, wall.chain()[1], side, point) <= 0 }
  claim if fails crossing { crossing.is_in(all) and crossing.on(side) == point }

  proof wall_is_in_view(Pulled { ..@pulled, limits: earlier }, wall.chain(), side, point)
  while wall.points.get(wall.apex + 1) is some(nearest)
      and side.is_further_in(@apex, point, nearest) {
    invariant @is_catching(wall, side, point, earlier)
      and @pulled.can_follow(wall.chain(), side, earlier)

    spec chain = wall.chain()
    prove nearest == chain[1] and beyond(@apex, nearest, side, point) > 0
    proof wall_starts_with_its_limit(chain, opposite(side), all.on(opposite(side)))
    if nearest.time == point.time {
      fail if side == :floor {
        LimitsCross { low: point, top: nearest }
      } else {
        LimitsCross { low: nearest, top: point }
      }
    }

    proof apex_moves_on(@pulled, chain, side, point, earlier)
    @pulled = proof_only(@pulled.moved_to(nearest))
    @corners.push(nearest)
    @apex = nearest
    wall.apex += 1
    prove wall.chain() == chain[1..]
  }
}

// Takes in the added points. `earlier` has those of earlier parts.
inline fn Wall.build(
  edit self,
  side: Side,
  added: [Point],
  start: Int,
  apex: Point,
  earlier: ProofOnly<List<Point>>,
) {
  proved require @can_build(side, apex, start, earlier, added)
  claim @built == added.size and @bounds(side, apex, earlier + added)

  var at = @built
  if start >= at {
    @points.clear()
    @points.push(apex)
    @points.push(added[start])
    (@apex, at) = (0, start + 1)
    proof one_edge_is_wall(apex, side, earlier + added[..start], added[start])
    prove @chain() == [apex, added[start]]
      and earlier + added[..at] == earlier + added[..start] + [added[start]]
  }

  for i in at..added.size {
    invariant @bounds(side, apex, earlier + added[..i])

    prove earlier + added[..i + 1] == earlier + added[..i] + [added[i]]
    @push(side, added[i], proof_only(apex), proof_only(earlier + added[..i]))
  }

  @built = added.size
}

// Adds a point, and drops those that it hides.
inline fn Wall.push(
  edit self,
  side: Side,
  point: Point,
  apex: ProofOnly<Point>,
  limit: ProofOnly<List<Point>>,
) {
  proved require @bounds(side, apex, limit),
    apex.time < point.time,
    every other in limit { other.time <= point.time }
  claim @bounds(side, apex, limit + [point])

  var last = @points.size - 1
  while last > @apex and not side.is_further_in(@points[last - 1], @points[last], point) {
    proof hidden_end_goes(@points[@apex..last + 1], side, limit, point)
    last -= 1
  }

  spec left = @points[@apex..last + 1]
  proof point_ends_wall(left, side, limit, point)
  @points.truncate(last + 1)

  // Otherwise the wall ends on a stricter point of the same deadline.
  if @points[last].time < point.time { @points.push(point) }
}

// A wall with no edge blocks nothing, as if it went straight down or up.
inline fn Wall.first_edge(self, side: Side, pulled: ProofOnly<Pulled>) -> Edge {
  proved require @bounds(side, pulled.apex, pulled.limits.on(side))
  claim result.is_tip(pulled.apex, side, pulled.limits.on(side))
  claim result
    == if @chain().size > 1 { edge_between(pulled.apex, @chain()[1]) } else { no_edge(side) }

  proof first_edge_is_tip(@chain(), side, pulled.limits.on(side))
  if @points.get(@apex + 1) is some(next) {
    edge_between(@points[@apex], next)
  } else {
    no_edge(side)
  }
}

// Waiting until half of the points can go keeps the cost of moving the rest linear.
fn Wall.end_part(edit self) {
  require @apex < @points.size
  claim @chain() == (old self).chain() and @built == 0

  @built = 0
  if @apex < @points.size / 2 { return }
  @points.remove_range(0, @apex)
  @apex = 0
}

fn no_edge(side: Side) -> Edge {
  Edge { micros: 0, bytes: if side == :floor { -1 } else { 1 } }
}

fn edge_between(from: Point, to: Point) -> Edge {
  Edge { micros: to.time - from.time, bytes: to.bytes - from.bytes }
}

inline fn Edge.is_further_in(self, side: Side, other: Edge) -> Bool {
  if side == :floor { @is_steeper(other) } else { other.is_steeper(self) }
}

fn Edge.is_steeper(self, other: Edge) -> Bool {
  i128(other.bytes) * @micros - i128(@bytes) * other.micros < 0
}
