// Pulls a line taut between the limits, a point at a time, by the funnel algorithm.
//
// The string is settled as far as its last corner, the apex. From there, the shortest paths to the
// latest point of each limit form a funnel: a ceiling that only bends up, and a floor that only
// bends down. When a new point drags one wall across the other, the string is caught on the other
// wall's nearest points, and they become corners.
//
// Each point joins a wall once and leaves it at most once, so the time is linear for any input.
//
// Only a wall's first edge is needed to notice a crossing, and a point that reaches past that edge
// replaces the whole wall. So the rest of a wall is only built when the string is caught on it.
import ./geometry { Point, Side }
import ./outline

pub type Funnel { floor: Wall, ceiling: Wall }

// At some deadline, the floor is above the ceiling.
pub type LimitsCross {}

// The wall is `points[apex..]`. It has taken in the first `built` of the points being added.
type Wall { points: List<Point>, apex: Size = 0, built: Size = 0 }

// A step from the apex.
type Edge { micros: Int, bytes: Int }

pub fn Funnel.new(start: Point) -> Funnel {
  Funnel { floor: Wall { points: [start] }, ceiling: Wall { points: [start] } }
}

// Adds the next points of the lower and the upper limit, and returns the corners that they settle.
pub fn Funnel.add(edit self, lower: [Point], upper: [Point]) -> List<Point> fails LimitsCross {
  var corners = List<Point>(), apex = @floor.points[@floor.apex]
  var low = @floor.first_edge(:floor), high = @ceiling.first_edge(:ceiling)

  // Where each wall was last replaced, among the points being added.
  var floor_start = -1, ceiling_start = -1
  outline.walk(lower, upper, (side, at, point) => {
    edge = edge_between(apex, point)
    match side {
      :floor => if not low.is_steeper(edge) {
        (low, floor_start) = (edge, at)
        if low.is_steeper(high) {
          @ceiling.build(:ceiling, upper, ceiling_start, point.time + 1, apex)
          apex = @ceiling.catch_string(:floor, point, edit corners)
          (low, high) = (edge_between(apex, point), @ceiling.first_edge(:ceiling))
        }
      }
      :ceiling => if not edge.is_steeper(high) {
        (high, ceiling_start) = (edge, at)
        if low.is_steeper(high) {
          @floor.build(:floor, lower, floor_start, point.time, apex)
          apex = @floor.catch_string(:ceiling, point, edit corners)
          (low, high) = (@floor.first_edge(:floor), edge_between(apex, point))
        }
      }
    }
  })

  @floor.build(:floor, lower, floor_start, Int.max_value(), apex)
  @ceiling.build(:ceiling, upper, ceiling_start, Int.max_value(), apex)
  @floor.end_part()
  @ceiling.end_part()
  corners
}

// Takes in the added points that come before the time `end`.
inline fn Wall.build(edit self, side: Side, added: [Point], start: Int, end: Int, apex: Point) {
  var at = @built
  if start >= at {
    @points.clear()
    @points.push(apex)
    (@apex, at) = (0, start)
  }

  while at < added.size and added[at].time < end {
    var last = @points.size - 1
    while last > @apex and not side.is_further_in(@points[last - 1], @points[last], added[at]) {
      last -= 1
    }

    @points.truncate(last + 1)
    @points.push(added[at])
    at += 1
  }

  @built = at
}

// Moves the apex along this wall until `point`, on the other side, is in view. Returns the new
// apex.
inline fn Wall.catch_string(
  edit self,
  other: Side,
  point: Point,
  edit corners: List<Point>,
) -> Point fails LimitsCross {
  while @points.get(@apex + 1) is some(nearest)
      and other.is_further_in(@points[@apex], point, nearest) {
    if nearest.time == point.time { fail LimitsCross {} }
    corners.push(nearest)
    @apex += 1
  }

  @points[@apex]
}

// A wall with no edge blocks nothing, as if it went straight down or up.
inline fn Wall.first_edge(self, side: Side) -> Edge {
  if @points.get(@apex + 1) is some(next) { return edge_between(@points[@apex], next) }
  Edge { micros: 0, bytes: if side == :floor { -1 } else { 1 } }
}

// Waiting until half of the points can go keeps the cost of moving the rest linear.
fn Wall.end_part(edit self) {
  @built = 0
  if @apex < @points.size / 2 { return }
  @points.remove_range(0, @apex)
  @apex = 0
}

fn edge_between(from: Point, to: Point) -> Edge {
  Edge { micros: to.time - from.time, bytes: to.bytes - from.bytes }
}

fn Edge.is_steeper(self, other: Edge) -> Bool {
  i128(other.bytes) * @micros - i128(@bytes) * other.micros < 0
}
