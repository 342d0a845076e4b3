// Pulls a line taut between the limits, a point at a time, by the funnel algorithm.
//
// The string is settled as far as its last corner, the apex. From there, the shortest paths to the
// latest point of each limit form a funnel: a ceiling that only bends up, and a floor that only
// bends down. When a new point drags one wall across the other, the string is caught on the other
// wall's nearest points, and they become corners.
//
// Each point joins a wall once and leaves it at most once, so the time is linear for any input.
import ./geometry { Point, Side }

pub type Funnel { floor: Wall, ceiling: Wall }

// The wall is `points[apex..]`. What comes before has been settled.
type Wall { points: List<Point>, apex: Size = 0 }

pub fn Funnel.new(start: Point) -> Funnel {
  Funnel { floor: Wall { points: [start] }, ceiling: Wall { points: [start] } }
}

// Adds any corners that this point settles. Points have to come in order of time.
pub inline fn Funnel.add(edit self, side: Side, point: Point, edit corners: List<Point>) {
  match side {
    :floor => @floor.extend(:floor, point, edit @ceiling, edit corners)
    :ceiling => @ceiling.extend(:ceiling, point, edit @floor, edit corners)
  }
}

pub fn Funnel.forget_settled(edit self) {
  @floor.forget_settled()
  @ceiling.forget_settled()
}

inline fn Wall.extend(
  edit self,
  side: Side,
  point: Point,
  edit opposite: Wall,
  edit corners: List<Point>,
) {
  var last = @points.size - 1
  while last > @apex and not side.is_further_in(@points[last - 1], @points[last], point) {
    last -= 1
  }

  if last == @apex {
    while opposite.points.get(opposite.apex + 1) is some(nearest)
        and side.is_further_in(@points[last], point, nearest) {
      corners.push(nearest)
      @points[last] = nearest
      opposite.apex += 1
    }
  }

  @points.truncate(last + 1)
  @points.push(point)
}

// Waiting until half of the points can go keeps the cost of moving the rest linear.
fn Wall.forget_settled(edit self) {
  if @apex < @points.size / 2 { return }
  @points.remove_range(0, @apex)
  @apex = 0
}
