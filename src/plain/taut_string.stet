// Pulls a line taut through a corridor, by the funnel algorithm.
//
// The string is settled as far as its last corner, the apex. From there, the shortest paths to the
// top and the bottom of the latest gate form a funnel: a ceiling that only bends up, and a floor
// that only bends down. When a new gate drags one wall across the other, the string is caught on
// the other wall's nearest points, and they become corners.
//
// Each point joins a wall once and leaves it at most once, so the time is linear for any input.
import ./corridor { Corridor }
import ../geometry { Point }

type Side = floor | ceiling

// Returns the string's corners, from the corridor's start to its end. No three are in a line.
pub fn pull(corridor: Corridor) -> List<Point> {
  var corners: List<Point> = [corridor.start]
  var floor = Deque<Point>(), ceiling = Deque<Point>()
  for gate in 0..corridor.deadlines.size {
    extend_wall(:floor, corridor.lower(gate), edit floor, edit ceiling, edit corners)
    extend_wall(:ceiling, corridor.upper(gate), edit ceiling, edit floor, edit corners)
  }

  // The last gate is a single point, so both walls now run straight to it.
  if not corridor.deadlines.is_empty() { corners.push(corridor.end()) }
  corners
}

inline fn extend_wall(
  side: Side,
  point: Point,
  edit wall: Deque<Point>,
  edit opposite: Deque<Point>,
  edit corners: List<Point>,
) {
  var apex = corners[corners.size - 1]
  while wall.last() is some(last) {
    before = if wall.size > 1 { wall[wall.size - 2] } else { apex }
    if side.is_further_in(before, last, point) { break }
    wall.pop_back()
  }

  if wall.is_empty() {
    while opposite.first() is some(nearest) and side.is_further_in(apex, point, nearest) {
      apex = nearest
      corners.push(apex)
      opposite.pop_front()
    }
  }

  wall.push_back(point)
}

// Whether, seen from `origin`, `first` reaches further into the funnel from this side than
// `second`.
inline fn Side.is_further_in(self, origin: Point, first: Point, second: Point) -> Bool {
  match self {
    :floor => origin.is_steeper_to(first, second)
    :ceiling => origin.is_steeper_to(second, first)
  }
}
