// Cuts long stretches into pieces. One stretch may have 10^12 of them, so they're never held.
import ./geometry { Point, micros_per_second }
import ./stretches { Stretches }

// In whole seconds, a link carries whole bytes. So a piece has room for its odd byte.
pub type Longest = Int where 0 < it <= geometry.max_micros and it % micros_per_second == 0

// It takes a step for each stretch, however many pieces there are.
pub fn count_pieces(all: Stretches, longest: Longest) -> Int {
  var count = 0
  for page in all.pages {
    page.each_stretch((from, to) => { count += (to.time - from.time).ceil_div(longest) })
  }

  count
}

// Visits the two ends of each piece. A stretch that's short enough is one piece.
pub inline fn each_piece<E>(all: Stretches, longest: Longest, visit: fn(Point, Point) fails E)
    fails E {
  for page in all.pages {
    page.each_stretch((from, to) => cut_stretch(from, to, longest, visit))
  }
}

inline fn cut_stretch<E>(from: Point, to: Point, longest: Longest, visit: fn(Point, Point) fails E)
    fails E {
  var start = from
  while start.time < to.time {
    end = if to.time - start.time > longest { cut_at(from, to, start.time + longest) } else { to }
    visit(start, end)
    start = end
  }
}

// It has to round up. A sender rounds down within each piece, which takes back what this could
// add to a full buffer. But nothing would make up for a cut below the line, and a frame could be
// late.
fn cut_at(from: Point, to: Point, time: Int) -> Point {
  require from.time < time < to.time, from.bytes <= to.bytes

  share = (to.bytes - from.bytes).mul_div(time - from.time, to.time - from.time, :up) else never
  Point { time, bytes: from.bytes + share }
}
