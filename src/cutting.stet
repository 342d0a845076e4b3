// Cuts long stretches into pieces. One stretch may have 10^12 of them, so they're never held.
part cutting_guarantees, proofs/cutting

import ./geometry { Point, Rate, Side, micros_per_second }
import ./progress { Answer }
import ./spec/cuts { cut_up, piece_corner, piece_count }
import ./spec/limits { passes }
import ./spec/replay { can_reach, moves_forward, sent_by, stays_under }
import ./spec/rules
import ./stretches { Stretches }
import ./survey { LinkAnswer }

// In whole seconds, a link carries whole bytes. So a piece has room for its odd byte.
pub type Longest = Int where 0 < it <= geometry.max_micros and it % micros_per_second == 0

// It takes a step for each stretch, however many pieces there are.
pub fn count_pieces(all: Stretches, longest: Longest) -> Int {
  claim result == cut_up(all.corners, longest).size - 1

  var count = 0
  for done, page in all.pages {
    spec earlier = [all.start] + all.pages[..done].flat_map(each => each.ends)

    invariant count == cut_up(earlier, longest).size - 1

    prove earlier[earlier.size - 1] == page.start
    spec var seen = 0
    page.each_stretch((from, to) => {
      invariant count == cut_up(earlier + page.ends[..seen], longest).size - 1

      count += (to.time - from.time).ceil_div(longest)
      spec seen += 1
    })
  }

  count
}

// Visits the two ends of each piece. A stretch that's short enough is one piece.
pub inline fn each_piece<E>(all: Stretches, longest: Longest, visit: fn(Point, Point) fails E)
    fails E {
  for page in all.pages {
    page.each_stretch((from, to) => cut_stretch(from, to, longest, visit))
  }
}

inline fn cut_stretch<E>(from: Point, to: Point, longest: Longest, visit: fn(Point, Point) fails E)
    fails E {
  require from.time < to.time, from.bytes <= to.bytes

  var start = from
  for k in 0..(to.time - from.time).ceil_div(longest) {
    end = piece_end(from, to, longest, k)
    visit(start, end)
    start = end
  }
}

// Cuts a stretch just as printing does.
pub fn list_pieces(from: Point, to: Point, longest: Longest) -> List<(Point, Point)> {
  require from.time < to.time, from.bytes <= to.bytes
  claim result.size == piece_count(from, to, longest)
  claim every k, piece in result {
    piece == (piece_corner(from, to, longest, k), piece_corner(from, to, longest, k + 1))
  }

  var all = List<(Point, Point)>()
  cut_stretch(from, to, longest, (start, end) => all.push((start, end)))
  all
}

// It has to round up. A sender rounds down within each piece, which takes back what this could
// add to a full buffer. But nothing would make up for a cut below the line, and a frame could be
// late.
fn piece_end(from: Point, to: Point, longest: Longest, k: Int) -> Point {
  require from.bytes <= to.bytes, 0 <= k * longest < to.time - from.time
  claim result == piece_corner(from, to, longest, k + 1)

  (elapsed, length) = ((k + 1) * longest, to.time - from.time)
  if elapsed >= length { return to }
  share = (to.bytes - from.bytes).mul_div(elapsed, length, :up) else never
  Point { time: from.time + elapsed, bytes: from.bytes + share }
}
