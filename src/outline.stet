// The points of the two limits that can shape a plan. On real recordings that's a few in a
// hundred, so the rest are dropped as they're read, and a recording is never held whole.
//
// The string can only bend on a point that juts out past the line between any two others around it,
// unless it also touches the opposite limit between those two. It can't, if both are less than a
// buffer's worth of bytes from the point. Dropping points that it doesn't bend on leaves it as it
// was. The same goes for the two ends of a run of frames that needs at least that large a buffer.
// spec/thinning.stet states that rule exactly, and spec/dropping.stet proves it.
import ./geometry { ByteCount, Point, Side, Time }
import ./spec/thinning { Excerpt, is_hidden_in, is_rising, thins }

// At a deadline, the floor has the bytes that are due by then, and the ceiling has those that were
// due before. The upper limit is a buffer's size above that. Both are in order of time. A deadline
// has several points if its frames were added in parts.
pub data Outline { floor: List<Point> = [], ceiling: List<Point> = [] }

pub spec fn Outline.is_of(self, excerpt: Excerpt, reach: Int) -> Bool {
  excerpt.is_outlined_by(@floor, :floor, reach)
    and excerpt.is_outlined_by(@ceiling, :ceiling, reach)
}

pub fn Outline.add_deadline(edit self, time: Time, before: ByteCount, after: ByteCount) {
  @ceiling.push(Point { time, bytes: before })
  @floor.push(Point { time, bytes: after })
}

// Counts the bytes of what comes before this part of the recording.
pub fn Outline.raise(edit self, bytes: ByteCount) {
  proved require can_raise(@floor, bytes), can_raise(@ceiling, bytes)
  claim thinning.are_raised(@floor, old @floor, bytes)
    and thinning.are_raised(@ceiling, old @ceiling, bytes)

  raise_side(edit @floor, bytes)
  raise_side(edit @ceiling, bytes)
}

pub spec fn can_raise(points: [Point], bytes: Int) -> Bool {
  every point in points { point.bytes + bytes <= geometry.max_bytes }
}

fn raise_side(edit points: [Point], bytes: ByteCount) {
  proved require can_raise(points, bytes)
  claim thinning.are_raised(points, old points, bytes)

  for i in 0..points.size { points[i].bytes += bytes }
}

// Visits each point in order of time. At a tie, the ceiling's come first.
pub inline fn walk<E>(floor: [Point], ceiling: [Point], visit: fn(Side, Point) fails E) fails E {
  var next: Size = 0
  for point in floor {
    while next < ceiling.size and ceiling[next].time <= point.time {
      visit(:ceiling, ceiling[next])
      next += 1
    }

    visit(:floor, point)
  }

  for at in next..ceiling.size { visit(:ceiling, ceiling[at]) }
}

// Drops points that don't matter to any buffer of at least `reach` bytes. The ends always stay, and
// so does a deadline at which `reach` bytes or more are due.
pub fn Outline.thin(edit self, reach: ByteCount, excerpt: ProofOnly<Excerpt>) {
  proved require @is_of(excerpt, reach)
  claim @is_of(excerpt, reach)

  thin_side(:floor, edit @floor, reach, excerpt)
  thin_side(:ceiling, edit @ceiling, reach, excerpt)
}

// It stops when a round drops few points, so all the rounds together take linear time.
inline fn thin_side(
  side: Side,
  edit points: List<Point>,
  reach: ByteCount,
  excerpt: ProofOnly<Excerpt>,
) {
  proved require excerpt.is_outlined_by(points, side, reach)
  claim excerpt.is_outlined_by(points, side, reach)

  while points.size > 2 {
    spec all = points
    count = points.size
    kept = keep_jutting(side, edit points, reach)
    points.truncate(kept)
    proof thinning.round_keeps_outline(points, all, excerpt, side, reach)
    if count - kept <= count / 8 { break }
  }
}

// Moves the points to keep to the front, and returns their count. The loop has no branch, since
// which points stay is unpredictable.
inline fn keep_jutting(side: Side, edit points: [Point], reach: ByteCount) -> Size {
  require points.size > 2
  proved require is_rising(points)
  claim result <= points.size and thins(points[..result], old points, side, reach, points.size)

  var before = points[0], point = points[1], kept: Size = 1
  for i in 2..points.size {
    invariant kept < i and before == (old points)[i - 2] and point == (old points)[i - 1]

    // Each point so far is either kept, or hidden by its neighbors in the original.
    invariant thins(points[..kept], old points, side, reach, i - 1)

    after = points[i]
    is_far = max(point.bytes - before.bytes, after.bytes - point.bytes) >= reach
    points[kept] = point
    kept += Int(is_far | side.is_further_in(before, point, after))
    (before, point) = (point, after)
  }

  points[kept] = point
  kept + 1
}
