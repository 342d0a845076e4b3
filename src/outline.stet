// The points of the two limits that can shape a plan. On real recordings that's a few in a
// hundred, so the rest are dropped as they're read, and a recording is never held whole.
//
// The string can only bend on a point that juts out past the line between any two others around it,
// unless it also touches the opposite limit between those two. It can't, if both are less than a
// buffer's worth of bytes from the point. Dropping points that it doesn't bend on leaves it as it
// was. The same goes for the two ends of a run of frames that needs at least that large a buffer.
import ./geometry { ByteCount, Point, Side, Time }

// At a deadline, the floor has the bytes that are due by then, and the ceiling has those that were
// due before. The upper limit is a buffer's size above that. Both are in order of time. A deadline
// has several points if its frames were added in parts.
pub data Outline { floor: List<Point> = [], ceiling: List<Point> = [] }

pub fn Outline.add_deadline(edit self, time: Time, before: ByteCount, after: ByteCount) {
  @ceiling.push(Point { time, bytes: before })
  @floor.push(Point { time, bytes: after })
}

// Counts the bytes of what comes before this part of the recording.
pub fn Outline.raise(edit self, bytes: ByteCount) {
  for edit point in @floor { point.bytes += bytes }
  for edit point in @ceiling { point.bytes += bytes }
}

// Visits each point and its index, in order of time. At a tie, the ceiling's come first.
pub inline fn walk<E>(floor: [Point], ceiling: [Point], visit: fn(Side, Size, Point) fails E)
    fails E {
  var next: Size = 0
  for at, point in floor {
    while next < ceiling.size and ceiling[next].time <= point.time {
      visit(:ceiling, next, ceiling[next])
      next += 1
    }

    visit(:floor, at, point)
  }

  for at in next..ceiling.size { visit(:ceiling, at, ceiling[at]) }
}

// Drops points that don't matter to any buffer of at least `reach` bytes. The ends always stay, and
// so does a deadline at which `reach` bytes or more are due.
pub fn Outline.thin(edit self, reach: ByteCount) {
  thin_side(:floor, edit @floor, reach)
  thin_side(:ceiling, edit @ceiling, reach)
}

// It stops when a round drops few points, so all the rounds together take linear time.
inline fn thin_side(side: Side, edit points: List<Point>, reach: ByteCount) {
  while points.size > 2 {
    count = points.size
    kept = keep_jutting(side, edit points, reach)
    points.truncate(kept)
    if count - kept <= count / 8 { break }
  }
}

// Moves the points to keep to the front, and returns their count. The loop has no branch, since
// which points stay is unpredictable.
inline fn keep_jutting(side: Side, edit points: [Point], reach: ByteCount) -> Size {
  require points.size > 2

  var before = points[0], point = points[1], kept: Size = 1
  for i in 2..points.size {
    after = points[i]
    is_far = max(point.bytes - before.bytes, after.bytes - point.bytes) >= reach
    points[kept] = point
    kept += Int(is_far | side.is_further_in(before, point, after))
    (before, point) = (point, after)
  }

  points[kept] = point
  kept + 1
}
