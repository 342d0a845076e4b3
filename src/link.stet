// What a recording takes of a link: the shortest delay and the smallest buffer with which a plan
// fits it, and the part that's to blame. They're worked out a part of the recording at a time.
//
// Neither depends on the other. The delay is set by the deadline that's furthest above a line at
// the link's rate, and the buffer by the run of frames that rises furthest from such a line.
import ./delay_table { height }
import ./geometry { ByteCount, DueTime, Point, Rate }
import ./outline { Outline }

pub type BytesPerSecond = Int where 1 <= it <= geometry.max_bytes

pub type LinkRate = Rate where it.bytes > 0

// Consecutive frames, from the ceiling's point before the first to the floor's point after the
// last.
pub data Run { from: Point, to: Point }

// The runs are none until there are some bytes.
pub type Link {
  pub readonly rate: LinkRate,

  // The most that's overdue if sending starts with no delay, times `rate.micros`.
  backlog: i128 = 0,
  pub readonly hardest: Run? = none,

  // Where the hardest run to any later deadline starts, unless it starts later.
  lowest: Point? = none,
}

pub fn Link.new(rate: LinkRate) -> Link { Link { rate } }

// In microseconds. It may be beyond the limit on a delay.
pub fn Link.shortest_delay(self) -> i128 { (@backlog + @rate.bytes - 1) / @rate.bytes }

pub fn Link.smallest_buffer(self) -> ByteCount {
  Int((@excess() + @rate.micros - 1) / @rate.micros)
}

// How far later parts may be thinned. It stays valid, since the excess only grows.
pub fn Link.reach(self) -> ByteCount { Int(@excess() / @rate.micros) }

// By how much the hardest run exceeds what the link carries meanwhile, times `rate.micros`.
fn Link.excess(self) -> i128 {
  run = @hardest else return 0
  height(run.to, @rate) - height(run.from, @rate)
}

pub fn Link.add(edit self, part: Outline, first_due: DueTime) {
  if part.floor.is_empty() { return }

  origin = height(Point { time: first_due, bytes: 0 }, @rate)
  for point in part.floor { @backlog = max(@backlog, height(point, @rate) - origin) }

  // At a tie, the later start and the earlier end are kept.
  var from = @lowest else part.ceiling[0], worst = @excess(), next: Size = 0
  for to in part.floor {
    while next < part.ceiling.size and part.ceiling[next].time <= to.time {
      if height(part.ceiling[next], @rate) <= height(from, @rate) { from = part.ceiling[next] }
      next += 1
    }

    excess = height(to, @rate) - height(from, @rate)
    if excess > worst {
      worst = excess
      @hardest = Run { from, to }
    }
  }

  @lowest = from
}
