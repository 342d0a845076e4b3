// The latest deadlines, kept as 32-bit offsets until there are enough of them to sift.
import ./geometry { ByteCount, Point }
import ./outline { Outline }
import ./sieve { Count, Gaps, Sieve, capacity }

pub const max_offset = (1 << 31) - 1

const no_gaps = Gaps { least: max_offset, most: 0 }

// Offsets count from `origin`, which is the first deadline's time and the bytes due before it.
pub type Window {
  origin: Point = Point { time: 0, bytes: 0 },
  count: Count = 0,
  gaps: Gaps = no_gaps,
  times: [u32; capacity] = [0; capacity],
  totals: [u32; capacity] = [0; capacity],
  sieve: Sieve = Sieve(),
}

pub fn Window.new() -> Window { Window {} }

// `start` has the frame's due time and the bytes before it. Returns false if there's no room, or if
// the offsets wouldn't fit.
pub fn Window.add(edit self, start: Point, size: ByteCount) -> Bool {
  if size == 0 { return true }
  if @count == 0 { @origin = start }
  time = start.time - @origin.time
  total = start.bytes - @origin.bytes + size
  if @count == capacity or max(time, total) > max_offset { return false }

  @push(u32(time), u32(total))
  true
}

// Like `add`, for several deadlines. `times` has their low 32 bits, and `totals` count from
// `start`.
pub simd fn Window.extend(
  edit self,
  start: Point,
  times: [u32],
  totals: [u32],
  gaps: Gaps,
) -> Bool {
  require 0 < times.size == totals.size

  if @count == 0 { @origin = start }
  (at, last) = (@count, times.size - 1)
  (time, before) = (start.time - @origin.time, start.bytes - @origin.bytes)
  if at + times.size > capacity
      or max(time + (times[last] -% times[0]), before + totals[last]) > max_offset {
    return false
  }

  if at > 0 {
    gap = time - @times[at - 1]
    if gap == 0 { return false }
    @gaps.include(Gaps { least: gap, most: gap })
  }

  @gaps.include(gaps)
  copy_raised(times, u32(time) -% times[0], edit @times[at..at + times.size])
  copy_raised(totals, u32(before), edit @totals[at..at + times.size])
  @count += times.size
  true
}

inline fn copy_raised(from: [u32], amount: u32, edit to: [u32]) {
  for i in 0..from.size { to[i] = from[i] +% amount }
}

// Frames that are due together share a deadline.
inline fn Window.push(edit self, time: u32, total: u32) {
  if @count > 0 {
    gap = Int(time - @times[@count - 1])
    if gap == 0 { @count -= 1 } else { @gaps.include(Gaps { least: gap, most: gap }) }
  }

  @times[@count] = time
  @totals[@count] = total
  @count += 1
}

// Moves the points that may matter to the outline, and leaves the window empty.
pub simd fn Window.drain(edit self, reach: ByteCount, edit kept: Outline) {
  if @count == 0 { return }

  @sieve.sift(@totals[..@count], @gaps, reach)
  @sieve.each_kept(:floor, @count, i => kept.floor.push(@point(@times[i], @totals[i])))
  kept.ceiling.push(@origin)
  @sieve.each_kept(:ceiling, @count - 1, i => kept.ceiling.push(@point(@times[i + 1], @totals[i])))
  @count = 0
  @gaps = no_gaps
}

inline fn Window.point(self, time: u32, total: u32) -> Point {
  Point { time: @origin.time + time, bytes: @origin.bytes + total }
}
