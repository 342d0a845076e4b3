// A series of stretches, each at a constant rate. They're all held until the input has ended, since
// a bad line means that nothing is printed. So they're packed, into about seven bytes each.
import leb128
import ./geometry { Point }
import ./spec/replay { moves_forward }

const page_bytes = 4096

pub type Stretches {
  pub readonly start: Point,
  pub readonly end: Point,
  pub readonly count: Size = 0,
  pub readonly pages: List<Page> = [],
  pub readonly corners: ProofOnly<List<Point>>,
}
  claim moves_forward(@corners)
  claim @corners.size == @count + 1 and @corners[0] == @start and @corners[@count] == @end

  // The pages have all the corners, and each starts where the one before it ended.
  claim @corners == [@start] + @pages.flat_map(page => page.ends)
  claim every i, page in @pages {
    page.start == if i == 0 { @start } else { @pages[i - 1].end() }
  }
  claim @end == if @pages.is_empty() { @start } else { @pages[@pages.size - 1].end() }

// `steps` has each stretch's microseconds and bytes.
pub type Page {
  pub readonly start: Point,
  pub readonly count: Size = 0,
  steps: List<u8> = [],
  pub readonly ends: ProofOnly<List<Point>> = proof_only([]),
}
  claim @ends.size == @count and @steps == packed(@start, @ends)
  claim every i, to in @ends { @corner(i).time < to.time and @corner(i).bytes <= to.bytes }

spec fn Page.end(self) -> Point { @ends.last() else @start }

spec fn packed(start: Point, ends: [Point]) -> [u8] {
  to = ends.last() else return []
  earlier = ends[..ends.size - 1]
  from = earlier.last() else start
  packed(start, earlier) + packed_step(from.time, to.time) + packed_step(from.bytes, to.bytes)
}

spec fn packed_step(from: Int, to: Int) -> [u8] { leb128.encoding(max(to - from, 0)) }

pub fn Stretches.new(start: Point) -> Stretches {
  require start.bytes == 0
  claim result.corners == [start]

  Stretches { start, end: start, corners: proof_only([start]) }
}

pub fn Stretches.push(edit self, to: Point) {
  require @end.time < to.time, @end.bytes <= to.bytes
  claim @corners == old @corners + [to]

  if (@pages.last()?.steps.size else page_bytes) > page_bytes - 2 * leb128.max_size {
    var fresh = Page { start: @end }
    fresh.steps.reserve_exact(page_bytes)
    @pages.push(fresh)
  }

  @pages[@pages.size - 1].push(@end, to)
  @count += 1
  @end = to
  @corners = proof_only(@corners + [to])
}

inline fn Page.push(edit self, from: Point, to: Point) {
  proved require from == @end(), from.time < to.time, from.bytes <= to.bytes
  claim @ends == old @ends + [to] and @start == old @start

  leb128.put(edit @steps, u64(to.time - from.time))
  leb128.put(edit @steps, u64(to.bytes - from.bytes))
  @count += 1
  @ends = proof_only(@ends + [to])
}

// Visits the two ends of each stretch.
pub inline fn Page.each_stretch<E>(self, visit: fn(Point, Point) fails E) fails E {
  var from = @start, at = 0
  for i in 0..@count {
    to = @read_end(proof_only(i), from, edit at)
    visit(from, to)
    from = to
  }
}

// Where stretch `i` begins.
pub spec fn Page.corner(self, i: Int) -> Point { @ends.get(i - 1) else @start }

inline fn Page.read_end(self, i: ProofOnly<Int>, from: Point, edit at: Int) -> Point {
  proved require 0 <= i < @count, from == @corner(i), at == packed(@start, @ends[..i]).size
  claim never panics
  claim result == @ends[i] and at == packed(@start, @ends[..i + 1]).size

  proof packing_only_appends(@start, @ends, i + 1)
  micros = leb128.read(@steps, edit at) else panic("each stretch has a length")
  bytes = leb128.read(@steps, edit at) else panic("each stretch has a size")
  Point { time: from.time + Int(micros), bytes: from.bytes + Int(bytes) }
}

proof fn packing_only_appends(start: Point, ends: [Point], count: Int) {
  require 0 <= count <= ends.size
  claim packed(start, ends[..count]).is_prefix_of(packed(start, ends))

  if count < ends.size { packing_only_appends(start, ends[..ends.size - 1], count) }
}

// Unpacks the stretches just as printing does.
pub fn Stretches.unpack(self) -> List<Point> {
  claim result == @corners

  var corners: List<Point> = [@start]
  for done, page in @pages {
    invariant corners == [@start] + @pages[..done].flat_map(each => each.ends)

    corners += page.unpack()
  }

  corners
}

fn Page.unpack(self) -> List<Point> {
  claim result == @ends

  var ends = List<Point>()
  @each_stretch((_, to) => ends.push(to))
  ends
}
