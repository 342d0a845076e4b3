// A series of stretches, each at a constant rate. They're all held until the input has ended, since
// a bad line means that nothing is printed. So they're packed, into about seven bytes each.
import leb128
import ./geometry { Point }

const page_bytes = 4096

pub type Stretches {
  pub readonly start: Point,
  pub readonly end: Point,
  pub readonly count: Size = 0,
  pub readonly pages: List<Page> = [],
}

// `steps` has each stretch's microseconds and bytes.
pub type Page { start: Point, pub readonly count: Size = 0, steps: List<u8> = [] }

pub fn Stretches.new(start: Point) -> Stretches { Stretches { start, end: start } }

pub fn Stretches.push(edit self, to: Point) {
  require @end.time < to.time, @end.bytes <= to.bytes

  if (@pages.last()?.steps.size else page_bytes) > page_bytes - 2 * leb128.max_size {
    var fresh = Page { start: @end }
    fresh.steps.reserve_exact(page_bytes)
    @pages.push(fresh)
  }

  edit page = @pages[@pages.size - 1]
  leb128.put(edit page.steps, u64(to.time - @end.time))
  leb128.put(edit page.steps, u64(to.bytes - @end.bytes))
  page.count += 1
  @count += 1
  @end = to
}

// Visits the two ends of each stretch.
pub inline fn Page.each_stretch(self, visit: fn(Point, Point)) {
  var from = @start, at = 0
  for _ in 0..@count {
    micros = leb128.read(@steps, edit at) else panic("each stretch has a length")
    bytes = leb128.read(@steps, edit at) else panic("each stretch has a size")
    to = Point { time: from.time + Int(micros), bytes: from.bytes + Int(bytes) }
    visit(from, to)
    from = to
  }
}
