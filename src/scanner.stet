// Turns a piece of the input into what planning needs from it, without knowing what came before.
import ./frame_list { BadLine }
import ./geometry { ByteCount, Point }
import ./layout { Layout }
import ./outline { Outline }
import ./run_parser { Run, RunParser }
import ./tally { BadFrame, Tally }
import ./window { Window }

// After a line that has no layout, this much is parsed singly before another is looked for.
const bytes_between_tries = 1024

// How far each outline may be thinned.
pub data Reaches { plan: ByteCount, delays: ByteCount }

// The outlines count bytes from the start of the piece.
pub data Part { tally: Tally, for_plan: Outline, for_delays: Outline }

pub type Scanner {
  reaches: Reaches,
  tally: Tally = Tally {},
  outline: Outline = Outline {},
  window: Window = Window(),
  parser: RunParser = RunParser(),

  // What the next lines are expected to look like.
  shape: Layout? = none,
}

pub fn Scanner.new(reaches: Reaches) -> Scanner { Scanner { reaches } }

fn Reaches.least(self) -> ByteCount { min(@plan, @delays) }

pub fn Scanner.add_lines(edit self, text: [u8]) fails BadLine | BadFrame {
  var at: Size = 0
  while at < text.size {
    if @shape is none { @shape = Layout.of_line(text[at..].cut('\n').0) }
    at = @add_some_lines(text, at)
  }
}

// Returns where the lines that it added end.
fn Scanner.add_some_lines(edit self, text: [u8], at: Size) -> Size fails BadLine | BadFrame {
  if at < run_parser.lead_in { return @add_singly(text, at, run_parser.lead_in) }
  shape = @shape else return @add_singly(text, at, at + bytes_between_tries)
  end = @parser.take_lines(text, at, shape)
  if end == at { return @add_singly(text, at, text.size) }

  run = @parser.parse(shape) else {
    @shape = none
    return @add_singly(text, at, end)
  }

  @add_run(run)
  end
}

// Parses the lines that start from `start` up to `limit` one by one, and returns where they end.
fn Scanner.add_singly(edit self, text: [u8], start: Size, limit: Size) -> Size
    fails BadLine | BadFrame {
  last = min(limit, text.size) - 1
  end = min(last + text[last..].find_or_end('\n') + 1, text.size)
  var counted = @tally
  counted.add_lines(
    text[start..end],
    (frame, before) => @add_frame(Point { time: frame.due, bytes: before }, frame.size),
  )
  @tally = counted
  end
}

fn Scanner.add_run(edit self, run: Run) fails BadFrame {
  start = Point { time: run.tally.first_due, bytes: @tally.total_bytes }
  count = run.tally.frame_count
  @tally.add(run.tally)
  if run.is_strict {
    (times, totals) = (@parser.times[..count], @parser.totals[..count])
    if @window.extend(start, times, totals, run.gaps) { return }
    @window.drain(@reaches.least(), edit @outline)
    if @window.extend(start, times, totals, run.gaps) { return }
  }

  var before: u32 = 0
  for i in 0..count {
    time = start.time + (@parser.times[i] -% @parser.times[0])
    @add_frame(Point { time, bytes: start.bytes + before }, @parser.totals[i] - before)
    before = @parser.totals[i]
  }
}

fn Scanner.add_frame(edit self, start: Point, size: ByteCount) {
  if @window.add(start, size) { return }
  @drain()
  if not @window.add(start, size) {
    @outline.add_deadline(start.time, start.bytes, start.bytes + size)
  }
}

fn Scanner.drain(edit self) { @window.drain(@reaches.least(), edit @outline) }

pub fn Scanner.finish(edit self) -> Part {
  Reaches { plan, delays } = @reaches
  @drain()
  var fine = replace(edit @outline, Outline {})
  fine.thin(@reaches.least())
  var coarse = copy fine
  coarse.thin(max(plan, delays))

  if plan < delays {
    Part { tally: @tally, for_plan: fine, for_delays: coarse }
  } else {
    Part { tally: @tally, for_plan: coarse, for_delays: fine }
  }
}
