// Turns a piece of the input into what planning needs from it, without knowing what came before.
import ./frame_list { BadLine }
import ./geometry { ByteCount, Point }
import ./layout { Layout }
import ./outline { Outline }
import ./run_parser { RunParser }
import ./tally { BadFrame, Tally }
import ./window { Thinned, Window }

// After a line that has no layout, this much is parsed singly before another is looked for.
const bytes_between_tries = 1024

// How far each outline may be thinned.
pub data Reaches { plan: ByteCount, delays: ByteCount }

// The outlines count bytes from the start of the piece.
pub data Part {
  tally: Tally = Tally {},
  for_plan: Outline = Outline {},
  for_delays: Outline = Outline {},
}

pub type Scanner {
  is_plan_finer: Bool = false,
  tally: Tally = Tally {},
  window: Window = Window(),
  parser: RunParser = RunParser(),

  // What the next lines are expected to look like.
  shape: Layout? = none,
}

pub inline fn Scanner.new() -> Scanner { Scanner {} }

// Begins a piece, reusing the memory of a part that's no longer needed.
pub fn Scanner.start(edit self, reaches: Reaches, take spare: Part) {
  @tally = Tally {}
  @is_plan_finer = reaches.plan < reaches.delays
  plan = Thinned(reaches.plan, take spare.for_plan)
  delays = Thinned(reaches.delays, take spare.for_delays)
  if @is_plan_finer { @window.start(plan, delays) } else { @window.start(delays, plan) }
}

pub fn Scanner.add_lines(edit self, text: [u8]) fails BadLine | BadFrame {
  var at: Size = 0
  while at < text.size {
    if @shape is none { @shape = Layout.of_line(text[at..].cut('\n').0) }
    at = @add_some_lines(text, at)
  }
}

// Returns where the lines that it added end.
fn Scanner.add_some_lines(edit self, text: [u8], at: Size) -> Size fails BadLine | BadFrame {
  if at < run_parser.lead_in { return @add_singly(text, at, run_parser.lead_in) }
  shape = @shape else return @add_singly(text, at, at + bytes_between_tries)
  end = @parser.take_lines(text, at, shape)
  if end == at { return @add_singly(text, at, text.size) }

  @window.make_room(run_parser.slots)
  before = @tally.total_bytes
  run = @parser.parse(shape, before, edit @window.deadlines, @window.count) else {
    @shape = none
    return @add_singly(text, at, end)
  }

  @tally.add(run.tally)
  @window.add_run(run, before)
  end
}

// Parses the lines that start from `start` up to `limit` one by one, and returns where they end.
fn Scanner.add_singly(edit self, text: [u8], start: Size, limit: Size) -> Size
    fails BadLine | BadFrame {
  last = min(limit, text.size) - 1
  end = min(last + text[last..].find_or_end('\n') + 1, text.size)
  @tally.add_lines(text[start..end], (frame, before) => {
    @window.add_frame(Point { time: frame.due, bytes: before }, frame.size)
  })

  end
}

pub fn Scanner.finish(edit self) -> Part {
  (fine, coarse) = @window.finish()
  if @is_plan_finer {
    Part { tally: @tally, for_plan: fine, for_delays: coarse }
  } else {
    Part { tally: @tally, for_plan: coarse, for_delays: fine }
  }
}
