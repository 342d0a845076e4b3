// Turns a part of the input into what planning needs from it, without knowing what came before.
import ./frame_list { BadLine, Frame }
import ./geometry { ByteCount, Point }
import ./layout { Layout }
import ./outline { Outline }
import ./streak_parser { StreakParser }
import ./spec/format { lists, starts_line }
import ./spec/rules { dues_of }
import ./spec/thinning { Excerpt }
import ./tally { BadFrame, Tally }
import ./window { Thinned, Window }

// After a line that has no layout, this much is parsed singly before another is looked for.
const bytes_between_tries = 1024

// How far each outline may be thinned.
pub data Reaches { plan: ByteCount = 0, delays: ByteCount = 0 }

pub data Outlines { for_plan: Outline = Outline {}, for_delays: Outline = Outline {} }

// The outlines count bytes from the start of the part.
pub type Part {
  pub readonly tally: Tally,
  pub readonly reaches: Reaches,
  pub readonly outlines: Outlines,
  pub readonly frames: ProofOnly<List<Frame>>,
}
  // The frames are in order, and all counted.
  claim @tally.is_of(@frames)

  // Thinning has only dropped what its rule allows.
  claim @outlines.for_plan.is_of(all_of(@frames), @reaches.plan)
  claim @outlines.for_delays.is_of(all_of(@frames), @reaches.delays)

pub spec fn all_of(frames: [Frame]) -> Excerpt {
  Excerpt { dues: dues_of(frames), to: dues_of(frames).size }
}

pub fn Part.into_outlines(take self) -> Outlines { take @outlines }

// A part that's planned later. To save memory, the outline for the delays serves for the plan too.
pub type HeldPart {
  tally: Tally,
  reach: ByteCount,
  outline: Outline,
  pub readonly frames: ProofOnly<List<Frame>>,
}
  claim @tally.is_of(@frames) and @outline.is_of(all_of(@frames), @reach)

pub fn Part.held(self) -> HeldPart {
  HeldPart { tally: @tally, reach: @reaches.delays, outline: @outlines.for_delays, frames: @frames }
}

pub fn HeldPart.into_part(take self) -> Part {
  Part {
    tally: @tally,
    reaches: Reaches { plan: @reach, delays: @reach },
    outlines: Outlines { for_plan: @outline, for_delays: @outline },
    frames: @frames,
  }
}

pub type Scanner {
  reaches: Reaches = Reaches {},
  tally: Tally = Tally {},
  window: Window = Window(),
  parser: StreakParser = StreakParser(),

  // What the next lines are expected to look like.
  shape: Layout? = none,
  pub readonly frames: ProofOnly<List<Frame>> = proof_only([]),
}
  claim @tally.is_of(@frames) and @window.is_valid() and @window.dues == dues_of(@frames)
  claim @window.reaches()
    == (min(@reaches.plan, @reaches.delays), max(@reaches.plan, @reaches.delays))

pub inline fn Scanner.new() -> Scanner { Scanner {} }

// Begins a part, reusing the memory of outlines that are no longer needed.
pub fn Scanner.start(edit self, reaches: Reaches, take spare: Outlines) {
  claim @frames.is_empty()

  (@reaches, @tally, @frames) = (reaches, Tally {}, proof_only([]))
  plan = Thinned(reaches.plan, take spare.for_plan)
  delays = Thinned(reaches.delays, take spare.for_delays)
  if reaches.is_plan_finer() { @window.start(plan, delays) } else { @window.start(delays, plan) }
}

fn Reaches.is_plan_finer(self) -> Bool { @plan < @delays }

pub fn Scanner.add_lines(edit self, text: [u8]) fails BadLine | BadFrame {
  // It adds exactly the frames that the text spells out, whichever parser reads them.
  claim if succeeds { adds(text, old @frames, @frames) }

  // No text can crash it, short of 2^56 lines.
  claim never panics except [Tally.add]

  var at: Size = 0
  while at < text.size {
    spec (start, so_far) = (at, @frames)
    if @shape is none { @shape = Layout.of_line(text[at..].cut('\n').0) }
    at = @add_some_lines(text, at)
    proof additions_join(text, 0, start, at, old @frames, so_far, @frames)
  }
}

pub spec fn adds(text: [u8], before: [Frame], after: [Frame]) -> Bool {
  before.is_prefix_of(after) and lists(text, after[before.size..])
}

// Returns where the lines that it added end.
fn Scanner.add_some_lines(edit self, text: [u8], at: Size) -> Size fails BadLine | BadFrame {
  require at < text.size
  claim if succeeds { at < result <= text.size and starts_line(text, result) }
  claim if succeeds { adds(text[at..result], old @frames, @frames) }

  if at < streak_parser.lead_in { return @add_singly(text, at, streak_parser.lead_in) }
  shape = @shape else return @add_singly(text, at, at + bytes_between_tries)
  end = @parser.take_lines(text, at, shape)
  if end == at { return @add_singly(text, at, text.size) }

  @window.make_room(streak_parser.slots)
  before = @tally.total_bytes
  streak = @parser.parse(shape, before, edit @window.deadlines, @window.count) else {
    @shape = none
    return @add_singly(text, at, end)
  }

  @tally.add(streak.tally)
  proof tally.tallies_add_up(@tally, old @tally, streak.tally, @frames, streak.frames)
  @window.add_streak(streak, before)
  @frames = proof_only(@frames + streak.frames)
  prove @frames[old @frames.size..] == streak.frames
  end
}

// Parses the lines that start from `start` up to `limit` one by one, and returns where they end.
fn Scanner.add_singly(edit self, text: [u8], start: Size, limit: Int) -> Size
    fails BadLine | BadFrame {
  require start < min(limit, text.size)
  claim if succeeds { start < result <= text.size and starts_line(text, result) }
  claim if succeeds { adds(text[start..result], old @frames, @frames) }

  var at = start
  while at < min(limit, text.size) {
    spec (line_start, so_far) = (at, @frames)
    @add_line(text, edit at)
    proof additions_join(text, start, line_start, at, old @frames, so_far, @frames)
  }

  at
}

inline fn Scanner.add_line(edit self, text: [u8], edit at: Size) fails BadLine | BadFrame {
  require at < text.size
  claim if succeeds { old at < at <= text.size and starts_line(text, at) }
  claim if succeeds { adds(text[old at..at], old @frames, @frames) }

  before = @tally.total_bytes
  frame = @tally.add_line(text, edit at) else return
  proof tally.tallies_add_up(@tally, old @tally, Tally.of_frame(frame), @frames, [frame])
  @window.add_frame(Point { time: frame.due, bytes: before }, frame.size)
  @frames = proof_only(@frames + [frame])
}

pub fn Scanner.finish(edit self) -> Part {
  claim result.frames == old @frames
  claim never panics

  (fine, coarse) = @window.finish()
  outlines = if @reaches.is_plan_finer() {
    Outlines { for_plan: fine, for_delays: coarse }
  } else {
    Outlines { for_plan: coarse, for_delays: fine }
  }

  part = Part { tally: @tally, reaches: @reaches, outlines, frames: @frames }
  (@tally, @frames) = (Tally {}, proof_only([]))
  part
}

proof fn additions_join(
  text: [u8],
  start: Int,
  middle: Int,
  end: Int,
  before: [Frame],
  between: [Frame],
  after: [Frame],
) {
  require 0 <= start <= middle <= end <= text.size, start == middle or starts_line(text, middle)
  require adds(text[start..middle], before, between), adds(text[middle..end], between, after)
  claim adds(text[start..end], before, after)

  format.lists_join(text, start, middle, end, between[before.size..], after[between.size..])
}
