// Turns a piece of the input into what planning needs from it, without knowing what came before.
import ./frame_list { BadLine }
import ./geometry { ByteCount, Point }
import ./outline { Outline }
import ./tally { BadFrame, Tally }
import ./window { Window }

// How far each outline may be thinned.
pub data Reaches { plan: ByteCount, delays: ByteCount }

// The outlines count bytes from the start of the piece.
pub data Part { tally: Tally, for_plan: Outline, for_delays: Outline }

pub type Scanner {
  reaches: Reaches,
  tally: Tally = Tally {},
  outline: Outline = Outline {},
  window: Window = Window(),
}

pub fn Scanner.new(reaches: Reaches) -> Scanner { Scanner { reaches } }

fn Reaches.least(self) -> ByteCount { min(@plan, @delays) }

pub fn Scanner.add_lines(edit self, text: [u8]) fails BadLine | BadFrame {
  @tally.add_lines(text, (frame, before) => {
    start = Point { time: frame.due, bytes: before }
    if @window.add(start, frame.size) { return }
    @window.drain(@reaches.least(), edit @outline)
    if @window.add(start, frame.size) { return }
    @outline.add_deadline(frame.due, before, before + frame.size)
  })
}

pub fn Scanner.finish(edit self) -> Part {
  Reaches { plan, delays } = @reaches
  @window.drain(@reaches.least(), edit @outline)
  var fine = replace(edit @outline, Outline {})
  fine.thin(@reaches.least())
  var coarse = copy fine
  coarse.thin(max(plan, delays))

  if plan < delays {
    Part { tally: @tally, for_plan: fine, for_delays: coarse }
  } else {
    Part { tally: @tally, for_plan: coarse, for_delays: fine }
  }
}
