// Turns a piece of the input into what planning needs from it, without knowing what came before.
import ./frame_list { BadLine }
import ./geometry { ByteCount }
import ./outline { Outline }
import ./tally { BadFrame, Tally }

// How far each outline may be thinned.
pub data Reaches { plan: ByteCount, delays: ByteCount }

// The outlines count bytes from the start of the piece.
pub data Part { tally: Tally, for_plan: Outline, for_delays: Outline }

pub type Scanner { reaches: Reaches, tally: Tally = Tally {}, outline: Outline = Outline {} }

pub fn Scanner.new(reaches: Reaches) -> Scanner { Scanner { reaches } }

pub fn Scanner.add_lines(edit self, text: [u8]) fails BadLine | BadFrame {
  @tally.add_lines(text, (frame, before) => {
    if frame.size > 0 {
      @outline.add_deadline(frame.due, before, before + frame.size)
    }
  })
}

pub fn Scanner.finish(take self) -> Part {
  Reaches { plan, delays } = @reaches
  var fine = take @outline
  fine.thin(min(plan, delays))
  var coarse = copy fine
  coarse.thin(max(plan, delays))

  if plan < delays {
    Part { tally: @tally, for_plan: fine, for_delays: coarse }
  } else {
    Part { tally: @tally, for_plan: coarse, for_delays: fine }
  }
}
