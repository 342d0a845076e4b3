// All that's worked out from the input, as its parts arrive in order.
import ./delay_table { DelayTable }
import ./geometry { ByteCount, Delay }
import ./planner { Impossible, Planner }
import ./scanner { Outlines, Part, Reaches }
import ./schedule { Schedule }
import ./tally { BadFrame, Tally }

pub data Request { buffer: ByteCount, delay: Delay, compared: List<Delay> }

pub data Answer { tally: Tally, schedule: Schedule, delays: List<delay_table.Row> }

// Planning starts with the first frame.
pub type Progress {
  request: Request,
  delays: DelayTable,
  planner: Planner? = none,
  pub readonly tally: Tally = Tally {},
}

pub fn Progress.new(request: Request) -> Progress {
  Progress { request, delays: DelayTable(request.compared) }
}

// These hold for every later part.
pub fn Progress.reaches(self) -> Reaches {
  Reaches { plan: @request.buffer, delays: @delays.reach() }
}

// Returns the part's memory, to be used again.
pub fn Progress.add(edit self, take part: Part) -> Outlines fails BadFrame {
  before = @tally.total_bytes
  @tally.add(part.tally)
  if @planner is none and @tally.frame_count > 0 {
    @planner = Planner(@tally.first_due - @request.delay, @request.buffer)
  }

  var outlines = part.into_outlines()
  edit started = @planner else return outlines
  outlines.for_plan.raise(before)
  started.add(outlines.for_plan)
  outlines.for_delays.raise(before)
  @delays.add(outlines.for_delays, @tally.first_due)
  outlines
}

// Returns none if there were no frames.
pub fn Progress.finish(take self) -> Answer? fails Impossible {
  started = try take @planner
  Answer { tally: @tally, schedule: started.finish(), delays: @delays.rows }
}
