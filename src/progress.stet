// All that's worked out from the input, as its parts arrive in order.
import ./delay_table { DelayTable }
import ./geometry { ByteCount, Delay }
import ./planner { Impossible, Planner }
import ./scanner { Part, Reaches }
import ./schedule { Schedule }
import ./tally { BadFrame, Tally }

pub data Request { buffer: ByteCount, delay: Delay, compared: List<Delay> }

pub data Answer { tally: Tally, schedule: Schedule, delays: List<delay_table.Row> }

// Planning starts with the first frame.
pub type Progress {
  request: Request,
  delays: DelayTable,
  planner: Planner? = none,
  pub readonly tally: Tally = Tally {},
}

pub fn Progress.new(request: Request) -> Progress {
  Progress { request, delays: DelayTable(request.compared) }
}

// These hold for every later part.
pub fn Progress.reaches(self) -> Reaches {
  Reaches { plan: @request.buffer, delays: @delays.reach() }
}

pub fn Progress.add(edit self, edit part: Part) fails BadFrame {
  before = @tally.total_bytes
  @tally.add(part.tally)
  if @planner is none and @tally.frame_count > 0 {
    @planner = Planner(@tally.first_due - @request.delay, @request.buffer)
  }

  edit started = @planner else return
  part.for_plan.raise(before)
  started.add(part.for_plan)
  part.for_delays.raise(before)
  @delays.add(part.for_delays, @tally.first_due)
}

// Returns none if there were no frames.
pub fn Progress.finish(take self) -> Answer? fails Impossible {
  started = try take @planner
  Answer { tally: @tally, schedule: started.finish(), delays: @delays.rows }
}
