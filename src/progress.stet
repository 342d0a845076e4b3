// All that's worked out from the input, as its parts arrive in order.
import ./delay_table { DelayTable }
import ./frame_list
import ./geometry { ByteCount, Delay }
import ./outline { Outline }
import ./planner { Impossible, Planner }
import ./scanner { Outlines, Part, Reaches }
import ./schedule { Schedule }
import ./spec/rules { dues_of }
import ./spec/thinning { Excerpt }
import ./tally { BadFrame, Tally }

pub data Request { buffer: ByteCount, delay: Delay, compared: List<Delay> }

pub data Answer { tally: Tally, schedule: Schedule, delays: List<delay_table.Row> }

// Planning starts with the first frame.
pub type Progress {
  pub readonly request: Request,
  delays: DelayTable,
  planner: Planner? = none,
  pub readonly tally: Tally = Tally {},
  pub readonly frames: ProofOnly<List<frame_list.Frame>> = proof_only([]),
}
  claim @tally.is_of(@frames) and (@planner is none) == @frames.is_empty()
  claim @delays.dues == dues_of(@frames) and @delays.rows.map(row => row.delay) == @request.compared
  claim @frames.is_empty() or @delays.first_due == @tally.first_due
  claim if @planner is some(started) {
    started.dues == dues_of(@frames)
      and started.start == rules.start_of(@frames, @request.delay)
      and started.buffer == @request.buffer
  }

pub fn Progress.new(request: Request) -> Progress {
  Progress { request, delays: DelayTable(request.compared) }
}

// These hold for every later part.
pub fn Progress.reaches(self) -> Reaches {
  Reaches { plan: @request.buffer, delays: @delays.reach() }
}

// Returns the part's memory, to be used again.
pub fn Progress.add(edit self, take part: Part) -> Outlines fails BadFrame {
  // The reaches come by way of other cores, where a proof can't follow them.
  require part.reaches.plan <= @request.buffer, part.reaches.delays <= @delays.reach()
  claim @frames == if succeeds { old @frames + part.frames } else { old @frames }

  (before, reaches) = (@tally.total_bytes, part.reaches)
  @tally.add(part.tally)
  proof tally.tallies_add_up(@tally, old @tally, part.tally, @frames, part.frames)
  @frames = proof_only(@frames + part.frames)
  if @planner is none and @tally.frame_count > 0 {
    @planner = Planner(@tally.first_due - @request.delay, @request.buffer)
  }

  spec later = dues_of(part.frames)
  spec scanned = part.outlines
  spec added = Excerpt { dues: dues_of(@frames), from: before, to: @tally.total_bytes }
  proof rules.dues_are_sorted(@frames)

  var outlines = part.into_outlines()
  edit started = @planner else return outlines
  outlines.for_plan.raise(before)
  proof raised_is_of(
    outlines.for_plan, scanned.for_plan, later, added, reaches.plan, started.buffer,
  )
  started.add(outlines.for_plan, proof_only(added))
  outlines.for_delays.raise(before)
  proof raised_is_of(
    outlines.for_delays,
    scanned.for_delays,
    later,
    added,
    reaches.delays,
    @delays.reach(),
  )
  @delays.add(outlines.for_delays, @tally.first_due, proof_only(added))
  outlines
}

// Returns none if there were no frames.
pub fn Progress.finish(take self) -> Answer? fails Impossible {
  started = try take @planner
  Answer { tally: @tally, schedule: started.finish(), delays: @delays.rows }
}

proof fn raised_is_of(
  raised: Outline,
  part: Outline,
  dues: [Int],
  added: Excerpt,
  reach: Int,
  further: Int,
) {
  require part.is_of(Excerpt { dues, to: dues.size }, reach), reach <= further
  require thinning.are_raised(raised.floor, part.floor, added.from),
    thinning.are_raised(raised.ceiling, part.ceiling, added.from)
  require thinning.has_part(added.dues, dues, added.from), added.to == added.from + dues.size
  claim raised.is_of(added, further)

  thinning.raised_part_outlines(raised.floor, part.floor, dues, added, :floor, reach, further)
  thinning.raised_part_outlines(raised.ceiling, part.ceiling, dues, added, :ceiling, reach, further)
}
