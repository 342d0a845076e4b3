// Plans for a given buffer and delay, as the input's parts arrive in order.
part guarantees

import ./delay_table { DelayTable }
import ./frame_list
import ./geometry { ByteCount, Delay, Point, Rate }
import ./intake { Intake }
import ./planner { Impossible, Planner }
import ./scanner { Outlines, Part, Reaches }
import ./schedule { Schedule }
import ./spec/enough
import ./spec/replay { is_at_most, stays_under }
import ./spec/rules { due_at, due_by, dues_of, fits, is_impossible, replays_cleanly, start_of }
import ./stretches
import ./tally { BadFrame, Tally }

pub data Request { buffer: ByteCount, delay: Delay, compared: List<Delay> }

// The table always has the plan's own delay.
pub fn Request.new(buffer: ByteCount, delay: Delay, others: [Delay]) -> Request {
  var compared = copy others
  compared.push(delay)
  compared.sort()
  compared.dedup()
  Request { buffer, delay, compared }
}

// All that the command prints. `frames` has every frame that was read, though none is held.
pub type Answer {
  pub readonly request: Request,
  pub readonly tally: Tally,
  pub readonly schedule: Schedule,
  pub readonly delays: List<delay_table.Row>,
  pub readonly frames: ProofOnly<List<frame_list.Frame>>,
}
  // Sending starts `--delay` before the first frame is due.
  claim @schedule.stretches.start.time == start_of(@frames, @request.delay)

  // Rules 1 to 3: no frame is late, the buffer never overflows, and the total is exact.
  claim replays_cleanly(@schedule.stretches.corners, @frames, @request.buffer)

  // The frames are in order, and all counted.
  claim @tally.is_of(@frames)

  // The table has the delays that were asked for.
  claim @delays.map(row => row.delay) == @request.compared

  // guarantees.stet derives rules 4 and 5 from these.
  claim fits(@schedule.stretches.corners, dues_of(@frames), @request.buffer)
  claim rules.is_needed(
    @schedule.peak,
    dues_of(@frames),
    start_of(@frames, @request.delay),
    @request.buffer,
  )
  claim every row in @delays { row.is_right(dues_of(@frames), start_of(@frames, row.delay)) }

// Planning starts with the first frame.
pub type Progress {
  pub readonly request: Request,
  delays: DelayTable,
  planner: Planner? = none,
  pub readonly intake: Intake = Intake(),
}
  claim (@planner is none) == @intake.frames.is_empty()
  claim @delays.dues == dues_of(@intake.frames)
    and @delays.rows.map(row => row.delay) == @request.compared
  claim @intake.frames.is_empty() or @delays.first_due == @intake.tally.first_due
  claim if @planner is some(started) {
    started.dues == dues_of(@intake.frames)
      and started.start == start_of(@intake.frames, @request.delay)
      and started.buffer == @request.buffer
  }

pub fn Progress.new(request: Request) -> Progress {
  claim result.request == request and result.intake.frames.is_empty()

  Progress { request, delays: DelayTable(request.compared) }
}

// These hold for every later part.
pub fn Progress.reaches(self) -> Reaches {
  Reaches { plan: @request.buffer, delays: @delays.reach() }
}

// Returns the part's memory, to be used again.
// allow(slow-guard): the guard looks at each row of the table once, and so does adding the part.
pub fn Progress.add(edit self, take part: Part) -> Outlines fails BadFrame {
  // The reaches come by way of other cores, where a proof can't follow them.
  require part.reaches.plan <= @request.buffer, part.reaches.delays <= @delays.reach()

  // Nothing can crash it, short of 2^56 lines.
  claim never panics except [Tally.add, stretches.Stretches.push, stretches.Page.push]
  claim @request == old @request
  claim @intake.frames
    == if succeeds { old @intake.frames + part.frames } else { old @intake.frames }

  placed = @intake.add(part)
  totals = @intake.tally
  if @planner is none and totals.frame_count > 0 {
    @planner = Planner(totals.first_due - @request.delay, @request.buffer)
  }

  if edit @planner is some(started) {
    proof rules.dues_are_sorted(@intake.frames)
    started.add(placed.outlines.for_plan, placed.excerpt)
    @delays.add(placed.outlines.for_delays, totals.first_due, placed.excerpt)
  }

  take placed.outlines
}

// Returns none if there were no frames.
pub fn Progress.finish(take self) -> Answer? fails Impossible {
  claim if succeeds {
    if result is some(answer) {
      answer.frames == @intake.frames and answer.request == @request
    } else {
      @intake.frames.is_empty()
    }
  }

  claim never panics except [stretches.Stretches.push, stretches.Page.push]

  // Rule 6: it's refused exactly when no schedule exists, and for a true reason.
  claim fails == is_impossible(@intake.frames, @request.delay, @request.buffer)
  claim if fails :no_time_to_start {
    due_by(@intake.frames, start_of(@intake.frames, @request.delay)) > 0
  }

  claim if fails :buffer_too_small(needed) {
    needed > @request.buffer and any time: Int { due_at(@intake.frames, time) >= needed }
  }

  Progress { request, delays, planner: maybe_started, intake: whole } = take self
  frames = whole.frames
  started = try take maybe_started
  done = started.finish() catch reason {
    proof refusal_is_true(frames, request, reason)
    fail reason
  }

  proof rules.fitting_replays_cleanly(done.stretches.corners, frames, request.buffer)
  proof impossible_has_no_schedule(frames, request.delay, request.buffer, done.stretches.corners)
  Answer { request, tally: whole.tally, schedule: done, delays: delays.rows, frames }
}
