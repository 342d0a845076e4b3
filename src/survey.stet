// Plans for a link. The delay and the buffer then depend on the whole recording, so its parts are
// measured as they arrive, and held to be planned at the end by a `Progress`.
part link_guarantees

import ./frame_list
import ./geometry { ByteCount, Delay, Point, Rate }
import ./intake { Intake }
import ./link { BytesPerSecond, Link }
import ./planner { Impossible }
import ./progress { Answer, Progress, Request }
import ./scanner { HeldPart, Outlines, Part, Reaches }
import ./spec/enough
import ./spec/replay { is_at_most, stays_under }
import ./spec/rules { due_at, due_by, dues_of, is_enough, is_impossible, start_of }
import ./tally { BadFrame, Tally }

// The plan is for the slowest rate. A buffer or a delay that's left out is the least that fits it.
pub data LinkRequest { rates: Rates, buffer: ByteCount?, delay: Delay?, compared: List<Delay> }
pub type Rates = List<BytesPerSecond> where it.size > 0 and it.is_sorted()

// The most that a plan could have, keeping what was given.
spec fn LinkRequest.longest_delay(self) -> Delay { @delay else geometry.max_micros }

spec fn LinkRequest.largest_buffer(self) -> ByteCount { @buffer else geometry.max_bytes }

// Whether this rate is enough with them.
spec fn LinkRequest.allows(self, frames: [frame_list.Frame], rate: Rate) -> Bool {
  is_enough(rate, dues_of(frames), start_of(frames, @longest_delay()), @largest_buffer())
}

// Whether there's a link for each rate, and each has seen all these frames.
spec fn LinkRequest.is_measured_by(self, links: [Link], frames: [frame_list.Frame]) -> Bool {
  links.size == @rates.size and every i, each_link in links {
    each_link.rate.bytes == @rates[i]
      and each_link.rate.micros == 1_000_000
      and each_link.is_of(frames)
  }
}

pub type LinkAnswer {
  pub readonly request: LinkRequest,
  pub readonly plan: Answer,
  pub readonly links: List<Link>,
}
  claim @request.is_measured_by(@links, @plan.frames)

  // Rule 10.
  claim every each_link in @links {
    stays_under(@plan.schedule.stretches.corners, each_link.rate)
  }

  // What was given is used, and the rest is the least that fits the slowest link.
  claim @plan.request.buffer == (@request.buffer else @links[0].smallest_buffer())
  claim if @request.delay is some(given) {
    @plan.request.delay == given
  } else {
    @plan.request.delay == @links[0].shortest_delay()
  }

// Why no schedule fits the link. `peak` is the lowest that the given buffer and delay allow.
pub type Misfit = delay_over_limit(Link) | too_slow(Link, peak: Rate)

// Any recording crosses this in a microsecond, so it only needs a buffer for what's due at once.
const instant = Rate { bytes: geometry.max_bytes, micros: 1 }

pub type Survey {
  pub readonly request: LinkRequest,
  links: List<Link>,
  fastest: Link = Link(instant),
  parts: List<HeldPart> = [],
  pub readonly intake: Intake = Intake(),
}
  claim frames_in(@parts) == @intake.frames
  claim @request.is_measured_by(@links, @intake.frames) and @fastest.is_of(@intake.frames)

spec fn frames_in(parts: [HeldPart]) -> [frame_list.Frame] {
  last = parts.last() else return []
  frames_in(parts[..parts.size - 1]) + last.frames
}

pub fn Survey.new(request: LinkRequest) -> Survey {
  claim result.request == request and result.intake.frames.is_empty()

  links = request.rates.map(bytes => Link(Rate { bytes, micros: geometry.micros_per_second }))
  Survey { request, links }
}

// No link, and no row of the table of delays, needs a smaller buffer than the fastest link does.
// The outline for the plan isn't used.
pub fn Survey.reaches(self) -> Reaches {
  Reaches {
    plan: geometry.max_bytes,
    delays: min(@fastest.reach(), @request.buffer else geometry.max_bytes),
  }
}

// Returns the part's memory, to be used again.
pub fn Survey.add(edit self, take part: Part) -> Outlines fails BadFrame {
  // The reaches come by way of other cores, where a proof can't follow them.
  require part.reaches.delays <= @fastest.reach()
  require @links.all(each_link => part.reaches.delays <= each_link.reach())

  // Nothing can crash it, short of 2^56 lines.
  claim never panics except [Tally.add]
  claim @request == old @request
  claim @intake.frames
    == if succeeds { old @intake.frames + part.frames } else { old @intake.frames }

  held = part.held()
  placed = @intake.add(part)
  @parts.push(held)

  first_due = @intake.tally.first_due
  @fastest.add(placed.outlines.for_delays, first_due, placed.excerpt)
  for i in 0..@links.size {
    invariant every k in i..@links.size { @links[k] == (old @links)[k] }
    invariant every k in 0..i {
      @links[k].rate == (old @links)[k].rate and @links[k].is_of(@intake.frames)
    }

    @links[i].add(placed.outlines.for_delays, first_due, placed.excerpt)
  }

  take placed.outlines
}

// Returns none if there were no frames.
pub fn Survey.finish(take self) -> LinkAnswer? fails Impossible | Misfit {
  claim if succeeds {
    if result is some(answer) {
      answer.plan.frames == @intake.frames and answer.request == @request
    } else {
      @intake.frames.is_empty()
    }
  }

  // Rule 6: it's refused exactly when no schedule fits, and for the first reason that applies.
  claim fails == not @request.allows(@intake.frames, @links[0].rate)
  claim (fails Impossible(_))
    == is_impossible(@intake.frames, @request.longest_delay(), @request.largest_buffer())
  claim if fails Misfit(:delay_over_limit(slowest)) {
    slowest == @links[0] and slowest.shortest_delay() > geometry.max_micros
  }

  claim if fails Misfit(:too_slow(slowest, peak)) {
    slowest == @links[0] and slowest.shortest_delay() <= geometry.max_micros and every rate: Rate {
      @request.allows(@intake.frames, rate) == is_at_most(peak, rate)
    }
  }

  Survey { request, links, parts, intake: whole, .. } = take self
  slowest = links[0]

  // If the shortest delay is too long, planning still finds out whether any schedule exists.
  shortest = Delay.of(slowest.shortest_delay())
  delay = request.delay else shortest else geometry.max_micros
  buffer = request.buffer else slowest.smallest_buffer()
  proof choice_loses_nothing(request, whole.frames, slowest, delay, buffer)
  plan = try plan_held(parts, Request(buffer, delay, request.compared))

  // What was left out is enough for the link, so it doesn't hold up any higher peak.
  if plan.schedule.peak.exceeds(slowest.rate) {
    if shortest is none { fail Misfit.delay_over_limit(slowest) }
    proof peak_is_lowest_allowed(request, slowest, plan)
    fail Misfit.too_slow(slowest, plan.schedule.peak)
  }

  proof plan_stays_under_all(request, links, plan)
  LinkAnswer { request, plan, links }
}

fn plan_held(take parts: List<HeldPart>, request: Request) -> Answer? fails Impossible {
  spec frames = frames_in(old parts)
  claim if succeeds {
    if result is some(answer) {
      answer.frames == frames and answer.request == request
    } else {
      frames.is_empty()
    }
  }

  claim fails == is_impossible(frames, request.delay, request.buffer)

  var so_far = Progress(request)
  for done, held in take parts {
    invariant so_far.request == request and so_far.intake.frames == frames_in((old parts)[..done])

    _ = so_far.add(held.into_part()) catch _ { panic("a part that was accepted is now refused") }
  }

  so_far.finish()
}
