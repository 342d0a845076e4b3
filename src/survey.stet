// Plans for a link. The delay and the buffer then depend on the whole recording, so its parts are
// measured as they arrive, and held to be planned at the end.
import ./geometry { ByteCount, Delay, Rate }
import ./link { BytesPerSecond, Link }
import ./planner { Impossible }
import ./progress { Answer, Progress, Request }
import ./scanner { HeldPart, Outlines, Part, Reaches }
import ./tally { BadFrame, Tally }

// The plan is for the first rate. A buffer or a delay that's left out is the least that fits it.
pub data LinkRequest { rates: Rates, buffer: ByteCount?, delay: Delay?, compared: List<Delay> }
pub type Rates = List<BytesPerSecond> where it.size > 0

pub type LinkAnswer { pub readonly plan: Answer, pub readonly links: List<Link> }

// Why no schedule fits the link. `peak` is the lowest that the given buffer and delay allow.
pub type Misfit = delay_over_limit(Link) | too_slow(Link, peak: Rate)

// Any recording crosses this in a microsecond, so it only needs a buffer for what's due at once.
const instant = Rate { bytes: geometry.max_bytes, micros: 1 }

pub type Survey {
  pub readonly request: LinkRequest,
  links: List<Link>,
  fastest: Link = Link(instant),
  parts: List<HeldPart> = [],
  pub readonly tally: Tally = Tally {},
}

pub fn Survey.new(request: LinkRequest) -> Survey {
  links = request.rates.map(bytes => Link(Rate { bytes, micros: geometry.micros_per_second }))
  Survey { request, links }
}

// No link, and no row of the table of delays, needs a smaller buffer than the fastest link does.
// The outline for the plan isn't used.
pub fn Survey.reaches(self) -> Reaches {
  Reaches {
    plan: geometry.max_bytes,
    delays: min(@fastest.reach(), @request.buffer else geometry.max_bytes),
  }
}

// Returns the part's memory, to be used again.
pub fn Survey.add(edit self, take part: Part) -> Outlines fails BadFrame {
  // The reaches come by way of other cores, where a proof can't follow them.
  require part.reaches.delays <= @fastest.reach()
  require @links.all(each_link => part.reaches.delays <= each_link.reach())

  before = @tally.total_bytes
  @tally.add(part.tally)
  @parts.push(part.held())

  var outlines = part.into_outlines()
  outlines.for_delays.raise(before)
  @fastest.add(outlines.for_delays, @tally.first_due)
  for edit each_link in @links { each_link.add(outlines.for_delays, @tally.first_due) }
  outlines
}

// Returns none if there were no frames.
pub fn Survey.finish(take self) -> LinkAnswer? fails Impossible | Misfit {
  Survey { request, links, parts, .. } = take self
  slowest = links[0]

  // If the shortest delay is too long, planning still finds out whether any schedule exists.
  shortest = Delay.of(slowest.shortest_delay())
  delay = request.delay else shortest else geometry.max_micros
  buffer = request.buffer else slowest.smallest_buffer()
  plan = try plan_held(parts, Request(buffer, delay, request.compared))

  // What was left out is enough for the link, so it doesn't hold up any higher peak.
  if plan.schedule.peak.exceeds(slowest.rate) {
    if shortest is none { fail Misfit.delay_over_limit(slowest) }
    fail Misfit.too_slow(slowest, plan.schedule.peak)
  }

  LinkAnswer { plan, links }
}

fn plan_held(take parts: List<HeldPart>, request: Request) -> Answer? fails Impossible {
  var so_far = Progress(request)
  for held in take parts {
    // allow(slow-guard): it only loops over the table's rows, once for each part.
    _ = so_far.add(held.into_part()) catch _ { panic("a part that was accepted is now refused") }
  }

  so_far.finish()
}
