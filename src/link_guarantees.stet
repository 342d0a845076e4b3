// The rules that compare a link with any plan or schedule.
part of survey

// Rule 11: a plan fits exactly if it has at least the link's shortest delay and smallest buffer.
pub proof fn plan_fits_exactly_if_link_allows(plan: Answer, measured: Link) {
  require measured.is_of(plan.frames)
  claim is_at_most(plan.schedule.peak, measured.rate)
    == (plan.request.delay >= measured.shortest_delay()
      and plan.request.buffer >= measured.smallest_buffer())

  enough_exactly_from_peak(plan, measured.rate)
}

// Nor is such a plan refused.
pub proof fn link_needs_have_a_schedule(
  measured: Link,
  frames: [frame_list.Frame],
  delay: Delay,
  buffer: ByteCount,
) {
  require rules.are_in_order(frames), measured.is_of(frames)
  claim if delay >= measured.shortest_delay() { due_by(frames, start_of(frames, delay)) == 0 }
  claim if buffer >= measured.smallest_buffer() {
    every time: Int { due_at(frames, time) <= buffer }
  }

  enough.enough_has_a_schedule(frames, measured.rate, start_of(frames, delay), buffer)
}

// Rule 6: if any series of stretches fits the link and keeps what was given, the request allows it,
// and so `Survey.finish` doesn't refuse.
pub proof fn fitting_schedule_is_allowed(
  request: LinkRequest,
  frames: [frame_list.Frame],
  delay: Delay,
  buffer: ByteCount,
  corners: [Point],
  rate: Rate,
) {
  require delay == (request.delay else delay), buffer == (request.buffer else buffer)
  require rules.are_in_order(frames), rules.fits(corners, dues_of(frames), buffer)
  require corners[0].time == start_of(frames, delay), stays_under(corners, rate)
  claim request.allows(frames, rate)

  rules.dues_are_sorted(frames)
  rules.fitting_rate_is_enough(corners, dues_of(frames), buffer, rate)
  enough.earlier_start_keeps_up(
    dues_of(frames),
    rate,
    start_of(frames, delay),
    start_of(frames, request.longest_delay()),
  )
}

proof fn enough_exactly_from_peak(plan: Answer, rate: Rate) {
  spec (dues, start) = (dues_of(plan.frames), start_of(plan.frames, plan.request.delay))
  claim is_enough(rate, dues, start, plan.request.buffer) == is_at_most(plan.schedule.peak, rate)

  progress.peak_is_enough(plan)
  rules.dues_are_sorted(plan.frames)
}

// Whether each is as given, or else the least that the link allows, within its limit.
spec fn LinkRequest.chooses(self, slowest: Link, delay: Int, buffer: Int) -> Bool {
  buffer == (@buffer else slowest.smallest_buffer())
    and if @delay is some(given) {
      delay == given
    } else {
      delay == min(slowest.shortest_delay(), geometry.max_micros)
    }
}

proof fn choice_loses_nothing(
  request: LinkRequest,
  frames: [frame_list.Frame],
  slowest: Link,
  delay: Delay,
  buffer: ByteCount,
) {
  spec (longest, largest) = (request.longest_delay(), request.largest_buffer())

  require rules.are_in_order(frames), slowest.is_of(frames), request.chooses(slowest, delay, buffer)

  claim request.allows(frames, slowest.rate)
    == (delay >= slowest.shortest_delay() and buffer >= slowest.smallest_buffer())
  claim is_impossible(frames, delay, buffer) == is_impossible(frames, longest, largest)
  claim not (request.allows(frames, slowest.rate) and is_impossible(frames, delay, buffer))

  link_needs_have_a_schedule(slowest, frames, delay, buffer)
}

proof fn peak_is_lowest_allowed(request: LinkRequest, slowest: Link, plan: Answer) {
  spec (frames, delay, buffer) = (plan.frames, plan.request.delay, plan.request.buffer)

  require slowest.is_of(frames), request.chooses(slowest, delay, buffer)
  require slowest.shortest_delay() <= geometry.max_micros, not request.allows(frames, slowest.rate)

  claim every rate: Rate {
    request.allows(frames, rate) == is_at_most(plan.schedule.peak, rate)
  } by {
    spec (dues, start) = (dues_of(frames), start_of(frames, delay))
    spec earliest = start_of(frames, request.longest_delay())
    enough_exactly_from_peak(plan, rate)
    if is_enough(rate, dues, start, buffer) {
      // The request allows at least the delay that was chosen.
      enough.earlier_start_keeps_up(dues, rate, start, earliest)

      // It allows at least that buffer too.
      enough.larger_buffer_covers_runs(dues, rate, buffer, request.largest_buffer())
    } else if request.allows(frames, rate) {
      // A faster rate is enough for what was left out, and a slower one would have let the link
      // fit.
      if is_at_most(slowest.rate, rate) {
        if request.delay is none { enough.faster_rate_keeps_up(dues, start, slowest.rate, rate) }
        if request.buffer is none {
          enough.faster_rate_covers_runs(dues, buffer, slowest.rate, rate)
        }
      } else {
        enough.faster_rate_keeps_up(dues, earliest, rate, slowest.rate)
        enough.faster_rate_covers_runs(dues, request.largest_buffer(), rate, slowest.rate)
      }
    }
  }
}

proof fn plan_stays_under_all(request: LinkRequest, links: [Link], plan: Answer) {
  require request.is_measured_by(links, plan.frames), is_at_most(plan.schedule.peak, links[0].rate)
  claim every i, each_link in links {
    stays_under(plan.schedule.stretches.corners, each_link.rate)
  } by {
    prove request.rates[0] <= request.rates[i]
    enough.stays_under_faster(plan.schedule.stretches.corners, plan.schedule.peak, each_link.rate)
  }
}
