import random
import ./model { plenty }
import ./samples { Frame, Small, Steps, bursty_frames, collect_in_parts, frames_after }

fn link_answer(frames: [Frame], request: LinkRequest, cuts: u32) -> LinkAnswer {
  var rng = random.new(cuts)
  frames_per_part = 1 + rng.below(frames.size)
  done = collect_in_parts(Survey(request), frames, frames_per_part, edit rng)
  done.finish() else panic("there are frames")
}

fn fits(frames: [Frame], delay: Int, buffer: Int, rate: Int) -> Bool {
  model.keeps_up(frames, delay, buffer, rate, 1_000_000)
}

// The samples' frames are a few microseconds apart.
fn link_rate(quarters: Small, odd: Small) -> BytesPerSecond { (1 + quarters) * 250_000 + odd % 3 }

test "it plans or refuses as the slow model does" (
  steps: Steps,
  seed: u32,
  cuts: u32,
  speed: (Small, Small),
  wait: Small?,
  room: Small?,
) {
  rate = link_rate(speed.0, speed.1)
  (delay, buffer) = (wait.map(n => Delay(n * n)), room.map(n => ByteCount(n * n)))
  request = LinkRequest { rates: [rate, 3 * rate], buffer, delay, compared: [0, 1, 500] }
  for frames in [frames_after([samples.Step { gap: 0, size: 0 }] + steps), bursty_frames(seed)] {
    (longest, largest) = (delay else plenty, buffer else plenty)
    if not model.has_schedule(frames, longest, largest) {
      expect link_answer(frames, request, cuts) fails Impossible(_)
    } else if fits(frames, longest, largest, rate) {
      expect_model_answer(frames, request, link_answer(frames, request, cuts))
    } else {
      lowest = model.least(1, plenty, faster => fits(frames, longest, largest, faster))
      expect link_answer(frames, request, cuts) fails Misfit(:too_slow(slowest, peak))
        and slowest.rate.bytes == rate
        and peak.bytes_per_second() == lowest
    }
  }
}

fn expect_model_answer(frames: [Frame], request: LinkRequest, answer: LinkAnswer) {
  delays = request.rates.map(rate => model.shortest_delay(frames, rate, 1_000_000))
  buffers = request.rates.map(rate => model.smallest_buffer(frames, rate, 1_000_000))
  expect answer.links.map(row => Int(row.shortest_delay())) == delays
  expect answer.links.map(row => Int(row.smallest_buffer())) == buffers

  (delay, buffer) = (request.delay else delays[0], request.buffer else buffers[0])
  expect answer.plan.request == Request(buffer, delay, request.compared)
  corners = answer.plan.schedule.stretches.unpack()
    .map(corner => model.Corner { time: corner.time, bytes: corner.bytes })
  expect corners == model.taut_string(frames, delay, buffer)
  expect answer.plan.schedule.peak.bytes_per_second() <= request.rates[0]
}

test "the shortest delay and smallest buffer fit, and nothing less does" (
  seed: u32,
  cuts: u32,
  speed: (Small, Small),
) {
  frames = bursty_frames(seed)
  open = LinkRequest {
    rates: [link_rate(speed.0, speed.1)],
    buffer: none,
    delay: none,
    compared: [],
  }

  Request { buffer, delay, .. } = link_answer(frames, open, cuts).plan.request
  _ = link_answer(frames, LinkRequest { ..open, buffer, delay }, cuts)
  if delay > 0 {
    sooner = LinkRequest { ..open, buffer: geometry.max_bytes, delay: delay - 1 }
    expect link_answer(frames, sooner, cuts) fails _
  }

  smaller = LinkRequest { ..open, buffer: buffer - 1, delay: geometry.max_micros }
  expect link_answer(frames, smaller, cuts) fails _
}
