// Finds the run of frames that most exceeds what a rate carries meanwhile. That excess is the
// buffer which the rate needs, whether it's a link's rate or the lowest peak for a delay.
part proofs/runs

import ./geometry { Point, Rate, height }
import ./outline { Outline }
import ./spec/taut { are_in_time }
import ./spec/thinning { byte_level, is_on, is_rising, level }

// Consecutive frames, from the ceiling's point before the first to the floor's point after the
// last.
pub data Run { from: Point, to: Point }

// By how much it exceeds what's carried at this rate meanwhile, times `rate.micros`.
pub fn Run.excess(self, rate: Rate) -> i128 { height(@to, rate) - height(@from, rate) }

// Whether every other run of bytes has less excess, or as much and ends later or is longer.
pub spec fn Run.is_hardest(self, dues: [Int], rate: Rate) -> Bool {
  is_on(dues, :ceiling, @from)
    and is_on(dues, :floor, @to)
    and @from.bytes < @to.bytes
    and every last in 0..dues.size {
      every first in 0..last + 1 { @beats_bytes(dues, rate, first, last) }
    }
}

pub spec fn Run.beats_bytes(self, dues: [Int], rate: Rate, first: Int, last: Int) -> Bool {
  excess = byte_level(dues, last, rate) + rate.micros - byte_level(dues, first, rate)
  @beats(rate, excess, first, last + 1)
}

spec fn Run.beats(self, rate: Rate, excess: Int, from: Int, to: Int) -> Bool {
  own = level(@to, rate) - level(@from, rate)
  own > excess or (own == excess and (@to.bytes < to or (@to.bytes == to and @from.bytes >= from)))
}

// `lowest` is where the hardest run to any later deadline starts, unless it starts later.
pub data Search { lowest: Point, hardest: Run, excess: i128 }

// Goes through one more part, given the lowest start and the hardest run from before it. At a tie,
// the later start and the earlier end are kept. It's inline so that a caller who only wants the
// excess doesn't pay for keeping the points.
pub inline fn search(part: Outline, earlier: Point, so_far: Run, rate: Rate) -> Search {
  proved require can_follow(part, earlier, so_far)
  claim is_lowest_kept(result.lowest, earlier, part.ceiling, part.ceiling.size, rate)
  claim is_hardest_kept(result.hardest, so_far, earlier, part, part.floor.size, rate)
  claim result.excess == result.hardest.excess(rate)

  var from = earlier, low = height(earlier, rate), next: Size = 0
  var hardest = so_far, worst = so_far.excess(rate)
  for done, to in part.floor {
    // The hardest run to a deadline starts at the lowest point up to it.
    invariant is_lowest_kept(from, earlier, part.ceiling, next, rate) and low == level(from, rate)
    invariant next == 0 or (done > 0 and part.ceiling[next - 1].time <= part.floor[done - 1].time)
    invariant done == 0
      or next == part.ceiling.size
      or part.ceiling[next].time > part.floor[done - 1].time
    invariant is_hardest_kept(hardest, so_far, earlier, part, done, rate)
    invariant worst == hardest.excess(rate)

    // Working this out after the inner loop is measurably slower.
    end = height(to, rate)
    while next < part.ceiling.size and part.ceiling[next].time <= to.time {
      invariant is_lowest_kept(from, earlier, part.ceiling, next, rate) and low == level(from, rate)

      start = height(part.ceiling[next], rate)
      if start <= low { (from, low) = (part.ceiling[next], start) }
      next += 1
    }

    excess = end - low
    if excess > worst { (hardest, worst) = (Run { from, to }, excess) }
  }

  Search { lowest: from, hardest, excess: worst }
}
