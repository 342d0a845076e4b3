// What a recording takes of a link: the shortest delay and the smallest buffer with which a plan
// fits it, and the run of frames to blame. They're worked out a part of the recording at a time.
//
// Neither depends on the other. The delay is set by the deadline that's furthest above a line at
// the link's rate, and the buffer by the run of frames that rises furthest from such a line.
part proofs/link

import ./frame_list
import ./geometry { ByteCount, DueTime, Point, Rate, height }
import ./outline { Outline }
import ./runs { Run, is_hardest_kept, is_lower, is_lowest_kept }
import ./spec/rules { covers_run, covers_runs, keeps_up }
import ./spec/taut { are_in_time }
import ./spec/thinning {
  Excerpt, byte_level, can_drop, climb_left, is_on, is_rising, is_sorted, level, uphill,
}

pub type BytesPerSecond = Int where 1 <= it <= geometry.max_bytes

pub type LinkRate = Rate where it.bytes > 0

pub type Link {
  pub readonly rate: LinkRate,

  // The most that's overdue if sending starts with no delay, times `rate.micros`.
  backlog: i128 = 0,
  pub readonly hardest: Run? = none,

  // Where the hardest run to any later deadline starts, unless it starts later.
  lowest: Point? = none,
  pub readonly dues: ProofOnly<List<Int>> = proof_only([]),
  pub readonly first_due: ProofOnly<DueTime> = proof_only(0),
}
  claim if @hardest is some(run) { run.is_hardest(@dues, @rate) } else { @dues.is_empty() }
  claim if @lowest is some(point) { is_lowest(point, @dues, @rate) } else { @dues.is_empty() }
  claim is_backlog(@backlog, @dues, @first_due, @rate) and is_sorted(@dues)

pub spec fn Link.is_of(self, frames: [frame_list.Frame]) -> Bool {
  @dues == rules.dues_of(frames) and (frames.is_empty() or @first_due == frames[0].due)
}

pub fn Link.new(rate: LinkRate) -> Link {
  claim result.rate == rate and result.dues.is_empty()

  Link { rate }
}

// In microseconds. It may be beyond the limit on a delay.
pub fn Link.shortest_delay(self) -> i128 {
  claim never panics
  claim result >= 0 and every delay: Int {
    if delay >= 0 {
      keeps_up(@dues, @first_due - delay, @rate) == (delay >= result)
    }
  }

  (@backlog + @rate.bytes - 1) / @rate.bytes
}

pub fn Link.smallest_buffer(self) -> ByteCount {
  claim never panics
  claim every buffer: Int {
    if buffer >= 0 { covers_runs(@dues, buffer, @rate) == (buffer >= result) }
  }

  run = @hardest else return 0
  Int((run.excess(@rate) + @rate.micros - 1) / @rate.micros)
}

// How far later parts may be thinned. It stays valid, since the excess only grows.
pub fn Link.reach(self) -> ByteCount {
  run = @hardest else return 0
  Int(run.excess(@rate) / @rate.micros)
}

pub fn Link.add(edit self, part: Outline, first_due: DueTime, added: ProofOnly<Excerpt>) {
  proved require added.follows(@dues), part.is_of(added, @reach())
  proved require @dues.is_empty() or first_due == @first_due
  claim @dues == added.dues and @first_due == first_due and @rate == old @rate
  claim never panics

  spec step = Step { earlier: @dues, added, reach: @reach(), rate: @rate }
  proof thinning.last_byte_is_kept(part.floor, added, step.reach)
  if not part.floor.is_empty() {
    earlier = @lowest else part.ceiling[0]
    so_far = @hardest else Run { from: earlier, to: earlier }
    runs.Search { lowest, hardest, .. } = runs.search(part, earlier, so_far, @rate)
    backlog = raised_backlog(@backlog, part.floor, first_due, @rate)
    proof {
      prove every i in 0..added.dues.size { is_below(lowest, added.dues, step.rate, i) } by {
        lowest_is_below(step, part, earlier, lowest, i)
      }

      prove every last in 0..added.dues.size {
        every first in 0..last + 1 { hardest.beats_bytes(added.dues, step.rate, first, last) }
      } by {
        hardest_beats(step, part, earlier, so_far, hardest, first, last)
      }

      hardest_is_a_run(step, part, earlier, so_far, hardest)
      prove hardest.is_hardest(added.dues, step.rate)
      prove every i in 0..added.dues.size {
        overdue(added.dues, first_due, step.rate, i) <= backlog
      } by {
        backlog_covers(step, part, first_due, backlog, i)
      }
    }

    (@lowest, @hardest, @backlog) = (lowest, hardest, backlog)
  }

  (@dues, @first_due) = (proof_only(added.dues), proof_only(first_due))
}

fn raised_backlog(so_far: i128, floor: [Point], first_due: DueTime, rate: Rate) -> i128 {
  spec base = -rate.bytes * first_due
  claim result >= so_far and every point in floor { result >= level(point, rate) - base }
  claim result == so_far or any point in floor { result == level(point, rate) - base }

  origin = height(Point { time: first_due, bytes: 0 }, rate)
  var backlog = so_far
  for point in floor { backlog = max(backlog, height(point, rate) - origin) }
  backlog
}
