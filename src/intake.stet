// The first thing that's done with each part, whether it's planned at once (progress.stet) or
// measured for links and planned later (survey.stet).
import ./frame_list { Frame }
import ./outline { Outline }
import ./scanner { Outlines, Part }
import ./spec/rules { dues_of }
import ./spec/thinning { Excerpt, are_raised }
import ./tally { BadFrame, Tally }

// The parts so far. `frames` has every frame of them, though none is held.
pub type Intake {
  pub readonly tally: Tally = Tally {},
  pub readonly frames: ProofOnly<List<Frame>> = proof_only([]),
}
  claim @tally.is_of(@frames)

pub fn Intake.new() -> Intake {
  claim result.frames.is_empty()

  Intake {}
}

// A part's outlines, with their bytes counted from the start of the recording, and its place there.
pub data Placed { outlines: Outlines, excerpt: ProofOnly<Excerpt> }

pub fn Intake.add(edit self, take part: Part) -> Placed fails BadFrame {
  // Nothing can crash it, short of 2^56 lines.
  claim never panics except [Tally.add]
  claim @frames == if succeeds { old @frames + part.frames } else { old @frames }
  claim if succeeds {
    result.excerpt.dues == dues_of(@frames) and result.excerpt.follows(dues_of(old @frames))
  }

  // Each outline serves anyone who allows at least as much thinning as it had.
  claim if succeeds {
    serves(result.outlines.for_plan, result.excerpt, part.reaches.plan)
      and serves(result.outlines.for_delays, result.excerpt, part.reaches.delays)
  }

  before = @tally.total_bytes
  @tally.add(part.tally)
  proof tally.tallies_add_up(@tally, old @tally, part.tally, @frames, part.frames)
  @frames = proof_only(@frames + part.frames)

  spec (later, scanned, reaches) = (dues_of(part.frames), part.outlines, part.reaches)
  spec added = Excerpt { dues: dues_of(@frames), from: before, to: @tally.total_bytes }
  proof rules.dues_are_sorted(@frames)

  var outlines = part.into_outlines()
  outlines.for_plan.raise(before)
  outlines.for_delays.raise(before)
  proof raised_serves(outlines.for_plan, scanned.for_plan, later, added, reaches.plan)
  proof raised_serves(outlines.for_delays, scanned.for_delays, later, added, reaches.delays)
  Placed { outlines, excerpt: proof_only(added) }
}

pub spec fn serves(points: Outline, excerpt: Excerpt, reach: Int) -> Bool {
  every further: Int {
    if further >= reach { points.is_of(excerpt, further) }
  }
}

proof fn raised_serves(raised: Outline, part: Outline, dues: [Int], added: Excerpt, reach: Int) {
  require part.is_of(Excerpt { dues, to: dues.size }, reach)
  require are_raised(raised.floor, part.floor, added.from),
    are_raised(raised.ceiling, part.ceiling, added.from)
  require thinning.has_part(added.dues, dues, added.from), added.to == added.from + dues.size
  claim serves(raised, added, reach)

  prove every further: Int {
    if further >= reach { raised.is_of(added, further) }
  } by {
    thinning.raised_part_outlines(raised.floor, part.floor, dues, added, :floor, reach, further)
    thinning.raised_part_outlines(
      raised.ceiling, part.ceiling, dues, added, :ceiling, reach, further,
    )
  }
}
