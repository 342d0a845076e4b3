// Recordings for the tests of several modules.
import random
import ./geometry { Point }
import ./input
import ./outline { Outline }
import ./plain/recording { Recording }
import ./scanner { Outlines, Scanner }
import ./spec/thinning { Excerpt }

pub const one_burst = "0 1000\n1 200\n2 200\n3 4000\n4 4000\n5 200\n6 200\n"
pub const steady = "0 1000\n4 4000\n9 5000\n"

pub data Frame { due: Int, size: Int }

pub fn frames_of(pairs: [(Int, Int)]) -> List<Frame> {
  pairs.map(((due, size)) => Frame { due, size })
}

pub fn recording_of(frames: [Frame]) -> Recording {
  var recording = Recording()
  for frame in frames {
    recording.add_frame(frame.due, frame.size) catch _ { panic("a sample has a bad frame") }
  }

  recording
}

pub fn points(pairs: [(Int, Int)], time_unit: Int = 1) -> List<Point> {
  pairs.map(((time, bytes)) => Point { time: time * time_unit, bytes })
}

pub fn line_of(frame: Frame, places: Int = 6, separator: Str = ",", ending: Str = "\n") -> Text {
  (sign, micros) = (if frame.due < 0 { "-" } else { "" }, frame.due.abs())
  fraction = (micros % 1_000_000).zero_pad(6)
  "{sign}{micros / 1_000_000}.{fraction[..places]}{separator}{frame.size}{ending}"
}

// Scans the frames' lines as the cores would, and hands them on a part at a time.
pub fn collect_in_parts<T: input.Collector + Owned>(
  take so_far: T,
  frames: [Frame],
  frames_per_part: Size,
  edit rng: random.Rng,
) -> T {
  var scanning = Scanner(), spare = Outlines {}
  for part in frames.chunks(frames_per_part) {
    scanning.start(so_far.allowed_reaches(), spare)
    for lines in part.chunks(1 + rng.below(4000)) {
      scanning.add_lines(lines.map(frame => line_of(frame)).join(""))
    }

    spare = so_far.collect(scanning.finish())
  }

  so_far
}

// Small numbers make ties, empty frames and points in a line common.
pub type Small = Int where 0 <= it <= 12
pub data Step { gap: Small, size: Small }
pub type Steps = List<Step> where it.size <= 30

pub fn frames_after(steps: [Step]) -> List<Frame> {
  var frames = List<Frame>(), due = -20
  for step in steps {
    due += step.gap
    frames.push(Frame { due, size: step.size })
  }

  frames
}

// Slides and motion in turn, which gives a string with many corners.
pub fn bursty_frames(seed: u32) -> List<Frame> {
  var rng = random.new(seed), frames = List<Frame>(), due = 0, is_busy = false
  for _ in 0..60 {
    if rng.below(6) == 0 { is_busy = not is_busy }
    due += rng.below(5)
    frames.push(Frame { due, size: rng.below(if is_busy { 30 } else { 4 }) })
  }

  frames
}

// Cuts the frames into parts of random lengths, even within a deadline.
pub fn parts_of(frames: [Frame], seed: u32) -> List<Outline> {
  var rng = random.new(seed), parts: List<Outline> = [Outline {}], total = 0
  longest = 1 + rng.below(60)
  for frame in frames {
    if rng.below(longest) == 0 { parts.push(Outline {}) }
    if frame.size > 0 {
      parts[parts.size - 1].add_deadline(frame.due, total, total + frame.size)
    }

    total += frame.size
  }

  parts
}

// The same frames, with numbers near the limits.
pub fn enlarged(frames: [Frame]) -> List<Frame> {
  scale = geometry.max_bytes / 400
  frames.map(frame => Frame { due: frame.due * scale, size: frame.size * scale + frame.due.abs() })
}

// Only proofs read an excerpt.
pub fn no_excerpt() -> ProofOnly<Excerpt> { proof_only(Excerpt {}) }
