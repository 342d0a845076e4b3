// Recordings for the tests of several modules.
import ./recording { Recording }

pub data Frame { due: Int, size: Int }

pub fn frames_of(pairs: [(Int, Int)]) -> List<Frame> {
  pairs.map(((due, size)) => Frame { due, size })
}

pub fn recording_of(frames: [Frame]) -> Recording {
  var recording = Recording()
  for frame in frames {
    recording.add_frame(frame.due, frame.size) catch _ { panic("a sample has a bad frame") }
  }

  recording
}

// Small numbers make ties, empty frames and points in a line common.
pub type Small = Int where 0 <= it <= 12
pub data Step { gap: Small, size: Small }
pub type Steps = List<Step> where it.size <= 30

pub fn frames_after(steps: [Step]) -> List<Frame> {
  var frames = List<Frame>(), due = -20
  for step in steps {
    due += step.gap
    frames.push(Frame { due, size: step.size })
  }

  frames
}
