// The spec's rules, worked out slowly from the frames. It calls none of the program's code.
import ./samples { Frame }

pub fn start_time(frames: [Frame], delay: Int) -> Int { (frames.first()?.due else 0) - delay }

pub fn due_by(frames: [Frame], time: Int) -> Int {
  frames.sum(frame => if frame.due <= time { frame.size } else { 0 })
}

pub fn most_due_at_once(frames: [Frame]) -> Int {
  frames.map(frame => due_by(frames, frame.due) - due_by(frames, frame.due - 1)).max() else 0
}

pub fn has_schedule(frames: [Frame], delay: Int, buffer: Int) -> Bool {
  due_by(frames, start_time(frames, delay)) == 0 and most_due_at_once(frames) <= buffer
}
