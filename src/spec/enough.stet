// What follows once a rate, a buffer and a start are enough for a recording: a schedule exists, and
// more of any of them is enough too. The guarantees of both plans and links rest on these.
import ../frame_list { Frame }
import ../geometry { Point, Rate }
import ./replay { is_at_most, moves_forward, stays_under }
import ./rules { are_in_order, covers_run, covers_runs, due_at, due_by, dues_of, keeps_up }
import ./thinning { is_sorted }

// Between them, these rule out both of the reasons that `is_impossible` gives.
pub proof fn enough_has_a_schedule(frames: [Frame], rate: Rate, start: Int, buffer: Int) {
  require are_in_order(frames), buffer >= 0
  claim if keeps_up(dues_of(frames), start, rate) { due_by(frames, start) == 0 }
  claim if covers_runs(dues_of(frames), buffer, rate) {
    every time: Int { due_at(frames, time) <= buffer }
  }

  rules.due_by_counts_bytes(frames, start)
  if covers_runs(dues_of(frames), buffer, rate) {
    prove every time: Int { due_at(frames, time) <= buffer } by {
      spec (first, last) = (due_by(frames, time - 1), due_by(frames, time) - 1)
      rules.due_by_counts_bytes(frames, time - 1)
      rules.due_by_counts_bytes(frames, time)
      if first <= last { prove covers_run(dues_of(frames), buffer, rate, first, last) }
    }
  }
}

pub proof fn larger_buffer_covers_runs(dues: [Int], rate: Rate, small: Int, large: Int) {
  require small <= large, covers_runs(dues, small, rate)
  claim covers_runs(dues, large, rate)
}

pub proof fn earlier_start_keeps_up(dues: [Int], rate: Rate, start: Int, earlier: Int) {
  require earlier <= start, keeps_up(dues, start, rate)
  claim keeps_up(dues, earlier, rate)
}

pub proof fn faster_rate_keeps_up(dues: [Int], start: Int, slow: Rate, fast: Rate) {
  require is_at_most(slow, fast), keeps_up(dues, start, slow)
  claim keeps_up(dues, start, fast)
}

pub proof fn faster_rate_covers_runs(dues: [Int], buffer: Int, slow: Rate, fast: Rate) {
  require is_sorted(dues), is_at_most(slow, fast), covers_runs(dues, buffer, slow)
  claim covers_runs(dues, buffer, fast)
}

pub proof fn stays_under_faster(corners: [Point], slow: Rate, fast: Rate) {
  require moves_forward(corners), stays_under(corners, slow), is_at_most(slow, fast)
  claim stays_under(corners, fast)
}

pub proof fn slower_sends_less(slow: Rate, fast: Rate, bytes: Int, micros: Int) {
  require is_at_most(slow, fast), micros >= 0, fast.bytes * micros <= bytes * fast.micros
  claim slow.bytes * micros <= bytes * slow.micros
}
