import random
import ./frame_list { Frame }

// Parses the lines as one streak. If that works, it has to agree with parsing them one by one.
fn is_accepted(lines: [u8]) -> Bool {
  shape = Layout.of_line(lines.cut('\n').0) else return false
  text = concat(["9".repeat(lead_in - 1), "\n", lines, "9".repeat(100)])
  var parser = StreakParser(), out = Deadlines {}
  end = parser.take_lines(text, lead_in, shape)
  streak = parser.parse(shape, 7, edit out, 3) else return false

  var plain = Tally {}, frames = List<(Frame, Int)>()
  plain.add_lines(text[lead_in..end], (frame, before) => frames.push((frame, before)))
  expect streak.tally == plain
  for i, (frame, before) in frames {
    expect out.times[3 + i] == u32.wrap(frame.due) and out.totals[3 + i] == 7 + before + frame.size
  }

  gaps = List.filled_by(frames.size - 1, i => frames[i + 1].0.due - frames[i].0.due)
  expect gaps.min() == streak.gaps.least and gaps.max() == streak.gaps.most
  expect streak.is_strict == (not gaps.has(0) and frames.all(((frame, _)) => frame.size > 0))
  true
}

fn uniform_lines(edit rng: random.Rng, count: Size) -> List<u8> {
  places = rng.below(7)
  indent = ["", " "][rng.below(2)]
  separator = [",", " ", "\t", ", "][rng.below(4)]
  ending = ["\n", "\r\n"][rng.below(2)]
  whole_digits = 4 + rng.below(9 - places)
  least_step = rng.below(2)

  var text = "", ticks = rng.below(10.pow(whole_digits - 4)) * 10.pow(4 + places)
  for _ in 0..count {
    ticks += least_step + rng.below(2 * 10.pow(places))
    whole = (ticks / 10.pow(places)).zero_pad(whole_digits)
    fraction = if places == 0 { "" } else { ".{(ticks % 10.pow(places)).zero_pad(places)}" }
    size = least_step + rng.below(10.pow(1 + rng.below(6)) - 1)
    text.add("{indent}{whole}{fraction}{separator}{size}{ending}")
  }

  text.into_bytes()
}

test "lines that share a layout are read as they are one by one" (seed: u32) {
  var rng = random.new(seed)
  count = 2 + rng.below(1 << rng.below(11))
  expect is_accepted(uniform_lines(edit rng, count))
}

test "damaged lines are refused, or read as they are one by one" (seed: u32) {
  var rng = random.new(seed)
  count = 2 + rng.below(40)
  lines = uniform_lines(edit rng, count)
  for _ in 0..20 {
    var damaged = copy lines
    for _ in 0..=rng.below(2) {
      at = rng.below(damaged.size)
      byte = if rng.below(3) == 0 { u8(rng.below(256)) } else { "019 \t,.#-:/\r\n"[rng.below(13)] }
      match rng.below(3) {
        0 => damaged[at] = byte
        1 => damaged.insert(at, byte)
        else => damaged.remove(at)
      }
    }

    _ = is_accepted(damaged)
  }
}

test "every byte is tried in every place of a line" {
  for lines in ["1.25,7\n2.50,310\n9.75,42\n", "1 7\r\n2 310\r\n9 42\r\n"] {
    for at in lines.find_or_end('\n')..lines.find_or_end('9') {
      for byte in 0..256 {
        _ = is_accepted(concat([lines[..at], [u8(byte)], lines[at + 1..]]))
      }
    }
  }
}

test "the shortest lines fill a streak" {
  expect is_accepted("0 1\n".repeat(1000))
  expect not is_accepted("0 1" + "\n".repeat(1000))
}

test "numbers that are too large for a streak are left to the plain parser" {
  expect is_accepted("0000 1\n2147 9999999\n")
  expect not is_accepted(each("0000 1\n2148 1\n", "0000 1\n4295 1\n", "0 1\n1 10000000\n"))
  expect not is_accepted("0 9999999\n".repeat(each(215, 430)))
}

test "a line has no layout if others like it could be refused, or mean something else" {
  for line in ["", "1", "-1 2", "1 2 #3", "1 2 ", "0.0000000 1", "1000000000000 1"] {
    expect Layout.of_line(line) is none
  }
}
