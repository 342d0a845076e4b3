// What the command does when its input arrives slowly.
import random
import server/scenarios { CommandResult, HostProcess, run_command, start_command }
import ../main { with_tool }
import ../samples { Frame, Small, bursty_frames }
import ./answers { wrong_fields }

// Each is a bad line, once it follows a frame that has some bytes.
table Mistake  | line: Str {
  wrong_fields | "time"
  bad_time     | "time size"
  too_precise  | "9.0000001 1"
  bad_size     | "9 1K"
  lone_cr      | "9 1 #\r9 1"
  other_break  | "9 1 #\u{2028}9 1"
  late_mark    | "\u{feff}9 1"
  out_of_order | "-1 1"
  too_large    | "9 1000000000000000000"
}

// What a command has done a second from now. It's none if it's still running.
fn result_in_a_second(process: HostProcess) -> CommandResult? {
  exit_code = try process.wait_for_exit(1s)
  CommandResult { exit_code, stdout: process.stdout(), stderr: process.stderr() }
}

// Sends the text in random bits, with pauses from none to minutes, and ends on its last byte.
fn send_unevenly(process: HostProcess, text: [u8], edit rng: random.Rng) {
  var at = 0
  longest = 1 << rng.below(9)
  while at < text.size {
    expect process.wait_for_exit(Duration.from_ms(rng.below(1 << rng.below(18)))) is none
    end = min(at + 1 + rng.below(longest), text.size)
    process.type_bytes(text[at..end])
    at = end
  }
}

test "a bad line is reported within a second, though the input stays open" with scenarios {
  with_tool(() => {
    process = start_command(each("-b 1K", "-r 1K"))
    process.type_text("0 1\nbad\n")
    expect result_in_a_second(process) == wrong_fields(2)
  })
}

test "a pause isn't the end of a line" with scenarios {
  (before, after) = each(("0 1\r", "\n"), ("1 30", "00\n"))
  with_tool(() => {
    process = start_command("-b 3K")
    process.type_text(before)
    expect process.wait_for_exit(1h) is none
    process.type_text(after)
    process.close_input()
    expect result_in_a_second(process) == run_command("-b 3K", input: before + after)
  })
}

test "however the input is paced, the answer is the same, and a bad line's comes within a second" (
  seed: u32,
  count: Small,
  mistake: Mistake?,
) with scenarios {
  var rng = random.new(seed)
  options = ["-b 99", "-b 20", "-r 9", "-r 9 -b 40"][rng.below(4)]
  var text: Text = ["0 1\n", "\u{feff}0 1\r\n"][rng.below(2)]
  for frame in bursty_frames(seed).first_items(3 * count) {
    ending = ["\n", "\r\n", " # Å…\n", "\n\n"][rng.below(4)]
    in_millis = Frame { ..frame, due: frame.due * 1000 }
    text.add(samples.line_of(in_millis, places: 3, separator: " ", ending: ending))
  }

  text.add(if mistake is some(bad) { "{bad.line}\n" } else { ["", "9 1", "9 1\r"][rng.below(3)] })
  with_tool(() => {
    process = start_command(options)
    send_unevenly(process, text, edit rng)
    if mistake is none {
      expect process.wait_for_exit(1h) is none
      process.close_input()
    }

    expect result_in_a_second(process) == run_command(options, input: text)
  })
}
