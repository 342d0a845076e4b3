// Which inputs the command refuses, and which line it names.
import server/scenarios { run_command, write_file }
import ../geometry
import ../main { with_tool }
import ./answers { refusal }

// Each frame takes two lines, and about 85 bytes.
fn spaced_frames(count: Size) -> Text {
  List.filled_by(count, i => "{i} 1 # {"padding".repeat(10)}\n\n").join("")
}

test "it exits with 2 for bad input" with scenarios {
  with_tool(() => {
    expect run_command("x -b 1") == refusal(2, "\"x\": no such file or folder")
    expect run_command("-b 1", input: "# none\n") == refusal(2, "the input has no frames")
    expect run_command("-b 1", input: "1 1\n\n0 1\n")
      == refusal(2, "line 3: this frame is due earlier than the one before it")
    expect run_command("-b 1", input: "0 1\n0.0000001 1\n")
      == refusal(2, "line 2: the due time is finer than a microsecond")
    expect run_command("-b 1M", input: "# 30 a second\n0 100\n0.0333333 100\n")
      == refusal(2, "line 3: the due time is finer than a microsecond")
    expect run_command("-b 1", input: "0 1000000000000000000\n1 1\n")
      == refusal(2, "line 2: the recording is larger than 10^18 bytes")
  })
}

test "in an input of several parts, it names the first bad line" with scenarios {
  lines = spaced_frames(3000)
  with_tool(() => {
    expect run_command("-b 1", input: lines).stdout.contains("3000 bytes in 3,000 frames")
    expect run_command("-b 1", input: "{lines}0 1\nbad\n{lines}bad\n")
      == refusal(2, "line 6001: this frame is due earlier than the one before it")
    expect run_command("-b 1", input: "{lines}0.0000001 1\n{lines}")
      == refusal(2, "line 6001: the due time is finer than a microsecond")
  })
}

test "a file that's read in parts gives the same plan or refusal as a pipe" with scenarios {
  lines = spaced_frames(1500)
  nearly_full = "0 {geometry.max_bytes - 1000}\n{lines}bad"
  with_tool(() => {
    for text in ["\u{feff}{lines}", "{lines}{lines}bad", "{lines}bad\n{lines}", nearly_full] {
      write_file("long", text)
      expect run_command("long -b 1") == run_command("-b 1", input: text)
      expect run_command("long -r 1") == run_command("-r 1", input: text)
    }

    expect run_command("long -b 1")
      == refusal(2, "line 2002: the recording is larger than 10^18 bytes")
  })
}
