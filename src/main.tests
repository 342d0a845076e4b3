// These tests run the real main on a simulated machine, and plan for a buffer. The tests of the
// rest of the command are in command/, by subject.
import server/scenarios { CommandResult, run_command }
import ./command/answers { numbers_in, refusal }
import ./model
import ./samples { Frame, Small, bursty_frames }

const lesson = "0 1000\n1 1000\n2 1000\n3 10000\n4 10000\n5 1000\n"

const lesson_stretches = """
  from (s)    to (s)  bytes  bytes/s
  0.000000  4.000000  13000     3250
  4.000000  5.000000  10000    10000
  5.000000  6.000000   1000     1000

  """

const lesson_summary = """
  recording  24000 bytes in 6 frames
  buffer     10000 bytes
  delay      1 s
  stretches  3
  peak rate  10000 bytes/s

  delay (s)  lowest peak (bytes/s)  buffer needed (bytes)
        0.5                   5112                  14889
          1                   4600                  15400
          2                   3834                  16167
          5                   2556                  17445
         10                   1643                  18358
         30                    686                  20572

  """

pub fn with_tool(files: [(Str, [u8])] = [("lesson", lesson)], scene: fn()) {
  scenarios.run(main, autostart: false, files: files, scene)
}

test "it plans from a file or from standard input" with scenarios {
  with_tool(() => {
    whole = CommandResult { stdout: "{lesson_stretches}\n{lesson_summary}" }
    expect run_command("lesson --buffer 10000") == whole
    expect run_command("-b 10K -d 1000ms", input: lesson) == whole
    expect run_command("- -b 10K", input: lesson.trim().replace("\n", "\r\n")) == whole
    expect run_command("-b 10K", input: "\u{feff}{lesson}") == whole
    expect run_command("lesson -b 10K --summary") == CommandResult { stdout: lesson_summary }
  })
}

test "the lines of one input may each be written differently" with scenarios {
  stdout = """
    from (s)    to (s)  bytes  bytes/s
    0.000000  3.000000   4048     1350
    3.000000  4.000000   1952     1952

    recording  6000 bytes in 5 frames
    buffer     2048 bytes
    delay      1 s
    stretches  2
    peak rate  1952 bytes/s

    delay (s)  lowest peak (bytes/s)  buffer needed (bytes)
          0.5                   2000                   2000
            1                   1500                   2500
            2                   1200                   2800
            5                    750                   3750
           10                    462                   4616
           30                    182                   5455

    """
  with_tool(() => {
    frames = "\u{feff}-0.5,1000\n\t0.5 , 1000\n1.500000000\t2000\n2.5 2000\n4 0\n"
    expect run_command("- -b 2KiB", input: frames) == CommandResult { stdout }
  })
}

test "--compare chooses the delays, which are listed once each and in order" with scenarios {
  with_tool(() => {
    output = run_command("lesson -b 10K -d 2s -c 1m -c 0s -c 60s").stdout
    expect output.lines().last_items(4).join("\n") == """
      delay (s)  lowest peak (bytes/s)  buffer needed (bytes)
              0                      -                      -
              2                   3834                  16167
             60                    370                  22154
      """
  })
}

test "the delay counts from the first frame, whatever its due time" with scenarios {
  with_tool(() => {
    from_zero = run_command("-b 9", input: "0 5\n0.5 9")
    expect from_zero.exit_code == 0
    expect run_command("-b 9", input: "-0.25 5\n0.25 9") == from_zero
    expect run_command("-b 9", input: "1800000000 5\n1800000000.5 9") == from_zero
  })
}

test "the extremes are printed in full" with scenarios {
  with_tool(() => {
    fastest = run_command("-b 1000P -d 1us", input: "0 1000000000000000000").stdout
    expect fastest.lines()[1]
      == "0.000000  0.000001  1000000000000000000  1000000000000000000000000"
    longest = run_command("-b 1 -d 1000000000000s", input: "-1000000000000 0\n1000000000000 1")
    expect longest.stdout.lines()[1].trim() == "0.000000  3000000000000.000000      1        1"
    silent = run_command("-b 0 -d 0s", input: "0 0\n1 0").stdout
    expect silent.contains("stretches  0\npeak rate  0 bytes/s\n")
  })
}

test "it exits with 1 if no schedule exists" with scenarios {
  with_tool(() => {
    expect run_command("lesson -b 9999")
      == refusal(1, "no schedule exists: the buffer has to hold at least 10000 bytes")
    expect run_command("lesson -b 10K -d 0s")
      == refusal(1, "no schedule exists: bytes are due at the start, so --delay can't be 0")
    expect run_command("-b 1099", input: "0 100\n1 600\n1 500\n2 1000\n")
      == refusal(1, "no schedule exists: the buffer has to hold at least 1100 bytes")
    expect run_command("-b 1M -d 0s", input: "5 100\n6 100\n")
      == refusal(1, "no schedule exists: bytes are due at the start, so --delay can't be 0")
  })
}

test "what it prints is the model's string" (seed: u32, wait: Small, spare: Small, scale: Small)
    with scenarios {
  frames = bursty_frames(seed)
    .map(frame => Frame { due: frame.due * 1000, size: frame.size * 7.pow(scale) })
  (delay, buffer) = ((1 + wait) * 1000, model.most_due_at_once(frames) + spare * 7.pow(scale))
  lines = frames.map(frame => samples.line_of(frame, separator: " ")).join("")
  corners = model.taut_string(frames, delay, buffer)
  rows: List<List<Int>> = List.filled_by(corners.size - 1, i => {
    (from, to) = (corners[i].time - corners[0].time, corners[i + 1].time - corners[0].time)
    bytes = corners[i + 1].bytes - corners[i].bytes
    [from, to, bytes, (bytes * 1000).ceil_div((to - from) / 1000)]
  })

  with_tool(() => {
    output = run_command("-b {buffer} -d {delay}us", input: lines).stdout
    expect numbers_in(output.cut_text("\n\n").0) == rows
    expect output.contains("{frames.sum(frame => frame.size)} bytes in {frames.size} frames\n")
    expect output.contains(
      "stretches  {rows.size}\npeak rate  {rows.map(row => row[3]).max() else 0} bytes/s\n"
    )
  })
}
