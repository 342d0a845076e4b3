// These tests run the real main on a simulated machine.
import sim
import server/scenarios { CommandResult, HostProcess, run_command, start_command, write_file }
import ./command/answers { last_row, lone_cr, numbers_in, other_break, refusal, wrong_fields }
import ./model
import ./samples { Frame, Small, bursty_frames, one_burst, steady }

const lesson = "0 1000\n1 1000\n2 1000\n3 10000\n4 10000\n5 1000\n"

const lesson_stretches = """
  from (s)    to (s)  bytes  bytes/s
  0.000000  4.000000  13000     3250
  4.000000  5.000000  10000    10000
  5.000000  6.000000   1000     1000

  """

const lesson_summary = """
  recording  24000 bytes in 6 frames
  buffer     10000 bytes
  delay      1 s
  stretches  3
  peak rate  10000 bytes/s

  delay (s)  lowest peak (bytes/s)  buffer needed (bytes)
        0.5                   5112                  14889
          1                   4600                  15400
          2                   3834                  16167
          5                   2556                  17445
         10                   1643                  18358
         30                    686                  20572

  """

pub fn with_tool(files: [(Str, [u8])] = [("lesson", lesson)], scene: fn()) {
  scenarios.run(main, autostart: false, files: files, scene)
}

test "it plans from a file or from standard input" with scenarios {
  with_tool(() => {
    whole = CommandResult { stdout: "{lesson_stretches}\n{lesson_summary}" }
    expect run_command("lesson --buffer 10000") == whole
    expect run_command("-b 10K -d 1000ms", input: lesson) == whole
    expect run_command("- -b 10K", input: lesson.trim().replace("\n", "\r\n")) == whole
    expect run_command("-b 10K", input: "\u{feff}{lesson}") == whole
    expect run_command("lesson -b 10K --summary") == CommandResult { stdout: lesson_summary }
  })
}

test "--compare chooses the delays, which are listed once each and in order" with scenarios {
  with_tool(() => {
    output = run_command("lesson -b 10K -d 2s -c 1m -c 0s -c 60s").stdout
    expect output.lines().last_items(4).join("\n") == """
      delay (s)  lowest peak (bytes/s)  buffer needed (bytes)
              0                      -                      -
              2                   3834                  16167
             60                    370                  22154
      """
  })
}

test "the delay counts from the first frame, whatever its due time" with scenarios {
  with_tool(() => {
    from_zero = run_command("-b 9", input: "0 5\n0.5 9")
    expect from_zero.exit_code == 0
    expect run_command("-b 9", input: "-0.25 5\n0.25 9") == from_zero
    expect run_command("-b 9", input: "1800000000 5\n1800000000.5 9") == from_zero
  })
}

test "the extremes are printed in full" with scenarios {
  with_tool(() => {
    fastest = run_command("-b 1000P -d 1us", input: "0 1000000000000000000").stdout
    expect fastest.lines()[1]
      == "0.000000  0.000001  1000000000000000000  1000000000000000000000000"
    longest = run_command("-b 1 -d 1000000000000s", input: "-1000000000000 0\n1000000000000 1")
    expect longest.stdout.lines()[1].trim() == "0.000000  3000000000000.000000      1        1"
    silent = run_command("-b 0 -d 0s", input: "0 0\n1 0").stdout
    expect silent.contains("stretches  0\npeak rate  0 bytes/s\n")
  })
}

test "it exits with 1 if no schedule exists" with scenarios {
  with_tool(() => {
    expect run_command("lesson -b 9999")
      == refusal(1, "no schedule exists: the buffer has to hold at least 10000 bytes")
    expect run_command("lesson -b 10K -d 0s")
      == refusal(1, "no schedule exists: bytes are due at the start, so --delay can't be 0")
  })
}

test "what it prints is the model's string" (seed: u32, wait: Small, spare: Small, scale: Small)
    with scenarios {
  frames = bursty_frames(seed)
    .map(frame => Frame { due: frame.due * 1000, size: frame.size * 7.pow(scale) })
  (delay, buffer) = ((1 + wait) * 1000, model.most_due_at_once(frames) + spare * 7.pow(scale))
  lines = frames.map(frame => "0.{frame.due.zero_pad(6)} {frame.size}\n").join("")
  corners = model.taut_string(frames, delay, buffer)
  rows: List<List<Int>> = List.filled_by(corners.size - 1, i => {
    (from, to) = (corners[i].time - corners[0].time, corners[i + 1].time - corners[0].time)
    bytes = corners[i + 1].bytes - corners[i].bytes
    [from, to, bytes, (bytes * 1000).ceil_div((to - from) / 1000)]
  })

  with_tool(() => {
    output = run_command("-b {buffer} -d {delay}us", input: lines).stdout
    expect numbers_in(output.cut_text("\n\n").0) == rows
    expect output.contains("{frames.sum(frame => frame.size)} bytes in {frames.size} frames\n")
    expect output.contains(
      "stretches  {rows.size}\npeak rate  {rows.map(row => row[3]).max() else 0} bytes/s\n"
    )
  })
}

test "with --rate, the buffer and the delay are the least that fit" with scenarios {
  stdout = """
    from (s)    to (s)  bytes  bytes/s
    0.000000  4.700000   9400     2000
    4.700000  6.700000    400      200

    recording  9800 bytes in 7 frames
    buffer     6000 bytes
    delay      0.7 s
    stretches  2
    peak rate  2000 bytes/s

    delay (s)  lowest peak (bytes/s)  buffer needed (bytes)
          0.7                   2000                   6000
            2                   1567                   6434

    link (bytes/s)  shortest delay (s)  smallest buffer (bytes)  hardest from (s)  hardest to (s)
              2000            0.700000                     6000          3.000000        4.000000

    """
  with_tool(() => {
    expect run_command("--rate 2K -c 2s", input: one_burst) == CommandResult { stdout }
  })
}

test "with --rate, a delay that's given is used" with scenarios {
  stdout = """
    from (s)    to (s)  bytes  bytes/s
    0.000000  5.000000   7400     1480
    5.000000  6.000000   2000     2000
    6.000000  8.000000    400      200

    recording  9800 bytes in 7 frames
    buffer     6000 bytes
    delay      2 s
    stretches  3
    peak rate  2000 bytes/s

    delay (s)  lowest peak (bytes/s)  buffer needed (bytes)
            2                   1567                   6434

    link (bytes/s)  shortest delay (s)  smallest buffer (bytes)  hardest from (s)  hardest to (s)
              2000            0.700000                     6000          3.000000        4.000000

    """
  with_tool(() => {
    expect run_command("-r 2K -d 2s -c 2s", input: one_burst) == CommandResult { stdout }
  })
}

test "each different link has a row, and the plan is for the slowest" with scenarios {
  stdout = """
    recording  9800 bytes in 7 frames
    buffer     10000 bytes
    delay      0.476191 s
    stretches  2
    peak rate  2100 bytes/s

    delay (s)  lowest peak (bytes/s)  buffer needed (bytes)
     0.476191                   2100                   5901
          0.5                   2089                   5912
            1                   1880                   6120
            2                   1567                   6434
            5                   1045                   6956
           10                    672                   7329
           30                    277                   8295

    link (bytes/s)  shortest delay (s)  smallest buffer (bytes)  hardest from (s)  hardest to (s)
              2100            0.476191                     5900          3.000000        4.000000
              3000            0.333334                     5000          3.000000        4.000000
           1000000            0.001000                     4000          3.000000        3.000000

    """
  with_tool(() => {
    write_file("late", "100 1000\n101 200\n102 200\n103 4000\n104 4000\n105 200\n106 200\n")
    expect run_command("late -r 24kbit -r 2100 -r 3K -r 1M -b 10K -s") == CommandResult { stdout }
  })
}

test "the shortest delay may be 0, and a tie goes to the first and shortest run" with scenarios {
  stdout = """
     from (s)     to (s)  bytes  bytes/s
     0.000000   5.000000    300       60
     5.000000   7.000000    200      100
     7.000000  20.000000    300       24

    recording  800 bytes in 5 frames
    buffer     300 bytes
    delay      0 s
    stretches  3
    peak rate  100 bytes/s

    delay (s)  lowest peak (bytes/s)  buffer needed (bytes)
            0                     72                    358
            1                     63                    375

    link (bytes/s)  shortest delay (s)  smallest buffer (bytes)  hardest from (s)  hardest to (s)
               100            0.000000                      300          6.000000        6.000000

    """
  with_tool(() => {
    expect run_command("-r 807bit -c 1s", input: "0 0\n5 100\n6 300\n7 100\n20 300\n")
      == CommandResult { stdout }
  })
}

test "a recording with no bytes has no hardest part" with scenarios {
  with_tool(() => {
    silent = run_command("-r 1", input: "0 0\n1 0")
    expect silent.stdout.starts_with(run_command("-b 0 -d 0s", input: "0 0\n1 0").stdout + "\n")
    expect last_row(silent) == "1 0.000000 0 - -"
    expect run_command("-r 1", input: "# none\n") == refusal(2, "the input has no frames")
  })
}

test "a refusal says what the slowest link needs, and which link would do" with scenarios {
  needs = "no schedule fits 2000 bytes/s: it needs a delay of 0.7 s and a buffer of 6000 bytes"
  with_tool(() => {
    for (options, rate) in [
      ("-r 2K -b 5999", 2001),
      ("-r 3K -r 2K -b 1M -d 500ms", 2089),
      ("-r 2K -d 699999us", 2001),
      ("-r 2K -b 4000 -d 500ms", 4000),
    ] {
      expect run_command(options, input: one_burst)
        == refusal(1, "{needs}, or a link of {rate} bytes/s")
    }
  })
}

test "of the reasons to refuse a link, the first that applies is given" with scenarios {
  too_small = refusal(1, "no schedule exists: the buffer has to hold at least 4000 bytes")
  too_long = refusal(1, "no schedule fits 1 bytes/s: the delay would be over 10^12 seconds")
  huge = "0 1000000000001"
  with_tool(() => {
    expect run_command("-r 2K -b 3999", input: one_burst) == too_small
    expect run_command("-r 1 -b 3999 -d 0s", input: one_burst) == run_command("lesson -b 1 -d 0s")
    expect run_command("-r 1 -d 0s", input: huge) == run_command("lesson -b 1 -d 0s")
    expect run_command("-r 1 -b 1", input: huge) == run_command("-b 1", input: huge)
    for options in ["", "-r 1M", "-d 1s", "-b 1P"] {
      expect run_command("-r 1 {options}", input: huge) == too_long
    }
  })
}

test "a link's extremes are printed in full" with scenarios {
  with_tool(() => {
    expect last_row(run_command("-r 1", input: "0 1000000000000"))
      == "1 1000000000000.000000 1000000000000 0.000000 0.000000"
    expect last_row(run_command("-r 1000P", input: "-1000000000000 0\n1000000000000 1"))
      == "1000000000000000000 0.000000 1 2000000000000.000000 2000000000000.000000"
    expect run_command("-r 1000P -d 1us", input: "0 1000000000000000000").stderr
      .ends_with("or a link of 1000000000000000000000000 bytes/s\n")
  })
}

test "--longest lists a long stretch as pieces" with scenarios {
  stdout = """
     from (s)     to (s)  bytes  bytes/s
     0.000000   4.000000   4000     1000
     4.000000   8.000000   4000     1000
     8.000000  10.000000   2000     1000

    recording  10000 bytes in 3 frames
    buffer     10000 bytes
    delay      1 s
    stretches  3
    peak rate  1000 bytes/s

    delay (s)  lowest peak (bytes/s)  buffer needed (bytes)
            1                   1000                   5000

    """
  with_tool(() => {
    expect run_command("-b 10K -c 1s --longest 4s", input: steady) == CommandResult { stdout }
  })
}

test "pieces count from their own stretch's start" with scenarios {
  stdout = """
    from (s)    to (s)  bytes  bytes/s
    0.000000  0.500000   1000     2000
    0.500000  3.500000    300      100
    3.500000  6.500000    300      100
    6.500000  7.750000    125      100

    recording  1725 bytes in 3 frames
    buffer     10000 bytes
    delay      0.5 s
    stretches  4
    peak rate  2000 bytes/s

    delay (s)  lowest peak (bytes/s)  buffer needed (bytes)
          0.5                   2000                   1000
            1                   1000                   1000

    """
  with_tool(() => {
    write_file("short", "0 1000\n3 200\n7.25 525\n")
    expect run_command("short -b 10K -d 500ms -c 1s -l 3000ms") == CommandResult { stdout }
  })
}

test "a plan for a link is cut too" with scenarios {
  stdout = """
    from (s)    to (s)  bytes  bytes/s
    0.000000  1.000000   1480     1480
    1.000000  2.000000   1480     1480
    2.000000  3.000000   1480     1480
    3.000000  4.000000   1480     1480
    4.000000  5.000000   1480     1480
    5.000000  6.000000   2000     2000
    6.000000  7.000000    200      200
    7.000000  8.000000    200      200

    recording  9800 bytes in 7 frames
    buffer     6000 bytes
    delay      2 s
    stretches  8
    peak rate  2000 bytes/s

    delay (s)  lowest peak (bytes/s)  buffer needed (bytes)
            2                   1567                   6434

    link (bytes/s)  shortest delay (s)  smallest buffer (bytes)  hardest from (s)  hardest to (s)
              2000            0.700000                     6000          3.000000        4.000000

    """
  with_tool(() => {
    expect run_command("-r 2K -d 2s -c 2s -l 1s", input: one_burst) == CommandResult { stdout }
  })
}

test "the summary counts the pieces that would be listed" with scenarios {
  stdout = """
    recording  360100 bytes in 2 frames
    buffer     1000000 bytes
    delay      1 s
    stretches  61
    peak rate  100 bytes/s

    delay (s)  lowest peak (bytes/s)  buffer needed (bytes)
            1                    100                 360000

    """
  with_tool(() => {
    expect run_command("-b 1M -c 1s -l 1m -s", input: "0 100\n3600 360000\n")
      == CommandResult { stdout }
    expect run_command(
      "-b 1 -d 1000000000000s -l 1s -s",
      input: "-1000000000000 0\n1000000000000 1",
    ).stdout.contains("stretches  3000000000000\n")
  })
}

test "a stretch that's no longer than --longest is listed whole" with scenarios {
  stdout = """
     from (s)     to (s)  bytes  bytes/s
     0.000000  10.000000  10000     1000

    recording  10000 bytes in 3 frames
    buffer     10000 bytes
    delay      1 s
    stretches  1
    peak rate  1000 bytes/s

    delay (s)  lowest peak (bytes/s)  buffer needed (bytes)
            1                   1000                   5000

    """
  with_tool(() => {
    for options in ["", "-l 10s", "-l 1000000000000s"] {
      expect run_command("-b 10K -c 1s {options}", input: steady) == CommandResult { stdout }
    }
  })
}

test "--longest doesn't change a refusal, or a plan with no stretches" with scenarios {
  with_tool(() => {
    for options in ["-r 2K -b 5999", "-b 3999", "-b 1M -d 0s", "-b 2Mb", "missing -b 1M"] {
      expect run_command("{options} -l 1s", input: one_burst)
        == run_command(options, input: one_burst)
    }

    silent = "0 0\n9 0"
    expect run_command("-b 0 -l 1s", input: silent) == run_command("-b 0", input: silent)
  })
}

// The model steps through time in these, which are microseconds to it.
const tick = 125_000

// A frame is due every quarter of a second or so, and has a few bytes at most. So the string often
// passes within a byte of a limit, where a cut that's rounded the wrong way would cross it.
test "the listed pieces replay cleanly, and fit the link" (seed: u32, spare: Small, seconds: Small)
    with scenarios {
  frames = bursty_frames(seed).map(frame => Frame { due: frame.due, size: frame.size / 3 })
  lines = frames.map(frame => samples.line_of(Frame { ..frame, due: frame.due * tick })).join("")
  (buffer, longest) = (model.most_due_at_once(frames) + spare, 1 + seconds % 3)
  with_tool(() => {
    whole = run_command("-b {buffer}", input: lines).stdout
    rate = numbers_in(whole.cut_text("\n\n").0).map(row => row[3]).max() else 1
    output = run_command("-b {buffer} -d 1s -r {rate} -l {longest}s", input: lines).stdout
    rows = numbers_in(output.cut_text("\n\n").0)
    expect output.contains("stretches  {rows.size}\n")

    (delay, start) = (1_000_000 / tick, frames[0].due - 1_000_000 / tick)
    var end = model.Corner { time: start, bytes: 0 }, corners: List<model.Corner> = [end]
    for row in rows {
      [from, to, bytes, per_second] = row else panic("a row has four numbers")
      expect from == (end.time - start) * tick and from < to <= from + longest * 1_000_000
      expect per_second == (bytes * 1_000_000).ceil_div(to - from) and per_second <= rate
      end = model.Corner { time: start + to / tick, bytes: end.bytes + bytes }
      corners.push(end)
    }

    expect model.replay(frames, delay, buffer, corners) == :clean
  })
}
