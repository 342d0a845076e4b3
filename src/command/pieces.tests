// What the command prints with --longest.
import server/scenarios { CommandResult, run_command, write_file }
import ../main { with_tool }
import ../model
import ../samples { Frame, Small, bursty_frames, one_burst, steady }
import ./answers { numbers_in }

test "--longest lists a long stretch as pieces" with scenarios {
  stdout = """
     from (s)     to (s)  bytes  bytes/s
     0.000000   4.000000   4000     1000
     4.000000   8.000000   4000     1000
     8.000000  10.000000   2000     1000

    recording  10000 bytes in 3 frames
    buffer     10000 bytes
    delay      1 s
    stretches  3
    peak rate  1000 bytes/s

    delay (s)  lowest peak (bytes/s)  buffer needed (bytes)
            1                   1000                   5000

    """
  with_tool(() => {
    expect run_command("-b 10K -c 1s --longest 4s", input: steady) == CommandResult { stdout }
  })
}

test "pieces count from their own stretch's start" with scenarios {
  stdout = """
    from (s)    to (s)  bytes  bytes/s
    0.000000  0.500000   1000     2000
    0.500000  3.500000    300      100
    3.500000  6.500000    300      100
    6.500000  7.750000    125      100

    recording  1725 bytes in 3 frames
    buffer     10000 bytes
    delay      0.5 s
    stretches  4
    peak rate  2000 bytes/s

    delay (s)  lowest peak (bytes/s)  buffer needed (bytes)
          0.5                   2000                   1000
            1                   1000                   1000

    """
  with_tool(() => {
    write_file("short", "0 1000\n3 200\n7.25 525\n")
    expect run_command("short -b 10K -d 500ms -c 1s -l 3000ms") == CommandResult { stdout }
  })
}

test "a piece may have no bytes, and the last --longest is read" with scenarios {
  stdout = """
    from (s)    to (s)  bytes  bytes/s
    0.000000  1.000000      4        4
    1.000000  2.000000      3        3
    2.000000  3.000000      3        3
    3.000000  4.000000      1        1
    4.000000  5.000000      0        0
    5.000000  6.000000      1        1
    6.000000  7.000000      0        0

    recording  12 bytes in 2 frames
    buffer     10 bytes
    delay      3 s
    stretches  7
    peak rate  4 bytes/s

    delay (s)  lowest peak (bytes/s)  buffer needed (bytes)
            3                      4                     10

    """
  with_tool(() => {
    frames = "0 10\n4 2\n"
    expect run_command("-b 10 -d 3s -c 3s -l 5s -l 1s", input: frames) == CommandResult { stdout }
  })
}

test "a plan for a link is cut too" with scenarios {
  stdout = """
    from (s)    to (s)  bytes  bytes/s
    0.000000  1.000000   1480     1480
    1.000000  2.000000   1480     1480
    2.000000  3.000000   1480     1480
    3.000000  4.000000   1480     1480
    4.000000  5.000000   1480     1480
    5.000000  6.000000   2000     2000
    6.000000  7.000000    200      200
    7.000000  8.000000    200      200

    recording  9800 bytes in 7 frames
    buffer     6000 bytes
    delay      2 s
    stretches  8
    peak rate  2000 bytes/s

    delay (s)  lowest peak (bytes/s)  buffer needed (bytes)
            2                   1567                   6434

    link (bytes/s)  shortest delay (s)  smallest buffer (bytes)  hardest from (s)  hardest to (s)
              2000            0.700000                     6000          3.000000        4.000000

    """
  with_tool(() => {
    expect run_command("-r 2K -d 2s -c 2s -l 1s", input: one_burst) == CommandResult { stdout }
  })
}

test "the summary counts the pieces that would be listed" with scenarios {
  stdout = """
    recording  360100 bytes in 2 frames
    buffer     1000000 bytes
    delay      1 s
    stretches  61
    peak rate  100 bytes/s

    delay (s)  lowest peak (bytes/s)  buffer needed (bytes)
            1                    100                 360000

    """
  with_tool(() => {
    expect run_command("-b 1M -c 1s -l 1m -s", input: "0 100\n3600 360000\n")
      == CommandResult { stdout }
    expect run_command(
      "-b 1 -d 1000000000000s -l 1s -s",
      input: "-1000000000000 0\n1000000000000 1",
    ).stdout.contains("stretches  3000000000000\n")
  })
}

test "a stretch that's no longer than --longest is listed whole" with scenarios {
  stdout = """
     from (s)     to (s)  bytes  bytes/s
     0.000000  10.000000  10000     1000

    recording  10000 bytes in 3 frames
    buffer     10000 bytes
    delay      1 s
    stretches  1
    peak rate  1000 bytes/s

    delay (s)  lowest peak (bytes/s)  buffer needed (bytes)
            1                   1000                   5000

    """
  with_tool(() => {
    for options in ["", "-l 10s", "-l 1000000000000s"] {
      expect run_command("-b 10K -c 1s {options}", input: steady) == CommandResult { stdout }
    }
  })
}

test "--longest doesn't change a refusal, or a plan with no stretches" with scenarios {
  with_tool(() => {
    for options in ["-r 2K -b 5999", "-b 3999", "-b 1M -d 0s", "-b 2Mb", "missing -b 1M"] {
      expect run_command("{options} -l 1s", input: one_burst)
        == run_command(options, input: one_burst)
    }

    silent = "0 0\n9 0"
    expect run_command("-b 0 -l 1s", input: silent) == run_command("-b 0", input: silent)
  })
}

// The model steps through time in these, which are microseconds to it.
const tick = 125_000

// A frame is due every quarter of a second or so, and has a few bytes at most. So the string often
// passes within a byte of a limit, where a cut that's rounded the wrong way would cross it.
test "the listed pieces replay cleanly, and fit the link" (seed: u32, spare: Small, seconds: Small)
    with scenarios {
  frames = bursty_frames(seed).map(frame => Frame { due: frame.due, size: frame.size / 3 })
  lines = frames.map(frame => samples.line_of(Frame { ..frame, due: frame.due * tick })).join("")
  (buffer, longest) = (model.most_due_at_once(frames) + spare, 1 + seconds % 3)
  with_tool(() => {
    whole = run_command("-b {buffer}", input: lines).stdout
    rate = numbers_in(whole.cut_text("\n\n").0).map(row => row[3]).max() else 1
    output = run_command("-b {buffer} -d 1s -r {rate} -l {longest}s", input: lines).stdout
    rows = numbers_in(output.cut_text("\n\n").0)
    expect output.contains("stretches  {rows.size}\n")

    (delay, start) = (1_000_000 / tick, frames[0].due - 1_000_000 / tick)
    var end = model.Corner { time: start, bytes: 0 }, corners: List<model.Corner> = [end]
    for row in rows {
      [from, to, bytes, per_second] = row else panic("a row has four numbers")
      expect from == (end.time - start) * tick and from < to <= from + longest * 1_000_000
      expect per_second == (bytes * 1_000_000).ceil_div(to - from) and per_second <= rate
      end = model.Corner { time: start + to / tick, bytes: end.bytes + bytes }
      corners.push(end)
    }

    expect model.replay(frames, delay, buffer, corners) == :clean
  })
}
