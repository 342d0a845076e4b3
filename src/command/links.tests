// What the command prints with --rate, and when it refuses a link.
import server/scenarios { CommandResult, run_command, write_file }
import ../main { with_tool }
import ../samples { one_burst }
import ./answers { last_row, refusal }

test "with --rate, the buffer and the delay are the least that fit" with scenarios {
  stdout = """
    from (s)    to (s)  bytes  bytes/s
    0.000000  4.700000   9400     2000
    4.700000  6.700000    400      200

    recording  9800 bytes in 7 frames
    buffer     6000 bytes
    delay      0.7 s
    stretches  2
    peak rate  2000 bytes/s

    delay (s)  lowest peak (bytes/s)  buffer needed (bytes)
          0.7                   2000                   6000
            2                   1567                   6434

    link (bytes/s)  shortest delay (s)  smallest buffer (bytes)  hardest from (s)  hardest to (s)
              2000            0.700000                     6000          3.000000        4.000000

    """
  with_tool(() => {
    expect run_command("--rate 2K -c 2s", input: one_burst) == CommandResult { stdout }
  })
}

test "with --rate, a delay that's given is used" with scenarios {
  stdout = """
    from (s)    to (s)  bytes  bytes/s
    0.000000  5.000000   7400     1480
    5.000000  6.000000   2000     2000
    6.000000  8.000000    400      200

    recording  9800 bytes in 7 frames
    buffer     6000 bytes
    delay      2 s
    stretches  3
    peak rate  2000 bytes/s

    delay (s)  lowest peak (bytes/s)  buffer needed (bytes)
            2                   1567                   6434

    link (bytes/s)  shortest delay (s)  smallest buffer (bytes)  hardest from (s)  hardest to (s)
              2000            0.700000                     6000          3.000000        4.000000

    """
  with_tool(() => {
    expect run_command("-r 2K -d 2s -c 2s", input: one_burst) == CommandResult { stdout }
  })
}

test "each different link has a row, and the plan is for the slowest" with scenarios {
  stdout = """
    recording  9800 bytes in 7 frames
    buffer     10000 bytes
    delay      0.476191 s
    stretches  2
    peak rate  2100 bytes/s

    delay (s)  lowest peak (bytes/s)  buffer needed (bytes)
     0.476191                   2100                   5901
          0.5                   2089                   5912
            1                   1880                   6120
            2                   1567                   6434
            5                   1045                   6956
           10                    672                   7329
           30                    277                   8295

    link (bytes/s)  shortest delay (s)  smallest buffer (bytes)  hardest from (s)  hardest to (s)
              2100            0.476191                     5900          3.000000        4.000000
              3000            0.333334                     5000          3.000000        4.000000
           1000000            0.001000                     4000          3.000000        3.000000

    """
  with_tool(() => {
    write_file("late", "100 1000\n101 200\n102 200\n103 4000\n104 4000\n105 200\n106 200\n")
    expect run_command("late -r 24kbit -r 2100 -r 3K -r 1M -b 10K -s") == CommandResult { stdout }
  })
}

test "the shortest delay may be 0, and a tie goes to the first and shortest run" with scenarios {
  stdout = """
     from (s)     to (s)  bytes  bytes/s
     0.000000   5.000000    300       60
     5.000000   7.000000    200      100
     7.000000  20.000000    300       24

    recording  800 bytes in 5 frames
    buffer     300 bytes
    delay      0 s
    stretches  3
    peak rate  100 bytes/s

    delay (s)  lowest peak (bytes/s)  buffer needed (bytes)
            0                     72                    358
            1                     63                    375

    link (bytes/s)  shortest delay (s)  smallest buffer (bytes)  hardest from (s)  hardest to (s)
               100            0.000000                      300          6.000000        6.000000

    """
  with_tool(() => {
    expect run_command("-r 807bit -c 1s", input: "0 0\n5 100\n6 300\n7 100\n20 300\n")
      == CommandResult { stdout }
  })
}

test "a recording with no bytes has no hardest run" with scenarios {
  with_tool(() => {
    silent = run_command("-r 1", input: "0 0\n1 0")
    expect silent.stdout.starts_with(run_command("-b 0 -d 0s", input: "0 0\n1 0").stdout + "\n")
    expect last_row(silent) == "1 0.000000 0 - -"
    expect run_command("-r 1", input: "# none\n") == refusal(2, "the input has no frames")
  })
}

test "a recording with no bytes needs no delay and no buffer" with scenarios {
  stdout = """
    from (s)    to (s)  bytes  bytes/s

    recording  0 bytes in 2 frames
    buffer     0 bytes
    delay      0 s
    stretches  0
    peak rate  0 bytes/s

    delay (s)  lowest peak (bytes/s)  buffer needed (bytes)
            0                      0                      0
            1                      0                      0

    link (bytes/s)  shortest delay (s)  smallest buffer (bytes)  hardest from (s)  hardest to (s)
              1000            0.000000                        0                 -               -

    """
  with_tool(() => {
    frames = "0 0\n1 0\n"
    expect run_command("-r 1K -c 1s", input: frames) == CommandResult { stdout }
  })
}

test "a link's extremes are printed in full" with scenarios {
  with_tool(() => {
    expect last_row(run_command("-r 1", input: "0 1000000000000"))
      == "1 1000000000000.000000 1000000000000 0.000000 0.000000"
    expect last_row(run_command("-r 1000P", input: "-1000000000000 0\n1000000000000 1"))
      == "1000000000000000000 0.000000 1 2000000000000.000000 2000000000000.000000"
    expect run_command("-r 1000P -d 1us", input: "0 1000000000000000000").stderr
      .ends_with("or a link of 1000000000000000000000000 bytes/s\n")
  })
}

test "a refusal says what the slowest link needs, and which link would do" with scenarios {
  needs = "no schedule fits 2000 bytes/s: it needs a delay of 0.7 s and a buffer of 6000 bytes"
  with_tool(() => {
    for (options, rate) in [
      ("-r 2K -b 5999", 2001),
      ("-r 3K -r 2K -b 1M -d 500ms", 2089),
      ("-r 2K -d 699999us", 2001),
      ("-r 2K -b 4000 -d 500ms", 4000),
    ] {
      expect run_command(options, input: one_burst)
        == refusal(1, "{needs}, or a link of {rate} bytes/s")
    }
  })
}

test "of the reasons to refuse a link, the first that applies is given" with scenarios {
  too_small = refusal(1, "no schedule exists: the buffer has to hold at least 4000 bytes")
  too_long = refusal(1, "no schedule fits 1 bytes/s: the delay would be over 10^12 seconds")
  huge = "0 1000000000001"
  with_tool(() => {
    expect run_command("-r 1", input: "{huge}\n") == too_long
    expect run_command("-r 2K -b 3999", input: one_burst) == too_small
    expect run_command("-r 1 -b 3999 -d 0s", input: one_burst) == run_command("lesson -b 1 -d 0s")
    expect run_command("-r 1 -d 0s", input: huge) == run_command("lesson -b 1 -d 0s")
    expect run_command("-r 1 -b 1", input: huge) == run_command("-b 1", input: huge)
    for options in ["", "-r 1M", "-d 1s", "-b 1P"] {
      expect run_command("-r 1 {options}", input: huge) == too_long
    }
  })
}
