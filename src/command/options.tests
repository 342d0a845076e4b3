// How the command reads its options, and which it refuses.
import server/scenarios { CommandResult, run_command }
import ../main { with_tool }
import ../samples { one_burst, steady }
import ./answers { could_be_bits, last_row, refusal }

test "it exits with 2 for a bad option" with scenarios {
  with_tool(() => {
    for options in ["", "-b big", "-b 1001P", "-b 1M --delay=-1s", "-b 1M -d 1000000000001s"] {
      outcome = run_command("lesson {options}")
      expect outcome.exit_code == 2 and outcome.stdout == ""
    }
  })
}

test "without --rate, --buffer is required" with scenarios {
  with_tool(() => {
    expect run_command("lesson -d 2s") == refusal(2, "--buffer is needed (see --help)")
  })
}

test "the last --buffer is read, and every --compare" with scenarios {
  stdout = """
    recording  9000 bytes in 3 frames
    buffer     6000 bytes
    delay      2 s
    stretches  1
    peak rate  2250 bytes/s

    delay (s)  lowest peak (bytes/s)  buffer needed (bytes)
            0                      -                      -
            2                   2250                   5750
           60                    146                   8710

    """
  with_tool(() => {
    frames = "0 1000\n1 5000\n2 3000\n"
    expect run_command("-b 1 -b 6K -d 2s -c 1m -c 0s -c 60s -s", input: frames)
      == CommandResult { stdout }
  })
}

test "a buffer that could be in bits is refused" with scenarios {
  with_tool(() => {
    for size in ["2Mb", "2mb", "500kb", "2Mib", "800b", "8000b"] {
      expect run_command("--buffer {size}", input: "0 100\n1 5000\n2 7000\n") == could_be_bits()
    }
  })
}

test "however a size is spelled, it's planned as the bytes that it plainly means, or refused"
    with scenarios {
  (amount, bytes) = each(
    ("800", 800),
    ("1e3", 1000),
    ("500k", 500_000),
    ("500K", 500_000),
    ("2M", 2_000_000),
    ("2Mi", 2 << 20),
    ("2mI", 2 << 20),
    ("1.5 G", 1_500_000_000),
    ("3t", 3 * 10.pow(12)),
    ("1000P", 10.pow(18)),
  )

  with_tool(() => {
    for unit in ["", "B", "b", "Bb", "b ", "b/s", "bps", "bit", "Bit", "bits"] {
      outcome = run_command("-b '{amount}{unit}'", input: "0 1")
      match unit {
        "" | "B" => expect outcome.stdout.contains("buffer     {bytes} bytes\n")
        "b" | "Bb" => expect outcome == could_be_bits()
        else => expect outcome
          == refusal(2, "--buffer has to be a size such as 65536 or 2MiB, up to 10^18 bytes")
      }
    }
  })
}

test "a rate is in bytes, or in bits that are rounded down to bytes" with scenarios {
  with_tool(() => {
    for (rate, bytes) in [
      ("1", 1),
      ("32000", 32_000),
      ("32K", 32_000),
      ("32kB", 32_000),
      ("2MiB", 2 << 20),
      ("1000P", 10.pow(18)),
      ("8bit", 1),
      ("15bit", 1),
      ("256kbit", 32_000),
      ("1.5Mbit", 187_500),
      ("2mbit", 250_000),
      ("2 Mibit", 1 << 18),
      ("8000Pbit", 10.pow(18)),
      ("8000000000000000007bit", 10.pow(18)),
    ] {
      expect last_row(run_command("-r '{rate}'", input: "0 1")).starts_with("{bytes} ")
    }
  })
}

test "any other rate is refused, even beside a good one" with scenarios {
  forms = "in bytes, such as 32K, or bits, such as 256kbit"
  bad = refusal(2, "--rate has to be {forms}, and come to between 1 and 10^18 bytes a second")
  out_of_range = ["0", "-1", "7bit", "1001P", "8000000000000000008bit", "9999Pbit"]
  misspelled = [
    "", "bit", "256kb", "8b", "8.5bit", "8Bbit", "8bbit", "8Bit", "8bits", "8kbps", "8K/s",
  ]
  with_tool(() => {
    for rate in out_of_range[..] + misspelled {
      expect run_command("'--rate={rate}'", input: one_burst) == bad
      expect run_command("'--rate={rate}' -r 2K", input: one_burst) == bad
    }

    expect run_command("-r 2K -b 2Mb", input: one_burst) == could_be_bits()
    expect run_command("-r 2K -b 2Mbit", input: one_burst) == run_command("-b big")
  })
}

test "--longest has to be a whole number of seconds, from 1 to 10^12" with scenarios {
  with_tool(() => {
    for time in ["1.5s", "0s", "999ms", "1000001us", "1000000000001s"] {
      expect run_command("-b 10K -l {time}", input: steady) == refusal(
        2,
        "--longest: has to be a whole number of seconds, from 1 to 10^12 (see --help)",
      )
    }

    for time in ["", "''", "10", "-1s", "long", "1.0000001s", "99999999999999999999s"] {
      outcome = run_command("-b 10K -l {time}", input: steady)
      expect outcome.exit_code == 2
        and outcome.stdout == ""
        and outcome.stderr.contains("--longest")
    }
  })
}
