# Smooth Sending Planner

`smooth` finds the steadiest schedule for sending a bursty recording through a player's small buffer. It works out the upper and lower limits on total bytes sent, and pulls a line taut between them.

This builds it, and plans two minutes of slides that have two bursts of motion:

    stet build -o tmp/smooth
    awk 'BEGIN { for (i = 0; i < 3000; i++) print i / 25, (int(i / 250) % 6 == 4 ? 8000 : 400) }' > tmp/lesson
    tmp/smooth tmp/lesson --buffer 1M --delay 2s

It prints:

      from (s)      to (s)    bytes  bytes/s
      0.000000   42.000000  1400000    33334
     42.000000   51.960000  1000000   100402
     51.960000  102.000000  1500000    29977
    102.000000  111.960000  1000000   100402
    111.960000  121.960000   100000    10000

    recording  5000000 bytes in 3,000 frames
    buffer     1000000 bytes
    delay      2 s
    stretches  5
    peak rate  100402 bytes/s

    delay (s)  lowest peak (bytes/s)  buffer needed (bytes)
          0.5                  47563                1526279
            1                  47096                1530927
            2                  46190                1539954
            5                  43669                1565066
           10                  40847                1642348
           30                  35011                2050701

## Input and options
The input, from a file or standard input, has a line for each frame, in order of time: its due time in seconds, and its size in bytes. Blanks or a comma separate them, and `#` starts a comment.

| Option | Meaning |
|-|-|
| `-b`, `--buffer SIZE` | The player's buffer, such as `65536`, `500K` (500,000) or `2MiB`. Required. |
| `-d`, `--delay TIME` | How long before the first frame is due sending starts. The default is `1s`. |
| `-c`, `--compare TIME` | A delay for the last table, in place of the usual six. It can be repeated. |
| `-s`, `--summary` | Leave out the list of stretches. |

It exits with 1 if no schedule exists, 2 for bad input or options, and 3 if output was lost.

## Reading the output
Times count from the start of sending. By time `t`, a stretch has sent `bytes × (t − from) / (to − from)` of its bytes, rounded down. Pace a sender by that formula, since `bytes/s` is rounded up.

For each startup delay, the last table gives the lowest peak rate that any buffer allows, and the smallest buffer that reaches it.

## Speed
The time is linear in the number of frames. bench/lessons.py writes 30 million frames of lessons, which come to 540 MB. With that file cached, `--delay 2s` and four cores that have AVX-512:

| Buffer | Time | Memory |
|-|-|-|
| 128K | 55 ms | 6 MB |
| 1M | 50 ms | 5 MB |
| 16M | 45 ms | 4 MB |

With only AVX2 it takes a third longer, and from a pipe about 0.2 s. Lines are read fastest if their due times all have the same number of places, and they have no comments. Otherwise 30 million take about 0.4 s.

The recording isn't held in memory. Each stretch takes about seven bytes. But if nearly every frame could be a corner of the string, as when sizes only ever shrink or the buffer holds just one frame, memory can reach about 60 bytes a frame.

## How it works
1. Each core reads its own pieces of the input (src/input.stet), and parses sixteen lines at a time (src/run_parser.stet).
2. It drops the points of the limits that can't shape the plan. src/outline.stet has the rule, and src/sieve.stet and src/chain.stet apply it with vector instructions.
3. The rest go in order to the taut string (src/funnel.stet), its checks (src/schedule.stet) and the table of delays (src/delay_table.stet).

src/plain has a simple planner that holds the whole recording. Only the tests run it.

## What's proved, checked and tested
Of the command, it's **proved** that its running totals take parsed frames exactly if they follow on in time and keep the recording within 10^18 bytes, that they then count those frames and bytes in full, and that a rate in bytes/s is rounded up exactly. Parsing, including the order within a run of lines that are parsed together, is only tested.

These rules are **checked on every run**, before anything is printed, but only against the points that step 2 keeps. The checks themselves are only tested.
- The schedule stays between the limits, and ends on the last deadline with exactly the bytes that are due.
- The limits force its peak rate.

These are **proved of the plain planner only**, the first three by way of checks that it makes on each plan:
- Replayed in whole bytes, the schedule leaves no frame late and never overflows the buffer.
- It sends exactly the recording's size.
- No other series of stretches between the same limits has a lower peak rate. So with the same delay, a larger buffer never gives a higher peak.
- Each frame counts in full from its due time on.
- "No schedule exists" is the answer exactly when more bytes are due at once than the buffer holds, or some are due the moment that sending starts.

The rest is **only tested**:
- That the command gives the plain planner's schedules and tables, and refuses only when no schedule exists. A point that was dropped wrongly wouldn't be noticed as it runs.
- That the plain planner's string passes its checks, and is taut away from its peak too. It's compared with a slow model.
- The table of delays, against a simulated sender with the listed buffer and with one byte less.
- Reading, printing and speed. Lines that are parsed sixteen at a time are compared with the same lines parsed singly. test/large.py replays what the built program prints for two million frames, and compares its output on different numbers of cores.
