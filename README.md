# Smooth Sending Planner

`smooth` finds the steadiest schedule for sending a bursty recording through a player's small buffer. It works out the upper and lower limits on total bytes sent, and pulls a line taut between them.

This builds it, and plans two minutes of slides that have two bursts of motion:

    stet build -o tmp/smooth
    awk 'BEGIN { for (i = 0; i < 3000; i++) print i / 25, (int(i / 250) % 6 == 4 ? 8000 : 400) }' > tmp/lesson
    tmp/smooth tmp/lesson --buffer 1M --delay 2s

It prints:

      from (s)      to (s)    bytes  bytes/s
      0.000000   42.000000  1400000    33334
     42.000000   51.960000  1000000   100402
     51.960000  102.000000  1500000    29977
    102.000000  111.960000  1000000   100402
    111.960000  121.960000   100000    10000

    recording  5000000 bytes in 3,000 frames
    buffer     1000000 bytes
    delay      2 s
    stretches  5
    peak rate  100402 bytes/s

    delay (s)  lowest peak (bytes/s)  buffer needed (bytes)
          0.5                  47563                1526279
            1                  47096                1530927
            2                  46190                1539954
            5                  43669                1565066
           10                  40847                1642348
           30                  35011                2050701

## Input and options
The input, from a file or standard input, has a line for each frame, in order of time: its due time in seconds, and its size in bytes. Blanks or a comma separate them, and `#` starts a comment.

| Option | Meaning |
|-|-|
| `-b`, `--buffer SIZE` | The player's buffer, such as `65536`, `500K` (500,000) or `2MiB`. Required. |
| `-d`, `--delay TIME` | How long before the first frame is due sending starts. The default is `1s`. |
| `-c`, `--compare TIME` | A delay for the last table, in place of the usual six. It can be repeated. |
| `-s`, `--summary` | Leave out the list of stretches. |

It exits with 1 if no schedule exists, 2 for bad input or options, and 3 if output was lost.

## Reading the output
Times count from the start of sending. By time `t`, a stretch has sent `bytes × (t − from) / (to − from)` of its bytes, rounded down. Pace a sender by that formula, since `bytes/s` is rounded up.

For each startup delay, the last table gives the lowest peak rate that any buffer allows, and the smallest buffer that reaches it.

## Speed
The time is linear in the number of frames. On four cores, a million frames take about 0.1 s, and ten million take about 1 s and 170 MB. If each of the ten million needs its own stretch, that's about 1.5 s and 330 MB.

## What's proved, checked and tested
These rules are **checked on every run**, before anything is printed. The checks are **proved** to guarantee them:
- Replayed in whole bytes, the schedule leaves no frame late and never overflows the buffer.
- It sends exactly the recording's size.
- No other series of stretches between the same limits has a lower peak rate. So with the same delay, a larger buffer never gives a higher peak.

It's also **proved** that each frame counts in full from its due time on, that no line of input can crash the line parser, and that "no schedule exists" is the answer exactly when more bytes are due at once than the buffer holds, or some are due the moment that sending starts.

The rest is **only tested**:
- That the taut string always passes those checks (the program would panic otherwise), and is taut away from its peak too. It's compared with a slow, plain version.
- The table of delays, against a simulated sender with the listed buffer and with one byte less.
- Reading, printing and speed. test/large.py replays what the built program prints for two million frames.

The algorithm is in src/taut_string.stet, and the checks and their claims are in src/schedule.stet.
