# Smooth Sending Planner

`smooth` is for anyone who sends recordings, such as lessons, to people with slow connections. A lesson swings between still slides and busy motion, but a slow connection works best at a steady rate. Sending the busy scenes early evens that out, as far as the player's buffer can hold them.

Give `smooth` each frame's due time and size, and the size of that buffer. It prints the steadiest schedule with which no frame is late and the buffer never overflows. The schedule is a list of *stretches*, each of which is a span of time in which bytes are sent at one constant rate.

## Planning a recording
These commands build it, make a list of frames for two minutes of slides with two bursts of motion, and plan that for a player that has a 1 MB buffer and waits two seconds before it starts:

    stet build -o tmp/smooth
    awk 'BEGIN { for (i = 0; i < 3000; i++) print i / 25, (int(i / 250) % 6 == 4 ? 8000 : 400) }' > tmp/lesson
    tmp/smooth tmp/lesson --buffer 1M --delay 2s

It prints:

      from (s)      to (s)    bytes  bytes/s
      0.000000   42.000000  1400000    33334
     42.000000   51.960000  1000000   100402
     51.960000  102.000000  1500000    29977
    102.000000  111.960000  1000000   100402
    111.960000  121.960000   100000    10000

    recording  5000000 bytes in 3,000 frames
    buffer     1000000 bytes
    delay      2 s
    stretches  5
    peak rate  100402 bytes/s

    delay (s)  lowest peak (bytes/s)  buffer needed (bytes)
          0.5                  47563                1526279
            1                  47096                1530927
            2                  46190                1539954
            5                  43669                1565066
           10                  40847                1642348
           30                  35011                2050701

The first table is the schedule, and its times count from the start of sending. By time `t`, a stretch has sent `bytes × (t − from) / (to − from)` of its bytes, rounded down. Pace a sender by that formula, since `bytes/s` is rounded up. The *peak rate* is that of the fastest stretch.

The last table shows what a longer or shorter wait would buy. For each startup delay, it gives the lowest peak rate that any buffer allows, and the smallest buffer that reaches it. It shows `-` if no buffer would do.

## Options
| Option | Meaning |
|-|-|
| `-b`, `--buffer SIZE` | The player's buffer in bytes, such as `65536`, `500K` (500,000) or `2MiB`. A size that ends in a lowercase `b` is refused, since it could mean bits. Required without `--rate`. |
| `-d`, `--delay TIME` | How long before the first frame is due sending starts. Without `--rate`, the default is `1s`. |
| `-r`, `--rate RATE` | The most that a link carries in a second, from 1 to 10^18 bytes. It's written like a size, such as `32K`, or in bits, such as `256kbit`, which are divided by 8 and rounded down. It can be repeated. |
| `-c`, `--compare TIME` | A delay for the last table, in place of the usual six. It can be repeated. |
| `-l`, `--longest TIME` | The longest that a listed stretch may last, such as `10s` or `1m`. It's a whole number of seconds, from 1 to 10^12. |
| `-s`, `--summary` | Leave out the list of stretches. |

It exits with 1 if no schedule exists or none fits the link, 2 for bad input or options, 3 if output was lost, and 102 if it runs out of memory or threads.

## Planning for a link
A *link* is a connection of a known speed. With `--rate`, the plan has to *fit* the slowest link, which means that its peak rate is at most the link's. A `--buffer` that's left out is the smallest that fits, and a `--delay` that's left out is the shortest. After the usual output comes a row for each link. With `--rate 512kbit --rate 1Mbit`, the lesson above gives:

    link (bytes/s)  shortest delay (s)  smallest buffer (bytes)  hardest from (s)  hardest to (s)
             64000            0.006250                  1362560         40.000000       49.960000
            125000            0.003200                   755000         40.000000       49.960000

The rows don't depend on `--buffer` or `--delay`. The *hardest run* is the run of frames whose bytes most exceed what the link carries between its first and last due times. Of equally hard runs, it's the one that ends first, and then the shortest. Its times count from the first frame's, and not from the start of sending. They're `-` if the recording has no bytes.

If the buffer or the delay that you gave is too small for the link, it says what the link needs, and the slowest link that would do with what you gave. With `--rate 512kbit --buffer 1M`:

    smooth: no schedule fits 64000 bytes/s: it needs a delay of 0.00625 s and a buffer of 1362560 bytes, or a link of 100402 bytes/s

It also refuses a link whose shortest delay is over 10^12 seconds.

## Cutting long stretches
With `--longest`, a stretch that lasts longer is listed as pieces. Counting from the stretch's start, each lasts exactly that long, except the last, which has the time that's left. With `--longest 20s`, the first stretch above becomes:

      from (s)      to (s)    bytes  bytes/s
      0.000000   20.000000   666667    33334
     20.000000   40.000000   666667    33334
     40.000000   42.000000    66666    33333

Pace a piece just as you would a stretch. Each is less than a byte from its exact share, and may have no bytes. The odd bytes are sent early, so that no frame is late.

`stretches` in the summary counts the rows, even with `--summary`. The rest of the summary, the tables and the refusals are those of the plan before it's cut.

## The input
The input comes from a file or standard input. It has a line for each frame, in order of time, with the frame's due time in seconds and its size in bytes. Blanks or a comma separate them, and `#` starts a comment.

Lines end in LF or CR LF. A carriage return is allowed only just before a line feed, or as the input's last byte. Anywhere else, even in a comment, it makes its line bad. So does a vertical tab, a form feed, or the UTF-8 form of U+0085, U+2028 or U+2029, wherever it is. A comment can hold anything else, even bytes that aren't UTF-8.

From a pipe or a terminal, a bad line is reported within a second of its line feed, even if nothing more comes. But the report waits for the frames before that line to be measured, which takes longer with each `--rate` and `--compare`. With thousands of those, right behind a million frames, it can take more than the second. A pause never ends a line.

There are three limits on what it notices:
- **An input that was cut short can be planned as if it were whole.** A last line with no line ending is accepted, even if the cut was within its size.
- **Some changes to the input during a run aren't noticed.** A file that changes is refused, but not if the change keeps its size and modification time. Nor is a change noticed if standard input is a pipe, was already partly read, or is open for writing too.
- **Joining files can lose a frame.** If one ends in a comment with no line ending, the next one's first line becomes part of that comment. Nothing in the input shows that.

## What's proved, and what's only tested
The numbers in parentheses are the rules in NOTES.md.

These things are **proved** of the code that the command runs, for every frame that it reads:
- **The schedule works.** Replayed in whole bytes, it leaves no frame late, never overflows the buffer and sends exactly the recording's size (1 to 3). With `--rate`, it's never faster than the slowest link (10). All of that still holds once `--longest` has cut it.
- **Its peak rate is the lowest** of any schedule with the same delay and buffer, so a larger buffer never gives a higher peak (4). The rate only changes when a frame is just in time or the buffer is full.
- **The table of delays is right.** Each rate is the lowest peak for its delay, each buffer is the smallest that reaches it (5), and a row is `-` exactly if no buffer would do.
- **The table of links is right.** A plan fits a link exactly if it has at least the link's shortest delay and smallest buffer, and with those a schedule exists (11). No run of frames is harder than the hardest run, and one that's as hard ends later or is longer. The plan uses the buffer and the delay that you gave, and for one that you left out, the least that fits the slowest link.
- **A plan is refused only when it has to be** (6). It says "no schedule exists" exactly when more bytes are due at once than the buffer holds, or some are due the moment that sending starts. Without `--rate`, the reason that it gives is true, and no smaller buffer than the one that it asks for would do. With `--rate`, it refuses only if no schedule fits the slowest link, whatever is chosen for what you left out. It then gives the first of these that applies: no schedule exists, the delay would be over 10^12 seconds, or the link is too slow. The faster link that it asks for is the slowest that would do.
- **Pieces are cut correctly.** Each lasts exactly as long as `--longest` says, except a stretch's last, which may be shorter but always lasts some time (12). They cover exactly their stretch's time and bytes (13), each is less than a byte from its exact share, and their count is right.
- **No accepted line is misread.** Its frame has exactly the numbers that are written, and no line break inside it hides another frame (9). Frames are counted exactly if they're in order of time and keep the recording within 10^18 bytes.
- **The stretches that are listed are those that were planned.** They're stored unchanged, and without `--longest` each row's text has the right numbers, with bytes/s rounded up.
- **No input can crash the parsing of lines or the planning,** including the work on both tables, given enough memory and fewer than 2^56 lines. That isn't proved of the whole command.

"Lowest", "smallest" and "fits" compare schedules by their exact rates, before any rounding. A schedule that goes a fraction of a byte over the buffer, and relies on the sender's rounding down, isn't considered. It could have a lower peak, but could save at most one byte of buffer.

Three things are **checked on every run** instead, and would end it with a panic. The shortcut that skips frames never goes further than the plan and the tables allow, frames that were kept for `--rate` are accepted again when they're planned, and each number fits its column.

The rest is **only tested**:
- Every line of the input is read once, whole and in order. No good line is refused, and a message names the first bad one.
- A failed read or write is reported, and so is a file that changes meanwhile.
- Pauses in the input change no answer (14), and a bad line is reported within a second (15).
- The options are read and handed on correctly. That includes which delays the table lists, rates in bits, and refusing a size or a rate that ends in `b` (8).
- The buffer that "no schedule exists" asks for is enough. With `--rate`, that message gives the right reason, and asks for no more than is needed.
- There are no needless stretches. The proofs would allow one to be split into several at the same rate.
- The rows are printed in order, with times counted from the start, and the summary, the tables and the refusals are worded correctly.
- With `--longest`, every stretch is cut and every piece's row is written, once and in order, and no piece's bytes/s is above the printed peak rate.
- Nothing else crashes, whether in reading the input, sharing it among the cores, finding a bad line, handing on the frames kept for `--rate`, or storing, cutting and printing the stretches.
- A run ends, in roughly linear time (7).

The tests compare the command with a simple planner, which has proofs of its own, and with a slow model. The scripts in test/ try the built program on real pipes and terminals, and on two million frames, including the worst cases. They replay its stretches and pieces, work out both tables again, and compare its output on different numbers of cores. To check all of this, run `stet prove --thorough` and `stet test --thorough --scripts`.

## Speed
The time is linear in the number of frames. bench/lessons.py writes 30 million frames of lessons, which come to 540 MB. With that file cached, `--delay 2s` and four cores that have AVX-512:

| Buffer | Time | Memory |
|-|-|-|
| 128K | 55 ms | 6 MB |
| 1M | 50 ms | 5 MB |
| 16M | 45 ms | 4 MB |

With only AVX2 it takes a third longer, and from a pipe about 0.2 s. Lines are read fastest if their due times all have the same number of places, and they have no comments. Otherwise 30 million take about 0.4 s.

Without `--rate`, the recording isn't held in memory. Each stretch takes about seven bytes. But if nearly every frame could be where the rate changes, as when sizes only ever shrink or the buffer holds just one frame, memory can reach about 60 bytes a frame.

With `--rate`, the frames that could shape the plan are held until the input ends. The 30 million frames then take about 40 MB, and four times as long, and each further link adds about a twentieth to that time. At worst, as when all frames are the same size, it holds 32 bytes a frame on top of the memory above. A slow pipe adds a little to that, up to ten times a second.

With `--longest`, one core prints about ten million rows a second. Pieces aren't held in memory, and `--summary` counts them without going through them.

## How it works
The frames set a lower limit on the total bytes sent by each moment, and the buffer sets an upper one. The schedule is a string that's pulled taut between the two.

1. The input is split into *parts* of whole lines (src/splitting.stet), and each core reads its own (src/input.stet). A part of a pipe waits at most a tenth of a second for more lines.
2. A *streak* of lines that share a layout is parsed sixteen at a time (src/streak_parser.stet). Other lines are parsed singly by src/frame_list.stet, which describes the format.
3. Each part is *thinned* to an outline, by dropping the points of the limits that can't shape the plan. src/outline.stet has the rule, and src/sieve.stet and src/chain.stet apply it with vector instructions.
4. The parts are put in order (src/intake.stet). Then src/progress.stet gives them to the taut string (src/funnel.stet), its checks (src/schedule.stet) and the table of delays (src/delay_table.stet).
5. With `--rate`, src/survey.stet first measures the parts against each link (src/link.stet), and holds them until the delay and the buffer are known. Links and the table of delays both find their buffers from the hardest *run* of frames (src/runs.stet).
6. src/report.stet words the answer. With `--longest`, the stretches are cut into *pieces* as they're printed (src/cutting.stet).

The main claims are on `Answer` and `Progress.finish`, on `LinkAnswer`, `Survey.finish` and `Link`, and in src/guarantees.stet, src/link_guarantees.stet and src/cutting_guarantees.stet. Those on the steps along the way are on `Scanner.add_lines`, `Tally.add`, `failed_checks`, `Stretches.unpack`, `format_page` and `count_pieces`.

src/spec says what the input, the rules and thinning mean, and src/proofs has each module's lemmas. Neither is built into the command. src/plain has the simple planner, which holds the whole recording, and src/model.tests has the slow model. Only the tests run them. The tests of the whole command are in src/main.tests and src/command.
