# Smooth Sending Planner

`smooth` finds the steadiest schedule for sending a bursty recording through a player's small buffer. It works out the upper and lower limits on total bytes sent, and pulls a line taut between them.

This builds it, and plans two minutes of slides that have two bursts of motion:

    stet build -o tmp/smooth
    awk 'BEGIN { for (i = 0; i < 3000; i++) print i / 25, (int(i / 250) % 6 == 4 ? 8000 : 400) }' > tmp/lesson
    tmp/smooth tmp/lesson --buffer 1M --delay 2s

It prints:

      from (s)      to (s)    bytes  bytes/s
      0.000000   42.000000  1400000    33334
     42.000000   51.960000  1000000   100402
     51.960000  102.000000  1500000    29977
    102.000000  111.960000  1000000   100402
    111.960000  121.960000   100000    10000

    recording  5000000 bytes in 3,000 frames
    buffer     1000000 bytes
    delay      2 s
    stretches  5
    peak rate  100402 bytes/s

    delay (s)  lowest peak (bytes/s)  buffer needed (bytes)
          0.5                  47563                1526279
            1                  47096                1530927
            2                  46190                1539954
            5                  43669                1565066
           10                  40847                1642348
           30                  35011                2050701

## Input and options
The input, from a file or standard input, has a line for each frame, in order of time: its due time in seconds, and its size in bytes. Blanks or a comma separate them, and `#` starts a comment.

Lines end in LF or CR LF. A carriage return is allowed only just before a line feed, or as the input's last byte. Anywhere else, even in a comment, it makes its line bad. So does a vertical tab, a form feed, or the UTF-8 form of U+0085, U+2028 or U+2029, wherever it is. A comment can hold anything else, even bytes that aren't UTF-8.

From a pipe or a terminal, a bad line is reported within a second of its line feed, even if nothing more comes. A pause never ends a line.

| Option | Meaning |
|-|-|
| `-b`, `--buffer SIZE` | The player's buffer in bytes, such as `65536`, `500K` (500,000) or `2MiB`. A size that ends in a lowercase `b` is refused, since it could mean bits. Required without `--rate`. |
| `-d`, `--delay TIME` | How long before the first frame is due sending starts. Without `--rate`, the default is `1s`. |
| `-r`, `--rate RATE` | The most that a link carries in a second, from 1 to 10^18 bytes. It's written like a size, such as `32K`, or in bits, such as `256kbit`, which are divided by 8 and rounded down. It can be repeated. |
| `-c`, `--compare TIME` | A delay for the last table, in place of the usual six. It can be repeated. |
| `-l`, `--longest TIME` | The longest that a listed stretch may last, such as `10s` or `1m`. It's a whole number of seconds, from 1 to 10^12. |
| `-s`, `--summary` | Leave out the list of stretches. |

It exits with 1 if no schedule exists or none fits the link, 2 for bad input or options, 3 if output was lost, and 102 if it runs out of memory or threads.

There are three limits on what it notices:
- **An input that was cut short can be planned as if it were whole.** A last line with no line ending is accepted, even if the cut was within its size.
- **Some changes to the input during a run aren't noticed.** A file that changes is refused, but not if the change keeps its size and modification time. Nor is a change noticed if standard input is a pipe, was already partly read, or is open for writing too.
- **Joining files can lose a frame.** If one ends in a comment with no line ending, the next one's first line becomes part of that comment. Nothing in the input shows that.

## Reading the output
Times count from the start of sending. By time `t`, a stretch has sent `bytes × (t − from) / (to − from)` of its bytes, rounded down. Pace a sender by that formula, since `bytes/s` is rounded up.

For each startup delay, the last table gives the lowest peak rate that any buffer allows, and the smallest buffer that reaches it.

## Cutting long stretches
With `--longest`, a stretch that lasts longer is listed as pieces. Counting from the stretch's start, each lasts exactly that long, except the last, which has the time that's left. With `--longest 20s`, the first stretch above becomes:

      from (s)      to (s)    bytes  bytes/s
      0.000000   20.000000   666667    33334
     20.000000   40.000000   666667    33334
     40.000000   42.000000    66666    33333

Pace a piece just as you would a stretch. Each is less than a byte from its exact share, and may have no bytes. The odd bytes are sent early, so that no frame is late.

`stretches` in the summary counts the rows, even with `--summary`. The rest of the summary, the tables and the refusals are those of the plan before it's cut.

## Planning for a link
With `--rate`, the plan has to *fit* the slowest link, which means that its peak rate is at most the link's. A `--buffer` that's left out is the smallest that fits, and a `--delay` that's left out is the shortest. After the usual output comes a row for each link. With `--rate 512kbit --rate 1Mbit`, the lesson above gives:

    link (bytes/s)  shortest delay (s)  smallest buffer (bytes)  hardest from (s)  hardest to (s)
             64000            0.006250                  1362560         40.000000       49.960000
            125000            0.003200                   755000         40.000000       49.960000

The rows don't depend on `--buffer` or `--delay`. The *hardest run* is the run of frames whose bytes most exceed what the link carries between its first and last due times. Of equally hard runs, it's the one that ends first, and then the shortest. Its times count from the first frame's, and not from the start of sending. They're `-` if the recording has no bytes.

If the buffer or the delay that you gave is too small for the link, it says what the link needs, and the slowest link that would do with what you gave. With `--rate 512kbit --buffer 1M`:

    smooth: no schedule fits 64000 bytes/s: it needs a delay of 0.00625 s and a buffer of 1362560 bytes, or a link of 100402 bytes/s

It also refuses a link whose shortest delay is over 10^12 seconds.

## Speed
The time is linear in the number of frames. bench/lessons.py writes 30 million frames of lessons, which come to 540 MB. With that file cached, `--delay 2s` and four cores that have AVX-512:

| Buffer | Time | Memory |
|-|-|-|
| 128K | 55 ms | 6 MB |
| 1M | 50 ms | 5 MB |
| 16M | 45 ms | 4 MB |

With only AVX2 it takes a third longer, and from a pipe about 0.2 s. Lines are read fastest if their due times all have the same number of places, and they have no comments. Otherwise 30 million take about 0.4 s.

Without `--rate`, the recording isn't held in memory. Each stretch takes about seven bytes. But if nearly every frame could be a corner of the string, as when sizes only ever shrink or the buffer holds just one frame, memory can reach about 60 bytes a frame.

With `--rate`, the points that could shape the plan are held until the input ends. The 30 million frames then take about 40 MB, and four times as long, and each further link adds about a twentieth to that time. At worst, as when all frames are the same size, it holds 32 bytes a frame on top of the memory above. A slow pipe is held in small parts, up to ten a second, and each adds a little to that.

With `--longest`, one core prints about ten million rows a second. Pieces aren't held in memory, and `--summary` counts them without going through them.

## How it works
1. Each core reads its own parts of the input (src/input.stet), and parses sixteen lines at a time (src/streak_parser.stet). A part of a pipe waits at most a tenth of a second for more lines (src/splitting.stet).
2. It drops the points of the limits that can't shape the plan. src/outline.stet has the rule, and src/sieve.stet and src/chain.stet apply it with vector instructions.
3. The rest go in order to the taut string (src/funnel.stet), its checks (src/schedule.stet) and the table of delays (src/delay_table.stet). With `--rate`, they're first measured against each link (src/link.stet), and held until the delay and the buffer are known (src/survey.stet).
4. With `--longest`, the stretches are cut as they're printed (src/cutting.stet).

src/spec says what the input, the rules and thinning mean, and src/proofs has each module's lemmas. Neither is built into the command. src/plain has a simple planner that holds the whole recording. Only the tests run it.

## What's proved, checked and tested
The numbers in brackets are the rules in NOTES.md.

Where a rule says "lowest", "smallest" or "fits", it compares schedules whose exact line stays between the limits, by their exact rates. A schedule that goes a fraction of a byte over the buffer, and relies on the sender's rounding down, isn't considered. It could have a lower peak, but could save at most one byte of buffer.

These are **proved** of the code that the command runs, for every frame that it reads. The claims are on `Answer` and `Progress.finish` in src/progress.stet, and in src/guarantees.stet.
- Replayed in whole bytes, the schedule leaves no frame late (1), never overflows the buffer (2) and sends exactly the recording's size (3).
- No schedule with the same delay and buffer has a lower peak rate. So with the same delay, a larger buffer never gives a higher peak (4).
- In the table of delays, each rate is the lowest peak for its delay, and each buffer is the smallest that reaches it (5). A row is `-` exactly if no buffer would do.
- It says "no schedule exists" exactly when none does (6): more bytes are due at once than the buffer holds, or some are due the moment that sending starts. Without `--rate`, the reason that it gives is true, and no buffer smaller than the one that it asks for would do.

So are these, with `--rate`. The claims are on `LinkAnswer` and `Survey.finish` in src/survey.stet, on `Link` in src/link.stet, and in src/link_guarantees.stet.
- The plan keeps the rules above, and no stretch is faster than the slowest link (10). It uses the buffer and the delay that you gave. For one that you left out, it uses the least that fits that link.
- A plan fits a link exactly if it has at least the link's shortest delay and smallest buffer, and with those a schedule exists (11).
- It refuses only if no schedule fits the slowest link with what you gave, whatever is chosen for what you left out (6).
- A refusal gives the first of these that applies: no schedule exists, the link needs a delay of over 10^12 seconds, or the link is too slow. The faster link that it asks for is the slowest that would do.
- No run of frames is harder than the hardest run, and one that's as hard ends later or is longer.

So are these, with `--longest`. The claims are in src/cutting.stet and src/cutting_guarantees.stet.
- Every piece lasts exactly that long, except a stretch's last, which may be shorter but always lasts some time (12).
- A stretch's pieces cover exactly its time and its bytes (13), and each is less than a byte from its exact share.
- Replayed in whole bytes, the pieces still leave no frame late, never overflow the buffer and send exactly the recording's size (1 to 3). With `--rate`, none is faster than the slowest link (10).
- The count of pieces is right.

So are these, of the steps on the way:
- When lines are accepted, their frames are exactly the numbers that are written, and are in order. They have no line break inside a line, so none hides a frame in a comment (9). See `Scanner.add_lines`.
- Frames are added to the totals exactly if they're in order of time and keep the recording within 10^18 bytes (`Tally.add`).
- The string only bends where a limit holds it (`failed_checks` in src/planner.stet).
- No input can crash the steps that parse lines, thin them, pull the string taut, and work out the table and the links, given enough memory and fewer than 2^56 lines. That isn't proved of the whole command, as the last list says.
- Stretches are stored and read back unchanged (`Stretches.unpack`). Without `--longest`, each page of the list shows its stretches' numbers correctly, with bytes/s rounded up (`format_page`).

These are **checked on every run**, and would end it with a panic:
- No part of the recording was thinned further than the plan, the table and the links allow.
- A part that was held for `--rate` is accepted again when it's planned.
- Each number fits its column.

The rest is **only tested**:
- That the input is split into parts that have each line once, whole and in order, and that a failed read or write, or a file that changes meanwhile, is reported.
- That no good line is refused, and that a message names the first bad line.
- That pauses in the input change no answer (14), and that a bad line is reported within a second (15). test/slow_input.py tries real pipes and terminals.
- That the buffer which "no schedule exists" asks for is enough. With `--rate`, also that this message gives the right reason, and asks for no more than is needed.
- That there are no needless stretches. The claims would allow one to be split into several at the same rate.
- Reading the options and handing them on, including which delays the table lists, rates in bits, and that a size or a rate which ends in `b` is refused (8).
- Printing the pages in order with times counted from the start, and the text of the summary, the tables and the refusals.
- With `--longest`, that each stretch is handed on to be cut, and each piece's row is written, once and in order. Also that no piece's bytes/s is above the printed peak rate.
- That nothing else crashes: reading the input and sharing it among the cores, finding a bad line, handing on the parts held for `--rate`, storing stretches, cutting them and printing.
- That a run ends, in roughly linear time (7). test/large.py gives the built program two million frames, including the worst cases. It replays what's printed, works out the table again, and compares the output on different numbers of cores. test/large_links.py does the same for links, and test/large_pieces.py checks and replays pieces.

The command is also compared with the plain planner, which has proofs of its own, and with a slow model.
