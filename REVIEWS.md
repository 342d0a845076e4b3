# Reviews

## 2027-01-08, at bb77fb6
No bug was found.

### What was tried
- About 77,000 generated recordings, of up to 50,000 frames, from files and pipes, against a separate model in exact arithmetic. They had ties, empty frames, negative times, the limits of 10^18 bytes and 10^12 seconds, mixed layouts, long comments and bad lines. Each plan was replayed with and without `--longest`. The peak, both tables, the refusals and the bad line's number all agreed, and no stretch was needless.
- About 130 spellings of sizes, rates and times.
- A link, a FIFO, a folder, closed input and output, a full disk, a slow pipe, the same recording twice, and the output piped back in. A file was also extended, cut, rewritten and replaced during a run.
- Ten shapes of recording at 2 and 8 million frames, a 400 MB line and 100 million blank lines. Time grew linearly, and each run took under three seconds. It also grows with each `--rate` and `--compare`: a thousand of each, on 20 million frames, took over four minutes.

### For the owner to decide
These are gaps that README.md or the claims name. Each was seen.

1. **An input that's cut short is planned as if it were whole.** `printf '0 1000\n1 30' | smooth -b 3K`, cut from `1 3000`, exits with 0 and plans 1,030 bytes of 4,000. A sender that follows it never sends the rest. Should a last line with no ending be refused, or get a warning?
2. **A file that's rewritten during a run can be planned as a mix of both versions.** In a file of 20 million frames, the first size was raised by 1,000 and the last by 1, a tenth of a second into the run. With the modification time put back, or with `<> file` as standard input, it exited with 0, and the total had the 1 but not the 1,000. With plain `< file` and a new time, it was refused.
3. **"No schedule fits" and "lowest peak" are judged by the exact line, while the replay is in whole bytes.** `printf '0 1000\n0.04 1\n' | smooth -b 1000 -d 100s -r 20` is refused, and asks for a buffer of 1,001 bytes or a link of 25 bytes/s. Yet one stretch of 1,001 bytes in 100.04 s needs only 11 bytes/s, and replays cleanly by README.md's formula: its 1,000.6 bytes at 100 s round down to 1,000. One more byte of buffer always makes up the difference, and SPEC.md asks for a line between the limits, so this isn't counted as a bug. But rule 6 in NOTES.md reads as if no schedule at all could fit.

## 2027-01-08, at 0653d76
No bug was found. This review looked where the one above didn't.

### What was tried
- **Other processors and longer recordings.** About 1,700 recordings of up to 400,000 frames, with and without AVX-512 and on one to four cores, against a separate exact model. They had up to 100,000 frames due at once, and times and sizes around 2^31 and 2^32. Plans, pieces and both tables agreed. The buffer that "no schedule exists" asks for was exactly the least, with `--rate` too. 600 repeated runs on four million frames never differed.
- **The places where the input is cut for the cores.** About 8,300 inputs whose lines end within three bytes of a cut, or span several, from files and from pipes written in uneven bits. Half had a bad line at a cut. No frame was lost or read twice, and each bad line's number was right.
- **Slow and failing surroundings.** Input and output that stall for 70 seconds, non-blocking pipes, a terminal, signals, a reset socket, files that are partly cached or not at all, and low limits on memory, open files and file size. Reads, writes and new threads were also made to fail partway. Whenever it exited with 0, the output was whole and right.
- **Memory.** Fifteen shapes of recording at 16 million frames. The most was 56 bytes a frame, or 65 with `--rate`, which is within README.md's figures. Each run took under four seconds.
- About 100 more command lines, with commas or trailing blanks in numbers, ISO times, odd file names and repeated options.

### For the owner to decide
The three questions above are still open. These two are smaller. Each was seen.

1. **A comment can still hide a frame, if no LF or CR ends it.** Rule 9 in NOTES.md says that no frame is silently left out because of how a line ends, but only a carriage return is refused. `printf '0 100 # a\xe2\x80\xa81 5000\n2 7\n' | smooth -b 1M`, whose first line ends in Unicode's line separator, exits with 0 and plans 107 bytes of 5,107. So do NEL, a form feed and a vertical tab. So does `cat a b`, where `a` is `0 100\n# end` and `b` is `1 5000\n2 7\n`. README.md says that lines end in LF or CR LF, so this isn't counted as a bug. Should rule 9 name just the carriage return?
2. **A bad line in a slow pipe isn't reported until much more input has come, or the input ends.** `(printf '0 1\nbad\n'; sleep 4) | smooth -b 1K` gives the right message, but only after the four seconds. It's the same at a terminal. Someone who pipes in a live recording learns late that its format is wrong.
