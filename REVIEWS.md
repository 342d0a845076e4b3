# Reviews

## 2027-01-08, at bb77fb6
No bug was found.

### What was tried
- About 77,000 generated recordings, of up to 50,000 frames, from files and pipes, against a separate model in exact arithmetic. They had ties, empty frames, negative times, the limits of 10^18 bytes and 10^12 seconds, mixed layouts, long comments and bad lines. Each plan was replayed with and without `--longest`. The peak, both tables, the refusals and the bad line's number all agreed, and no stretch was needless.
- About 130 spellings of sizes, rates and times.
- A link, a FIFO, a folder, closed input and output, a full disk, a slow pipe, the same recording twice, and the output piped back in. A file was also extended, cut, rewritten and replaced during a run.
- Ten shapes of recording at 2 and 8 million frames, a 400 MB line and 100 million blank lines. Time grew linearly, and each run took under three seconds. It also grows with each `--rate` and `--compare`: a thousand of each, on 20 million frames, took over four minutes.

### For the owner to decide
These are gaps that README.md or the claims name. Each was seen.

1. **An input that's cut short is planned as if it were whole.** `printf '0 1000\n1 30' | smooth -b 3K`, cut from `1 3000`, exits with 0 and plans 1,030 bytes of 4,000. A sender that follows it never sends the rest. Should a last line with no ending be refused, or get a warning?
2. **A file that's rewritten during a run can be planned as a mix of both versions.** In a file of 20 million frames, the first size was raised by 1,000 and the last by 1, a tenth of a second into the run. With the modification time put back, or with `<> file` as standard input, it exited with 0, and the total had the 1 but not the 1,000. With plain `< file` and a new time, it was refused.
3. **"No schedule fits" and "lowest peak" are judged by the exact line, while the replay is in whole bytes.** `printf '0 1000\n0.04 1\n' | smooth -b 1000 -d 100s -r 20` is refused, and asks for a buffer of 1,001 bytes or a link of 25 bytes/s. Yet one stretch of 1,001 bytes in 100.04 s needs only 11 bytes/s, and replays cleanly by README.md's formula: its 1,000.6 bytes at 100 s round down to 1,000. One more byte of buffer always makes up the difference, and SPEC.md asks for a line between the limits, so this isn't counted as a bug. But rule 6 in NOTES.md reads as if no schedule at all could fit.
