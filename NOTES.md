# Notes

## Rules that must always hold
README.md and the comments cite these by number.

1. No frame is late: all its bytes have arrived when it's due.
2. The player's buffer never overflows.
3. The bytes sent equal the recording's size exactly.
4. With the same startup delay, a larger buffer never gives a higher peak rate.
5. The buffer listed for a delay reaches that delay's lowest peak rate, and one byte less doesn't. That's the exact rate, not the printed one.
6. A plan is refused only if no schedule exists, or with `--rate`, only if none fits the slowest link.
7. Planning takes roughly linear time, over millions of frames.
8. A size or a rate that ends in a lowercase `b` never gives a plan. Such a `--buffer` gets the message about bits, even if it's too large or isn't a size at all.
9. No line break silently hides a frame, whether it's LF, CR, a vertical tab, a form feed, U+0085, U+2028 or U+2029.
10. A plan never sends faster than the slowest link.
11. A link's shortest delay and smallest buffer together give a plan that fits it. With a microsecond less, or a byte less, none does.
12. With `--longest`, no row of the list lasts longer than that.
13. A stretch's pieces cover exactly its time, and add up to exactly its bytes.
14. The output, the message and the exit code never depend on how the input is split or paced as it arrives.
15. A bad line is reported within a second of its line feed, even if the input stays open.

Rules 1 to 3 and 10 hold of the rows that are listed, whether they're stretches or pieces. The peak rate in rules 4 and 5 is that of the stretches before they're cut. In rules 4 to 6 and 11, a schedule is judged by its exact line, before the sender rounds down.

## Other rules
- A frame leaves the buffer whole, the instant that it's due, so frames with the same due time have to fit in it together. Bytes that arrive at that instant are in time. The network adds no delay.
- A frame may be empty. The schedule ends when the last frame that has any bytes is due.
- Due times may be negative, or start anywhere. Only their distance from the first frame's matters.
- A time that's finer than a microsecond is refused, since rounding it could break rule 1 or 2.
- The recording and the buffer can each be up to 10^18 bytes, and times up to 10^12 seconds, so that the arithmetic is exact.
- Frames that are out of order are refused, and not sorted. So is an input with no frames.
- A file that only grows while it's read counts as changed, since its last line may be half written.
- A message names the first bad line, counting by line feeds. If that line has a carriage return alone, the message says so, whatever else is wrong with it. Next comes any other line break inside it, and then the rest.
- If `--buffer`, `--delay` or `--longest` is repeated, only the last one is read. Every `--rate` and `--compare` is read, so a bad one refuses the run, and those that come to the same amount share a row.
- A rate in bits is written as a size is, so `bit` is in lowercase, `2Mibit` counts in powers of 1,024, and `8.5bit` is refused.
- The list of stretches has every one, however many there are.
- The table of delays always includes the plan's own delay.
- The link that a refusal asks for may be faster than the 10^18 bytes/s that `--rate` takes.
- By the end of each piece, a stretch has sent its exact share so far, rounded up. Rounding down or to the nearest byte could break rule 1 or 10.
