# Notes

## Open questions about the spec
- **What is "the buffer needed" for a startup delay?** On a fast enough connection the largest frame is enough, whatever the delay, so that can't be meant. Each delay has a lowest peak rate that no buffer improves on. The program prints that rate, and the smallest buffer that reaches it.
- **Does "draws the limits" ask for a picture?** It's taken to describe the method. The output is text.
- **What if a tight buffer needs more than "a few" stretches?** They're all printed, since a part of a schedule can't be replayed.

## Rules that must always hold
1. No frame is late: all its bytes have arrived when it's due.
2. The player's buffer never overflows.
3. The bytes sent equal the recording's size exactly.
4. With the same startup delay, a larger buffer never gives a higher peak rate.
5. The buffer listed for a delay reaches the listed rate, and one byte less doesn't.
6. A plan is refused only if no schedule exists.
7. Planning takes roughly linear time, over millions of frames.
