#!/usr/bin/env python3
"""Plans two million frames with the built program, and replays what it prints in whole bytes."""
import itertools

from program import output_of
from recordings import FRAME_COUNT, FRAME_MICROS, expect_one_answer, lesson, replay, write_frames


def expect_right_table(sizes):
    """Works out each row from every frame, though the program thins by a reach that grows."""
    output = output_of("frames", "-s", "-b", "1P", "-d", "2s", "-c", "3600s")
    for row, seconds in zip(output.splitlines()[-2:], (2, 3600)):
        amount, micros = 0, 1
        for index, total in enumerate(itertools.accumulate(sizes)):
            due = seconds * 1_000_000 + index * FRAME_MICROS
            if total * micros > amount * due:
                amount, micros = total, due

        # Frames pour into a bucket that drains at that rate. Levels are times `micros`.
        level = highest = 0
        for size in sizes:
            level = max(level - amount * FRAME_MICROS, 0) + size * micros
            highest = max(highest, level)

        expected = [seconds, -(-amount * 1_000_000 // micros), -(-highest // micros)]
        assert list(map(int, row.split())) == expected, f"{row} should be {expected}"


def main():
    sizes = list(lesson())
    write_frames(sizes)
    peaks = [replay(sizes, buffer) for buffer in (max(sizes), 10**6, 10**8)]
    assert peaks == sorted(peaks, reverse=True), f"a larger buffer raised the peak: {peaks}"
    expect_right_table(sizes)
    expect_one_answer("-b", max(sizes))
    expect_one_answer("-b", 10**10)

    # The worst cases. Shrinking frames keep every point in the funnel's floor until the end, and
    # growing ones wrap the string around the upper limit. If equal frames each fill the buffer,
    # none can be dropped, and none is a corner.
    for sizes, buffer in [
        (range(FRAME_COUNT, 0, -1), 10**15),
        (range(1, FRAME_COUNT + 1), 10**10),
        ([500] * FRAME_COUNT, 500),
    ]:
        write_frames(sizes)
        replay(sizes, buffer)


main()
