#!/usr/bin/env python3
"""Cuts the plan for two million frames with the built program, and replays the checked pieces."""
import program
from recordings import DELAY_MICROS, lesson, planned_stretches, replay, write_frames


def expect_right_pieces(sizes, buffer, seconds):
    options, longest = ["-l", f"{seconds}s"], seconds * 1_000_000
    pieces = planned_stretches(buffer, DELAY_MICROS, options)
    peak = 0
    for start, end, amount, rate in planned_stretches(buffer, DELAY_MICROS):
        length, total, peak = end - start, 0, max(peak, rate)
        for time in range(start, end, longest):
            first, last, share, _ = next(pieces)
            assert (first, last) == (time, min(time + longest, end)), f"a wrong cut at {time}"
            assert abs(share * length - amount * (last - first)) < length, f"a bad share at {time}"
            total += share

        assert total == amount, f"the pieces from {start} don't add up"

    assert next(pieces, None) is None, "there are too many pieces"
    assert replay(sizes, buffer, options=options) == peak, "cutting changed the peak rate"


def expect_no_wait_for_unprinted_pieces():
    """One stretch of 3 * 10^12 pieces, which would take days to go through."""
    with open("longest", "w") as file:
        file.write(f"{-10**12} 0\n{10**12} {10**18}\n")

    args = "longest", "-b", "1000P", "-d", f"{10**12}s", "-l", "1s"
    assert f"stretches  {3 * 10**12}\n" in program.output_of(*args, "-s")

    # It has to end once its reader has gone, as after `| head -n 3`.
    with program.started(*args) as process:
        rows = [process.stdout.readline() for _ in range(3)]
        process.stdout.close()
        process.wait(program.TIME_LIMIT_SECONDS)

    assert rows[-1].split() == [b"1.000000", b"2.000000", b"333333", b"333333"]
    with open("/dev/full", "w") as full:
        assert program.run(*args, stdout=full).exit_code == 3


def main():
    sizes = list(lesson())
    write_frames(sizes)
    expect_right_pieces(sizes, max(sizes), 1)
    expect_right_pieces(sizes, 10**8, 60)
    expect_no_wait_for_unprinted_pieces()


main()
