#!/usr/bin/env python3
"""Plans two million frames with the built program, and replays what it prints in whole bytes."""
import itertools
import os
import random
import subprocess

FRAME_COUNT = 2_000_000
FRAME_MICROS = 40_000
DELAY_MICROS = 2_000_000

# A run takes under a second. One that took quadratic time would need many minutes.
TIME_LIMIT_SECONDS = 30


def lesson():
    rng = random.Random(1)
    is_busy = False
    for index in range(FRAME_COUNT):
        is_busy ^= rng.random() < 0.002
        key_frame = 40_000 if index % 50 == 0 else 0
        yield 1 + key_frame + int(rng.random() * (20_000 if is_busy else 300))


def write_frames(sizes):
    with open("frames", "w") as file:
        for index, size in enumerate(sizes):
            file.write("%d.%06d %d\n" % (*divmod(index * FRAME_MICROS, 1_000_000), size))


def planned_stretches(buffer, delay, options=()):
    command = [os.environ["PROGRAM"], "frames", "-b", str(buffer), "-d", f"{delay}us", *options]
    output = subprocess.check_output(command, text=True, timeout=TIME_LIMIT_SECONDS)

    # Times have six places, so without their points they're in microseconds.
    for row in output.split("\n\n")[0].replace(".", "").splitlines()[1:]:
        yield map(int, row.split())


def replay(sizes, buffer, delay=DELAY_MICROS, options=()):
    """Checks the plan for this buffer, and returns its peak rate."""
    stretches = planned_stretches(buffer, delay, options)
    end = amount = sent_before = played = peak = 0
    for index, size in enumerate(sizes):
        # The schedule may have ended by then, and the buffer is no emptier at the next frame.
        if size == 0:
            continue

        due = delay + index * FRAME_MICROS
        while end < due:
            sent_before += amount
            previous_end = end
            start, end, amount, rate = next(stretches)
            assert start == previous_end and amount >= 0, f"a bad stretch starts at {start}"
            assert rate == -(-amount * 1_000_000 // (end - start)), f"a wrong rate at {start}"
            peak = max(peak, rate)

        held = sent_before + amount * (due - start) // (end - start) - played
        assert held >= size, f"frame {index} is late"
        assert held <= buffer, f"the buffer overflows at frame {index}"
        played += size

    assert next(stretches, None) is None and sent_before + amount == played, "the total is wrong"
    return peak


def expect_right_table(sizes):
    """Works out each row from every frame, though the program thins by a reach that grows."""
    command = [os.environ["PROGRAM"], "frames", "-s", "-b", "1P", "-d", "2s", "-c", "3600s"]
    output = subprocess.check_output(command, text=True, timeout=TIME_LIMIT_SECONDS)
    for row, seconds in zip(output.splitlines()[-2:], (2, 3600)):
        amount, micros = 0, 1
        for index, total in enumerate(itertools.accumulate(sizes)):
            due = seconds * 1_000_000 + index * FRAME_MICROS
            if total * micros > amount * due:
                amount, micros = total, due

        # Frames pour into a bucket that drains at that rate. Levels are times `micros`.
        level = highest = 0
        for size in sizes:
            level = max(level - amount * FRAME_MICROS, 0) + size * micros
            highest = max(highest, level)

        expected = [seconds, -(-amount * 1_000_000 // micros), -(-highest // micros)]
        assert list(map(int, row.split())) == expected, f"{row} should be {expected}"


def expect_one_answer(options):
    """The output mustn't depend on how the input arrives, or on how the cores share it."""
    outputs = set()
    for cores in 1, 3, 8:
        for command in '"$PROGRAM" frames', '"$PROGRAM" < frames', 'cat frames | "$PROGRAM"':
            script = f"export STET_CORES={cores}; {command} {options}"
            outputs.add(subprocess.check_output(script, shell=True, timeout=TIME_LIMIT_SECONDS))
    assert len(outputs) == 1, "the same frames gave different answers"


def main():
    sizes = list(lesson())
    write_frames(sizes)
    peaks = [replay(sizes, buffer) for buffer in (max(sizes), 10**6, 10**8)]
    assert peaks == sorted(peaks, reverse=True), f"a larger buffer raised the peak: {peaks}"
    expect_right_table(sizes)
    expect_one_answer(f"-b {max(sizes)}")
    expect_one_answer(f"-b {10**10}")

    # The worst cases. Shrinking frames keep every point in the funnel's floor until the end, and
    # growing ones wrap the string around the upper limit. If equal frames each fill the buffer,
    # none can be dropped, and none is a corner.
    for sizes, buffer in [
        (range(FRAME_COUNT, 0, -1), 10**15),
        (range(1, FRAME_COUNT + 1), 10**10),
        ([500] * FRAME_COUNT, 500),
    ]:
        write_frames(sizes)
        replay(sizes, buffer)


if __name__ == "__main__":
    main()
