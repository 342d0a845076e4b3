"""Long recordings for the scripts, and the checks that any plan for one has to pass."""
import random
from pathlib import Path

from program import output_of

FRAME_COUNT = 2_000_000
FRAME_MICROS = 40_000
DELAY_MICROS = 2_000_000


def lesson():
    rng = random.Random(1)
    is_busy = False
    for index in range(FRAME_COUNT):
        is_busy ^= rng.random() < 0.002
        key_frame = 40_000 if index % 50 == 0 else 0
        yield 1 + key_frame + int(rng.random() * (20_000 if is_busy else 300))


def write_frames(sizes):
    with open("frames", "w") as file:
        for index, size in enumerate(sizes):
            file.write("%d.%06d %d\n" % (*divmod(index * FRAME_MICROS, 1_000_000), size))


def planned_stretches(buffer, delay, options=()):
    output = output_of("frames", "-b", buffer, "-d", f"{delay}us", *options)

    # Times have six places, so without their points they're in microseconds.
    for row in output.split("\n\n")[0].replace(".", "").splitlines()[1:]:
        yield map(int, row.split())


def replay(sizes, buffer, delay=DELAY_MICROS, options=()):
    """Checks the plan for this buffer, and returns its peak rate."""
    stretches = planned_stretches(buffer, delay, options)
    end = amount = sent_before = played = peak = 0
    for index, size in enumerate(sizes):
        # The schedule may have ended by then, and the buffer is no emptier at the next frame.
        if size == 0:
            continue

        due = delay + index * FRAME_MICROS
        while end < due:
            sent_before += amount
            previous_end = end
            start, end, amount, rate = next(stretches)
            assert start == previous_end and amount >= 0, f"a bad stretch starts at {start}"
            assert rate == -(-amount * 1_000_000 // (end - start)), f"a wrong rate at {start}"
            peak = max(peak, rate)

        held = sent_before + amount * (due - start) // (end - start) - played
        assert held >= size, f"frame {index} is late"
        assert held <= buffer, f"the buffer overflows at frame {index}"
        played += size

    assert next(stretches, None) is None and sent_before + amount == played, "the total is wrong"
    return peak


def expect_one_answer(*options):
    """The output mustn't depend on how the input arrives, or on how the cores share it."""
    outputs, text = set(), Path("frames").read_bytes()
    for cores in 1, 3, 8:
        outputs.add(output_of("frames", *options, cores=cores))
        outputs.add(output_of(*options, piped=text, cores=cores))
        with open("frames") as file:
            outputs.add(output_of(*options, stdin=file, cores=cores))

    assert len(outputs) == 1, "the same frames gave different answers"
