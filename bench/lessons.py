"""Prints recorded lessons laid end to end, the load that the program is tuned on.

    python3 bench/lessons.py 30000000 > tmp/lessons
"""
import itertools
import random
import sys

FRAMES_PER_SECOND = 29.97
KEY_FRAME_EVERY = 120

# A scene's range of lengths in seconds, and its range of frame sizes.
SLIDE = (20, 180), (20, 400)
MOTION = (5, 40), (2_000, 12_000)


def scene_frames(rng):
    for seconds, sizes in itertools.cycle([SLIDE, MOTION]):
        for _ in range(round(rng.uniform(*seconds) * FRAMES_PER_SECOND)):
            yield rng.randint(*sizes)


def lines(frame_count):
    rng = random.Random(1)
    for index, size in zip(range(frame_count), scene_frames(rng)):
        if index % KEY_FRAME_EVERY == 0:
            size = rng.randint(30_000, 90_000)
        yield "%.6f,%d\n" % (index / FRAMES_PER_SECOND, size)


sys.stdout.writelines(lines(int(sys.argv[1])))
