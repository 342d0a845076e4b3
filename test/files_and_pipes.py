#!/usr/bin/env python3
"""Tries the built program on a real file, a real pipe and a full disk."""
from program import output_of, run

FRAMES = b"0 1000\n1 3000\n"


def main():
    with open("frames", "wb") as file:
        file.write(FRAMES)

    from_file = output_of("frames", "--buffer", "3K")
    assert "peak rate  2000 bytes/s" in from_file.splitlines(), from_file
    assert output_of("--buffer", "3K", piped=FRAMES) == from_file, "a pipe gave another plan"

    # Output that can't be written isn't reported as a success.
    with open("/dev/full", "w") as full:
        lost = run("frames", "--buffer", "3K", stdout=full)

    assert lost.exit_code == 3 and "the output is incomplete" in lost.message, lost


main()
