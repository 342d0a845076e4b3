#!/usr/bin/env python3
"""Gives the built program its input slowly, through real pipes and terminals."""
import contextlib
import itertools
import os
import pty
import time
from concurrent.futures import ThreadPoolExecutor
from subprocess import DEVNULL

import program

SOURCES = "pipe", "named pipe", "terminal", "named terminal"
CORES = 1, 4
OPTIONS = "--buffer=1M", "--rate=1M"

# Long enough for the program to have taken all that was sent, and to be waiting for more.
PAUSE_SECONDS = 0.3


@contextlib.contextmanager
def reading_from(source, cores, option):
    """Yields the running program, and the end of its input that's written to."""
    theirs, ours = os.pipe() if "pipe" in source else reversed(pty.openpty())
    name = f"/dev/fd/{theirs}" if "named" in source else "-"
    stdin = theirs if name == "-" else DEVNULL
    with open(theirs, "rb"), open(ours, "wb", buffering=0) as sending:
        with program.started(name, option, cores=cores, stdin=stdin, pass_fds=[theirs]) as process:
            yield process, sending


def expect_prompt_refusal(source, cores, option, good_count, keeps_sending):
    """The line is only bad because of the one before it, which came in an earlier part."""
    with reading_from(source, cores, option) as (process, sending):
        sending.write(b"1 1\n" * good_count)
        time.sleep(PAUSE_SECONDS)
        sending.write(b"1 1\n" * (good_count - 1) + b"0 1\n1 ")
        deadline = time.monotonic() + 1
        while process.poll() is None:
            assert time.monotonic() < deadline, f"a {source} on {cores} cores is reported late"
            time.sleep(0.01)
            if keeps_sending:
                sending.write(b"1\n1 ")

        message = f"line {2 * good_count}: this frame is due earlier than the one before it"
        got = program.finish(process)
        assert got == (2, "", f"smooth: {message}\n"), got


def expect_usual_plan(source, cores, option):
    ending = b"\r" if "pipe" in source else b""
    bits = b"\xef", b"\xbb\xbf0 1" + ending, b"\n1 30", b"00\n"
    usual = program.output_of(option, piped=b"".join(bits))
    with reading_from(source, cores, option) as (process, sending):
        for bit in bits:
            time.sleep(PAUSE_SECONDS)
            sending.write(bit)

        # One Ctrl-D ends a terminal's input, even while a part is being gathered.
        if "pipe" in source:
            sending.close()
        else:
            sending.write(b"\x04")

        assert program.finish(process) == (0, usual, "")


def try_setup(source, cores, option):
    for good_count in 1, 200_000 if "pipe" in source else 100:
        for keeps_sending in False, True:
            expect_prompt_refusal(source, cores, option, good_count, keeps_sending)

    expect_usual_plan(source, cores, option)


with ThreadPoolExecutor(4) as pool:
    list(pool.map(lambda setup: try_setup(*setup), itertools.product(SOURCES, CORES, OPTIONS)))
