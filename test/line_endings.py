#!/usr/bin/env python3
"""Gives the built program stray line breaks in long inputs, which it splits into parts."""
from program import run

# Where a file's first part ends, the read past it, a pipe's capacity, and a full read.
SPLITS = 1 << 13, (1 << 13) + 128, 1 << 16, 1 << 17

OTHER_BREAKS = [mark.encode() for mark in "\v\f\x85\u2028\u2029"]
LONE_CR = "a carriage return alone doesn't end a line"
OTHER_BREAK = "only LF or CR LF can end a line"


def answer(text):
    """Returns the exit code, the output and the message, which a file and a pipe must agree on."""
    with open("frames", "wb") as file:
        file.write(text)

    options = "-s", "-b", "1G"
    from_file, from_pipe = run("frames", *options), run("-", *options, piped=text)
    assert from_file == from_pipe, f"a file gave {from_file}, and a pipe {from_pipe}"
    return from_file


def expect_planned(text):
    code, output, message = answer(text)
    count = text.count(b"0 1")
    assert code == 0 and f"recording  {count} bytes in {count:,} frames" in output, output + message


def expect_refused(text, line, why=LONE_CR):
    got = answer(text)
    assert got == (2, "", f"smooth: line {line}: {why}\n"), got


def main():
    frame = b"0 1\r\n"
    rest = frame * 30_000

    # A CR that ends a part isn't the input's last byte.
    for split in SPLITS:
        for cr_at in range(split - 3, split + 3):
            before = cr_at // len(frame) - 1
            start = (frame * before).ljust(cr_at, b"#")
            expect_planned(start + b"\r")
            expect_planned(start + b"\r\n" + rest)
            expect_refused(start + b"\r" + rest, before + 1)
            expect_refused(start + b"\r\r\n" + rest, before + 1)
            expect_refused(start + b"\r\r", before + 1)

    # It's found among lines that share a layout, and before anything else that's wrong.
    for line in b"\r0 1", b"0\r1", b"0 1\r1", b"0 1\r", b" \r ", b"x #\r1", b"-1 1 #\r1":
        expect_refused(rest + line + b"\r\n" + rest + b"bad", 30_001)

    expect_refused(b"0 1 # note\r" * 2_000_000, 1)

    for mark in OTHER_BREAKS:
        # A break is found even if a split falls within its bytes.
        for split in SPLITS:
            for mark_at in range(split - 3, split + 2):
                before = mark_at // len(frame) - 1
                start = (frame * before).ljust(mark_at, b"#")
                expect_refused(start + mark, before + 1, OTHER_BREAK)
                expect_refused(start + mark + rest, before + 1, OTHER_BREAK)
                expect_planned(start + mark[:-1] + b"\n" + rest)

        for line in b"%s0 1", b"0%s1", b"0 1%s1", b"0 1%s", b"%s", b"x #%s1", b"-1 1 #%s1":
            expect_refused(rest + line % mark + b"\r\n" + rest + b"bad", 30_001, OTHER_BREAK)

        joined = (b"0 1 # note" + mark) * 2_000_000
        expect_refused(joined, 1, OTHER_BREAK)
        expect_refused(joined + b"\r0 1", 1, LONE_CR)

    # A comment can hold any other character, and any other two bytes.
    characters = [chr(code).encode(errors="surrogatepass") for code in range(0x110000)]
    pairs = [bytes([first, second]) for first in range(256) for second in range(256)]
    breaks = [b"\n", b"\r", *OTHER_BREAKS]
    comments = [text for text in characters + pairs if not any(mark in text for mark in breaks)]
    expect_planned(b"".join(b"0 1#%s\n" % comment for comment in comments))


main()
