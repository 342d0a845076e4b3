#!/usr/bin/env python3
"""Plans two million frames for links with the built program, and checks the rows and the plan."""
from program import output_of
from recordings import FRAME_COUNT, FRAME_MICROS, expect_one_answer, lesson, replay, write_frames


def link_row(sizes, rate):
    """Frames pour into a bucket that drains at the link's rate. Levels are times a million."""
    total = backlog = level = highest = start = 0
    for index, size in enumerate(sizes):
        due = index * FRAME_MICROS
        total += size
        backlog = max(backlog, total * 1_000_000 - rate * due)
        level -= rate * FRAME_MICROS
        if level <= 0:
            level, start = 0, due
        level += size * 1_000_000
        if level > highest:
            highest, hardest = level, [start, due]

    return [rate, -(-backlog // rate), -(-highest // 1_000_000), *hardest]


def expect_right_links(sizes, rates):
    """Works out each link's row from every frame, and replays the plan for the first."""
    write_frames(sizes)
    plan, _, table = output_of("frames", *(f"--rate={rate}" for rate in rates)).rpartition("\n\n")
    rows = [list(map(int, row.split())) for row in table.replace(".", "").splitlines()[1:]]
    expected = [link_row(sizes, rate) for rate in rates]
    assert rows == expected, f"{rows} should be {expected}"

    rate, delay, buffer, _, _ = rows[0]
    usual = output_of("frames", "-b", buffer, "-d", f"{delay}us")
    assert plan + "\n" == usual, "it isn't the usual plan"
    assert replay(sizes, buffer, delay) <= rate, "the plan is faster than the link"


def main():
    expect_right_links(list(lesson()), [200_000, 500_000, 10**7])
    expect_one_answer("-r", "200K", "-r", "10M")

    # Each link keeps exact pace with some of these frames, so many runs are equally hard.
    scene = [400] * 500 + [9000] * 2 + [400] * 448 + [0] * 50
    expect_right_links(scene * (FRAME_COUNT // len(scene)), [10_000, 225_000])

    # The worst cases, in which every point is held.
    expect_right_links(range(1, FRAME_COUNT + 1), [20 * FRAME_COUNT])
    expect_right_links([500] * FRAME_COUNT, [12_500])


main()
