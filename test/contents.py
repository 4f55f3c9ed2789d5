#!/usr/bin/env python3
"""Changes what's in the saved file at random, and crashes the library. A frame that's ok must have
the mask that it had at the start, and is ok just when the file holds what it held then."""
import random

from driver import Bridge, frame_line, overwrite, read_log, save, wait_until

DEPTHS = [0, 1250, 2950, 3000, 3000, 3000, 3000, 3050]


def draw_scans(rng, width, height, count):
    return [frame_line(width, height, rng.choices(DEPTHS, k=width * height)) for _ in range(count)]


def draw_contents(rng, width, height, scans):
    """Some of these are damaged, some would give the same background, and some are no change."""
    text = "".join(scans)
    at = rng.choice([rng.randrange(len(text)), len(text) - 2])
    return rng.choice([
        text,
        text[:at],
        text[:at] + rng.choice("0123456789 x\n") + text[at + 1:],
        text.replace("\n", "\r\n"),
        text.replace(f"{width}x{height}", f"{height}x{width}"),
        text + rng.choice(scans),
        "".join(scans[:rng.randrange(len(scans))]),
        "".join(rng.sample(scans, len(scans))),
        "".join(draw_scans(rng, width, height, len(scans))),
        "".join(draw_scans(rng, width + 1, height, 1)),
    ])


def check_history(rng, width, height):
    scans = draw_scans(rng, width, height, rng.randint(1, 5))
    frames = draw_scans(rng, width, height, 2)
    learned = "".join(scans)
    save("floor", learned)

    with Bridge("floor", keeps_log=True) as bridge:
        answers = [bridge.ask(frame) for frame in frames]
        assert all(answer.startswith("ok ") for answer in answers)
        down = bridge.ask("\n").replace("unreadable", "down")

        is_down = False
        for contents in [draw_contents(rng, width, height, scans) for _ in range(5)] + [learned]:
            rng.choice([save, overwrite])("floor", contents)
            if not is_down:  # Until a crash, the change has no effect.
                bridge.expect(frames[0], answers[0])
                bridge.crash_library()
                logged = len(read_log())

            is_down = contents != learned
            for frame, answer in zip(frames, answers):
                bridge.expect(frame, down if is_down else answer)
            if is_down:
                wait_until(lambda: says_it_has_changed(read_log()[logged:]))


def says_it_has_changed(log):
    return any("the file has changed, and a restart will learn it" in line for line in log)


rng = random.Random(1)
for _ in range(150):
    check_history(rng, rng.randint(1, 6), rng.randint(1, 6))

# These files are too large to be read in one piece.
for _ in range(10):
    check_history(rng, 160, 120)
