#!/usr/bin/env python3
"""Changes what's in the saved file, and crashes the library. A frame that's ok must have the
mask that it had at the start, and is ok just when the file holds what it held then."""
import random

from driver import Bridge, frame_line, overwrite, read_log, run_tests, save, wait_until
from floors import DOWN, EMPTY_FRAME, EMPTY_OK, PERSON_FRAME, PERSON_OK, start

DEPTHS = [0, 1250, 2950, 3000, 3000, 3000, 3000, 3050]


def draw_scans(rng, width, height, count):
    return [frame_line(width, height, rng.choices(DEPTHS, k=width * height)) for _ in range(count)]


def draw_contents(rng, width, height, scans):
    """Some of these are damaged, some would give the same background, and some are no change."""
    text = "".join(scans)
    at = rng.choice([rng.randrange(len(text)), len(text) - 2])
    return rng.choice([
        text,
        text[:at],
        text[:at] + rng.choice("0123456789 x\n") + text[at + 1:],
        text.replace("\n", "\r\n"),
        text.replace(f"{width}x{height}", f"{height}x{width}"),
        text + rng.choice(scans),
        "".join(scans[:rng.randrange(len(scans))]),
        "".join(rng.sample(scans, len(scans))),
        "".join(draw_scans(rng, width, height, len(scans))),
        "".join(draw_scans(rng, width + 1, height, 1)),
    ])


def check_history(rng, width, height):
    scans = draw_scans(rng, width, height, rng.randint(1, 5))
    frames = draw_scans(rng, width, height, 2)
    learned = "".join(scans)
    save("floor", learned)

    with Bridge("floor", keeps_log=True) as bridge:
        answers = [bridge.ask(frame) for frame in frames]
        assert all(answer.startswith("ok ") for answer in answers)
        down = bridge.ask("\n").replace("unreadable", "down")

        is_down = False
        for contents in [draw_contents(rng, width, height, scans) for _ in range(5)] + [learned]:
            rng.choice([save, overwrite])("floor", contents)
            if not is_down:  # Until a crash, the change has no effect.
                bridge.expect(frames[0], answers[0])
                bridge.crash_library()
                logged = len(read_log())

            is_down = contents != learned
            for frame, answer in zip(frames, answers):
                bridge.expect(frame, down if is_down else answer)
            if is_down:
                wait_until(lambda: says_it_has_changed(read_log()[logged:]))


def says_it_has_changed(log):
    return any("the file has changed, and a restart will learn it" in line for line in log)


rng = random.Random(1)


def test_any_changes_to_a_small_file():
    for _ in range(150):
        check_history(rng, rng.randint(1, 6), rng.randint(1, 6))


def test_any_changes_to_a_file_thats_too_large_to_be_read_in_one_piece():
    for _ in range(10):
        check_history(rng, 160, 120)


def test_only_a_restart_learns_a_new_background():
    with start() as bridge:
        save("floor", "2x1 3000 1000\n")
        bridge.expect(EMPTY_FRAME, EMPTY_OK)
        bridge.crash_library()
        bridge.expect(EMPTY_FRAME, DOWN)

    with Bridge("floor") as bridge:
        bridge.expect(EMPTY_FRAME, "ok 2x1 40")


def test_a_person_in_a_new_recording_doesnt_become_floor():
    save("floor", EMPTY_FRAME * 3)
    with Bridge("floor") as bridge:
        bridge.expect(PERSON_FRAME, PERSON_OK)
        overwrite("floor", PERSON_FRAME)
        bridge.crash_library()
        bridge.expect(PERSON_FRAME, DOWN)
        overwrite("floor", EMPTY_FRAME * 3)
        bridge.expect(PERSON_FRAME, PERSON_OK)


def test_a_rebuild_with_another_grid_frees_no_cell():
    with start() as bridge:
        turned = "1x2 3000 3000\n"
        save("floor", turned)
        bridge.crash_library()
        bridge.expect(EMPTY_FRAME, DOWN)
        bridge.expect(turned, "wrong-size 2x1 c0")
        save("floor", EMPTY_FRAME)
        bridge.expect(PERSON_FRAME, PERSON_OK)


def test_every_cell_is_occupied_until_a_damaged_file_is_mended():
    with start() as bridge:
        save("floor", "2x1 3000 30")
        bridge.crash_library()
        for _ in range(3):
            bridge.expect(EMPTY_FRAME, DOWN)
        overwrite("floor", EMPTY_FRAME)
        bridge.expect(PERSON_FRAME, PERSON_OK)


def test_cells_are_free_again_once_a_damaged_file_is_replaced():
    with start() as bridge:
        save("floor", "")
        bridge.crash_library()
        bridge.expect(EMPTY_FRAME, DOWN)
        save("floor", EMPTY_FRAME)
        bridge.expect(PERSON_FRAME, PERSON_OK)


run_tests(globals())
