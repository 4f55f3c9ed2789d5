#!/usr/bin/env python3
"""Checks how the built program first reads its file, even while that is being replaced."""
import contextlib
import os
import random
import subprocess
import threading
import time

from driver import Bridge, link, overwrite, run_tests, save
from floors import DOWN, EMPTY_FRAME, GOOD_RUN, PERSON_FRAME, PERSON_OK, run_on

MOVED = (2, "", "floorbridge: name: the library's sandbox can't open it, as when a link is changed "
                "during the start\n")


@contextlib.contextmanager
def every(interval, change):
    """After a second it slows to ten a second, since a start can't finish while its file is
    replaced faster than a process starts, and that's slow on a busy machine."""
    def repeat():
        slows_at = time.monotonic() + 1
        while not is_over.wait(interval if time.monotonic() < slows_at else 0.1):
            change()

    is_over = threading.Event()
    changer = threading.Thread(target=repeat, daemon=True)
    changer.start()
    yield
    is_over.set()
    changer.join()


def test_the_start_reads_the_file_just_once():
    os.mkfifo("pipe")
    with Bridge("pipe") as bridge:
        overwrite("pipe", EMPTY_FRAME)
        bridge.expect(PERSON_FRAME, PERSON_OK)


def test_500_starts_while_an_identical_copy_is_renamed_over_the_file():
    save("floor", EMPTY_FRAME)
    with every(0.1, lambda: save("floor", EMPTY_FRAME)):
        failures = [result for _ in range(500) if (result := run_on("floor")) != GOOD_RUN]
    assert not failures, f"{len(failures)} failed, as in {failures[0]}"


def test_a_start_learns_one_whole_file_and_rebuilds_need_that_one():
    """A mix of these files would give another mask."""
    contents = {PERSON_OK: EMPTY_FRAME * 1001, "ok 2x1 40": "2x1 1250 1250\n" * 1001}
    rng = random.Random(1)
    for interval in [0.002, 0.005, 0.02] * 40:
        save("floor", contents[PERSON_OK])
        with Bridge("floor", stderr=subprocess.DEVNULL, time_limit=60) as bridge:
            with every(interval, lambda: save("floor", rng.choice([*contents.values()]))):
                answer = bridge.ask(PERSON_FRAME)
            assert answer in contents, answer

            for mask, text in contents.items():
                if mask != answer:
                    save("floor", text)
            bridge.crash_library()
            bridge.expect(PERSON_FRAME, DOWN)
            save("floor", contents[answer])
            bridge.expect(PERSON_FRAME, answer)


def test_no_change_at_any_moment_of_a_start_makes_it_crash_or_hang():
    """The sandbox is fixed before the program begins, so it can't follow a link that's changed."""
    os.mkdir("scans")
    changes = [
        (lambda: save("scans/floor", EMPTY_FRAME), [GOOD_RUN]),
        (lambda: link("name", "scans/floor"), [GOOD_RUN]),
        (lambda: link("name", "other"), [GOOD_RUN, MOVED]),
        (lambda: save("name", EMPTY_FRAME), [GOOD_RUN, MOVED]),
    ]

    rng = random.Random(1)
    save("other", EMPTY_FRAME)
    for change, allowed in changes * 100:
        save("scans/floor", EMPTY_FRAME)
        link("name", "scans/floor")
        changer = threading.Timer(rng.uniform(0, 0.005), change)
        changer.start()
        result = run_on("name")
        changer.join()
        assert result in allowed, result


run_tests(globals())
