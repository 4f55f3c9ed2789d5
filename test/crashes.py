#!/usr/bin/env python3
"""Crashes the real library under the built program, and checks all that the planner is told."""
import os
import random
import signal
import time

from driver import Bridge, frame_line, run_tests, save, stall_rebuilds
from floors import DOWN, EMPTY_FRAME, EMPTY_OK, FLOOR, LATE, PERSON, PERSON_FRAME, PERSON_OK, start


def open_once_its_read(pipe):
    """A plain `open` would wait forever if no rebuild came."""
    limit = time.monotonic() + 60
    while True:
        try:
            return os.fdopen(os.open(pipe, os.O_WRONLY | os.O_NONBLOCK), "w")
        except OSError:
            assert time.monotonic() < limit, "no rebuild was started"
            time.sleep(0.005)


def test_the_library_is_rebuilt_after_each_crash():
    with start() as bridge:
        for _ in range(20):
            bridge.crash_library()
            bridge.expect(PERSON_FRAME, PERSON_OK)
            bridge.expect(EMPTY_FRAME, EMPTY_OK)


def test_every_cell_is_occupied_while_the_library_is_being_rebuilt():
    with start(deadline="2s") as bridge:
        stall_rebuilds("floor")
        bridge.crash_library()
        bridge.expect(EMPTY_FRAME, LATE)
        bridge.expect(EMPTY_FRAME, LATE)
        with open("floor", "w") as pipe:
            pipe.write(EMPTY_FRAME)
        bridge.expect_eventually(PERSON_FRAME, PERSON_OK, meanwhile=LATE)


def test_a_late_answer_isnt_taken_for_the_next_frames():
    with start(deadline="2s") as bridge:
        library = bridge.hang_library()
        try:
            bridge.expect(EMPTY_FRAME, LATE)
        finally:
            os.kill(library, signal.SIGCONT)
        bridge.expect_eventually(PERSON_FRAME, PERSON_OK, meanwhile=LATE)


def test_a_crash_in_the_middle_of_a_rebuild_starts_another():
    with start() as bridge:
        stall_rebuilds("floor")
        bridge.crash_library()
        bridge.send(PERSON_FRAME)
        with open("floor", "w"):  # This returns once the library has opened its end.
            save("floor", EMPTY_FRAME)
            bridge.crash_library()
        assert bridge.receive() == PERSON_OK


def test_a_frame_waits_through_crash_after_crash_in_its_rebuild():
    for count in (2, 3, 4, 5, 12):
        with start() as bridge:
            stall_rebuilds("floor")
            bridge.crash_library()
            bridge.send(PERSON_FRAME)
            for crashes_left in reversed(range(count)):
                with open_once_its_read("floor"):
                    if crashes_left:  # Closing this pipe mustn't end the next rebuild's read.
                        stall_rebuilds("floor")
                    else:
                        save("floor", EMPTY_FRAME)
                    bridge.crash_library()
            assert bridge.receive() == PERSON_OK


def test_the_last_frame_waits_for_a_rebuild_that_an_earlier_one_started():
    with start() as bridge:
        stall_rebuilds("floor")
        bridge.crash_library()
        bridge.send(EMPTY_FRAME)
        for _ in range(4):
            with open_once_its_read("floor"):
                stall_rebuilds("floor")
                bridge.crash_library()

        with open_once_its_read("floor") as fifth_rebuild:
            bridge.send(PERSON_FRAME)
            assert bridge.receive() == DOWN
            time.sleep(0.3)
            fifth_rebuild.write(EMPTY_FRAME)
        assert bridge.receive() == PERSON_OK


def test_a_crash_in_the_middle_of_a_comparison_frees_no_cell():
    """Crashes the library at random moments, until one catches it comparing a frame. After a
    crash at any other moment, the rebuilt library answers for that frame."""
    width, height = 640, 480
    size = width * height // 8
    frames = [frame_line(width, height, [PERSON] * n + [FLOOR] * (8 * size - n)) for n in (0, 8)]
    answers = ["ok 640x480 " + "ff" * n + "00" * (size - n) for n in (0, 1)]
    down = "down 640x480 " + "ff" * size
    save("floor", frames[0])

    with Bridge("floor") as bridge:
        bridge.expect(frames[0], answers[0])
        bridge.send(frames[1])
        sent = time.monotonic()
        assert bridge.receive() == answers[1]
        usual_time = time.monotonic() - sent

        for _ in range(2000):
            bridge.expect(frames[0], answers[0])
            bridge.send(frames[1])
            time.sleep(random.uniform(0, usual_time))
            bridge.crash_library()
            published = bridge.receive()
            if published != answers[1]:
                break

        assert published == down, published[:80]
        bridge.expect(frames[1], answers[1])


run_tests(globals())
