#!/usr/bin/env python3
"""Crashes the real library under the built program, and checks all that the planner is told."""
import os
import random
import signal
import time

from driver import (Bridge, frame_line, link, overwrite, read_log, run_tests, save, stall_rebuilds,
                    wait_until)
from floors import DOWN, EMPTY_FRAME, EMPTY_OK, FLOOR, LATE, PERSON, PERSON_FRAME, PERSON_OK, start


def open_once_its_read(pipe):
    """A plain `open` would wait forever if no rebuild came."""
    limit = time.monotonic() + 60
    while True:
        try:
            return os.fdopen(os.open(pipe, os.O_WRONLY | os.O_NONBLOCK), "w")
        except OSError:
            assert time.monotonic() < limit, "no rebuild was started"
            time.sleep(0.005)


def test_the_library_is_rebuilt_after_each_crash():
    with start() as bridge:
        for _ in range(20):
            bridge.crash_library()
            bridge.expect(PERSON_FRAME, PERSON_OK)
            bridge.expect(EMPTY_FRAME, EMPTY_OK)


def test_every_cell_is_occupied_while_the_library_is_being_rebuilt():
    with start(deadline="2s") as bridge:
        stall_rebuilds("floor")
        bridge.crash_library()
        bridge.expect(EMPTY_FRAME, LATE)
        bridge.expect(EMPTY_FRAME, LATE)
        with open("floor", "w") as pipe:
            pipe.write(EMPTY_FRAME)
        bridge.expect_eventually(PERSON_FRAME, PERSON_OK, meanwhile=LATE)


def test_a_late_answer_isnt_taken_for_the_next_frames():
    with start(deadline="2s") as bridge:
        library = bridge.hang_library()
        try:
            bridge.expect(EMPTY_FRAME, LATE)
        finally:
            os.kill(library, signal.SIGCONT)
        bridge.expect_eventually(PERSON_FRAME, PERSON_OK, meanwhile=LATE)


def test_a_crash_in_the_middle_of_a_rebuild_starts_another():
    with start() as bridge:
        stall_rebuilds("floor")
        bridge.crash_library()
        bridge.send(PERSON_FRAME)
        with open("floor", "w"):  # This returns once the library has opened its end.
            save("floor", EMPTY_FRAME)
            bridge.crash_library()
        assert bridge.receive() == PERSON_OK


def test_a_frame_waits_through_crash_after_crash_in_its_rebuild():
    for count in (2, 3, 4, 5, 12):
        with start() as bridge:
            stall_rebuilds("floor")
            bridge.crash_library()
            bridge.send(PERSON_FRAME)
            for crashes_left in reversed(range(count)):
                with open_once_its_read("floor"):
                    if crashes_left:  # Closing this pipe mustn't end the next rebuild's read.
                        stall_rebuilds("floor")
                    else:
                        save("floor", EMPTY_FRAME)
                    bridge.crash_library()
            assert bridge.receive() == PERSON_OK


def test_the_last_frame_waits_for_a_rebuild_that_an_earlier_one_started():
    with start() as bridge:
        stall_rebuilds("floor")
        bridge.crash_library()
        bridge.send(EMPTY_FRAME)
        for _ in range(4):
            with open_once_its_read("floor"):
                stall_rebuilds("floor")
                bridge.crash_library()

        with open_once_its_read("floor") as fifth_rebuild:
            bridge.send(PERSON_FRAME)
            assert bridge.receive() == DOWN
            time.sleep(0.3)
            fifth_rebuild.write(EMPTY_FRAME)
        assert bridge.receive() == PERSON_OK


def test_a_crash_in_the_middle_of_a_comparison_frees_no_cell():
    """Crashes the library at random moments, until one catches it comparing a frame. After a
    crash at any other moment, the rebuilt library answers for that frame."""
    width, height = 640, 480
    size = width * height // 8
    frames = [frame_line(width, height, [PERSON] * n + [FLOOR] * (8 * size - n)) for n in (0, 8)]
    answers = ["ok 640x480 " + "ff" * n + "00" * (size - n) for n in (0, 1)]
    down = "down 640x480 " + "ff" * size
    save("floor", frames[0])

    with Bridge("floor") as bridge:
        bridge.expect(frames[0], answers[0])
        bridge.send(frames[1])
        sent = time.monotonic()
        assert bridge.receive() == answers[1]
        usual_time = time.monotonic() - sent

        for _ in range(2000):
            bridge.expect(frames[0], answers[0])
            bridge.send(frames[1])
            time.sleep(random.uniform(0, usual_time))
            bridge.crash_library()
            published = bridge.receive()
            if published != answers[1]:
                break

        assert published == down, published[:80]
        bridge.expect(frames[1], answers[1])


def test_only_a_restart_learns_a_new_background():
    with start() as bridge:
        save("floor", "2x1 3000 1000\n")
        bridge.expect(EMPTY_FRAME, EMPTY_OK)
        bridge.crash_library()
        bridge.expect(EMPTY_FRAME, DOWN)

    with Bridge("floor") as bridge:
        bridge.expect(EMPTY_FRAME, "ok 2x1 40")


def test_the_start_reads_the_file_just_once():
    os.mkfifo("pipe")
    with Bridge("pipe") as bridge:
        overwrite("pipe", EMPTY_FRAME)
        bridge.expect(PERSON_FRAME, PERSON_OK)


def test_a_person_in_a_new_recording_doesnt_become_floor():
    save("floor", EMPTY_FRAME * 3)
    with Bridge("floor") as bridge:
        bridge.expect(PERSON_FRAME, PERSON_OK)
        overwrite("floor", PERSON_FRAME)
        bridge.crash_library()
        bridge.expect(PERSON_FRAME, DOWN)
        overwrite("floor", EMPTY_FRAME * 3)
        bridge.expect(PERSON_FRAME, PERSON_OK)


def test_a_rebuild_with_another_grid_frees_no_cell():
    with start() as bridge:
        turned = "1x2 3000 3000\n"
        save("floor", turned)
        bridge.crash_library()
        bridge.expect(EMPTY_FRAME, DOWN)
        bridge.expect(turned, "wrong-size 2x1 c0")
        save("floor", EMPTY_FRAME)
        bridge.expect(PERSON_FRAME, PERSON_OK)


def test_every_cell_is_occupied_until_a_damaged_file_is_mended():
    with start() as bridge:
        save("floor", "2x1 3000 30")
        bridge.crash_library()
        for _ in range(3):
            bridge.expect(EMPTY_FRAME, DOWN)
        overwrite("floor", EMPTY_FRAME)
        bridge.expect(PERSON_FRAME, PERSON_OK)


def test_cells_are_free_again_once_a_missing_file_is_put_back():
    with start() as bridge:
        os.remove("floor")
        bridge.crash_library()
        for _ in range(3):
            bridge.expect(EMPTY_FRAME, DOWN)
        save("floor", EMPTY_FRAME)
        bridge.expect(PERSON_FRAME, PERSON_OK)


def test_cells_are_free_again_once_a_damaged_file_is_replaced():
    with start() as bridge:
        save("floor", "")
        bridge.crash_library()
        bridge.expect(EMPTY_FRAME, DOWN)
        save("floor", EMPTY_FRAME)
        bridge.expect(PERSON_FRAME, PERSON_OK)


def test_a_frame_doesnt_wait_for_a_file_that_no_process_could_read():
    save("elsewhere", EMPTY_FRAME)
    for put, remove in [(os.mkdir, os.rmdir), (lambda path: link(path, "elsewhere"), os.remove)]:
        with start() as bridge:
            os.remove("floor")
            put("floor")
            bridge.crash_library()
            sent = time.monotonic()
            for _ in range(3):
                bridge.expect(EMPTY_FRAME, DOWN)
            assert time.monotonic() - sent < 30
            remove("floor")
            save("floor", EMPTY_FRAME)
            bridge.expect(PERSON_FRAME, PERSON_OK)


def test_the_library_is_rebuilt_after_a_link_to_its_file_is_pointed_elsewhere():
    save("monday", EMPTY_FRAME)
    save("tuesday", EMPTY_FRAME)
    link("current", "monday")
    with Bridge("current", keeps_log=True) as bridge:
        bridge.expect(EMPTY_FRAME, EMPTY_OK)
        link("current", "tuesday")
        bridge.crash_library()
        bridge.expect(PERSON_FRAME, PERSON_OK)
        wait_until(lambda: any("current now leads to another file" in line for line in read_log()))

    warnings = [line for line in read_log() if "now leads to" in line]
    assert len(warnings) == 1, "the first load had nothing to warn of"


run_tests(globals())
