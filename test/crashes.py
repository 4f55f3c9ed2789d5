#!/usr/bin/env python3
"""Crashes the real library under the built program, and checks all that the planner is told."""
import os
import random
import signal
import time

from driver import Bridge, frame_line, link, overwrite, run_tests, save, stall_rebuilds, wait_until

EMPTY = "3x1 3000 3000 1000\n"
PERSON = "3x1 3000 1300 1000\n"
DOWN = "down 3x1 e0"
LATE = "late 3x1 e0"


def start(deadline="1m"):
    save("floor", EMPTY)
    bridge = Bridge("floor", deadline=deadline)
    bridge.expect(EMPTY, "ok 3x1 00")
    return bridge


def open_once_its_read(pipe):
    """A plain `open` would wait forever if no rebuild came."""
    limit = time.monotonic() + 60
    while True:
        try:
            return os.fdopen(os.open(pipe, os.O_WRONLY | os.O_NONBLOCK), "w")
        except OSError:
            assert time.monotonic() < limit, "no rebuild was started"
            time.sleep(0.005)


def test_the_library_is_rebuilt_after_each_crash():
    with start() as bridge:
        for _ in range(20):
            bridge.crash_library()
            bridge.expect(PERSON, "ok 3x1 40")
            bridge.expect(EMPTY, "ok 3x1 00")


def test_every_cell_is_occupied_while_the_library_is_being_rebuilt():
    with start(deadline="2s") as bridge:
        stall_rebuilds("floor")
        bridge.crash_library()
        bridge.expect(EMPTY, LATE)
        bridge.expect(EMPTY, LATE)
        with open("floor", "w") as pipe:
            pipe.write(EMPTY)
        bridge.expect_eventually(PERSON, "ok 3x1 40", meanwhile=LATE)


def test_a_late_answer_isnt_taken_for_the_next_frames():
    with start(deadline="2s") as bridge:
        library = bridge.hang_library()
        try:
            bridge.expect(EMPTY, LATE)
        finally:
            os.kill(library, signal.SIGCONT)
        bridge.expect_eventually(PERSON, "ok 3x1 40", meanwhile=LATE)


def test_a_crash_in_the_middle_of_a_rebuild_starts_another():
    with start() as bridge:
        stall_rebuilds("floor")
        bridge.crash_library()
        bridge.send(PERSON)
        with open("floor", "w"):  # This returns once the library has opened its end.
            save("floor", EMPTY)
            bridge.crash_library()
        assert bridge.receive() == "ok 3x1 40"


def test_a_frame_waits_through_crash_after_crash_in_its_rebuild():
    for count in (2, 3, 4, 5, 12):
        with start() as bridge:
            stall_rebuilds("floor")
            bridge.crash_library()
            bridge.send(PERSON)
            for crashes_left in reversed(range(count)):
                with open_once_its_read("floor"):
                    if crashes_left:  # Closing this pipe mustn't end the next rebuild's read.
                        stall_rebuilds("floor")
                    else:
                        save("floor", EMPTY)
                    bridge.crash_library()
            assert bridge.receive() == "ok 3x1 40"


def test_the_last_frame_waits_for_a_rebuild_that_an_earlier_one_started():
    with start() as bridge:
        stall_rebuilds("floor")
        bridge.crash_library()
        bridge.send(EMPTY)
        for _ in range(4):
            with open_once_its_read("floor"):
                stall_rebuilds("floor")
                bridge.crash_library()

        with open_once_its_read("floor") as fifth_rebuild:
            bridge.send(PERSON)
            assert bridge.receive() == DOWN
            time.sleep(0.3)
            fifth_rebuild.write(EMPTY)
        assert bridge.receive() == "ok 3x1 40"


def test_a_crash_in_the_middle_of_a_comparison_frees_no_cell():
    """Crashes the library at random moments, until one catches it comparing a frame. After a
    crash at any other moment, the rebuilt library answers for that frame."""
    width, height = 640, 480
    size = width * height // 8
    frames = [frame_line(width, height, [1300] * n + [3000] * (8 * size - n)) for n in (0, 8)]
    answers = ["ok 640x480 " + "ff" * n + "00" * (size - n) for n in (0, 1)]
    down = "down 640x480 " + "ff" * size
    save("floor", frames[0])

    with Bridge("floor") as bridge:
        bridge.expect(frames[0], answers[0])
        bridge.send(frames[1])
        sent = time.monotonic()
        assert bridge.receive() == answers[1]
        usual_time = time.monotonic() - sent

        for _ in range(2000):
            bridge.expect(frames[0], answers[0])
            bridge.send(frames[1])
            time.sleep(random.uniform(0, usual_time))
            bridge.crash_library()
            published = bridge.receive()
            if published != answers[1]:
                break

        assert published == down, published[:80]
        bridge.expect(frames[1], answers[1])


def test_only_a_restart_learns_a_new_background():
    with start() as bridge:
        save("floor", "3x1 3000 3000 3000\n")
        bridge.expect(EMPTY, "ok 3x1 00")
        bridge.crash_library()
        bridge.expect(EMPTY, DOWN)

    with Bridge("floor") as bridge:
        bridge.expect(EMPTY, "ok 3x1 20")


def test_the_start_reads_the_file_just_once():
    os.mkfifo("pipe")
    with Bridge("pipe") as bridge:
        overwrite("pipe", EMPTY)
        bridge.expect(PERSON, "ok 3x1 40")


def test_a_person_in_a_new_recording_doesnt_become_floor():
    floor, person = "2x1 3000 3000\n" * 3, "2x1 1250 3000\n"
    save("floor", floor)
    with Bridge("floor") as bridge:
        bridge.expect(person, "ok 2x1 80")
        overwrite("floor", person)
        bridge.crash_library()
        bridge.expect(person, "down 2x1 c0")
        overwrite("floor", floor)
        bridge.expect(person, "ok 2x1 80")


def test_a_rebuild_with_another_grid_frees_no_cell():
    with start() as bridge:
        turned = "1x3 3000 3000 1000\n"
        save("floor", turned)
        bridge.crash_library()
        bridge.expect(EMPTY, DOWN)
        bridge.expect(turned, "wrong-size 3x1 e0")
        save("floor", EMPTY)
        bridge.expect(PERSON, "ok 3x1 40")


def test_every_cell_is_occupied_until_a_damaged_file_is_mended():
    with start() as bridge:
        save("floor", "3x1 3000 30")
        bridge.crash_library()
        for _ in range(3):
            bridge.expect(EMPTY, DOWN)
        overwrite("floor", EMPTY)
        bridge.expect(PERSON, "ok 3x1 40")


def test_cells_are_free_again_once_a_missing_file_is_put_back():
    with start() as bridge:
        os.remove("floor")
        bridge.crash_library()
        for _ in range(3):
            bridge.expect(EMPTY, DOWN)
        save("floor", EMPTY)
        bridge.expect(PERSON, "ok 3x1 40")


def test_cells_are_free_again_once_a_damaged_file_is_replaced():
    with start() as bridge:
        save("floor", "")
        bridge.crash_library()
        bridge.expect(EMPTY, DOWN)
        save("floor", EMPTY)
        bridge.expect(PERSON, "ok 3x1 40")


def test_a_frame_doesnt_wait_for_a_file_that_no_process_could_read():
    save("elsewhere", EMPTY)
    for put, remove in [(os.mkdir, os.rmdir), (lambda path: link(path, "elsewhere"), os.remove)]:
        with start() as bridge:
            os.remove("floor")
            put("floor")
            bridge.crash_library()
            sent = time.monotonic()
            for _ in range(3):
                bridge.expect(EMPTY, DOWN)
            assert time.monotonic() - sent < 30
            remove("floor")
            save("floor", EMPTY)
            bridge.expect(PERSON, "ok 3x1 40")


def test_the_library_is_rebuilt_after_a_link_to_its_file_is_pointed_elsewhere():
    save("monday", EMPTY)
    save("tuesday", EMPTY)
    link("current", "monday")
    with open("log", "w") as log, Bridge("current", stderr=log) as bridge:
        bridge.expect(EMPTY, "ok 3x1 00")
        link("current", "tuesday")
        bridge.crash_library()
        bridge.expect(PERSON, "ok 3x1 40")
        wait_until(lambda: "current now leads to another file" in open("log").read())

    assert open("log").read().count("now leads to") == 1, "the first load had nothing to warn of"


run_tests(globals())
