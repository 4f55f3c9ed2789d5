#!/usr/bin/env python3
"""Ends the built program while its library is hung or lost, and checks how soon and how it exits."""
import os
import signal
import subprocess

from driver import Bridge, has_ended, run_tests, stall_rebuilds, wait_until
from floors import EMPTY_FRAME, LATE, start

# The runtime would wait 10 s or more for a hung library. This leaves room for a busy machine.
PROMPTLY = 5


def test_the_end_of_input_exits_with_0_and_leaves_no_library_behind():
    for late_frames in (0, 1):
        with start(deadline="1s") as bridge:
            library = bridge.hang_library()
            for _ in range(late_frames):
                bridge.expect(EMPTY_FRAME, LATE)
            bridge.process.stdin.close()
            assert bridge.process.wait(PROMPTLY) == 0
            wait_until(lambda: has_ended(library))


def test_the_end_of_input_exits_with_0_during_a_rebuild_that_never_ends():
    with start(deadline="1s") as bridge:
        stall_rebuilds("floor")
        bridge.crash_library()
        bridge.expect(EMPTY_FRAME, LATE)
        library = bridge.library()
        bridge.process.stdin.close()
        assert bridge.process.wait(PROMPTLY) == 0
        wait_until(lambda: has_ended(library))


def test_a_planner_that_goes_away_exits_with_3():
    bridge = start(deadline="1s")
    try:
        library = bridge.hang_library()
        bridge.process.stdout.close()
        bridge.send(EMPTY_FRAME)
        assert bridge.process.wait(PROMPTLY) == 3
        wait_until(lambda: has_ended(library))
    finally:
        bridge.process.kill()


def test_a_crash_in_the_first_load_exits_with_101_and_says_so():
    os.mkfifo("pipe")
    bridge = Bridge("pipe", stderr=subprocess.PIPE, time_limit=60)
    with open("pipe", "w"):  # This returns once the library has opened its end.
        bridge.crash_library()
    output = bridge.process.communicate(timeout=PROMPTLY)
    assert output == ("", "floorbridge: the library crashed while it loaded pipe\n"), output
    assert bridge.process.returncode == 101


def test_losing_the_supervisor_exits_with_101_and_frees_no_cell():
    bridge = start(deadline="1s")
    try:
        library = bridge.library()
        os.kill(bridge.supervisor(), signal.SIGKILL)
        wait_until(lambda: has_ended(library))
        published, _ = bridge.process.communicate(EMPTY_FRAME, PROMPTLY)
        assert (published, bridge.process.returncode) == ("", 101)
    finally:
        bridge.process.kill()


run_tests(globals())
