#!/usr/bin/env python3
"""Takes the real library out under a camera that doesn't wait for masks, and checks how old each
mask is when it's published."""
import os
import signal
import subprocess
import time

from camera import SCAN, expect_no_backlog
from driver import Bridge, only_child, overwrite, run_tests, save


def test_a_slow_rebuild():
    for scan_count in (30, 100):
        expect_no_backlog(Bridge.crash_library, {"late"}, scan_count)


def test_a_library_thats_stopped_for_8_seconds():
    def outage(bridge):
        library = bridge.hang_library()
        time.sleep(8)
        os.kill(library, signal.SIGCONT)

    expect_no_backlog(outage, {"late"})


def fail_rebuilds(bridge, scan_count):
    """The longer the changed file is, the longer each rebuild takes to fail."""
    save("floor", SCAN * scan_count + "\n")
    bridge.crash_library()
    time.sleep(3)
    overwrite("floor", SCAN)


def test_rebuilds_that_keep_failing():
    for scan_count in (0, 4, 8, 12, 30):
        expect_no_backlog(lambda bridge: fail_rebuilds(bridge, scan_count), {"late", "down"})


def test_rebuilds_that_keep_failing_well_within_a_long_deadline():
    expect_no_backlog(lambda bridge: fail_rebuilds(bridge, 5), {"down"}, deadline="1m")


def test_a_replay_from_a_file_is_answered_again_after_a_hang():
    """The bridge never has to wait for this input, but still has to notice the library."""
    count = 1_000_000
    save("floor", "1x1 7\n")
    save("frames", "1x1 7\n" * count)
    with open("frames") as frames:
        bridge = subprocess.Popen(
            [os.environ["PROGRAM"], "floor"], stdin=frames, stdout=subprocess.PIPE, text=True)

    try:
        statuses = (line.split()[1] for line in bridge.stdout)
        assert "ok" in statuses
        library = only_child(only_child(bridge.pid))
        os.kill(library, signal.SIGSTOP)
        assert "late" in statuses
        os.kill(library, signal.SIGCONT)
        assert "ok" in statuses
    finally:
        bridge.kill()


run_tests(globals())
