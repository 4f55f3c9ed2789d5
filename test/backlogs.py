#!/usr/bin/env python3
"""Takes the real library out under a camera that doesn't wait for masks, and checks how old each
mask is when it's published."""
import os
import random
import signal
import subprocess
import threading
import time

from driver import Bridge, frame_line, only_child, overwrite, run_tests, save

WIDTH, HEIGHT, FRAMES_A_SECOND = 640, 480, 30
OLDEST = 0.25

rng = random.Random(1)
SCAN = frame_line(WIDTH, HEIGHT, rng.choices(range(2990, 3010), k=WIDTH * HEIGHT))
OK, LATE, DOWN = (f"{status} 640x480 {byte * (WIDTH * HEIGHT // 8)}"
                  for status, byte in [("ok", "00"), ("late", "ff"), ("down", "ff")])


def film(bridge, outage):
    """Calls `outage` while the camera runs, and goes on until the library has answered for a
    second. Returns the statuses that were seen, and the greatest age of any mask."""
    start, frame_count, is_over = time.monotonic(), 0, threading.Event()

    def run_camera():
        nonlocal frame_count
        while not is_over.wait(start + frame_count / FRAMES_A_SECOND - time.monotonic()):
            bridge.send(SCAN)
            frame_count += 1
        bridge.send("\n")

    camera = threading.Thread(target=run_camera, daemon=True)
    trouble = threading.Thread(target=outage, daemon=True)
    camera.start()
    trouble.start()

    masks, ages, answered = [], [], 0
    while not (mask := bridge.receive()).startswith("unreadable"):
        assert mask in (OK, LATE, DOWN), mask[:80]
        ages.append(time.monotonic() - start - len(masks) / FRAMES_A_SECOND)
        masks.append(mask.split()[0])
        answered += mask == OK and not trouble.is_alive()
        if answered == FRAMES_A_SECOND:
            is_over.set()
        assert time.monotonic() - start < 90, "the library never answered again"

    camera.join()
    assert len(masks) == frame_count
    return set(masks), max(ages)


def expect_no_backlog(outage, faults, scan_count=1, deadline=None):
    """A busy machine can hold up any one run, but a backlog would show in them all."""
    ages = []
    for _ in range(5):
        save("floor", SCAN * scan_count)
        with Bridge("floor", deadline=deadline) as bridge:
            bridge.expect_eventually(SCAN, OK, meanwhile=LATE)
            statuses, age = film(bridge, lambda: outage(bridge))

        assert statuses & faults, statuses
        ages.append(age)
        if age <= OLDEST:
            return

    assert False, f"the oldest masks were {ages} s old"


def test_a_slow_rebuild():
    for scan_count in (30, 100):
        expect_no_backlog(Bridge.crash_library, {"late"}, scan_count)


def test_a_library_thats_stopped_for_8_seconds():
    def outage(bridge):
        library = bridge.hang_library()
        time.sleep(8)
        os.kill(library, signal.SIGCONT)

    expect_no_backlog(outage, {"late"})


def fail_rebuilds(bridge, scan_count):
    """The longer the changed file is, the longer each rebuild takes to fail."""
    save("floor", SCAN * scan_count + "\n")
    bridge.crash_library()
    time.sleep(3)
    overwrite("floor", SCAN)


def test_rebuilds_that_keep_failing():
    for scan_count in (0, 4, 8, 12, 30):
        expect_no_backlog(lambda bridge: fail_rebuilds(bridge, scan_count), {"late", "down"})


def test_rebuilds_that_keep_failing_well_within_a_long_deadline():
    expect_no_backlog(lambda bridge: fail_rebuilds(bridge, 5), {"down"}, deadline="1m")


def test_a_replay_from_a_file_is_answered_again_after_a_hang():
    """The bridge never has to wait for this input, but still has to notice the library."""
    count = 1_000_000
    save("floor", "1x1 7\n")
    save("frames", "1x1 7\n" * count)
    with open("frames") as frames:
        bridge = subprocess.Popen(
            [os.environ["PROGRAM"], "floor"], stdin=frames, stdout=subprocess.PIPE, text=True)

    try:
        statuses = (line.split()[1] for line in bridge.stdout)
        assert "ok" in statuses
        library = only_child(only_child(bridge.pid))
        os.kill(library, signal.SIGSTOP)
        assert "late" in statuses
        os.kill(library, signal.SIGCONT)
        assert "ok" in statuses
    finally:
        bridge.kill()


run_tests(globals())
