#!/usr/bin/env python3
"""Times the built program's late masks on the real clock. src/main.tests has the exact times."""
import statistics
import time

from driver import Bridge, frame_line, run_tests, save, stall_rebuilds

DEFAULT_DEADLINE = 0.1

# A busy machine can delay any one frame, so it's the median that has to be close to the deadline.
USUAL_DELAY = 0.08
LONGEST_DELAY = 2


def start(width, height, deadline=None):
    """Returns the bridge, a frame of the empty floor, and what's published if that's late."""
    frame = frame_line(width, height, [3000] * (width * height))
    size = width * height // 8
    late = f"late {width}x{height} {'ff' * size}"
    save("floor", frame)
    bridge = Bridge("floor", deadline=deadline)
    bridge.expect_eventually(frame, f"ok {width}x{height} {'00' * size}", meanwhile=late)
    return bridge, frame, late


def expect_late_masks(bridge, frame, late, deadline):
    times = []
    for _ in range(11):
        sent = time.monotonic()
        bridge.expect(frame, late)
        times.append(time.monotonic() - sent)

    assert min(times) >= deadline, times
    assert statistics.median(times) < deadline + USUAL_DELAY, times
    assert max(times) < deadline + LONGEST_DELAY, times


def test_a_hung_library_is_given_100ms_by_default():
    bridge, frame, late = start(8, 1)
    with bridge:
        bridge.hang_library()
        expect_late_masks(bridge, frame, late, DEFAULT_DEADLINE)


def test_a_hung_library_is_given_the_deadline_that_was_set():
    bridge, frame, late = start(8, 1, deadline="300ms")
    with bridge:
        bridge.hang_library()
        expect_late_masks(bridge, frame, late, 0.3)


def test_the_deadline_covers_sending_a_large_frame_that_the_library_doesnt_read():
    bridge, frame, late = start(640, 480)
    with bridge:
        bridge.hang_library()
        expect_late_masks(bridge, frame, late, DEFAULT_DEADLINE)


def test_the_deadline_covers_a_rebuild():
    bridge, frame, late = start(8, 1)
    with bridge:
        stall_rebuilds("floor")
        bridge.crash_library()
        expect_late_masks(bridge, frame, late, DEFAULT_DEADLINE)


run_tests(globals())
