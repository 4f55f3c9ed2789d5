#!/usr/bin/env python3
"""Times the built program's late masks on the real clock. src/main.tests has the exact times."""
import statistics
import time

from driver import Bridge, frame_line, overwrite, run_tests, save, stall_rebuilds

DEFAULT_DEADLINE = 0.1

# A busy machine can delay any one frame, so it's the median that has to be close to the deadline.
USUAL_DELAY = 0.08
LONGEST_DELAY = 2


def time_mask(bridge, frame, expected):
    sent = time.monotonic()
    bridge.expect(frame, expected)
    return time.monotonic() - sent


def expect_times(times, wait):
    assert min(times) >= wait, times
    assert statistics.median(times) < wait + USUAL_DELAY, times
    assert max(times) < wait + LONGEST_DELAY, times


def expect_late_masks(width, height, take_out, option=None, deadline=DEFAULT_DEADLINE):
    """In each outage, the first frame waits until its deadline, and the rest don't wait."""
    frame = frame_line(width, height, [3000] * (width * height))
    size = width * height // 8
    late = f"late {width}x{height} {'ff' * size}"

    first_times, later_times = [], []
    for _ in range(11):
        save("floor", frame)
        with Bridge("floor", deadline=option) as bridge:
            bridge.expect_eventually(frame, f"ok {width}x{height} {'00' * size}", meanwhile=late)
            take_out(bridge)
            first_times.append(time_mask(bridge, frame, late))
            later_times += [time_mask(bridge, frame, late) for _ in range(3)]

    expect_times(first_times, deadline)
    expect_times(later_times, 0)


def test_a_hung_library_is_given_100ms_by_default():
    expect_late_masks(8, 1, Bridge.hang_library)


def test_a_hung_library_is_given_the_deadline_that_was_set():
    expect_late_masks(8, 1, Bridge.hang_library, "300ms", 0.3)


def test_the_deadline_covers_sending_a_large_frame_that_the_library_doesnt_read():
    expect_late_masks(640, 480, Bridge.hang_library)


def stall_a_rebuild(bridge):
    stall_rebuilds("floor")
    bridge.crash_library()


def test_the_deadline_covers_a_rebuild():
    expect_late_masks(8, 1, stall_a_rebuild)


def test_the_deadline_covers_a_rebuild_that_follows_failed_ones():
    def take_out(bridge):
        stall_a_rebuild(bridge)
        for _ in range(3):
            bridge.send(frame_line(8, 1, [3000] * 8))
            overwrite("floor", "")
            assert bridge.receive() == "down 8x1 ff"

    expect_late_masks(8, 1, take_out, "1s", 1)


def test_the_deadline_covers_a_rebuild_from_a_file_that_was_replaced_while_it_was_down():
    def take_out(bridge):
        overwrite("floor", "")
        bridge.crash_library()
        for _ in range(3):
            bridge.expect("8x1" + " 3000" * 8 + "\n", "down 8x1 ff")
        stall_rebuilds("floor")

    expect_late_masks(8, 1, take_out, "1s", 1)


run_tests(globals())
