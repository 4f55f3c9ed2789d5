#!/usr/bin/env python3
"""Hangs the real library under a steady stream of frames, with the default deadline, and checks
every mask until it answers again."""
import os
import signal
import time

from driver import Bridge, frame_line, run_tests, save
from floors import FLOOR, PERSON


class Stream:
    """Frames that all differ, so that an answer for one can't pass for another's. People stand in
    the first 16 cells, where they spell the frame's number in binary."""

    def __init__(self, width, height):
        save("floor", frame_line(width, height, [FLOOR] * (width * height)))
        self.bridge, self.width, self.height = Bridge("floor", deadline=None), width, height

    def next_status(self):
        """Sends a frame, checks that its mask is prompt and right, and returns the status."""
        number, cells = self.bridge.received + 1, self.width * self.height
        people = [PERSON if bit == "1" else FLOOR for bit in f"{number:016b}"]
        frame = frame_line(self.width, self.height, people + [FLOOR] * (cells - 16))

        sent = time.monotonic()
        status, size, mask = self.bridge.ask(frame).split(" ")
        assert time.monotonic() - sent < 3, f"frame {number} was held up"

        expected = f"{number:04x}".ljust(cells // 4, "0") if status == "ok" else "f" * (cells // 4)
        assert size == f"{self.width}x{self.height}"
        assert mask == expected, f"frame {number} got {status} {mask[:80]}"
        return status

    def faults_until_ok(self):
        faults, limit = [], time.monotonic() + 90
        while (status := self.next_status()) != "ok":
            assert time.monotonic() < limit, "the library never answered again"
            faults.append(status)
            time.sleep(0.01)  # Late masks come at once, and would use up the frames' numbers.
        return faults

    def expect_answers(self):
        """On a busy machine, even a healthy library misses the deadline now and then."""
        for _ in range(20):
            assert set(self.faults_until_ok()) <= {"late"}


def test_a_library_that_stays_hung_is_rebuilt_once_its_killed():
    stream = Stream(8, 2)
    with stream.bridge as bridge:
        stream.expect_answers()
        bridge.hang_library()
        for _ in range(5000):
            assert stream.next_status() == "late"

        bridge.crash_library()
        stream.expect_answers()


def test_a_library_that_hangs_with_large_frames_unread_can_wake_or_be_killed():
    stream = Stream(640, 480)
    with stream.bridge as bridge:
        stream.expect_answers()
        for ending in (signal.SIGCONT, signal.SIGKILL):
            library = bridge.hang_library()
            for _ in range(10):
                assert stream.next_status() == "late"
            os.kill(library, ending)
            stream.expect_answers()


run_tests(globals())
