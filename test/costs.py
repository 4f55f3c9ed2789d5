#!/usr/bin/env python3
"""Measures the built program's time and memory at 640x480, on the frames that cost it most."""
import os
import random
import subprocess
import time

from driver import Bridge, frame_line, run_tests, save
from floors import FLOOR, NO_READING, PERSON

WIDTH, HEIGHT = 640, 480

# Each gives the shares of floor, people and missing readings.
COSTLY_FRAMES = [(199, 0, 1), (6, 0, 4), (6, 1, 3), (0, 1, 0), (0, 0, 1)]

# The largest that have to be cut out of the grid.
COSTLY_WINDOWS = ["639x480+1+0", "640x479+0+1"]

rng = random.Random(1)


def draw_frame(floor, people, gaps):
    depths = rng.choices([FLOOR, PERSON, NO_READING], [floor, people, gaps], k=WIDTH * HEIGHT)
    return frame_line(WIDTH, HEIGHT, depths)


def save_replay(shares, count):
    save("floor", draw_frame(1, 0, 0))
    save("frames", draw_frame(*shares) * count)


def replay_time(dropout, hold, margin, window=None):
    options = f"--deadline 1m --dropout {dropout} --hold {hold} --margin {margin}".split()
    options += ["--window", window] if window else []
    with open("frames") as frames:
        start = time.monotonic()
        run = subprocess.run([os.environ["PROGRAM"], "floor", *options], stdin=frames, capture_output=True)
        seconds = time.monotonic() - start

    assert run.returncode == 0 and {line.split()[1] for line in run.stdout.splitlines()} == {b"ok"}
    return seconds


def test_large_values_take_no_longer_than_small_ones():
    """A busy machine can hold up any one run, but a slow method would show in them all."""
    for shares in COSTLY_FRAMES:
        save_replay(shares, 10)
        for large in (200, 65535):
            ratios = (replay_time(large, large, large) / replay_time(1, 1, 1) for _ in range(10))
            assert any(ratio < 1.5 for ratio in ratios), (shares, large)


def test_a_window_adds_little_time():
    save_replay((6, 1, 3), 10)
    for window in COSTLY_WINDOWS:
        ratios = (replay_time(0, 0, 0, window) / replay_time(0, 0, 0) for _ in range(10))
        assert any(ratio < 1.5 for ratio in ratios), window


def peak_kilobytes(hold):
    frames = [draw_frame(99, 1, 0) for _ in range(2)]
    with Bridge("floor", "--hold", str(hold)) as bridge:
        for frame in frames * 100:
            assert bridge.ask(frame).startswith("ok ")
        statuses = [open(f"/proc/{pid}/status").read() for pid in (bridge.process.pid, bridge.library())]
        return sum(int(status.split("VmHWM:")[1].split()[0]) for status in statuses)


def test_memory_doesnt_grow_with_the_hold():
    """Keeping each frame's mask would take 7,500 kB."""
    save("floor", draw_frame(1, 0, 0))
    short, long = peak_kilobytes(1), peak_kilobytes(65535)
    assert long < short + 4000, (short, long)


if __name__ == "__main__":  # slow/rate.py imports this.
    run_tests(globals())
