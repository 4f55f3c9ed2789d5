#!/usr/bin/env python3
"""Runs options.py's comparisons with a window as well, and tries windows on the longest grids."""
import random

from driver import Bridge, frame_line, run_tests, save
from floors import FLOOR, PERSON
from options import check_floor, check_troubles

rng = random.Random(2)


def test_any_window_with_any_options():
    for _ in range(300):
        check_floor(rng, rng.randint(1, 12), rng.randint(1, 12), 20, has_window=True)

    for width, height in [(2000, 1), (1, 2000), (61, 47)]:
        check_floor(rng, width, height, 5, has_window=True)


def test_a_window_through_crashes_and_stalls():
    for _ in range(10):
        check_troubles(rng, has_window=True)


def test_a_window_at_the_far_end_of_the_longest_side():
    for grid, size, place in [((65535, 2), "8x1", "+65527+1"), ((2, 65535), "1x8", "+1+65527")]:
        depths = [FLOOR] * (2 * 65535)
        save("floor", frame_line(*grid, depths))
        with Bridge("floor", "--window", size + place) as bridge:
            bridge.expect(frame_line(*grid, depths[:-1] + [PERSON]), f"ok {size} 01")


run_tests(globals())
