#!/usr/bin/env python3
"""Checks that the bridge keeps up with 30 frames a second at 640x480, on the frames that cost it
most. It needs a quiet machine, and the optimized program, which `stet test` doesn't always build:

    stet build && slow/rate.py
"""
import itertools
import os
import sys
import tempfile

top = os.path.dirname(os.path.dirname(os.path.abspath(__file__)))
sys.dont_write_bytecode = True
sys.path.append(f"{top}/test")
os.environ.setdefault("PROGRAM", f"{top}/tmp/main")

from costs import COSTLY_FRAMES, COSTLY_WINDOWS, replay_time, save_replay

with tempfile.TemporaryDirectory() as folder:
    os.chdir(folder)
    for shares in COSTLY_FRAMES:
        save_replay(shares, 30)
        for window in [None, *COSTLY_WINDOWS]:
            choices = itertools.product([0, 4, 65535], repeat=3)
            slowest = max(replay_time(*values, window) for values in choices)
            print(f"{shares}, window {window}: {30 / slowest:.0f} frames a second", flush=True)
            assert slowest < 1
