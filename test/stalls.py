#!/usr/bin/env python3
"""Gives the built program a standard error that can't take its messages, and checks that the
planner can't tell."""
import os
import pty
import select
import time

from camera import expect_no_backlog
from driver import run_tests


def test_a_terminal_that_nobody_reads_for_10_seconds_while_rebuilds_fail():
    screen, terminal = pty.openpty()

    def outage(bridge):
        os.rename("floor", "away")
        bridge.crash_library()
        time.sleep(2)
        os.rename("away", "floor")
        time.sleep(8)
        while select.select([screen], [], [], 0.5)[0]:
            os.read(screen, 65536)

    expect_no_backlog(outage, {"down"}, scan_count=5, stderr=terminal)


run_tests(globals())
