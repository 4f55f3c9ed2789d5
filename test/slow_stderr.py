#!/usr/bin/env python3
"""Gives the built program a standard error that can't take its messages, and checks that the
planner can't tell."""
import ctypes
import os
import pty
import random
import select
import socket
import subprocess
import termios
import threading
import time

import camera
from camera import SCAN, expect_no_backlog
from driver import Bridge, link, overwrite, run_tests, save
from floors import DOWN, EMPTY_FRAME, PERSON_FRAME, PERSON_OK

# A mask of this size takes a few milliseconds, and the runtime would wait 250 for standard error.
SLOWEST = 0.2

PR_CAPBSET_DROP, CAP_DAC_OVERRIDE = 24, 1


def test_a_terminal_that_nobody_reads_for_10_seconds_while_rebuilds_fail():
    screen, terminal = pty.openpty()

    def outage(bridge):
        os.rename("floor", "away")
        bridge.crash_library()
        time.sleep(2)
        os.rename("away", "floor")
        time.sleep(8)
        while select.select([screen], [], [], 0.5)[0]:
            os.read(screen, 65536)

    expect_no_backlog(outage, {"down"}, scan_count=5, stderr=terminal)


def fill(reader, writer, room):
    """Fills a stream, and then reads `room` bytes of it. Returns the end to write to, as do the
    kinds of stream below."""
    os.set_blocking(writer, False)
    while select.select([], [writer], [], 0.05)[1]:
        try:
            os.write(writer, b"." * 100)
        except BlockingIOError:
            pass
    os.set_blocking(writer, True)
    os.read(reader, room)
    return writer


def pipe(room):
    return fill(*os.pipe(), room)


def unix_socket(room):
    return fill(*(end.detach() for end in socket.socketpair()), room)


def terminal(room):
    return fill(*pty.openpty(), room)


def terminal_that_cant_be_opened_again(room):
    """Like another user's after `su`, this one can't be made nonblocking."""
    writer = terminal(room)
    os.fchmod(writer, 0)
    ctypes.CDLL(None).prctl(PR_CAPBSET_DROP, CAP_DAC_OVERRIDE)  # Root could still open it.
    return writer


def terminal_after_ctrl_s(_room):
    _, slave = pty.openpty()
    termios.tcflow(slave, termios.TCOOFF)
    return slave


def slow_terminal(room):
    def read_at_9600_baud():
        while os.read(reader, 96):
            time.sleep(0.1)

    reader, writer = pty.openpty()
    fill(reader, writer, room)
    threading.Thread(target=read_at_9600_baud, daemon=True).start()
    return writer


def closed_pipe(_room):
    reader, writer = os.pipe()
    os.close(reader)
    return writer


def full_disk(_room):
    return os.open("/dev/full", os.O_WRONLY)


# What may happen to the file before a crash, and the mask that follows.
TROUBLES = [
    (lambda: None, PERSON_OK),
    (lambda: save("floor", EMPTY_FRAME), PERSON_OK),
    (lambda: link("name", "other"), PERSON_OK),
    (lambda: os.remove("floor"), DOWN),
    (lambda: save("floor", PERSON_FRAME), DOWN),
    (lambda: overwrite("floor", ""), DOWN),
]


def slowest_mask(rng, stderr):
    """Checks every mask through more outages than any stream has room to tell of."""
    def time_mask(expected):
        sent = time.monotonic()
        bridge.expect(PERSON_FRAME, expected)
        times.append(time.monotonic() - sent)

    times = []
    save("floor", EMPTY_FRAME)
    save("other", EMPTY_FRAME)
    link("name", "floor")
    with Bridge("name", stderr=stderr, time_limit=30) as bridge:
        time_mask(PERSON_OK)
        for trouble, expected in rng.choices(TROUBLES, k=80):
            trouble()
            bridge.crash_library()
            time_mask(expected)
            save("floor", EMPTY_FRAME)
            link("name", "floor")
            time_mask(PERSON_OK)

    return max(times)


def test_no_standard_error_delays_or_changes_a_mask():
    """A busy machine can hold up any one run, but a wait for standard error would show in all."""
    rng = random.Random(1)
    for stream in (pipe, unix_socket, terminal, terminal_that_cant_be_opened_again,
                   terminal_after_ctrl_s, slow_terminal, closed_pipe, full_disk):
        for room in (0, rng.randint(2000, 4000)):
            times = (slowest_mask(rng, stream(room)) for _ in range(5))
            assert any(slowest < SLOWEST for slowest in times), (stream.__name__, room)


def test_no_message_lands_inside_a_mask_if_they_share_a_stream():
    """A pipe holds less than one of these masks, and this one is read slowly. So a mask is nearly
    always half written when a rebuild fails for a new reason."""
    def run_camera():
        for number in range(60):
            if number % 6 == 0:
                save("floor", SCAN * 3)
            elif number % 6 == 3:
                os.remove("floor")
            bridge.send(SCAN)
        bridge.process.stdin.close()

    save("floor", SCAN)
    with Bridge("floor", stderr=subprocess.STDOUT, time_limit=100) as bridge:
        bridge.expect(SCAN, camera.OK)
        bridge.crash_library()
        threading.Thread(target=run_camera, daemon=True).start()
        output = ""
        while piece := bridge.process.stdout.read(16384):
            output += piece
            time.sleep(0.01)

    masks = [line for line in output.splitlines() if not line.startswith("floorbridge: ")]
    assert masks == [f"{number} {camera.DOWN}" for number in range(2, 62)], "a mask was broken up"
    assert "the file has changed" in output


run_tests(globals())
