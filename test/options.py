#!/usr/bin/env python3
"""Compares the built program with a plain version of README.md's rules for its options, on
generated floors, and through crashes and stalls. Here a cell is a pair of its row and its column."""
import itertools
import os
import random
import signal

from driver import Bridge, frame_line, overwrite, run_tests, save, stall_rebuilds
from floors import FLOOR, NO_READING, PERSON

LARGE_GRIDS = [(2000, 1), (1, 2000), (61, 47)]


def around(cell):
    return itertools.product(*(range(at - 1, at + 2) for at in cell))


def patches(occupied):
    left = set(occupied)
    while left:
        patch = [left.pop()]
        for cell in patch:
            neighbors = left.intersection(around(cell))
            left -= neighbors
            patch += neighbors
        yield patch


class Plain:
    def __init__(self, rng, width, height):
        self.rng, self.width, self.height = rng, width, height
        self.cells = list(itertools.product(range(height), range(width)))
        unlearned = rng.choice([0, 0, 0.05])
        self.floor = {cell: NO_READING if rng.random() < unlearned else FLOOR for cell in self.cells}
        self.dropout = rng.choice([0, 1, 2, 3, 5, 8, width * height - 1, width * height, 65535])
        self.hold = rng.choice([0, 0, 1, 2, 3, 7, 65535])
        self.margin = rng.choice([0, 0, 0, 1, 1, 2, 3, 8, width - 1, height - 1, 65535])
        self.options = f"--dropout {self.dropout} --hold {self.hold} --margin {self.margin}".split()
        self.answers = []
        self.size, self.window = f"{width}x{height}", self.cells

    def add_window(self):
        (top, bottom), (left, right) = (
            sorted(self.rng.sample(range(side + 1), 2)) for side in (self.height, self.width))
        self.size = f"{right - left}x{bottom - top}"
        self.window = list(itertools.product(range(top, bottom), range(left, right)))
        self.options += ["--window", f"{self.size}+{left}+{top}"]

    def line(self, frame):
        return frame_line(self.width, self.height, frame.values())

    def published(self, status, occupied):
        bits = "".join("1" if cell in occupied else "0" for cell in self.window)
        bits += "0" * (-len(bits) % 8)
        return f"{status} {self.size} {int(bits, 2):0{len(bits) // 4}x}"

    def draw_frame(self):
        weights = [1, self.rng.choice([0, 0, 0.02, 0.1]), self.rng.choice([0, 0.05, 0.3, 1, 50])]
        depths = self.rng.choices([FLOOR, PERSON, NO_READING], weights, k=len(self.cells))
        return dict(zip(self.cells, depths))

    def answer(self, frame):
        def is_dropout(patch):
            return (len(patch) <= self.dropout and len(patch) < len(self.cells)
                    and all(frame[cell] == NO_READING and self.floor[cell] == FLOOR for cell in patch))

        occupied = {cell for cell in self.cells if (frame[cell], self.floor[cell]) != (FLOOR, FLOOR)}
        return {cell for patch in patches(occupied) if not is_dropout(patch) for cell in patch}

    def next_ok(self, frame):
        self.answers.append(self.answer(frame))
        held = set().union(*self.answers[-1 - self.hold:])
        return self.published("ok", {
            (row, column) for row, column in self.cells
            if any(abs(row - y) <= self.margin and abs(column - x) <= self.margin for y, x in held)})

    def expect_ok(self, bridge):
        frame = self.draw_frame()
        bridge.expect(self.line(frame), self.next_ok(frame))


def check_floor(rng, width, height, frame_count, has_window=False):
    plain = Plain(rng, width, height)
    if has_window:
        plain.add_window()
    save("floor", plain.line(plain.floor))
    with Bridge("floor", *plain.options) as bridge:
        for _ in range(frame_count):
            plain.expect_ok(bridge)


class Troubles:
    """Each of these sends frames that mustn't be ok. The plain version never hears of them."""

    def __init__(self, plain, bridge):
        self.plain, self.bridge = plain, bridge
        self.late = plain.published("late", plain.cells)

    def expect_faults(self, status):
        for _ in range(self.plain.rng.randint(1, 10)):
            line = self.plain.line(self.plain.draw_frame())
            self.bridge.expect_eventually(line, self.plain.published(status, self.plain.cells), self.late)

    def reject(self):
        self.bridge.expect("99x99 1250\n", self.plain.published("wrong-size", self.plain.cells))
        self.bridge.expect("static\n", self.plain.published("unreadable", self.plain.cells))

    def crash(self):
        self.bridge.crash_library()

    def fail_rebuilds(self):
        overwrite("floor", "")
        self.bridge.crash_library()
        self.expect_faults("down")
        save("floor", self.plain.line(self.plain.floor))

    def stall_a_rebuild(self):
        stall_rebuilds("floor")
        self.bridge.crash_library()
        self.expect_faults("late")
        with open("floor", "w") as pipe:
            pipe.write(self.plain.line(self.plain.floor))
        save("floor", self.plain.line(self.plain.floor))

    def hang(self):
        library = self.bridge.hang_library()
        self.expect_faults("late")
        os.kill(library, self.plain.rng.choice([signal.SIGCONT, signal.SIGKILL]))


def check_troubles(rng, has_window=False):
    plain = Plain(rng, rng.randint(4, 12), rng.randint(4, 12))
    if has_window:
        plain.add_window()
    save("floor", plain.line(plain.floor))
    with Bridge("floor", *plain.options, deadline="200ms", keeps_log=True) as bridge:
        troubles = Troubles(plain, bridge)
        kinds = [troubles.reject, troubles.crash, troubles.fail_rebuilds, troubles.stall_a_rebuild,
                 troubles.hang]
        for trouble in [lambda: None] + rng.sample(kinds, len(kinds)):
            trouble()
            for _ in range(rng.randint(1, 4)):
                frame = plain.draw_frame()
                bridge.expect_eventually(plain.line(frame), plain.next_ok(frame), troubles.late)


rng = random.Random(1)


def test_any_options_through_crashes_and_stalls():
    for _ in range(30):
        check_troubles(rng)


def test_any_options_on_any_floor():
    for _ in range(500):
        check_floor(rng, rng.randint(1, 12), rng.randint(1, 12), 20)

    for width, height in LARGE_GRIDS * 3:
        check_floor(rng, width, height, 5)


window_rng = random.Random(2)


def test_any_window_with_any_options():
    for _ in range(300):
        width, height = window_rng.randint(1, 12), window_rng.randint(1, 12)
        check_floor(window_rng, width, height, 20, has_window=True)

    for width, height in LARGE_GRIDS:
        check_floor(window_rng, width, height, 5, has_window=True)


def test_a_window_through_crashes_and_stalls():
    for _ in range(10):
        check_troubles(window_rng, has_window=True)


run_tests(globals())
