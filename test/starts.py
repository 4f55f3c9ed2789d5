#!/usr/bin/env python3
"""Starts the built program while its file is being replaced."""
import contextlib
import os
import subprocess
import threading

from driver import run_tests, save

FLOOR, PERSON = "2x1 3000 3000\n", "2x1 1250 3000\n"
STARTED = (0, "1 ok 2x1 80\n", "")


def start(name):
    run = subprocess.run([os.environ["PROGRAM"], "--deadline", "1m", name], input=PERSON,
                         capture_output=True, text=True, timeout=60)
    return run.returncode, run.stdout, run.stderr


@contextlib.contextmanager
def every(interval, change):
    def repeat():
        while not is_over.wait(interval):
            change()

    is_over = threading.Event()
    changer = threading.Thread(target=repeat, daemon=True)
    changer.start()
    yield
    is_over.set()
    changer.join()


def test_500_starts_while_an_identical_copy_is_renamed_over_the_file():
    save("floor", FLOOR)
    with every(0.1, lambda: save("floor", FLOOR)):
        failures = [result for _ in range(500) if (result := start("floor")) != STARTED]
    assert not failures, f"{len(failures)} failed, as in {failures[0]}"


run_tests(globals())
