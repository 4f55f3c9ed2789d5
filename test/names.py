#!/usr/bin/env python3
"""Gives the built program a good background file under awkward names."""
import os
import subprocess

from driver import run_tests, save

FLOOR, PERSON = "2x1 3000 3000\n", "2x1 1250 3000\n"
STARTED = (0, "1 ok 2x1 80\n", "")

LINE_BREAK = "the library's sandbox can't be given a name with a line break in it"
NO_PLACE = "it isn't saved in any folder, so the library couldn't be rebuilt from it"


def start(name, **settings):
    run = subprocess.run([os.environ["PROGRAM"], "--deadline", "1m", "--", name], input=PERSON,
                         capture_output=True, text=True, timeout=60, **settings)
    return run.returncode, run.stdout, run.stderr


def expect_refused(result, reason):
    code, masks, log = result
    assert (code, masks, log.count("\n")) == (2, "", 1) and reason in log, result


def save_in_folder(path):
    os.makedirs(os.path.dirname(path) or ".", exist_ok=True)
    save(path, FLOOR)


def test_a_name_with_a_line_break_is_refused_for_that():
    for name in ("a\nb", "c\nd/floor"):
        save_in_folder(name)
        expect_refused(start(name), LINE_BREAK)


def test_a_name_in_latin_1_works():
    name = os.fsdecode(b"\xe9t\xe9")
    save(name, FLOOR)
    assert start(name) == STARTED, start(name)


def test_a_pipe_from_the_shell_is_refused_for_that():
    save("floor", FLOOR)
    run = subprocess.run(["bash", "-c", '"$PROGRAM" <(cat floor)'], input=PERSON,
                         capture_output=True, text=True, timeout=60)
    expect_refused((run.returncode, run.stdout, run.stderr), NO_PLACE)


run_tests(globals())
