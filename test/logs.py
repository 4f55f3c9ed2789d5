#!/usr/bin/env python3
"""Makes the real library's rebuilds fail, and checks all that goes to standard error."""
import os

from driver import Bridge, run_tests, save

FLOOR, PERSON = "2x1 3000 3000\n", "2x1 1250 3000\n"
OK, DOWN = "ok 2x1 80", "down 2x1 c0"

CRASHED = "floorbridge: the library crashed"
REFUSED = "floorbridge: the library can't be rebuilt: floor: "
MISSING = REFUSED + "No such file or directory"
CHANGED = REFUSED + "the file has changed, and a restart will learn it"


def read_log():
    with open("log", encoding="utf-8") as log:
        return log.read().splitlines()


def test_300_frames_with_the_file_missing_or_changed_give_the_reason_once():
    for spoil, reason in [(os.remove, MISSING), (lambda path: save(path, PERSON), CHANGED)]:
        save("floor", FLOOR)
        with open("log", "w") as log, Bridge("floor", stderr=log) as bridge:
            bridge.expect(PERSON, OK)
            spoil("floor")
            bridge.crash_library()
            for _ in range(300):
                bridge.expect(PERSON, DOWN)
            save("floor", FLOOR)
            bridge.expect(PERSON, OK)

        assert read_log() == [CRASHED, reason], f"{len(read_log())} lines: {read_log()[:4]}"


run_tests(globals())
