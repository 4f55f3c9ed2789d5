#!/usr/bin/env python3
"""Makes the real library's rebuilds fail, and checks all that goes to standard error."""
import os
import random

from driver import Bridge, link, overwrite, read_log, run_tests, save
from floors import DOWN, EMPTY_FRAME, PERSON_FRAME, PERSON_OK

CRASHED = "floorbridge: the library crashed"
REFUSED = "floorbridge: the library can't be rebuilt: floor: "
MISSING = REFUSED + "No such file or directory"
CHANGED = REFUSED + "the file has changed, and a restart will learn it"
DAMAGED = CHANGED + " once it's mended"
UNREADABLE = REFUSED + "the file can't be read"
ELSEWHERE = ("floorbridge: floor now leads to another file, "
             "which isn't read until the bridge is restarted")


def test_300_frames_with_the_file_missing_or_changed_give_the_reason_once():
    for spoil, reason in [(os.remove, MISSING), (lambda path: save(path, PERSON_FRAME), CHANGED)]:
        save("floor", EMPTY_FRAME)
        with Bridge("floor", keeps_log=True) as bridge:
            bridge.expect(PERSON_FRAME, PERSON_OK)
            spoil("floor")
            bridge.crash_library()
            for _ in range(300):
                bridge.expect(PERSON_FRAME, DOWN)
            save("floor", EMPTY_FRAME)
            bridge.expect(PERSON_FRAME, PERSON_OK)

        assert read_log() == [CRASHED, reason], f"{len(read_log())} lines: {read_log()[:4]}"


def test_a_link_in_the_files_place_is_given_as_the_reason():
    save("floor", EMPTY_FRAME)
    save("other", EMPTY_FRAME)
    with Bridge("floor", keeps_log=True) as bridge:
        bridge.expect(PERSON_FRAME, PERSON_OK)
        link("floor", "other")
        bridge.crash_library()
        bridge.expect(PERSON_FRAME, DOWN)

    assert read_log() == [CRASHED, ELSEWHERE, REFUSED + "its place now has a link in it"]


def change_file(rng):
    """Returns why a rebuild would now be refused, or None if the old contents are back."""
    changed = f"2x1 1 {rng.randrange(9999)}\n"
    contents = {None: EMPTY_FRAME, CHANGED: changed, DAMAGED: EMPTY_FRAME[:-1]}
    reason = rng.choice([None, MISSING, UNREADABLE, CHANGED, CHANGED, DAMAGED, DAMAGED])
    if os.path.isdir("saved"):
        os.rmdir("saved")
    if reason in contents:
        rng.choice([save, overwrite])("saved", contents[reason])
    elif os.path.exists("saved"):
        os.remove("saved")
    if reason == UNREADABLE:
        os.mkdir("saved")
    return reason


def check_history(rng):
    save("saved", EMPTY_FRAME)
    save("other", EMPTY_FRAME)
    link("floor", "saved")
    outages = []
    with Bridge("floor", keeps_log=True) as bridge:
        bridge.expect(PERSON_FRAME, PERSON_OK)
        for _ in range(5):
            name_leads_to = rng.choice(["saved", "other"])
            link("floor", name_leads_to)
            lines = [CRASHED] + [ELSEWHERE] * (name_leads_to == "other")
            bridge.crash_library()

            given = set()  # The reasons that have been given, and still stand.
            while reason := change_file(rng):
                stays_changed = given | {reason} <= {CHANGED, DAMAGED}
                lines += [reason] * (reason not in given)
                given = given | {reason} if stays_changed else {reason}
                for _ in range(rng.randint(1, 5)):
                    if rng.random() < 0.1:  # This starts no new outage.
                        bridge.expect(PERSON_FRAME, DOWN)
                        bridge.crash_library()
                    bridge.expect(PERSON_FRAME, DOWN)

            bridge.expect(PERSON_FRAME, PERSON_OK)
            outages.append(lines)

    assert read_log() == sum(outages, []), f"expected {outages}, but got {read_log()}"


def test_the_log_has_each_outage_and_each_change_of_reason_and_nothing_more():
    rng = random.Random(1)
    for _ in range(40):
        check_history(rng)


run_tests(globals())
