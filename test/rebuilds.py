#!/usr/bin/env python3
"""Names the saved file in many ways, changes the files, links and folders around it, and
checks which file each rebuild reads, and that none learns a new background."""
import itertools
import os
import random
import shutil
import tempfile
import time

from driver import Bridge, frame_line, link, read_log, run_tests, save, wait_until
from floors import DOWN, EMPTY_FRAME, EMPTY_OK, FLOOR, PERSON_FRAME, PERSON_OK, RACK, start

BARE_ROW = frame_line(16, 1, [FLOOR] * 16)
ROW_DOWN = "down 16x1 ffff"

# The saved file is scans/floor. These are the folder that the bridge starts in, and its name there.
NAMES = [
    (".", "scans/floor"), (".", "{top}/scans/floor"), ("scans", "floor"), ("scans", "../to_file"),
    (".", "to_file"), (".", "to_folder/floor"), (".", "{top}/to_links"), ("to_folder", "floor"),
]
LINKS = {"to_file": "scans/floor", "to_folder": "scans", "to_links": "to_folder/floor"}

serial_numbers = itertools.count(1)


def new_scan():
    """Its racks spell a new number in binary, so BARE_ROW's mask shows which scan was learned."""
    bits = f"{next(serial_numbers):016b}"
    return frame_line(16, 1, [RACK if bit == "1" else FLOOR for bit in bits])


def answer_from(path):
    bits = "".join("1" if int(word) == RACK else "0" for word in open(path).read().split()[1:])
    return f"ok 16x1 {int(bits, 2):04x}"


def remove(path):
    if os.path.isdir(path) and not os.path.islink(path):
        shutil.rmtree(path)
    elif os.path.lexists(path):
        os.remove(path)


def put(path, is_folder, scan):
    remove(path)
    if is_folder:
        os.mkdir(path)
    save(f"{path}/floor" if is_folder else path, scan)


def change_something(rng, top, learned):
    """Removes a file, a folder or a link, replaces it, or links it elsewhere. Returns what it did."""
    name = rng.choice(["scans", *LINKS] + ["scans/floor"] * os.path.isdir("scans"))
    is_folder = name in ("scans", "to_folder")
    change = rng.choice(["remove", "replace", "link"])
    scan = rng.choice([learned, new_scan()])
    remove(name)
    if change == "replace":
        put(name, is_folder, scan)
    elif change == "link":
        target = f"{top}/other{next(serial_numbers)}"
        put(target, is_folder, scan)
        link(name, target)
    return f"{change} {name}"


def check_history(rng, top, folder, name):
    saved, learned = f"{top}/scans/floor", new_scan()
    put("scans", is_folder=True, scan=learned)
    for path, target in LINKS.items():
        link(path, target)

    with Bridge(name, cwd=folder, keeps_log=True) as bridge:
        history = [f"start with {name} in {folder}"]
        expected = answer_from(saved)
        bridge.expect(BARE_ROW, expected)

        for is_last in (False, False, False, True):
            if is_last:  # Whatever came before, it's enough to put the first file back where it was.
                put("scans", is_folder=True, scan=learned)
                history.append("replace scans")
            else:
                history.append(change_something(rng, top, learned))

            if expected != ROW_DOWN:  # While the library is down, each frame tries a rebuild anyway.
                bridge.crash_library()

            # Links are followed once, at the start. So only what's now at `saved` counts.
            is_there = os.path.isfile(saved) and os.path.realpath(saved) == saved
            expected = answer_from(saved) if is_there and open(saved).read() == learned else ROW_DOWN
            assert bridge.ask(BARE_ROW) == expected, history


def test_any_changes_to_files_links_and_folders_under_any_name():
    rng = random.Random(1)
    parent = os.path.realpath(".")
    for folder, name in NAMES * 20:
        top = tempfile.mkdtemp(dir=parent)
        os.chdir(top)
        check_history(rng, top, folder, name.format(top=top))


def test_cells_are_free_again_once_a_missing_file_is_put_back():
    with start() as bridge:
        os.remove("floor")
        bridge.crash_library()
        for _ in range(3):
            bridge.expect(EMPTY_FRAME, DOWN)
        save("floor", EMPTY_FRAME)
        bridge.expect(PERSON_FRAME, PERSON_OK)


def test_a_frame_doesnt_wait_for_a_file_that_no_process_could_read():
    save("elsewhere", EMPTY_FRAME)
    for put, remove in [(os.mkdir, os.rmdir), (lambda path: link(path, "elsewhere"), os.remove)]:
        with start() as bridge:
            os.remove("floor")
            put("floor")
            bridge.crash_library()
            sent = time.monotonic()
            for _ in range(3):
                bridge.expect(EMPTY_FRAME, DOWN)
            assert time.monotonic() - sent < 30
            remove("floor")
            save("floor", EMPTY_FRAME)
            bridge.expect(PERSON_FRAME, PERSON_OK)


def test_the_library_is_rebuilt_after_a_link_to_its_file_is_pointed_elsewhere():
    save("monday", EMPTY_FRAME)
    save("tuesday", EMPTY_FRAME)
    link("current", "monday")
    with Bridge("current", keeps_log=True) as bridge:
        bridge.expect(EMPTY_FRAME, EMPTY_OK)
        link("current", "tuesday")
        bridge.crash_library()
        bridge.expect(PERSON_FRAME, PERSON_OK)
        wait_until(lambda: any("current now leads to another file" in line for line in read_log()))

    warnings = [line for line in read_log() if "now leads to" in line]
    assert len(warnings) == 1, "the first load had nothing to warn of"


run_tests(globals())
