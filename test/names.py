#!/usr/bin/env python3
"""Gives the built program a good background file under awkward names."""
import os
import random
import subprocess

from driver import Bridge, link, read_log, run_once, run_tests, save
from floors import DOWN, EMPTY_FRAME, EMPTY_OK, GOOD_RUN, PERSON_FRAME, PERSON_OK, run_on

LINE_BREAK = "the library's sandbox can't be given a name with a line break in it"
NO_PLACE = "it isn't saved in any folder, so the library couldn't be rebuilt from it"
DEVICE_FOLDER = "which is in /dev, /proc or /sys"


def expect_refused(result, reason):
    code, masks, log = result
    assert (code, masks, log.count("\n")) == (2, "", 1) and reason in log, result


def save_in_folder(path, text=EMPTY_FRAME):
    os.makedirs(os.path.dirname(path) or ".", exist_ok=True)
    save(path, text)


def test_names_with_accents_punctuation_or_two_dots_work():
    accents, punctuation = "all\u00e9e 3/\u00e9t\u00e9 1.txt", "a\\nb;%s*.txt"
    save_in_folder(accents, EMPTY_FRAME * 3)
    masks = f"1 {PERSON_OK}\n2 {EMPTY_OK}\n"
    assert run_once(accents, frames=PERSON_FRAME + EMPTY_FRAME) == (0, masks, "")
    save(punctuation, EMPTY_FRAME)
    assert run_once(punctuation, frames="2x1 3000 1250\n") == (0, "1 ok 2x1 40\n", "")
    save_in_folder("old/floor.txt", PERSON_FRAME)
    save_in_folder("new/floor.txt")
    assert run_on("old/../new/floor.txt") == GOOD_RUN


def test_a_missing_file_or_a_folder_is_refused_by_name():
    save_in_folder("scans/floor.txt")
    expect_refused(run_on("gone.txt"), "gone.txt: No such file")
    expect_refused(run_on("no\nsuch.txt"), "such.txt: ")
    expect_refused(run_on("scans"), "scans: the file can't be read")


def test_a_name_with_a_line_break_is_refused_for_that():
    for name in ("a\nb", "c\nd/floor"):
        save_in_folder(name)
        expect_refused(run_on(name), LINE_BREAK)


def test_a_name_in_latin_1_works():
    name = os.fsdecode(b"\xe9t\xe9")
    save(name, EMPTY_FRAME)
    assert (result := run_on(name)) == GOOD_RUN, result


def test_a_pipe_from_the_shell_is_refused_for_that():
    save("floor", EMPTY_FRAME)
    run = subprocess.run(["bash", "-c", '"$PROGRAM" <(cat floor)'], input=PERSON_FRAME,
                         capture_output=True, text=True, timeout=60)
    expect_refused((run.returncode, run.stdout, run.stderr), NO_PLACE)


def draw_name(rng):
    """Some pieces aren't UTF-8. U+10FEE9 is how Stet spells the stray byte e9, and U+10FE7F and
    U+10FF00 are just outside the characters that it uses so."""
    characters = "\n\u00e9\ufffd\U0010fe7f\U0010fee9\U0010ff00"
    awkward = [b"\xe9", b"\xc3", b"\xed\xa0\x80", *map(str.encode, characters)]
    any_byte = [bytes([byte]) for byte in range(1, 256) if byte != ord("/")]
    pieces = [rng.choice(rng.choice([awkward, any_byte])) for _ in range(rng.randint(1, 4))]
    return os.fsdecode(b"".join(pieces) + b"_")


def test_any_name_works_through_an_outage_unless_it_has_a_line_break():
    rng = random.Random(1)
    for number in range(300):
        top, folder, file, alias = f"top{number}", draw_name(rng), draw_name(rng), draw_name(rng)
        path = f"{top}/{folder}/{file}"
        save_in_folder(path)
        link(f"{top}/{alias}.link", f"{folder}/{file}")
        cwd, name = rng.choice([(top, f"{folder}/{file}"), (f"{top}/{folder}", file),
                                (top, f"{alias}.link"), (".", os.path.abspath(path))])
        if "\n" in name:
            expect_refused(run_on(name, cwd=cwd), LINE_BREAK)
            continue

        with Bridge("--", name, cwd=cwd, keeps_log=True) as bridge:
            bridge.expect(PERSON_FRAME, PERSON_OK)
            os.remove(path)
            bridge.crash_library()
            bridge.expect(PERSON_FRAME, DOWN)
            save(path, EMPTY_FRAME)
            bridge.expect(PERSON_FRAME, PERSON_OK)

        _crash, reason = read_log()
        assert reason.endswith(": No such file or directory"), reason


def test_any_name_for_an_open_file_is_refused_with_a_true_reason():
    """The library's process has other open files than the bridge's, under the same names."""
    def pipe():
        reader, writer = os.pipe()
        os.write(writer, EMPTY_FRAME.encode())
        os.close(writer)
        return reader

    def saved_file():
        save("floor", EMPTY_FRAME)
        return os.open("floor", os.O_RDONLY)

    def removed_file():
        descriptor = saved_file()
        os.remove("floor")
        return descriptor

    for make, reason in [(pipe, NO_PLACE), (removed_file, NO_PLACE), (saved_file, DEVICE_FOLDER)]:
        for folder in ("/dev/fd", "/proc/self/fd"):
            descriptor = make()
            link("alias", f"{folder}/{descriptor}")
            for name in (f"{folder}/{descriptor}", "alias"):
                expect_refused(run_on(name, pass_fds=[descriptor]), reason)

    expect_refused(run_on("/dev/stdin"), NO_PLACE)
    expect_refused(run_on("/dev/null"), DEVICE_FOLDER)


run_tests(globals())
