#!/usr/bin/env python3
"""Worked examples of the options that make a mask fit to drive by."""
from driver import Bridge, frame_line, run_tests, save
from floors import FLOOR, NO_READING, PERSON

# In a picture, rows are separated by spaces. A dot is floor, P is a person, and 0 is no reading.
DEPTHS = {".": FLOOR, "P": PERSON, "0": NO_READING}


def frame(picture):
    rows = picture.split()
    return frame_line(len(rows[0]), len(rows), [DEPTHS[cell] for cell in "".join(rows)])


def bridge_over(floor, options):
    save("floor", frame(floor) * 3)
    return Bridge("floor", *options.split())


def check(floor, options, steps, size=None):
    size = size or frame(floor).split()[0]
    with bridge_over(floor, options) as bridge:
        for picture, mask in steps:
            bridge.expect(frame(picture), f"ok {size} {mask}")


def test_a_dropout_is_a_small_patch_with_no_person_in_it():
    check("..... ..... .....", "--dropout 2", [
        ("..... ..0.. .....", "0000"),
        ("0.... .0... ..0..", "8208"),
        ("P...0 .0..0 .....", "8200"),
        ("....0 0.... 0....", "0000"),
    ])


def test_a_patch_with_a_cell_that_has_no_background_is_no_dropout():
    check("0...", "--dropout 9", [("0..0", "80"), (".0..", "c0"), ("..00", "80"), ("...P", "90")])


def test_the_whole_grid_is_no_dropout():
    check(".", "--dropout 1", [("0", "80")])
    check("... ... ...", "--dropout 9", [("000 000 000", "ff80"), ("000 000 00.", "0000")])


def test_a_dropout_may_have_65535_cells_and_no_more():
    check("." * 65535 + " " + "." * 65535, "--dropout 65535", [
        ("0" * 65535 + " " + "." * 65535, "00" * 16384),
        ("0" * 65535 + " 0" + "." * 65534, "ff" * 8192 + "00" * 8192),
    ])


def test_each_answer_starts_a_cells_hold_again():
    check("....", "--hold 2", [
        ("P...", "80"), (".P..", "c0"), ("....", "c0"), (".P..", "40"),
        ("....", "40"), ("....", "40"), ("....", "00"),
    ])


def test_a_rejected_frame_starts_no_hold_and_uses_none_up():
    with bridge_over("...", "--hold 1") as bridge:
        bridge.expect(frame("P.."), "ok 3x1 80")
        bridge.expect(frame(".."), "wrong-size 3x1 e0")
        bridge.expect("3x1 3000 3000 x\n", "unreadable 3x1 e0")
        bridge.expect(frame("..."), "ok 3x1 80")
        bridge.expect(frame("..."), "ok 3x1 00")


def test_a_dropout_beside_a_held_cell_is_still_a_dropout():
    check("...", "--dropout 1 --hold 1", [("P..", "80"), (".0.", "80"), ("...", "00")])


def test_a_margin_is_a_square_thats_cut_off_at_the_edges():
    check("..... ..... .....", "--margin 1", [
        ("....P ..... .....", "18c0"),
        ("..... ..... .....", "0000"),
        ("..... ..... P....", "0630"),
        ("..... ..0.. .....", "739c"),
    ])


def test_the_largest_dropout_and_margin():
    check("... ... ...", "--dropout 65535 --margin 65535", [
        ("000 0.0 000", "0000"),
        ("000 000 000", "ff80"),
        ("... ... ..P", "ff80"),
        ("... ... ...", "0000"),
    ])


def test_dropouts_come_first_then_holds_then_margins():
    check(".......", "--dropout 1 --hold 1 --margin 1", [
        (".P...0.", "e0"), (".0.....", "e0"), (".0.....", "00"),
        ("....00.", "1e"), ("...0...", "1e"), (".......", "00"),
    ])


def test_a_window_has_its_own_cells_and_no_others():
    check("..... ..... ..... .....", "--window 3x2+1+1", [
        ("..... ..... ..... .....", "00"),
        ("..... ..P.. ..... .....", "40"),
        ("..... ..... ...P. .....", "04"),
        ("P.... ..... ..... ....P", "00"),
        ("PPPPP P...P P...P PPPPP", "00"),
    ], size="3x2")


def test_a_windows_rows_arent_padded():
    check("............ ............ ............", "--window 9x2+2+0", [
        ("..P.......P. ............ ............", "808000"),
        ("............ ..P.......P. ............", "004040"),
    ], size="9x2")


def test_a_window_may_be_the_whole_grid_or_its_last_cell():
    with bridge_over(".... .... ....", "--window 4x3+0+0") as bridge:
        bridge.expect(frame(".... ..P. ...."), "ok 4x3 0200")
        bridge.expect(frame(".."), "wrong-size 4x3 fff0")

    check("..... ..... ..... .....", "--window 1x1+4+3", [
        ("..... ..... ..... .....", "00"),
        ("..... ..... ..... ....P", "80"),
        ("..... ..... ..... ....0", "80"),
    ], size="1x1")


def test_frames_keep_the_cameras_size_and_are_checked_in_full():
    floor = "..... ..... ..... ....."
    with bridge_over(floor, "--window 3x3+1+0") as bridge:
        bridge.expect(frame("... ... ..."), "wrong-size 3x3 ff80")
        bridge.expect("hello\n", "unreadable 3x3 ff80")
        bridge.expect(frame(floor), "ok 3x3 0000")
        bridge.expect(frame(floor).replace("3000", "x", 1), "unreadable 3x3 ff80")


def test_a_window_works_with_the_other_options():
    floor = "....... ....... ....... ....... ......."
    check(floor, "--window 5x3+1+1 --dropout 1 --hold 1 --margin 1", [
        ("....... ....... ...0... ....... .......", "0000"),
        ("....... ....... ..P.... ....... .......", "e738"),
        (floor, "e738"),
        (floor, "0000"),
        ("....... .....P. ....... ....... .......", "18c0"),
    ], size="5x3")


def test_someone_outside_the_window_has_a_margin_inside_it_even_while_held():
    check("......", "--window 3x1+3+0 --hold 1 --margin 2", [
        ("P.....", "00"), ("..P...", "c0"), ("......", "c0"), ("......", "00"),
    ], size="3x1")


def test_a_patch_doesnt_end_at_the_windows_edge():
    check("......", "--window 2x1+3+0 --dropout 2", [
        ("..P0..", "80"), (".000..", "80"), ("..00..", "00"), ("...00.", "00"),
    ], size="2x1")


def test_a_held_person_in_the_row_below_the_window_has_a_margin_inside_it():
    check("...... ......", "--window 3x1+3+0 --hold 1 --margin 1", [
        ("...... ..P...", "80"), ("...... ......", "80"), ("...... ......", "00"),
        ("...... .P....", "00"), ("...... .....P", "60"),
    ], size="3x1")


def test_a_patch_counts_its_cells_on_either_side_of_the_window():
    check("......", "--window 2x1+3+0 --dropout 2", [
        ("..P0..", "80"), ("..00..", "00"), ("....00", "00"), ("...000", "c0"),
    ], size="2x1")


run_tests(globals())
