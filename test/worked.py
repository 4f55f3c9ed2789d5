#!/usr/bin/env python3
"""Worked examples of how the background is learned, and of dropouts, holds, margins and windows."""
from driver import Bridge, frame_line, run_once, run_tests, save
from floors import EMPTY_FRAME, FLOOR, NO_READING, PERSON

# In a picture, rows are separated by spaces. A dot is floor, P is a person, and 0 is no reading.
DEPTHS = {".": FLOOR, "P": PERSON, "0": NO_READING}


def frame(picture):
    rows = picture.split()
    return frame_line(len(rows[0]), len(rows), [DEPTHS[cell] for cell in "".join(rows)])


def bridge_over(floor, options):
    save("floor", frame(floor) * 3)
    return Bridge("floor", *options.split())


def expect_pictures(floor, options, steps, size=None):
    size = size or frame(floor).split()[0]
    with bridge_over(floor, options) as bridge:
        for picture, mask in steps:
            bridge.expect(frame(picture), f"ok {size} {mask}")


def expect_masks(scans, masks, tolerance=50):
    save("floor", "".join(f"{scan}\n" for scan in scans))
    with Bridge("floor", "--tolerance", str(tolerance)) as bridge:
        for line, expected in masks.items():
            bridge.expect(f"{line}\n", expected)


# Learning the background

def test_missing_readings_dont_pull_the_background_toward_the_camera():
    scans = ["1x1 0", "1x1 0", "1x1 2960", "1x1 2990", "1x1 3000"]
    expect_masks(scans, {
        "1x1 2915": "ok 1x1 80",
        "1x1 3020": "ok 1x1 00",
        "1x1 2939": "ok 1x1 80",
        "1x1 2940": "ok 1x1 00",
        "1x1 3040": "ok 1x1 00",
        "1x1 3041": "ok 1x1 80",
    })


def test_the_farther_of_the_middle_two_readings_is_the_background():
    scans = ["1x1 3020", "1x1 0", "1x1 2960", "1x1 3000", "1x1 2980"]
    expect_masks(scans, {
        "1x1 2949": "ok 1x1 80",
        "1x1 2950": "ok 1x1 00",
        "1x1 3050": "ok 1x1 00",
        "1x1 3051": "ok 1x1 80",
        "1x1 0": "ok 1x1 80",
    })


def test_scans_with_no_reading_count_against_a_background():
    scans = ["4x1 0 0 0 0", "4x1 0 3000 0 3000", "4x1 3000 3000 0 3000", "4x1 3000 3000 0 1250"]
    expect_masks(scans, {
        "4x1 3000 3000 3000 3000": "ok 4x1 b0",
        "4x1 0 0 0 0": "ok 4x1 f0",
    })


def test_readings_at_the_edges_of_the_tolerance_agree():
    scans = ["1x1 2950", "1x1 0", "1x1 3050", "1x1 0", "1x1 3000"]
    expect_masks(scans, {
        "1x1 3000": "ok 1x1 00",
        "1x1 2950": "ok 1x1 00",
        "1x1 3050": "ok 1x1 00",
        "1x1 2949": "ok 1x1 80",
    })


def test_more_than_half_of_all_the_scans_have_to_agree():
    scans = [
        "2x1 0 0", "2x1 0 1250", "2x1 2950 2980", "2x1 3000 2990",
        "2x1 3050 3000", "2x1 3050 3010", "2x1 4000 3020",
    ]
    expect_masks(scans, {
        "2x1 3000 3050": "ok 2x1 80",
        "2x1 3050 2949": "ok 2x1 c0",
        "2x1 3050 1250": "ok 2x1 c0",
    })


def test_a_missing_reading_never_agrees_however_wide_the_tolerance_is():
    scans = ["2x1 0 0", "2x1 0 10", "2x1 3000 65535"]
    expect_masks(scans, {
        "2x1 3000 1": "ok 2x1 80",
        "2x1 1 0": "ok 2x1 c0",
    }, tolerance=65535)


def test_a_tolerance_of_0_frees_only_the_very_same_depth():
    expect_masks(["3x1 3000 3000 2400"], {
        "3x1 3000 3000 2400": "ok 3x1 00",
        "3x1 2999 3001 2400": "ok 3x1 c0",
        "3x1 3000 3000 3000": "ok 3x1 20",
    }, tolerance=0)


def test_a_background_with_no_readings_loads_and_frees_no_cell():
    save("dark", "2x1 0 0\n" * 3)
    masks = "1 ok 2x1 c0\n2 ok 2x1 c0\n"
    assert run_once("--dropout", "2", "dark", frames=EMPTY_FRAME + "2x1 0 0\n") == (0, masks, "")


# Dropouts, holds and margins

def test_a_dropout_is_a_small_patch_with_no_person_in_it():
    expect_pictures("..... ..... .....", "--dropout 2", [
        ("..... ..0.. .....", "0000"),
        ("0.... .0... ..0..", "8208"),
        ("P...0 .0..0 .....", "8200"),
        ("....0 0.... 0....", "0000"),
    ])


def test_a_patch_with_a_cell_that_has_no_background_is_no_dropout():
    expect_pictures("0...", "--dropout 9", [
        ("0..0", "80"), (".0..", "c0"), ("..00", "80"), ("...P", "90"),
    ])


def test_the_whole_grid_is_no_dropout():
    expect_pictures(".", "--dropout 1", [("0", "80")])
    expect_pictures("... ... ...", "--dropout 9", [
        ("000 000 000", "ff80"), ("000 000 00.", "0000"),
    ])


def test_a_dropout_may_have_65535_cells_and_no_more():
    expect_pictures("." * 65535 + " " + "." * 65535, "--dropout 65535", [
        ("0" * 65535 + " " + "." * 65535, "00" * 16384),
        ("0" * 65535 + " 0" + "." * 65534, "ff" * 8192 + "00" * 8192),
    ])


def test_each_answer_starts_a_cells_hold_again():
    expect_pictures("....", "--hold 2", [
        ("P...", "80"), (".P..", "c0"), ("....", "c0"), (".P..", "40"),
        ("....", "40"), ("....", "40"), ("....", "00"),
    ])


def test_a_rejected_frame_starts_no_hold_and_uses_none_up():
    with bridge_over("...", "--hold 1") as bridge:
        bridge.expect(frame("P.."), "ok 3x1 80")
        bridge.expect(frame(".."), "wrong-size 3x1 e0")
        bridge.expect("3x1 3000 3000 x\n", "unreadable 3x1 e0")
        bridge.expect(frame("..."), "ok 3x1 80")
        bridge.expect(frame("..."), "ok 3x1 00")


def test_a_dropout_beside_a_held_cell_is_still_a_dropout():
    expect_pictures("...", "--dropout 1 --hold 1", [("P..", "80"), (".0.", "80"), ("...", "00")])


def test_a_margin_is_a_square_thats_cut_off_at_the_edges():
    expect_pictures("..... ..... .....", "--margin 1", [
        ("....P ..... .....", "18c0"),
        ("..... ..... .....", "0000"),
        ("..... ..... P....", "0630"),
        ("..... ..0.. .....", "739c"),
    ])


def test_the_largest_dropout_and_margin():
    expect_pictures("... ... ...", "--dropout 65535 --margin 65535", [
        ("000 0.0 000", "0000"),
        ("000 000 000", "ff80"),
        ("... ... ..P", "ff80"),
        ("... ... ...", "0000"),
    ])


def test_dropouts_come_first_then_holds_then_margins():
    expect_pictures(".......", "--dropout 1 --hold 1 --margin 1", [
        (".P...0.", "e0"), (".0.....", "e0"), (".0.....", "00"),
        ("....00.", "1e"), ("...0...", "1e"), (".......", "00"),
    ])


# Windows

def test_a_window_has_its_own_cells_and_no_others():
    expect_pictures("..... ..... ..... .....", "--window 3x2+1+1", [
        ("..... ..... ..... .....", "00"),
        ("..... ..P.. ..... .....", "40"),
        ("..... ..... ...P. .....", "04"),
        ("P.... ..... ..... ....P", "00"),
        ("PPPPP P...P P...P PPPPP", "00"),
    ], size="3x2")


def test_a_windows_rows_arent_padded():
    expect_pictures("............ ............ ............", "--window 9x2+2+0", [
        ("..P.......P. ............ ............", "808000"),
        ("............ ..P.......P. ............", "004040"),
    ], size="9x2")


def test_a_window_may_be_the_whole_grid_or_its_last_cell():
    with bridge_over(".... .... ....", "--window 4x3+0+0") as bridge:
        bridge.expect(frame(".... ..P. ...."), "ok 4x3 0200")
        bridge.expect(frame(".."), "wrong-size 4x3 fff0")

    expect_pictures("..... ..... ..... .....", "--window 1x1+4+3", [
        ("..... ..... ..... .....", "00"),
        ("..... ..... ..... ....P", "80"),
        ("..... ..... ..... ....0", "80"),
    ], size="1x1")


def test_frames_keep_the_cameras_size_and_are_checked_in_full():
    floor = "..... ..... ..... ....."
    with bridge_over(floor, "--window 3x3+1+0") as bridge:
        bridge.expect(frame("... ... ..."), "wrong-size 3x3 ff80")
        bridge.expect("hello\n", "unreadable 3x3 ff80")
        bridge.expect(frame(floor), "ok 3x3 0000")
        bridge.expect(frame(floor).replace("3000", "x", 1), "unreadable 3x3 ff80")


def test_a_window_works_with_the_other_options():
    floor = "....... ....... ....... ....... ......."
    expect_pictures(floor, "--window 5x3+1+1 --dropout 1 --hold 1 --margin 1", [
        ("....... ....... ...0... ....... .......", "0000"),
        ("....... ....... ..P.... ....... .......", "e738"),
        (floor, "e738"),
        (floor, "0000"),
        ("....... .....P. ....... ....... .......", "18c0"),
    ], size="5x3")


def test_someone_outside_the_window_has_a_margin_inside_it_even_while_held():
    expect_pictures("......", "--window 3x1+3+0 --hold 1 --margin 2", [
        ("P.....", "00"), ("..P...", "c0"), ("......", "c0"), ("......", "00"),
    ], size="3x1")


def test_a_patch_doesnt_end_at_the_windows_edge():
    expect_pictures("......", "--window 2x1+3+0 --dropout 2", [
        ("..P0..", "80"), (".000..", "80"), ("..00..", "00"), ("...00.", "00"),
    ], size="2x1")


def test_a_held_person_in_the_row_below_the_window_has_a_margin_inside_it():
    expect_pictures("...... ......", "--window 3x1+3+0 --hold 1 --margin 1", [
        ("...... ..P...", "80"), ("...... ......", "80"), ("...... ......", "00"),
        ("...... .P....", "00"), ("...... .....P", "60"),
    ], size="3x1")


def test_a_patch_counts_its_cells_on_either_side_of_the_window():
    expect_pictures("......", "--window 2x1+3+0 --dropout 2", [
        ("..P0..", "80"), ("..00..", "00"), ("....00", "00"), ("...000", "c0"),
    ], size="2x1")


def test_a_window_at_the_far_end_of_the_longest_side():
    for grid, size, place in [((65535, 2), "8x1", "+65527+1"), ((2, 65535), "1x8", "+1+65527")]:
        depths = [FLOOR] * (2 * 65535)
        save("floor", frame_line(*grid, depths))
        with Bridge("floor", "--window", size + place) as bridge:
            bridge.expect(frame_line(*grid, depths[:-1] + [PERSON]), f"ok {size} 01")


run_tests(globals())
