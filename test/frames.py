#!/usr/bin/env python3
"""Checks which lines of input the built program takes for frames, and what the others get."""
from driver import Bridge, run_tests, save


def test_spaces_tabs_and_leading_zeros_are_allowed_but_the_line_end_is_needed():
    save("floor", "3x1\t3000 03000  1000\r\n")
    with Bridge("floor") as bridge:
        bridge.expect(" 3x1\t3000  01250 1000 \r\n", "ok 3x1 40")
        bridge.expect("03x01 3000 3000 1000\n", "ok 3x1 00")
        bridge.expect("3X1 3000 3000 1000\n", "unreadable 3x1 e0")
        bridge.expect("\n", "unreadable 3x1 e0")
        bridge.send("3x1 3000 3000 1000")
        bridge.process.stdin.close()
        assert bridge.receive() == "unreadable 3x1 e0"


def test_a_frame_needs_the_grids_size_and_a_depth_up_to_65535_for_each_cell():
    save("floor", "3x2 3000 3000 3000 3000 3000 3000\n")
    with Bridge("floor") as bridge:
        bridge.expect("2x3 3000 3000 3000 3000 3000 3000\n", "wrong-size 3x2 fc")
        bridge.expect("3x2 3000 3000 3000 3000 3000\n", "wrong-size 3x2 fc")
        bridge.expect("3x2 3000 3000 3000 3000 3000 3000 3000\n", "wrong-size 3x2 fc")
        bridge.expect("3x2 65536 3000 3000 3000 3000 3000\n", "unreadable 3x2 fc")
        bridge.expect("3x2 -1 3000 3000 3000 3000 3000\n", "unreadable 3x2 fc")
        bridge.expect("3x2 65535 3000 3000 3000 3000 3000\n", "ok 3x2 80")


def test_bad_lines_dont_disturb_the_frames_around_them():
    save("floor", "3x3 3000 3000 3000 3000 3000 3000 3000 3000 3000\n" * 3)
    with Bridge("floor") as bridge:
        bridge.expect("3x3 3000 3000 3000 3000 1250 3000 3000 3000 3000\n", "ok 3x3 0800")
        bridge.expect("2x1 3000 3000\n", "wrong-size 3x3 ff80")
        bridge.expect("noise\n", "unreadable 3x3 ff80")
        bridge.expect("3x3 3000 3000 3000 3000 3000 3000 3000 3000 1250\n", "ok 3x3 0080")
        bridge.expect("3x3 3000 3000 3000 3000 3000 3000 3000 3000 3000\n", "ok 3x3 0000")


run_tests(globals())
