#!/usr/bin/env python3
"""Learns floors where some scans have no reading, and checks every mask."""
from driver import Bridge, run_tests, save


def expect_masks(scans, masks, tolerance=50):
    save("floor", "".join(f"{scan}\n" for scan in scans))
    with Bridge("floor", "--tolerance", str(tolerance)) as bridge:
        for frame, expected in masks.items():
            bridge.expect(f"{frame}\n", expected)


def test_missing_readings_dont_pull_the_background_toward_the_camera():
    scans = ["1x1 0", "1x1 0", "1x1 2960", "1x1 2990", "1x1 3000"]
    expect_masks(scans, {
        "1x1 2915": "ok 1x1 80",
        "1x1 3020": "ok 1x1 00",
        "1x1 2939": "ok 1x1 80",
        "1x1 2940": "ok 1x1 00",
        "1x1 3040": "ok 1x1 00",
        "1x1 3041": "ok 1x1 80",
    })


def test_the_farther_of_the_middle_two_readings_is_the_background():
    scans = ["1x1 3020", "1x1 0", "1x1 2960", "1x1 3000", "1x1 2980"]
    expect_masks(scans, {
        "1x1 2949": "ok 1x1 80",
        "1x1 2950": "ok 1x1 00",
        "1x1 3050": "ok 1x1 00",
        "1x1 3051": "ok 1x1 80",
        "1x1 0": "ok 1x1 80",
    })


def test_scans_with_no_reading_count_against_a_background():
    scans = ["4x1 0 0 0 0", "4x1 0 3000 0 3000", "4x1 3000 3000 0 3000", "4x1 3000 3000 0 1250"]
    expect_masks(scans, {
        "4x1 3000 3000 3000 3000": "ok 4x1 b0",
        "4x1 0 0 0 0": "ok 4x1 f0",
    })


def test_readings_at_the_edges_of_the_tolerance_agree():
    scans = ["1x1 2950", "1x1 0", "1x1 3050", "1x1 0", "1x1 3000"]
    expect_masks(scans, {
        "1x1 3000": "ok 1x1 00",
        "1x1 2950": "ok 1x1 00",
        "1x1 3050": "ok 1x1 00",
        "1x1 2949": "ok 1x1 80",
    })


def test_more_than_half_of_all_the_scans_have_to_agree():
    scans = [
        "2x1 0 0", "2x1 0 1250", "2x1 2950 2980", "2x1 3000 2990",
        "2x1 3050 3000", "2x1 3050 3010", "2x1 4000 3020",
    ]
    expect_masks(scans, {
        "2x1 3000 3050": "ok 2x1 80",
        "2x1 3050 2949": "ok 2x1 c0",
        "2x1 3050 1250": "ok 2x1 c0",
    })


def test_a_missing_reading_never_agrees_however_wide_the_tolerance_is():
    scans = ["2x1 0 0", "2x1 0 10", "2x1 3000 65535"]
    expect_masks(scans, {
        "2x1 3000 1": "ok 2x1 80",
        "2x1 1 0": "ok 2x1 c0",
    }, tolerance=65535)


def test_a_tolerance_of_0_frees_only_the_very_same_depth():
    expect_masks(["3x1 3000 3000 2400"], {
        "3x1 3000 3000 2400": "ok 3x1 00",
        "3x1 2999 3001 2400": "ok 3x1 c0",
        "3x1 3000 3000 3000": "ok 3x1 20",
    }, tolerance=0)


run_tests(globals())
