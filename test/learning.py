#!/usr/bin/env python3
"""Compares the built program with a plain version of README.md's rules, on generated floors."""
import random
import statistics

from driver import Bridge, frame_line, run_tests, save

# These are close enough to each other to fall on both sides of each tolerance.
DEPTHS = [0, 1, 50, 51, 1300, 2949, 2950, 2999, 3000, 3000, 3000, 3000, 3001, 3050, 3051, 65535]
TOLERANCES = [0, 1, 50, 100, 65535]


def is_free(depth, readings, tolerance):
    real = [each for each in readings if each != 0]
    if not real or depth == 0:
        return False
    median = statistics.median_high(real)
    agreeing = [each for each in real if abs(each - median) <= tolerance]
    return 2 * len(agreeing) > len(readings) and abs(depth - median) <= tolerance


def plain_mask(frame, scans, tolerance):
    bits = ""
    for cell, depth in enumerate(frame):
        bits += "0" if is_free(depth, [scan[cell] for scan in scans], tolerance) else "1"
    bits += "0" * (-len(bits) % 8)
    return "".join(f"{int(bits[at:at + 8], 2):02x}" for at in range(0, len(bits), 8))


def check_floor(rng, width, height, scan_count, frame_count, tolerance):
    scans = [rng.choices(DEPTHS, k=width * height) for _ in range(scan_count)]
    save("floor", "".join(frame_line(width, height, scan) for scan in scans))
    with Bridge("floor", "--tolerance", str(tolerance)) as bridge:
        for _ in range(frame_count):
            frame = rng.choices(DEPTHS, k=width * height)
            expected = f"ok {width}x{height} {plain_mask(frame, scans, tolerance)}"
            bridge.expect(frame_line(width, height, frame), expected)


def occupied_cells(scans, frame):
    save("floor", "".join(frame_line(len(frame), 1, scan) for scan in scans))
    with Bridge("floor") as bridge:
        return int(bridge.ask(frame_line(len(frame), 1, frame)).split()[2], 16)


def check_that_blind_scans_free_no_cell(rng):
    """Whatever the rule is, a scan that saw nothing is no reason to call a cell free."""
    frame, *scans = [rng.choices(range(2900, 3100), k=1000) for _ in range(rng.randint(2, 10))]
    occupied = occupied_cells(scans, frame)
    for _ in range(3):
        scans.insert(rng.randint(0, len(scans)), [0] * 1000)
        before, occupied = occupied, occupied_cells(scans, frame)
        assert before & ~occupied == 0, "a scan with no readings freed a cell"


rng = random.Random(1)


def test_a_scan_with_no_readings_frees_no_cell():
    for _ in range(20):
        check_that_blind_scans_free_no_cell(rng)


def test_any_small_floor():
    for _ in range(200):
        width, height, scan_count = rng.randint(1, 9), rng.randint(1, 9), rng.randint(1, 6)
        check_floor(rng, width, height, scan_count, 10, rng.choice(TOLERANCES))


def test_the_longest_sides_and_a_large_camera_whose_cells_dont_fill_their_last_byte():
    for width, height in [(65535, 1), (1, 65535), (1281, 721)]:
        check_floor(rng, width, height, 3, 1, 50)


run_tests(globals())
