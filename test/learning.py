#!/usr/bin/env python3
"""Compares the built program with a plain version of README.md's rules, on generated floors."""
import random

from driver import Bridge, frame_line, save

# These are close enough to each other to fall on both sides of each tolerance.
DEPTHS = [0, 1, 50, 51, 1300, 2949, 2950, 2999, 3000, 3000, 3000, 3000, 3001, 3050, 3051, 65535]
TOLERANCES = [0, 1, 50, 100, 65535]


def is_free(depth, readings, tolerance):
    median = sorted(readings)[len(readings) // 2]
    agreeing = [each for each in readings if each != 0 and abs(each - median) <= tolerance]
    is_learned = median != 0 and 2 * len(agreeing) > len(readings)
    return is_learned and depth != 0 and abs(depth - median) <= tolerance


def plain_mask(frame, scans, tolerance):
    bits = ""
    for cell, depth in enumerate(frame):
        bits += "0" if is_free(depth, [scan[cell] for scan in scans], tolerance) else "1"
    bits += "0" * (-len(bits) % 8)
    return "".join(f"{int(bits[at:at + 8], 2):02x}" for at in range(0, len(bits), 8))


def check_floor(rng, width, height, scan_count, frame_count, tolerance):
    scans = [rng.choices(DEPTHS, k=width * height) for _ in range(scan_count)]
    save("floor", "".join(frame_line(width, height, scan) for scan in scans))
    with Bridge("floor", "--tolerance", str(tolerance)) as bridge:
        for _ in range(frame_count):
            frame = rng.choices(DEPTHS, k=width * height)
            expected = f"ok {width}x{height} {plain_mask(frame, scans, tolerance)}"
            bridge.expect(frame_line(width, height, frame), expected)


rng = random.Random(1)
for _ in range(200):
    check_floor(rng, rng.randint(1, 9), rng.randint(1, 9), rng.randint(1, 6), 10, rng.choice(TOLERANCES))

# The longest sides, and a large camera whose cells don't fill their last byte.
for width, height in [(65535, 1), (1, 65535), (1281, 721)]:
    check_floor(rng, width, height, 3, 1, 50)
