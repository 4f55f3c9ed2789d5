"""A camera that doesn't wait for masks, for the scripts that check how old they are."""
import random
import threading
import time

from driver import Bridge, frame_line, save

WIDTH, HEIGHT, FRAMES_A_SECOND = 640, 480, 30
OLDEST = 0.25

rng = random.Random(1)
SCAN = frame_line(WIDTH, HEIGHT, rng.choices(range(2990, 3010), k=WIDTH * HEIGHT))
OK, LATE, DOWN = (f"{status} 640x480 {byte * (WIDTH * HEIGHT // 8)}"
                  for status, byte in [("ok", "00"), ("late", "ff"), ("down", "ff")])


def film(bridge, outage):
    """Calls `outage` while the camera runs, and goes on until the library has answered for a
    second. Returns the statuses that were seen, and the greatest age of any mask."""
    start, frame_count, is_over = time.monotonic(), 0, threading.Event()

    def run_camera():
        nonlocal frame_count
        while not is_over.wait(start + frame_count / FRAMES_A_SECOND - time.monotonic()):
            bridge.send(SCAN)
            frame_count += 1
        bridge.send("\n")

    camera = threading.Thread(target=run_camera, daemon=True)
    trouble = threading.Thread(target=outage, daemon=True)
    camera.start()
    trouble.start()

    masks, ages, answered = [], [], 0
    while not (mask := bridge.receive()).startswith("unreadable"):
        assert mask in (OK, LATE, DOWN), mask[:80]
        ages.append(time.monotonic() - start - len(masks) / FRAMES_A_SECOND)
        masks.append(mask.split()[0])
        answered += mask == OK and not trouble.is_alive()
        if answered == FRAMES_A_SECOND:
            is_over.set()
        assert time.monotonic() - start < 90, "the library never answered again"

    camera.join()
    assert len(masks) == frame_count
    return set(masks), max(ages)


def expect_no_backlog(outage, faults, scan_count=1, deadline=None, **settings):
    """A busy machine can hold up any one run, but a backlog would show in them all."""
    ages = []
    for _ in range(5):
        save("floor", SCAN * scan_count)
        with Bridge("floor", deadline=deadline, **settings) as bridge:
            bridge.expect_eventually(SCAN, OK, meanwhile=LATE)
            statuses, age = film(bridge, lambda: outage(bridge))

        assert statuses & faults, statuses
        ages.append(age)
        if age <= OLDEST:
            return

    assert False, f"the oldest masks were {ages} s old"
