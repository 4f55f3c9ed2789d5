"""The depths that the scripts use, and a small floor for those that don't care what's on it."""
from driver import Bridge, run_once, save

# These are depths, in millimeters from the camera.
FLOOR, PERSON, RACK, NO_READING = 3000, 1250, 1000, 0

# These are whole frames of the small floor, and what may be published for them.
EMPTY_FRAME, PERSON_FRAME = "2x1 3000 3000\n", "2x1 1250 3000\n"
EMPTY_OK, PERSON_OK, DOWN, LATE = "ok 2x1 00", "ok 2x1 80", "down 2x1 c0", "late 2x1 c0"

# What `run_on` returns if all goes well.
GOOD_RUN = (0, f"1 {PERSON_OK}\n", "")


def start(**settings):
    """Saves the small floor as "floor", and returns a Bridge that has answered a frame of it."""
    save("floor", EMPTY_FRAME)
    bridge = Bridge("floor", **settings)
    bridge.expect(EMPTY_FRAME, EMPTY_OK)
    return bridge


def run_on(name, **settings):
    """Runs the program on PERSON_FRAME, with the background file of that name."""
    return run_once("--", name, frames=PERSON_FRAME, **settings)
