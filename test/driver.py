"""Drives the built program, $PROGRAM. The scripts beside this file use it."""
import glob
import os
import signal
import subprocess
import tempfile
import threading
import time


def frame_line(width, height, depths):
    return f"{width}x{height} {' '.join(map(str, depths))}\n"


def save(path, text):
    """Replaces the file by a rename, as most editors do."""
    with open(f"{path}.new", "w") as file:
        file.write(text)
    os.replace(f"{path}.new", path)


def overwrite(path, text):
    """Writes into the file in place, as a recorder might."""
    with open(path, "w") as file:
        file.write(text)


def link(path, target):
    """Makes the path a symbolic link, in place of any file or link that's there."""
    os.symlink(target, f"{path}.new")
    os.replace(f"{path}.new", path)


def stall_rebuilds(path):
    """Puts a named pipe in place of the saved file, so that a rebuild waits for its contents."""
    os.remove(path)
    os.mkfifo(path)


def read_log():
    """Returns the lines that the latest Bridge with `keeps_log` has written to standard error."""
    with open("log", encoding="utf-8") as log:
        return [line.removesuffix("\n") for line in log]


def wait_until(is_done):
    limit = time.monotonic() + 60
    while not is_done():
        assert time.monotonic() < limit, "gave up waiting"
        time.sleep(0.005)


def only_child(pid):
    lists = glob.glob(f"/proc/{pid}/task/*/children")
    [child] = [int(word) for path in lists for word in open(path).read().split()]
    return child


def is_stopped(pid):
    threads = glob.glob(f"/proc/{pid}/task/*/stat")
    return all(open(path).read().rsplit(")", 1)[1].split()[0] == "T" for path in threads)


def has_ended(pid):
    return not os.path.exists(f"/proc/{pid}")


def run_tests(names):
    """Runs each test in an empty folder of its own."""
    top = os.getcwd()
    for name, test in list(names.items()):
        if name.startswith("test_"):
            print(name, flush=True)
            os.chdir(tempfile.mkdtemp(dir=top))
            test()


def run_once(*arguments, frames, **settings):
    """Runs the program to the end of these frames. Returns its exit code, masks and messages."""
    run = subprocess.run([os.environ["PROGRAM"], "--deadline", "1m", *arguments],
                         input=frames, capture_output=True, text=True, timeout=60, **settings)
    return run.returncode, run.stdout, run.stderr


class Bridge:
    """Runs the program one frame at a time."""

    def __init__(self, *arguments, deadline="1m", time_limit=None, keeps_log=False, **settings):
        """With a deadline of None, the program uses its default. It's killed after any time limit,
        so that a test fails and doesn't hang. The settings are for Popen."""
        self.received = 0
        options = ["--deadline", deadline] if deadline else []
        if keeps_log:
            settings["stderr"] = open("log", "w")
        self.process = subprocess.Popen(
            [os.environ["PROGRAM"], *options, *arguments],
            stdin=subprocess.PIPE, stdout=subprocess.PIPE, text=True, **settings)
        if time_limit:
            killer = threading.Timer(time_limit, self.process.kill)
            killer.daemon = True
            killer.start()

    def __enter__(self):
        return self

    def __exit__(self, failure, *_):
        try:
            if not failure:
                self.process.stdin.close()
                assert self.process.stdout.read() == "", "there were more masks than frames"
                assert self.process.wait(60) == 0
        finally:
            self.process.kill()

    def send(self, line):
        self.process.stdin.write(line)
        self.process.stdin.flush()

    def receive(self):
        """Returns the next line that's published, after checking and removing its frame number."""
        number, _, rest = self.process.stdout.readline().rstrip("\n").partition(" ")
        self.received += 1
        assert number == str(self.received), f"expected frame {self.received}, but got {number!r}"
        return rest

    def ask(self, line):
        self.send(line)
        return self.receive()

    def expect(self, line, expected):
        published = self.ask(line)
        assert published == expected, f"expected {expected[:80]!r}, but got {published[:80]!r}"

    def expect_eventually(self, line, expected, meanwhile):
        """Repeats a frame, since on a busy machine a healthy library can miss a short deadline."""
        def is_answered():
            published = self.ask(line)
            assert published in (expected, meanwhile), f"got {published[:80]!r}"
            return published == expected

        wait_until(is_answered)

    def supervisor(self):
        """Returns the id of the process that stands between the bridge and the library."""
        return only_child(self.process.pid)

    def library(self):
        return only_child(self.supervisor())

    def crash_library(self):
        library = self.library()
        os.kill(library, signal.SIGKILL)
        wait_until(lambda: has_ended(library))

    def hang_library(self):
        """Stops the library's process, and returns its id."""
        library = self.library()
        os.kill(library, signal.SIGSTOP)
        wait_until(lambda: is_stopped(library))
        return library
