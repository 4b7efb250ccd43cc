"""A dish that obeys dish.csv during a ten-minute pass, and boards that drive it, for the scripts."""
import contextlib
import fcntl
import os
import pathlib
import pty
import re
import select
import struct
import subprocess
import tempfile
import termios
import time
from concurrent.futures import ThreadPoolExecutor


def stamp(seconds):
    return time.strftime("%Y-%m-%dT%H:%M:%SZ", time.gmtime(seconds))


def week_of_passes(start):
    """Yields the rows of 50 satellites: 2,100 overlapping passes of 12 minutes."""
    for number in range(2100):
        for row in range(25):
            azimuth = (number * 67 + row * (7 if number % 2 else -7)) % 360
            elevation = (10 + number % 80) * (12 - abs(row - 12)) / 12
            at = stamp(start + number * 288 + row * 30)
            yield f"SAT {number % 50},{at},{azimuth},{elevation:.2f}\n"


class Board:
    """The built program, $PROGRAM, on a pseudo-terminal of its own."""

    def __init__(self, folder, table):
        self.keyboard, self.terminal = pty.openpty()
        fcntl.ioctl(self.terminal, termios.TIOCSWINSZ, struct.pack("4H", 30, 120, 0, 0))
        self.output, self.is_read = b"", True
        command = [os.environ["PROGRAM"], "sky.csv", "--reports", "dish.log", "--pointing", table]
        self.program = subprocess.Popen(
            command, cwd=folder, stdin=self.terminal, stdout=self.terminal, stderr=self.terminal,
            start_new_session=True)

    def read(self):
        while self.is_read and select.select([self.keyboard], [], [], 0)[0]:
            self.output += os.read(self.keyboard, 65536)

    def has_shown(self, text):
        return text in re.sub(r"(\x1b\[[^a-zA-Z]*.|\s)+", " ", self.output.decode(errors="replace"))

    def type(self, keys):
        os.write(self.keyboard, keys.encode())


class Station:
    def __init__(self):
        self.folder = pathlib.Path(tempfile.mkdtemp(dir="."))
        self.boards, self.aim, self.reported = [], ["100", "10"], None
        start = time.time()
        rows = [f"A,{stamp(start + 30 * at)},{100 + 6 * at},10\n" for at in range(21)]
        (self.folder / "sky.csv").write_text("satellite,time,azimuth,elevation\n" + "".join(rows))

    def close(self):
        for board in self.boards:
            board.program.kill()

    def start(self, table="dish.csv"):
        self.boards.append(Board(self.folder, table))
        return self.boards[-1]

    def rows(self, table="dish.csv"):
        path = self.folder / table
        return path.read_text().splitlines()[1:] if path.exists() else []

    def step(self):
        now = stamp(time.time())
        if now != self.reported:
            self.reported = now
            self.aim = next((row.split(",")[1:3] for row in self.rows() if now in row), self.aim)
            with open(self.folder / "dish.log", "a") as log:
                print(now, *self.aim, file=log)
        for board in self.boards:
            board.read()
        time.sleep(0.02)

    def wait_until(self, is_done, seconds=30):
        deadline = time.monotonic() + seconds
        while not is_done():
            assert time.monotonic() < deadline, f"it took over {seconds} s"
            self.step()

    def keep_checking(self, holds, seconds):
        deadline = time.monotonic() + seconds
        while time.monotonic() < deadline:
            assert holds()
            self.step()


def run_side_by_side(cases):
    """Each case is a function and its arguments, and gets a station of its own."""
    def run(case):
        with contextlib.closing(Station()) as station:
            try:
                case[0](station, *case[1:])
            except AssertionError:
                print("failed:", case)
                raise

    with ThreadPoolExecutor(len(cases)) as pool:
        list(pool.map(run, cases))
