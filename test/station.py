"""The scripts' rig: a folder with predictions, a dish's controller, and boards that drive it."""
import contextlib
import csv
import fcntl
import os
import pathlib
import pty
import re
import select
import struct
import subprocess
import tempfile
import termios
import time
from concurrent.futures import ThreadPoolExecutor


def stamp(seconds):
    return time.strftime("%Y-%m-%dT%H:%M:%SZ", time.gmtime(seconds))


def week_of_passes(start):
    """Yields the rows of 50 satellites: 2,100 overlapping passes of 12 minutes."""
    for number in range(2100):
        for row in range(25):
            azimuth = (number * 67 + row * (7 if number % 2 else -7)) % 360
            elevation = (10 + number % 80) * (12 - abs(row - 12)) / 12
            at = stamp(start + number * 288 + row * 30)
            yield f"SAT {number % 50},{at},{azimuth},{elevation:.2f}\n"


class Board:
    """The built program, $PROGRAM, on a pseudo-terminal of its own."""

    def __init__(self, folder, arguments, size):
        self.keyboard, self.terminal = pty.openpty()
        columns, rows = size
        fcntl.ioctl(self.terminal, termios.TIOCSWINSZ, struct.pack("4H", rows, columns, 0, 0))
        self.output, self.is_read = b"", True
        command = [os.environ["PROGRAM"], *arguments]
        self.program = subprocess.Popen(
            command, cwd=folder, stdin=self.terminal, stdout=self.terminal, stderr=self.terminal,
            start_new_session=True)

    def read(self):
        while self.is_read and select.select([self.keyboard], [], [], 0)[0]:
            self.output += os.read(self.keyboard, 65536)

    def has_shown(self, text):
        return text in re.sub(r"(\x1b\[[^a-zA-Z]*.|\s)+", " ", self.output.decode(errors="replace"))

    def type(self, keys):
        os.write(self.keyboard, keys.encode())


class Controller:
    """Follows dish.csv, or stands still if that has no row, and reports to dish.log each second."""

    def __init__(self, folder, aim):
        self.folder, self.aim = folder, aim
        self.aims, self.reported = {}, None

    def read_table(self):
        """Returns the rotation and the elevation for each time in the table."""
        path = self.folder / "dish.csv"
        if not path.exists():
            return {}
        header, *rows = csv.reader(path.read_text().splitlines())
        assert header == ["time", "rotation", "elevation", "action", "satellite"]
        assert len(rows) in (0, 601)
        return {row[0]: row[1:3] for row in rows}

    def step(self):
        now = stamp(time.time())
        self.aims = self.read_table()
        self.aim = self.aims.get(now, self.aim)

        # A table that was written since we read the clock may begin in the next second.
        if now != self.reported and (now in self.aims or not self.aims):
            self.reported = now
            with open(self.folder / "dish.log", "a") as log:
                print(now, *self.aim, file=log)


class Station:
    """At first, its dish is on a ten-minute pass that has just risen."""

    def __init__(self):
        self.folder = pathlib.Path(tempfile.mkdtemp(dir="."))
        self.boards, self.controller = [], Controller(self.folder, ["100", "10"])
        start = time.time()
        rows = [f"A,{stamp(start + 30 * at)},{100 + 6 * at},10\n" for at in range(21)]
        (self.folder / "sky.csv").write_text("satellite,time,azimuth,elevation\n" + "".join(rows))

    def close(self):
        for board in self.boards:
            board.program.kill()

    def start(self, table="dish.csv"):
        return self.start_with("sky.csv", "--reports", "dish.log", "--pointing", table)

    def start_with(self, *arguments, size=(120, 30)):
        self.boards.append(Board(self.folder, arguments, size))
        return self.boards[-1]

    def rows(self, table="dish.csv"):
        path = self.folder / table
        return path.read_text().splitlines()[1:] if path.exists() else []

    def step(self):
        if self.controller:
            self.controller.step()
        for board in self.boards:
            board.read()
        time.sleep(0.02)

    def wait_until(self, is_done, seconds=30):
        deadline = time.monotonic() + seconds
        while not is_done():
            assert time.monotonic() < deadline, f"it took over {seconds} s"
            self.step()

    def wait_for(self, board, text, keys=""):
        """Types the keys, and takes the board's output up to the text. Returns what came before."""
        started = time.monotonic()
        board.type(keys)
        self.wait_until(lambda: text.encode() in board.output)
        print(f"{text!r}: {time.monotonic() - started:.2f} s")
        before, _, board.output = board.output.partition(text.encode())
        return before.decode(errors="replace")

    def keep_checking(self, holds, seconds):
        deadline = time.monotonic() + seconds
        while time.monotonic() < deadline:
            assert holds()
            self.step()


def run(check, *arguments):
    """Runs a check on a station of its own."""
    with contextlib.closing(Station()) as station:
        try:
            check(station, *arguments)
        except AssertionError:
            print("failed:", check.__name__, *arguments)
            raise


def run_side_by_side(cases):
    """Each case is a check and its arguments."""
    with ThreadPoolExecutor(len(cases)) as pool:
        list(pool.map(lambda case: run(*case), cases))
