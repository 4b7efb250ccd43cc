#!/usr/bin/env python3
"""Runs the built program, $PROGRAM, on a pseudo-terminal, for what the fake files can't show."""
import csv
import fcntl
import math
import os
import pty
import select
import struct
import subprocess
import termios
import time

from station import stamp, week_of_passes


class Board:
    def __init__(self, *arguments):
        self.keyboard, terminal = pty.openpty()
        fcntl.ioctl(terminal, termios.TIOCSWINSZ, struct.pack("4H", 24, 100, 0, 0))
        command = [os.environ["PROGRAM"], *arguments]
        self.program = subprocess.Popen(command, stdin=terminal, stdout=terminal)
        os.close(terminal)

    def __enter__(self):
        return self

    def __exit__(self, *_):
        self.program.kill()

    def wait_for(self, text, keys="", meanwhile=lambda: None):
        """Returns what was drawn before the text."""
        started, output = time.monotonic(), b""
        os.write(self.keyboard, keys.encode())
        while text.encode() not in output:
            assert time.monotonic() - started < 30, f"it didn't show {text}"
            meanwhile()
            if select.select([self.keyboard], [], [], 0.2)[0]:
                output += os.read(self.keyboard, 65536)
        print(f"{text}: {time.monotonic() - started:.2f} s")
        return output[:output.index(text.encode())].decode(errors="replace")

    def quit(self):
        self.wait_for("\x1b[?1049l", keys="q")
        assert self.program.wait(30) == 0


def report_stuck_dish():
    with open("dish.log", "a") as log:
        log.write(f"{stamp(time.time())} 123.4 5\n")


with open("week.csv", "w") as file:
    file.write("satellite,time,azimuth,elevation\n")
    file.writelines(week_of_passes(time.time() + 600))

report_stuck_dish()
with Board("week.csv", "--reports", "dish.log") as board:
    board.wait_for("123.4°, 5.0° up")
    board.wait_for("Off plan", meanwhile=report_stuck_dish)
    assert "Planning…" in board.wait_for("skipped", keys="s", meanwhile=report_stuck_dish)
    assert "Planning…" in board.wait_for("Loaded 2,100 passes", keys="r")
    board.quit()


class Controller:
    """Follows dish.csv, reports each second, and checks every table that it finds."""

    def __init__(self):
        self.rows, self.aim, self.reported = {}, ["123.400", "5.000"], None

    def follow(self):
        now = stamp(time.time())
        with open("dish.csv") as file:
            header, *rows = csv.reader(file)
        assert header == ["time", "rotation", "elevation", "action", "satellite"]
        assert len(rows) in (0, 601)
        if rows and rows[0][0] in self.rows:
            assert rows[0][1:3] == self.rows[rows[0][0]], "a table didn't take over from the last"

        self.rows = {row[0]: row[1:3] for row in rows}
        self.aim = self.rows.get(now, self.aim)
        if self.reported != now and (now in self.rows or not rows):
            self.reported = now
            with open("dish.log", "a") as log:
                print(now, *self.aim, file=log)


# This dish is slow, so it's still on its way to the first pass while the board plans.
os.remove("dish.log")
controller = Controller()
options = ["--reports", "dish.log", "--pointing", "dish.csv", "--turn-speed", "1"]
with Board("week.csv", *options) as board:
    board.wait_for("Stopped until")
    board.wait_for("reported at", meanwhile=controller.follow)
    shown = board.wait_for("skipped", keys="s", meanwhile=controller.follow)
    shown += board.wait_for("Loaded 2,100 passes", keys="r", meanwhile=controller.follow)
    shown += board.wait_for("quit", meanwhile=controller.follow)
    assert controller.rows and "Off plan" not in shown

    # The signal comes with over five seconds of planning still to do.
    started = time.monotonic()
    board.wait_for("high", keys="+", meanwhile=controller.follow)
    presses = math.ceil(8 / (time.monotonic() - started))
    board.wait_for("Planning…", keys="s" * presses, meanwhile=controller.follow)
    time.sleep(0.2)
    board.program.terminate()
    board.wait_for("\x1b[?1049l")
    controller.follow()
    assert not controller.rows

# This controller takes only whole degrees, which mustn't step by 2.
os.remove("dish.log")
controller = Controller()
options = ["--reports", "dish.log", "--pointing", "dish.csv", "--turn-speed", "1.5"]
with Board("week.csv", *options, "--decimals", "0") as board:
    shown = board.wait_for("reported at", meanwhile=controller.follow)
    shown += board.wait_for("skipped", keys="s", meanwhile=controller.follow)
    shown += board.wait_for("Loaded 2,100 passes", keys="r", meanwhile=controller.follow)
    rotations = [int(rotation) for rotation, _ in controller.rows.values()]
    assert max(abs(after - before) for before, after in zip(rotations, rotations[1:])) == 1
    assert "Off plan" not in shown
    board.quit()

# Reading a pipe that nobody writes to would freeze the countdown.
os.mkfifo("dish.pipe")
with Board("week.csv", "--reports", "dish.pipe") as board:
    board.wait_for("it's a pipe")
    board.quit()

# Predictions can come through a pipe at the start, but a reload mustn't wait on it.
os.mkfifo("sky.pipe")
with Board("sky.pipe") as board:
    with open("sky.pipe", "w") as pipe:
        pipe.write("satellite,time,azimuth,elevation\n")
    board.wait_for("Expected contact")
    board.wait_for("Not reloaded: sky.pipe", keys="r")
    board.quit()
