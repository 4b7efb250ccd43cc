#!/usr/bin/env python3
"""Types a key during a reload that takes real time, and drops the selected pass."""
import time

from station import run, stamp, week_of_passes


def skip_goes_to_no_other_pass(station):
    sky, start = station.folder / "sky.csv", time.time()
    kept = sky.read_text() + "".join(week_of_passes(start + 3600))
    sky.write_text(kept + f"B,{stamp(start + 1200)},10,10\nB,{stamp(start + 1260)},20,10\n")
    board = station.start()
    station.wait_until(station.rows)

    sky.write_text(kept)
    board.type("\x1b[Br")
    station.wait_until(lambda: board.has_shown("Planning…"))
    board.type("s")
    station.wait_until(lambda: board.has_shown("Loaded 2,101 passes"))
    station.wait_until(lambda: b"quit" in board.output.partition(b"Loaded")[2])
    assert not board.has_shown("skipped") and station.rows()[30].endswith("track,A")


run(skip_goes_to_no_other_pass)
