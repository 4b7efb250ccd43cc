#!/usr/bin/env python3
"""Runs the built program on a week of passes and on pipes, which the fake files can't show."""
import math
import os
import time

from station import Controller, run, week_of_passes

PARKED = ["123.400", "5.000"]
SIZE = (100, 24)


class StrictController(Controller):
    """Also checks that there's always a table, and that each takes over from the last."""

    def read_table(self):
        assert (self.folder / "dish.csv").exists()
        aims = super().read_table()
        first = min(aims, default=None)
        if first in self.aims:
            assert aims[first] == self.aims[first], "a table didn't take over from the last"
        return aims


def start_on_week(station, *options):
    with open(station.folder / "week.csv", "w") as file:
        file.write("satellite,time,azimuth,elevation\n")
        file.writelines(week_of_passes(time.time() + 600))
    return station.start_with("week.csv", *options, size=SIZE)


def drive_through_skip_and_reload(station, *options):
    """Returns the board, and what it has drawn."""
    station.controller = None
    board = start_on_week(station, "--reports", "dish.log", "--pointing", "dish.csv", *options)
    shown = station.wait_for(board, "Stopped until")

    station.controller = StrictController(station.folder, PARKED)
    shown += station.wait_for(board, "reported at")
    shown += station.wait_for(board, "skipped", keys="s")
    shown += station.wait_for(board, "Loaded 2,100 passes", keys="r")
    return board, shown


def expect_quit(station, board):
    station.wait_for(board, "\x1b[?1049l", keys="q")
    assert board.program.wait(30) == 0


def stuck_dish_is_planned_for_again(station):
    station.controller = Controller(station.folder, PARKED)
    station.step()
    board = start_on_week(station, "--reports", "dish.log")
    station.wait_for(board, "123.4°, 5.0° up")
    station.wait_for(board, "Off plan")
    assert "Planning…" in station.wait_for(board, "skipped", keys="s")
    assert "Planning…" in station.wait_for(board, "Loaded 2,100 passes", keys="r")
    expect_quit(station, board)


def tables_join_up_and_a_signal_outlasts_planning(station):
    # This dish is slow, so it's still on its way to the first pass while the board plans.
    board, shown = drive_through_skip_and_reload(station, "--turn-speed", "1")
    shown += station.wait_for(board, "quit")
    assert station.controller.aims and "Off plan" not in shown

    # The signal comes with over five seconds of planning still to do.
    started = time.monotonic()
    station.wait_for(board, "high", keys="+")
    presses = math.ceil(8 / (time.monotonic() - started))
    station.wait_for(board, "Planning…", keys="s" * presses)
    time.sleep(0.2)
    board.program.terminate()
    station.wait_for(board, "\x1b[?1049l")
    station.step()
    assert not station.controller.aims


def whole_degrees_never_step_by_two(station):
    board, shown = drive_through_skip_and_reload(station, "--turn-speed", "1.5", "--decimals", "0")
    rotations = [int(rotation) for rotation, _ in station.controller.aims.values()]
    assert max(abs(after - before) for before, after in zip(rotations, rotations[1:])) == 1
    assert "Off plan" not in shown
    expect_quit(station, board)


def pipe_of_reports_does_not_freeze_the_countdown(station):
    os.mkfifo(station.folder / "dish.pipe")
    board = start_on_week(station, "--reports", "dish.pipe")
    station.wait_for(board, "it's a pipe")
    expect_quit(station, board)


def pipe_of_predictions_is_read_only_at_the_start(station):
    os.mkfifo(station.folder / "sky.pipe")
    board = station.start_with("sky.pipe", size=SIZE)
    (station.folder / "sky.pipe").write_text("satellite,time,azimuth,elevation\n")
    station.wait_for(board, "Expected contact")
    station.wait_for(board, "Not reloaded: sky.pipe", keys="r")
    expect_quit(station, board)


# These go one at a time, so that they don't slow each other's planning.
run(stuck_dish_is_planned_for_again)
run(tables_join_up_and_a_signal_outlasts_planning)
run(whole_degrees_never_step_by_two)
run(pipe_of_reports_does_not_freeze_the_countdown)
run(pipe_of_predictions_is_read_only_at_the_start)
