#!/usr/bin/env python3
"""Starts a second board on a table that the first is using, or has left."""
import signal
import termios

from station import run_side_by_side


def driving_board(station):
    board = station.start()
    station.wait_until(lambda: board.has_shown("until") and station.rows())
    return board


def second_is_refused(station, path):
    (station.folder / "here").symlink_to(".")
    (station.folder / "links").mkdir()
    (station.folder / "links/table").symlink_to("../dish.csv")
    driving_board(station)
    second = station.start(path)
    station.wait_until(lambda: second.program.poll() is not None or len(station.rows()) != 601)
    assert len(station.rows()) == 601 and second.program.returncode == 1
    station.wait_until(lambda: second.has_shown(f"{path}: another board is using it"))


def other_table_works(station):
    driving_board(station)
    station.start("other.csv")
    station.wait_until(lambda: station.rows("other.csv") and station.rows())


def second_follows_a_kill(station):
    first = driving_board(station)
    first.program.kill()
    first.program.wait()
    driving_board(station)


def second_follows_a_stalled_exit(station):
    first = driving_board(station)
    termios.tcflow(first.terminal, termios.TCOOFF)
    station.keep_checking(station.rows, 2)
    first.program.terminate()
    station.wait_until(lambda: not station.rows())
    driving_board(station)
    termios.tcflow(first.terminal, termios.TCOON)
    station.keep_checking(station.rows, 2)
    assert first.program.wait(30) == -signal.SIGTERM and station.rows()


run_side_by_side([
    (second_is_refused, "dish.csv"),
    (second_is_refused, "here/dish.csv"),
    (second_is_refused, "links/table"),
    (other_table_works,),
    (second_follows_a_kill,),
    (second_follows_a_stalled_exit,),
])
