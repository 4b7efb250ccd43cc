#!/usr/bin/env python3
"""Stops the dish in each way while the board's terminal takes no output."""
import contextlib
import os
import resource
import signal
import termios

from station import run_side_by_side


def hold_output(board):
    termios.tcflow(board.terminal, termios.TCOOFF)


def fill_buffer(board):
    board.is_read = False
    filler = os.open(os.ttyname(board.terminal), os.O_WRONLY | os.O_NONBLOCK | os.O_NOCTTY)
    with contextlib.suppress(BlockingIOError):
        while True:
            os.write(filler, b"\0")
    os.close(filler)


def stalled_board(station, stall):
    board = station.start()
    station.wait_until(station.rows)
    for _ in range(4):
        stall(board)
        station.keep_checking(station.rows, 0.5)
    return board


def expect_stop(station, board):
    """Checks that the dish stops at once and stays stopped, and then lets the output go."""
    station.wait_until(lambda: not station.rows(), 1)
    station.keep_checking(lambda: not station.rows(), 6)
    termios.tcflow(board.terminal, termios.TCOON)
    board.output, board.is_read = b"", True


def expect_exit(station, board, code):
    station.wait_until(lambda: board.program.poll() is not None and b"\x1b[?1049l" in board.output)
    assert board.program.returncode == code and not station.rows()
    assert termios.tcgetattr(board.terminal)[3] & termios.ICANON


def end_by_signals(station, stall, signals, code):
    board = stalled_board(station, stall)
    for each in signals:
        board.program.send_signal(each)
        station.step()
    expect_stop(station, board)
    expect_exit(station, board, code)


def end_by_keys(station, stall, keys, code):
    board = stalled_board(station, stall)
    for key in keys:
        board.type(key)
        station.step()
    expect_stop(station, board)
    expect_exit(station, board, code)


def stop_and_go(station, stall):
    board = stalled_board(station, stall)
    board.type("x")
    expect_stop(station, board)
    station.wait_until(lambda: board.has_shown("Stopped: press g to go"))
    stood = float(station.controller.aim[0])
    board.type("g")
    station.wait_until(lambda: len(station.rows()) == 601)
    assert float(station.rows()[0].split(",")[1]) == stood


ending = [signal.SIGTERM, signal.SIGINT, signal.SIGHUP, signal.SIGQUIT]

# A signal that's ignored here would be ignored by the boards too, and SIGQUIT would leave a core.
for each in ending:
    signal.signal(each, signal.SIG_DFL)
resource.setrlimit(resource.RLIMIT_CORE, (0, 0))

for stall in [hold_output, fill_buffer]:
    run_side_by_side([(end_by_signals, stall, [each], -each) for each in ending] + [
        (end_by_signals, stall, [signal.SIGWINCH, signal.SIGCONT, signal.SIGTERM], -signal.SIGTERM),
        (end_by_keys, stall, "q", 0),
        (end_by_keys, stall, "\x03", 130),
        (end_by_keys, stall, "\x1aq", 0),
        (stop_and_go, stall),
    ])
