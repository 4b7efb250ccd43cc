// Polls a board while its clock jumps or stands still, and judges it by real time.
import cli
import sim
import tasks
import ../board { Board }
import ../dish { Dish }
import ../helpers { pose, report_line }
import ../inputs { poll }
import ../options { Options }
import ../view { App }
import ./rig

with rig

// These are in tenths of a second.
type Span = Int where 0 <= it <= 400
type Shift = Int where -700 <= it <= 700

type Happening =
  | wait(Span)
  | hold_clock_still(Span)
  | move_clock(Shift)
  | report(stamped_ahead: Shift)
  | report_then_move_clock(unread_for: Span, by: Shift)
  | garble
  | reload

type Happenings = List<Happening> where it.size <= 8

// Follows a board through a run, knowing what time it really is.
data Watch {
  app: App,
  reports: Int = 0,
  // When the last report that was on time was made.
  heard_at: MonotonicTime = MonotonicTime.distant_past(),
}

fn move_clock(tenths: Int) { Clock.ms += 100 * tenths }

// With no new report, the dish is stopped on time, and no doubt or stop ever ends.
fn Watch.look(edit self) {
  before = copy @app.board
  @poll()
  if before.reason_to_stop() is not none or Clock.monotonic() - @heard_at >= 31s {
    expect @app.board.reason_to_stop() is not none
  }

  if not before.has_fresh_report() {
    expect not @app.board.has_fresh_report() and @app.board.is_unconfirmed()
  }
}

fn Watch.poll(edit self) {
  given = cli.read<Options>("passboard") catch _ { panic("the options are good") }
  poll(edit @app, given.reports, 0s)
}

fn Watch.report(edit self, stamped_ahead: Shift, unread_for: Span = 0, move_by: Shift = 0) {
  stamp = (Clock.now() + 100ms * stamped_ahead).round_down(1s)
  made = Clock.monotonic() + (stamp - Clock.now())
  @reports += 1
  Fs.files["dish.log"].extend(report_line(stamp.seconds(), 180.0, F64(@reports)))
  _ = tasks.sleep(100ms * unread_for)
  move_clock(move_by)
  @poll()

  is_on_time =
    (Clock.now().seconds() - stamp.seconds()).abs() <= 5 and Clock.monotonic() - made < 6s
  expect @app.board.has_fresh_report() == is_on_time
  if is_on_time {
    expect @app.board.reason_to_stop() is none
    @heard_at = min(made, Clock.monotonic())
  }
}

fn Watch.apply(edit self, happening: Happening) {
  match happening {
    :wait(span) | :hold_clock_still(span) => for _ in 0..span by 3 {
      _ = tasks.sleep(300ms)
      if happening is :hold_clock_still(_) { move_clock(-3) }
      @look()
    }
    :move_clock(tenths) => move_clock(tenths)
    :report(stamped_ahead) => @report(stamped_ahead)
    :report_then_move_clock(unread_for, tenths) => @report(0, unread_for, tenths)
    :garble => Fs.files["dish.log"].extend("error 7\n")
    :reload => @app.board.reload([])
  }

  @look()
}

fn watch_through(happenings: [Happening]) {
  run_as_written()
  sim.set_max_delay(0ms)  // The watch has to read the clocks in the same instant as the board.
  Env.arguments.extend(["--reports", "dish.log"])
  Fs.files["dish.log"] = []
  var board = Board.new(Dish {}, [], pose(180, 0), Clock.now().seconds())
  board.start_pointing()

  var watch = Watch { app: App { board } }
  for happening in [Happening.report(0)] + happenings + [Happening.wait(400)] {
    watch.apply(happening)
  }
}

test "whatever the clock does, only a new report is trusted, and for no more than 30 real seconds" (
  happenings: Happenings,
) {
  watch_through(happenings)
}

test "a report loses no part of a second if the clock is set back just before it's read" {
  watch_through([:move_clock(21), :report_then_move_clock(0, -1)])
}
