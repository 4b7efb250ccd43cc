// A Session runs the view with no terminal.
import ./dish { Dish }
import ./helpers { pose, report_line, sky, steady_pass }
import ./pass { Pass }

const down = "\x1b[B"

// Alpha and Beta overlap. Gamma needs the cables unwound first, and Zenith is too fast midway.
fn sample_board() -> Board {
  overhead = List.filled_by(201, at => sky(100 + 30 * (at - 100).clamp(0, 5), 89))
  passes: List<Pass> = [
    steady_pass("Alpha", 100, 100, 220, 0),
    steady_pass("Beta", 150, 100, 250, 0),
    steady_pass("Gamma", 900, 180, 300, 1),
    Pass { satellite: "Zenith", rises: 7200, path: overhead },
  ]
  Board.new(Dish {}, passes, pose(180, 0), 0)
}

fn render(edit session: ui.Session, edit board: Board) -> tui.Frame {
  var app = App { board }
  frame = session.render((edit provider) => with ui.View = edit provider { show(edit app) })
  board = app.board
  frame
}

// Returns the screen's lines, with single spaces between their words.
fn screen_of(take board: Board, keys: Str = "") -> List<Text> {
  var session = ui.Session.new((80, 24))
  session.send_keys(keys)
  render(edit session, edit board).text().lines().map(line => line.words().list().join(" "))
}

fn screen_at(now: Int, keys: Str = "") -> List<Text> {
  var board = sample_board()
  board.advance_to(now)
  screen_of(board, keys)
}

fn shows(screen: [Text], text: Str) -> Bool { screen.any(line => line.contains(text)) }

test "each pass has a countdown, a starting rotation and its contact time" {
  screen = screen_at(10)
  expect screen[0] == "Expected contact 7:50 1970-01-01 00:00:10 UTC"
  expect screen.has("Gamma 00:15:00 14:50 10.0° -60.0° 3:00 unwind")
  expect screen.has("Zenith 02:00:00 1:59:50 89.0° 100.0° 2:30 too fast")
}

test "+ gives the selected pass an overlap" {
  screen = screen_at(0, down + each("+", "="))
  expect screen.has("Alpha 00:01:40 1:40 10.0° 220.0° 0:40 clash")
  expect screen.has("Beta 00:02:30 2:30 10.0° 250.0° 1:40 high")
  expect not shows(screen_at(0, "+-"), "high")
}

test "s skips the selected pass, and the totals follow" {
  screen = screen_at(0, "s")
  expect screen.has("Alpha 00:01:40 1:40 10.0° - 0:00 skipped")
  expect screen.has("Beta 00:02:30 2:30 10.0° 250.0° 1:40")
  expect shows(screen, "Expected contact 7:10")
}

test "the large countdown runs to the next contact, and then to its end" {
  expect screen_at(835).any(line => line.ends_with("┓ ┏━┓┏━╸ Gamma"))
    and shows(screen_at(835), "contact begins at")
  expect screen_at(960).any(line => line.ends_with("╺━┓ ┏━┓┏━┓ Gamma"))
    and shows(screen_at(960), "in contact until")
  expect shows(screen_at(9000), "No contact is planned")
}

test "the plan says what the dish has to do now" {
  (now, expected) = each(
    (0, "Turn to 220.0°, 10.0° up, 0:14 to go"),
    (260, "Unwind to -60.0°, 10.0° up, 1:34 to go"),
    (800, "Hold still for 1:40"),
    (900, "Track to 120.0°, 10.0° up, 3:00 to go"),
    (7310, "Catch up to 250.0°, 89.0° up, 0:40 to go"),
  )
  expect shows(screen_at(now), "Plan {expected}")
}

test "the cable's mark moves with the dish" {
  line = screen_at(800).first_where(each => each.contains("Cable")) else panic("no gauge")
  (left, some(right)) = line.cut_text("●") else panic("no mark")

  // At -60°, the dish has 30° of cable on one side and 510° on the other.
  expect left.count("─") * 10 < right.count("─") and right.ends_with("┤ 450.0°")
}

test "the selected pass's strip marks what is too fast, and the catching up after it" {
  screen = screen_at(7220, down.repeat(3))
  expect screen.has("Zenith too fast 02:01:40-02:01:45")
  expect screen.has(
    "02:00:00 {"─".repeat(6)}{"█".repeat(24)}!!{">".repeat(13)}{"█".repeat(15)} 02:03:20"
  )
  expect screen.has("█ contact 2:10 > catching up 0:45 ! too fast 0:05")
}

test "the selected pass says when to unwind for it" {
  expect screen_at(0, down.repeat(2)).has("Gamma unwind 00:04:10-00:05:54")
}

test "the operator is told if the count of turns is a guess, and the plan still follows it" {
  var board = sample_board()
  board.receive(report_line(0, 1.0, 0.0))
  board.advance_to(1)
  board.receive(report_line(1, 358.0, 3.0))
  expect shows(screen_of(board), "Dish -2.0°") and board.planned_pose() == pose(-2, 3)
  expect shows(screen_of(board), "Off plan, and the cables' winding is a guess")

  board.advance_to(2)
  board.receive(report_line(2, 358.0, 3.0))
  board.advance_to(10)
  board.receive(report_line(10, 22.0, 10.0))
  expect shows(screen_of(board), "Check the cables: their winding is a guess")
}

test "a narrow screen keeps the names, the countdowns and the notes" {
  var board = sample_board(), session = ui.Session.new((60, 24))
  text = render(edit session, edit board).text().words().list().join(" ")
  expect text.contains("Zenith 2:00:00 100.0° 2:30 too fast")
}

test "it says so when no passes are left, and the keys do nothing" {
  expect shows(screen_at(9000, "s+-"), "No passes are left")
}

test "any keys work at any time on a screen of any size" (
  columns: u8,
  rows: u8,
  steps: List<(u8, u8)>,
) {
  var board = sample_board(), session = ui.Session.new((Int(columns), Int(rows)))
  _ = render(edit session, edit board)
  for (wait, choice) in steps.first_items(8) {
    board.advance_to(board.now + Int(wait) * 8)
    events = session.active_events()
    session.send_event(events[choice % events.size])
    _ = render(edit session, edit board)
  }
}
