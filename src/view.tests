// A Session runs the view with no terminal.
import ./dish { Dish }
import ./feed { Controller }
import ./helpers { level_pass, lines_of, pass_through, pose, report_line, sky, steady_pass }
import ./pass { Pass }

const down = "\x1b[B"

// Alpha and Beta overlap. Gamma needs the cables unwound first, and Zenith is too fast midway.
fn sample_board(controller: Controller = :counts_turns) -> Board {
  overhead = List.filled_by(201, at => sky(100 + 30 * (at - 100).clamp(0, 5), 89))
  passes: List<Pass> = [
    steady_pass("Alpha", 100, 100, 220, 0),
    steady_pass("Beta", 150, 100, 250, 0),
    steady_pass("Gamma", 900, 180, 300, 1),
    Pass { satellite: "Zenith", rises: 7200, path: overhead },
  ]
  Board.new(Dish {}, passes, pose(180, 0), 0, controller)
}

// A board that stays on the screen through a run of keys and reports.
type Desk { app: App, session: ui.Session }

fn Desk.new(take board: Board, size: (Int, Int) = (80, 24)) -> Desk {
  Desk { app: App { board }, session: ui.Session.new(size) }
}

fn Desk.screen(edit self) -> List<Text> {
  lines_of(@session.render((edit provider) => with ui.View = edit provider { show(edit @app) }))
}

fn Desk.press(edit self, keys: Str) -> List<Text> {
  @session.send_keys(keys)
  @settle()
}

// Returns the screen once any planning is done.
fn Desk.settle(edit self) -> List<Text> {
  _ = @screen()
  @session.advance(1ms)
  @screen()
}

// Sends a fresh report, this many seconds from now.
fn Desk.report(edit self, rotation: Int, wait: Int = 1) -> List<Text> {
  @app.board.advance_to(@app.board.now + wait)
  @app.board.receive(report_line(@app.board.now, F64(rotation), 10.0))
  @screen()
}

fn screen_of(take board: Board, keys: Str = "") -> List<Text> {
  var desk = Desk.new(board)
  desk.press(keys)
}

fn screen_at(now: Int, keys: Str = "") -> List<Text> {
  var board = sample_board()
  board.advance_to(now)
  screen_of(board, keys)
}

fn shows(screen: [Text], text: Str) -> Bool { screen.any(line => line.contains(text)) }

test "each pass has a countdown, a starting rotation and its contact time" {
  screen = screen_at(10)
  expect screen[0] == "Expected contact 7:50 1970-01-01 00:00:10 UTC"
  expect screen.has("Gamma 00:15:00 14:50 10.0° -60.0° 3:00 unwind")
  expect screen.has("Zenith 02:00:00 1:59:50 89.0° 100.0° 2:30 too fast")
}

test "+ gives the selected pass an overlap" {
  screen = screen_at(0, down + each("+", "="))
  expect screen.has("Alpha 00:01:40 1:40 10.0° 220.0° 0:40 clash")
  expect screen.has("Beta 00:02:30 2:30 10.0° 250.0° 1:40 high")
  expect not shows(screen_at(0, "+-"), "high")
}

test "s skips the selected pass, and the totals follow" {
  screen = screen_at(0, "s")
  expect screen.has("Alpha 00:01:40 1:40 10.0° - 0:00 skipped")
  expect screen.has("Beta 00:02:30 2:30 10.0° 250.0° 1:40")
  expect shows(screen, "Expected contact 7:10")
}

test "the large countdown runs to the next contact, and then to its end" {
  expect screen_at(835).any(line => line.ends_with("┓ ┏━┓┏━╸ Gamma"))
    and shows(screen_at(835), "contact begins at")
  expect screen_at(960).any(line => line.ends_with("╺━┓ ┏━┓┏━┓ Gamma"))
    and shows(screen_at(960), "in contact until")
  expect shows(screen_at(9000), "No contact is planned")
}

test "the large countdown shows days" {
  expect shows(screen_at(100 - 2 * 86_400), "┗━╸d ┗━┛┗━┛ ┗━┛┗━┛")
}

test "the list shows all of a countdown of ten days or more" {
  expect shows(screen_at(100 - 12 * 86_400), "Alpha 00:01:40 12d 00:00 10.0°")
}

type Days = Int where 1 <= it <= 9999
type Turns = Int where -9 <= it <= 9

test "no figure in the list is cut short" (days: Days, turns: Turns) {
  north = turns * 360
  dish = Dish { min_rotation: north * 1000, max_rotation: (north + 180) * 1000 }
  board = Board.new(dish, [steady_pass("A", days * 86_400, 60, 100, 0)], pose(north, 0), 0)
  expect screen_of(board).has("A 00:00:00 {days}d 00:00 10.0° {north + 100}.0° 1:00")
}

test "the plan says what the dish has to do now" {
  (now, expected) = each(
    (0, "Turn to 220.0°, 10.0° up, 0:14 to go"),
    (260, "Unwind to -60.0°, 10.0° up, 1:34 to go"),
    (800, "Hold still for 1:40"),
    (900, "Track to 120.0°, 10.0° up, 3:00 to go"),
    (7310, "Catch up to 250.0°, 89.0° up, 0:40 to go"),
  )
  expect shows(screen_at(now), "Plan {expected}")
}

test "the cable's mark moves with the dish" {
  line = screen_at(800).first_where(each => each.contains("Cable")) else panic("no gauge")
  (left, some(right)) = line.cut_text("●") else panic("no mark")

  // At -60°, the dish has 30° of cable on one side and 510° on the other.
  expect left.count("─") * 10 < right.count("─") and right.ends_with("┤ 450.0°")
}

test "the selected pass's strip marks what is too fast, and the catching up after it" {
  screen = screen_at(7220, down.repeat(3))
  expect screen.has("Zenith too fast 02:01:40-02:01:45")
  expect screen.has(
    "02:00:00 {"─".repeat(6)}{"█".repeat(24)}!!{">".repeat(13)}{"█".repeat(15)} 02:03:20"
  )
  expect screen.has("█ contact 2:10 > catching up 0:45 ! too fast 0:05")
}

test "the selected pass says when to unwind for it" {
  expect screen_at(0, down.repeat(2)).has("Gamma unwind 00:04:10-00:05:54")
}

test "the operator is told if the count of turns is a guess, and the plan still follows it" {
  var board = sample_board(:gives_bearings(0))
  board.receive(report_line(0, 1.0, 0.0))
  board.advance_to(1)
  board.receive(report_line(1, 358.0, 3.0))
  expect shows(screen_of(board), "Dish -2.0°") and board.planned_pose() == pose(-2, 3)
  expect shows(screen_of(board), "Off plan, and the cables' winding is a guess")

  board.advance_to(2)
  board.receive(report_line(2, 358.0, 3.0))
  board.advance_to(10)
  board.receive(report_line(10, 22.0, 10.0))
  expect shows(screen_of(board), "Check the cables: their winding is a guess")
}

fn bearings_desk(start: Int, dish: Dish = Dish {}) -> Desk {
  passes: List<Pass> = [level_pass("A", 300, [40, 70, 100, 130])]
  Desk.new(Board.new(dish, passes, pose(start, 0), 0, :gives_bearings(start * 1000)))
}

const guess_warning = "winding is a guess"

test "w tries each winding in turn and plans from it, and c confirms it" {
  var desk = bearings_desk(400), screen = desk.report(40)
  expect shows(screen, "Dish 400.0°") and shows(screen, guess_warning)
  expect shows(screen, "Plan Unwind to 40.0°")
    and shows(screen, "w winding")
    and shows(screen, "c confirm")

  _ = desk.press("w")
  screen = desk.report(40, wait: each(0, 1))
  expect shows(screen, "Dish 40.0°") and shows(screen, guess_warning)
  expect shows(screen, "Plan Hold still") and not shows(screen, "Off plan")

  expect shows(desk.press("w"), "Dish 400.0°") and not shows(desk.press("c"), guess_warning)
  screen = desk.report(40)
  expect shows(screen, "Dish 400.0°") and not shows(screen, guess_warning)
}

test "w and c say so and change nothing, without a readable report that's close to the clock" {
  var desk = bearings_desk(400)
  tails = each<List<Text>>(
    [],
    [""],
    [report_line(-6, 40.0, 10.0)],
    [report_line(6, 40.0, 10.0)],
    [report_line(-6, 40.0, 99.0)],
    [report_line(0, 40.0, 10.0), report_line(0, 999.0, 10.0)],
  )
  for tail in tails { desk.app.board.receive(tail) }

  before = copy desk.app.board
  expect shows(desk.press(each("w", "c")), "no readable report within 5 seconds")
  expect desk.app.board == before
}

test "w changes nothing if no other winding fits" {
  var desk = bearings_desk(400)
  screen = desk.report(180)
  expect shows(screen, "Dish 180.0°") and not shows(screen, guess_warning)
  expect desk.press("w") == screen
}

test "w and c aren't offered for a controller that counts turns" {
  expect not shows(screen_at(0), each("w winding", "c confirm", "c clear"))
}

test "a confirmed count lasts through bad reports, but not through a long silence" {
  var desk = bearings_desk(0, Dish { min_rotation: -360_000, max_rotation: 360_000 })
  for (bearing, shown) in [(358, -2), (1, 1), (3, 3)] {
    screen = desk.report(bearing)
    expect shows(screen, "Dish {shown}.0°") and shows(screen, guess_warning)
  }

  _ = desk.press("c")
  for (bearing, shown) in [(5, 5), (999, 5), (999, 5), (7, 7)] {
    screen = desk.report(bearing)
    expect shows(screen, "Dish {shown}.0°") and not shows(screen, guess_warning)
    expect shows(screen, "Bad report") == (bearing == 999)
  }

  expect shows(desk.report(7, wait: 600), guess_warning)
}

const jump_warning = "Reports jump at north: try --bearings"

test "reports that jump at north are believed, with a warning that stays until c" {
  var desk = Desk.new(sample_board())
  for rotation in [358, 1] { _ = desk.report(rotation) }
  screen = desk.report(3)
  expect shows(screen, "Dish 3.0°") and shows(screen, jump_warning) and shows(screen, "Off plan")
  expect shows(screen, "c clear") and desk.press("w") == screen

  desk.app.board.advance_to(each(3, 600))
  desk.app.board.reload([])
  expect shows(desk.screen(), jump_warning)
  expect not shows(desk.press("c"), jump_warning) and not shows(desk.report(3, wait: 0), "c clear")
}

test "reports that count on past north get no such warning" {
  var desk = Desk.new(sample_board())
  for rotation in [358, 361] { _ = desk.report(rotation) }
  screen = desk.report(363)
  expect shows(screen, "Dish 363.0°") and not shows(screen, jump_warning)
}

fn board_in_contact(controller: Controller = :counts_turns) -> Board {
  passes: List<Pass> = [level_pass("A", -30, [340, 343, 346, 349, 352, 355], 20)]
  Board.new(Dish {}, passes, pose(343, 20), 0, controller)
}

test "a stuck dish whose reports are late isn't shown as in contact" {
  var board = board_in_contact()
  for now in 0..=each(1..9) {
    board.advance_to(now)
    board.receive(report_line(now - 4, 333.0, 20.0))
  }

  screen = screen_of(board)
  expect shows(screen, "Off plan") and shows(screen, "unconfirmed until")
  expect not shows(screen, "in contact") and shows(screen, "Expected contact 1:{60 - board.now}")
}

test "a dish that follows the plan is in contact, though its reports are late" {
  var board = board_in_contact()
  for now in 0..9 {
    board.advance_to(now)
    was = board.pass(0).path[30 + now - 4]
    board.receive(report_line(now - 4, F64(was.bearing) / 1000.0, F64(was.elevation) / 1000.0))
    expect shows(screen_of(board), "in contact until")
  }
}

type Slip = Int where -8 <= it <= 8
type News = silence | empty | garbled | past_limits | report(delay: Slip, off: Slip)
type Bulletin = List<News> where it.size <= 8

const doubts: List<Text> = [
  "Off plan", "past its limits", "hasn't reported", "No report", "Bad report", "ahead of the clock",
]

test "contact is unconfirmed just while a warning doubts where the dish points" (
  bulletin: Bulletin,
) {
  var board = board_in_contact(each<Controller>(:counts_turns, :gives_bearings(343_000)))
  for news in bulletin {
    board.advance_to(board.now + 3)
    match news {
      :silence => {}
      :empty => board.receive("")
      :garbled => board.receive("error 7\n")
      :past_limits => board.receive(report_line(board.now, 343.0, 99.0))
      :report(delay, off) => board.receive(report_line(board.now - delay, F64(344 + off), 20.0))
    }

    if board.countdown()?.has_begun != true { continue }
    screen = screen_of(board)
    is_doubted = doubts.any(doubt => shows(screen, doubt))
    expect shows(screen, "unconfirmed until") == is_doubted
    expect shows(screen, "in contact until") != is_doubted
  }
}

test "a lone pass that runs out of cable isn't a clash, until another pass takes its time" {
  dish = Dish { min_rotation: 0, max_rotation: 360_000 }
  (a, b) = (level_pass("A", 90, [320, 340, 0, 20]), level_pass("B", 90, [180, 185, 190, 195]))
  alone = screen_of(Board.new(dish, [a], pose(180, 0), 0))
  expect alone.has("A 00:01:30 1:30 10.2° 320.0° 1:00 cable")
  expect alone.has("█ contact 1:00 < can't catch up 0:30")

  both = screen_of(Board.new(dish, [a, b], pose(180, 0), 0))
  expect both.has("A 00:01:30 1:30 10.2° - 0:00 clash, cable")
  expect both.has("B 00:01:30 1:30 10.0° 180.0° 1:30")
  expect both.has("· dish elsewhere 1:30")
}

test "the note about cable goes once the rest of the pass fits, or if it's skipped" {
  dish = Dish { min_rotation: 0, max_rotation: 360_000 }
  var board = Board.new(dish, [steady_pass("A", 100, 60, 320, 1)], pose(180, 0), 0)
  board.advance_to(139)
  expect shows(screen_of(board), "cable") and not shows(screen_of(board, "s"), "cable")

  board.advance_to(140)
  expect not shows(screen_of(board), "cable")
}

test "an overhead pass that sets before the dish catches up isn't a clash" {
  var passes: List<Pass> = [
    pass_through("A", 90, [(90.0, 60.0), (90.0, 75.0), (0.0, 89.0), (270.0, 75.0)]),
  ]
  if each(false, true) { passes.push(level_pass("B", 3690, [100, 110])) }

  screen = screen_of(Board.new(Dish {}, passes, pose(180, 0), 0))
  expect screen.has("A 00:01:30 1:30 89.0° 90.0° 0:54 too fast")
  expect screen.has("█ contact 0:54 < can't catch up 0:24 ! too fast 0:12")
}

test "the dish is elsewhere for a skipped pass, even one that it couldn't have caught" {
  board = Board.new(Dish {}, [steady_pass("A", each(0, 500), 10, 0, 0)], pose(180, 0), 0)
  expect screen_of(board, "s").has("· dish elsewhere 0:10")
}

test "a narrow screen keeps the names, the countdowns and the notes" {
  var desk = Desk.new(sample_board(), (60, 24))
  expect shows(desk.screen(), "Zenith 2:00:00 100.0° 2:30 too fast")
}

const stale_warning = "No report for 1:00: the plan is unchecked"

fn unchecked_board() -> Board {
  passes: List<Pass> = [steady_pass("Alpha", 100, 60, 220, 0), steady_pass("Beta", 300, 90, 250, 0)]
  var board = Board.new(Dish {}, passes, pose(180, 0), 0)
  board.receive(report_line(-60, 180.0, 10.0))
  board
}

test "a small terminal keeps the countdown, the selected pass and the whole warning" {
  var desk = Desk.new(unchecked_board(), each((60, 14), (80, 16)))
  screen = desk.screen()
  expect shows_large(screen, "1:40") and shows(screen, "contact begins at")
  expect shows(screen, "220.0° 1:00") and shows(screen, stale_warning)
  expect shows(desk.press(down), "250.0° 1:30")
}

test "a terminal that's too small says so after the warning, and the keys still work" {
  var desk = Desk.new(unchecked_board(), each((40, 10), (59, 14), (60, 13), (30, 3)))
  expect desk.screen().join(" ").contains("{stale_warning} The terminal is too small")

  _ = desk.press(down + "s")
  expect desk.app.board.plan.choices.map(choice => choice.is_skipped) == [false, true]

  _ = desk.press("q")
  expect desk.session.has_quit()
}

type Columns = Int where 60 <= it <= 130
type Rows = Int where 14 <= it <= 40
type Letters = Int where 0 <= it <= 250
type Place = Int where 0 <= it <= 3

// Puts the board in each kind of trouble, and returns the warnings that it has to show.
fn cause_trouble(edit board: Board, path: Str) -> List<Text> {
  (rotations, delay, warnings) = each<(List<F64>, Int, List<Text>)>(
    ([], 0, ["Bad report: {path}: no such file"]),
    ([180.0], 0, []),
    ([180.0], 60, [stale_warning]),
    ([180.0], -60, ["Reports are 1:00 ahead of the clock"]),
    ([500.0], 0, ["The dish reports that it's past its limits"]),
    ([359.0, 1.0], 0, ["Off plan: planned again from the dish's report", jump_warning]),
  )

  board.note_feed_trouble("{path}: no such file")
  for rotation in rotations {
    board.receive(report_line(board.now - delay, rotation, 10.0))
  }

  warnings
}

test "from 60×14 up, nothing crowds out the countdown, the selected pass or a warning" (
  sizes: [(Columns, Rows); 2],
  days: Days?,
  selected: Place,
  path: Letters,
  notice: Letters,
) {
  var board = sample_board()
  if days is some(early) { board.advance_to(100 - early * 86_400) }
  warnings = cause_trouble(edit board, "p".repeat(path))
  board.select(selected)
  digits = clock_text.span((board.countdown() else panic("passes are left")).until - board.now)

  var desk = Desk.new(board)
  desk.app.notice = "no ".repeat(notice)
  for (columns, rows) in sizes {
    desk.session.resize((columns, rows))
    screen = desk.screen()
    expect shows(screen, "contact begins at")
    expect digits.split_text("d ").all(part => shows_large(screen, part))
    expect screen.any(
      line => line.starts_with(board.pass(selected).satellite) and line.contains("°")
    )

    unwrapped = screen.join("").replace(" ", "")
    for warning in warnings { expect unwrapped.contains(warning.replace(" ", "")) }
  }
}

type Key = Int where 0 <= it <= 6
type Keys = List<Key> where it.size <= 8

test "keys that are typed ahead wait behind Planning…, and do just what they would one by one" (
  typed: Keys,
) {
  pressed = typed.map(key => Text(["s", down, "+", "-", "w", "c", "\x1b[A"][key]))
  var board = sample_board(:gives_bearings(0))
  board.receive(report_line(0, 40.0, 10.0))

  var slow = Desk.new(board), quick = Desk.new(board, each((80, 24), (40, 10)))
  for key in pressed { _ = slow.press(key) }

  quick.session.send_keys(pressed.join(""))
  expect shows(quick.screen(), "Planning…") or slow.app.board.plan.route == board.plan.route
  expect quick.app.board.plan.route == board.plan.route
  expect not shows(quick.settle(), "Planning…") and quick.app.board == slow.app.board
}

test "a key for a pass that sets before it's carried out doesn't go to the next pass" {
  var desk = Desk.new(sample_board())
  desk.session.send_keys("s")
  _ = desk.screen()
  desk.app.board.advance_to(200)
  expect not shows(desk.settle(), "skipped")
}

test "a key for a pass that a reload has split goes to each part, as a skip would" {
  var desk = Desk.new(sample_board())
  desk.session.send_keys("s")
  _ = desk.screen()
  desk.app.board.reload([100, 160, 200].map(rises => steady_pass("Alpha", rises, 30, 220, 0)))
  _ = desk.settle()
  expect desk.app.board.plan.choices.map(choice => choice.is_skipped) == [true, true, false]
}

test "a pass that a key has changed stays selected, though the clock brings back an earlier one" {
  var desk = Desk.new(sample_board())
  desk.app.board.advance_to(200)
  (key, selected) = each(("+", 1), ("-", 0))
  _ = desk.press(key)
  desk.app.board.advance_to(0)
  expect desk.app.board.selected() == selected
}

test "it says so when no passes are left, and the keys do nothing" {
  expect shows(screen_at(9000, "s+-"), "No passes are left")
}

test "any keys work at any time on a screen of any size" (
  columns: u8,
  rows: u8,
  steps: List<(u8, u8)>,
) {
  var desk = Desk.new(sample_board(), (Int(columns), Int(rows)))
  _ = desk.screen()
  for (wait, choice) in steps.first_items(8) {
    desk.app.board.advance_to(desk.app.board.now + Int(wait) * 8)
    events = desk.session.active_events()
    desk.session.send_event(events[choice % events.size])
    _ = desk.settle()
  }
}

type Rate = Int where -5 <= it <= 5
type Which = Int where 0 <= it <= 2
type Soon = Int where 0 <= it <= 150

// Each pass has a second for each of the strip's 60 cells, and changes its rate halfway.
fn generated_board(starts: [(Soon, u8, Rate, Rate); 3], now: Soon) -> Board {
  var passes = List<Pass>()
  for number, (rises, bearing, early, late) in starts.sorted() {
    path = List.filled_by(
      61,
      at => sky(Int(bearing) * 7 + early * min(at, 30) + late * max(at - 30, 0), 10),
    )
    passes.push(Pass { satellite: "Sat{number}", rises, path })
  }

  var board = Board.new(
    Dish { min_rotation: 0, max_rotation: 350_000, turn_speed: 4000 },
    passes,
    pose(0, 10),
    0,
  )
  board.advance_to(now)
  board
}

fn heard(board: Board, time: Int) -> Size? {
  board.plan.route.steps.first_where(step => step.time == time and step.activity is :contact)?.pass
}

fn minutes_and_seconds(seconds: Int) -> Text { "{seconds / 60}:{(seconds % 60).zero_pad(2)}" }

const large_type = [
  "┏━┓ ┓ ╺━┓╺━┓╻ ╻┏━╸┏━╸╺━┓┏━┓┏━┓   ",
  "┃ ┃ ┃ ┏━┛ ━┫┗━┫┗━┓┣━┓  ┃┣━┫┗━┫ : ",
  "┗━┛ ┻ ┗━╸╺━┛  ╹╺━┛┗━┛  ╹┗━┛╺━┛   ",
]

fn shows_large(screen: [Text], digits: Str) -> Bool {
  places = digits.char_list().map(char => 3 * (Int(char) - Int('0')))
  large_type.all(row => {
    var line = ""
    for at in places {
      for char in row.char_list()[at..at + 3] { line.push_char(char) }
    }

    shows(screen, line.words().list().join(" "))
  })
}

test "the header and the large countdown show what the route has in each second" (
  starts: [(Soon, u8, Rate, Rate); 3],
  now: Soon,
) {
  board = generated_board(starts, now)
  screen = screen_of(board)
  ahead = List.filled_by(211, wait => heard(board, now + wait))
  expect screen[0].starts_with(
    "Expected contact {minutes_and_seconds(ahead.count(pass => pass is not none))} "
  )

  if ahead.find_where(pass => pass != ahead[0]) is some(wait) {
    event = if ahead[0] is none { "contact begins at" } else { "in contact until" }
    row = screen.find_where(line => line.ends_with(event)) else panic("it doesn't say {event}")
    number = ahead[0] else ahead[wait] else panic("one of them is heard")
    expect screen[row - 1].ends_with("Sat{number}")
    expect screen[row + 1].ends_with("00:0{minutes_and_seconds(now + wait)}")
    expect shows_large(screen[row - 1..=row + 1], minutes_and_seconds(wait))
  } else {
    expect shows(screen, "No contact is planned")
  }
}

// Works out one cell of the strip from the route's steps.
fn symbol_at(board: Board, position: Size, at: Int, missed: Str) -> Str {
  pass = board.pass(position)
  (time, from, to) = (pass.rises + at, pass.path[at].bearing, pass.path[at + 1].bearing)
  if time < board.now { return "─" }
  if max(from, to) > 350_000 { return "x" }
  if 4000 < (to - from).abs() < 356_000 { return "!" }

  step = board.plan.route.steps.first_where(each => each.time >= time) else return missed
  if step.time == time and step.activity is :slew(:unwinding) { return "~" }
  if step.pass != position { return missed }
  if heard(board, time) == position { "█" } else { ">" }
}

test "the strip shows what the route has in each second" (
  starts: [(Soon, u8, Rate, Rate); 3],
  now: Soon,
  which: Which,
) {
  var board = generated_board(starts, now)
  board.select(which)
  position = board.selected() else return
  alone = Board.new(board.dish(), [board.pass(position)], pose(0, 10), 0).plan.route.value
  missed = if alone.total_contact(0) > board.plan.route.value.contact_with(position, 0) {
    "·"
  } else {
    "<"
  }

  strip = List.filled_by(60, at => Text(symbol_at(board, position, at, missed))).join("")
  expect shows(screen_of(board), " {strip} ")
}

const held_warning = "Stopped: press g to go"
const untrusted_warning = "Stopped until the reports can be trusted"

// The dish is in contact, and following a table.
fn pointing_desk(size: (Int, Int) = (80, 24), controller: Controller = :counts_turns) -> Desk {
  var board = board_in_contact(controller)
  board.start_pointing()
  board.receive(report_line(0, 343.0, 20.0))
  board.note_write(none)
  Desk.new(board, size)
}

fn Desk.write(edit self, take failure: Text? = none) -> List<Text> {
  @app.board.note_write(failure)
  @screen()
}

test "x and g are listed with the other keys, but only if there's a table" {
  var desk = pointing_desk(each((60, 14), (80, 24)), :gives_bearings(0))
  expect desk.screen().join(" ").contains(each("x stop", "g go", "c confirm", "q quit"))
  expect not shows(screen_at(0), "x stop") and screen_at(0, each("x", "g")) == screen_at(0)
}

test "the board says that the dish is stopped only once the header has been written" {
  var desk = pointing_desk()
  expect shows(desk.screen(), "in contact until") and not shows(desk.press("x"), "Stopped")

  var screen = desk.write("the disk is full")
  expect shows(screen, "Can't write the table: the disk is full") and not shows(screen, "Stopped")

  screen = desk.write()
  expect shows(screen, held_warning) and shows(screen, "unconfirmed until")
  expect not shows(screen, "Can't write") and shows(desk.press("x+ss-cw"), held_warning)

  _ = desk.press("g")
  screen = desk.write()
  expect shows(screen, "in contact until") and not shows(screen, "Stopped")
}

test "contact is unconfirmed while the table can't be written" {
  var desk = pointing_desk()
  expect shows(desk.write("the disk is full"), "unconfirmed until")
  expect shows(desk.write(), "in contact until")
}

test "a small terminal shows a silence and its stop, which g doesn't end" {
  var desk = pointing_desk((60, 14))
  desk.app.board.advance_to(31)
  screen = desk.write()
  expect screen.has("No report for 0:31: the plan is unchecked") and screen.has(untrusted_warning)
  expect shows_large(screen, "1:29") and shows(screen, "A up")
  expect shows(desk.press("x"), held_warning) and desk.press("g") == screen
}

test "from 60×14 up, four warnings at once show whole, with the countdown and the pass" (
  columns: Columns,
  rows: Rows,
) {
  var desk = pointing_desk(each((Int(columns), Int(rows)), (80, 18)))
  for rotation in [359, 1] { _ = desk.report(rotation) }
  _ = desk.write()
  screen = desk.write("the disk is full")
  expect shows(screen, "Off plan: planned again from the dish's report")
  expect shows(screen, jump_warning) and shows(screen, untrusted_warning)
  expect shows(screen, "Can't write the table: the disk is full")
  expect shows(screen, "contact begins at") and shows_large(screen, "0:06")
  expect screen.any(line => line.starts_with("A ") and line.contains("°"))
}

test "x, g and c keep their order behind Planning…" {
  var desk = pointing_desk()
  for rotation in [359, 1] { _ = desk.report(rotation) }
  (typed, is_stopped) = each(("+xc", true), ("+cgx", true), ("+xcg", false))
  desk.session.send_keys(typed)
  expect shows(desk.screen(), "Planning…") and desk.app.board.reason_to_stop() is not none

  _ = desk.settle()
  expect (desk.app.board.reason_to_stop() is not none) == is_stopped
}

test "contact is unconfirmed while the last report trails, with the same figures and no warning" {
  passes: List<Pass> = [steady_pass("B", 0, 60, 180, 2)]
  var desk = Desk.new(Board.new(Dish {}, passes, pose(180, 10), 0))
  desk.app.board.start_pointing()
  for now in 0..=10 {
    _ = desk.report(180 + 2 * max(now - 1, 0), wait: min(now, 1))
    if desk.app.board.is_table_due() { _ = desk.write() }
  }

  if each(false, true) { desk.app.board.reload(passes) }
  screen = desk.press(each("", "+"))
  expect shows(screen, "unconfirmed until") and not shows(screen, each("Off plan", "Stopped"))
  expect screen.any(line => line.starts_with("B ") and line.contains("0:50"))
  expect shows(screen, "Expected contact 0:50") and shows_large(screen, "0:50")
  expect desk.app.board.table_text().contains("00:00:10Z,200.000,10.000,track,B")

  // The same line is read again at each tick.
  expect shows(desk.report(198, wait: 0), "unconfirmed until")
  expect shows(desk.report(202), "in contact until")
}
