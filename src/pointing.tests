// These tests hand a board's tables to a dish that follows them. The first report is at second 0.
import ./angle { Decimals }
import ./board { Board }
import ./dish { Dish }
import ./feed { Controller }
import ./helpers {
  change_selected, level_pass, pass_through, pose, report_line, row_for, steady_pass, untimed_rows,
}
import ./pass { Pass }
import ./pointing_table { header }

data Station {
  board: Board,
  file: Text = header,
  can_write: Bool = true,
  // The rotation and the elevation that the dish is at, if it's on time.
  aim: (F64, F64) = (180.0, 0.0),
  // What that was in each second so far.
  aims: Map<Int, (F64, F64)> = Map(),
}

fn Station.new(controller: Controller = :counts_turns, rises: Int = 120) -> Station {
  var board =
    Board.new(Dish {}, [level_pass("A", rises, [350, 10, 30])], pose(180, 0), -3, controller)
  board.start_pointing()
  Station { board }
}

// Returns a station whose dish has followed the tables and reported each second until `now`.
fn running_until(now: Int, controller: Controller = :counts_turns) -> Station {
  var station = Station.new(controller)
  station.board.advance_to(-1)
  station.run_to(now)
  station
}

fn Station.write(edit self) {
  if not @board.is_table_due() { return }
  if not @can_write { return @board.note_write("the disk is full") }
  @file = @board.table_text()
  @board.note_write(none)
}

fn Station.hear(edit self, line: Str) {
  @board.receive(line)
  @write()
}

fn Station.jump_to(edit self, now: Int) {
  @board.advance_to(now)
  @aim = row_for(@file, now) else @aim
  @aims[now] = @aim
}

// The dish is `behind` seconds behind the tables, and its reports are read `delay` seconds late.
fn Station.run_to(edit self, end: Int, behind: Int = 0, delay: Int = 0) {
  for now in @board.now + 1..=end {
    @jump_to(now)
    made = max(now - delay, 0)
    (rotation, elevation) = @aims.get(max(made - behind, 0)) else panic("no second was left out")
    @hear(report_line(made, rotation, elevation))
    expect not @board.is_off_plan()
  }
}

fn Station.rows(self) -> List<Text> { untimed_rows(@file) }

fn Station.begins_at(self, time: Int) -> Bool {
  row_for(@file, time) is not none and row_for(@file, time - 1) is none
}

fn Station.waits_at(self, aim: Str) -> Bool { @rows() == List.filled(601, "{aim},wait,") }

test "with nothing pressed, the table is never 10 seconds old, and is the same plan" {
  var station = running_until(0)
  first = copy station.file
  expect station.begins_at(0) and station.rows()[0] == "180.000,0.000,turn,A"
  for now in 1..=200 {
    station.run_to(now)
    expect row_for(station.file, now - 10) is none and not station.board.is_table_due()
    expect row_for(station.file, now) == row_for(first, now)
  }
}

test "skipping the pass that's under way holds the dish where it is" {
  var station = running_until(150)
  if each(true, false) {
    change_selected(edit station.board, :toggle_skip)
  } else {
    station.board.reload([])
  }

  station.write()
  expect station.waits_at("370.000,10.000")
}

test "the dish keeps moving while the board plans, and the next table starts from there" {
  var station = running_until(10)
  if each(true, false) {
    change_selected(edit station.board, :toggle_skip)
  } else {
    station.board.reload([])
  }

  station.jump_to(13)
  made = each(10..=13)
  station.hear(report_line(made, F64(180 + 3 * made), 10.0))
  expect station.begins_at(13) and station.waits_at("219.000,10.000")
  station.run_to(20)
}

test "a report that's off the plan starts a table from there" {
  var station = running_until(11)
  station.hear(report_line(11, 100.0, 10.0))
  expect station.begins_at(11) and station.rows()[0] == "100.000,10.000,turn,A"
  expect station.board.is_off_plan()
}

test "a plan that can't be written takes over from the old table once it can be" {
  var station = running_until(10)
  station.can_write = false
  change_selected(edit station.board, :toggle_skip)
  station.run_to(19)

  // The dish is partway through a second that the new plan would have it wait in.
  station.hear(report_line(19, 239.5, 10.0))
  station.can_write = true
  station.run_to(20)
  expect station.begins_at(20) and station.waits_at("240.000,10.000")
}

test "while writes fail, a stray report is planned from only until the next" {
  var station = running_until(10)
  station.can_write = false
  station.hear(report_line(10, 100.0, 10.0))
  station.jump_to(11)
  expect station.board.planned_pose() == pose(100, 10)

  station.hear(report_line(11, 213.0, 10.0))
  station.can_write = true
  station.jump_to(12)
  station.write()
  expect station.begins_at(12) and station.rows()[0] == "216.000,10.000,turn,A"
}

test "the dish stands still once its table has run out" {
  var station = Station.new(rises: 570)
  station.board.advance_to(-1)
  station.run_to(0)
  station.can_write = false
  station.run_to(620)
  expect station.board.planned_pose() == pose(370, 10)
}

test "if the clock is set back, the next table starts where the dish has got to" {
  var station = running_until(14)
  now = each(-100, 0, 12)
  station.board.advance_to(now)
  station.write()
  expect station.begins_at(now) and station.rows()[0] == "222.000,10.000,turn,A"
}

fn Station.is_stopped(self, reason: Stop) -> Bool {
  @file == header and @board.reason_to_stop() == reason
}

fn Station.set_held(edit self, is_held: Bool) {
  @board.set_held(is_held)
  @write()
}

fn Station.report(edit self, now: Int, rotation: F64, delay: Int = 0) {
  @jump_to(now)
  @hear(report_line(now - delay, rotation, 10.0))
}

test "there are no rows until the first trusted report, and the dish stood until it was read" {
  var station = Station.new()
  station.hear(each<Text>("", "error 7\n", report_line(-9, 10.0, 0.0), report_line(3, 10.0, 0.0)))
  expect station.is_stopped(:by_reports)

  station.report(0, 100.0, delay: each(-5, 0, 5))
  expect station.begins_at(0) and station.rows()[0].starts_with("100.000,10.000")
  expect not station.board.is_off_plan()
}

test "the operator's stop lasts until it's ended, and the pass gets away meanwhile" {
  var station = running_until(10)
  station.set_held(true)
  expect station.is_stopped(:by_operator)

  station.set_held(true)
  station.board.reload([level_pass("A", 120, [350, 10, 30])])
  change_selected(edit station.board, :raise)
  for (now, contact) in [(73, 60), (74, 59), (90, 38)] {
    station.run_to(now)
    expect station.is_stopped(:by_operator) and station.aim == (210.0, 10.0)
    expect station.board.plan.route.value.contact_with(0, now) == contact
  }

  station.set_held(false)
  expect station.begins_at(90) and station.rows()[0] == "210.000,10.000,turn,A"
  for at, row in station.rows() { expect row.contains("track") == (142 <= 90 + at < 180) }
}

test "a stopped dish stands where it reports, unless the report is from on its way there" {
  var station = running_until(7)
  station.jump_to(10)
  station.set_held(true)
  (rotation, delay, stands) = each((204.0, 3, 210), (100.0, 3, 100), (211.0, 0, 211), (5.0, 0, 5))
  station.report(11, rotation, delay)
  expect station.board.planned_pose() == pose(stands, 10) and not station.board.is_off_plan()
}

test "the dish is stopped after 30 seconds of silence, and only a report sets it going" {
  var station = running_until(10)
  for now in 11..=41 {
    expect station.file != header
    station.report(now, 210.0, delay: now - 10)
  }

  station.set_held(false)
  expect station.is_stopped(:by_reports) and station.board.planned_pose() == pose(303, 10)

  station.report(50, 303.0)
  expect station.begins_at(50) and station.rows()[0] == "303.000,10.000,turn,A"
  expect not station.board.is_off_plan()
}

test "setting the clock back doesn't put off the stop for silence" {
  var station = running_until(10)
  for now in -1000..=-969 {
    station.report(now, 210.0, delay: now - 10)
    expect station.is_stopped(:by_reports) == (now == -969)
  }
}

test "a report past the limits stops the dish, and a garbled line neither stops nor frees it" {
  var station = running_until(10)
  station.hear("error 7\n")
  expect station.rows().size == 601

  station.report(11, 460.0, delay: each(0, 100))
  expect station.is_stopped(:by_reports)

  station.hear("error 7\n")
  expect station.is_stopped(:by_reports)

  station.report(12, 213.0)
  expect station.rows()[0] == "213.000,10.000,turn,A"
}

test "a report past the limits stops the dish, though a garbled line comes before it's read" {
  var station = running_until(10)
  station.hear(report_line(10, 460.0, 10.0) + "error 7\n")
  expect station.is_stopped(:by_reports) and station.board.feed_health() is some(:unreadable(_))
}

test "there are no rows while the winding is a guess, even behind a bad report" {
  var station = Station.new(:gives_bearings(180_000))
  delay = each(0, 3)
  for now, bearing in [40.0, 999.0, 40.0] {
    station.report(now, bearing, delay)
    expect station.is_stopped(:by_reports)
  }

  station.board.confirm_winding()
  station.write()
  expect station.rows()[0].starts_with("40.000,")

  station.board.next_winding()
  station.write()
  expect station.is_stopped(:by_reports) and station.board.planned_pose() == pose(400, 10)
}

test "there are no rows while reports jump at north, even behind a bad report" {
  var station = Station.new()
  station.report(0, 358.0)
  station.report(1, 1.0, delay: each(0, 1))
  if each(false, true) { station.hear("error 7\n") }
  expect station.is_stopped(:by_reports)

  station.board.dismiss_jump()
  station.write()
  expect station.rows()[0].starts_with("1.000,")
}

test "a write that fails is tried each second, and the dish moves on until the stop is written" {
  var station = running_until(4)
  station.can_write = false
  station.run_to(10)
  station.set_held(true)
  station.run_to(19)
  expect station.begins_at(0) and not station.board.is_table_due()

  station.can_write = true
  station.run_to(20)
  expect station.is_stopped(:by_operator) and station.board.planned_pose() == pose(240, 10)
}

test "a dish that's up to two seconds behind is left to get on with it" {
  controller = each<Controller>(:counts_turns, :gives_bearings(180_000))
  (behind, delay) = each((1, 0), (2, 0), (2, 3), (2, 5))
  var station = Station.new(controller, rises: 70)
  station.board.advance_to(-1)
  station.run_to(0)

  (first, rows) = (copy station.file, station.rows())
  expect rows[20] == "240.000,10.000,turn,A" and rows[57] == "350.000,10.000,wait,"
  for at, row in rows { expect row.contains("track") == (70 <= at < 130) }

  for now in 1..=135 {
    station.run_to(now, behind, delay)
    expect row_for(station.file, now) == row_for(first, now)
    if station.begins_at(now) { expect station.rows()[..601 - now] == rows[now..] }
  }
}

// Returns whether a report that's made now changes the plan. If it does, it has to raise the
// warning and begin the table.
fn Station.is_moved_by(edit self, now: Int, rotation: F64, elevation: F64 = 10.0) -> Bool {
  @jump_to(now)
  @write()
  (route, file, had_warning) = (copy @board.plan.route, copy @file, @board.is_off_plan())
  @hear(report_line(now, rotation, elevation))
  if @board.plan.route == route {
    expect @file == file and @board.is_off_plan() == had_warning
    return false
  }

  expect @board.is_off_plan() and @begins_at(now) and row_for(@file, now) == (rotation, elevation)
  true
}

test "a dish that's stuck is planned for again every three seconds" {
  var station = running_until(0)
  for now in 1..=9 {
    expect station.is_moved_by(now, 180.0, 0.0) == (now % 3 == 0)
    expect station.board.is_off_plan() == (now >= 3)
    expect station.rows()[0] == "180.000,0.000,turn,A"
  }
}

test "a report may be 1° from where the table is, from two seconds before it to one after" {
  var station = running_until(9)
  (rotation, elevation, is_off_plan) = each(
    (203.0, 10.0, false),
    (214.0, 10.0, false),
    (202.9, 10.0, true),
    (214.1, 10.0, true),
    (207.0, 8.9, true),
  )
  expect station.is_moved_by(10, rotation, elevation) == is_off_plan
}

test "a dish may still be on the rows of a table that has been replaced" {
  var station = running_until(0)
  station.run_to(10, behind: 2)
  if each(true, false) {
    change_selected(edit station.board, :toggle_skip)
  } else {
    station.board.reload([])
  }

  station.write()
  expect station.waits_at("210.000,10.000") and not station.is_moved_by(11, 207.0)

  rotation = each(210.0, 207.0)
  expect station.is_moved_by(12, rotation) == (rotation == 207.0)
}

test "a report can't trail the tables from before a report placed the dish" {
  var station = running_until(9)
  expect station.is_moved_by(10, 300.0) and station.is_moved_by(11, 213.0)
  expect station.rows()[0] == "213.000,10.000,turn,A"
}

test "a report can't trail the tables from before a stop" {
  var station = running_until(10)
  for is_held in [true, false] { station.set_held(is_held) }
  expect station.is_moved_by(11, 207.0)
}

test "a report can't trail the tables from before a new winding, even if no stop was written" {
  var station = Station.new(:gives_bearings(180_000))
  station.board.reload([])
  station.report(0, 40.0)
  station.board.confirm_winding()
  for now in 1..=3 { station.report(now, 40.0) }
  station.board.next_winding()
  station.board.confirm_winding()
  station.write()

  station.report(4, 37.0)
  expect station.board.is_off_plan() and station.board.planned_pose() == pose(397, 10)
}

test "a dish that trails is left alone when the clock is set back" {
  var station = running_until(0)
  station.run_to(14, behind: 2)
  now = each(-100, 0, 12)
  station.board.advance_to(now)
  station.write()
  for at, rotation in [219.0, 222.0, 225.0] {
    expect not station.is_moved_by(now + 1 + at, rotation)
  }
}

test "one late report that's too far behind doesn't put the rest off plan" {
  var station = Station { ..Station.new(), aim: (180.0, 10.0) }
  station.board.reload([steady_pass("B", 0, 60, 180, 2)])
  station.board.advance_to(-1)
  station.run_to(12, behind: 2, delay: 3)
  station.report(13, 194.9, delay: 3)
  expect station.board.is_off_plan()

  for now in 14..=50 {
    (rotation, _) = station.aims.get(now - 5) else panic("no second was left out")
    station.report(now, rotation, delay: 3)
    expect station.board.plan.route.start == 10
  }
}

test "while writes fail, a stray report is planned from only until one that trails" {
  var station = running_until(10)
  station.can_write = false
  station.report(10, 100.0)
  station.report(11, 210.0)
  expect station.board.planned_pose() == pose(213, 10)

  // The stray's warning ends on time.
  for now in 12..=14 { station.jump_to(now) }
  station.can_write = true
  station.run_to(15, behind: 1)
  expect station.begins_at(15) and station.rows()[0] == "225.000,10.000,turn,A"
}

test "a stray report that reached no table isn't part of the range" {
  var station = running_until(10)
  station.can_write = false
  for at, rotation in [100.0, 213.0, 150.0] { station.report(10 + at, rotation) }
  expect station.board.planned_pose() == pose(150, 10)
}

test "without a table, a dish that's a second behind is off plan" {
  var board = Board.new(Dish {}, [level_pass("A", 70, [350, 10, 30])], pose(180, 0), 0)
  for now in 0..=1 {
    board.advance_to(now)
    board.receive(report_line(now, 180.0, 0.0))
    expect board.is_off_plan() == (now == 1) and board.planned_pose() == pose(180, 0)
  }
}

test "a report that comes just as the clock is set back doesn't take the table to its beginning" {
  var station = running_until(14)
  station.report(-100, 222.0)
  expect station.begins_at(-100) and station.rows()[0] == "222.000,10.000,turn,A"
}

type Soon = Int where 1 <= it <= 60
type SetBack = Int where 1 <= it <= 200
type Offset = Int where -40 <= it <= 40

test "however far the clock is set back, the table starts from the report or one that it trails" (
  then: Soon,
  set_back: SetBack,
  offset: Offset,
) {
  var station = running_until(then)
  (now, reported) = (then - set_back, station.aim.0 + F64(offset))
  station.board.advance_to(now)
  station.hear(report_line(now, reported, station.aim.1))

  start = row_for(station.file, now) else panic("a table has just been written")
  expect (start.0 - reported).abs() <= if station.board.is_off_plan() { 0.0 } else { 7.0 }

  // No table is that old, so the controller has no row to go back to.
  if set_back >= 10 and not station.board.is_off_plan() { expect start == station.aim }
}

test "while writes fail, the range still doesn't reach back before a stray report" {
  var station = running_until(10)
  station.can_write = false
  is_skipped = each(false, true)
  if is_skipped { change_selected(edit station.board, :toggle_skip) }

  // If the new plan goes the same way, the third report is on it, and so the fourth can trail.
  planned = if is_skipped { [100, 207, 210, 213] } else { [100, 207, 207, 219] }
  for at, rotation in [100.0, 207.0, 210.0, 213.0] {
    station.report(10 + at, rotation)
    expect station.board.planned_pose() == pose(planned[at], 10)
  }
}

// Returns a station that has just had its first report, from `aim`, and has the winding confirmed.
fn rounding_to(
  decimals: Decimals,
  take pass: Pass,
  aim: (F64, F64),
  controller: Controller = :counts_turns,
  dish: Dish = Dish {},
) -> Station {
  var board = Board.new(dish, [pass], pose(180, 0), 0, controller, decimals)
  board.start_pointing()
  board.receive(report_line(0, aim.0, aim.1))
  board.confirm_winding()

  var station = Station { board }
  station.write()
  station.jump_to(0)
  station
}

fn pass_a() -> Pass { level_pass("A", 70, [350, 10, 30]) }

// Returns the angles of the first few rows, as they're written.
fn Station.first_angles(self, count: Size) -> Text {
  @rows()[..count].map(row => row.split(',').list()[..2].join(",")).join(" ")
}

test "each angle has just the decimals that were asked for, and the other columns don't change" {
  (decimals, zeros) = each<(Decimals, Str)>((0, ""), (1, ".0"), (2, ".00"), (3, ".000"))
  rows = rounding_to(decimals, pass_a(), (180.0, 0.0)).rows()
  expect rows[0] == "180{zeros},0{zeros},turn,A" and rows[20] == "240{zeros},10{zeros},turn,A"
  expect rows[57] == "350{zeros},10{zeros},wait,"
  for at, row in rows { expect row.contains("track") == (70 <= at < 130) }
}

test "each row is rounded once, to the nearest, and still counts as contact" {
  path = [(180.0, 10.0), (180.449, 10.049), (180.45, 10.05), (180.5, 10.5), (181.995, 11.994)]
  (decimals, angles) = each<(Decimals, Str)>(
    (0, "180,10 180,10 180,10 181,11 182,12"),
    (1, "180.0,10.0 180.4,10.0 180.5,10.1 180.5,10.5 182.0,12.0"),
    (2, "180.00,10.00 180.45,10.05 180.45,10.05 180.50,10.50 182.00,11.99"),
  )
  station = rounding_to(decimals, pass_through("B", 0, path, apart: 1), (180.0, 10.0))
  expect station.first_angles(5) == angles
  expect station.rows()[..4].all(row => row.ends_with("track,B"))
}

test "across north, a tie goes to the higher number, and a bearing of 360 is written as zero" {
  path = [1.0, 0.4, 359.6, 359.5, 358.5, 358.4].map(azimuth => (azimuth, 10.0))
  (controller, decimals, angles) = each<(Controller, Decimals, Str)>(
    (:counts_turns, 0, "1,10 0,10 0,10 0,10 -1,10 -2,10"),
    (:counts_turns, 1, "1.0,10.0 0.4,10.0 -0.4,10.0 -0.5,10.0 -1.5,10.0 -1.6,10.0"),
    (:gives_bearings(0), 0, "1,10 0,10 0,10 0,10 359,10 358,10"),
    (:gives_bearings(0), 1, "1.0,10.0 0.4,10.0 359.6,10.0 359.5,10.0 358.5,10.0 358.4,10.0"),
  )
  station = rounding_to(decimals, pass_through("C", 0, path, apart: 1), (1.0, 10.0), controller)
  expect station.first_angles(6) == angles
}

test "whole degrees keep up with a slow pass, through every table" {
  path = List.filled_by(61, at => (180.0 + 0.2 * F64(at), 10.0))
  var station = rounding_to(0, pass_through("D", 0, path, apart: 1), (180.0, 10.0))
  behind = each(0..=2)
  for now in 0..60 {
    station.run_to(now, behind)
    for (time, rotation) in [
      (2, 180.0),
      (3, 181.0),
      (5, 181.0),
      (7, 181.0),
      (8, 182.0),
      (60, 192.0),
    ] {
      if time >= now { expect row_for(station.file, time) == (rotation, 10.0) }
    }

    expect station.board.countdown()?.has_begun == true and not station.board.is_unconfirmed()
  }
}

test "a report is judged against the angles before rounding" {
  var station = rounding_to(0, pass_a(), (180.4, 0.0))
  expect station.rows()[..2] == ["180,0,turn,A", "183,3,turn,A"]

  station.run_to(9)
  expect not station.is_moved_by(10, 214.4)

  station.report(10, 214.5)
  expect station.board.is_off_plan() and station.rows()[0] == "215,10,turn,A"
}

test "a row is never rounded past a limit, and a dish that stops short for that isn't off plan" {
  dish = Dish {
    min_rotation: 170_001,
    max_rotation: 174_999,
    min_elevation: 5_440,
    max_elevation: 9_560,
  }

  path = [(170.001, 5.44), (172.5, 7.5), (174.999, 9.56), (174.999, 9.56)]
  (decimals, angles) =
    each<(Decimals, Str)>((0, "171,6 173,8 174,9"), (1, "170.1,5.5 172.5,7.5 174.9,9.5"))
  var station = rounding_to(decimals, pass_through("E", 0, path, apart: 1), path[0], dish: dish)
  expect station.first_angles(3) == angles
  expect station.rows()[..3].all(row => row.ends_with("track,E"))

  station.run_to(20, behind: each(0..=2))
  expect station.board.plan.route.start == 0 and not station.board.is_unconfirmed()
}

test "the plan slows down just if rounded rows would step faster than the dish can" {
  dish = Dish { turn_speed: 2_500, tilt_speed: 1_250 }
  (decimals, angles) = each<(Decimals, Str)>(
    (0, "180,0 182,1 184,2"),
    (1, "180.0,0.0 182.5,1.2 185.0,2.4"),
    (2, "180.00,0.00 182.50,1.25 185.00,2.50"),
  )
  pass = level_pass("A", 120, [350, 10, 30])
  var station = rounding_to(decimals, pass, (180.0, 0.0), dish: dish)
  if each(false, true) { station.board.reload([pass]) }
  station.write()
  expect station.first_angles(3) == angles
}

test "turns are counted by the dish's real speed, though its plan is slower" {
  dish = Dish { turn_speed: 1_900 }
  var station = rounding_to(0, pass_a(), (40.0, 0.0), :gives_bearings(40_000), dish)
  if each(false, true) { station.board.reload([pass_a()]) }
  station.set_held(true)

  // At 1° a second, it couldn't have been taken the long way round to 380°.
  station.report(200, 20.0)
  expect station.board.feed_health() == :turns_guessed
}
