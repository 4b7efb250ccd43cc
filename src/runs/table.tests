// Whole runs: when the table's file is written, what's in it, and when it's refused.
import cli
import file_details
import ../board { Board }
import ../dish { Dish }
import ../helpers { change_selected, level_pass, pose, report_line, row_for, untimed_rows }
import ../options { Options }
import ../table_file { TableFile }
import ./rig {
  complains, follow_table, header_alone, last_screen, predict, press, report, report_from_table,
  rows, run_pointing, screen_now, table_now, turning_rows,
}

with rig

const earlier_table = "{header_alone}2027-01-15T08:00:00Z,350.000,10.000,track,\"B, 2\"\n"

test "without --pointing, nothing is written" {
  predict(rows("A", 2m))
  Env.arguments.extend(["--reports", "dish.log"])
  Fs.files["dish.log"] = concat([report(180)])
  expect not last_screen(40s).contains("Stopped") and Fs.changes_tried == 0
}

test "the table is the header alone until the first report, and again once the board has ended" {
  if each<Str?>(none, "", header_alone, earlier_table) is some(earlier) {
    Fs.files["dish.csv"] = concat([earlier])
  }

  key = each<Str?>("q", "\x03", none)
  _ = run_pointing(() => {
    expect table_now() == header_alone
    expect screen_now().contains("Stopped until the reports can be trusted")

    report_from_table()
    expect untimed_rows(table_now())[0] == "180.000,0.000,turn,A"
    expect row_for(table_now(), Clock.now().seconds() + 600) is not none

    follow_table(25)
    expect row_for(table_now(), Clock.now().seconds() + 590) is not none
    if key is some(pressed) { press(pressed) } else { Signals.after(0s, :term) }
  })

  expect table_now() == header_alone
}

test "keys reach the table without waiting for a tick, and a reload doesn't end a stop" {
  expect 0 == run_pointing(() => {
    follow_table(3)
    press("x")
    expect table_now() == header_alone and screen_now().contains("Stopped: press g to go")
    press("xr")
    expect table_now() == header_alone and screen_now().contains("Loaded 1 pass")
    press("g")
    expect untimed_rows(table_now())[0] == "186.000,0.000,turn,A"
    press("s")
    expect untimed_rows(table_now()) == List.filled(601, Text("186.000,0.000,wait,"))
    press("q")
  })
}

test "a table isn't written once the second that it starts in is over" {
  start = Clock.now().seconds()
  var board = Board.new(Dish {}, [level_pass("A", start + 120, [350, 10])], pose(180, 0), start)
  board.start_pointing()
  board.receive(report_line(start, 180.0, 0.0))
  Env.arguments.extend(["--reports", "dish.log", "--pointing", "dish.csv"])
  given = cli.read<Options>("passboard")
  (some(named), some(reports)) = (given.pointing, given.reports) else panic("both were given")
  file = TableFile.begin(named, reports)
  file.write(edit board)
  change_selected(edit board, :toggle_skip)

  keeps_up = each(true, false)
  for late in 1..=6 {
    Clock.now.answer_next(Moment.from_seconds(start + if keeps_up { min(late, 2) } else { late }))
  }

  file.write(edit board)
  expect (board.pointing?.failure() is none) == keeps_up
  expect untimed_rows(table_now())[0]
    == if keeps_up { "186.000,6.000,wait," } else { "180.000,0.000,turn,A" }
}

test "a write that fails is shown with its reason, and tried again within a second" {
  expect 0 == run_pointing(() => {
    follow_table(6)
    Fs.denied = ["dish.csv"]
    follow_table(5)
    press("x")
    follow_table(10)
    expect screen_now().contains("Can't write the table: access is denied")
    expect not screen_now().contains(each("Stopped", "Off plan"))

    Fs.denied = []
    follow_table(1)
    expect table_now() == header_alone and screen_now().contains("Stopped: press g to go")
    expect not screen_now().contains("Can't write")
    press("q")
  })
}

test "a board that can't stop the dish on its way out tries again, and then says so" {
  recovers = each(false, true)
  exit_code = run_pointing(() => {
    follow_table(1)
    Fs.denied = ["dish.csv"]
    press("q")
    if recovers { Fs.denied = [] }
  })

  expect exit_code == if recovers { 0 } else { 1 }
  expect (table_now() == header_alone) == recovers
  expect Log.lines.any(line => line.contains("the dish wasn't stopped: dish.csv")) != recovers
}

test "a table that can't be kept is refused, with every file as it was" {
  predict(rows("A", 2m))
  for (name, text) in [
    ("dish.log", Text()),
    ("notes.txt", Text("notes")),
    ("mixed.csv", earlier_table + "notes\n"),
    ("dish.csv", Text(earlier_table)),
  ] {
    Fs.files[name] = concat([text])
  }

  file_details.make_hard_link("dish.log", "hard.log")
  file_details.make_symlink("new.log", "link.log")
  (arguments, exit_code, message) = each<(Str, u8, Str)>(
    ("--pointing dish.csv", 2, "--pointing needs --reports"),
    ("--pointing dish.csv --rehearse", 2, "--pointing needs --reports"),
    ("--pointing dish.csv --reports dish.log --rehearse", 2, "a rehearsal can't use"),
    ("--pointing dish.csv --reports dish.log missing.csv", 1, "no such file"),
    ("--pointing sky.csv --reports dish.log", 1, "other than an earlier table"),
    ("--pointing notes.txt --reports dish.log", 1, "other than an earlier table"),
    ("--pointing mixed.csv --reports dish.log", 1, "other than an earlier table"),
    ("--pointing ./dish.log --reports dish.log", 1, "is the file of reports"),
    ("--pointing ./new.log --reports new.log", 1, "is the file of reports"),
    ("--pointing hard.log --reports dish.log", 1, "is the file of reports"),
    ("--pointing link.log --reports new.log", 1, "is the file of reports"),
    ("--pointing new.log --reports link.log", 1, "is the file of reports"),
    ("--pointing . --reports dish.log", 1, "folder"),
    ("--pointing nowhere/dish.csv --reports dish.log", 1, "no such file or folder"),
  )
  for word in arguments.words() { Env.arguments.push(word) }

  before = copy Fs.files
  expect complains(exit_code, message) and Fs.files == before
}

test "a board leaves nothing that would keep another user's out" {
  expect 0 == run_pointing(() => press("q"))
  expect file_details.metadata("dish.csv.lock", follow: true)?.mode == 0o666
}

test "a disk that has no locks or modes can still hold the table" {
  (Fs.has_flock, Fs.fixed_mode) = (false, 0o755)
  expect 0 == run_pointing(() => {
    follow_table(1)
    expect table_now() != header_alone
    press("q")
  })
}

test "--decimals rounds the table and not the Dish line, whatever table was left there" {
  zeros = each("", ".0", ".00", ".000")
  Fs.files["dish.csv"] =
    concat([header_alone, "2027-01-15T08:00:00Z,240{zeros},10{zeros},turn,A\n"])
  (arguments, row) = each(
    ("--decimals 0", "180,0,turn,A"),
    ("--decimals 1", "180.4,0.0,turn,A"),
    ("--decimals 2", "180.40,0.00,turn,A"),
    ("--decimals 3", "180.400,0.000,turn,A"),
    ("", "180.400,0.000,turn,A"),
    ("--decimals 0 --turn-speed 1 --tilt-speed 1 --max-elevation 0", "180,0,turn,A"),
  )
  for word in arguments.words() { Env.arguments.push(word) }

  Fs.files["dish.log"] = concat([report_line(Clock.now().seconds(), 180.4, 0.0)])
  expect 0 == run_pointing(() => {
    expect untimed_rows(table_now())[0] == row and screen_now().contains("Dish 180.4°, 0.0° up")
    press("q")
  })
}

test "whole degrees can slow the dish enough to cost a whole pass" {
  (arguments, tracked, shown) = each(
    ("", 60, "100.0° 1:00"),
    ("--decimals 1", 60, "100.0° 1:00"),
    ("--decimals 0", 0, "- 0:00 too fast"),
  )
  for word in "--turn-speed 1.9 {arguments}".words() { Env.arguments.push(word) }

  predict(turning_rows(10s, 60, 1.5))
  Fs.files["dish.log"] = concat([report_line(Clock.now().seconds(), 100.0, 10.0)])
  expect 0 == run_pointing(() => {
    expect table_now().count(",track,") == tracked and screen_now().contains(shown)
    press("q")
  })
}

test "decimals that can't be used are refused before anything is written" {
  predict(rows("A", 2m))
  if each(false, true) { Fs.files["dish.csv"] = concat([earlier_table]) }
  arguments = each(
    "--decimals 3",
    "--pointing dish.csv --decimals 4",
    "--pointing dish.csv --decimals -1",
    "--pointing dish.csv --decimals 1.5",
    "--pointing dish.csv --decimals two",
    "--pointing dish.csv --decimals 0 --turn-speed 0.999",
    "--pointing dish.csv --decimals 1 --tilt-speed 0.099",
    "--pointing dish.csv --decimals 0 --min-rotation -0.9 --max-rotation -0.1",
    "--pointing dish.csv --decimals 0 --min-elevation 35.5 --max-elevation 35.5",
  )
  for word in "--reports dish.log {arguments}".words() { Env.arguments.push(word) }

  before = copy Fs.files
  expect complains(2, "--decimals") and Fs.files == before and Fs.changes_tried == 0
}
