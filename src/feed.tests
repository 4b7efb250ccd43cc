import ./angle { degree }
import ./helpers { pose, report_line }

fn bearings_from(degrees: Int) -> Controller { :gives_bearings(degrees * degree) }

fn feed_after(tails: [Text], controller: Controller = :counts_turns) -> Feed {
  var feed = Feed.new(controller)
  for tail in tails { feed.receive(tail, Dish {}) }
  feed
}

fn bearings_after(tails: [Text]) -> Feed { feed_after(tails, bearings_from(180)) }

// Each report is a second and a rotation.
fn feed_of(reports: [(Int, F64)], controller: Controller = :counts_turns) -> Feed {
  feed_after(reports.map(((second, rotation)) => report_line(second, rotation, 10.0)), controller)
}

// The count begins with no turn added to the first bearing.
fn feed_of_bearings(reports: [(Int, F64)]) -> Feed {
  feed_of(reports, bearings_from(reports[0].1.to_int() else panic("it's a bearing")))
}

fn Feed.degrees(self) -> Int { (@latest else panic("there were reports")).rotation / degree }

fn rotation_after(reports: [(Int, F64)]) -> Int { feed_of(reports).degrees() }

fn count_after(reports: [(Int, F64)]) -> Int { feed_of_bearings(reports).degrees() }

test "the last whole line is the report" {
  tail = "00Z 1 1\n1970-01-01T00:00:09.7Z, 372.5, 41\r\n\n1970-01-01T00:00:10Z 373 4"
  expect feed_after([tail]).latest == Report { time: 9, rotation: 372_500, elevation: 41_000 }
}

test "a file that's emptied to be written again leaves the last report standing" {
  expect feed_after([report_line(9, 5.0, 5.0), ""]).health(Dish {}, :on_time) == :live
}

test "a bad line is flagged until a good one follows" {
  bad: Text =
    each("error 7\n", "noon 5 5\n", "1970-01-01T00:00:09Z NaN 5\n", "1970-01-01T00:00:09Z 5 500\n")
  good = report_line(9, 5.0, 5.0)
  expect feed_after([good, bad]).health(Dish {}, :on_time) is :unreadable(_)
  expect feed_after([bad, good]).health(Dish {}, :on_time) == :live
}

test "any bytes can be received" (tails: List<List<u8>>) {
  var feed = Feed {}
  for tail in tails { feed.receive(tail, Dish {}) }
}

test "the last readable report is found behind bad lines" {
  (good, code) = (report_line(0, 10.0, 5.0), report_line(1, 999.0, 5.0))
  tail = good + code + each("error 7\n", "error 7\n\nerror 8\n19")
  expect last_whole_line(before_bad_lines(tail, :counts_turns) else []) == code.trim().bytes
  expect last_whole_line(before_bad_lines(tail, :gives_bearings(0)) else []) == good.trim().bytes
  expect before_bad_lines(each<Text>("", "error 7\n", good, good + "19"), :counts_turns) is none
}

test "a report is trusted only if it's on time" {
  feed = feed_after([report_line(100, 5.0, 5.0)])
  expect feed.health(Dish {}, :on_time) == :live
  expect feed.health(Dish {}, :stale(6)) == :stale(6)
  expect feed.health(Dish {}, :ahead_of_clock(6)) == :ahead_of_clock(6)
  expect Feed {}.health(Dish {}, none) == :silent
}

test "a report is past the limits only if it's over a degree out" {
  expect feed_after([report_line(0, 450.9, 90.2)]).health(Dish {}, :on_time) == :live
  expect feed_after([report_line(0, 451.1, 10.0)]).health(Dish {}, :on_time) == :past_limits
  expect feed_after([report_line(0, 10.0, each(-1.1, 91.1))]).health(Dish {}, :on_time)
    == :past_limits
}

test "without --bearings, reports that jump at north are taken at their word" {
  expect rotation_after([(0, 358.0), (1, 1.0), (2, 3.0)]) == 3
}

test "without --bearings, a rotation outside 0° to 360° is kept as it was sent" {
  expect rotation_after([(0, 100.0), (90, 500.0)]) == 500
  expect rotation_after([(0, 300.0), (20, -70.0)]) == -70
  expect rotation_after([(0, 359.0), (1, 0.0), (2, 361.0), (600, 1.0)]) == 1
}

test "a controller that counts turns is believed, even after a glitch or a long silence" {
  expect rotation_after([(0, 359.0), (1, 361.0), (600, 1.0)]) == 1
  expect rotation_after([(0, 300.0), (1, 0.0), (2, 300.0), (600, -60.0)]) == -60
}

test "without --bearings, one stray number across north adds no turn to the reports after it" {
  expect rotation_after([(0, 358.0), (1, 0.0), (2, 358.0), (602, 10.0)]) == 10
  expect rotation_after([(0, 358.0), (1, 0.0), (1, 0.0), (2, 358.0), (602, 10.0)]) == 10
  expect rotation_after([(0, 361.0), (1, 0.0), (2, 359.0)]) == 359
  expect rotation_after([(0, 0.0), (1, -1.0), (2, 359.0), (3, -1.0), (5, 2.0), (140, 190.0)]) == 190
}

test "reports jump at north just if they could be bearings, and that's the only way in reach" {
  (from, seconds, to, is_jump) = each(
    (358.0, 1, 5.0, true),
    (5.0, 1, 358.0, true),
    (360.0, 0, 0.0, true),
    (358.0, 117, 1.0, true),
    (358.0, 118, 1.0, false),
    (358.0, 1, 5.1, false),
    (361.0, 1, 1.0, false),
    (359.0, 1, -1.0, false),
  )
  expect feed_of([(0, from), (seconds, to)]).has_jumped == is_jump
  expect not feed_of_bearings([(0, from), (seconds, to)]).has_jumped
}

test "the first bearing takes the nearest winding that fits, and is a guess if another does" {
  (start, bearing, rotation, health) = each<(Int, F64, Int, Health)>(
    (400, 40.0, 400, :turns_guessed),
    (180, 40.0, 40, :turns_guessed),
    (180, 0.0, 0, :turns_guessed),
    (180, 360.0, 0, :turns_guessed),
    (180, 180.0, 180, :live),
    (450, 100.0, 100, :live),
    (450, 91.0, 451, :turns_guessed),
  )
  feed = feed_of([(0, bearing)], bearings_from(start))
  expect feed.degrees() == rotation and feed.health(Dish {}, :on_time) == health
}

test "a first bearing that the dish can't face is past its limits" {
  dish = Dish { min_rotation: 0, max_rotation: 180 * degree }
  var feed = Feed.new(bearings_from(90))
  feed.receive(report_line(0, 300.0, 10.0), dish)
  expect feed.degrees() == -60 and feed.health(dish, :on_time) == :past_limits
}

test "a controller that gives bearings crosses north in a small turn" {
  expect count_after([(0, 359.0), (1, 1.0)]) == 361
  expect count_after([(0, 1.0), (1, 359.0)]) == -1
  expect count_after([(0, 359.0), (1, 1.0), (1, 1.0), (3600, 40.0)]) == 400
}

test "one stray number doesn't lose the count of a controller that gives bearings" {
  stray = each(999.0, -1.0, 181.0, 183.0, 349.0, 365.0)
  expect count_after([(0, 359.0), (1, 1.0), (2, stray), (3, 7.0)]) == 367
  expect count_after([(0, 359.0), (1, stray), (2, 5.0)]) == 365
}

test "bearings that cross north and come back are counted on when they cross it again" {
  expect count_after([(0, 358.0), (1, 0.0), (2, 1.0), (3, 358.0), (13, 10.0)]) == 370
  expect count_after([(0, 358.0), (1, 0.0), (2, 1.0), (3, 358.0), (603, 10.0)]) == 370
}

// These cross north from the south, where the cables can be wound only one way.
fn bearings_up_to_370() -> List<Text> {
  List.filled_by(96, second => report_line(second, F64((180 + second * 2) % 360), 10.0))
}

test "counted turns are a guess after a silence with time to unwind, until only one winding fits" {
  crossed = bearings_up_to_370()
  expect bearings_after(crossed + [report_line(211, 10.0, 10.0)]).health(Dish {}, :on_time) == :live

  doubtful = crossed + [report_line(212, 10.0, 10.0), report_line(213, 10.0, 10.0)]
  expect bearings_after(doubtful).health(Dish {}, :on_time) == :turns_guessed

  settled = doubtful + [report_line(260, 260.0, 10.0), report_line(261, 260.0, 10.0)]
  expect bearings_after(settled).health(Dish {}, :on_time) == :live
}

test "a stray across north that's beside a silence is flagged, since it can't be told from a turn" {
  reports = each<List<(Int, F64)>>(
    [(0, 358.0), (1, 0.0), (601, 10.0)],
    [(0, 180.0), (600, 0.0), (601, 358.0)],
    [(600, 0.0), (601, 358.0)],
  )
  feed = feed_of_bearings(reports)
  expect feed.health(Dish {}, :on_time) == :turns_guessed
}

test "one stray number doesn't settle a guess" {
  reports: List<(Int, F64)> = [(0, 359.0), (1, 1.0), (31, 88.0), (32, 93.0), (33, 88.0)]
  feed = feed_of_bearings(reports)
  expect feed.health(Dish {}, :on_time) == :turns_guessed
}

test "one stray number doesn't unsettle a count" {
  strayed = [
    report_line(125, 88.0, 10.0),
    report_line(126, 93.0, 10.0),
    report_line(127, 88.0, 10.0),
  ]
  expect bearings_after(bearings_up_to_370() + strayed).health(Dish {}, :on_time) == :live
}

test "a guess that the limits rule out is put right" {
  // The dish began at -1°, and not at 359°.
  began_wrong = feed_of_bearings([(0, 359.0), (1, 1.0), (31, 89.0), (32, 92.0), (33, 95.0)])
  expect began_wrong.latest?.rotation == 95 * degree
    and began_wrong.health(Dish {}, :on_time) == :live

  // It was unwound from 370° during a silence.
  unwound = bearings_after(
    bearings_up_to_370() + [600, 601].map(second => report_line(second, 150.0, 10.0))
  )
  expect unwound.latest?.rotation == 150 * degree and unwound.health(Dish {}, :on_time) == :live
}

test "a dish whose turns are certain is seen to run past its limits" {
  onward = List.filled_by(45, at => report_line(96 + at, F64(12 + at * 2), 10.0))
  feed = bearings_after(bearings_up_to_370() + onward)
  expect feed.latest?.rotation == 460 * degree and feed.health(Dish {}, :on_time) == :past_limits
}

test "an error code that's sent twice is a bad report, and leaves the count alone" {
  code = each(999.0, -1.0, 360.001, -0.001)
  outage = bearings_up_to_370() + [report_line(96, code, 10.0), report_line(97, code, 10.0)]
  expect bearings_after(outage).health(Dish {}, :on_time)
    == :unreadable("a bearing is from 0° to 360°")

  feed = bearings_after(outage + [report_line(98, 10.0, 10.0)])
  expect feed.degrees() == 370 and feed.health(Dish {}, :on_time) == :live
}

test "a stray between two short silences doesn't put the count out without a warning" {
  // The dish goes back from 350° to 40°, but by way of the stray it seems to have gone on to 400°.
  feed = feed_of_bearings([(0, 180.0), (30, 260.0), (64, 350.0), (84, 50.0), (190, 40.0)])
  expect feed.health(Dish {}, :on_time) == :turns_guessed
}

test "a reading that left the count in doubt can't later put the dish past a limit" {
  dish = Dish { min_rotation: 0, max_rotation: 360 * degree, turn_speed: 11 * degree }
  var feed = Feed.new(bearings_from(0))
  for (second, rotation) in [(0, 0.0), (9, 66.0), (35, 2.0), (36, 360.0), (37, 356.0)] {
    feed.receive(report_line(second, rotation, 10.0), dish)
  }

  expect feed.latest?.rotation == 356 * degree
}

test "bearings that go round for ever are flagged" {
  feed =
    bearings_after(List.filled_by(1210, second => report_line(second, F64(second * 3 % 360), 10.0)))
  expect feed.health(Dish {}, :on_time) == :unreadable("it has gone round too often")
}
