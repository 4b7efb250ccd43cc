// Compares the rotation that the feed believes with that of a generated dish, whose controller
// either counts turns or gives bearings, and sometimes goes silent or sends a stray number.
import ./dish { Dish }
import ./feed { Feed }
import ./helpers { report_line }

type Kind = counts_turns | gives_bearings
type TopSpeed = Int where 1 <= it <= 15
type Cable = Int where 0 <= it <= 400
type Offset = Int where -180 <= it <= 180
type Seconds = Int where 1 <= it <= 40
type Gap = Int where 2 <= it <= 600

// Thirds of the dish's top speed. Clockwise is positive.
type Effort = Int where -3 <= it <= 3

// The angles here are in degrees. Small ones are drawn most, which keeps the dish close to north.
data Site { speed: TopSpeed, cable_behind: Cable, cable_ahead: Cable, from_north: Offset }

type Stray = bearing(Offset) | rotation(Offset) | turn_ahead(Offset)
type Event = turn(Effort, Seconds) | silence(Effort, Gap) | stray(Effort, Stray)
type Events = List<Event> where it.size <= 20

fn Stray.reading(self) -> Int {
  1000 * match self {
    :bearing(offset) => offset.floor_mod(360)
    :rotation(offset) => Int(offset)
    :turn_ahead(offset) => 360 + offset
  }
}

// `rotation` is where the dish really is.
data Station { dish: Dish, controller: Kind, rotation: Int, now: Int = 0, feed: Feed }

fn Station.new(site: Site, controller: Kind) -> Station {
  dish = Dish {
    min_rotation: -site.cable_behind * 1000,
    max_rotation: (360 + site.cable_ahead) * 1000,
    turn_speed: site.speed * 1000,
  }

  rotation = site.from_north.floor_mod(360) * 1000
  feed =
    Feed.new(if controller is :gives_bearings { :gives_bearings(rotation) } else { :counts_turns })
  Station { dish, controller, rotation, feed }
}

fn Station.move(edit self, effort: Effort, seconds: Int) {
  @rotation += @dish.turn_speed * effort * seconds / 3
  @rotation = @rotation.clamp(@dish.min_rotation, @dish.max_rotation)
  @now += seconds
}

// The board reads each line more than once.
fn Station.send(edit self, rotation: Int) {
  for _ in 0..2 {
    @feed.receive(report_line(@now, F64(rotation) / 1000.0, 10.0), @dish)
  }
}

fn Station.report(edit self, check: fn(Station)) {
  @send(if @controller is :gives_bearings { @rotation.floor_mod(360_000) } else { @rotation })
  check(self)
}

// Calls `check` after each true report. A stray number has true ones a second to either side, since
// one that's beside a silence is just what an honest controller might have sent.
fn Station.run(edit self, events: [Event], check: fn(Station)) {
  @report(check)
  for event in events {
    match event {
      :turn(effort, seconds) => for _ in 0..seconds {
        @move(effort, 1)
        @report(check)
      }
      :silence(effort, seconds) => {
        @move(effort, seconds)
        @report(check)
      }
      :stray(effort, stray) => {
        @move(effort, 1)
        @report(check)
        @move(effort, 1)
        @send(stray.reading())
        @move(effort, 1)
        @report(check)
      }
    }
  }
}

fn expect_true_rotation(station: Station) {
  expect station.feed.latest?.rotation == station.rotation
}

test "a controller that counts turns is believed through any strays and silences" (
  site: Site,
  events: Events,
) {
  var station = Station.new(site, :counts_turns)
  station.run(events, now => {
    expect_true_rotation(now)
    expect now.feed.health(now.dish, :on_time) == :live
  })
}

test "true reports that count turns never seem to jump at north" (site: Site, events: Events) {
  var station = Station.new(site, :counts_turns)
  station.run(events.filter(event => event is not :stray(_, _)), expect_true_rotation)
  expect not station.feed.has_jumped
}

// Generated events seldom put a stray across north just before a silence, so this tries them all.
test "without --bearings, a stray across north before a silence adds no turn" {
  site = Site { speed: 3, cable_behind: 90, cable_ahead: 90, from_north: each(-9..9) }
  for offset in -12..=12 {
    for effort in [-3, 0, 3] {
      for away in [-3, 3] {
        var station = Station.new(site, :counts_turns)
        station.run([:stray(effort, :bearing(offset)), :silence(away, 100)], expect_true_rotation)
      }
    }
  }
}

test "turns are counted for a controller that gives bearings, through any strays" (
  site: Site,
  events: Events,
) {
  var station = Station.new(site, :gives_bearings)
  station.run(events.filter(event => event is not :silence(_, _)), expect_true_rotation)
}

test "a count that began where only one winding fits is never doubted while reports keep coming" (
  speed: TopSpeed,
  events: Events,
) {
  site = Site { speed, cable_behind: 20, cable_ahead: 20, from_north: each(-22, 22) }
  var station = Station.new(site, :gives_bearings)
  station.run(events.filter(event => event is not :silence(_, _)), now => {
    expect now.feed.health(now.dish, :on_time) == :live
  })
}

// Returns a station whose bearings have just crossed north, with the cables wound either way.
fn Station.across_north(site: Site) -> Station {
  roomy = Site {
    ..site,
    cable_behind: max(site.cable_behind, 30),
    cable_ahead: max(site.cable_ahead, 30),
  }

  var station = Station.new(roomy, :gives_bearings)
  station.rotation = each(-1000, 359_000)
  station.run([:turn(3, 2)], _ => {})
  station
}

// The dish is within its limits, so its report has to be used, with a warning if it's a turn out.
fn expect_true_or_guessed(station: Station) {
  health = station.feed.health(station.dish, :on_time)
  expect health is :live | :turns_guessed
  if health is :live { expect_true_rotation(station) }
}

test "once bearings have crossed north, each is used, with a warning if it's out by a turn" (
  site: Site,
  events: Events,
) {
  var station = Station.across_north(site)
  station.run(events, expect_true_or_guessed)
}

type Turns = Int where -1 <= it <= 1

// The dish is this many turns from where the operator said, or as near that as its limits allow.
fn Station.wound(site: Site, turns: Turns) -> Station {
  var station = Station.new(site, :gives_bearings)
  station.rotation += turns * 360_000
  station.move(0, 0)
  station
}

test "from the first bearing on, each is used, with a warning if it's out by a turn" (
  site: Site,
  turns: Turns,
  events: Events,
) {
  var station = Station.wound(site, turns)
  station.run(events, expect_true_or_guessed)
}

type Operator = idle | try_next_winding | check_cables
type Watch = List<(Event, Operator)> where it.size <= 20

fn Station.press_w(edit self) {
  if @feed.on_next_winding(@dish) is some(moved) { @feed = moved }
}

test "w gets to the true winding, and neither it nor a true c hides a count that's out" (
  site: Site,
  turns: Turns,
  watch: Watch,
) {
  var station = Station.wound(site, turns)
  for (event, operator) in watch {
    station.run([event], expect_true_or_guessed)
    match operator {
      :idle => {}
      :try_next_winding => station.press_w()
      :check_cables => {
        // No site has more than four windings.
        for _ in 0..3 {
          if station.feed.latest?.rotation != station.rotation { station.press_w() }
        }

        station.feed.confirm_winding()
        station.run([:turn(3, 2)], now => { expect now.feed.health(now.dish, :on_time) == :live })
      }
    }

    expect_true_or_guessed(station)
  }
}

// A number that no compass shows, which a controller may send while its sensor is out.
type ErrorCode = Int where -999 <= it <= 999, not (0 <= it <= 360)
type Outage = List<(Effort, ErrorCode)> where it.size <= 5

fn Station.suffer(edit self, outage: [(Effort, ErrorCode)]) {
  for (effort, code) in outage {
    @move(effort, 1)
    @send(code * 1000)
  }

  @move(0, 1)
}

test "no run of error codes puts the count out without a warning" (
  site: Site,
  before: Events,
  outage: Outage,
  after: Events,
) {
  var station = Station.across_north(site)
  station.run(before, expect_true_or_guessed)
  station.suffer(outage)
  station.run(after, expect_true_or_guessed)
}

test "error codes that the dish had time to reach don't make the count certain" {
  var station =
    Station.across_north(Site { speed: 6, cable_behind: 0, cable_ahead: 0, from_north: 0 })
  station.run([:turn(-3, 36), :silence(1, 24)], expect_true_or_guessed)
  station.suffer([(0, -1), (0, -1)])
  station.run([:silence(3, 27)], expect_true_or_guessed)
}

// A silence, as the degrees that the dish has time to turn in it.
type Sweep = Int where 0 <= it <= 400

fn Station.stray_between(edit self, effort: Effort, first: Sweep, stray: Stray, second: Sweep) {
  @move(effort, 1 + first * 1000 / @dish.turn_speed)
  @send(stray.reading())
  @move(effort, 1 + second * 1000 / @dish.turn_speed)
}

test "a stray beside silences of any length leaves the count right, or with a warning" (
  site: Site,
  before: Events,
  effort: Effort,
  first: Sweep,
  stray: Stray,
  second: Sweep,
  after: Events,
) {
  var station = if each(true, false) {
    Station.across_north(site)
  } else {
    Station.new(site, :counts_turns)
  }

  station.run(before, expect_true_or_guessed)
  station.stray_between(effort, first, stray, second)
  station.run(after, expect_true_or_guessed)
}

// Generated silences seldom add up to about a turn, so this tries a grid of them.
test "a stray doesn't make two short silences out of a long one" {
  site = Site { speed: 3, cable_behind: 90, cable_ahead: 90, from_north: 180 }
  var start = Station.new(site, each(Kind.all))
  start.run([:turn(3, 35), :turn(3, 35), :turn(-3, each(1, 9, 11, 20))], expect_true_rotation)
  for first in 0..=360 by 60 {
    for second in 0..=360 by 30 {
      for offset in -85..90 by 10 {
        var station = copy start
        station.stray_between(-3, first, :bearing(offset), second)
        station.run([:turn(0, 2)], expect_true_or_guessed)
      }
    }
  }
}

test "a stray that was once in doubt can't make the count certain later" {
  var station =
    Station.across_north(Site { speed: 12, cable_behind: 0, cable_ahead: 0, from_north: 0 })
  station.run([:turn(3, 30)], expect_true_or_guessed)
  station.stray_between(-2, 240, :bearing(0), 264)
  station.run([:turn(1, 1)], expect_true_or_guessed)
}
