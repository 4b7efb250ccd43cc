// Hands the tables of generated shifts to a dish that does just what they say. Planning takes time,
// writes fail and reports go wrong. The checks read the table's text, and go by NOTES.md's rules.
import ./angle { Decimals, Direction, bearing_of }
import ./board { Board }
import ./dish { Dish }
import ./feed { Controller }
import ./helpers { change_selected, pose, report_line, steady_pass, untimed_rows }
import ./pass { Pass }

const quick_dish = Dish { max_rotation: 400_000, turn_speed: 12_000, tilt_speed: 4_000 }

type Which = Int where 0 <= it <= 2
type Seconds = Int where 0 <= it <= 35
type Delay = Int where 0 <= it <= 4
type Behind = Int where 0 <= it <= 2
type Age = Int where -5 <= it <= 5
type Rate = Int where -14 <= it <= 14

data Prediction { rises: Seconds, bearing: u8, rate: Rate }

type Event =
  | wait(Seconds)
  | silence(Seconds)
  | skip(Which, planning: Delay)
  | raise(Which, planning: Delay)
  | reload(planning: Delay)
  | stop
  | go
  | confirm
  | break_disk
  | mend_disk
  | garble
  | past_limits

type Events = List<Event> where it.size <= 12

// These are in thousandths of a degree.
data Aim { rotation: Int, elevation: Int }

data Line { aim: Aim, action: Text, satellite: Text }

fn read_line(row: Str, decimals: Decimals) -> Line {
  [rotation, elevation, action, satellite] = row.split(',').list() else panic("four cells are left")
  Line {
    aim: Aim {
      rotation: thousandths(rotation, decimals),
      elevation: thousandths(elevation, decimals),
    },
    action,
    satellite,
  }
}

fn thousandths(cell: Str, decimals: Decimals) -> Int {
  places = cell.replace(".", "").to_int() else panic("it's a number")
  expect cell.cut('.').1?.size == if decimals == 0 { none } else { decimals }
  expect cell.starts_with("-") == (places < 0)
  places * 10.pow(3 - decimals)
}

data Shift {
  board: Board,
  dish: Dish = quick_dish,
  decimals: Decimals = 3,
  gives_bearings: Bool,
  // How late the reports are.
  lag: Delay,
  // How many seconds the reports have the dish behind its tables, from when it last set out.
  behind: Behind = 0,
  set_out_at: Int = 0,
  // Where the tables had the dish in each second so far.
  trail: List<Aim> = [Aim { rotation: 180_000, elevation: 0 }],
  // The last table that was written, and when.
  lines: List<Line> = [],
  written_at: Int = 0,
  can_write: Bool = true,
  is_held: Bool = false,
  trusted_at: Int? = none,
  is_past_limits: Bool = false,
  is_guess: Bool = false,
}

fn Shift.new(predictions: [Prediction; 3], gives_bearings: Bool, lag: Delay) -> Shift {
  var passes = List<Pass>()
  for number, each in predictions.sorted_by(each => each.rises) {
    passes.push(steady_pass("Sat {number}", each.rises * 3, 30, Int(each.bearing) * 7, each.rate))
  }

  controller: Controller = if gives_bearings { :gives_bearings(180_000) } else { :counts_turns }
  var board = Board.new(quick_dish, passes, pose(180, 0), 0, controller)
  board.start_pointing()
  Shift { board, gives_bearings, lag }
}

fn Shift.now(self) -> Int { @trail.size - 1 }

// Returns where a row takes the dish in one second, which has to be within its limits and speed.
fn Shift.obey(self, from: Aim, line: Line) -> Aim {
  var turn = line.aim.rotation - from.rotation
  if @gives_bearings {
    expect 0 <= line.aim.rotation < 360_000
    turn = (turn + 180_000).floor_mod(360_000) - 180_000
  }

  to = Aim { ..line.aim, rotation: from.rotation + turn }
  expect turn.abs() <= @dish.turn_speed
  expect (to.elevation - from.elevation).abs() <= @dish.tilt_speed
  expect @dish.min_rotation <= to.rotation <= @dish.max_rotation
  expect @dish.min_elevation <= to.elevation <= @dish.max_elevation
  to
}

// The board isn't told.
fn Shift.pass_time(edit self, seconds: Int) {
  for _ in 0..seconds {
    from = @trail[@now()]
    to = @lines.get(@now() + 1 - @written_at).map(line => @obey(from, line)) else from
    @trail.push(to)
  }
}

fn Shift.aim_at(self, time: Int) -> Aim {
  if @lines.is_empty() or time < @set_out_at { return @trail[time] }
  @trail[max(time - @behind, @set_out_at)]
}

fn Shift.report(edit self, is_past_limits: Bool = false) {
  time = max(@now() - @lag, 0)
  real = @aim_at(time)
  rotation = if @gives_bearings { real.rotation.floor_mod(360_000) } else { real.rotation }
  elevation = if is_past_limits { 99_000 } else { real.elevation }
  @board.advance_to(@now())
  @board.receive(report_line(time, F64(rotation) / 1000.0, F64(elevation) / 1000.0))
  @is_past_limits = is_past_limits
  if not is_past_limits {
    // feed_model.tests checks when the winding is called a guess.
    (@trusted_at, @is_guess) = (time, @board.feed_health() == :turns_guessed)
  }
}

fn Shift.should_be_stopped(self) -> Bool {
  is_silent = @trusted_at.map(time => @now() - time > 30) else true
  @is_held or is_silent or @is_past_limits or @is_guess or @board.have_reports_jumped()
}

fn Shift.tick(edit self) {
  @board.advance_to(@now())
  if @board.is_table_due() {
    if @can_write { @write() } else { @board.note_write("the disk is full") }
  }

  if @board.pointing?.failure() is not none { return }
  expect @lines.is_empty() == @should_be_stopped() and @now() - @written_at < 10
  if @lines.get(@now() - @written_at) is some(line) {
    expect (line.action == "track") == (@board.countdown()?.has_begun == true)
  }
}

fn Shift.write(edit self) {
  if @lines.is_empty() { @set_out_at = @now() }
  @lines = untimed_rows(@board.table_text()).map(row => read_line(row, @decimals))
  @written_at = @now()
  @board.note_write(none)
  expect @lines.size == if @should_be_stopped() { 0 } else { 601 }
  first = @lines.first() else return

  var aim = @trail[@now()]
  expect @obey(aim, first) == aim
  for line in @lines { aim = @obey(aim, line) }
  for position, pass in @board.plan.route.passes.value {
    tracked = @lines.count(line => line.action == "track" and line.satellite == pass.satellite)
    expect tracked == @board.plan.route.value.contact_with(position, @now())
  }
}

fn Shift.apply(edit self, event: Event) {
  match event {
    :wait(seconds) | :silence(seconds) => for _ in 0..seconds {
      @pass_time(1)
      if event is :wait(_) { @report() }
      @tick()
    }
    :skip(which, planning) | :raise(which, planning) => {
      @board.select(which)
      change_selected(edit @board, if event is :skip(_, _) { :toggle_skip } else { :raise })
      @pass_time(planning)
    }
    :reload(planning) => {
      @board.reload(@board.plan.route.passes.value.last_items(2))
      @pass_time(planning)
    }
    :stop | :go => {
      @is_held = event is :stop
      @board.set_held(@is_held)
    }
    :confirm => {
      @report()
      if @board.report()?.rotation == @aim_at(max(@now() - @lag, 0)).rotation {
        @board.confirm_winding()
        @is_guess = false
      }
    }
    :break_disk | :mend_disk => @can_write = event is :mend_disk
    :garble => @board.receive("error 7\n")
    :past_limits => @report(is_past_limits: true)
  }

  @tick()
}

test "a shift's tables join up, stop the dish just when they should, and track just in contact" (
  predictions: [Prediction; 3],
  gives_bearings: Bool,
  lag: Delay,
  events: Events,
) {
  var shift = Shift.new(predictions, gives_bearings, lag)
  shift.apply(:wait(1))
  for event in events {
    shift.apply(event)

    // After a silence, a bearing can be put on the wrong winding, which is off the plan.
    expect gives_bearings or not shift.board.is_off_plan()
  }
}

test "a plan that would have got to the same place another way doesn't put a late report off plan" {
  predictions = [
    Prediction { rises: 3, bearing: 15, rate: 9 },
    Prediction { rises: 1, bearing: 0, rate: 0 },
    Prediction { rises: 0, bearing: 26, rate: 1 },
  ]
  var shift = Shift.new(predictions, false, 2)
  for event in [Event.wait(16), :reload(4), each<Event>(:past_limits, :go), :confirm] {
    shift.apply(event)
    expect not shift.board.is_off_plan()
  }
}

// Each table has to start where the last had the dish, so one that held it back would fail.
test "a dish that's up to two seconds behind is never called off plan or held back" (
  predictions: [Prediction; 3],
  gives_bearings: Bool,
  lag: Delay,
  events: Events,
) {
  var shift = Shift { ..Shift.new(predictions, gives_bearings, lag), behind: each<Behind>(1, 2) }
  for event in [Event.wait(4)] + events {
    shift.apply(event)
    expect shift.is_guess or not shift.board.is_off_plan()
  }
}

// Returns the angles on either side of 1° from the range, and whether each is within it.
fn edges_of(angles: [Int]) -> [(Int, Bool); 4] {
  sorted = angles.sorted()
  (low, high) = (sorted[0] - 1000, sorted[sorted.size - 1] + 1000)
  [(low - 1, false), (low, true), (high, true), (high + 1, false)]
}

// Gives copies of the board a report from each edge of where a dish may be at this time.
fn Shift.try_edges(self, time: Int) {
  var later = copy self
  later.pass_time(6)
  aims = later.trail[max(time - 2, @set_out_at)..time + 2]
  for (rotation, turned_near) in edges_of(aims.map(aim => aim.rotation)) {
    for (elevation, tilted_near) in edges_of(aims.map(aim => aim.elevation)) {
      line = report_line(time, F64(rotation) / 1000.0, F64(elevation) / 1000.0)
      @try_report(line, is_in_range: turned_near and tilted_near)
    }
  }
}

fn Shift.try_report(self, line: Str, is_in_range: Bool) {
  var board = copy @board
  board.receive(line)
  if board.feed_health() == :past_limits { return }

  report = board.report() else panic("the line is readable")
  second = min(report.time, @now())
  is_on_plan = report.agrees_with(@board.plan.route.value, second)
    or @board.pointing?.is_borne_out_by(report, second, @now()) == true
  if is_on_plan or is_in_range {
    expect board.plan.route == @board.plan.route and not board.is_off_plan()
    expect is_on_plan or board.is_unconfirmed()
  } else {
    expect board.plan.route.origin == quick_dish.nearest_allowed(report.pose())
      and board.is_off_plan()
  }
}

test "a report that's off the plan is let be just if it's within 1° of where the tables were" (
  predictions: [Prediction; 3],
  age: Age,
  events: Events,
) {
  var shift = Shift.new(predictions, false, 0)
  for event in [Event.wait(4)] + events {
    shift.apply(event)
    time = shift.now() - age
    if not shift.lines.is_empty() and time + 1 >= shift.set_out_at { shift.try_edges(time) }
  }
}

// Thousandths of a degree, at and beside the ties for each number of decimals.
const fractions = [0, 500, 999, 1, 499, 450, 449, 995, 994, 50, 5, 333]

type Fraction = Int where 0 <= it < fractions.size

// What keeps a shift's angles from being whole degrees.
data Fractions { limits: Fraction, speeds: Fraction, path: Fraction }

// The passes drift up through the top limit, and the cables allow only a little over one turn.
fn Shift.rounding_to(self, decimals: Decimals, odd: Fractions) -> Shift {
  (limit, speed, drift) = (fractions[odd.limits], fractions[odd.speeds], fractions[odd.path])
  dish = Dish {
    min_rotation: -20_000 - limit,
    max_rotation: 380_000 + limit,
    max_elevation: 14_000 + limit,
    turn_speed: 12_000 + speed,
    tilt_speed: 1_000 + speed,
  }

  passes = @board.plan.route.passes.value.map(pass => Pass {
    ..pass,
    path: List.filled_by(pass.path.size, at => Direction {
      bearing: bearing_of(pass.path[at].bearing + drift * (at + 1)),
      elevation: pass.path[at].elevation + drift * (at + 1),
    }),
  })

  var board = Board.new(dish, passes, pose(180, 0), 0, @board.controller, decimals)
  board.start_pointing()
  Shift { ..self, board, dish, decimals }
}

// It may be over half a place off only if the next number toward the plan is past a limit.
fn Shift.is_rounded_from(self, written: Int, planned: Int, low: Int, high: Int) -> Bool {
  place = 10.pow(3 - @decimals)
  var error = written - planned
  if @gives_bearings { error = (error + 180_000).floor_mod(360_000) - 180_000 }
  next = planned + error - error.sign() * place
  -place < 2 * error <= place or (error.abs() < place and not (low <= next <= high))
}

fn Shift.check_rounding(self) {
  for time in @now()..@written_at + @lines.size {
    (aim, plan) = (@lines[time - @written_at].aim, @board.plan.route.value.pose_at(time))
    expect @is_rounded_from(aim.rotation, plan.rotation, @dish.min_rotation, @dish.max_rotation)
    expect @is_rounded_from(aim.elevation, plan.elevation, @dish.min_elevation, @dish.max_elevation)
  }
}

test "rounded tables keep to the plan, the limits and the speed, and their dish is left alone" (
  predictions: [Prediction; 3],
  odd: Fractions,
  gives_bearings: Bool,
  lag: Delay,
  behind: Behind,
  events: Events,
) {
  var shift = Shift.new(predictions, gives_bearings, lag).rounding_to(each<Decimals>(0, 1, 2), odd)
  shift.behind = behind
  for event in [Event.wait(4)] + events {
    shift.apply(event)
    expect shift.is_guess or not shift.board.is_off_plan()
    if shift.lines.is_empty() or shift.board.pointing?.failure() is not none { continue }
    shift.check_rounding()

    // A plan that started again from a rounded report would hold a slow dish back.
    var heard = copy shift
    heard.report()
    expect heard.is_guess or heard.board.plan.route == shift.board.plan.route
  }
}
