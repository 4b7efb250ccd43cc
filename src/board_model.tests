// Follows the board through generated shifts, in which the operator presses keys and reloads, the
// dish reports, and the clock is set back or forward. The checks use none of the program's own
// code.
import ./board { Board }
import ./dish { Dish, Pose }
import ./feed { Controller }
import ./helpers { change_selected, pose, report_line, sky }
import ./pass { Choice, Pass }
import ./route { Route }

// It's quick, so that a short shift has time for unwinding, and each of its limits can bind.
const quick_dish = Dish {
  min_rotation: -90_000,
  max_rotation: 400_000,
  min_elevation: 5_000,
  max_elevation: 50_000,
  turn_speed: 12_000,
  tilt_speed: 4_000,
}

type Which = Int where 0 <= it <= 2
type Seconds = Int where 0 <= it <= 40
type Rate = Int where -14 <= it <= 14

data Prediction { rises: Seconds, bearing: u8, rate: Rate, is_missing: Bool }

// Each satellite is up for 30 seconds, and climbs to 60°. The first is never missing.
fn passes_of(predictions: [Prediction; 3]) -> List<Pass> {
  var passes = List<Pass>()
  for number, each in predictions {
    if number > 0 and each.is_missing { continue }
    path = List.filled_by(
      31,
      at => sky(Int(each.bearing) * 7 + each.rate * at, 60 - 4 * (at - 15).abs()),
    )
    passes.push(Pass { satellite: "Sat {number}", rises: each.rises * 3, path })
  }

  passes.sorted_by(pass => pass.rises)
}

type Delay = Int where -7 <= it <= 7
type Slip = Int where -300 <= it <= 300

type Event =
  | wait(Seconds)
  | set_clock_back(Seconds)
  | set_clock_forward(Seconds)
  | skip(Which)
  | raise(Which)
  | lower(Which)
  | reload([Prediction; 3])
  | report(delay: Delay, turned: Slip, tilted: Rate)  // degrees from where the dish should be
  | garble

type Events = List<Event> where it.size <= 30

data Sent { time: Int, pose: Pose }

data Shift {
  board: Board,
  passes: List<Pass>,
  gives_bearings: Bool,
  // What the operator has asked for, by satellite.
  wishes: Map<Text, Choice> = Map(),
  // Where the operator was last told to have the dish.
  told: Pose = pose(180, 5),
  // The last line of the file of reports, unless that's missing or garbled.
  sent: Sent? = none,
  // The last line that the board could read, how old it really is, and whether it has been
  // mistimed.
  known: Sent? = none,
  age: Int = 0,
  was_mistimed: Bool = false,
  // The last report that the board had to act on.
  used: Sent? = none,
}

fn Shift.new(predictions: [Prediction; 3], gives_bearings: Bool) -> Shift {
  passes = passes_of(predictions)
  controller: Controller = if gives_bearings { :gives_bearings(180_000) } else { :counts_turns }
  Shift {
    board: Board.new(quick_dish, passes, pose(180, 5), 0, controller),
    passes,
    gives_bearings,
  }
}

fn Shift.wish_for(self, pass: Pass) -> Choice { @wishes.get(pass.satellite) else Choice {} }

fn Shift.apply(edit self, event: Event) {
  match event {
    :wait(seconds) => for _ in 0..seconds {
      @pass_time(1)
      @poll()
    }
    :set_clock_back(seconds) => @board.advance_to(@board.now - seconds)
    :set_clock_forward(seconds) => @pass_time(seconds)
    :skip(which) => {
      @choose(which, wish => Choice { ..wish, is_skipped: not wish.is_skipped })
      change_selected(edit @board, :toggle_skip)
    }
    :raise(which) => {
      @choose(which, wish => Choice {
        priority: if wish.priority is :normal { :high } else { :urgent },
      })

      change_selected(edit @board, :raise)
    }
    :lower(which) => {
      @choose(which, wish => Choice {
        ..wish,
        priority: if wish.priority is :urgent { :high } else { :normal },
      })

      change_selected(edit @board, :lower)
    }
    :reload(predictions) => @reload(passes_of(predictions))
    :report(delay, turned, tilted) => {
      rotation = (@told.rotation + turned * 1000).clamp(-95_000, 405_000)
      @send(@board.now - delay, Pose { rotation, elevation: @told.elevation + tilted * 1000 })
    }
    :garble => {
      @sent = none
      @board.receive("error 7\n")
      expect @board.feed_health() is some(:unreadable(_))
    }
  }

  expect @board.planned_pose() == @told
  expect @board.plan.choices == @passes.map(pass => @wish_for(pass))
  expect @board.legs_ahead().all(leg => not @wish_for(@passes[leg.pass]).is_skipped)
  @poll()
}

fn Shift.send(edit self, time: Int, at: Pose) {
  rotation = if @gives_bearings { at.rotation.floor_mod(360_000) } else { at.rotation }
  @sent = Sent { time, pose: Pose { ..at, rotation } }
}

// Has the board read the file of reports, and checks what that does to the plan.
fn Shift.poll(edit self) {
  if @sent is some(line) and @known != line {
    (@known, @age, @was_mistimed) = (line, @board.now - line.time, false)
  }

  if @known is some(line) and (@age > 5 or line.time - @board.now > 5) { @was_mistimed = true }
  sent = @sent else return @board.receive("error 7\n")
  before = copy @board.plan.route
  @board.receive(
    report_line(sent.time, F64(sent.pose.rotation) / 1000.0, F64(sent.pose.elevation) / 1000.0)
  )

  // feed_model.tests checks the turns that are added to a bearing.
  shown = @board.report() else panic("a report was sent")
  expect @gives_bearings or shown.rotation == sent.pose.rotation
  expect (shown.rotation - sent.pose.rotation) % 360_000 == 0
    and shown.elevation == sent.pose.elevation

  at = Pose { ..sent.pose, rotation: shown.rotation }
  is_possible = -91_000 <= at.rotation <= 401_000 and 4_000 <= at.elevation <= 51_000
  is_trusted = is_possible and not @was_mistimed
  expect (@board.feed_health() is some(:live | :turns_guessed)) == is_trusted

  heard = Sent { ..sent, pose: at }
  if @used != heard and (is_trusted or (is_possible and @used is none)) {
    time = if is_trusted { min(sent.time, @board.now) } else { @board.now }
    if @used is none or not agrees(before.value, at, time) {
      origin = Pose {
        rotation: at.rotation.clamp(-90_000, 400_000),
        elevation: at.elevation.clamp(5_000, 50_000),
      }

      expect @board.plan.route.start == time and @board.plan.route.origin == origin
      expect @board.is_off_plan() == (@used is not none)
      (@used, @told) = (heard, @board.planned_pose())
      return
    }

    @used = heard
  }

  expect @board.plan.route.start == before.start and @board.planned_pose() == @told
}

// Returns whether a dish that was `at` this pose in that second is within 1° of the route. Before
// the route starts, it only has to be near enough to get there.
fn agrees(route: Route, at: Pose, time: Int) -> Bool {
  (from, to) = (route.pose_at(time), route.pose_at(time + 1))
  early = max(route.start - time, 0)
  distance(at.rotation, from.rotation, to.rotation) <= 1000 + early * 12_000
    and distance(at.elevation, from.elevation, to.elevation) <= 1000 + early * 4_000
}

fn distance(value: Int, a: Int, b: Int) -> Int { (value - value.clamp(min(a, b), max(a, b))).abs() }

fn Shift.pass_time(edit self, seconds: Int) {
  @board.advance_to(@board.now + seconds)
  @age += seconds
  to = @board.planned_pose()
  expect (to.rotation - @told.rotation).abs() <= 12_000 * seconds
  expect (to.elevation - @told.elevation).abs() <= 4_000 * seconds
  expect -90_000 <= to.rotation <= 400_000 and 5_000 <= to.elevation <= 50_000
  @told = to
}

fn Shift.choose(edit self, which: Which, change: fn(Choice) -> Choice) {
  @board.select(which)
  position = @board.selected() else return
  @wishes[@passes[position].satellite] = change(@wish_for(@passes[position]))
}

fn Shift.reload(edit self, take passes: List<Pass>) {
  kept = @passes.filter(
    was => passes.any(now => now.satellite == was.satellite and (now.rises - was.rises).abs() < 30)
  )
  @wishes = Map.of(kept, pass => (copy pass.satellite, @wish_for(pass)))
  @board.reload(passes)
  @passes = passes
}

fn is_on(dish: Pose, pass: Pass, time: Int) -> Bool {
  pass.path.get(time - pass.rises) is some(target)
    and (dish.rotation - target.bearing) % 360_000 == 0
    and dish.elevation == target.elevation
}

// Follows the plan until every pass has set, and returns the seconds spent on a wanted satellite.
fn Shift.finish(edit self) -> Int {
  var heard = 0
  wanted = @passes.filter(pass => not @wish_for(pass).is_skipped)
  while @passes.any(pass => pass.rises + 30 > @board.now) {
    (from, time) = (@told, @board.now)
    @pass_time(1)
    if wanted.any(pass => is_on(from, pass, time) and is_on(@told, pass, time + 1)) { heard += 1 }
  }

  heard
}

test "a shift's plans join up, keep the operator's wishes and give the contact that they promise" (
  predictions: [Prediction; 3],
  events: Events,
) {
  var shift = Shift.new(predictions, each(false, true))
  for event in events { shift.apply(event) }

  promised = shift.board.plan.route.value.total_contact(shift.board.now)
  expect shift.finish() == promised
}

test "the dish is only said to be elsewhere if skipping the other passes would have helped" (
  predictions: [Prediction; 3],
  events: Events,
) {
  var shift = Shift.new(predictions, false)
  for event in events {
    shift.apply(event)
    route = shift.board.plan.route.value
    for position, pass in shift.passes {
      if shift.wish_for(pass).is_skipped { continue }
      if not shift.board.timeline(position).any(stretch => stretch.mark is :elsewhere) { continue }
      alone = Board.new(quick_dish, [pass], route.origin, route.start).plan.route.value
      expect alone.total_contact(route.start) > route.contact_with(position, route.start)
    }
  }
}

type Lag = Int where 0 <= it <= 5

test "a dish that does as it's told is never called off plan, however late its reports are" (
  predictions: [Prediction; 3],
  events: Events,
  lag: Lag,
) {
  var shift = Shift.new(predictions, each(false, true)), trail: List<Pose> = [shift.told]
  for event in events {
    if event is :skip(_) | :raise(_) | :lower(_) | :reload(_) { shift.apply(event) }
    for _ in 0..3 {
      time = max(shift.board.now - lag, 0)
      real = trail[time]
      shift.send(time, real)
      shift.poll()
      expect shift.board.report()?.rotation == real.rotation and not shift.board.is_off_plan()

      shift.pass_time(1)
      trail.push(shift.told)
    }
  }
}
