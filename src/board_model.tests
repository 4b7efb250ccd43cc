// Follows the board through generated shifts, in which the operator presses keys and reloads, and
// the clock is set back or forward. The checks use none of the program's own code.
import ./board { Board }
import ./dish { Dish, Pose }
import ./helpers { pose, sky }
import ./pass { Choice, Pass }

// It's quick, so that a short shift has time for unwinding, and each of its limits can bind.
const quick_dish = Dish {
  min_rotation: -90_000,
  max_rotation: 400_000,
  min_elevation: 5_000,
  max_elevation: 50_000,
  turn_speed: 12_000,
  tilt_speed: 4_000,
}

type Which = Int where 0 <= it <= 2
type Seconds = Int where 0 <= it <= 40
type Rate = Int where -14 <= it <= 14

data Prediction { rises: Seconds, bearing: u8, rate: Rate, is_missing: Bool }

// Each satellite is up for 30 seconds, and climbs to 60°. The first is never missing.
fn passes_of(predictions: [Prediction; 3]) -> List<Pass> {
  var passes = List<Pass>()
  for number, each in predictions {
    if number > 0 and each.is_missing { continue }
    path = List.filled_by(
      31,
      at => sky(Int(each.bearing) * 7 + each.rate * at, 60 - 4 * (at - 15).abs()),
    )
    passes.push(Pass { satellite: "Sat {number}", rises: each.rises * 3, path })
  }

  passes.sorted_by(pass => pass.rises)
}

type Event =
  | wait(Seconds)
  | set_clock_back(Seconds)
  | set_clock_forward(Seconds)
  | skip(Which)
  | raise(Which)
  | lower(Which)
  | reload([Prediction; 3])

type Events = List<Event> where it.size <= 30

data Shift {
  board: Board,
  passes: List<Pass>,
  // What the operator has asked for, by satellite.
  wishes: Map<Text, Choice> = Map(),
  // Where the operator was last told to have the dish.
  told: Pose = pose(180, 5),
}

fn Shift.new(predictions: [Prediction; 3]) -> Shift {
  passes = passes_of(predictions)
  Shift { board: Board.new(quick_dish, passes, pose(180, 5), 0), passes }
}

fn Shift.wish_for(self, pass: Pass) -> Choice { @wishes.get(pass.satellite) else Choice {} }

fn Shift.apply(edit self, event: Event) {
  match event {
    :wait(seconds) => for _ in 0..seconds { @pass_time(1) }
    :set_clock_back(seconds) => @board.advance_to(@board.now - seconds)
    :set_clock_forward(seconds) => @pass_time(seconds)
    :skip(which) => {
      @choose(which, wish => Choice { ..wish, is_skipped: not wish.is_skipped })
      @board.toggle_skip()
    }
    :raise(which) => {
      @choose(which, wish => Choice {
        priority: if wish.priority is :normal { :high } else { :urgent },
      })

      @board.raise()
    }
    :lower(which) => {
      @choose(which, wish => Choice {
        ..wish,
        priority: if wish.priority is :urgent { :high } else { :normal },
      })

      @board.lower()
    }
    :reload(predictions) => @reload(passes_of(predictions))
  }

  expect @board.planned_pose() == @told
  expect @board.choices == @passes.map(pass => @wish_for(pass))
  expect @board.legs_ahead().all(leg => not @wish_for(@passes[leg.pass]).is_skipped)
}

fn Shift.pass_time(edit self, seconds: Int) {
  @board.advance_to(@board.now + seconds)
  to = @board.planned_pose()
  expect (to.rotation - @told.rotation).abs() <= 12_000 * seconds
  expect (to.elevation - @told.elevation).abs() <= 4_000 * seconds
  expect -90_000 <= to.rotation <= 400_000 and 5_000 <= to.elevation <= 50_000
  @told = to
}

fn Shift.choose(edit self, which: Which, change: fn(Choice) -> Choice) {
  @board.select(which)
  position = @board.selected() else return
  @wishes[@passes[position].satellite] = change(@wish_for(@passes[position]))
}

fn Shift.reload(edit self, take passes: List<Pass>) {
  kept = @passes.filter(
    was => passes.any(now => now.satellite == was.satellite and (now.rises - was.rises).abs() < 30)
  )
  @wishes = Map.of(kept, pass => (copy pass.satellite, @wish_for(pass)))
  @board.reload(passes)
  @passes = passes
}

fn is_on(dish: Pose, pass: Pass, time: Int) -> Bool {
  pass.path.get(time - pass.rises) is some(target)
    and (dish.rotation - target.bearing) % 360_000 == 0
    and dish.elevation == target.elevation
}

// Follows the plan until every pass has set, and returns the seconds spent on a wanted satellite.
fn Shift.finish(edit self) -> Int {
  var heard = 0
  wanted = @passes.filter(pass => not @wish_for(pass).is_skipped)
  while @passes.any(pass => pass.rises + 30 > @board.now) {
    (from, time) = (@told, @board.now)
    @pass_time(1)
    if wanted.any(pass => is_on(from, pass, time) and is_on(@told, pass, time + 1)) { heard += 1 }
  }

  heard
}

test "a shift's plans join up, keep the operator's wishes and give the contact that they promise" (
  predictions: [Prediction; 3],
  events: Events,
) {
  var shift = Shift.new(predictions)
  for event in events { shift.apply(event) }

  promised = shift.board.route.value.total_contact(shift.board.now)
  expect shift.finish() == promised
}
