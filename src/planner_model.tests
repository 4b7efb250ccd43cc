// Compares the planner with a search of every possible movement, in small worlds where each angle
// is a whole number of 30° notches. The search uses none of the program's own code.
import ./dish { Dish, Pose }
import ./pass { Choice, Pass, Priority }
import ./planner { Planner }
import ./route { Route }
import ./helpers { pose, sky }

const notch = 30
const notches_per_turn = 12
const last_second = 32

type Tilt = Int where 0 <= it <= 2
type Drift = Int where -2 <= it <= 2
type Notches = Int where 0 <= it <= 20
type Pace = Int where 1 <= it <= 3

data Satellite {
  rises: Notches,
  bearing: Notches,
  tilt: Tilt,
  moves: List<(Drift, Tilt)>,
  choice: Choice,
}

data World {
  cable_behind: Notches,
  cable_ahead: Notches,
  turn_speed: Pace,
  tilt_speed: Pace,
  min_tilt: Tilt,
  // How far the dish stops short of the highest that a satellite goes.
  tilt_short_by: Tilt,
  start: Notches,
  parked: (Notches, Tilt),
  satellites: [Satellite; 4],
}

fn World.max_tilt(self) -> Int { max(2 - @tilt_short_by, @min_tilt) }

// Returns the rotation and the tilt that the dish starts at, which are within its limits.
fn World.origin(self) -> (Int, Int) {
  rotation = (@parked.0 + @cable_behind) % (@cable_behind + @cable_ahead + 1) - @cable_behind
  (rotation, Int(@parked.1).clamp(@min_tilt, @max_tilt()))
}

// Returns the bearing and the tilt at each second of the pass.
fn Satellite.path(self) -> List<(Int, Int)> {
  var path: List<(Int, Int)> = [(@bearing, @tilt), (@bearing, @tilt)]
  for (drift, tilt) in @moves.first_items(10) { path.push((path[path.size - 1].0 + drift, tilt)) }
  path
}

fn is_on(path: [(Int, Int)], at: Int, spot: (Int, Int)) -> Bool {
  path.get(at) is some((bearing, tilt))
    and (spot.0 - bearing) % notches_per_turn == 0
    and spot.1 == tilt
}

// No world has 100 seconds, so one second at a priority outweighs all of those below it.
table worth(priority: Priority) -> Int {
  :normal => 1
  :high   => 100
  :urgent => 10_000
}

// Contact comes first, and then the least turning. `turning` is minus the notches that the dish
// turns while it's out of contact.
data Outcome { worth: Int, turning: Int }

Outcome is Ordered

fn World.best_possible(self) -> Outcome {
  paths = @satellites.map(satellite => satellite.path())
  var reached = Map.of_pairs([(@origin(), Outcome { worth: 0, turning: 0 })])
  for time in Int(@start)..last_second {
    var next = Map<(Int, Int), Outcome>()
    for from, earned in reached {
      for rotation in max(from.0 - @turn_speed, -@cable_behind)..=min(
        from.0 + @turn_speed,
        @cable_ahead,
      ) {
        for tilt in max(from.1 - @tilt_speed, @min_tilt)..=min(from.1 + @tilt_speed, @max_tilt()) {
          var gain = 0
          for index, satellite in @satellites {
            at = time - satellite.rises
            if satellite.choice.is_skipped or not is_on(paths[index], at, from) { continue }
            if is_on(paths[index], at + 1, (rotation, tilt)) {
              gain = max(gain, worth(satellite.choice.priority))
            }
          }

          turn = if gain == 0 { (rotation - from.0).abs() } else { 0 }
          outcome = Outcome { worth: earned.worth + gain, turning: earned.turning - turn }
          edit best = next.get_or_insert((rotation, tilt), outcome)
          best = max(best, outcome)
        }
      }
    }

    reached = next
  }

  reached.values().max() else panic("the dish can always stand still")
}

fn World.planner(self) -> Planner {
  dish = Dish {
    min_rotation: -@cable_behind * notch * 1000,
    max_rotation: @cable_ahead * notch * 1000,
    min_elevation: @min_tilt * notch * 1000,
    max_elevation: @max_tilt() * notch * 1000,
    turn_speed: @turn_speed * notch * 1000,
    tilt_speed: @tilt_speed * notch * 1000,
  }

  passes = @satellites.map(satellite => Pass {
    satellite: "A",
    rises: satellite.rises,
    path: satellite.path().map(((bearing, tilt)) => sky(bearing * notch, tilt * notch)),
  })

  Planner.new(dish, Frozen.of(passes), @satellites.map(satellite => satellite.choice))
}

fn World.plan(self) -> Route {
  (rotation, tilt) = @origin()
  @planner().route(pose(rotation * notch, tilt * notch), @start)
}

fn World.value(self, route: Route, now: Int) -> Int {
  var total = 0
  for index, satellite in @satellites {
    total += route.contact_with(index, now) * worth(satellite.choice.priority)
  }

  total
}

fn World.planned_outcome(self) -> Outcome {
  route = @plan()
  turned = route.steps
    .filter(step => step.activity is not :contact)
    .sum(step => (step.to.rotation - step.from.rotation).abs())
  Outcome { worth: @value(route, 0), turning: -turned.ceil_div(notch * 1000) }
}

test "no movement gets more contact than the plan, or as much with less turning" (world: World) {
  expect world.planned_outcome() == world.best_possible()
}

// Limits on the tilt put many passes out of reach, which leaves few plans to choose between.
test "the plan is also the best for a dish that can tilt to every satellite" (world: World) {
  free = World { ..world, min_tilt: 0, tilt_short_by: 0, start: 0 }
  expect free.planned_outcome() == free.best_possible()
}

test "planning again from a point on the plan loses nothing" (world: World, later: Notches) {
  (route, now) = (world.plan(), world.start + later)
  again = world.planner().route(route.pose_at(now), now)
  expect world.value(again, now) == world.value(route, now)
}

test "raising a pass's priority never costs it contact" (world: World) {
  var raised = copy world
  raised.satellites[0].choice.priority = world.satellites[0].choice.priority.raised
  expect raised.plan().contact_with(0, 0) >= world.plan().contact_with(0, 0)
}

test "a skipped pass gets no time, and the others are no worse off" (world: World) {
  var skipping = copy world
  skipping.satellites[0].choice.is_skipped = true
  (before, after) = (world.plan(), skipping.plan())
  expect after.steps.all(step => step.pass != 0)

  given_up = before.contact_with(0, 0) * worth(world.satellites[0].choice.priority)
  expect world.value(after, 0) >= world.value(before, 0) - given_up
}

test "the only urgent pass gets as much as if it were alone" (world: World) {
  var crowded = copy world
  for edit satellite in crowded.satellites { satellite.choice = Choice { priority: :high } }
  crowded.satellites[0].choice.priority = :urgent

  var alone = copy crowded
  for index in 1..4 { alone.satellites[index].choice.is_skipped = true }
  expect crowded.plan().contact_with(0, 0) == alone.plan().contact_with(0, 0)
}

test "what a pass would get alone is the most that any movement gets with the others skipped" (
  world: World,
) {
  (rotation, tilt) = world.origin()
  found = world.planner().contact_alone(pose(rotation * notch, tilt * notch), world.start)
  for kept, satellite in world.satellites {
    var alone = copy world
    for index in 0..4 {
      if index != kept { alone.satellites[index].choice.is_skipped = true }
    }

    expect found[kept] * worth(satellite.choice.priority) == alone.best_possible().worth
  }
}
