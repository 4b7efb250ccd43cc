import ./angle { degree, full_turn }
import ./helpers { pose, sky, steady_pass }
import ./route { Activity }

fn plan_for(dish: Dish, from: Pose, passes: [Pass], choices: [Choice]) -> Route {
  Planner.new(dish, Frozen.of(copy passes), choices).route(from, 0)
}

// The dish turns from -90° to 450° at 3° a second, and every pass has normal priority.
fn plan(from: Pose, passes: [Pass]) -> Route {
  plan_for(Dish {}, from, passes, passes.map(_ => Choice {}))
}

fn contacts(route: Route) -> List<Int> {
  List.filled_by(route.passes.value.size, pass => route.contact_with(pass, 0))
}

fn seconds_of(route: Route, activity: Activity) -> Int {
  route.steps.count(step => step.activity == activity)
}

test "with no passes, the dish stays where it is" { expect plan(pose(5, 5), []).steps.is_empty() }

test "a pass starts at the rotation that leaves cable for all of it" {
  // It goes clockwise from 300° to 120°. The dish is already at 300°, but would run out at 450°.
  route = plan(pose(300, 10), [steady_pass("A", 500, 180, 300, 1)])
  expect route.pose_at(500) == pose(-60, 10) and contacts(route) == [180]
  expect seconds_of(route, :slew(:unwinding)) == 120
}

test "if both rotations will do, the nearer one is chosen" {
  passes = [steady_pass("A", 500, 40, 340, 1)]
  expect plan(pose(200, 10), passes).pose_at(540) == pose(380, 10)
  expect plan(pose(100, 10), passes).pose_at(540) == pose(20, 10)
}

test "the farther rotation is chosen if the next pass leaves no time to unwind" {
  route = plan(pose(340, 10), [steady_pass("A", 500, 40, 340, 1), steady_pass("B", 570, 90, 80, 1)])
  expect route.pose_at(500) == pose(-20, 10) and contacts(route) == [40, 90]
}

test "unwinding between passes comes out of the contact if the gap is too short" {
  // A ends at 440°, which is 100 seconds from B at 140°. The gap is 30, so the dish leaves early.
  route =
    plan(pose(200, 10), [steady_pass("A", 0, 240, 200, 1), steady_pass("B", 270, 200, 140, 0)])
  expect contacts(route) == [187, 200] and seconds_of(route, :slew(:unwinding)) == 83

  roomy =
    plan(pose(200, 10), [steady_pass("A", 0, 240, 200, 1), steady_pass("B", 340, 200, 140, 0)])
  expect contacts(roomy) == [240, 200] and seconds_of(roomy, :slew(:unwinding)) == 100
}

test "a dish with only one turn of cable unwinds in the middle of a pass across north" {
  dish = Dish { min_rotation: 0, max_rotation: full_turn }
  route = plan_for(dish, pose(200, 10), [steady_pass("A", 0, 320, 200, 1)], [Choice {}])

  // The dish goes back at 3° a second while the satellite comes on at 1°.
  expect seconds_of(route, :slew(:unwinding)) == 90 and contacts(route) == [320 - 90]
}

test "the dish catches up after an overhead pass flips its bearing" {
  path = List.filled_by(201, at => sky(if at <= 100 { 100 } else { 250 }, 89))
  route = plan(pose(100, 89), [Pass { satellite: "A", rises: 0, path }])
  expect seconds_of(route, :slew(:catching_up)) == 50 and contacts(route) == [150]
}

test "priority decides an overlap, and the other pass gets what is left" {
  passes = [steady_pass("A", 100, 100, 100, 0), steady_pass("B", 150, 100, 130, 0)]
  (usual, high) = (Choice {}, Choice { priority: :high })
  expect contacts(plan_for(Dish {}, pose(0, 0), passes, [high, usual])) == [100, 40]
  expect contacts(plan_for(Dish {}, pose(0, 0), passes, [usual, high])) == [40, 100]
  expect contacts(plan_for(Dish {}, pose(0, 0), passes, [Choice { priority: :urgent }, high]))
    == [100, 40]
  expect contacts(plan_for(Dish {}, pose(0, 0), passes, [Choice { is_skipped: true }, usual]))
    == [0, 100]
}

test "of two passes that are exactly alike, only one gets each second" {
  twin = steady_pass("A", 100, 60, 100, 1)
  expect plan(pose(0, 0), [twin, twin]).total_contact(0) == 60
}

test "passes may be unsorted, over, or thousands of years away" {
  far = 250_000_000_000
  passes = [far, -100, 500].map(rises => steady_pass("A", rises, 60, 100, 1))
  expect contacts(plan(pose(0, 0), passes)) == [60, 0, 60]
}

test "a pass that's out of reach gets no contact, and the dish doesn't move for it" {
  dish = Dish { min_elevation: 20 * degree }
  expect plan_for(dish, pose(0, 20), [steady_pass("A", 9, 60, 0, 1)], [Choice {}]).steps.is_empty()
}

test "the dish waits at its upper limit for a satellite that climbs past it" {
  dish = Dish { max_elevation: 60 * degree }
  path = List.filled_by(61, at => sky(100, 70 - (at - 30).abs()))
  route = plan_for(dish, pose(100, 40), [Pass { satellite: "A", rises: 0, path }], [Choice {}])
  expect contacts(route) == [40] and route.pose_at(30) == pose(100, 60)
}
