import ./helpers { pose, steady_pass }

// The satellite is up from second 100 to 110, and goes from 358° across north to 8°.
fn route_from(from: Pose) -> Route {
  Route.new(Dish {}, Frozen.of([steady_pass("A", 100, 10, 358, 1)]), 0, from)
}

test "a slew runs at full speed, and then the dish holds still" {
  var route = route_from(pose(0, 0))
  route.slew(pose(10, 4), 0, :turning)
  expect route.steps.map(step => step.to) == [pose(3, 3), pose(6, 4), pose(9, 4), pose(10, 4)]
  expect route.pose_at(-5) == pose(0, 0) and route.pose_at(1) == pose(3, 3)
  expect route.pose_at(50) == pose(10, 4) and route.total_contact(0) == 0
}

test "a goal beyond the cables is followed only as far as the limit" {
  var route = route_from(pose(440, 0))
  route.slew(pose(900, -20), 0, :turning)
  expect route.final_pose() == pose(450, 0)
}

test "following the satellite across north is contact" {
  var route = route_from(pose(358, 10))
  for at in 0..10 { route.track(pose(359 + at, 10), 0, 100 + at) }
  expect route.total_contact(0) == 10 and route.final_pose() == pose(368, 10)
  expect route.total_contact(104) == 6 and route.contact_with(0, 104) == 6
}

test "the second in which the dish catches up isn't contact" {
  var route = route_from(pose(354, 10))
  for at in 0..3 { route.track(pose(359 + at, 10), 0, 100 + at) }
  expect route.steps.map(step => step.activity)
    == [:slew(:catching_up), :slew(:catching_up), :contact]
}

test "there's no contact before the satellite rises or after it sets" {
  var route = route_from(pose(358, 10))
  route.track(pose(358, 10), 0, 99)
  route.slew(pose(368, 10), 0, :turning)
  route.track(pose(368, 10), 0, 110)
  expect route.total_contact(0) == 0
}
