import ./helpers { pose, sky }

// It turns from -90° to 450°, at 3° a second.
const usual = Dish {}

test "a direction has a pose for each way that the cables can be wound" {
  expect usual.poses_for(sky(180, 10)) == [pose(180, 10)]
  expect usual.poses_for(sky(90, 10)) == [pose(90, 10), pose(450, 10)]
  expect usual.poses_for(sky(270, 10)) == [pose(-90, 10), pose(270, 10)]
}

test "a direction that's out of reach has no pose" {
  narrow = Dish { min_rotation: 0, max_rotation: half_turn, min_elevation: 5 * degree }
  expect narrow.poses_for(each(sky(181, 10), sky(90, 4))).is_empty()
}

test "no allowed pose is overlooked" (dish: Dish, anywhere: Pose) {
  allowed = dish.nearest_allowed(anywhere)
  expect dish.poses_for(allowed.direction()).has(allowed)
}

test "the dish follows a satellite across north without swinging round" {
  expect usual.follow(pose(359, 10), sky(1, 11)) == pose(361, 11)
  expect usual.follow(pose(1, 10), sky(359, 11)) == pose(-1, 11)
}

test "the dish can't follow past its cables, or faster than it moves" {
  expect usual.follow(pose(449, 10), sky(91, 10)) is none
  expect usual.follow(pose(10, 10), each(sky(14, 10), sky(10, 14))) is none
  expect usual.follow(pose(10, 10), sky(13, 13)) == pose(13, 13)
}

test "a move takes as long as its slower axis, rounded up" {
  expect usual.seconds_between(pose(0, 0), pose(10, 3)) == 4
  expect usual.seconds_between(pose(0, 0), pose(10, 90)) == 30
}

test "a step stops at the limit" {
  expect usual.step_toward(pose(449, 10), pose(500, 0)) == pose(450, 7)
}

// These angles are in notches of 30°, so that paths often just touch a limit.
type Limit = Int where 0 <= it <= 20
type Swing = Int where -6 <= it <= 6
type Swings = List<Swing> where it.size <= 8

fn can_swing(rotation: Int, swings: [Swing], low: Int, high: Int) -> Bool {
  if not (low <= rotation <= high) { return false }
  swing = swings.first() else return true
  can_swing(rotation + swing, swings[1..], low, high)
    or (swing.abs() == 6 and can_swing(rotation - swing, swings[1..], low, high))
}

test "a path is short of cable just while no winding can follow the rest of it" (
  behind: Limit,
  ahead: Limit,
  first: Swing,
  swings: Swings,
) {
  dish = Dish { min_rotation: -behind * 30 * degree, max_rotation: ahead * 30 * degree }
  bearings = List.filled_by(swings.size + 1, at => first + swings[..at].sum(swing => Int(swing)))
  short = dish.seconds_short_of_cable(bearings.map(bearing => sky(bearing * 30, 10)))
  for at, bearing in bearings {
    fits = List
      .filled_by(behind + ahead + 1, notch => notch - behind)
      .any(start => (start - bearing) % 12 == 0 and can_swing(start, swings[at..], -behind, ahead))
    expect fits == (at >= short)
  }
}
