import ./angle { degree }
import ./helpers { pose, sky, steady_pass }

// Returns the times and the rotations at which each lane begins and ends.
fn outline(pass: Pass) -> List<Text> {
  lanes_of(Dish {}, pass, 0).map(lane => {
    (from, to) = (lane.poses[0].rotation, lane.pose_at(lane.end()).rotation)
    "{lane.first}-{lane.end()}s: {from / degree} to {to / degree}"
  })
}

test "a pass across north has an unbroken lane for each winding" {
  expect outline(steady_pass("A", 0, 40, 340, 1)) == ["0-40s: -20 to 20", "0-40s: 340 to 380"]
}

test "a lane ends where the cables run out, and another begins where they allow" {
  expect outline(steady_pass("A", 0, 200, 80, 1))
    == ["0-200s: 80 to 280", "0-10s: 440 to 450", "190-200s: -90 to -80"]
}

test "a stretch that's too fast splits a lane" {
  path = [sky(100, 80), sky(102, 80), sky(150, 80), sky(200, 80), sky(202, 80)]
  expect outline(Pass { satellite: "A", rises: 0, path })
    == ["0-1s: 100 to 102", "3-4s: 200 to 202"]
}

type Rate = Int where -3 <= it <= 3

test "the quick bound is never later than the real join" (rotation: u8, rate: Rate, time: u8) {
  for lane in lanes_of(Dish {}, steady_pass("A", 50, 220, 120, rate), 0) {
    joins = lane.earliest_join(Dish {}, pose(rotation, 0), time) else continue
    expect lane.join_not_before(Dish {}, pose(rotation, 0), time) <= joins
  }
}

test "a lane is joined as soon as the dish can get there" {
  lane = lanes_of(Dish {}, steady_pass("A", 100, 20, 120, 1), 0)[0]
  expect lane.earliest_join(Dish {}, pose(0, 0), 0) == 100
  expect lane.earliest_join(Dish {}, pose(110, 10), 100) == 5 + 100
  expect lane.earliest_join(Dish {}, pose(80, 10), 100) is none
  expect lane.earliest_join(Dish {}, pose(140, 10), each(120, 121)) is none
}
