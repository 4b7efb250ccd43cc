// The ways that a dish can follow a pass.
import ./dish { Dish, Pose }
import ./pass { Pass, Second }

// A stretch of a pass that the dish can follow without a break, with its cables wound one way.
// `poses` has its pose at each second from `first` on. A lane ends where the satellite sets, goes
// past a limit or outruns the dish.
pub data Lane { pass: Size, first: Second, poses: List<Pose> }

// Returns when the dish reaches the lane's last pose.
pub fn Lane.end(self) -> Second { @first + @poses.size - 1 }

pub fn Lane.pose_at(self, time: Second) -> Pose { @poses[time - @first] }

// Returns all the lanes of the pass at this position, in the order that they begin.
pub fn lanes_of(dish: Dish, pass: Pass, position: Size) -> List<Lane> {
  claim every lane in result { lane.pass == position }

  var lanes = List<Lane>(), growing = List<Size>()
  for at in 0..pass.path.size - 1 {
    time = pass.rises + at
    growing.retain(index => lanes[index].end() >= time)
    for from in dish.poses_for(pass.path[at]) {
      to = dish.follow(from, pass.path[at + 1]) else continue
      if growing.first_where(index => lanes[index].pose_at(time) == from) is some(index) {
        lanes[index].poses.push(to)
      } else {
        growing.push(lanes.size)
        lanes.push(Lane { pass: position, first: time, poses: [from, to] })
      }
    }
  }

  lanes
}

// Returns a time that `earliest_join` can't be before, with no search. At best, the lane comes
// toward the dish at the dish's own top speed.
pub fn Lane.join_not_before(self, dish: Dish, from: Pose, time: Second) -> Second {
  require time < @end()

  soonest = max(time, @first)
  max(soonest, (time + soonest + dish.seconds_between(from, @pose_at(soonest))).floor_div(2))
}

// Returns the first time that a dish which leaves `from` at `time` can be on the lane, with at
// least a second of it left to follow.
pub fn Lane.earliest_join(self, dish: Dish, from: Pose, time: Second) -> Second? {
  // A dish that can join at one second can follow to the next, so a binary search works.
  var low = max(time, @first), high = @end()
  while low < high {
    middle = low + (high - low) / 2
    if dish.seconds_between(from, @pose_at(middle)) <= middle - time {
      high = middle
    } else {
      low = middle + 1
    }
  }

  if low < @end() { low } else { none }
}
