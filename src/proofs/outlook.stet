// The terms that the claims about legs and stretches are built from.
part of outlook

spec fn Leg.heard(self) -> Size? {
  if @activity is :contact { @pass } else { none }
}

// The legs are in order, and no two could be joined.
spec fn are_in_order(legs: [Leg]) -> Bool {
  (every leg in legs { leg.start < leg.end })
    and (every i in 0..legs.size {
      every j in i + 1..legs.size { legs[i].end <= legs[j].start }
    })
    and every i in 1..legs.size {
      legs[i - 1].end < legs[i].start
        or legs[i - 1].pass != legs[i].pass
        or legs[i - 1].activity != legs[i].activity
    }
}

spec fn Leg.agrees_with(self, route: Route) -> Bool {
  every time in @start..@end { route.heard_at(time) == @heard() }
}

spec fn cover(legs: [Leg], time: Int) -> Bool {
  any i in 0..legs.size { legs[i].start <= time < legs[i].end }
}

spec fn is_obstacle(stretch: Stretch, dish: Dish, pass: Pass) -> Bool {
  stretch.mark is not :contact
    and every time in stretch.start..stretch.end { not can_follow(dish, pass, time) }
}

// Some allowed move keeps the dish on the satellite for the second that begins at `time`.
spec fn can_follow(dish: Dish, pass: Pass, time: Int) -> Bool {
  at = time - pass.rises
  if not (0 <= at < pass.path.size - 1) { return false }
  any from: Pose {
    any to: Pose {
      points_at(from, pass.path[at])
        and points_at(to, pass.path[at + 1])
        and is_within_limits(dish, from)
        and is_within_limits(dish, to)
        and is_within_speed(dish, from, to, 1)
    }
  }
}

spec fn outruns(dish: Dish, pass: Pass, time: Int) -> Bool {
  at = time - pass.rises
  0 <= at < pass.path.size - 1
    and not dish.poses_for(pass.path[at]).is_empty()
    and not dish.poses_for(pass.path[at + 1]).is_empty()
    and dish.is_too_fast(pass.path[at], pass.path[at + 1])
}

spec fn Stretch.is_fair_on_speed(self, dish: Dish, pass: Pass) -> Bool {
  @start < @end and every time in @start..@end { (@mark is :too_fast) == outruns(dish, pass, time) }
}

spec fn has_second(stretches: [Stretch], time: Int) -> Bool {
  any i in 0..stretches.size { stretches[i].start <= time < stretches[i].end }
}

proof fn is_never_heard(obstacle: Stretch, route: Route, position: Size) {
  require position < route.passes.value.size
  require is_obstacle(obstacle, route.dish, route.passes.value[position])
  claim every time in obstacle.start..obstacle.end { route.heard_at(time) != position } by {
    // If it were heard, the route's own move would be one that follows the satellite.
    if route.heard_at(time) == position {
      is_heard_only_on_target(route, time, position)
      never_too_fast(route, time)
    }
  }
}

// The stretches run from `start` to `end`, with no gap or overlap.
spec fn fill(stretches: [Stretch], start: Int, end: Int) -> Bool {
  (every stretch in stretches { stretch.start < stretch.end })
    and (every i in 1..stretches.size { stretches[i - 1].end == stretches[i].start })
    and if stretches.size == 0 {
      end <= start
    } else {
      stretches[0].start == start and stretches[stretches.size - 1].end == end
    }
}

spec fn Stretch.agrees_with(self, route: Route, position: Size) -> Bool {
  every time in @start..@end { (@mark is :contact) == (route.heard_at(time) == position) }
}
