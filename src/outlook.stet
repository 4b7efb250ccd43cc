// Sums up a route in stretches of time, to show where each pass's seconds go.
part proofs/outlook

import ./dish { Dish, Pose, is_within_limits, is_within_speed, points_at }
import ./pass { Pass, Second }
import ./route { Activity, Route, is_heard_only_on_target, never_too_fast }

// What becomes of a second of a pass. If several share a cell on the screen, the last one listed is
// shown, so that a short stretch of trouble isn't hidden.
pub table Mark | label: Str {
  contact      | "contact"
  elsewhere    | "dish elsewhere"
  left_behind  | "can't catch up"
  out_of_reach | "out of reach"
  catching_up  | "catching up"
  unwinding    | "unwinding"
  too_fast     | "too fast"
}

pub data Stretch { mark: Mark, start: Second, end: Second }

// Consecutive steps that do the same thing for the same pass.
pub data Leg { pass: Size, activity: Activity, start: Second, end: Second, from: Pose, to: Pose }

// Each second of a leg is what the route makes of it, and no step is left out.
pub spec fn sum_up(legs: [Leg], route: Route) -> Bool {
  are_in_order(legs)
    and (every leg in legs { leg.agrees_with(route) })
    and every step in route.steps { cover(legs, step.time) }
}

pub fn legs_of(route: Route) -> List<Leg> {
  claim sum_up(result, route)

  var legs = List<Leg>()
  for at, step in route.steps {
    invariant are_in_order(legs)
    invariant every leg in legs { leg.agrees_with(route) }
    invariant every i in 0..at { cover(legs, route.steps[i].time) }
    invariant if at == 0 {
      legs.size == 0
    } else {
      legs.size > 0 and legs[legs.size - 1].end == route.steps[at - 1].time + 1
    }

    if legs.last() is some(leg)
        and (leg.pass, leg.activity, leg.end) == (step.pass, step.activity, step.time) {
      edit last = legs[legs.size - 1]
      (last.end, last.to) = (step.time + 1, step.to)
    } else {
      legs.push(Leg {
        pass: step.pass,
        activity: step.activity,
        start: step.time,
        end: step.time + 1,
        from: step.from,
        to: step.to,
      })
    }
  }

  legs
}

// Returns the legs that aren't over by `time`.
pub fn legs_from(legs: [Leg], time: Second) -> [Leg] {
  legs[legs.partition_point(leg => leg.end <= time)..]
}

// The end of the contact that's under way, or else the start of the next.
pub data Countdown { pass: Size, has_begun: Bool, until: Second }

// It runs to the very second at which what's heard changes, and is none if nothing more will be.
pub spec fn is_true_countdown(countdown: Countdown?, route: Route, now: Second) -> Bool {
  shown = countdown else return every time: Second { time < now or route.heard_at(time) is none }
  now < shown.until
    and (route.heard_at(shown.until) == shown.pass) != shown.has_begun
    and every time in now..shown.until {
      route.heard_at(time) == if shown.has_begun { shown.pass } else { none }
    }
}

pub fn countdown(legs: [Leg], now: Second) -> Countdown? {
  claim every route: Route {
    if sum_up(legs, route) { is_true_countdown(result, route, now) }
  }

  leg = try legs_from(legs, now).first_where(each => each.activity is :contact)
  has_begun = leg.start <= now
  Countdown { pass: leg.pass, has_begun, until: if has_begun { leg.end } else { leg.start } }
}

// No plan could have contact in any second of these.
pub spec fn are_obstacles(stretches: [Stretch], dish: Dish, pass: Pass) -> Bool {
  every stretch in stretches { is_obstacle(stretch, dish, pass) }
}

// Returns the stretches of the pass that the dish can't follow, whatever the plan is.
pub fn obstacles_in(dish: Dish, pass: Pass) -> List<Stretch> {
  claim are_obstacles(result, dish, pass)

  // Just those seconds are marked too fast in which a satellite within reach outruns the dish.
  claim every stretch in result { stretch.is_fair_on_speed(dish, pass) }
  claim every time in pass.rises..pass.rises + pass.path.size - 1 {
    if outruns(dish, pass, time) { has_second(result, time) }
  }

  var obstacles = List<Stretch>()
  is_reachable = pass.path.map(direction => not dish.poses_for(direction).is_empty())
  for at in 0..pass.path.size - 1 {
    time = pass.rises + at
    if not (is_reachable[at] and is_reachable[at + 1]) {
      extend(edit obstacles, :out_of_reach, time, time + 1)
    } else if dish.is_too_fast(pass.path[at], pass.path[at + 1]) {
      extend(edit obstacles, :too_fast, time, time + 1)
    }
  }

  obstacles
}

// Each second that's left of the pass has one mark, which is contact just if the route says so.
pub spec fn is_true_timeline(
  stretches: [Stretch],
  route: Route,
  position: Size,
  now: Second,
) -> Bool {
  route.passes.value.get(position) is some(pass)
    and fill(stretches, max(now, pass.rises), pass.rises + pass.path.size - 1)
    and every stretch in stretches { stretch.agrees_with(route, position) }
}

// Marks all that's left of the pass at this position, from `now` until it sets. If it
// `has_all_it_can`, then no other pass is to blame for what it misses.
pub fn timeline(
  route: Route,
  position: Size,
  obstacles: [Stretch],
  legs: [Leg],
  now: Second,
  has_all_it_can: Bool,
) -> List<Stretch> {
  require position < route.passes.value.size
  proved require sum_up(legs, route)
  proved require are_obstacles(obstacles, route.dish, route.passes.value[position])
  claim is_true_timeline(result, route, position, now)
  claim if has_all_it_can {
    every stretch in result { stretch.mark is not :elsewhere }
  }

  pass = route.passes.value[position]
  var stretches = List<Stretch>(), time = max(now, pass.rises)
  while time < pass.sets() {
    invariant fill(stretches, max(now, pass.rises), time) and time >= max(now, pass.rises)

    var (mark, end) =
      planned_mark(legs_from(legs, time).first(), position, time) else (Mark.elsewhere, pass.sets())
    if obstacles.get(obstacles.partition_point(each => each.end <= time)) is some(obstacle) {
      proof is_never_heard(obstacle, route, position)
      (mark, end) = if obstacle.start <= time {
        (obstacle.mark, obstacle.end)
      } else {
        (mark, min(end, obstacle.start))
      }
    }

    if mark is :elsewhere and has_all_it_can { mark = :left_behind }
    end = min(end, pass.sets())
    extend(edit stretches, mark, time, end)
    time = end
  }

  stretches
}

// Returns what the next leg means for the pass at `time`, and until when.
fn planned_mark(next: Leg?, position: Size, time: Second) -> (Mark, Second)? {
  leg = try next

  // A dish that has gone ahead to wait for this pass is still making up ground.
  if time < leg.start {
    return (if leg.pass == position { :catching_up } else { :elsewhere }, leg.start)
  }

  mark: Mark = match leg.activity {
    :slew(:unwinding) => :unwinding
    _ if leg.pass != position => :elsewhere
    :contact => :contact
    :slew(_) => :catching_up
  }

  (mark, leg.end)
}

fn extend(edit stretches: List<Stretch>, mark: Mark, start: Second, end: Second) {
  claim every time: Second {
    if start <= end and has_second(old stretches, time) { has_second(stretches, time) }
  }

  if stretches.last() is some(last) and last.mark == mark and last.end == start {
    stretches[stretches.size - 1].end = end
  } else {
    stretches.push(Stretch { mark, start, end })
  }
}

pub fn seconds_marked(stretches: [Stretch], mark: Mark) -> Int {
  stretches.sum(stretch => if stretch.mark == mark { stretch.end - stretch.start } else { 0 })
}

// Returns the mark that stands for the time from `start` to `end`, or none if that's all past.
pub fn mark_between(stretches: [Stretch], start: Second, end: Second) -> Mark? {
  // A cell that's shown as contact hides no second that isn't.
  claim if result == :contact
      and fill(stretches, stretches[0].start, stretches[stretches.size - 1].end) {
    every stretch in stretches {
      stretch.end <= start or end <= stretch.start or stretch.mark is :contact
    }
  }

  later = stretches[stretches.partition_point(stretch => stretch.end <= start)..]
  overlapping = later[..later.partition_point(stretch => stretch.start < end)]
  overlapping.max_by(stretch => Int(stretch.mark))?.mark
}
