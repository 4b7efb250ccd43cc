// The dish's planned movement, second by second.
//
// The planner only says where to head. This module makes each move and decides which seconds are
// contact, so a mistake in the planner can cost contact but can't harm the dish or overstate it.
part proofs/route

import ./angle { short_turn }
import ./dish { Dish, Pose, is_within_limits, is_within_speed, points_at }
import ./pass { Pass, Second }

// Why the dish is on its way to a satellite, and not following it.
pub type Slew =
  | turning      // to meet it
  | unwinding    // more than half a turn, because the cables block the short way
  | catching_up  // with a satellite that got ahead

pub type Activity = contact | slew(Slew)

// The second that begins at `time`, which is spent on the pass at position `pass`.
pub data Step { time: Second, from: Pose, to: Pose, pass: Size, activity: Activity }

// The dish starts at `origin`, and holds still in any second that has no step.
pub type Route {
  pub readonly dish: Dish,
  pub readonly passes: Frozen<List<Pass>>,
  pub readonly start: Second,
  pub readonly origin: Pose,
  pub readonly steps: List<Step> = [],
}
  // The dish stays within its limits and its speed.
  claim is_within_limits(@dish, @origin)
  claim every step in @steps {
    is_within_limits(@dish, step.to) and is_within_speed(@dish, step.from, step.to, 1)
  }

  // It never jumps, and no second is spent twice.
  claim if @steps.size > 0 { @steps[0].from == @origin and @steps[0].time >= @start }
  claim every i in 1..@steps.size {
    @steps[i].from == @steps[i - 1].to and @steps[i].time > @steps[i - 1].time
  }

  // Contact is only counted while the dish stays on the satellite.
  claim every step in @steps {
    step.pass < @passes.value.size
      and (step.activity is not :contact or follows(step, @passes.value[step.pass]))
  }

// The dish is on the satellite at both ends of the second, and took the short way between them.
spec fn follows(step: Step, pass: Pass) -> Bool {
  at = step.time - pass.rises
  0 <= at < pass.path.size - 1
    and points_at(step.from, pass.path[at])
    and points_at(step.to, pass.path[at + 1])
    and step.to.rotation - step.from.rotation
      == short_turn(pass.path[at].bearing, pass.path[at + 1].bearing)
}

pub fn Route.new(dish: Dish, take passes: Frozen<List<Pass>>, start: Second, from: Pose) -> Route {
  Route { dish, passes, start, origin: dish.nearest_allowed(from) }
}

// Returns the first second after the last step.
pub fn Route.end(self) -> Second {
  if @steps.last() is some(step) { step.time + 1 } else { @start }
}

pub fn Route.final_pose(self) -> Pose { @steps.last()?.to else @origin }

// Heads for `goal` at full speed until the dish is there. None of that is contact.
pub fn Route.slew(edit self, goal: Pose, pass: Size, reason: Slew) {
  require pass < @passes.value.size
  claim @contact_steps() == (old self).contact_steps()
  claim only_adds(old @steps, @steps, pass)

  for _ in 0..@dish.seconds_between(@final_pose(), @dish.nearest_allowed(goal)) {
    from = @final_pose()
    to = @dish.step_toward(from, goal)
    @steps.push(Step { time: @end(), from, to, pass, activity: :slew(reason) })
  }
}

// Spends the second that begins at `time` heading for `goal`. It's contact if that keeps the dish
// on the satellite throughout.
pub fn Route.track(edit self, goal: Pose, pass: Size, time: Second) {
  require pass < @passes.value.size and time >= @end()
  claim @steps.size == (old @steps).size + 1 and only_adds(old @steps, @steps, pass)
  claim (@steps[@steps.size - 1].activity is :contact)
    == follows(@steps[@steps.size - 1], @passes.value[pass])

  from = @final_pose()
  to = @dish.step_toward(from, goal)
  target = @passes.value[pass]
  stays_on = target.direction_at(time) == from.direction()
    and target.direction_at(time + 1) == to.direction()
  activity: Activity = if stays_on { :contact } else { :slew(:catching_up) }
  @steps.push(Step { time, from, to, pass, activity })
}

// The earlier steps are as they were, and any new ones are for this pass.
spec fn only_adds(before: [Step], after: [Step], pass: Size) -> Bool {
  before.size <= after.size and every i in 0..after.size {
    if i < before.size { after[i] == before[i] } else { after[i].pass == pass }
  }
}

spec fn Route.contact_steps(self) -> Int { @steps.count(step => step.activity is :contact) }

// Returns how many steps begin before `time`.
fn Route.steps_before(self, time: Second) -> Size {
  claim result <= @steps.size
  claim every i in 0..@steps.size { (i < result) == (@steps[i].time < time) }

  @steps.partition_point(step => step.time < time)
}

pub fn Route.pose_at(self, time: Second) -> Pose {
  claim is_within_limits(@dish, result)
  claim if time <= @start { result == @origin }

  done = @steps_before(time)
  if done == 0 { @origin } else { @steps[done - 1].to }
}

// Returns none if the dish holds still in the second that begins at `time`.
pub fn Route.step_at(self, time: Second) -> Step? {
  claim @heard_at(time) == if result?.activity == :contact { result?.pass } else { none }

  step = try @steps.get(@steps_before(time))
  if step.time == time { step } else { none }
}

pub proof fn never_too_fast(route: Route, time: Second) {
  require time < Int.max_value()
  claim is_within_speed(route.dish, route.pose_at(time), route.pose_at(time + 1), 1)
}

pub proof fn never_too_far(route: Route, from: Second, to: Second) {
  require from <= to
  decreases to - from
  claim is_within_speed(route.dish, route.pose_at(from), route.pose_at(to), to - from)

  if from < to { never_too_far(route, from, to - 1) }
}

// The pass that has contact in the second that begins at `time`, if any does.
pub spec fn Route.heard_at(self, time: Int) -> Size? { heard_in(@steps, time) }

spec fn heard_in(steps: [Step], time: Int) -> Size? {
  opaque

  claim if result is some(pass) {
    any step in steps {
      step.time == time and step.activity is :contact and step.pass == pass
    }
  } else {
    every step in steps { step.time != time or step.activity is not :contact }
  }

  at = steps.find_where(step => step.time == time and step.activity is :contact) else return none
  steps[at].pass
}

// In such a second, the dish that the operator is shown really is on that satellite.
pub proof fn is_heard_only_on_target(route: Route, time: Second, position: Size) {
  require time < Int.max_value() and route.heard_at(time) == position
  claim route.passes.value.get(position) is some(pass)
    and 0 <= time - pass.rises < pass.path.size - 1
    and points_at(route.pose_at(time), pass.path[time - pass.rises])
    and points_at(route.pose_at(time + 1), pass.path[time - pass.rises + 1])
}

// Returns the seconds of contact from `now` on, with all of the passes.
pub fn Route.total_contact(self, now: Second) -> Size {
  // It's a count of the clock's seconds, so none is counted twice.
  claim every end in max(now, @end())..Int.max_value() {
    result == seconds_heard(@steps, now, end)
  } by {
    counts_seconds(@steps, now, end)
  }

  // The header's total is the sum of the list's column.
  claim result == range_list(0, @passes.value.size).sum(
    pass => @steps.count(
      step => step.time >= now and step.pass == pass and step.activity is :contact
    )
  ) by {
    counts_by_pass(@steps, now, @passes.value.size)
  }

  @steps.count(step => step.time >= now and step.activity is :contact)
}

// Returns the seconds of contact with one pass from `now` on.
pub fn Route.contact_with(self, pass: Size, now: Second) -> Size {
  require pass < @passes.value.size
  claim result == @steps.count(step => is_contact_with(step, pass, now))

  // Only the steps between the pass's rise and its set can count.
  first = @steps_before(max(now, @passes.value[pass].rises))
  end = max(first, @steps_before(@passes.value[pass].sets()))
  proof count_window(@steps, first, end, step => is_contact_with(step, pass, now))
  @steps[first..end].count(step => is_contact_with(step, pass, now))
}

fn is_contact_with(step: Step, pass: Size, now: Second) -> Bool {
  step.time >= now and step.pass == pass and step.activity is :contact
}
