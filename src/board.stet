// The state of the board, and what the operator can do to it. There are no ports here, so the
// caller says what time it is.
part board/figures, board/list, board/reports, board/tables, board/verdicts, board/warnings

import ./angle { Decimals, all_decimals }
import ./dish { Dish, Pose, is_within_limits, is_within_speed }
import ./feed { Controller, Feed, Health }
import ./findings { Findings, Verdict }
import ./outlook { Countdown, Leg, Stretch }
import ./pass { Change, Choice, Pass, Second }
import ./plan { Plan }
import ./pointing { Pointing, Stop, Write, keeps_to_speed }
import ./pointing_table { Row }
import ./report { Report, is_on_route, is_possible }
import ./rounding
import ./route { Route, never_too_far }
import ./timing { FineTime, Timing }

pub type Board {
  pub readonly now: Second,
  pub readonly plan: Plan,
  // The position of the pass that the operator last moved to, which may have set since.
  cursor: Size = 0,
  pub readonly controller: Controller = :counts_turns,
  // How many the controller takes in its table.
  decimals: Decimals,
  // The dish as the operator described it, which may be faster than its table lets it go.
  real_dish: Dish,
  // This is none if the operator has no reports to give us.
  feed: Feed? = none,
  timing: Timing,
  findings: Findings = Findings.new(),
  // This is none unless the plan is handed to the dish's controller.
  pub readonly pointing: Pointing? = none,
}
  // The plan has begun, so only a report from the past is allowed time to get to its start.
  claim @plan.route.start <= @now

  // Only the command line says what kind of controller it is.
  claim if @feed is some(feed) { feed.controller == @controller }
  claim every pub method { @controller == old @controller }
  claim every pub method { @decimals == old @decimals and @real_dish == old @real_dish }

  // Reports are timed by the board's clock, and no key changes their ages.
  claim @timing.now() == @now and @timing.stamp() == @feed?.latest?.time
  claim every pub method except [advance_to, receive] { @timing == old @timing }

  // Every plan is slow enough to be rounded.
  claim rounding.is_slowed_from(@plan.route.dish, @real_dish, @decimals)

  // Only the operator changes the choices.
  claim every pub method except [choose, reload] { @plan.choices == old @plan.choices }
  claim every pub method except [reload] { @plan.route.passes == old @plan.route.passes }

  // Planning holds up the screen, so a key that changes no choice leaves the plan alone.
  claim every pub method except [advance_to, receive, reload, next_winding] {
    @plan.choices != old @plan.choices or @plan.route == old @plan.route
  }

  // Each plan takes over from the last: only time, reports and a new winding move the dish.
  claim every pub method { @dish() == (old self).dish() }
  claim every pub method except [advance_to] { @now == old @now }
  claim every pub method except [advance_to, receive, next_winding] {
    @planned_pose() == (old self).planned_pose()
  }

  // Only a report or a new winding gets a verdict, and "Off plan" lasts at most five seconds.
  claim every pub method except [receive, next_winding] { @findings.report == old @findings.report }
  claim every pub method except [receive, next_winding] {
    @findings.is_trailing == old @findings.is_trailing
  }
  claim if @findings.strayed_at is some(time) { 0 <= @now - time < 5 }

  // The plan always has the dish where the controller does, and no change to it goes unnoticed.
  claim if @pointing is some(pointing) {
    pointing.suits(@plan.route.dish)
      and pointing.pose_at(@now) == @plan.route.value.pose_at(@now)
      and pointing.knows_of(@plan.route)
  }

  // Planning doesn't change what the dish is following, and only `g` ends the operator's stop.
  claim every pub method except [start_pointing, advance_to, receive, next_winding, note_write] {
    @pointing?.course == (old self).pointing?.course
      and @pointing?.past == (old self).pointing?.past
  }

  claim every pub method except [start_pointing, set_held] {
    @pointing?.is_held == (old self).pointing?.is_held
  }

// The passes have to be in the order that they rise.
pub fn Board.new(
  dish: Dish,
  take passes: List<Pass>,
  from: Pose,
  now: Second,
  controller: Controller = :counts_turns,
  decimals: Decimals = all_decimals,
) -> Board {
  claim result.real_dish == dish and result.planned_pose() == dish.nearest_allowed(from)
  claim result.controller == controller and result.decimals == decimals

  choices = passes.map(_ => Choice {})
  plan = Plan.new(rounding.slowed(dish, decimals), passes, choices, from, now)
  Board { now, plan, controller, decimals, real_dish: dish, timing: Timing.new(now) }
}

// Replaces the passes with newer predictions. Those shift a little, so a pass keeps the operator's
// choices and the selection if it overlaps an old pass of the same satellite.
pub fn Board.reload(edit self, take passes: List<Pass>) {
  claim @plan.route.passes.value == old passes
  claim every at, pass in @plan.route.passes.value {
    @plan.choices[at].is_skipped == any was, earlier in (old self).plan.route.passes.value {
      earlier.is_same_as(pass) and (old self).plan.choices[was].is_skipped
    }
  }

  choices = passes.map(pass => pass.inherited_choice(@plan.route.passes.value, @plan.choices))
  selected = @selected().map(position => copy @pass(position))
  @plan = Plan.new(@dish(), passes, choices, @planned_pose(), @now)
  if edit @pointing is some(pointing) { pointing.note_new_plan() }
  if selected is some(pass) { @select_same_as(pass) } else { @select(0) }
}

// Returns the dish that's planned for. Its limits are the real ones.
pub fn Board.dish(self) -> Dish { @plan.route.dish }

pub fn Board.pass(self, position: Size) -> read Pass { @plan.route.passes.value[position] }

pub fn Board.planned_pose(self) -> Pose {
  claim is_within_limits(@dish(), result)

  @plan.route.value.pose_at(@now)
}

pub fn Board.advance_to(edit self, now: Second, fine: FineTime = FineTime {}) {
  claim @now == now
  claim is_within_speed(@dish(), (old self).planned_pose(), @planned_pose(), max(now - old @now, 0))
  claim if now >= old @now { @pointing?.course == (old self).pointing?.course }

  // The claim that silence doesn't stop the dish too soon rests on this record of the clocks.
  claim @timing.has_advanced(old @timing, now, fine)

  // Whatever the clock does, it never gets a report trusted, or a stopped dish started.
  claim (old self).is_report_trusted() or not @is_report_trusted()
  claim (old self).may_go() or not @may_go()

  // The last seven seconds of the tables are kept, and nothing that was forgotten comes back.
  claim if now >= old @now and @pointing is some(after) and (old self).pointing is some(earlier) {
    every time: Second {
      if time >= now - 7 { after.recall(time, now) == earlier.recall(time, old @now) }
    }
  }

  proof never_too_far(@plan.route.value, @now, max(now, @now))
  if @pointing is some(before) {
    proof keeps_to_speed(before, @dish(), @now, max(now, @now))
  }

  // A clock that's set back doesn't take the dish back along its route.
  if now < @now {
    @plan.reroute(@planned_pose(), now)
    if edit @pointing is some(pointing) { pointing.set_clock_back(@now, now) }
  } else if edit @pointing is some(pointing) {
    pointing.advance(@now, now)

    // Late reports are compared with the plan, so its last few seconds have to be right too.
    take_over(edit @plan, edit pointing, max(@now, now - timing.fresh_seconds), now)
  }

  @now = now
  @timing.advance_to(now, fine)
  @findings.advance_to(now)
}

// Plans again from where the controller has the dish, unless it has kept to this plan since then.
fn take_over(edit plan: Plan, edit pointing: Pointing, since: Second, now: Second) {
  proved require since <= now and pointing.suits(plan.route.dish) and pointing.knows_of(plan.route)

  // The two end up agreeing, and it's only the plan that gives way.
  claim pointing.pose_at(now) == plan.route.value.pose_at(now) and pointing.knows_of(plan.route)
  claim plan.has_search_of(old plan)
  claim plan.route == old plan.route
    or (plan.route.start == now and plan.route.origin == pointing.pose_at(now))
  claim pointing.course == old pointing.course and pointing.past == old pointing.past
  claim pointing.is_held == old pointing.is_held

  if any time in since..=now { pointing.pose_at(time) != plan.route.value.pose_at(time) } {
    plan.reroute(pointing.pose_at(now), now)
    pointing.note_new_plan()
  }
}
