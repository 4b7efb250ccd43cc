// The state of the board, and what the operator can do to it. There are no ports here, so the
// caller says what time it is.
import ./angle { Decimals, Elevation, all_decimals }
import ./dish { Dish, Pose, is_within_limits, is_within_speed }
import ./feed { Controller, Feed, Health, Report, is_on_route, is_possible }
import ./outlook { Countdown, Leg, Stretch }
import ./pass { Choice, Pass, Second, is_wanted }
import ./plan { Plan }
import ./pointing { Pointing, Stop, Write, keeps_to_speed }
import ./pointing_table { Row }
import ./rounding
import ./route { Route, never_too_far }
import ./timing { FineTime, Timing }

// How long the board goes on saying that the dish has left the plan.
const stray_notice_seconds = 5

// The dish is stopped once its last trusted report is older than this many seconds.
const longest_silence = 30

pub type Board {
  pub readonly now: Second,
  pub readonly plan: Plan,
  // The position of the pass that the operator last moved to, which may have set since.
  cursor: Size = 0,
  pub readonly controller: Controller = :counts_turns,
  // How many the controller takes in its table.
  decimals: Decimals,
  // The dish as the operator described it, which may be faster than its table lets it go.
  real_dish: Dish,
  // This is none if the operator has no reports to give us.
  feed: Feed? = none,
  timing: Timing,
  // The last report that was compared with the plan.
  used_report: Report? = none,
  // When a report last made us plan again.
  strayed_at: Second? = none,
  // Whether `used_report` was off the plan, but only trailed the tables.
  is_trailing: Bool = false,
  // This is none unless the plan is handed to the dish's controller.
  pub readonly pointing: Pointing? = none,
}
  // The plan has begun, so only a report from the past is allowed time to get to its start.
  claim @plan.route.start <= @now

  // Only the command line says what kind of controller it is.
  claim if @feed is some(feed) { feed.controller == @controller }
  claim every pub method { @controller == old @controller }
  claim every pub method { @decimals == old @decimals and @real_dish == old @real_dish }

  // Reports are timed by the board's clock, and no key changes their ages.
  claim @timing.now() == @now and @timing.stamp() == @feed?.latest?.time
  claim every pub method except [advance_to, receive] { @timing == old @timing }

  // Every plan is slow enough to be rounded.
  claim rounding.is_slowed_from(@plan.route.dish, @real_dish, @decimals)

  // Only the operator changes the choices.
  claim every pub method except [toggle_skip, raise, lower, reload] {
    @plan.choices == old @plan.choices
  }
  claim every pub method except [reload] { @plan.route.passes == old @plan.route.passes }

  // Planning holds up the screen, so a key that changes no choice leaves the plan alone.
  claim every pub method except [advance_to, receive, reload, next_winding] {
    @plan.choices != old @plan.choices or @plan.route == old @plan.route
  }

  // Each plan takes over from the last: only time, reports and a new winding move the dish.
  claim every pub method { @dish() == (old self).dish() }
  claim every pub method except [advance_to] { @now == old @now }
  claim every pub method except [receive, next_winding] { @used_report == old @used_report }
  claim every pub method except [receive, next_winding] { @is_trailing == old @is_trailing }
  claim every pub method except [advance_to, receive, next_winding] {
    @planned_pose() == (old self).planned_pose()
  }

  // The plan always has the dish where the controller does, and no change to it goes unnoticed.
  claim if @pointing is some(pointing) {
    pointing.suits(@plan.route.dish)
      and pointing.pose_at(@now) == @plan.route.value.pose_at(@now)
      and pointing.knows_of(@plan.route)
  }

  // Planning doesn't change what the dish is following, and only `g` ends the operator's stop.
  claim every pub method except [start_pointing, advance_to, receive, next_winding, note_write] {
    @pointing?.course == (old self).pointing?.course
      and @pointing?.past == (old self).pointing?.past
  }

  claim every pub method except [start_pointing, set_held] {
    @pointing?.is_held == (old self).pointing?.is_held
  }

// The passes have to be in the order that they rise.
pub fn Board.new(
  dish: Dish,
  take passes: List<Pass>,
  from: Pose,
  now: Second,
  controller: Controller = :counts_turns,
  decimals: Decimals = all_decimals,
) -> Board {
  claim result.real_dish == dish and result.planned_pose() == dish.nearest_allowed(from)
  claim result.controller == controller and result.decimals == decimals

  choices = passes.map(_ => Choice {})
  plan = Plan.new(rounding.slowed(dish, decimals), passes, choices, from, now)
  Board { now, plan, controller, decimals, real_dish: dish, timing: Timing.new(now) }
}

// Replaces the passes with newer predictions. Those shift a little, so a pass keeps the operator's
// choices and the selection if it overlaps an old pass of the same satellite.
pub fn Board.reload(edit self, take passes: List<Pass>) {
  claim @plan.route.passes.value == old passes
  claim every at, pass in @plan.route.passes.value {
    @plan.choices[at].is_skipped == any was, earlier in (old self).plan.route.passes.value {
      earlier.is_same_as(pass) and (old self).plan.choices[was].is_skipped
    }
  }

  choices = passes.map(pass => pass.inherited_choice(@plan.route.passes.value, @plan.choices))
  selected = @selected().map(position => copy @pass(position))
  @plan = Plan.new(@dish(), passes, choices, @planned_pose(), @now)
  if edit @pointing is some(pointing) { pointing.note_new_plan() }
  if selected is some(pass) { @select_same_as(pass) }
}

// Returns the dish that's planned for. Its limits are the real ones.
pub fn Board.dish(self) -> Dish { @plan.route.dish }

pub fn Board.pass(self, position: Size) -> read Pass { @plan.route.passes.value[position] }

pub fn Board.planned_pose(self) -> Pose {
  claim is_within_limits(@dish(), result)

  @plan.route.value.pose_at(@now)
}

// Returns what the dish is doing now, if anything, and all that it does later.
pub fn Board.legs_ahead(self) -> [Leg] { outlook.legs_from(@plan.legs.value, @now) }

pub fn Board.countdown(self) -> Countdown? {
  claim outlook.is_true_countdown(result, @plan.route.value, @now)

  outlook.countdown(@plan.legs.value, @now)
}

// Returns the legs that are still to be done for one pass.
pub fn Board.legs_for(self, position: Size) -> List<Leg> {
  (ahead, sets) = (@legs_ahead(), @pass(position).sets())
  ahead[..ahead.partition_point(leg => leg.start < sets)].filter(leg => leg.pass == position)
}

pub fn Board.timeline(self, position: Size) -> List<Stretch> {
  claim outlook.is_true_timeline(result, @plan.route.value, position, @now)

  obstacles = @plan.profiles.value[position].obstacles
  has_all_it_can = @plan.has_all_it_can.value[position]
  outlook.timeline(@plan.route.value, position, obstacles, @plan.legs.value, @now, has_all_it_can)
}

// Returns whether the rest of the pass fits the rotation limits on no winding.
pub fn Board.is_short_of_cable(self, position: Size) -> Bool {
  max(@now - @pass(position).rises, 0) < @plan.profiles.value[position].seconds_short_of_cable
}

// Returns the positions of the passes that haven't set.
pub fn Board.listed(self) -> List<Size> {
  List
    .filled_by(@plan.choices.size, position => Size(position))
    .filter(position => @pass(position).sets() > @now)
}

// Returns whether the pass at this position is a prediction of that one, and hasn't set.
pub fn Board.lists_at(self, position: Size, pass: Pass) -> Bool {
  @pass(position).is_same_as(pass) and @pass(position).sets() > @now
}

// Once the selected pass has set, this is the next one that's listed, or else the last.
pub fn Board.selected(self) -> Size? {
  claim if result is some(position) { position < @plan.choices.size }
  claim if @cursor < @plan.choices.size and @pass(@cursor).sets() > @now { result == @cursor }

  for position in @cursor..@plan.choices.size {
    if @pass(position).sets() > @now { return position }
  }

  @listed().last()
}

pub fn Board.select(edit self, position: Size) { @cursor = position }

// Selects our prediction of this pass, or the first pass if we have none.
pub fn Board.select_same_as(edit self, pass: Pass) {
  @cursor = @plan.route.passes.value.find_where(each => each.is_same_as(pass)) else 0
}

pub fn Board.advance_to(edit self, now: Second, fine: FineTime = FineTime {}) {
  claim @now == now
  claim is_within_speed(@dish(), (old self).planned_pose(), @planned_pose(), max(now - old @now, 0))
  claim if now >= old @now { @pointing?.course == (old self).pointing?.course }

  // Whatever the clock does, it never gets a report trusted, or a stopped dish started.
  claim (old self).is_report_trusted() or not @is_report_trusted()
  claim (old self).may_go() or not @may_go()

  // The last seven seconds of the tables are kept, and nothing that was forgotten comes back.
  claim if now >= old @now and @pointing is some(after) and (old self).pointing is some(earlier) {
    every time: Second {
      if time >= now - 7 { after.recall(time, now) == earlier.recall(time, old @now) }
    }
  }

  proof never_too_far(@plan.route.value, @now, max(now, @now))
  if @pointing is some(before) {
    proof keeps_to_speed(before, @dish(), @now, max(now, @now))
  }

  // A clock that's set back doesn't take the dish back along its route.
  if now < @now {
    @plan.reroute(@planned_pose(), now)
    if edit @pointing is some(pointing) { pointing.set_clock_back(@now, now) }
  } else if edit @pointing is some(pointing) {
    pointing.advance(@now, now)

    // Late reports are compared with the plan, so it has to be right about the last few seconds
    // too.
    take_over(edit @plan, edit pointing, max(@now, now - feed.fresh_seconds), now)
  }

  @now = now
  @timing.advance_to(now, fine)

  // A warning that has ended doesn't come back with the clock.
  if @strayed_at is some(time) and not (0 <= now - time < stray_notice_seconds) {
    @strayed_at = none
  }
}

// Plans again from where the controller has the dish, unless it has kept to this plan since then.
fn take_over(edit plan: Plan, edit pointing: Pointing, since: Second, now: Second) {
  proved require since <= now and pointing.suits(plan.route.dish) and pointing.knows_of(plan.route)

  if any time in since..=now { pointing.pose_at(time) != plan.route.value.pose_at(time) } {
    plan.reroute(pointing.pose_at(now), now)
    pointing.note_new_plan()
  }
}

// Takes the dish to be where this has it, and brings the plan into line.
fn Board.go_by(edit self, take pointing: Pointing) {
  proved require pointing.suits(@plan.route.dish) and pointing.knows_of(@plan.route)

  take_over(edit @plan, edit pointing, @now, @now)
  @pointing = pointing
}

// From now on, the plan is handed to the controller, whose table is the header alone so far.
pub fn Board.start_pointing(edit self) { @pointing = Pointing.new(@planned_pose(), @now) }

// Stops the dish for the operator, or ends that stop.
pub fn Board.set_held(edit self, is_held: Bool) {
  claim @pointing?.is_held == (old self).pointing.map(_ => is_held)

  if edit @pointing is some(pointing) { pointing.set_held(is_held) }
}

// Returns why the dish should be stopped, whether or not the controller has been told yet.
pub fn Board.reason_to_stop(self) -> Stop? {
  claim (result == :by_operator) == (@pointing?.is_held == true)
  claim (result is none) == (@pointing is none or @may_go())

  pointing = try @pointing
  if pointing.is_held { return :by_operator }

  feed = @feed else return :by_reports
  silence = @timing.silence() else return :by_reports
  if feed.is_unsafe_to_move(@dish()) or silence > longest_silence { return :by_reports }
  none
}

spec fn Board.may_go(self) -> Bool {
  @pointing is some(pointing)
    and not pointing.is_held
    and @timing.silence() is some(seconds)
    and seconds <= 30
    and @feed is some(feed)
    and feed.allows_moving(@plan.route.dish)
}

pub fn Board.is_table_due(self) -> Bool {
  // Otherwise the controller has the stop or this very plan, unless there's a failure to warn of.
  claim if not result and @pointing is some(handed) and handed.failure() is none {
    if handed.sent() is some(sent) {
      @may_go() and sent.route == @plan.route and 590 < sent.end - @now <= 600
    } else {
      not @may_go()
    }
  }

  @pointing is some(pointing) and pointing.is_write_due(@now, has_rows: @reason_to_stop() is none)
}

fn Board.table_rows(self) -> List<Row> {
  claim if @pointing is some(pointing) {
    if @may_go() {
      pointing_table.are_rows_of(result, @plan.route.value, @now, @decimals)
        and rounding.is_rounded_from(result[0].pose, pointing.pose_at(@now), @dish(), @decimals)
    } else {
      result.is_empty()
    }
  }

  if @reason_to_stop() is none {
    pointing_table.rows_of(@plan.route.value, @now, @decimals)
  } else {
    []
  }
}

// Returns what the controller's table should hold now.
pub fn Board.table_text(self) -> Text {
  pointing_table.to_csv(@table_rows(), @plan.route.passes.value, @controller, @decimals)
}

// The caller has just written `table_text`, or failed to.
pub fn Board.note_write(edit self, take failure: Text?) {
  // The dish is taken to do just what the last table that was written says.
  claim if old failure is not none { @pointing?.course == (old self).pointing?.course }
  claim if old failure is none and @pointing is some(handed) {
    every time in @now..Int.max_value() {
      handed.pose_at(time)
        == @plan.route.value.pose_at(if @may_go() { min(time, @now + 600) } else { @now })
    }
  }

  // The range that a report may trail runs across tables, but not across a stop.
  claim if @pointing is some(handed) {
    if old failure is none and not @may_go() {
      handed.past.is_empty()
    } else {
      handed.past == (old self).pointing?.past
    }
  }

  write = Write { time: @now, had_rows: @reason_to_stop() is none, failure }
  if edit @pointing is some(pointing) { pointing.note_write(write, @plan.route) }
}

pub fn Board.report(self) -> Report? { (try @feed).latest }

pub fn Board.feed_health(self) -> Health? { (try @feed).health(@dish(), @timing.report_age()) }

pub fn Board.is_off_plan(self) -> Bool {
  @strayed_at is some(time) and 0 <= @now - time < stray_notice_seconds
}

// Returns whether it's in doubt that the dish points where the plan has it. A wrong winding matters
// only if it stops the dish, which faces the same way on each.
pub fn Board.is_unconfirmed(self) -> Bool {
  if @reason_to_stop() is not none or @pointing?.failure() is not none { return true }
  @feed is not none and (@is_off_plan() or @is_trailing or not @is_report_trusted())
}

pub fn Board.have_reports_jumped(self) -> Bool { @feed is some(feed) and feed.has_jumped }

pub fn Board.dismiss_jump(edit self) {
  if edit @feed is some(feed) { feed.dismiss_jump() }
}

pub fn Board.has_fresh_report(self) -> Bool {
  @feed is some(feed) and feed.is_fresh(@timing.report_age())
}

pub fn Board.confirm_winding(edit self) {
  claim @report() == (old self).report()
  claim if (old self).has_fresh_report() {
    @feed_health() != :turns_guessed
  } else {
    @feed == old @feed
  }

  if @has_fresh_report() and edit @feed is some(feed) { feed.confirm_winding() }
}

// Returns none if there's no fresh bearing, or no other winding fits.
pub fn Board.feed_on_next_winding(self) -> Feed? {
  if @has_fresh_report() { @feed?.on_next_winding(@dish()) } else { none }
}

// Tries the next winding that fits, and plans again from there. The dish itself hasn't strayed.
pub fn Board.next_winding(edit self) {
  // The plan and the count change together, or not at all.
  claim if @report() == (old self).report() {
    @feed == old @feed and @plan.route == old @plan.route and @used_report == old @used_report
  } else {
    (old self).has_fresh_report()
      and @feed_health() != :live
      and @report() is some(latest)
      and @used_report == latest
      and @plan.route.origin == @dish().nearest_allowed(latest.pose())
      and @plan.route.start == (if @pointing is none { min(latest.time, @now) } else { @now })
      and @remembers_only_this_plan()
  }

  feed = @feed_on_next_winding() else return
  report = feed.latest else panic("a count comes from a report")
  (@feed, @used_report, @is_trailing) = (feed, report, false)
  @start_from(report, min(report.time, @now))
}

pub fn Board.note_feed_trouble(edit self, reason: Str) {
  var feed = @feed else Feed.new(@controller)
  feed.note_trouble(reason)
  @feed = feed
}

// Takes the end of the file of reports, and plans again if the dish isn't where it should be.
pub fn Board.receive(edit self, tail: [u8]) {
  // Each new report that can be trusted agrees with the plan, or with the table that the dish has,
  // or trails it.
  claim if @is_report_trusted() and @report() is some(latest) and old @used_report != latest {
    is_on_route(latest, @plan.route.value, min(latest.time, @now))
      or (old self).follows_table(latest)
      or (@is_standing() and @planned_pose() == @dish().nearest_allowed(latest.pose()))
  }

  // If it's off the plan, either it trails, or the operator is told and the plan starts from it.
  claim if @is_report_trusted() and @report() is some(latest) and old @used_report != latest {
    @is_trailing == (old self).is_trailed_by(latest)
      and if (old self).is_left_by(latest) and not @is_trailing {
        @is_off_plan()
          and @plan.route.origin == @dish().nearest_allowed(latest.pose())
          and @remembers_only_this_plan()
      } else {
        @strayed_at == old @strayed_at
      }
  }

  // A dish that follows its tables up to two seconds behind is never called off plan or held back.
  claim if old @used_report is not none
      and (old self).pointing is some(handed)
      and handed.course is :following(_)
      and @report() is some(latest)
      and handed.has_in_range(latest, @now) {
    @plan.route == old @plan.route
      and @strayed_at == old @strayed_at
      and @pointing?.course == handed.course
      and @pointing?.past == handed.past
  }

  // The plan changes only for a report within the limits. After the first, that has to be a trusted
  // one. Unless it follows the table, the plan starts from it, and unless the dish is standing,
  // it's off the old plan and the operator is told.
  claim if @plan.route != old @plan.route {
    @report() is some(latest)
      and is_possible(latest, @dish())
      and (old @used_report is none or @is_report_trusted())
      and ((old self).follows_table(latest)
        or (@plan.route.origin == @dish().nearest_allowed(latest.pose())
          and (old @used_report is none
            or @is_standing()
            or (@is_off_plan()
              and not is_on_route(latest, (old self).plan.route.value, min(latest.time, @now))))))
  }

  // The new plan credits the dish with no more time to move than has passed since the report, and
  // with none if it's stopped.
  claim if @plan.route != old @plan.route and @report() is some(latest) {
    @plan.route.start
      == if @is_report_trusted()
          and @reason_to_stop() is none
          and not (@is_standing() or (old self).follows_table(latest)) {
            min(latest.time, @now)
          } else {
            @now
          }
  }

  // A trusted report is close to the clock, and a mistimed one gains nothing by being read again.
  claim if @is_report_trusted() and @report() is some(latest) {
    (@now - latest.time).abs() <= 5
      and ((old self).timing.is_on_time() or (old self).report() != latest)
  }

  // A new report is judged by the clock alone, unless that has just been set back.
  claim if @report() is some(latest)
      and (old self).report() != latest
      and not (old self).timing.was_set_back_since_look() {
    @timing.report_age() == @now - latest.time
  }

  // Only a trusted report ends a silence, which is then counted from no later than its time.
  claim if @is_report_trusted() and @report() is some(latest) {
    @timing.silence() is some(seconds) and @now - latest.time <= seconds <= 10
  } else {
    @timing.silence() == (old self).timing.silence()
  }

  // A report isn't put down as used while it's being ignored, since it may be trusted later.
  claim if @used_report != old @used_report {
    @used_report == @report() and (@is_report_trusted() or old @used_report is none)
  }

  var feed = @feed else Feed.new(@controller)
  feed.receive(tail, @real_dish)
  @timing.note_look(if feed.latest == @report() { none } else { feed.latest?.time })
  @feed = feed

  report = feed.latest else return
  if @is_report_trusted() { @timing.trust_latest() }

  match feed.health(@dish(), @timing.report_age()) {
    // The new route starts when the report was made. If it started now, a dish whose reports arrive
    // late would always seem to be behind.
    :live | :turns_guessed => @check_against_plan(report, min(report.time, @now))
    // A dish that has been parked for hours is still most likely where it last said.
    :stale(_) | :ahead_of_clock(_) => if @used_report is none { @check_against_plan(report, @now) }
    :silent | :unreadable(_) | :past_limits => {}
  }
}

spec fn Board.is_standing(self) -> Bool { @pointing?.is_header_alone() == true }

spec fn Board.is_on_table(self, report: Report) -> Bool {
  time = min(report.time, @now)
  @used_report is not none
    and @pointing?.sent() is some(sent)
    and sent.end - 600 <= @now
    and time <= sent.end
    and is_on_route(report, sent.route.value, time)
}

// The report is on neither the plan nor the table, and isn't the first or from a stopped dish.
spec fn Board.is_left_by(self, report: Report) -> Bool {
  @used_report is not none
    and not @is_standing()
    and not is_on_route(report, @plan.route.value, min(report.time, @now))
    and not @is_on_table(report)
}

spec fn Board.is_trailed_by(self, report: Report) -> Bool {
  @is_left_by(report) and @has_in_range(report)
}

spec fn Board.has_in_range(self, report: Report) -> Bool {
  opaque

  @pointing is some(handed)
    and (handed.has_in_range(report, @now) or handed.has_in_range_of_table(report, @now))
}

spec fn Board.follows_table(self, report: Report) -> Bool {
  @is_on_table(report) or @is_trailed_by(report)
}

spec fn Board.remembers_only_this_plan(self) -> Bool {
  handed = @pointing else return true
  handed.past.size == @now - @plan.route.start
    and every ago, pose in handed.past { pose == @plan.route.value.pose_at(@now - 1 - ago) }
}

fn Board.is_report_trusted(self) -> Bool { @feed_health() is some(:live | :turns_guessed) }

fn Board.check_against_plan(edit self, report: Report, time: Second) {
  proved require time <= @now and is_possible(report, @plan.route.dish)

  spec before = old self
  spec is_on_table = before.used_report is not none
    and before.pointing?.is_borne_out_by(report, time, before.now) == true
  spec has_left = before.used_report is not none
    and not (before.is_standing()
      or is_on_table
      or is_on_route(report, before.plan.route.value, time))
  spec trails = has_left and before.has_in_range(report)
  spec pose = before.dish().nearest_allowed(report.pose())
  claim @used_report == report and @now == before.now and @feed == before.feed
  claim @controller == before.controller and @plan.choices == before.plan.choices
  claim @plan.route.dish == before.plan.route.dish
    and @plan.route.passes == before.plan.route.passes
  claim @pointing?.is_held == before.pointing?.is_held
    and @timing == before.timing
    and @is_standing() == before.is_standing()

  claim before.used_report == report
    or is_on_route(report, @plan.route.value, time)
    or is_on_table
    or trails
    or (@is_standing() and @planned_pose() == pose)

  claim if @plan.route != before.plan.route {
    if @is_standing() {
      @plan.route.origin == pose and @plan.route.start == @now
    } else if is_on_table or trails {
      @plan.route.start == @now
    } else {
      @plan.route.origin == pose
        and @plan.route.start == (if @reason_to_stop() is none { time } else { @now })
        and (before.used_report is none
          or (@strayed_at == @now and not is_on_route(report, before.plan.route.value, time)))
    }
  }

  claim if before.used_report == report {
    @strayed_at == before.strayed_at
  } else if has_left and not trails {
    not @is_trailing
      and @strayed_at == @now
      and @plan.route.origin == pose
      and @remembers_only_this_plan()
  } else {
    @is_trailing == trails and @strayed_at == before.strayed_at
  }

  claim if before.used_report is not none
      and before.pointing is some(handed)
      and handed.course is :following(_)
      and handed.has_in_range(report, @now) {
    @plan.route == before.plan.route and @pointing == handed
  }

  // A line that's read again says nothing new, even if the clock has been set back to its time.
  if @used_report == report { return }

  is_first = @used_report is none
  (@used_report, @is_trailing) = (report, false)
  agrees = not is_first and report.agrees_with(@plan.route.value, time)
  if @pointing is some(pointing) and pointing.is_header_alone() {
    // A late report may be from a dish that was still on its way to where it stopped.
    if agrees and not pointing.was_stopped_by(time) { return }
    return @go_by(pointing.with_dish_at(@dish().nearest_allowed(report.pose())))
  }

  if not is_first and @pointing is some(pointing) and pointing.is_borne_out_by(report, time, @now) {
    return @go_by(pointing.back_on_table(@now))
  }

  if agrees { return }
  if not is_first and @pointing?.trailed_by(report, @now) is some(pointing) {
    @is_trailing = true
    return @go_by(pointing)
  }

  if not is_first { @strayed_at = @now }
  @start_from(report, time)
}

fn Board.start_from(edit self, report: Report, time: Second) {
  proved require time <= @now

  // A dish that's about to be stopped won't set out on the new plan.
  start = if @reason_to_stop() is none { time } else { @now }
  @plan.reroute(report.pose(), start)
  edit pointing = @pointing else return

  // The new plan stands in for the tables since a late report was made. Otherwise the reports that
  // are on their way would have nothing to trail, and each could put the next off plan.
  past = List.filled_by(@now - start, ago => @plan.route.value.pose_at(@now - 1 - ago))
  pointing = pointing.with_dish_at(@plan.route.value.pose_at(@now), past)
  pointing.note_new_plan()
}

pub fn Board.toggle_skip(edit self) {
  claim @plan.choices
    == (old self).choices_after(was => Choice { ..was, is_skipped: not was.is_skipped })

  @change_selected(choice => Choice { ..choice, is_skipped: not choice.is_skipped })
}

// An operator who raises a skipped pass wants it back.
pub fn Board.raise(edit self) {
  claim @plan.choices == (old self).choices_after(was => Choice { priority: was.priority.raised })

  @change_selected(choice => Choice { priority: choice.priority.raised, is_skipped: false })
}

pub fn Board.lower(edit self) {
  claim @plan.choices
    == (old self).choices_after(was => Choice { ..was, priority: was.priority.lowered })

  @change_selected(choice => Choice { ..choice, priority: choice.priority.lowered })
}

// The choices, with a change to the selected pass and no other.
spec fn Board.choices_after(self, change: fn(Choice) -> Choice) -> [Choice] {
  position = @selected() else return @plan.choices
  @plan.choices.with_item_at(position, change(@plan.choices[position]))
}

fn Board.change_selected(edit self, change: fn(Choice) -> Choice) {
  position = @selected() else return
  var choices = copy @plan.choices
  choices[position] = change(choices[position])
  if choices == @plan.choices { return }
  @plan.set_choices(choices, @planned_pose(), @now)
  if edit @pointing is some(pointing) { pointing.note_new_plan() }
}
