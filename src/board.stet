// The state of the board, and what the operator can do to it. There are no ports here, so the
// caller says what time it is.
import ./angle { Decimals, Elevation, all_decimals }
import ./dish { Dish, Pose, is_within_limits, is_within_speed }
import ./feed { Controller, Feed, Health, Report, is_on_route, is_possible }
import ./outlook { Countdown, Leg, Stretch }
import ./pass { Choice, Pass, Second, is_wanted }
import ./planner { Planner }
import ./pointing { Pointing, Stop, Write, keeps_to_speed }
import ./pointing_table { Row }
import ./rounding
import ./route { Route, never_too_far }
import ./timing { FineTime, Timing }

// How long the board goes on saying that the dish has left the plan.
const stray_notice_seconds = 5

// The dish is stopped once its last trusted report is older than this many seconds.
const longest_silence = 30

// What's known about a pass before any planning.
pub data Profile { peak: Elevation, obstacles: List<Stretch>, seconds_short_of_cable: Size }

// The screen copies the board at each event, so its large parts are shared.
pub type Board {
  pub readonly now: Second,
  // These have an item for each of the route's passes.
  pub readonly choices: List<Choice>,
  pub readonly profiles: Frozen<List<Profile>>,
  planner: Frozen<Planner>,
  pub readonly route: Frozen<Route>,
  legs: Frozen<List<Leg>>,
  // For each pass, whether it's wanted and skipping the others wouldn't have given it more.
  has_all_it_can: Frozen<List<Bool>>,
  // The position of the pass that the operator last moved to, which may have set since.
  cursor: Size = 0,
  pub readonly controller: Controller = :counts_turns,
  // How many the controller takes in its table.
  decimals: Decimals,
  // The dish as the operator described it, which may be faster than its table lets it go.
  real_dish: Dish,
  // This is none if the operator has no reports to give us.
  feed: Feed? = none,
  timing: Timing,
  // The last report that was compared with the plan.
  used_report: Report? = none,
  // When a report last made us plan again.
  strayed_at: Second? = none,
  // Whether `used_report` was off the plan, but only trailed the tables.
  is_trailing: Bool = false,
  // This is none unless the plan is handed to the dish's controller.
  pub readonly pointing: Pointing? = none,
}
  // The planner is never out of date, and a skipped pass gets no time.
  claim @planner.value.choices == @choices
  claim @planner.value.dish == @route.value.dish and @planner.value.passes == @route.value.passes
  claim every step in @route.value.steps { is_wanted(@choices, step.pass) }

  // The plan has begun, so only a report from the past is allowed time to get to its start.
  claim @route.start <= @now

  // The screen is drawn from these summaries, so they mustn't be out of date either.
  claim outlook.sum_up(@legs.value, @route.value)
  claim @has_all_it_can.value == @planner.value.have_all_they_can(@route.value)
  claim @profiles.value.size == @route.passes.value.size
  claim every at, profile in @profiles.value {
    outlook.are_obstacles(profile.obstacles, @route.dish, @route.passes.value[at])
  }

  // Only the command line says what kind of controller it is.
  claim if @feed is some(feed) { feed.controller == @controller }
  claim every pub method { @controller == old @controller }
  claim every pub method { @decimals == old @decimals and @real_dish == old @real_dish }

  // Reports are timed by the board's clock, and no key changes their ages.
  claim @timing.now() == @now and @timing.stamp() == @feed?.latest?.time
  claim every pub method except [advance_to, receive] { @timing == old @timing }

  // Every plan is slow enough to be rounded.
  claim rounding.is_slowed_from(@route.dish, @real_dish, @decimals)

  // Only the operator changes the choices.
  claim every pub method except [toggle_skip, raise, lower, reload] { @choices == old @choices }
  claim every pub method except [reload] { @route.passes == old @route.passes }

  // Planning holds up the screen, so a key that changes no choice leaves the plan alone.
  claim every pub method except [advance_to, receive, reload, next_winding] {
    @choices != old @choices or @route == old @route
  }

  // Each plan takes over from the last: only time, reports and a new winding move the dish.
  claim every pub method { @dish() == (old self).dish() }
  claim every pub method except [advance_to] { @now == old @now }
  claim every pub method except [receive, next_winding] { @used_report == old @used_report }
  claim every pub method except [receive, next_winding] { @is_trailing == old @is_trailing }
  claim every pub method except [advance_to, receive, next_winding] {
    @planned_pose() == (old self).planned_pose()
  }

  // The plan always has the dish where the controller does, and no change to it goes unnoticed.
  claim if @pointing is some(pointing) {
    pointing.suits(@route.dish)
      and pointing.pose_at(@now) == @route.value.pose_at(@now)
      and pointing.knows_of(@route)
  }

  // Planning doesn't change what the dish is following, and only `g` ends the operator's stop.
  claim every pub method except [start_pointing, advance_to, receive, next_winding, note_write] {
    @pointing?.course == (old self).pointing?.course
      and @pointing?.past == (old self).pointing?.past
  }

  claim every pub method except [start_pointing, set_held] {
    @pointing?.is_held == (old self).pointing?.is_held
  }

// The passes have to be in the order that they rise.
pub fn Board.new(
  dish: Dish,
  take passes: List<Pass>,
  from: Pose,
  now: Second,
  controller: Controller = :counts_turns,
  decimals: Decimals = all_decimals,
) -> Board {
  claim result.real_dish == dish and result.planned_pose() == dish.nearest_allowed(from)
  claim result.controller == controller and result.decimals == decimals

  choices = passes.map(_ => Choice {})
  Board { ..planned(dish, decimals, passes, choices, from, now), controller }
}

fn planned(
  real_dish: Dish,
  decimals: Decimals,
  take passes: List<Pass>,
  take choices: List<Choice>,
  from: Pose,
  now: Second,
) -> Board {
  dish = rounding.slowed(real_dish, decimals)
  profiles = passes.map(pass => Profile {
    peak: pass.path.map(direction => direction.elevation).max() else panic("a path isn't empty"),
    obstacles: outlook.obstacles_in(dish, pass),
    seconds_short_of_cable: dish.seconds_short_of_cable(pass.path),
  })

  planner = Planner.new(dish, Frozen.of(passes), choices)
  route = planner.route(from, now)
  legs = outlook.legs_of(route)
  has_all_it_can = planner.have_all_they_can(route)
  Board {
    now,
    choices,
    profiles: Frozen.of(profiles),
    planner: Frozen.of(planner),
    route: Frozen.of(route),
    legs: Frozen.of(legs),
    has_all_it_can: Frozen.of(has_all_it_can),
    decimals,
    real_dish,
    timing: Timing.new(now),
  }
}

// Replaces the passes with newer predictions. Those shift a little, so a pass keeps the operator's
// choices and the selection if it overlaps an old pass of the same satellite.
pub fn Board.reload(edit self, take passes: List<Pass>) {
  claim @route.passes.value == old passes
  claim every at, pass in @route.passes.value {
    @choices[at].is_skipped == any was, earlier in (old self).route.passes.value {
      earlier.is_same_as(pass) and (old self).choices[was].is_skipped
    }
  }

  choices = passes.map(pass => pass.inherited_choice(@route.passes.value, @choices))
  selected = @selected().map(position => copy @pass(position))
  self = Board {
    ..planned(@real_dish, @decimals, passes, choices, @planned_pose(), @now),
    controller: @controller,
    feed: @feed,
    timing: @timing,
    used_report: @used_report,
    strayed_at: @strayed_at,
    is_trailing: @is_trailing,
    pointing: @pointing,
  }

  if edit @pointing is some(pointing) { pointing.note_new_plan() }
  if selected is some(pass) { @select_same_as(pass) }
}

// Returns the dish that's planned for. Its limits are the real ones.
pub fn Board.dish(self) -> Dish { @route.dish }

pub fn Board.pass(self, position: Size) -> read Pass { @route.passes.value[position] }

pub fn Board.planned_pose(self) -> Pose {
  claim is_within_limits(@dish(), result)

  @route.value.pose_at(@now)
}

// Returns what the dish is doing now, if anything, and all that it does later.
pub fn Board.legs_ahead(self) -> [Leg] { outlook.legs_from(@legs.value, @now) }

pub fn Board.countdown(self) -> Countdown? {
  claim outlook.is_true_countdown(result, @route.value, @now)

  outlook.countdown(@legs.value, @now)
}

// Returns the legs that are still to be done for one pass.
pub fn Board.legs_for(self, position: Size) -> List<Leg> {
  (ahead, sets) = (@legs_ahead(), @pass(position).sets())
  ahead[..ahead.partition_point(leg => leg.start < sets)].filter(leg => leg.pass == position)
}

pub fn Board.timeline(self, position: Size) -> List<Stretch> {
  claim outlook.is_true_timeline(result, @route.value, position, @now)

  obstacles = @profiles.value[position].obstacles
  has_all_it_can = @has_all_it_can.value[position]
  outlook.timeline(@route.value, position, obstacles, @legs.value, @now, has_all_it_can)
}

// Returns whether the rest of the pass fits the rotation limits on no winding.
pub fn Board.is_short_of_cable(self, position: Size) -> Bool {
  max(@now - @pass(position).rises, 0) < @profiles.value[position].seconds_short_of_cable
}

// Returns the positions of the passes that haven't set.
pub fn Board.listed(self) -> List<Size> {
  List
    .filled_by(@choices.size, position => Size(position))
    .filter(position => @pass(position).sets() > @now)
}

// Returns whether the pass at this position is a prediction of that one, and hasn't set.
pub fn Board.lists_at(self, position: Size, pass: Pass) -> Bool {
  @pass(position).is_same_as(pass) and @pass(position).sets() > @now
}

// Once the selected pass has set, this is the next one that's listed, or else the last.
pub fn Board.selected(self) -> Size? {
  claim if result is some(position) { position < @choices.size }
  claim if @cursor < @choices.size and @pass(@cursor).sets() > @now { result == @cursor }

  for position in @cursor..@choices.size {
    if @pass(position).sets() > @now { return position }
  }

  @listed().last()
}

pub fn Board.select(edit self, position: Size) { @cursor = position }

// Selects our prediction of this pass, or the first pass if we have none.
pub fn Board.select_same_as(edit self, pass: Pass) {
  @cursor = @route.passes.value.find_where(each => each.is_same_as(pass)) else 0
}

pub fn Board.advance_to(edit self, now: Second, fine: FineTime = FineTime {}) {
  claim @now == now
  claim is_within_speed(@dish(), (old self).planned_pose(), @planned_pose(), max(now - old @now, 0))
  claim if now >= old @now { @pointing?.course == (old self).pointing?.course }

  // Whatever the clock does, it never gets a report trusted, or a stopped dish started.
  claim (old self).is_report_trusted() or not @is_report_trusted()
  claim (old self).may_go() or not @may_go()

  // The last seven seconds of the tables are kept, and nothing that was forgotten comes back.
  claim if now >= old @now and @pointing is some(after) and (old self).pointing is some(earlier) {
    every time: Second {
      if time >= now - 7 { after.recall(time, now) == earlier.recall(time, old @now) }
    }
  }

  proof never_too_far(@route.value, @now, max(now, @now))
  if @pointing is some(before) {
    proof keeps_to_speed(before, @dish(), @now, max(now, @now))
  }

  // A clock that's set back doesn't take the dish back along its route.
  var handed = @pointing.take()
  if now < @now {
    @reroute(@planned_pose(), now)
    if edit handed is some(pointing) { pointing.set_clock_back(@now, now) }
  } else if edit handed is some(pointing) {
    pointing.advance(@now, now)
  }

  // Late reports are compared with the plan, so it has to be right about the last few seconds too.
  since = min(max(@now, now - feed.fresh_seconds), now)
  @now = now
  @timing.advance_to(now, fine)

  // A warning that has ended doesn't come back with the clock.
  if @strayed_at is some(time) and not (0 <= now - time < stray_notice_seconds) {
    @strayed_at = none
  }

  if handed is some(pointing) { @take_over(pointing, since) }
}

// Plans again from where the controller has the dish, unless it has kept to this plan since then.
fn Board.take_over(edit self, take pointing: Pointing, since: Second) {
  proved require since <= @now and pointing.suits(@route.dish) and pointing.knows_of(@route)

  @pointing = none
  if any time in since..=@now { pointing.pose_at(time) != @route.value.pose_at(time) } {
    @reroute(pointing.pose_at(@now), @now)
    pointing.note_new_plan()
  }

  @pointing = pointing
}

// From now on, the plan is handed to the controller, whose table is the header alone so far.
pub fn Board.start_pointing(edit self) { @pointing = Pointing.new(@planned_pose(), @now) }

// Stops the dish for the operator, or ends that stop.
pub fn Board.set_held(edit self, is_held: Bool) {
  claim @pointing?.is_held == (old self).pointing.map(_ => is_held)

  if edit @pointing is some(pointing) { pointing.set_held(is_held) }
}

// Returns why the dish should be stopped, whether or not the controller has been told yet.
pub fn Board.reason_to_stop(self) -> Stop? {
  claim (result == :by_operator) == (@pointing?.is_held == true)
  claim (result is none) == (@pointing is none or @may_go())

  pointing = try @pointing
  if pointing.is_held { return :by_operator }

  feed = @feed else return :by_reports
  silence = @timing.silence() else return :by_reports
  if feed.is_unsafe_to_move(@dish()) or silence > longest_silence { return :by_reports }
  none
}

spec fn Board.may_go(self) -> Bool {
  @pointing is some(pointing)
    and not pointing.is_held
    and @timing.silence() is some(seconds)
    and seconds <= 30
    and @feed is some(feed)
    and feed.allows_moving(@route.dish)
}

pub fn Board.is_table_due(self) -> Bool {
  // Otherwise the controller has the stop or this very plan, unless there's a failure to warn of.
  claim if not result and @pointing is some(handed) and handed.failure() is none {
    if handed.sent() is some(sent) {
      @may_go() and sent.route == @route and 590 < sent.end - @now <= 600
    } else {
      not @may_go()
    }
  }

  @pointing is some(pointing) and pointing.is_write_due(@now, has_rows: @reason_to_stop() is none)
}

fn Board.table_rows(self) -> List<Row> {
  claim if @pointing is some(pointing) {
    if @may_go() {
      pointing_table.are_rows_of(result, @route.value, @now, @decimals)
        and rounding.is_rounded_from(result[0].pose, pointing.pose_at(@now), @dish(), @decimals)
    } else {
      result.is_empty()
    }
  }

  if @reason_to_stop() is none { pointing_table.rows_of(@route.value, @now, @decimals) } else { [] }
}

// Returns what the controller's table should hold now.
pub fn Board.table_text(self) -> Text {
  pointing_table.to_csv(@table_rows(), @route.passes.value, @controller, @decimals)
}

// The caller has just written `table_text`, or failed to.
pub fn Board.note_write(edit self, take failure: Text?) {
  // The dish is taken to do just what the last table that was written says.
  claim if old failure is not none { @pointing?.course == (old self).pointing?.course }
  claim if old failure is none and @pointing is some(handed) {
    every time in @now..Int.max_value() {
      handed.pose_at(time)
        == @route.value.pose_at(if @may_go() { min(time, @now + 600) } else { @now })
    }
  }

  // The range that a report may trail runs across tables, but not across a stop.
  claim if @pointing is some(handed) {
    if old failure is none and not @may_go() {
      handed.past.is_empty()
    } else {
      handed.past == (old self).pointing?.past
    }
  }

  write = Write { time: @now, had_rows: @reason_to_stop() is none, failure }
  if edit @pointing is some(pointing) { pointing.note_write(write, @route) }
}

pub fn Board.report(self) -> Report? { (try @feed).latest }

pub fn Board.feed_health(self) -> Health? { (try @feed).health(@dish(), @timing.report_age()) }

pub fn Board.is_off_plan(self) -> Bool {
  @strayed_at is some(time) and 0 <= @now - time < stray_notice_seconds
}

// Returns whether it's in doubt that the dish points where the plan has it. A wrong winding matters
// only if it stops the dish, which faces the same way on each.
pub fn Board.is_unconfirmed(self) -> Bool {
  if @reason_to_stop() is not none or @pointing?.failure() is not none { return true }
  @feed is not none and (@is_off_plan() or @is_trailing or not @is_report_trusted())
}

pub fn Board.have_reports_jumped(self) -> Bool { @feed is some(feed) and feed.has_jumped }

pub fn Board.dismiss_jump(edit self) {
  if edit @feed is some(feed) { feed.dismiss_jump() }
}

pub fn Board.has_fresh_report(self) -> Bool {
  @feed is some(feed) and feed.is_fresh(@timing.report_age())
}

pub fn Board.confirm_winding(edit self) {
  claim @report() == (old self).report()
  claim if (old self).has_fresh_report() {
    @feed_health() != :turns_guessed
  } else {
    @feed == old @feed
  }

  if @has_fresh_report() and edit @feed is some(feed) { feed.confirm_winding() }
}

// Returns none if there's no fresh bearing, or no other winding fits.
pub fn Board.feed_on_next_winding(self) -> Feed? {
  if @has_fresh_report() { @feed?.on_next_winding(@dish()) } else { none }
}

// Tries the next winding that fits, and plans again from there. The dish itself hasn't strayed.
pub fn Board.next_winding(edit self) {
  // The plan and the count change together, or not at all.
  claim if @report() == (old self).report() {
    @feed == old @feed and @route == old @route and @used_report == old @used_report
  } else {
    (old self).has_fresh_report()
      and @feed_health() != :live
      and @report() is some(latest)
      and @used_report == latest
      and @route.origin == @dish().nearest_allowed(latest.pose())
      and @route.start == (if @pointing is none { min(latest.time, @now) } else { @now })
      and @remembers_only_this_plan()
  }

  feed = @feed_on_next_winding() else return
  report = feed.latest else panic("a count comes from a report")
  (@feed, @used_report, @is_trailing) = (feed, report, false)
  @start_from(report, min(report.time, @now))
}

pub fn Board.note_feed_trouble(edit self, reason: Str) {
  var feed = @feed else Feed.new(@controller)
  feed.note_trouble(reason)
  @feed = feed
}

// Takes the end of the file of reports, and plans again if the dish isn't where it should be.
pub fn Board.receive(edit self, tail: [u8]) {
  // Each new report that can be trusted agrees with the plan, or with the table that the dish has,
  // or trails it.
  claim if @is_report_trusted() and @report() is some(latest) and old @used_report != latest {
    is_on_route(latest, @route.value, min(latest.time, @now))
      or (old self).follows_table(latest)
      or (@is_standing() and @planned_pose() == @dish().nearest_allowed(latest.pose()))
  }

  // If it's off the plan, either it trails, or the operator is told and the plan starts from it.
  claim if @is_report_trusted() and @report() is some(latest) and old @used_report != latest {
    @is_trailing == (old self).is_trailed_by(latest)
      and if (old self).is_left_by(latest) and not @is_trailing {
        @is_off_plan()
          and @route.origin == @dish().nearest_allowed(latest.pose())
          and @remembers_only_this_plan()
      } else {
        @strayed_at == old @strayed_at
      }
  }

  // A dish that follows its tables up to two seconds behind is never called off plan or held back.
  claim if old @used_report is not none
      and (old self).pointing is some(handed)
      and handed.course is :following(_)
      and @report() is some(latest)
      and handed.has_in_range(latest, @now) {
    @route == old @route
      and @strayed_at == old @strayed_at
      and @pointing?.course == handed.course
      and @pointing?.past == handed.past
  }

  // The plan changes only for a report within the limits. After the first, that has to be a trusted
  // one. Unless it follows the table, the plan starts from it, and unless the dish is standing,
  // it's off the old plan and the operator is told.
  claim if @route != old @route {
    @report() is some(latest)
      and is_possible(latest, @dish())
      and (old @used_report is none or @is_report_trusted())
      and ((old self).follows_table(latest)
        or (@route.origin == @dish().nearest_allowed(latest.pose())
          and (old @used_report is none
            or @is_standing()
            or (@is_off_plan()
              and not is_on_route(latest, (old self).route.value, min(latest.time, @now))))))
  }

  // The new plan credits the dish with no more time to move than has passed since the report, and
  // with none if it's stopped.
  claim if @route != old @route and @report() is some(latest) {
    @route.start
      == if @is_report_trusted()
          and @reason_to_stop() is none
          and not (@is_standing() or (old self).follows_table(latest)) {
            min(latest.time, @now)
          } else {
            @now
          }
  }

  // A trusted report is close to the clock, and a mistimed one gains nothing by being read again.
  claim if @is_report_trusted() and @report() is some(latest) {
    (@now - latest.time).abs() <= 5
      and ((old self).timing.is_on_time() or (old self).report() != latest)
  }

  // A new report is judged by the clock alone, unless that has just been set back.
  claim if @report() is some(latest)
      and (old self).report() != latest
      and not (old self).timing.was_set_back_since_look() {
    @timing.report_age() == @now - latest.time
  }

  // Only a trusted report ends a silence, which is then counted from no later than its time.
  claim if @is_report_trusted() and @report() is some(latest) {
    @timing.silence() is some(seconds) and @now - latest.time <= seconds <= 10
  } else {
    @timing.silence() == (old self).timing.silence()
  }

  // A report isn't put down as used while it's being ignored, since it may be trusted later.
  claim if @used_report != old @used_report {
    @used_report == @report() and (@is_report_trusted() or old @used_report is none)
  }

  var feed = @feed else Feed.new(@controller)
  feed.receive(tail, @real_dish)
  @timing.note_look(if feed.latest == @report() { none } else { feed.latest?.time })
  @feed = feed

  report = feed.latest else return
  if @is_report_trusted() { @timing.trust_latest() }

  match feed.health(@dish(), @timing.report_age()) {
    // The new route starts when the report was made. If it started now, a dish whose reports arrive
    // late would always seem to be behind.
    :live | :turns_guessed => @check_against_plan(report, min(report.time, @now))
    // A dish that has been parked for hours is still most likely where it last said.
    :stale(_) | :ahead_of_clock(_) => if @used_report is none { @check_against_plan(report, @now) }
    :silent | :unreadable(_) | :past_limits => {}
  }
}

spec fn Board.is_standing(self) -> Bool { @pointing?.is_header_alone() == true }

spec fn Board.is_on_table(self, report: Report) -> Bool {
  time = min(report.time, @now)
  @used_report is not none
    and @pointing?.sent() is some(sent)
    and sent.end - 600 <= @now
    and time <= sent.end
    and is_on_route(report, sent.route.value, time)
}

// The report is on neither the plan nor the table, and isn't the first or from a stopped dish.
spec fn Board.is_left_by(self, report: Report) -> Bool {
  @used_report is not none
    and not @is_standing()
    and not is_on_route(report, @route.value, min(report.time, @now))
    and not @is_on_table(report)
}

spec fn Board.is_trailed_by(self, report: Report) -> Bool {
  @is_left_by(report) and @has_in_range(report)
}

spec fn Board.has_in_range(self, report: Report) -> Bool {
  opaque

  @pointing is some(handed)
    and (handed.has_in_range(report, @now) or handed.has_in_range_of_table(report, @now))
}

spec fn Board.follows_table(self, report: Report) -> Bool {
  @is_on_table(report) or @is_trailed_by(report)
}

spec fn Board.remembers_only_this_plan(self) -> Bool {
  handed = @pointing else return true
  handed.past.size == @now - @route.start
    and every ago, pose in handed.past { pose == @route.value.pose_at(@now - 1 - ago) }
}

fn Board.is_report_trusted(self) -> Bool { @feed_health() is some(:live | :turns_guessed) }

fn Board.check_against_plan(edit self, report: Report, time: Second) {
  proved require time <= @now and is_possible(report, @route.dish)

  spec before = old self
  spec is_on_table = before.used_report is not none
    and before.pointing?.is_borne_out_by(report, time, before.now) == true
  spec has_left = before.used_report is not none
    and not (before.is_standing() or is_on_table or is_on_route(report, before.route.value, time))
  spec trails = has_left and before.has_in_range(report)
  spec pose = before.dish().nearest_allowed(report.pose())
  claim @used_report == report and @now == before.now and @feed == before.feed
  claim @controller == before.controller and @planner == before.planner
  claim @pointing?.is_held == before.pointing?.is_held
    and @timing == before.timing
    and @is_standing() == before.is_standing()

  claim before.used_report == report
    or is_on_route(report, @route.value, time)
    or is_on_table
    or trails
    or (@is_standing() and @planned_pose() == pose)

  claim if @route != before.route {
    if @is_standing() {
      @route.origin == pose and @route.start == @now
    } else if is_on_table or trails {
      @route.start == @now
    } else {
      @route.origin == pose
        and @route.start == (if @reason_to_stop() is none { time } else { @now })
        and (before.used_report is none
          or (@strayed_at == @now and not is_on_route(report, before.route.value, time)))
    }
  }

  claim if before.used_report == report {
    @strayed_at == before.strayed_at
  } else if has_left and not trails {
    not @is_trailing
      and @strayed_at == @now
      and @route.origin == pose
      and @remembers_only_this_plan()
  } else {
    @is_trailing == trails and @strayed_at == before.strayed_at
  }

  claim if before.used_report is not none
      and before.pointing is some(handed)
      and handed.course is :following(_)
      and handed.has_in_range(report, @now) {
    @route == before.route and @pointing == handed
  }

  // A line that's read again says nothing new, even if the clock has been set back to its time.
  if @used_report == report { return }

  is_first = @used_report is none
  (@used_report, @is_trailing) = (report, false)
  agrees = not is_first and report.agrees_with(@route.value, time)
  if @pointing is some(pointing) and pointing.is_header_alone() {
    // A late report may be from a dish that was still on its way to where it stopped.
    if agrees and not pointing.was_stopped_by(time) { return }
    return @take_over(pointing.with_dish_at(@dish().nearest_allowed(report.pose())), @now)
  }

  if not is_first and @pointing is some(pointing) and pointing.is_borne_out_by(report, time, @now) {
    return @take_over(pointing.back_on_table(@now), @now)
  }

  if agrees { return }
  if not is_first and @pointing?.trailed_by(report, @now) is some(pointing) {
    @is_trailing = true
    return @take_over(pointing, @now)
  }

  if not is_first { @strayed_at = @now }
  @start_from(report, time)
}

fn Board.start_from(edit self, report: Report, time: Second) {
  proved require time <= @now

  // A dish that's about to be stopped won't set out on the new plan.
  start = if @reason_to_stop() is none { time } else { @now }
  handed = @pointing.take()
  @reroute(report.pose(), start)

  // The new plan stands in for the tables since a late report was made. Otherwise the reports that
  // are on their way would have nothing to trail, and each could put the next off plan.
  past = List.filled_by(@now - start, ago => @route.value.pose_at(@now - 1 - ago))
  var pointing = handed?.with_dish_at(@planned_pose(), past) else return
  pointing.note_new_plan()
  @pointing = pointing
}

pub fn Board.toggle_skip(edit self) {
  claim @choices
    == (old self).choices_after(was => Choice { ..was, is_skipped: not was.is_skipped })

  @change_selected(choice => Choice { ..choice, is_skipped: not choice.is_skipped })
}

// An operator who raises a skipped pass wants it back.
pub fn Board.raise(edit self) {
  claim @choices == (old self).choices_after(was => Choice { priority: was.priority.raised })

  @change_selected(choice => Choice { priority: choice.priority.raised, is_skipped: false })
}

pub fn Board.lower(edit self) {
  claim @choices
    == (old self).choices_after(was => Choice { ..was, priority: was.priority.lowered })

  @change_selected(choice => Choice { ..choice, priority: choice.priority.lowered })
}

// The choices, with a change to the selected pass and no other.
spec fn Board.choices_after(self, change: fn(Choice) -> Choice) -> [Choice] {
  position = @selected() else return @choices
  @choices.with_item_at(position, change(@choices[position]))
}

fn Board.change_selected(edit self, change: fn(Choice) -> Choice) {
  position = @selected() else return
  var choices = copy @choices
  choices[position] = change(choices[position])
  if choices == @choices { return }
  @plan_with(Frozen.of(Planner.new(@dish(), @route.passes, choices)), @planned_pose(), @now)
}

fn Board.reroute(edit self, from: Pose, start: Second) {
  proved require start <= @now
  proved require @pointing is none or (from == @planned_pose() and start == @now)

  @plan_with(@planner, from, start)
}

fn Board.plan_with(edit self, take planner: Frozen<Planner>, from: Pose, start: Second) {
  proved require planner.value.dish == @route.dish and planner.value.passes == @route.passes
  proved require start <= @now
  proved require @pointing is none or (from == @planned_pose() and start == @now)

  @planner = planner
  @choices = @planner.value.choices
  @route = Frozen.of(@planner.value.route(from, start))
  @legs = Frozen.of(outlook.legs_of(@route.value))
  @has_all_it_can = Frozen.of(@planner.value.have_all_they_can(@route.value))
  if edit @pointing is some(pointing) { pointing.note_new_plan() }
}
