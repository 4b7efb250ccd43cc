// What the dish's controller has been given to follow, and where that has the dish.
//
// The plan can get ahead of the controller, while the board is planning or can't write the table.
// The dish goes by the last table that was written, so each new plan has to start from that.
import ./angle { Decimals, degree }
import ./dish { Dish, Pose, is_within_limits, is_within_speed }
import ./pass { Second }
import ./pointing_table { seconds_ahead }
import ./report { Report, is_possible }
import ./rounding { is_rounded_from }
import ./route { Route, never_too_far }
import ./timing { fresh_seconds }

// The table may be at most 10 seconds old. This leaves room for a late tick.
const rewrite_seconds = 5

const retry_seconds = 1

// A dish may run this many seconds behind its tables.
const longest_lag = 2

// The oldest report that's trusted may be from a dish that's as far behind as it may be.
const seconds_remembered = fresh_seconds + longest_lag

// Why the dish should stand still.
pub type Stop = by_operator | by_reports

// A table that was written. Its rows are from this route, and the last is for `end`.
pub data Sent { route: Frozen<Route>, end: Second }

// This is false only if the clock has been set back to before the first row.
fn Sent.has_begun(self, now: Second) -> Bool { @end - seconds_ahead <= now }

pub type Course =
  | stopped(since: Second, pose: Pose)  // the table is the header alone
  | following(sent: Sent)
  | diverted(sent: Sent, pose: Pose)  // the dish isn't where the table has it

// A try at writing the table, and why it failed if it did.
pub data Write { time: Second, had_rows: Bool, failure: Text? }

pub type Pointing {
  pub readonly course: Course,
  // Where the tables had the dish one second ago, two seconds ago and so on. It never goes back
  // before the dish was last stopped or placed.
  pub readonly past: List<Pose> = [],
  last_write: Write,
  // Whether the plan has changed since then.
  has_new_plan: Bool = false,
  // Whether the operator has stopped the dish.
  pub readonly is_held: Bool = false,
}
  // After a write that worked, the controller has just what was written.
  claim if @last_write.failure is none {
    match @course {
      :following(sent) | :diverted(sent, _) =>
        @last_write.had_rows and sent.end == @last_write.time + seconds_ahead
      :stopped(_, _) => not @last_write.had_rows
    }
  }

pub spec fn Pointing.suits(self, dish: Dish) -> Bool {
  match @course {
    :stopped(_, pose) => is_within_limits(dish, pose)
    :following(sent) => sent.route.dish == dish
    :diverted(sent, pose) => sent.route.dish == dish and is_within_limits(dish, pose)
  }
}

// The last table isn't from another route, or else that's known.
pub spec fn Pointing.knows_of(self, route: Frozen<Route>) -> Bool {
  sent = @sent() else return true
  sent.route == route or @has_new_plan or @last_write.failure is not none
}

// The header alone has just been written.
pub fn Pointing.new(pose: Pose, now: Second) -> Pointing {
  Pointing {
    course: :stopped(now, pose),
    last_write: Write { time: now, had_rows: false, failure: none },
  }
}

// Returns where the dish is taken to be. It stands still once its table has run out.
pub fn Pointing.pose_at(self, time: Second) -> Pose {
  match @course {
    :following(sent) => sent.route.value.pose_at(min(time, sent.end))
    :stopped(_, pose) | :diverted(_, pose) => pose
  }
}

// Returns where the tables had the dish, or will have it, or none if that's too long ago.
pub fn Pointing.recall(self, time: Second, now: Second) -> Pose? {
  if time < now { @past.get((try now.checked_sub(time)) - 1) } else { @pose_at(time) }
}

pub fn Pointing.advance(edit self, from: Second, to: Second) {
  require from <= to

  @past = List.filled_by(
    min(@past.size + to - from, seconds_remembered),
    ago => @recall(to - 1 - ago, from) else panic("the past goes back no further than it did"),
  )
}

pub proof fn keeps_to_speed(pointing: Pointing, dish: Dish, from: Second, to: Second) {
  require pointing.suits(dish) and from <= to
  claim is_within_speed(dish, pointing.pose_at(from), pointing.pose_at(to), to - from)

  if pointing.course is :following(sent) {
    never_too_far(sent.route.value, min(from, sent.end), min(to, sent.end))
  }
}

pub fn Pointing.sent(self) -> Sent? {
  match @course {
    :following(sent) | :diverted(sent, _) => sent
    :stopped(_, _) => none
  }
}

// Takes the dish to be here until the next table, whatever the last one says.
pub fn Pointing.with_dish_at(self, pose: Pose, take past: List<Pose> = []) -> Pointing {
  course: Course = match @course {
    :following(sent) | :diverted(sent, _) => :diverted(sent, pose)
    :stopped(since, _) => :stopped(since, pose)
  }

  Pointing { ..self, course, past }
}

// Returns whether the dish was following the last table in the second that begins at `time`.
pub fn Pointing.is_borne_out_by(self, report: Report, time: Second, now: Second) -> Bool {
  @sent() is some(sent)
    and sent.has_begun(now)
    and time <= sent.end
    and report.agrees_with(sent.route.value, time)
}

// Returns none unless the report could be from a dish that's a little behind its tables. That
// changes nothing, except that it undoes a stray report that no table was written from.
pub fn Pointing.trailed_by(self, report: Report, now: Second) -> Pointing? {
  claim (result is not none) == (@has_in_range(report, now) or @has_in_range_of_table(report, now))

  if @covers(report, now) { return self }
  back = @back_on_table(now)
  if back.covers(report, now) { back } else { none }
}

fn Pointing.covers(self, report: Report, now: Second) -> Bool {
  claim result == @has_in_range(report, now)

  times = List.filled_by(longest_lag + 2, at => report.time - longest_lag + at)
  report.is_in_range_of(times.filter_map(time => @recall(time, now)))
}

pub spec fn Pointing.has_in_range(self, report: Report, now: Second) -> Bool {
  is_in_range(report, time => @recall(time, now))
}

// The same for the last table, which a dish that was placed elsewhere may be following after all.
pub spec fn Pointing.has_in_range_of_table(self, report: Report, now: Second) -> Bool {
  :diverted(sent, _) = @course else return false
  sent.end - seconds_ahead <= now and is_in_range(report, time => {
    if time < now - @past.size { none } else { sent.route.value.pose_at(min(time, sent.end)) }
  })
}

spec fn is_in_range(report: Report, path: fn(Second) -> Pose?) -> Bool {
  visits(path, report.time, pose => pose.rotation <= report.rotation + degree)
    and visits(path, report.time, pose => pose.rotation >= report.rotation - degree)
    and visits(path, report.time, pose => pose.elevation <= report.elevation + degree)
    and visits(path, report.time, pose => pose.elevation >= report.elevation - degree)
}

// The path has such a pose at some time from two seconds before `made` to one after.
spec fn visits(path: fn(Second) -> Pose?, made: Second, is_such: fn(Pose) -> Bool) -> Bool {
  any time: Second {
    made - 2 <= time <= made + 1 and path(time) is some(pose) and is_such(pose)
  }
}

// A dish that reports a rounded row up to two seconds late is in range, so it's left alone.
pub proof fn rounded_rows_are_in_range(
  pointing: Pointing,
  report: Report,
  now: Second,
  dish: Dish,
  decimals: Decimals,
  row_time: Second,
  row: Pose,
) {
  require report.time - 2 <= row_time <= report.time
  require pointing.recall(row_time, now) is some(pose)
    and is_rounded_from(row, pose, dish, decimals)
  require report.rotation == row.rotation and report.elevation == row.elevation
  claim pointing.has_in_range(report, now) and is_possible(report, dish)
}

// Undoes `with_dish_at`, though what came before that stays forgotten.
pub fn Pointing.back_on_table(self, now: Second) -> Pointing {
  :diverted(sent, _) = @course else return self
  if not sent.has_begun(now) { return self }

  back = Pointing { ..self, course: :following(sent) }
  Pointing { ..back, past: List.filled_by(@past.size, ago => back.pose_at(now - 1 - ago)) }
}

pub fn Pointing.is_header_alone(self) -> Bool { @course is :stopped(_, _) }

pub fn Pointing.was_stopped_by(self, time: Second) -> Bool {
  @course is :stopped(since, _) and since <= time
}

pub fn Pointing.set_held(edit self, is_held: Bool) { @is_held = is_held }

// The plan starts again from where the dish has got to.
pub fn Pointing.set_clock_back(edit self, from: Second, to: Second) {
  self = @with_dish_at(@pose_at(from), copy @past)
  if @course is :stopped(since, pose) { @course = :stopped(min(since, to), pose) }
  @has_new_plan = true
}

pub fn Pointing.note_new_plan(edit self) { @has_new_plan = true }

pub fn Pointing.failure(self) -> Text? { @last_write.failure }

pub fn Pointing.is_write_due(self, now: Second, has_rows: Bool) -> Bool {
  wait = if @last_write.failure is none { rewrite_seconds } else { retry_seconds }
  has_rows != @last_write.had_rows
    or (has_rows and @has_new_plan)
    or not (0 <= now - @last_write.time < wait)
}

// If the write worked, the dish now follows this route, or stands where it had got to.
pub fn Pointing.note_write(edit self, take write: Write, take route: Frozen<Route>) {
  if write.failure is none {
    if not write.had_rows { @past.clear() }
    @course = if write.had_rows {
      :following(Sent { route, end: write.time + seconds_ahead })
    } else if @course is :stopped(_, _) {
      @course
    } else {
      :stopped(write.time, @pose_at(write.time))
    }
  }

  (@last_write, @has_new_plan) = (write, false)
}
