// What the dish's controller has been given to follow, and where that has the dish.
//
// The plan can get ahead of the controller, while the board is planning or can't write the table.
// The dish goes by the last table that was written, so each new plan has to start from that.
import ./dish { Pose }
import ./feed { Report }
import ./pass { Second }
import ./pointing_table { seconds_ahead }
import ./route { Route }

// The table may be at most 10 seconds old. This leaves room for a late tick.
const rewrite_seconds = 5

const retry_seconds = 1

// A table that was written. It has this route's rows from `start` on.
data Sent { route: Frozen<Route>, start: Second }

fn Sent.end(self) -> Second { @start + seconds_ahead }

type Course =
  | stopped(pose: Pose)  // the table is the header alone
  | following(sent: Sent)
  | diverted(sent: Sent, pose: Pose)  // the dish isn't where the table has it

pub type Pointing {
  course: Course,
  // When a write was last tried, and whether there's been anything new to write since.
  tried_at: Second,
  has_news: Bool = true,
  // Why that write failed, if it did.
  pub readonly failure: Text? = none,
}

// The header alone has just been written.
pub fn Pointing.new(pose: Pose, now: Second) -> Pointing {
  Pointing { course: :stopped(pose), tried_at: now }
}

// Returns where the dish is taken to be. It stands still once its table has run out.
pub fn Pointing.pose_at(self, time: Second) -> Pose {
  match @course {
    :following(sent) => sent.route.value.pose_at(min(time, sent.end()))
    :stopped(pose) | :diverted(_, pose) => pose
  }
}

fn Pointing.sent(self) -> Sent? {
  match @course {
    :following(sent) | :diverted(sent, _) => sent
    :stopped(_) => none
  }
}

// Takes the dish to be here until the next table, whatever the last one says.
pub fn Pointing.place_dish(edit self, pose: Pose) {
  @course = match @course {
    :following(sent) | :diverted(sent, _) => :diverted(sent, pose)
    :stopped(_) => :stopped(pose)
  }
}

// Returns whether the dish was following the last table in the second that begins at `time`.
pub fn Pointing.is_borne_out_by(self, report: Report, time: Second) -> Bool {
  @sent() is some(sent) and time <= sent.end() and report.agrees_with(sent.route.value, time)
}

// Undoes `place_dish`.
pub fn Pointing.rejoin_table(edit self) {
  if @sent() is some(sent) { @course = :following(sent) }
}

pub fn Pointing.note_new_plan(edit self) { @has_news = true }

pub fn Pointing.is_write_due(self, now: Second) -> Bool {
  wait = if @failure is none { rewrite_seconds } else { retry_seconds }
  @has_news or not (0 <= now - @tried_at < wait)
}

pub fn Pointing.note_written(edit self, take route: Frozen<Route>, now: Second) {
  @course = :following(Sent { route, start: now })
  (@tried_at, @has_news, @failure) = (now, false, none)
}

pub fn Pointing.note_failure(edit self, reason: Str, now: Second) {
  (@tried_at, @has_news, @failure) = (now, false, reason)
}
