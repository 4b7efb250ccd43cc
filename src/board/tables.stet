// What the controller's table should hold, and when it has to be written.
part of board

// The dish is stopped once its last trusted report is older than this many seconds.
const longest_silence = 30

// From now on, the plan is handed to the controller, whose table is the header alone so far.
pub fn Board.start_pointing(edit self) { @pointing = Pointing.new(@planned_pose(), @now) }

// Stops the dish for the operator, or ends that stop.
pub fn Board.set_held(edit self, is_held: Bool) {
  claim @pointing?.is_held == (old self).pointing.map(_ => is_held)

  if edit @pointing is some(pointing) { pointing.set_held(is_held) }
}

// Returns why the dish should be stopped, whether or not the controller has been told yet.
pub fn Board.reason_to_stop(self) -> Stop? {
  claim (result == :by_operator) == (@pointing?.is_held == true)
  claim (result is none) == (@pointing is none or @may_go())

  // Silence never stops the dish within 30 seconds of a trusted report.
  claim if @timing.has_recent_report() and @feed is some(heard) and heard.allows_moving(@dish()) {
    result != :by_reports
  }

  pointing = try @pointing
  if pointing.is_held { return :by_operator }

  feed = @feed else return :by_reports
  silence = @timing.silence() else return :by_reports
  if feed.is_unsafe_to_move(@dish()) or silence > longest_silence { return :by_reports }
  none
}

spec fn Board.may_go(self) -> Bool {
  @pointing is some(pointing)
    and not pointing.is_held
    and @timing.silence() is some(seconds)
    and seconds <= 30
    and @feed is some(feed)
    and feed.allows_moving(@plan.route.dish)
}

pub fn Board.is_table_due(self) -> Bool {
  // Otherwise the controller has the stop or this very plan, unless there's a failure to warn of.
  claim if not result and @pointing is some(handed) and handed.failure() is none {
    if handed.sent() is some(sent) {
      @may_go() and sent.route == @plan.route and 590 < sent.end - @now <= 600
    } else {
      not @may_go()
    }
  }

  @pointing is some(pointing) and pointing.is_write_due(@now, has_rows: @reason_to_stop() is none)
}

fn Board.table_rows(self) -> List<Row> {
  claim if @pointing is some(pointing) {
    if @may_go() {
      pointing_table.are_rows_of(result, @plan.route.value, @now, @decimals)
        and rounding.is_rounded_from(result[0].pose, pointing.pose_at(@now), @dish(), @decimals)
    } else {
      result.is_empty()
    }
  }

  if @reason_to_stop() is none {
    pointing_table.rows_of(@plan.route.value, @now, @decimals)
  } else {
    []
  }
}

// Returns what the controller's table should hold now.
pub fn Board.table_text(self) -> Text {
  pointing_table.to_csv(@table_rows(), @plan.route.passes.value, @controller, @decimals)
}

// The caller has just written `table_text`, or failed to.
pub fn Board.note_write(edit self, take failure: Text?) {
  // The dish is taken to do just what the last table that was written says.
  claim if old failure is not none { @pointing?.course == (old self).pointing?.course }
  claim if old failure is none and @pointing is some(handed) {
    every time in @now..Int.max_value() {
      handed.pose_at(time)
        == @plan.route.value.pose_at(if @may_go() { min(time, @now + 600) } else { @now })
    }
  }

  // The range that a report may trail runs across tables, but not across a stop.
  claim if @pointing is some(handed) {
    if old failure is none and not @may_go() {
      handed.past.is_empty()
    } else {
      handed.past == (old self).pointing?.past
    }
  }

  write = Write { time: @now, had_rows: @reason_to_stop() is none, failure }
  if edit @pointing is some(pointing) { pointing.note_write(write, @plan.route) }
}
