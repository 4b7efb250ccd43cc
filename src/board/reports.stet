// Takes in the dish's reports, and decides which of them to act on.
part of board

fn Board.is_report_trusted(self) -> Bool { @feed_health() is some(:live | :turns_guessed) }

pub fn Board.note_feed_trouble(edit self, reason: Str) {
  var feed = @feed else Feed.new(@controller)
  feed.note_trouble(reason)
  @feed = feed
}

// Takes the end of the file of reports, and plans again if the dish isn't where it should be.
pub fn Board.receive(edit self, tail: [u8]) {
  // A report may be a reason to stop, so with a table it counts even if bad lines have buried it.
  if @pointing is not none and feed.before_bad_lines(tail, @controller) is some(up_to_report) {
    @receive_last_line(up_to_report)
  }

  @receive_last_line(tail)
}

fn Board.receive_last_line(edit self, tail: [u8]) {
  // Each new report that can be trusted agrees with the plan, or with the table that the dish has,
  // or trails it.
  claim if @is_report_trusted() and @report() is some(latest) and old @findings.report != latest {
    @is_on_plan(latest)
      or (old self).follows_table(latest)
      or (@is_standing() and @planned_pose() == @dish().nearest_allowed(latest.pose()))
  }

  // If it's off the plan, either it trails, or the operator is told and the plan starts from it.
  claim if @is_report_trusted() and @report() is some(latest) and old @findings.report != latest {
    @findings.is_trailing == (old self).is_trailed_by(latest)
      and if (old self).is_left_by(latest) and not @findings.is_trailing {
        @is_off_plan()
          and @plan.route.origin == @dish().nearest_allowed(latest.pose())
          and @remembers_only_this_plan()
      } else {
        @findings.strayed_at == old @findings.strayed_at
      }
  }

  // A dish that follows its tables up to two seconds behind is never called off plan or held back.
  claim if old @findings.report is not none
      and (old self).pointing is some(handed)
      and handed.course is :following(_)
      and @report() is some(latest)
      and handed.has_in_range(latest, @now) {
    @plan.route == old @plan.route
      and @findings.strayed_at == old @findings.strayed_at
      and @pointing?.course == handed.course
      and @pointing?.past == handed.past
  }

  // The plan changes only for a report within the limits. After the first, that has to be a trusted
  // one. Unless it follows the table, the plan starts from it, and unless the dish is standing,
  // it's off the old plan and the operator is told.
  claim if @plan.route != old @plan.route {
    @report() is some(latest)
      and is_possible(latest, @dish())
      and (old @findings.report is none or @is_report_trusted())
      and ((old self).follows_table(latest)
        or (@plan.route.origin == @dish().nearest_allowed(latest.pose())
          and (old @findings.report is none
            or @is_standing()
            or (@is_off_plan() and not (old self).is_on_plan(latest)))))
  }

  // The new plan credits the dish with no more time to move than has passed since the report, and
  // with none if it's stopped.
  claim if @plan.route != old @plan.route and @report() is some(latest) {
    @plan.route.start
      == if @is_report_trusted()
          and @reason_to_stop() is none
          and not (@is_standing() or (old self).follows_table(latest)) {
            min(latest.time, @now)
          } else {
            @now
          }
  }

  // A trusted report is close to the clock, and a mistimed one gains nothing by being read again.
  claim if @is_report_trusted() and @report() is some(latest) {
    (@now - latest.time).abs() <= 5
      and ((old self).timing.is_on_time() or (old self).report() != latest)
  }

  // A new report is judged by the clock alone, unless that has just been set back.
  claim if @report() is some(latest)
      and (old self).report() != latest
      and not (old self).timing.was_set_back_since_look() {
    @timing.is_timed_as(@now - latest.time)
  }

  // Only a trusted report ends a silence, which is then counted from no later than its time.
  claim if @is_report_trusted() and @report() is some(latest) {
    @timing.silence() is some(seconds) and @now - latest.time <= seconds <= 10
  } else {
    @timing.silence() == (old self).timing.silence()
  }

  // The claim that silence doesn't stop the dish too soon rests on this record of the report.
  claim @timing.has_looked(old @timing, @report() != (old self).report(), @is_report_trusted())

  // Only the first report or a trusted one gets a verdict.
  claim if @findings.report != old @findings.report {
    @findings.report == @report() and (@is_report_trusted() or old @findings.report is none)
  }

  var feed = @feed else Feed.new(@controller)
  feed.receive(tail, @real_dish)
  @timing.note_look(if feed.latest == @report() { none } else { feed.latest?.time })
  @feed = feed

  report = feed.latest else return
  if @is_report_trusted() { @timing.trust_latest() }

  // A line that's read again says nothing new, even if the clock has been set back to its time.
  if @findings.report == report { return }

  match feed.health(@dish(), @timing.timeliness()) {
    // The new route starts when the report was made. If it started now, a dish whose reports arrive
    // late would always seem to be behind.
    :live | :turns_guessed => @check_against_plan(report, min(report.time, @now))
    // A dish that has been parked for hours is still most likely where it last said.
    :stale(_) | :ahead_of_clock(_) => if @findings.report is none {
      @check_against_plan(report, @now)
    }
    :silent | :unreadable(_) | :past_limits => {}
  }
}
