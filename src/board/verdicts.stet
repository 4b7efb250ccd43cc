// Compares a report with the plan and the tables, and acts on the verdict.
part of board

spec fn Board.is_standing(self) -> Bool { @pointing?.is_header_alone() == true }

spec fn Board.is_on_table(self, report: Report) -> Bool {
  time = min(report.time, @now)
  @used_report is not none
    and @pointing?.sent() is some(sent)
    and sent.end - 600 <= @now
    and time <= sent.end
    and is_on_route(report, sent.route.value, time)
}

// The report is on neither the plan nor the table, and isn't the first or from a stopped dish.
spec fn Board.is_left_by(self, report: Report) -> Bool {
  @used_report is not none
    and not @is_standing()
    and not is_on_route(report, @plan.route.value, min(report.time, @now))
    and not @is_on_table(report)
}

spec fn Board.is_trailed_by(self, report: Report) -> Bool {
  @is_left_by(report) and @has_in_range(report)
}

spec fn Board.has_in_range(self, report: Report) -> Bool {
  opaque

  @pointing is some(handed)
    and (handed.has_in_range(report, @now) or handed.has_in_range_of_table(report, @now))
}

spec fn Board.follows_table(self, report: Report) -> Bool {
  @is_on_table(report) or @is_trailed_by(report)
}

spec fn Board.remembers_only_this_plan(self) -> Bool {
  handed = @pointing else return true
  handed.past.size == @now - @plan.route.start
    and every ago, pose in handed.past { pose == @plan.route.value.pose_at(@now - 1 - ago) }
}

fn Board.check_against_plan(edit self, report: Report, time: Second) {
  proved require time <= @now and is_possible(report, @plan.route.dish)

  spec before = old self
  spec is_on_table = before.used_report is not none
    and before.pointing?.is_borne_out_by(report, time, before.now) == true
  spec has_left = before.used_report is not none
    and not (before.is_standing()
      or is_on_table
      or is_on_route(report, before.plan.route.value, time))
  spec trails = has_left and before.has_in_range(report)
  spec pose = before.dish().nearest_allowed(report.pose())
  claim @used_report == report and @now == before.now and @feed == before.feed
  claim @controller == before.controller and @plan.choices == before.plan.choices
  claim @plan.route.dish == before.plan.route.dish
    and @plan.route.passes == before.plan.route.passes
  claim @pointing?.is_held == before.pointing?.is_held
    and @timing == before.timing
    and @is_standing() == before.is_standing()

  claim before.used_report == report
    or is_on_route(report, @plan.route.value, time)
    or is_on_table
    or trails
    or (@is_standing() and @planned_pose() == pose)

  claim if @plan.route != before.plan.route {
    if @is_standing() {
      @plan.route.origin == pose and @plan.route.start == @now
    } else if is_on_table or trails {
      @plan.route.start == @now
    } else {
      @plan.route.origin == pose
        and @plan.route.start == (if @reason_to_stop() is none { time } else { @now })
        and (before.used_report is none
          or (@strayed_at == @now and not is_on_route(report, before.plan.route.value, time)))
    }
  }

  claim if before.used_report == report {
    @strayed_at == before.strayed_at
  } else if has_left and not trails {
    not @is_trailing
      and @strayed_at == @now
      and @plan.route.origin == pose
      and @remembers_only_this_plan()
  } else {
    @is_trailing == trails and @strayed_at == before.strayed_at
  }

  claim if before.used_report is not none
      and before.pointing is some(handed)
      and handed.course is :following(_)
      and handed.has_in_range(report, @now) {
    @plan.route == before.plan.route and @pointing == handed
  }

  // A line that's read again says nothing new, even if the clock has been set back to its time.
  if @used_report == report { return }

  is_first = @used_report is none
  (@used_report, @is_trailing) = (report, false)
  agrees = not is_first and report.agrees_with(@plan.route.value, time)
  if @pointing is some(pointing) and pointing.is_header_alone() {
    // A late report may be from a dish that was still on its way to where it stopped.
    if agrees and not pointing.was_stopped_by(time) { return }
    return @go_by(pointing.with_dish_at(@dish().nearest_allowed(report.pose())))
  }

  if not is_first and @pointing is some(pointing) and pointing.is_borne_out_by(report, time, @now) {
    return @go_by(pointing.back_on_table(@now))
  }

  if agrees { return }
  if not is_first and @pointing?.trailed_by(report, @now) is some(pointing) {
    @is_trailing = true
    return @go_by(pointing)
  }

  if not is_first { @strayed_at = @now }
  @start_from(report, time)
}

fn Board.start_from(edit self, report: Report, time: Second) {
  proved require time <= @now

  // A dish that's about to be stopped won't set out on the new plan.
  start = if @reason_to_stop() is none { time } else { @now }
  @plan.reroute(report.pose(), start)
  edit pointing = @pointing else return

  // The new plan stands in for the tables since a late report was made. Otherwise the reports that
  // are on their way would have nothing to trail, and each could put the next off plan.
  past = List.filled_by(@now - start, ago => @plan.route.value.pose_at(@now - 1 - ago))
  pointing = pointing.with_dish_at(@plan.route.value.pose_at(@now), past)
  pointing.note_new_plan()
}

// Takes the dish to be where this has it, and brings the plan into line.
fn Board.go_by(edit self, take pointing: Pointing) {
  proved require pointing.suits(@plan.route.dish) and pointing.knows_of(@plan.route)

  take_over(edit @plan, edit pointing, @now, @now)
  @pointing = pointing
}
