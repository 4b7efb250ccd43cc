// Compares a report with the plan and the tables, and acts on the verdict.
part of board

fn Board.verdict_on(self, report: Report) -> Verdict {
  // A stopped dish is never off plan, and nor is one that hasn't been heard from before.
  claim (result is :stopping | :standing(_)) == @is_standing()
  claim (result is :placed) == (@findings.report is none and not @is_standing())

  // Each other verdict means what NOTES.md says.
  claim if result is :on_plan | :stopping { @is_on_plan(report) }
  claim (result is :on_table(_)) == @is_on_table(report)
  claim (result is :trailing(_)) == @is_trailed_by(report)
  claim (result is :off_plan) == (@is_left_by(report) and not @has_in_range(report))

  time = min(report.time, @now)
  is_first = @findings.report is none
  agrees = report.agrees_with(@plan.route.value, time)
  by_plan: Verdict = if is_first { :placed } else if agrees { :on_plan } else { :off_plan }

  // The dish goes by its table, which can overrule what the plan alone would say.
  pointing = @pointing else return by_plan
  if pointing.is_header_alone() {
    if by_plan is :on_plan and not pointing.was_stopped_by(time) {
      :stopping
    } else {
      :standing(pointing.with_dish_at(@dish().nearest_allowed(report.pose())))
    }
  } else if not is_first and pointing.is_borne_out_by(report, time, @now) {
    :on_table(pointing.back_on_table(@now))
  } else if by_plan is :off_plan and pointing.trailed_by(report, @now) is some(trailed) {
    :trailing(trailed)
  } else {
    by_plan
  }
}

// If the plan has to start from the report, it does so at `time`.
fn Board.check_against_plan(edit self, report: Report, time: Second) {
  proved require time <= @now and is_possible(report, @plan.route.dish)

  spec before = old self
  spec verdict = before.verdict_on(report)
  spec pose = before.dish().nearest_allowed(report.pose())

  // A verdict changes only the route, the findings and where the dish is taken to be.
  claim @now == before.now and @feed == before.feed and @timing == before.timing
  claim @controller == before.controller and @plan.has_search_of(before.plan)
  claim @pointing?.is_held == before.pointing?.is_held and @is_standing() == before.is_standing()

  // Only a report that's off plan raises that warning.
  claim @findings.report == report and @findings.is_trailing == (verdict is :trailing(_))
  claim @findings.strayed_at == if verdict is :off_plan { @now } else { before.findings.strayed_at }

  // Whether the plan starts again, and from where and when.
  spec last_route = before.plan.route
  claim match verdict {
    :on_plan | :stopping => @plan.route == last_route
    :standing(_) => @planned_pose() == pose
      and (@plan.route == last_route or (@plan.route.origin == pose and @plan.route.start == @now))
    :on_table(_) | :trailing(_) => @plan.route == last_route or @plan.route.start == @now
    :placed | :off_plan => @plan.route.origin == pose
      and @plan.route.start == (if @reason_to_stop() is none { time } else { @now })
      and @remembers_only_this_plan()
  }

  // A dish that's in the range of the tables it's following is left alone.
  claim if before.findings.report is not none
      and before.pointing is some(handed)
      and handed.course is :following(_)
      and handed.has_in_range(report, @now) {
    @plan.route == last_route and @pointing == handed
  }

  found = @verdict_on(report)
  @findings.note(report, found, @now)
  match found {
    :on_plan | :stopping => {}
    :standing(pointing) | :on_table(pointing) | :trailing(pointing) => @go_by(pointing)
    :placed | :off_plan => @start_from(report, time)
  }
}

fn Board.start_from(edit self, report: Report, time: Second) {
  proved require time <= @now

  // A dish that's about to be stopped won't set out on the new plan.
  start = if @reason_to_stop() is none { time } else { @now }
  @plan.reroute(report.pose(), start)
  edit pointing = @pointing else return

  // The new plan stands in for the tables since a late report was made. Otherwise the reports that
  // are on their way would have nothing to trail, and each could put the next off plan.
  past = List.filled_by(@now - start, ago => @plan.route.value.pose_at(@now - 1 - ago))
  pointing = pointing.with_dish_at(@plan.route.value.pose_at(@now), past)
  pointing.note_new_plan()
}

// Takes the dish to be where this has it, and brings the plan into line.
fn Board.go_by(edit self, take pointing: Pointing) {
  proved require pointing.suits(@plan.route.dish) and pointing.knows_of(@plan.route)

  take_over(edit @plan, edit pointing, @now, @now)
  @pointing = pointing
}

// The rest are the terms that the claims use. They're worded apart from the code that they check.

spec fn Board.is_standing(self) -> Bool { @pointing?.is_header_alone() == true }

spec fn Board.is_on_plan(self, report: Report) -> Bool {
  is_on_route(report, @plan.route.value, min(report.time, @now))
}

spec fn Board.is_on_table(self, report: Report) -> Bool {
  time = min(report.time, @now)
  @findings.report is not none
    and @pointing?.sent() is some(sent)
    and sent.end - 600 <= @now
    and time <= sent.end
    and is_on_route(report, sent.route.value, time)
}

// The report is on neither the plan nor the table, and isn't the first or from a stopped dish.
spec fn Board.is_left_by(self, report: Report) -> Bool {
  @findings.report is not none
    and not @is_standing()
    and not @is_on_plan(report)
    and not @is_on_table(report)
}

spec fn Board.is_trailed_by(self, report: Report) -> Bool {
  @is_left_by(report) and @has_in_range(report)
}

spec fn Board.has_in_range(self, report: Report) -> Bool {
  opaque

  @pointing is some(handed)
    and (handed.has_in_range(report, @now) or handed.has_in_range_of_table(report, @now))
}

spec fn Board.follows_table(self, report: Report) -> Bool {
  @is_on_table(report) or @is_trailed_by(report)
}

spec fn Board.remembers_only_this_plan(self) -> Bool {
  handed = @pointing else return true
  handed.past.size == @now - @plan.route.start
    and every ago, pose in handed.past { pose == @plan.route.value.pose_at(@now - 1 - ago) }
}
