// What the operator is told about the reports, and the keys that answer those warnings.
part of board

pub fn Board.report(self) -> Report? { (try @feed).latest }

pub fn Board.feed_health(self) -> Health? { (try @feed).health(@dish(), @timing.timeliness()) }

pub fn Board.is_off_plan(self) -> Bool { @findings.is_off_plan() }

// Returns whether it's in doubt that the dish points where the plan has it. A wrong winding matters
// only if it stops the dish, which faces the same way on each.
pub fn Board.is_unconfirmed(self) -> Bool {
  if @reason_to_stop() is not none or @pointing?.failure() is not none { return true }
  @feed is not none and (@is_off_plan() or @findings.is_trailing or not @is_report_trusted())
}

pub fn Board.have_reports_jumped(self) -> Bool { @feed is some(feed) and feed.has_jumped }

pub fn Board.dismiss_jump(edit self) {
  if edit @feed is some(feed) { feed.dismiss_jump() }
}

pub fn Board.has_fresh_report(self) -> Bool {
  @feed is some(feed) and feed.is_fresh(@timing.timeliness())
}

pub fn Board.confirm_winding(edit self) {
  claim @report() == (old self).report()
  claim if (old self).has_fresh_report() {
    @feed_health() != :turns_guessed
  } else {
    @feed == old @feed
  }

  if @has_fresh_report() and edit @feed is some(feed) { feed.confirm_winding() }
}

// Returns none if there's no fresh bearing, or no other winding fits.
pub fn Board.feed_on_next_winding(self) -> Feed? {
  if @has_fresh_report() { @feed?.on_next_winding(@dish()) } else { none }
}

// Tries the next winding that fits, and plans again from there. The dish itself hasn't strayed.
pub fn Board.next_winding(edit self) {
  // The plan and the count change together, or not at all.
  claim if @report() == (old self).report() {
    @feed == old @feed
      and @plan.route == old @plan.route
      and @findings.report == old @findings.report
  } else {
    (old self).has_fresh_report()
      and @feed_health() != :live
      and @report() is some(latest)
      and @findings.report == latest
      and @plan.route.origin == @dish().nearest_allowed(latest.pose())
      and @plan.route.start == (if @pointing is none { min(latest.time, @now) } else { @now })
      and @remembers_only_this_plan()
  }

  feed = @feed_on_next_winding() else return
  report = feed.latest else panic("a count comes from a report")
  @feed = feed
  @findings.note(report, :placed, @now)
  @start_from(report, min(report.time, @now))
}
