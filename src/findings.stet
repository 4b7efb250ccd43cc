// What has come of comparing the dish's reports with the plan.
import ./pass { Second }
import ./pointing { Pointing }
import ./report { Report }

// How long the board goes on saying that the dish has left the plan.
const stray_notice_seconds = 5

// What a report says of the dish. Where a verdict holds a Pointing, that's where it has the dish.
pub type Verdict =
  | placed              // it's the first report, or on a new winding, so it can't disagree
  | stopping            // it's late, and from a dish that was on its way to where it stopped
  | standing(Pointing)  // the dish is stopped, and stands where it says
  | on_table(Pointing)  // it's on the last table that was written, whatever the plan is
  | on_plan
  | trailing(Pointing)  // it's on neither, but only a little behind the tables
  | off_plan

pub type Findings {
  // The last report that had a verdict, and whether that was `trailing`.
  pub readonly report: Report? = none,
  pub readonly is_trailing: Bool = false,
  // When a report was last off the plan, for as long as the board says so.
  pub readonly strayed_at: Second? = none,
}

pub fn Findings.new() -> Findings { Findings {} }

pub fn Findings.note(edit self, report: Report, verdict: Verdict, now: Second) {
  (@report, @is_trailing) = (report, verdict is :trailing(_))
  if verdict is :off_plan { @strayed_at = now }
}

// A warning that has ended doesn't come back with the clock.
pub fn Findings.advance_to(edit self, now: Second) {
  if @strayed_at is some(time) and not (0 <= now - time < stray_notice_seconds) {
    @strayed_at = none
  }
}

pub fn Findings.is_off_plan(self) -> Bool { @strayed_at is not none }
