// A pretend clock, for watching a plan before its passes happen.

// A rehearsal begins this long before the first pass.
const lead = 90s

pub table Pace | factor: Int | next: Pace {
  actual       | 1           | :fast
  fast         | 10          | :fastest
  fastest      | 60          | :actual
}

pub type Rehearsal {
  pub readonly now: Moment,
  pub readonly pace: Pace = :actual,
  elapsed: Duration = 0s,
}

pub fn Rehearsal.new(first_rise: Moment) -> Rehearsal { Rehearsal { now: first_rise - lead } }

// `elapsed` is how long the program has really been running.
pub fn Rehearsal.run_until(edit self, elapsed: Duration) {
  @now += (elapsed - @elapsed) * @pace.factor
  @elapsed = elapsed
}

pub fn Rehearsal.change_pace(edit self) { @pace = @pace.next }

test "a change of pace only applies from then on" {
  var rehearsal = Rehearsal.new(Moment.epoch() + lead)
  for second in 1..=4 {
    rehearsal.run_until(1s * second)
    rehearsal.change_pace()
  }

  expect rehearsal.now.seconds() == 1 + 10 + 60 + 1
}
