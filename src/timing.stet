// How old the dish's reports are. The clock can be set back, so it only dates a report when that's
// first read. From then on, the report can only get older.
import ./pass { Second }

// A report that's further than this from the clock doesn't say where the dish is now.
pub const fresh_seconds = 5

// Whether a report's time lets it be trusted, and if not, the figure for the warning.
pub type Timeliness = on_time | stale(seconds: Int) | ahead_of_clock(seconds: Int)

type Milliseconds = Int

const second: Milliseconds = 1000

// What the clock's whole seconds don't tell. `uptime` is from a timer that can't be set.
pub data FineTime { into_second: IntoSecond = 0, uptime: Milliseconds = 0 }

pub type IntoSecond = Milliseconds where 0 <= it < second

// A time that never goes back. It takes two counts, since the clock loses time when it's set back,
// and the timer does while the machine sleeps.
data SteadyTime { clock_steps: Milliseconds = 0, uptime: Milliseconds = 0 }

fn SteadyTime.since(self, then: SteadyTime) -> Milliseconds {
  max(@clock_steps - then.clock_steps, @uptime - then.uptime)
}

fn SteadyTime.minus(self, span: Milliseconds) -> SteadyTime {
  SteadyTime { clock_steps: @clock_steps - span, uptime: @uptime - span }
}

// A look at the file of reports.
data Look { time: SteadyTime, clock: Milliseconds }

data Dated {
  stamp: Second,
  read_at: SteadyTime,
  // This is negative if it was stamped ahead of the clock.
  age_when_read: Milliseconds,
  // If it has ever been too far ahead of the clock, by how many seconds it last was.
  lead: Int? = none,
}

fn Dated.seen_at(self, now: Second) -> Dated {
  if @stamp - now > fresh_seconds { Dated { ..self, lead: @stamp - now } } else { self }
}

pub type Timing {
  clock: Milliseconds,
  time: SteadyTime = SteadyTime {},
  last_look: Look? = none,
  latest: Dated? = none,
  // When the last trusted report was made.
  trusted_at: SteadyTime? = none,
}
  // A report is never younger than the clock makes it, nor too far ahead without that being noted.
  claim if @latest is some(report) {
    report.age_when_read + @time.clock_steps - report.read_at.clock_steps
        >= @clock - report.stamp * second
      and if report.lead is some(lead) {
        lead > 5
      } else {
        report.stamp - @now() <= 5 and report.age_when_read >= -5000
      }
  }

pub spec fn Timing.now(self) -> Second { @clock.floor_div(second) }

pub spec fn Timing.stamp(self) -> Second? { @latest?.stamp }

// The latest report is within five seconds of the clock, and has never been further ahead.
pub spec fn Timing.is_on_time(self) -> Bool {
  @report_age() is some(age) and age.abs() <= 5 and @latest?.lead is none
}

// The latest report is this many seconds old, and is judged by that alone.
pub spec fn Timing.is_timed_as(self, age: Int) -> Bool {
  @report_age() == age and @timeliness() is some(timed) and match timed {
    :on_time => age.abs() <= 5
    :stale(seconds) => seconds == age and age > 5
    :ahead_of_clock(seconds) => seconds == -age and age < -5
  }
}

pub spec fn Timing.was_set_back_since_look(self) -> Bool {
  @last_look is some(look) and @clock - look.clock < @time.since(look.time)
}

pub fn Timing.new(now: Second) -> Timing { Timing { clock: now * second } }

pub fn Timing.advance_to(edit self, now: Second, fine: FineTime) {
  claim @now() == now and @stamp() == (old self).stamp()
  claim (old self).is_on_time() or not @is_on_time()

  // A silence grows by all the time that has really passed, whatever the clock says.
  claim @trusted_at == old @trusted_at
  claim if @trusted_at is some(made) {
    @silence() is some(after)
      and (old self).silence() is some(before)
      and after >= before
      and after >= (fine.uptime - made.uptime).floor_div(1000)
  }

  clock = now * second + fine.into_second
  @time = SteadyTime {
    clock_steps: @time.clock_steps + max(clock - @clock, 0),
    uptime: max(@time.uptime, fine.uptime),
  }

  @clock = clock
  @latest = @latest?.seen_at(now)
}

// The file has just been read. `new_stamp` is the time of its last report, if that's a new one.
pub fn Timing.note_look(edit self, new_stamp: Second?) {
  claim @stamp() == (new_stamp else (old self).stamp()) and @silence() == (old self).silence()
  claim if new_stamp is none {
    @latest == old @latest and @timeliness() == (old self).timeliness()
  }

  if new_stamp is some(stamp) {
    var age = @clock - stamp * second

    // The clock may have been set back since the last look, and after the report was made.
    if @last_look is some(look) {
      was_on_time = look.clock.floor_div(second) - stamp <= fresh_seconds
      age_at_look = if was_on_time { look.clock - stamp * second } else { 0 }
      age = max(age, age_at_look + @time.since(look.time))
    }

    @latest = Dated { stamp, read_at: @time, age_when_read: age }.seen_at(@clock.floor_div(second))
  }

  @last_look = Look { time: @time, clock: @clock }
}

// Whatever its stamp says, a report wasn't made after it was read.
pub fn Timing.trust_latest(edit self) {
  if @latest is some(report) {
    @trusted_at = report.read_at.minus(max(report.age_when_read, 0))
  }
}

// Returns the whole seconds since the latest report's time, which are negative if it's ahead.
pub fn Timing.report_age(self) -> Int? {
  report = try @latest
  (report.age_when_read + @time.since(report.read_at)).floor_div(second)
}

// Returns none if there has been no report.
pub fn Timing.timeliness(self) -> Timeliness? {
  claim (result == :on_time) == @is_on_time()

  (report, age) = (try @latest, try @report_age())
  lead = report.lead else return if age > fresh_seconds { :stale(age) } else { :on_time }

  // One that has been too far ahead stays so, until there has been no other for long enough to call
  // it stale. Its stamp was wrong, so that counts from when it was read.
  is_still_ahead = report.stamp - @clock.floor_div(second) > fresh_seconds
  since_read = @time.since(report.read_at).floor_div(second)
  if is_still_ahead or since_read <= fresh_seconds {
    :ahead_of_clock(lead)
  } else {
    :stale(since_read)
  }
}

// Returns the whole seconds since the last trusted report was made.
pub fn Timing.silence(self) -> Int? { @time.since(try @trusted_at).floor_div(second) }
