// How old the dish's reports are. The clock can be set back, so it only dates a report when that's
// first read. From then on, the report can only get older.
import ./pass { Second }

// A report that's further than this from the clock doesn't say where the dish is now.
pub const fresh_seconds = 5

// Whether a report's time lets it be trusted, and if not, the figure for the warning.
pub type Timeliness = on_time | stale(seconds: Int) | ahead_of_clock(seconds: Int)

type Milliseconds = Int

const second: Milliseconds = 1000

// What the clock's whole seconds don't tell. `uptime` is from a timer that can't be set.
pub data FineTime { into_second: IntoSecond = 0, uptime: Milliseconds = 0 }

pub type IntoSecond = Milliseconds where 0 <= it < second

// The clock and the timer at one instant, and how far the clock had been set back in all.
data Instant { clock: Milliseconds, set_back: Milliseconds = 0, uptime: Milliseconds = 0 }

fn Instant.whole_second(self) -> Second { @clock.floor_div(second) }

// Returns the time that has really passed. That takes both counts, since the clock loses time when
// it's set back, and the timer does while the machine sleeps.
fn Instant.since(self, then: Instant) -> Milliseconds {
  max(@clock - then.clock + (@set_back - then.set_back), @uptime - then.uptime)
}

// How a report came: it was first read at `read_at`, and wasn't yet in the file at `look_before`.
data Arrival { stamp: Second, read_at: Instant, look_before: Instant? }

// This is negative if it was stamped ahead of the clock.
fn Arrival.age_when_read(self) -> Milliseconds {
  by_clock = @read_at.clock - @stamp * second
  look = @look_before else return by_clock

  // The clock may have been set back since that look, and after the report was made.
  was_on_time = look.whole_second() - @stamp <= fresh_seconds
  age_at_look = if was_on_time { look.clock - @stamp * second } else { 0 }
  max(by_clock, age_at_look + @read_at.since(look))
}

// Returns how many seconds its stamp is ahead of the clock, if that's too many.
fn Arrival.lead_at(self, now: Second) -> Int? {
  if @stamp - now > fresh_seconds { @stamp - now } else { none }
}

pub type Timing {
  time: Instant,
  // When the file of reports was last read.
  last_look: Instant? = none,
  latest: Arrival? = none,
  // If the latest report has ever been too far ahead of the clock, by how many seconds it last was.
  lead: Int? = none,
  // The last report that was trusted.
  trusted: Arrival? = none,
}
  // A report is never younger than the clock makes it, nor too far ahead without that being noted.
  claim if @latest is some(report) {
    @time.set_back >= report.read_at.set_back
      and if @lead is some(lead) {
        lead > 5
      } else {
        report.stamp - @now() <= 5 and report.stamp - report.read_at.whole_second() <= 5
      }
  }

pub fn Timing.new(now: Second) -> Timing { Timing { time: Instant { clock: now * second } } }

pub fn Timing.advance_to(edit self, now: Second, fine: FineTime) {
  claim @now() == now and @stamp() == (old self).stamp()
  claim (old self).is_on_time() or not @is_on_time()

  // A silence grows by all the time that has really passed, whatever the clock says.
  claim @trusted == old @trusted
  claim if @trusted is some(report) {
    @silence() is some(after)
      and (old self).silence() is some(before)
      and after >= before
      and after
        >= (fine.uptime - report.read_at.uptime + max(report.age_when_read(), 0)).floor_div(1000)
  }

  clock = now * second + fine.into_second
  @time = Instant {
    clock,
    set_back: @time.set_back + max(@time.clock - clock, 0),
    uptime: max(@time.uptime, fine.uptime),
  }

  if @latest?.lead_at(now) is some(lead) { @lead = lead }
}

// The file has just been read. `new_stamp` is the time of its last report, if that's a new one.
pub fn Timing.note_look(edit self, new_stamp: Second?) {
  claim @stamp() == (new_stamp else (old self).stamp()) and @silence() == (old self).silence()
  claim if new_stamp is none {
    @latest == old @latest and @timeliness() == (old self).timeliness()
  }

  if new_stamp is some(stamp) {
    report = Arrival { stamp, read_at: @time, look_before: @last_look }
    (@latest, @lead) = (report, report.lead_at(@time.whole_second()))
  }

  @last_look = @time
}

pub fn Timing.trust_latest(edit self) { @trusted = @latest }

// Returns the whole seconds since the latest report's time, which are negative if it's ahead.
pub fn Timing.report_age(self) -> Int? {
  claim if @stamp() is some(stamp) { result is some(age) and age >= @now() - stamp }

  report = try @latest
  (report.age_when_read() + @time.since(report.read_at)).floor_div(second)
}

// Returns none if there has been no report.
pub fn Timing.timeliness(self) -> Timeliness? {
  claim (result == :on_time) == @is_on_time()

  (report, age) = (try @latest, try @report_age())
  lead = @lead else return if age > fresh_seconds { :stale(age) } else { :on_time }

  // One that has been too far ahead stays so, until there has been no other for long enough to call
  // it stale. Its stamp was wrong, so that counts from when it was read.
  is_still_ahead = report.lead_at(@time.whole_second()) is not none
  since_read = @time.since(report.read_at).floor_div(second)
  if is_still_ahead or since_read <= fresh_seconds {
    :ahead_of_clock(lead)
  } else {
    :stale(since_read)
  }
}

// Returns the whole seconds since the last trusted report was made.
pub fn Timing.silence(self) -> Int? {
  // Whatever its stamp says, a report wasn't made after it was read.
  report = try @trusted
  (max(report.age_when_read(), 0) + @time.since(report.read_at)).floor_div(second)
}

// The rest are the terms that the claims use.

pub spec fn Timing.now(self) -> Second { @time.clock.floor_div(second) }

pub spec fn Timing.stamp(self) -> Second? { @latest?.stamp }

// The latest report is within five seconds of the clock, and has never been further ahead.
pub spec fn Timing.is_on_time(self) -> Bool {
  @report_age() is some(age) and age.abs() <= 5 and @lead is none
}

// The latest report is this many seconds old, and is judged by that alone.
pub spec fn Timing.is_timed_as(self, age: Int) -> Bool {
  @report_age() == age and @timeliness() is some(timed) and match timed {
    :on_time => age.abs() <= 5
    :stale(seconds) => seconds == age and age > 5
    :ahead_of_clock(seconds) => seconds == -age and age < -5
  }
}

pub spec fn Timing.was_set_back_since_look(self) -> Bool {
  @last_look is some(look) and @time.clock - look.clock < @time.since(look)
}

// How much time the clock has lost since then, by being set back or by falling behind the timer.
// It's 0 for a clock that keeps step with the timer.
spec fn Instant.lost_since(self, then: Instant) -> Int {
  behind_timer = (@uptime - then.uptime) - (@clock - then.clock)
  max(max(@set_back - then.set_back, behind_timer), 0)
}

// By the clock, at most 30 whole seconds have passed since the last trusted report's time, or since
// it was read if that's earlier. Any time that the clock has lost since the look before counts too.
pub spec fn Timing.has_recent_report(self) -> Bool {
  report = @trusted else return false
  from = min(report.stamp * 1000, report.read_at.clock)
  lost = report.read_at.lost_since(report.look_before else report.read_at)
    + @time.lost_since(report.read_at)
  (@time.clock - from + lost).floor_div(1000) <= 30
}

// The clock and the timer have been noted as they were given, and no report's times have changed.
pub spec fn Timing.has_advanced(self, before: Timing, now: Second, fine: FineTime) -> Bool {
  @time.clock == now * 1000 + fine.into_second
    and @time.uptime == max(before.time.uptime, fine.uptime)
    and @time.set_back - before.time.set_back == max(before.time.clock - @time.clock, 0)
    and (@last_look, @latest, @trusted) == (before.last_look, before.latest, before.trusted)
}

// The file has just been read. A new report is noted as arriving now, and is kept if it's trusted.
pub spec fn Timing.has_looked(self, before: Timing, is_new: Bool, is_trusted: Bool) -> Bool {
  @time == before.time
    and @last_look == @time
    and @trusted == (if is_trusted { @latest } else { before.trusted })
    and if is_new {
      @latest is some(report) and report.read_at == @time and report.look_before == before.last_look
    } else {
      @latest == before.latest
    }
}
