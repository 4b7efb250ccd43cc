// The dish's reports of its direction, and whether they can be trusted.
import time
import ./angle { degree, full_turn }
import ./dish { Dish, Rotation }
import ./report { Report, Tilt, is_possible }
import ./timing { Timeliness }
import ./winding { Reading, Winding, reach_between }

// Returns whether both reports could be bearings, and are in reach of each other only across north.
fn jumps_at_north(from: Report, to: Report, dish: Dish) -> Bool {
  if Reading.of(from.rotation) is none or Reading.of(to.rotation) is none { return false }
  apart = (to.rotation - from.rotation).abs()
  full_turn - apart <= reach_between(from.time, to.time, dish) < apart
}

// Reads a line such as "2027-01-07T21:30:00Z 372.5 41.0". Commas may stand for the spaces.
fn parse_report(line: [u8]) -> Report? {
  spaced = (try line.utf8()).replace(",", " ")
  [stamp, rotation, elevation] = spaced.words().list() else return none
  Report {
    time: (try time.parse(stamp)).seconds(),
    rotation: try Rotation.of(try angle.parse(rotation)),
    elevation: try Tilt.of(try angle.parse(elevation)),
  }
}

pub type Health =
  | live
  | turns_guessed  // live, but it may be out by whole turns
  | silent
  | unreadable(Text)
  | stale(seconds: Int)
  | ahead_of_clock(seconds: Int)
  | past_limits

// What the rotation in a report is.
pub type Controller =
  | counts_turns
  | gives_bearings(start: Rotation)  // with about where the dish is at first

pub type Feed {
  pub readonly controller: Controller = :counts_turns,
  pub readonly latest: Report? = none,
  trouble: Text? = none,
  winding: Winding? = none,
  // Whether rotations that should count turns have looked like bearings.
  pub readonly has_jumped: Bool = false,
}
  // Turns are counted just for bearings, and the report that's shown has that count.
  claim @winding.map(count => count.rotation())
    == if @controller is :counts_turns { none } else { @latest?.rotation }

  // Only the operator clears the warning.
  claim every pub method except [dismiss_jump] { @has_jumped or not old @has_jumped }

pub fn Feed.new(controller: Controller) -> Feed { Feed { controller } }

// A line that's still being written is left for next time, since "37" may be the start of "372.5".
fn last_whole_line(tail: [u8]) -> [u8]? {
  end = try tail.find_last('\n')
  tail[..end].split('\n').filter(each => not each.trim().is_empty()).last()
}

// Returns the tail up to its last readable report, or none if it has none, or that's its last line.
pub fn before_bad_lines(tail: [u8], controller: Controller) -> [u8]? {
  var end = tail.size
  while not is_readable(try last_whole_line(tail[..end]), controller) {
    end = try tail[..end].find_last('\n')
  }

  if end < tail.size { tail[..end] } else { none }
}

fn is_readable(line: [u8], controller: Controller) -> Bool {
  parse_report(line) is some(report)
    and (controller is :counts_turns or Reading.of(report.rotation) is not none)
}

// Takes the end of the file of reports.
pub fn Feed.receive(edit self, tail: [u8], dish: Dish) {
  // No turn is added or removed unless the operator has asked for that.
  claim if @controller is :counts_turns
      and last_whole_line(tail) is some(text)
      and parse_report(text) is some(sent) {
    @latest == sent
  }

  @trouble = none
  line = last_whole_line(tail) else return
  report = parse_report(line) else return @note_trouble("expected TIME ROTATION ELEVATION")
  match @controller {
    :counts_turns => {
      if @latest is some(last) and jumps_at_north(last, report, dish) { @has_jumped = true }
      @latest = report
    }
    :gives_bearings(start) => @count_turns(report, start, dish)
  }
}

fn Feed.count_turns(edit self, report: Report, start: Rotation, dish: Dish) {
  proved require @controller is :gives_bearings(_)

  // A number that no compass shows is a bad report, and leaves the count alone.
  claim if not (0 <= report.rotation <= 360 * degree) {
    @trouble is not none and @winding == old @winding and @latest == old @latest
  }

  reading = Reading.of(report.rotation) else return @note_trouble("a bearing is from 0° to 360°")
  counted = if @winding is some(so_far) {
    so_far.after(report.time, reading, dish)
  } else {
    Winding.new(report.time, reading, start, dish)
  }

  winding = counted else return @note_trouble("it has gone round too often")
  @winding = winding
  @latest = Report { ..report, rotation: winding.rotation() }
}

pub fn Feed.note_trouble(edit self, reason: Str) { @trouble = reason }

pub fn Feed.dismiss_jump(edit self) { @has_jumped = false }

pub fn Feed.confirm_winding(edit self) { @winding = @winding.map(count => count.confirmed()) }

// Returns none if there's no count, or no other winding fits.
pub fn Feed.on_next_winding(self, dish: Dish) -> Feed? {
  winding = try (try @winding).moved(dish)
  Feed { ..self, winding, latest: Report { ..(try @latest), rotation: winding.rotation() } }
}

// Returns whether the last report was readable, and is close to the clock.
pub fn Feed.is_fresh(self, timeliness: Timeliness?) -> Bool {
  @trouble is none and timeliness == :on_time
}

// Returns whether the last readable report leaves the dish past a limit, or its winding in doubt.
pub fn Feed.is_unsafe_to_move(self, dish: Dish) -> Bool {
  claim result != @allows_moving(dish)

  @has_jumped
    or (@winding is some(count) and count.is_guess())
    or (@latest is some(report) and not report.is_within_limits(dish))
}

pub spec fn Feed.allows_moving(self, dish: Dish) -> Bool {
  if @latest is some(report) and not is_possible(report, dish) { return false }
  @winding?.is_guess() != true and not @has_jumped
}

// `timeliness` is the latest report's, if there has been one.
pub fn Feed.health(self, dish: Dish, timeliness: Timeliness?) -> Health {
  claim (result is :live | :turns_guessed)
    == (@trouble is none
      and @latest is some(last)
      and is_possible(last, dish)
      and timeliness == :on_time)
  claim if result is :stale(_) | :ahead_of_clock(_) {
    @latest is some(last) and is_possible(last, dish)
  }

  claim if result is :live and @winding is some(count) { not count.is_guess() }

  if @trouble is some(reason) { return :unreadable(reason) }
  (some(report), some(timed)) = (@latest, timeliness) else return :silent
  if not report.is_within_limits(dish) { return :past_limits }

  match timed {
    :stale(seconds) => :stale(seconds)
    :ahead_of_clock(seconds) => :ahead_of_clock(seconds)
    :on_time => if @winding?.is_guess() == true { :turns_guessed } else { :live }
  }
}
