// Times and countdowns as the board shows them. All times are UTC.
import time
import ./pass { Second }

// Shows a length of time that isn't negative, as in 0:07, 1:02:03 or 2d 01:02.
pub fn span(seconds: Int) -> Text {
  require seconds >= 0

  (minutes, hours, days) = (seconds / 60, seconds / 3600, seconds / 86_400)
  if days > 0 {
    return "{days}d {(hours % 24).zero_pad(2)}:{(minutes % 60).zero_pad(2)}"
  }

  if hours > 0 {
    return "{hours}:{(minutes % 60).zero_pad(2)}:{(seconds % 60).zero_pad(2)}"
  }

  "{minutes}:{(seconds % 60).zero_pad(2)}"
}

pub fn time_of_day(at: Second) -> Text {
  clock = time.time_of_day(Moment.from_seconds(at))
  "{Int(clock.hour).zero_pad(2)}:{Int(clock.minute).zero_pad(2)}:{Int(clock.second).zero_pad(2)}"
}

pub fn date_and_time(at: Second) -> Text {
  "{time.date(Moment.from_seconds(at))} {time_of_day(at)} UTC"
}

pub fn timestamp(at: Second) -> Text { "{time.date(Moment.from_seconds(at))}T{time_of_day(at)}Z" }

expect [0, 67, 3723, 176_520].map(seconds => span(seconds))
  == ["0:00", "1:07", "1:02:03", "2d 01:02"]

expect date_and_time(86_400 + 3723) == "1970-01-02 01:02:03 UTC"
