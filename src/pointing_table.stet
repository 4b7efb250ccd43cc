// The table of directions that the dish's controller follows: ten minutes of the plan, as CSV.
import csv
import time
import ./angle { Decimals, bearing_of }
import ./clock_text
import ./dish { Pose, is_within_limits, is_within_speed }
import ./feed { Controller }
import ./pass { Pass, Second }
import ./rounding { is_rounded_from, moves_by_whole_places, rounded, rounding_keeps_speed }
import ./route { Activity, Route, Step, never_too_fast }

// The last row is this long after the first.
pub const seconds_ahead = 600

pub const header = "time,rotation,elevation,action,satellite\n"

// `step` is for the second that follows, and is none if the dish waits.
pub data Row { time: Second, pose: Pose, step: Step? }

pub spec fn are_rows_of(rows: [Row], route: Route, start: Second, decimals: Decimals) -> Bool {
  rows.size == 601
    and (every at, row in rows { row.time == start + at and row.is_true_to(route, decimals) })
    and every at in 1..rows.size {
      is_within_speed(route.dish, rows[at - 1].pose, rows[at].pose, 1)
    }
}

// It says `track` just if its second is contact, and then it's for the pass that's heard.
spec fn Row.is_true_to(self, route: Route, decimals: Decimals) -> Bool {
  is_rounded_from(@pose, route.pose_at(@time), route.dish, decimals)
    and is_within_limits(route.dish, @pose)
    and route.heard_at(@time) == if @action() is :track { @step?.pass } else { none }
    and (@action() is not :track or @step is not none)
}

pub fn rows_of(route: Route, start: Second, decimals: Decimals) -> List<Row> {
  proved require moves_by_whole_places(route.dish, decimals)
  claim are_rows_of(result, route, start, decimals)

  rows = List.filled_by(seconds_ahead + 1, at => Row {
    time: start + at,
    pose: rounded(route.pose_at(start + at), route.dish, decimals),
    step: route.step_at(start + at),
  })

  prove every at in 1..rows.size {
    is_within_speed(route.dish, rows[at - 1].pose, rows[at].pose, 1)
  } by {
    never_too_fast(route, start + at - 1)
    rounding_keeps_speed(
      route.dish,
      decimals,
      (route.pose_at(start + at - 1), route.pose_at(start + at)),
      (rows[at - 1].pose, rows[at].pose),
    )
  }

  rows
}

table Action | label: Str {
  track      | "track"
  turn       | "turn"
  unwind     | "unwind"
  catch_up   | "catch up"
  wait       | "wait"
}

fn Row.action(self) -> Action {
  step = @step else return :wait
  match step.activity {
    :contact => :track
    :slew(:turning) => :turn
    :slew(:unwinding) => :unwind
    :slew(:catching_up) => :catch_up
  }
}

pub fn to_csv(rows: [Row], passes: [Pass], controller: Controller, decimals: Decimals) -> Text {
  var text = Text(header)
  for row in rows {
    rotation = match controller {
      :counts_turns => row.pose.rotation
      :gives_bearings(_) => bearing_of(row.pose.rotation)
    }

    cells: [Text; 5] = [
      clock_text.timestamp(row.time),
      angle.format_exactly(rotation, decimals),
      angle.format_exactly(row.pose.elevation, decimals),
      row.action().label,
      if row.step is some(step) { passes[step.pass].satellite } else { "" },
    ]
    csv.add_exact_row(edit text, cells, ',', line_ending: :lf)
  }

  text
}

// Returns whether the text is the header and any number of rows, and nothing else.
pub fn is_table(text: Str) -> Bool {
  body = text.strip_prefix(header) else return false
  rows = csv.rows(body, ',') catch csv.ParseError(_) { return false }
  rows.all(cells => is_row(cells))
}

fn is_row(cells: [Text]) -> Bool {
  [stamp, rotation, elevation, label, _] = cells else return false
  time.parse(stamp) is not none
    and angle.parse(rotation) is not none
    and angle.parse(elevation) is not none
    and Action.all.any(action => action.label == label)
}
