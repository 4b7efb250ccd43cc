// Reads predicted sky paths from CSV, and cuts them into passes.
import csv
import time
import ./angle { Direction, Elevation, bearing_of, full_turn }
import ./arc
import ./pass { Pass, Second }

// Rows that are further apart than this belong to different passes.
const longest_gap = 10m

const columns: List<Text> = ["satellite", "time", "azimuth", "elevation"]

const spaces = ascii_set(" \t")
const byte_order_mark = "\u{feff}"

pub data Source { name: Text, text: Text }

pub data Problem { source: Text, line: Int, message: Text }

pub fn Problem.describe(self) -> Text { "{@source}, line {@line}: {@message}" }

// One row of a file. `source` is that file's position among the sources.
data Sample { time: Moment, direction: Direction, source: Size, line: Int }

type BadRow { source: Size, line: Int, message: Text }

// Returns the passes in the order that they rise. The rows may come in any order.
pub fn read(sources: [Source]) -> List<Pass> {
  find_passes(sources) catch row {
    fail Problem { source: sources[row.source].name, line: row.line, message: row.message }
  }
}

fn find_passes(sources: [Source]) -> List<Pass> {
  var by_satellite = Map<Text, List<Sample>>()
  for position, source in sources {
    read_rows(source.text, position, edit by_satellite) catch csv.ParseError(e) {
      fail BadRow { source: position, line: e.line, message: "{e.kind.message()}" }
    }
  }

  var passes = List<Pass>()
  for satellite, samples in by_satellite {
    for track in tracks(samples.sorted_by(sample => sample.time)) {
      passes.append(passes_along(satellite, track))
    }
  }

  passes.sort_by(pass => (pass.rises, pass.satellite[..]))
  passes
}

// The CSV reader skips a line only if it's empty. Each stays in place, to keep the line numbers.
fn with_blank_lines_emptied(text: Str) -> Text {
  var lines = List<Str>(), is_in_quotes = false
  for line in text.trim_prefix(byte_order_mark).split('\n') {
    is_blank = not is_in_quotes and line.trim_suffix("\r").trim_chars(spaces).is_empty()
    lines.push(if is_blank { "" } else { line })
    if line.count("\"") % 2 == 1 { is_in_quotes = not is_in_quotes }
  }

  lines.join("\n")
}

fn read_rows(text: Str, source: Size, edit by_satellite: Map<Text, List<Sample>>) {
  tidied = with_blank_lines_emptied(text)
  var rows = csv.named_reader(tidied, ',')
  rows.rename_columns(name => name.trim().lower_ascii())
  if columns.first_where(name => not rows.names.has(name)) is some(missing) {
    fail BadRow { source, line: rows.line, message: "there's no column named {missing}" }
  }

  while rows.next() {
    satellite = cell(rows, "satellite")
    if satellite.is_empty() {
      fail BadRow { source, line: rows.line, message: "the satellite has no name" }
    }

    by_satellite.get_or_insert(satellite, []).push(read_sample(rows, source))
  }
}

fn cell(rows: csv.Reader, column: Str) -> Text {
  (rows.get(column) else panic("the header was checked")).trim()
}

fn read_sample(rows: csv.Reader, source: Size) -> Sample {
  line = rows.line
  at = time.parse(cell(rows, "time"))
    else fail BadRow { source, line, message: "the time must look like 2027-01-07T21:30:00Z" }
  bearing = parse_bearing(cell(rows, "azimuth"))
    else fail BadRow { source, line, message: "the azimuth must be from -360 to 360 degrees" }
  elevation = parse_elevation(cell(rows, "elevation"))
    else fail BadRow { source, line, message: "the elevation must be from -90 to 90 degrees" }
  Sample { time: at, direction: Direction { bearing, elevation }, source, line }
}

fn parse_bearing(text: Str) -> angle.Bearing? {
  azimuth = try angle.parse(text)
  if -full_turn <= azimuth <= full_turn { bearing_of(azimuth) } else { none }
}

fn parse_elevation(text: Str) -> Elevation? { Elevation.of(try angle.parse(text)) }

fn Sample.refused(self, message: Str) -> BadRow { BadRow { source: @source, line: @line, message } }

// Splits one satellite's samples, which are in order, at each long gap. Repeated rows count once.
fn tracks(samples: [Sample]) -> List<List<Sample>> {
  var found = List<List<Sample>>()
  for at, sample in samples {
    if at == 0 or sample.time - samples[at - 1].time > longest_gap {
      found.push([sample])
    } else if sample.time > samples[at - 1].time {
      found[found.size - 1].push(sample)
    } else if sample.direction != samples[at - 1].direction {
      fail sample.refused("another row gives this satellite a different direction at this time")
    }
  }

  found
}

// Returns a pass for each stretch of the track that is above the horizon for a second or more.
fn passes_along(satellite: Str, track: [Sample]) -> List<Pass> {
  if track is [only] and only.direction.elevation >= 0 {
    minutes = longest_gap.seconds() / 60
    fail only.refused("this satellite has no other row within {minutes} minutes, so it has no path")
  }

  var passes = List<Pass>()
  visible = each_second(track).filter(((_, direction)) => direction.elevation >= 0)
  var first = 0
  for at, (second, _) in visible {
    if visible.get(at + 1) is some((next, _)) and next == second + 1 { continue }
    if at > first {
      path = visible[first..=at].map(((_, direction)) => direction)
      passes.push(Pass { satellite, rises: visible[first].0, path })
    }

    first = at + 1
  }

  passes
}

// Returns the direction at each whole second, leaving out gaps that stay below the horizon.
fn each_second(track: [Sample]) -> List<(Second, Direction)> {
  var directions = List<(Second, Direction)>()
  for at, from in track {
    first = from.time.round_up(1s).seconds()
    if track.get(at + 1) is some(to)
        and max(from.direction.elevation, to.direction.elevation) >= 0 {
      if arc.is_ambiguous(from.direction, to.direction) {
        fail to.refused("this is opposite the direction before it, so add a row between them")
      }

      for second in first..to.time.round_up(1s).seconds() {
        elapsed = Moment.from_seconds(second) - from.time
        fraction = elapsed.float_seconds() / (to.time - from.time).float_seconds()
        directions.push((second, arc.between(from.direction, to.direction, fraction)))
      }
    } else if Moment.from_seconds(first) == from.time {
      directions.push((first, from.direction))
    }
  }

  directions
}
