import ./helpers { sky }

const header = "satellite,time,azimuth,elevation\n"

// Each row is written as "A,01:30,350,10", with the minutes and seconds since the start of 1970.
fn source(rows: [Str]) -> Source {
  var text = Text(header)
  for row in rows {
    [satellite, at, azimuth, elevation] = row.split(',').list() else panic("a row has four cells")
    text.add("{satellite},1970-01-01T00:{at}Z,{azimuth},{elevation}\n")
  }

  Source { name: "sky.csv", text }
}

fn spans(rows: [Str]) -> List<Text> {
  read([source(rows)]).map(pass => "{pass.satellite} {pass.rises}-{pass.sets()}")
}

fn complaint(sources: [Source]) -> Text {
  _ = read(sources) catch problem { return problem.describe() }
  "none"
}

test "a path is filled in for each second, across north" {
  path = [sky(358, 0), sky(359, 0), sky(0, 0), sky(1, 0), sky(2, 0)]
  expect read([source([each("A,01:00,358,0", "A,01:00,-2,0"), "A,01:04,2,0"])])
    == [Pass { satellite: "A", rises: 60, path }]
}

test "rows may be unsorted, mixed, repeated and spread over files" {
  first = source(["B,01:00,0,5", "A,02:00,9,5", "B,00:30,9,5"])
  second = source(["A,00:10,0,5", "A,02:00,9,5"])
  expect read([first, second]).map(pass => (pass.rises, pass.sets())) == [(10, 120), (30, 60)]
}

test "a gap of over ten minutes starts a new pass" {
  expect spans(["A,00:00,0,5", "A,10:00,9,5", "A,20:01,0,5", "A,21:00,9,5"])
    == ["A 0-600", "A 1201-1260"]
}

test "a pass runs from one crossing of the horizon to the next" {
  expect spans(["A,00:00,0,-10", "A,00:20,0,10", "A,00:40,0,-10", "A,01:00,0,-10", "A,01:20,0,10"])
    == ["A 10-30", "A 70-80"]
  expect spans(["A,00:00,0,-10", "A,00:20,0,0", "A,00:40,0,-10", "B,00:00,0,-1"]).is_empty()
}

test "times may have fractions of a second" {
  passes = read([source(["A,00:00.5,0,0", "A,00:02.5,0,20"])])
  expect passes == [Pass { satellite: "A", rises: 1, path: [sky(0, 5), sky(0, 15)] }]
}

test "columns may come in any order and case, with spaces and others beside them" {
  text = "Time, Range, Elevation, Azimuth, Satellite\r\n"
    + "1970-01-01T01:00:00+01:00, 900, 5, 360, A\r\n1970-01-01T00:00:01Z, 900, 6, 0, A\r\n"
  expect read([Source { name: "", text }])
    == [Pass { satellite: "A", rises: 0, path: [sky(0, 5), sky(0, 6)] }]
}

test "a bad row is refused, with its file and line" {
  (row, expected) = each(
    (",00:01,0,5", "the satellite has no name"),
    ("A,soon,0,5", "the time must look like"),
    ("A,00:01,361,5", "the azimuth must be"),
    ("A,00:01,NaN,5", "the azimuth must be"),
    ("A,00:01,0,90.1", "the elevation must be"),
    ("A,00:00,1,0", "another row gives"),
    ("A,00:01,180,0", "this is opposite"),
  )
  expect complaint([source(["A,00:00,0,0", row])]).starts_with("sky.csv, line 3: {expected}")
}

const good_rows: List<Text> = ["A,1970-01-01T00:00:00Z,0,5", "A,1970-01-01T00:00:30Z,9,5"]

test "a line of only spaces is ignored, but still counted" {
  text = "{header}   \n{good_rows.join("\n")}\n"
  expect read([Source { name: "", text }]).size == 1
  expect complaint([Source { name: "b.csv", text: text + "A,soon,0,5\n" }])
    .starts_with("b.csv, line 5:")
}

// Each Bool is a tab or a space.
type Blank = List<Bool>
type Line = Int where 0 <= it <= 2

test "blank lines anywhere change nothing but an error's line number" (
  blanks: [List<Blank>; 4],
  spoiled: Line?,
) {
  var lines = List<Text>(), bad_line = 0
  content = [Text(header.trim())] + good_rows
  for at, gap in blanks {
    for blank in gap {
      lines.push(blank.map(is_tab => if is_tab { "\t" } else { " " }).join(""))
    }

    line = content.get(at) else break
    lines.push(if spoiled == at { each<Text>("a,b,c,d", "a,A,c,d") } else { line })
    if spoiled == at { bad_line = lines.size }
  }

  file = Source { name: "b.csv", text: each("", "\u{feff}") + lines.join(each("\n", "\r\n")) }
  if spoiled is none {
    expect read([file]) == read([Source { name: "", text: content.join("\n") }])
  } else {
    expect complaint([file]).starts_with("b.csv, line {bad_line}:")
  }
}

test "a line of spaces between quotes is part of its cell" {
  text = header + good_rows.join("\n").replace("A,", "\"A\n \nB\",")
  expect read([Source { name: "", text }]).map(pass => pass.satellite) == ["A\n \nB"]
}

test "a row that is alone is refused, and not silently dropped" {
  expect complaint([source(["A,00:00,0,5", "A,15:00,0,5"])])
    == "sky.csv, line 2: this satellite has no other row within 10 minutes, so it has no path"
}

test "a file that isn't a table of predictions is refused" {
  expect complaint([source([]), Source { name: "b.csv", text: each("", "time,azimuth\n") }])
    == "b.csv, line 1: there's no column named satellite"
  expect complaint([Source { name: "b.csv", text: header + "A,1\n" }]).starts_with("b.csv, line 2")
}

test "any rows give passes above the horizon, or a complaint" (rows: List<(u8, Direction)>) {
  var text = Text(header)
  for (at, direction) in rows {
    stamp = time.format(Moment.from_ms(Int(at) * 2750))
    text.add("A,{stamp},{F64(direction.bearing) / 1000.0},{F64(direction.elevation) / 1000.0}\n")
  }

  passes = read([Source { name: "", text }]) catch _ { return }
  expect passes.all(pass => pass.path.all(direction => direction.elevation >= 0))
  for at in 1..passes.size { expect passes[at].rises > passes[at - 1].sets() + 1 }
}
