import ./dish { Dish, Pose }
import ./helpers { pose, report_line, sky, steady_pass }
import ./pass { Pass }

fn plot(from: Pose, passes: [Pass]) -> Frame {
  var frame = Frame.new((columns_for(11), 11))
  draw(edit frame, Board.new(Dish {}, copy passes, from, 0))
  frame
}

// Returns the column and the row of the character.
fn find(frame: Frame, wanted: Char) -> (Int, Int)? {
  for row, line in frame.text().lines() {
    if line.char_list().find(wanted) is some(column) { return (column, row) }
  }

  none
}

test "north is up, east is right, and overhead is in the middle" {
  frame = plot(pose(45, 45), [])
  expect find(frame, 'N') == (11, 0) and find(frame, 'S') == (11, 10)
  expect find(frame, 'W') == (0, 5) and find(frame, 'E') == (22, 5) and find(frame, '+') == (11, 5)
}

test "the dish is drawn where it faces, however its cables are wound" {
  expect find(plot(pose(each(90, 450), 45), []), '○') == (16, 5)
  expect find(plot(pose(each(-90, 270), 45), []), '○') == (6, 5)
}

test "the reported direction is drawn, and the plan's too if they differ" {
  var board = Board.new(Dish {}, [], pose(0, 0), 0), frame = Frame.new((columns_for(11), 11))
  board.receive(report_line(0, 90.0, 45.0))
  board.advance_to(600)
  board.receive(report_line(500, 270.0, 45.0))
  draw(edit frame, board)
  expect find(frame, '●') == (6, 5) and find(frame, '○') == (16, 5)
}

test "the selected pass shows where it rises and where it's too fast" {
  path = List.filled_by(46, at => sky(225, at)) + [sky(235, 45)]
  frame = plot(pose(0, 90), [Pass { satellite: "A", rises: 500, path }])
  expect find(frame, '^') == (3, 9) and find(frame, '!') == (7, 7)
  expect find(frame, '*') is none
}

test "a satellite that's up is drawn, even if it isn't selected" {
  frame = plot(pose(0, 90), [steady_pass("A", -90, 200, 0, 0), steady_pass("B", -10, 200, 90, 0)])
  expect frame.text().count("*") == 2
}
