import ./helpers { change_selected, pose, report_line, steady_pass }

// A and B overlap, and are ten seconds' turn apart.
fn busy_board() -> Board {
  passes = [
    steady_pass("A", 100, 100, 100, 0),
    steady_pass("B", 150, 100, 130, 0),
    steady_pass("C", 900, 60, 350, 1),
  ]
  Board.new(Dish {}, copy passes[..], pose(0, 0), 0)
}

fn Board.contacts(self) -> List<Int> {
  @listed().map(position => @plan.route.value.contact_with(position, @now))
}

test "raising a pass gives it the overlap, and a later raise can take that back" {
  var board = busy_board()
  board.select(1)
  change_selected(edit board, :raise)
  expect board.contacts() == [40, 100, 60]

  board.select(0)
  for _ in 0..3 { change_selected(edit board, :raise) }
  expect board.contacts() == [100, 40, 60] and board.plan.choices[0].priority == :urgent

  for _ in 0..3 { change_selected(edit board, :lower) }
  expect board.contacts() == [40, 100, 60] and board.plan.choices[0].priority == :normal
}

test "a skipped pass comes back if it's skipped again, or raised" {
  var board = busy_board()
  change_selected(edit board, :raise)
  change_selected(edit board, :toggle_skip)
  expect board.contacts() == [0, 100, 60]

  change_selected(edit board, each<Change>(:toggle_skip, :raise))
  expect board.contacts() == [100, 40, 60]
}

test "skipping a pass that's under way leaves from where the dish is" {
  var board = busy_board()
  change_selected(edit board, :raise)
  board.advance_to(160)
  change_selected(edit board, :toggle_skip)
  expect board.planned_pose() == pose(100, 10) and board.contacts() == [0, 80, 60]
}

test "a key that changes no choice doesn't plan again" {
  var board = busy_board()
  board.advance_to(10)
  change_selected(edit board, :lower)
  expect board.plan.route.start == 0
}

test "a pass leaves the list when it sets, and the selection moves on" {
  var board = busy_board()
  board.advance_to(200)
  expect board.listed() == [1, 2] and board.selected() == 1

  board.advance_to(960)
  change_selected(edit board, :raise)
  expect board.selected() is none and board.plan.choices.all(choice => choice == Choice {})
}

test "passes are planned again if the clock is set back" {
  var board = busy_board()
  board.advance_to(500)
  change_selected(edit board, :raise)
  board.advance_to(0)
  expect board.plan.route.value.total_contact(board.now) == 140 + 60
}

test "a clock that's set back leaves the dish where it has got to" {
  var board = busy_board()
  board.advance_to(30)
  board.advance_to(each(-5, 0, 29))
  expect board.planned_pose() == pose(90, 10)
}

test "newer predictions keep the operator's choices, the selection and the dish's place" {
  var board = busy_board()
  change_selected(edit board, :toggle_skip)
  board.select(1)
  change_selected(edit board, :raise)
  board.advance_to(20)
  board.reload([
    steady_pass("New", 90, 100, 0, 0),
    steady_pass("A", 103, 100, 100, 0),
    steady_pass("B", 148, 100, 130, 0),
    steady_pass("A", 6000, 100, 100, 0),
  ])
  expect board.plan.choices
    == [Choice {}, Choice { is_skipped: true }, Choice { priority: :high }, Choice {}]
  expect board.selected() == 2 and board.planned_pose() == pose(60, 10)
}

test "a reload after the last pass has set selects the first of the new ones" {
  var board = busy_board()
  board.select(2)
  board.advance_to(1000)
  board.reload([2000, 3000, 4000].map(rises => steady_pass("D", rises, 60, 100, 0)))
  expect board.selected() == 0
}

test "a pass that joins two older ones keeps a skip or a priority from either" {
  halves = [steady_pass("A", 100, 50, 100, 0), steady_pass("A", 160, 50, 100, 0)]
  var board = Board.new(Dish {}, copy halves[..], pose(0, 0), 0)
  board.select(each(0, 1))
  change_selected(edit board, :raise)
  board.select(each(0, 1))
  change_selected(edit board, :toggle_skip)
  board.reload([steady_pass("A", 100, 110, 100, 0)])
  expect board.plan.choices == [Choice { priority: :high, is_skipped: true }]
}

fn Board.report_at(edit self, now: Second, rotation: F64, delay: Int = 0) {
  @advance_to(now)
  @receive(report_line(now - delay, rotation, 10.0))
}

test "the plan starts from the first report, even an old one" {
  var board = busy_board()
  board.report_at(0, 400.0, delay: each(0, 3600))
  expect board.planned_pose() == pose(400, 10) and not board.is_off_plan()
}

test "a dish that follows the plan doesn't change it, even if its reports are late or noisy" {
  var board = busy_board()
  board.report_at(0, 0.0)
  (plan, delay, noise) = (copy board.plan.route.value, each(0, 3), each(0.0, -0.9, 0.9))
  for now in 3..1000 {
    board.report_at(now, F64(plan.pose_at(now - delay).rotation) / 1000.0 + noise, delay)
  }

  expect board.plan.route.steps == plan.steps and not board.is_off_plan()
}

test "a dish that's stuck loses contact time for as long as it would take to catch up" {
  var board = busy_board()
  change_selected(edit board, :raise)
  for now in 0..=120 { board.report_at(now, 10.0) }
  expect board.is_off_plan() and board.contacts() == [80 - 30, 40, 60]

  board.advance_to(125)
  expect not board.is_off_plan()
}

test "a report that can't be trusted doesn't move the plan" {
  var board = busy_board()
  board.report_at(0, 100.0)
  (rotation, delay) = each((300.0, 6), (300.0, -6), (500.0, 0))
  board.report_at(90, rotation, delay)
  expect board.planned_pose() == pose(100, 10) and board.feed_health() != :live
}

test "a key doesn't hide a late report that puts the dish far from the plan" {
  var board = busy_board()
  board.report_at(0, 100.0)
  board.advance_to(90)
  change_selected(edit board, :raise)
  board.report_at(90, 300.0, delay: 3)
  expect board.is_off_plan() and board.plan.route.value.pose_at(87) == pose(300, 10)
}

test "a clock that's set back doesn't take the dish back to its last report" {
  var board = busy_board()
  board.report_at(0, 0.0)
  board.advance_to(60)
  board.report_at(0, 0.0)
  expect board.planned_pose() == pose(100, 10)
}

test "a clock that's set back doesn't bring back the warning of an old report" {
  var board = busy_board()
  for now in 0..=2 { board.report_at(now, 10.0) }
  for now in [60, each(0, 2), 3] { board.advance_to(now) }
  expect not board.is_off_plan()
}

test "a report that was ahead of the clock goes from that warning straight to the one for silence" {
  var board = busy_board()
  for now in 0..20 {
    board.report_at(now, 10.0, delay: now - 7)
    expect board.feed_health()
      == if now <= 5 { :ahead_of_clock(max(7 - now, 6)) } else { :stale(now) }
  }
}

test "a reload doesn't clear a warning" {
  var board = busy_board()
  for now in 0..=2 { board.report_at(now, 10.0) }
  board.reload([])
  expect board.is_off_plan()

  board.advance_to(60)
  board.reload([])
  expect board.feed_health() == :stale(58)
}

type Action = wait(u8) | select(u8) | skip | raise | lower

test "whatever the operator does, the dish never jumps or outruns its limits" (
  actions: List<Action>,
) {
  var board = busy_board(), last = board.planned_pose()
  for action in actions.first_items(30) {
    match action {
      :wait(seconds) => for _ in 0..seconds {
        board.advance_to(board.now + 1)
        at = board.planned_pose()
        expect (at.rotation - last.rotation).abs() <= 3000 and -90_000 <= at.rotation <= 450_000
        expect (at.elevation - last.elevation).abs() <= 3000 and at.elevation >= 0
        last = at
      }
      :select(position) => board.select(position % 3)
      :skip => change_selected(edit board, :toggle_skip)
      :raise => change_selected(edit board, :raise)
      :lower => change_selected(edit board, :lower)
    }

    expect board.planned_pose() == last
    expect board.legs_ahead().all(leg => not board.plan.choices[leg.pass].is_skipped)
  }
}
