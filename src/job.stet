// What a key asks of the board. It's kept as data, so that it can wait for the screen to be drawn.
import ./board { Board }
import ./pass { Choice, Pass }

// Each pass is the one that was selected when the key was typed. It may have set since, and a
// reload may have dropped it, shifted it or split it.
pub type Job =
  | toggle_skip(Frozen<Pass>)
  | raise(Frozen<Pass>)
  | lower(Frozen<Pass>)
  | next_winding
  | confirm_winding
  | dismiss_jump
  | stop
  | go

pub fn Job.plans_again(self, board: Board) -> Bool {
  match self {
    :toggle_skip(pass) => has_choice(board, pass.value, _ => true)
    :raise(pass) => has_choice(board, pass.value, choice => choice != Choice { priority: :urgent })
    :lower(pass) => has_choice(board, pass.value, choice => choice.priority != :normal)
    :next_winding => board.feed_on_next_winding() is not none
    :confirm_winding | :dismiss_jump | :stop | :go => false
  }
}

fn has_choice(board: Board, pass: Pass, is_such: fn(Choice) -> Bool) -> Bool {
  any at, choice in board.choices { board.lists_at(at, pass) and is_such(choice) }
}

pub fn Job.needs_report(self) -> Bool { self is :next_winding | :confirm_winding }

pub fn Job.run(self, edit board: Board) {
  // Nothing plans again unless the operator has been told.
  claim if not @plans_again(old board) { board.route == (old board).route }

  // No other pass is skipped, raised or lowered.
  claim board.choices.size == (old board).choices.size
  claim every at, choice in (old board).choices {
    board.choices[at] == choice
      or (self is :toggle_skip(pass) | :raise(pass) | :lower(pass)
        and (old board).lists_at(at, pass.value))
  }

  match self {
    :toggle_skip(pass) =>
      with_selected(edit board, pass.value, (edit chosen) => chosen.toggle_skip())
    :raise(pass) => with_selected(edit board, pass.value, (edit chosen) => chosen.raise())
    :lower(pass) => with_selected(edit board, pass.value, (edit chosen) => chosen.lower())
    :next_winding => board.next_winding()
    :confirm_winding => board.confirm_winding()
    :dismiss_jump => board.dismiss_jump()
    :stop => board.set_held(true)
    :go => board.set_held(false)
  }
}

// The selection may have moved on since the key.
fn with_selected(edit board: Board, pass: Pass, change: fn(edit Board)) {
  selected = board.selected() else return
  for position in 0..board.choices.size {
    if not board.lists_at(position, pass) { continue }
    board.select(position)
    change(edit board)
  }

  board.select(selected)
}
