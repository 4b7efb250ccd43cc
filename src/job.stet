// What a key asks of the board. It's kept as data, so that it can wait for the screen to be drawn.
import ./board { Board }
import ./pass { Choice }

// Each number is the position of the pass that was selected when the key was pressed.
pub type Job =
  | toggle_skip(Size)
  | raise(Size)
  | lower(Size)
  | next_winding
  | confirm_winding
  | dismiss_jump
  | stop
  | go

pub fn Job.plans_again(self, board: Board) -> Bool {
  match self {
    :toggle_skip(_) => true
    :raise(at) => board.choices.get(at) != Choice { priority: :urgent, is_skipped: false }
    :lower(at) => board.choices.get(at)?.priority != :normal
    :next_winding => board.feed_on_next_winding() is not none
    :confirm_winding | :dismiss_jump | :stop | :go => false
  }
}

pub fn Job.needs_report(self) -> Bool { self is :next_winding | :confirm_winding }

pub fn Job.run(self, edit board: Board) {
  // Nothing plans again unless the operator has been told.
  claim if not @plans_again(old board) { board.route == (old board).route }

  match self {
    :toggle_skip(at) => with_selected(edit board, at, (edit chosen) => chosen.toggle_skip())
    :raise(at) => with_selected(edit board, at, (edit chosen) => chosen.raise())
    :lower(at) => with_selected(edit board, at, (edit chosen) => chosen.lower())
    :next_winding => board.next_winding()
    :confirm_winding => board.confirm_winding()
    :dismiss_jump => board.dismiss_jump()
    :stop => board.set_held(true)
    :go => board.set_held(false)
  }
}

// The selection may have moved on since the key, and the pass may even have set.
fn with_selected(edit board: Board, position: Size, change: fn(edit Board)) {
  selected = board.selected() else return
  board.select(position)
  if board.selected() == position { change(edit board) }
  board.select(selected)
}
