// What a key asks of the board. It's kept as data, so that it can wait for the screen to be drawn.
import ./board { Board }
import ./pass { Change, Pass }

// The pass is the one that was selected when the key was typed. It may have set since, and a reload
// may have dropped it, shifted it or split it.
pub type Job =
  | choose(Change, Frozen<Pass>)
  | next_winding
  | confirm_winding
  | dismiss_jump
  | stop
  | go

pub fn Job.plans_again(self, board: Board) -> Bool {
  match self {
    :choose(change, pass) => board.is_changed_by(change, pass.value)
    :next_winding => board.feed_on_next_winding() is not none
    :confirm_winding | :dismiss_jump | :stop | :go => false
  }
}

pub fn Job.needs_report(self) -> Bool { self is :next_winding | :confirm_winding }

pub fn Job.run(self, edit board: Board) {
  // Nothing plans again unless the operator has been told.
  claim if not @plans_again(old board) { board.plan.route == (old board).plan.route }

  // No other pass is skipped, raised or lowered.
  claim every at, choice in (old board).plan.choices {
    board.plan.choices.get(at) == choice
      or (self is :choose(_, pass) and (old board).lists_at(at, pass.value))
  }

  match self {
    :choose(change, pass) => board.choose(change, pass.value)
    :next_winding => board.next_winding()
    :confirm_winding => board.confirm_winding()
    :dismiss_jump => board.dismiss_jump()
    :stop => board.set_held(true)
    :go => board.set_held(false)
  }
}
