// Settles which list of passes the operator is looking at, since that's the one that a key goes by.
//
// A reload or the clock can change the board's list before the operator sees it. So the board from
// before is kept until the keys that were typed at it have been read, and the terminal has taken a
// frame with the new list. The view finds a key's pass in the list that's showing, and puts that
// pass in a Job, which the current board then matches with its own predictions.
import ./backlog { Backlog, FrameNumber }
import ./board { Board }
import ./terminal_link

// What has to happen next, before an older list can be forgotten.
type Awaited =
  | keys                // the view has to get those that were typed at it
  | frame(FrameNumber)  // the terminal has to take the first that has the new list

data Older { board: Board, awaits: Awaited }

pub type ShownList { older: Older? = none, is_terminal_stalled: Bool = false }

pub fn ShownList.new() -> ShownList { ShownList {} }

// Call this before each event is handled.
pub fn ShownList.check_terminal(edit self) {
  if @older?.awaits is some(:frame(frame)) and Backlog.has_shown(frame) { @older = none }
  @is_terminal_stalled = Backlog.is_stalled()
}

pub fn ShownList.note_reload(edit self, before: Board) { @keep(before) }

// A poll changes the list if a pass has set. It's also when we look again for keys that wait.
pub fn ShownList.note_poll(edit self, before: Board, after: Board) {
  if @awaits_keys() or before.listed() != after.listed() { @keep(before) }
}

// If there's an older list already, the operator hasn't seen this one either.
fn ShownList.keep(edit self, before: Board) {
  @older = Older {
    board: @older?.board else before,
    awaits: if terminal_link.has_keys_waiting() { :keys } else { :frame(Backlog.next_frame()) },
  }
}

pub fn ShownList.awaits_keys(self) -> Bool { @older?.awaits == :keys }

// With no keys waiting and no stall, the new list is drawn at once.
fn ShownList.is_held_up(self) -> Bool { @awaits_keys() or @is_terminal_stalled }

// Returns the board whose list is showing, or none if that's the current one.
pub fn ShownList.older_board(self) -> edit Board? {
  if @is_held_up() and edit @older is some(older) { older.board } else { none }
}
