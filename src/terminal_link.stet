// Stands between the widgets and the terminal, so that a terminal which takes no output can't hold
// up the keys, the signals or the table. Frames are dropped meanwhile, and when it comes back the
// screen is drawn afresh. It can also tell whether keys have been typed ahead.
import colors
import screen_io { ScreenIo }
import tasks
import terminal { Screen }

// This is time enough for a read or a write that doesn't have to wait for the terminal.
const moment = 5ms

const read_ahead_bytes = 4096

pub shared port Backlog = Traffic {
  add_output,
  add_frame,
  unsent_output,
  note_sent,
  is_stalled,
  end_stall,
  next_frame,
  frames_shown,
  add_keys,
  hand_over_keys,
  has_keys,
}

pub type Traffic {
  // This has at most one frame, which has to be finished since it may end inside an escape.
  unsent: List<u8> = [],
  frames_kept: Int = 0,
  has_dropped_frame: Bool = false,
  unread: List<u8> = [],
  // The widgets run their timers before the keys that they last read, and then read again.
  are_keys_in_hand: Bool = false,
}

pub fn Traffic.new() -> Traffic { Traffic {} }

fn Traffic.add_output(edit self, data: [u8]) { @unsent.extend(data) }

// A frame has only what changed since the last, so once one is dropped the rest are no use.
fn Traffic.add_frame(edit self, frame: Str) {
  if @is_stalled() {
    @has_dropped_frame = true
  } else {
    @add_output(frame)
    @frames_kept += 1
  }
}

fn Traffic.unsent_output(self) -> List<u8> { @unsent }

fn Traffic.note_sent(edit self, size: Size) { @unsent.remove_range(0, size) }

fn Traffic.is_stalled(self) -> Bool { @has_dropped_frame or not @unsent.is_empty() }

// Returns whether the screen has to be drawn afresh. Keys that were typed at the old one go first.
fn Traffic.end_stall(edit self) -> Bool {
  not @has_keys() and replace(edit @has_dropped_frame, false)
}

// Frames are numbered from 1, without those that are dropped.
fn Traffic.next_frame(self) -> Int { @frames_kept + 1 }

fn Traffic.frames_shown(self) -> Int {
  if @unsent.is_empty() { @frames_kept } else { @frames_kept - 1 }
}

fn Traffic.add_keys(edit self, keys: [u8]) { @unread.extend(keys) }

fn Traffic.hand_over_keys(edit self, max_bytes: Size) -> List<u8> {
  keys = copy @unread.first_items(max_bytes)
  @unread.remove_range(0, keys.size)
  @are_keys_in_hand = not keys.is_empty()
  keys
}

fn Traffic.has_keys(self) -> Bool { @are_keys_in_hand or not @unread.is_empty() }

// Returns whether any key has been typed that the view hasn't had. Call it from a timer's handler.
pub fn has_keys_waiting() -> Bool {
  if briefly(() => Stdin.read(read_ahead_bytes)) is :ok(keys) { Backlog.add_keys(keys) }
  Backlog.has_keys()
}

// Waits for the terminal to take the backlog. Returns false if that's canceled first.
fn send_backlog() -> Bool {
  unsent = Backlog.unsent_output()
  if unsent.is_empty() { return true }

  sent = match Stdout.write_unbuffered(unsent, 0) {
    // If the terminal has gone, its input ends too, and so does the board.
    :done | :failed(_) | :malformed => unsent.size
    :torn(size) => size
    :canceled | :timed_out => 0
  }

  Backlog.note_sent(sent)
  sent == unsent.size
}

// Cancels the attempt unless it's done in a moment. Unlike a time limit, a race lets it begin.
fn briefly<R>(attempt: concurrent fn() -> R) -> R {
  tasks.race(() => tasks.sleep(moment), attempt).1
}

// This blocks the whole program until the terminal has taken the backlog.
pub fn finish() { Stdout.write(Backlog.unsent_output()) }

// It has to be provided inside the screen's own ScreenIo.
pub data Link { screen: Screen }

pub Link is ScreenIo {
  fn size(self) -> (Int, Int) { ScreenIo.size() }

  fn palette(self) -> colors.ColorSupport { ScreenIo.palette() }

  fn is_full_screen(self) -> Bool { ScreenIo.is_full_screen() }

  fn hold(self) { ScreenIo.hold() }

  fn release(self) { ScreenIo.release() }

  fn draw(self, text: Str) -> ScreenIo.draw {
    Backlog.add_frame(text)
    _ = briefly(send_backlog)
    :done
  }

  fn write(self, text: Str) { Backlog.add_output(text) }

  fn read(self, max_bytes: Size) -> ScreenIo.read {
    loop {
      keys = Backlog.hand_over_keys(max_bytes)
      if not keys.is_empty() { return :bytes(keys) }

      answer = ScreenIo.read(max_bytes)
      :bytes(typed) = answer else return answer
      Backlog.add_keys(typed)
    }
  }

  // The widgets call this whenever they're idle, and cancel it at the next key or timer.
  fn wait_for_resize(self) -> ScreenIo.wait_for_resize {
    if not send_backlog() { return :canceled }
    if Backlog.end_stall() { return :resized }

    // After SIGCONT, this writes to the terminal.
    with Stdout = QueuedOutput {} {
      if @screen.wait_for_resize() { :resized } else { :canceled }
    }
  }

  // Ctrl-Z does nothing in a stall, since it has to put the terminal back first.
  fn suspend(self) -> ScreenIo.suspend {
    if briefly(send_backlog) { ScreenIo.suspend() } else { :unavailable }
  }
}

type QueuedOutput {}

QueuedOutput is Stdout {
  fn write(self, data: [u8]) { Backlog.add_output(data) }

  fn flush(self) -> Stdout.flush { :done }

  fn write_unbuffered(self, data: [u8], _more_ms: Int) -> Stdout.write_unbuffered {
    Backlog.add_output(data)
    :done
  }
}
