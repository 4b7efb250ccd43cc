// Stands between the widgets and the terminal, so that a terminal which takes no output can't hold
// up the keys, the signals or the table. Frames are dropped meanwhile, and when it comes back the
// screen is drawn afresh. It can also tell whether keys have been typed ahead.
import colors
import screen_io { ScreenIo }
import tasks
import terminal { Screen }
import ./backlog { Backlog }
import ./type_ahead { TypeAhead }

// This is time enough for a read or a write that doesn't have to wait for the terminal.
const moment = 5ms

const read_ahead_bytes = 4096

// Returns whether any key has been typed that the view hasn't had. Call it from a timer's handler.
pub fn has_keys_waiting() -> Bool {
  if briefly(() => Stdin.read(read_ahead_bytes)) is :ok(keys) { TypeAhead.add_keys(keys) }
  TypeAhead.has_keys()
}

// Waits for the terminal to take the backlog. Returns false if that's canceled first.
fn send_backlog() -> Bool {
  unsent = Backlog.unsent_output()
  if unsent.is_empty() { return true }

  sent = match Stdout.write_unbuffered(unsent, 0) {
    // If the terminal has gone, its input ends too, and so does the board.
    :done | :failed(_) | :malformed => unsent.size
    :torn(size) => size
    :canceled | :timed_out => 0
  }

  Backlog.note_sent(sent)
  sent == unsent.size
}

// Cancels the attempt unless it's done in a moment. Unlike a time limit, a race lets it begin.
fn briefly<R>(attempt: concurrent fn() -> R) -> R {
  tasks.race(() => tasks.sleep(moment), attempt).1
}

// This blocks the whole program until the terminal has taken the backlog.
pub fn finish() { Stdout.write(Backlog.unsent_output()) }

// It has to be provided inside the screen's own ScreenIo.
pub data Link { screen: Screen }

pub Link is ScreenIo {
  fn size(self) -> (Int, Int) { ScreenIo.size() }

  fn palette(self) -> colors.ColorSupport { ScreenIo.palette() }

  fn is_full_screen(self) -> Bool { ScreenIo.is_full_screen() }

  fn hold(self) { ScreenIo.hold() }

  fn release(self) { ScreenIo.release() }

  fn draw(self, text: Str) -> ScreenIo.draw {
    Backlog.add_frame(text)
    _ = briefly(send_backlog)
    :done
  }

  fn write(self, text: Str) { Backlog.add_output(text) }

  fn read(self, max_bytes: Size) -> ScreenIo.read {
    loop {
      keys = TypeAhead.hand_over_keys(max_bytes)
      if not keys.is_empty() { return :bytes(keys) }

      answer = ScreenIo.read(max_bytes)
      :bytes(typed) = answer else return answer
      TypeAhead.add_keys(typed)
    }
  }

  // The widgets call this whenever they're idle, and cancel it at the next key or timer.
  fn wait_for_resize(self) -> ScreenIo.wait_for_resize {
    if not send_backlog() { return :canceled }

    // Keys that were typed at the old screen go first, and then it's drawn afresh.
    if not TypeAhead.has_keys() and Backlog.end_stall() { return :resized }

    // After SIGCONT, this writes to the terminal.
    with Stdout = QueuedOutput {} {
      if @screen.wait_for_resize() { :resized } else { :canceled }
    }
  }

  // Ctrl-Z does nothing in a stall, since it has to put the terminal back first.
  fn suspend(self) -> ScreenIo.suspend {
    if briefly(send_backlog) { ScreenIo.suspend() } else { :unavailable }
  }
}

type QueuedOutput {}

QueuedOutput is Stdout {
  fn write(self, data: [u8]) { Backlog.add_output(data) }

  fn flush(self) -> Stdout.flush { :done }

  fn write_unbuffered(self, data: [u8], _more_ms: Int) -> Stdout.write_unbuffered {
    Backlog.add_output(data)
    :done
  }
}
