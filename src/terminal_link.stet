// Stands between the widgets and the terminal, so that a terminal which takes no output can't hold
// up the keys, the signals or the table. Frames are dropped meanwhile, and when it comes back the
// screen is drawn afresh.
import colors
import screen_io { ScreenIo }
import tasks
import terminal { Screen }

pub shared port Backlog = Traffic {
  add_output,
  add_frame,
  unsent_output,
  note_sent,
  is_stalled,
  end_stall,
}

pub type Traffic {
  // This has at most one frame, which has to be finished since it may end inside an escape.
  unsent: List<u8> = [],
  has_dropped_frame: Bool = false,
}

pub fn Traffic.new() -> Traffic { Traffic {} }

fn Traffic.add_output(edit self, data: [u8]) { @unsent.extend(data) }

// A frame has only what changed since the last, so once one is dropped the rest are no use.
fn Traffic.add_frame(edit self, frame: Str) {
  if @is_stalled() { @has_dropped_frame = true } else { @add_output(frame) }
}

fn Traffic.unsent_output(self) -> List<u8> { @unsent }

fn Traffic.note_sent(edit self, size: Size) { @unsent.remove_range(0, size) }

fn Traffic.is_stalled(self) -> Bool { @has_dropped_frame or not @unsent.is_empty() }

// Returns whether the screen has to be drawn afresh.
fn Traffic.end_stall(edit self) -> Bool { replace(edit @has_dropped_frame, false) }

// Waits for the terminal to take the backlog. Returns false if that's canceled first.
fn send_backlog() -> Bool {
  unsent = Backlog.unsent_output()
  if unsent.is_empty() { return true }

  sent = match Stdout.write_unbuffered(unsent, 0) {
    // If the terminal has gone, its input ends too, and so does the board.
    :done | :failed(_) | :malformed => unsent.size
    :torn(size) => size
    :canceled | :timed_out => 0
  }

  Backlog.note_sent(sent)
  sent == unsent.size
}

// The empty side cancels the other as soon as that would wait.
fn send_without_waiting() -> Bool {
  tasks.race(() => {}, () => send_backlog()).1
}

// This blocks the whole program until the terminal has taken the backlog.
pub fn finish() { Stdout.write(Backlog.unsent_output()) }

// It has to be provided inside the screen's own ScreenIo.
pub data Link { screen: Screen }

pub Link is ScreenIo {
  fn size(self) -> (Int, Int) { ScreenIo.size() }

  fn palette(self) -> colors.ColorSupport { ScreenIo.palette() }

  fn is_full_screen(self) -> Bool { ScreenIo.is_full_screen() }

  fn hold(self) { ScreenIo.hold() }

  fn release(self) { ScreenIo.release() }

  fn draw(self, text: Str) -> ScreenIo.draw {
    Backlog.add_frame(text)
    _ = send_without_waiting()
    :done
  }

  fn write(self, text: Str) { Backlog.add_output(text) }

  fn read(self, max_bytes: Size) -> ScreenIo.read { ScreenIo.read(max_bytes) }

  // The widgets call this whenever they're idle, and cancel it at the next key or timer.
  fn wait_for_resize(self) -> ScreenIo.wait_for_resize {
    if not send_backlog() { return :canceled }
    if Backlog.end_stall() { return :resized }

    // After SIGCONT, this writes to the terminal.
    with Stdout = QueuedOutput {} {
      if @screen.wait_for_resize() { :resized } else { :canceled }
    }
  }

  // Ctrl-Z does nothing in a stall, since it has to put the terminal back first.
  fn suspend(self) -> ScreenIo.suspend {
    if send_without_waiting() { ScreenIo.suspend() } else { :unavailable }
  }
}

type QueuedOutput {}

QueuedOutput is Stdout {
  fn write(self, data: [u8]) { Backlog.add_output(data) }

  fn flush(self) -> Stdout.flush { :done }

  fn write_unbuffered(self, data: [u8], _more_ms: Int) -> Stdout.write_unbuffered {
    Backlog.add_output(data)
    :done
  }
}
