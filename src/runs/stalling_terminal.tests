// A terminal that takes only as much output as a test lets it.
import tasks
import ./rig { header_alone, table_now }

pub shared port Valve = Flow { set_room, admit }

// How many more bytes the terminal will take, if it's stalled.
pub data Flow { room: Size? = none }

fn Flow.set_room(edit self, room: Size?) { @room = room }

fn Flow.admit(edit self, offered: Size) -> Size {
  room = @room else return offered
  @room = room - min(room, offered)
  min(room, offered)
}

// Passes on as much output as the valve lets through.
pub data StallingStdout {}

pub StallingStdout is Stdout {
  // On a real terminal this would block the whole program, so the dish has to be stopped by then.
  fn write(self, data: [u8]) {
    expect Valve.admit(data.size) == data.size or table_now() == header_alone
    Stdout.write(data)
  }

  fn flush(self) -> Stdout.flush { Stdout.flush() }

  fn write_unbuffered(self, data: [u8], more_ms: Int) -> Stdout.write_unbuffered {
    var sent = trickle(data)
    if 0 < sent < data.size {
      sent += tasks.uncanceled(Duration.from_ms(more_ms), () => trickle(data[sent..]))
    }

    if sent == data.size { :done } else if sent == 0 { :canceled } else { :torn(sent) }
  }
}

// Writes until it's done or canceled, and returns how much it wrote.
fn trickle(data: [u8]) -> Int {
  var sent = 0
  while sent < data.size and not tasks.is_canceled() {
    size = Valve.admit(data.size - sent)
    Stdout.write(data[sent..sent + size])
    sent += size
    if sent < data.size { _ = tasks.sleep(20ms) }
  }

  sent
}
