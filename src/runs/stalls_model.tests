// Stops the dish in each way, during generated stalls of the terminal.
import tasks
import unix { SignalKind }
import ../clock_text
import ./rig {
  begin_slow_pass, follow_table, header_alone, press, run_pointing, screen_now, table_now,
}
import ./stalling_terminal { Valve }

with rig

table WayToStop | key: Str? | signal: SignalKind? {
  stop          | "x"       | none
  quit          | "q"       | none
  control_c     | "\x03"    | none
  terminate     | none      | :term
  interrupt     | none      | :int
  hang_up       | none      | :hup
  abort         | none      | :quit
}

// What else can happen during a stall.
type Fidget = wait | skip | reload | redraw | suspend | resume | resize | take_more(u8)
type Fidgets = List<Fidget> where it.size <= 4
type Room = Size where it <= 3000

fn Fidget.carry_out(self) {
  match self {
    :wait => {}
    :skip => Stdin.after(0s, "s")
    :reload => Stdin.after(0s, "r")
    :redraw => Stdin.after(0s, "\x0c")
    :suspend => {
      Valve.set_room(0)
      Stdin.after(0s, "\x1a")
    }
    :resume => Signals.after(0s, :cont)
    :resize => Signals.after(0s, :winch)
    :take_more(room) => Valve.set_room(room)
  }

  follow_table(1)
}

test "wherever the terminal stalls, any stop is written within a second, and the screen recovers" (
  room: Room,
  fidgets: Fidgets,
  way: WayToStop,
) {
  begin_slow_pass()

  // It comes after the fidgets. The fake wouldn't wake a task that was already waiting for it.
  if way.signal is some(signal) { Signals.after(1051ms + 1s * fidgets.size, signal) }
  exit_code = run_pointing(() => {
    Valve.set_room(room)
    for fidget in fidgets { fidget.carry_out() }
    expect table_now() != header_alone

    if way.key is some(key) { Stdin.after(0s, key) }
    for _ in 0..6 {
      follow_table(1)
      expect table_now() == header_alone
    }

    Valve.set_room(none)
    if way is not :stop { return }

    _ = tasks.sleep(200ms)
    recovered = screen_now()
    expect recovered.contains("Stopped: press g to go")
    expect recovered.contains(clock_text.date_and_time(Clock.now().seconds()))

    // Ctrl-L draws the whole screen afresh.
    Stdout.out.clear()
    press("\x0c")
    expect screen_now() == recovered
    press("q")
  })

  expect Terminal.mode is :normal and Signals.exit_signal == way.signal
  expect exit_code == if way is :stop | :quit { 0 } else { 130 }
}
