// Types generated keys while the list changes, and compares what they do with a list that doesn't.
import tasks
import ./rig { down, last_screen, predict, predict_after, priority_shown, rows }
import ./stalling_terminal { Valve }

with rig

type Fate = kept | dropped | moved_later | has_new_pass_before
type ListKey = up | down | skip | raise | lower
type ListKeys = List<ListKey> where it.size <= 6

// Returns what three passes show under Priority after these keys, if the list stays as it is.
fn priorities_after(keys: [ListKey]) -> List<Text> {
  var row = 0, levels = [0; 3], is_skipped = [false; 3]
  for key in keys {
    match key {
      :up => row = max(row - 1, 0)
      :down => row = min(row + 1, 2)
      :skip => is_skipped[row] = not is_skipped[row]
      :raise => (levels[row], is_skipped[row]) = (min(levels[row] + 1, 2), false)
      :lower => levels[row] = max(levels[row] - 1, 0)
    }
  }

  List.filled_by(
    3,
    at => Text(if is_skipped[at] { "skipped" } else { ["", "high", "urgent"][levels[at]] }),
  )
}

// The list changes after 3 seconds. The keys come just then, or later in a stall that hides it.
test "however the list changes, keys that were typed before that showed go by the old one" (
  keys: ListKeys,
  fates: [Fate; 3]?,
  does_first_set: Bool,
) {
  rises = [if does_first_set { 3s - 5m } else { 0s }, 20m, 40m]
  var older = "", newer = ""
  for at, delay in rises {
    older.add(rows("P{at}", delay))
    newer.add(match fates.map(all => all[at]) else :kept {
      :kept => rows("P{at}", delay)
      :dropped => ""
      :moved_later => rows("P{at}", delay + 25m)
      :has_new_pass_before => rows("N{at}", 20m * at - 4m) + rows("P{at}", delay - 1s)
    })
  }

  predict(older)
  if fates is not none { Stdin.after(2999ms, "r") }
  stall_from = each<Duration?>(none, 1500ms, 2500ms)
  typed = keys.map(key => Text(["\x1b[A", down, "s", "+", "-"][Int(key)])).join("")
  if not typed.is_empty() {
    Stdin.after(if stall_from is none { 3s } else { 3550ms }, typed)
  }

  (screen, _) = tasks.all(
    () => last_screen(5s),
    () => {
      predict_after(stall_from else 1s, newer)
      if stall_from is not none { Valve.set_room(0) }
      _ = tasks.sleep(2200ms)
      Valve.set_room(none)
    },
  )

  for at, wanted in priorities_after(keys) {
    expected: Text? = match fates.map(all => all[at]) else :kept {
      :kept | :has_new_pass_before => if at == 0 and does_first_set { none } else { wanted }
      :dropped => none
      :moved_later => ""
    }

    expect priority_shown(screen, "P{at}") == expected
    expect priority_shown(screen, "N{at}") is none | some("")
  }
}
