// A satellite's path across the sky, and what the operator wants done about it.
import ./angle { Direction }

// A time, in whole seconds since the start of 1970 (UTC).
pub type Second = Int

// `path` has the satellite's direction at each second, from its rise to its set.
pub data Pass { satellite: Text, rises: Second, path: List<Direction> } where path.size >= 2

pub fn Pass.sets(self) -> Second { @rises + @path.size - 1 }

// Returns whether the satellite is up for all of the second that begins at `time`.
pub fn Pass.is_up(self, time: Second) -> Bool { @rises <= time < @sets() }

// Returns whether these are two predictions of one pass.
pub fn Pass.is_same_as(self, other: Pass) -> Bool {
  @rises < other.sets() and other.rises < @sets() and @satellite == other.satellite
}

pub fn Pass.direction_at(self, time: Second) -> Direction? { @path.get(time - @rises) }

// The operator's wishes for one pass. A skipped pass keeps its priority for when it's restored.
pub data Choice { priority: Priority = :normal, is_skipped: Bool = false }

pub type Change = toggle_skip | raise | lower

pub fn Choice.after(self, change: Change) -> Choice {
  match change {
    :toggle_skip => Choice { ..self, is_skipped: not @is_skipped }
    // An operator who raises a skipped pass wants it back.
    :raise => Choice { priority: @priority.raised, is_skipped: false }
    :lower => Choice { ..self, priority: @priority.lowered }
  }
}

// Returns the choice that this pass takes over from older predictions of it. A newer prediction can
// join two passes, and then neither a skip nor a raised priority is lost.
pub fn Pass.inherited_choice(self, older: [Pass], choices: [Choice]) -> Choice {
  require choices.size == older.size
  claim result.is_skipped
    == any at, pass in older { pass.is_same_as(self) and choices[at].is_skipped }

  var choice = Choice {}
  for at, pass in older {
    if not pass.is_same_as(self) { continue }
    if choices[at].is_skipped { choice.is_skipped = true }
    if Int(choices[at].priority) > Int(choice.priority) { choice.priority = choices[at].priority }
  }

  choice
}

pub spec fn is_wanted(choices: [Choice], position: Int) -> Bool {
  0 <= position < choices.size and not choices[position].is_skipped
}

pub table Priority | raised: Priority | lowered: Priority {
  normal           | :high            | :normal
  high             | :urgent          | :normal
  urgent           | :urgent          | :high
}
