// The list of passes: which are in it, which is selected, and the operator's choices for them.
part of board

// Returns the positions of the passes that haven't set.
pub fn Board.listed(self) -> List<Size> {
  List
    .filled_by(@plan.choices.size, position => Size(position))
    .filter(position => @pass(position).sets() > @now)
}

// Returns whether the pass at this position is a prediction of that one, and hasn't set.
pub fn Board.lists_at(self, position: Size, pass: Pass) -> Bool {
  @pass(position).is_same_as(pass) and @pass(position).sets() > @now
}

// Once the selected pass has set, this is the next one that's listed, or else the last.
pub fn Board.selected(self) -> Size? {
  claim if result is some(position) { position < @plan.choices.size }
  claim if @cursor < @plan.choices.size and @pass(@cursor).sets() > @now { result == @cursor }

  for position in @cursor..@plan.choices.size {
    if @pass(position).sets() > @now { return position }
  }

  @listed().last()
}

pub fn Board.select(edit self, position: Size) { @cursor = position }

// Selects our prediction of this pass, or the first pass if we have none.
pub fn Board.select_same_as(edit self, pass: Pass) {
  @cursor = @plan.route.passes.value.find_where(each => each.is_same_as(pass)) else 0
}

pub fn Board.is_changed_by(self, change: Change, pass: Pass) -> Bool {
  any position, choice in @plan.choices {
    @lists_at(position, pass) and choice.after(change) != choice
  }
}

// Makes the change to each listed prediction of the pass, of which there are several if a reload
// has split it.
pub fn Board.choose(edit self, change: Change, pass: Pass) {
  claim every at, was in old @plan.choices {
    @plan.choices[at] == match change {
      _ if not @lists_at(at, pass) => was
      :toggle_skip => Choice { ..was, is_skipped: not was.is_skipped }
      :raise => Choice { priority: was.priority.raised }
      :lower => Choice { ..was, priority: was.priority.lowered }
    }
  }

  // A key gives the dish no time to move that has already gone.
  claim @plan.route == old @plan.route or @plan.route.start == @now

  if not @is_changed_by(change, pass) { return }

  // If the selection had only moved on from a pass that set, the operator has now made it theirs.
  if @selected() is some(position) { @select(position) }

  choices = List.filled_by(@plan.choices.size, at => {
    if @lists_at(at, pass) { @plan.choices[at].after(change) } else { @plan.choices[at] }
  })

  @plan.set_choices(choices, @planned_pose(), @now)
  if edit @pointing is some(pointing) { pointing.note_new_plan() }
}
