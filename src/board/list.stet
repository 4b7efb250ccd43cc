// The list of passes: which are in it, which is selected, and the operator's choices for them.
part of board

// Returns the positions of the passes that haven't set.
pub fn Board.listed(self) -> List<Size> {
  List
    .filled_by(@plan.choices.size, position => Size(position))
    .filter(position => @pass(position).sets() > @now)
}

// Returns whether the pass at this position is a prediction of that one, and hasn't set.
pub fn Board.lists_at(self, position: Size, pass: Pass) -> Bool {
  @pass(position).is_same_as(pass) and @pass(position).sets() > @now
}

// Once the selected pass has set, this is the next one that's listed, or else the last.
pub fn Board.selected(self) -> Size? {
  claim if result is some(position) { position < @plan.choices.size }
  claim if @cursor < @plan.choices.size and @pass(@cursor).sets() > @now { result == @cursor }

  for position in @cursor..@plan.choices.size {
    if @pass(position).sets() > @now { return position }
  }

  @listed().last()
}

pub fn Board.select(edit self, position: Size) { @cursor = position }

// Selects our prediction of this pass, or the first pass if we have none.
pub fn Board.select_same_as(edit self, pass: Pass) {
  @cursor = @plan.route.passes.value.find_where(each => each.is_same_as(pass)) else 0
}

pub fn Board.toggle_skip(edit self) {
  claim @plan.choices
    == (old self).choices_after(was => Choice { ..was, is_skipped: not was.is_skipped })

  @change_selected(choice => Choice { ..choice, is_skipped: not choice.is_skipped })
}

// An operator who raises a skipped pass wants it back.
pub fn Board.raise(edit self) {
  claim @plan.choices == (old self).choices_after(was => Choice { priority: was.priority.raised })

  @change_selected(choice => Choice { priority: choice.priority.raised, is_skipped: false })
}

pub fn Board.lower(edit self) {
  claim @plan.choices
    == (old self).choices_after(was => Choice { ..was, priority: was.priority.lowered })

  @change_selected(choice => Choice { ..choice, priority: choice.priority.lowered })
}

// The choices, with a change to the selected pass and no other.
spec fn Board.choices_after(self, change: fn(Choice) -> Choice) -> [Choice] {
  position = @selected() else return @plan.choices
  @plan.choices.with_item_at(position, change(@plan.choices[position]))
}

fn Board.change_selected(edit self, change: fn(Choice) -> Choice) {
  position = @selected() else return
  var choices = copy @plan.choices
  choices[position] = change(choices[position])
  if choices == @plan.choices { return }
  @plan.set_choices(choices, @planned_pose(), @now)
  if edit @pointing is some(pointing) { pointing.note_new_plan() }
}
