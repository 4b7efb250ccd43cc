// The figures that the screen shows, as the plan has them from now on.
part of board

// Returns what the dish is doing now, if anything, and all that it does later.
pub fn Board.legs_ahead(self) -> [Leg] { outlook.legs_from(@plan.legs.value, @now) }

pub fn Board.countdown(self) -> Countdown? {
  claim outlook.is_true_countdown(result, @plan.route.value, @now)

  outlook.countdown(@plan.legs.value, @now)
}

// Returns the legs that are still to be done for one pass.
pub fn Board.legs_for(self, position: Size) -> List<Leg> {
  (ahead, sets) = (@legs_ahead(), @pass(position).sets())
  ahead[..ahead.partition_point(leg => leg.start < sets)].filter(leg => leg.pass == position)
}

pub fn Board.timeline(self, position: Size) -> List<Stretch> {
  claim outlook.is_true_timeline(result, @plan.route.value, position, @now)

  obstacles = @plan.profiles.value[position].obstacles
  has_all_it_can = @plan.has_all_it_can.value[position]
  outlook.timeline(@plan.route.value, position, obstacles, @plan.legs.value, @now, has_all_it_can)
}

// Returns whether the rest of the pass fits the rotation limits on no winding.
pub fn Board.is_short_of_cable(self, position: Size) -> Bool {
  max(@now - @pass(position).rises, 0) < @plan.profiles.value[position].seconds_short_of_cable
}
