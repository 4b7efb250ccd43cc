// Works out how the cables are wound, for a controller that gives only compass bearings.
//
// A stray number can look like a move, so each reading is judged again when the next one comes.
import ./angle { Angle, bearing_of, degree, full_turn, short_turn }
import ./dish { Dish, Rotation, rotation_bound }
import ./pass { Second }
import ./report { tolerance }

// A compass may show north as either 0° or 360°.
pub type Reading = Angle where 0 <= it <= full_turn

// What we made of one reading.
type Fix {
  time: Second,
  reading: Reading,
  rotation: Rotation,
  // Whether the dish had time to get here from the fix that this was counted from.
  is_in_reach: Bool = true,
  // Whether this is the only way that the cables can be wound, going by the bearings alone.
  is_certain: Bool,
}
  claim (@rotation - @reading) % full_turn == 0

fn Fix.doubted(self) -> Fix { Fix { ..self, is_certain: false } }

// Returns where the dish ends up if it takes the short way to face as the reading says.
fn short_way(from: Rotation, reading: Reading) -> Angle {
  from + short_turn(bearing_of(from), bearing_of(reading))
}

// Returns whether the limits allow this rotation, and no other that faces the same way.
fn is_only_winding(rotation: Rotation, dish: Dish) -> Bool {
  (low, high) = (dish.min_rotation - tolerance, dish.max_rotation + tolerance)
  rotation - full_turn < low <= rotation <= high < rotation + full_turn
}

// Returns the lowest and the highest rotation that face the same way and that the limits allow.
fn windings_that_fit(rotation: Angle, dish: Dish) -> (Angle, Angle)? {
  low = max(dish.min_rotation - tolerance, -rotation_bound)
  high = min(dish.max_rotation + tolerance, rotation_bound)
  (lowest, highest) = (low + bearing_of(rotation - low), high - bearing_of(high - rotation))
  if lowest <= highest { (lowest, highest) } else { none }
}

fn nearest_winding(rotation: Angle, dish: Dish) -> Angle? {
  (lowest, highest) = try windings_that_fit(rotation, dish)
  rotation.clamp(lowest, highest)
}

// Returns how far apart true readings at these times can be. Times are cut to whole seconds, so
// nearly one more may have gone by.
pub fn reach_between(from: Second, to: Second, dish: Dish) -> Angle {
  dish.turn_speed * ((to - from).abs() + 1) + tolerance
}

// Returns whether the dish had time to get from here to this rotation, and not the time or the
// cable to face that way by any other.
fn Fix.is_only_way(self, time: Second, rotation: Angle, dish: Dish) -> Bool {
  reach = reach_between(@time, time, dish)
  lowest = max(@rotation - reach, dish.min_rotation - tolerance)
  highest = min(@rotation + reach, dish.max_rotation + tolerance)
  (rotation - @rotation).abs() <= reach
    and rotation - full_turn < lowest
    and highest < rotation + full_turn
}

fn Fix.vouches_for(self, time: Second, rotation: Angle, dish: Dish) -> Bool {
  @is_certain and @is_only_way(time, rotation, dish)
}

// A dish that's really at `real` gives this reading, and has kept to its limits. If this fix is
// certain, the dish was there, and has kept to its speed since.
spec fn Fix.could_lead_to(
  self,
  real: Rotation,
  time: Second,
  reading: Reading,
  dish: Dish,
) -> Bool {
  dish.min_rotation <= real <= dish.max_rotation
    and (real - reading) % full_turn == 0
    and (not @is_certain
      or (real - @rotation).abs() <= dish.turn_speed * ((time - @time).abs() + 1))
}

// Counts on from this fix to the next reading.
fn Fix.next(self, time: Second, reading: Reading, dish: Dish) -> Fix? {
  // If this fix is right whenever it's certain, so is the next, wherever the dish has really gone.
  claim every real: Rotation {
    if @could_lead_to(real, time, reading, dish) and result is some(fix) and fix.is_certain {
      fix.rotation == real
    }
  }

  // A guess never puts the dish past its limits, if it could be within them.
  claim every real: Rotation {
    if dish.min_rotation <= real <= dish.max_rotation
        and (real - reading) % full_turn == 0
        and result is some(fix)
        and not fix.is_certain {
      dish.min_rotation - degree <= fix.rotation <= dish.max_rotation + degree
    }
  }

  // Only a certain count can put the dish past a limit. A guess that does so is a wrong guess.
  counted = short_way(@rotation, reading)
  guess = nearest_winding(counted, dish) else counted
  rotation = try Rotation.of(if @vouches_for(time, counted, dish) { counted } else { guess })
  is_in_reach = (rotation - @rotation).abs() <= reach_between(@time, time, dish)

  // It takes two readings to settle a doubt, since one may be a stray.
  is_certain = @vouches_for(time, rotation, dish)
    or (is_only_winding(@rotation, dish) and is_only_winding(rotation, dish))
  Fix { time, reading, rotation, is_in_reach, is_certain }
}

// Judges this fix by what the next reading comes to when it's `kept`, and when it's `dropped`. It's
// a stray if dropping it does away with an impossible move.
fn Fix.is_stray(self, kept: Fix?, dropped: Fix) -> Bool {
  if not dropped.is_in_reach { return false }
  after = kept else return true
  not (@is_in_reach and after.is_in_reach)
}

// `latest` was counted from `earlier`.
pub type Winding { earlier: Fix, latest: Fix }

fn starting_at(fix: Fix) -> Winding {
  first = Fix { ..fix, is_in_reach: true }
  Winding { earlier: first, latest: first }
}

// Takes the winding that's nearest `start`. Returns none if that's past any dish's limits.
pub fn Winding.new(time: Second, reading: Reading, start: Rotation, dish: Dish) -> Winding? {
  claim if result is some(first) { (first.rotation() - reading) % full_turn == 0 }

  // No winding within the limits is nearer, or as near and lower. If there's another, it's a guess.
  claim every real: Rotation {
    if dish.min_rotation <= real <= dish.max_rotation and (real - reading) % full_turn == 0 {
      result is some(first)
        and dish.min_rotation - degree <= first.rotation() <= dish.max_rotation + degree
        and ((first.rotation() - start).abs(), first.rotation()) <= ((real - start).abs(), real)
        and (first.is_guess() or first.rotation() == real)
    }
  }

  nearest = short_way(start, reading)
  rotation = try Rotation.of(nearest_winding(nearest, dish) else nearest)
  starting_at(Fix { time, reading, rotation, is_certain: is_only_winding(rotation, dish) })
}

pub fn Winding.rotation(self) -> Rotation { @latest.rotation }

// Returns whether we may be a turn out.
pub fn Winding.is_guess(self) -> Bool { not @latest.is_certain }

// The operator has checked the cables. What came before is dropped, so that it can't undo that.
pub fn Winding.confirmed(self) -> Winding {
  claim result.rotation() == @rotation() and not result.is_guess()
  claim result.earlier == result.latest

  starting_at(Fix { ..@latest, is_certain: true })
}

// Moves the count to the next higher winding that fits, or round to the lowest, as a guess. Returns
// none if no other fits.
pub fn Winding.moved(self, dish: Dish) -> Winding? {
  claim if result is some(next) {
    next.is_guess()
      and next.rotation() != @rotation()
      and (next.rotation() - @rotation()) % full_turn == 0
      and dish.min_rotation - degree <= next.rotation() <= dish.max_rotation + degree
  }

  // No winding within the limits is passed over, so the operator can always get to the true one.
  claim every real: Rotation {
    if dish.min_rotation <= real <= dish.max_rotation
        and (real - @rotation()) % full_turn == 0
        and real != @rotation() {
      result is some(next)
        and if real > @rotation() {
          @rotation() < next.rotation() <= real
        } else {
          @rotation() < next.rotation() or next.rotation() <= real
        }
    }
  }

  (lowest, highest) = try windings_that_fit(@rotation(), dish)
  rotation = if @rotation() < highest { max(@rotation() + full_turn, lowest) } else { lowest }
  if rotation == @rotation() { return none }
  starting_at(Fix { ..@latest, rotation, is_certain: false })
}

// Returns the winding after another reading, or none if the count has run past any dish's limits.
pub fn Winding.after(self, time: Second, reading: Reading, dish: Dish) -> Winding? {
  // Counting only adds whole turns.
  claim if result is some(next) { (next.rotation() - reading) % full_turn == 0 }

  // Whatever the last reading was, a certain count is right if the one before that reading was.
  claim every real: Rotation {
    if @earlier.could_lead_to(real, time, reading, dish)
        and result is some(next)
        and next.latest != @latest
        and next.latest.is_certain {
      next.rotation() == real
    }
  }

  // The next step rests on nothing that wasn't certain already.
  claim if result is some(next) and next.earlier.is_certain {
    next.earlier == @earlier or next.earlier == @latest
  }

  // A line is read many times, and mustn't vouch for itself.
  if time == @latest.time and reading == @latest.reading { return self }

  (kept, dropped) = (@count_on(time, reading, dish), @earlier.next(time, reading, dish))
  if dropped is some(fix) and @latest.is_stray(kept, fix) {
    return Winding { earlier: @earlier, latest: fix }
  }

  // If the dish could as well be wound another way without the last reading, that's in doubt too.
  latest = try kept
  is_disputed = dropped is some(fix)
    and fix.is_in_reach
    and not @earlier.is_only_way(time, latest.rotation, dish)
  Winding { earlier: if is_disputed { @latest.doubted() } else { @latest }, latest }
}

// Counts on from the latest fix. That may be a stray, so it can't vouch for the count by itself.
fn Winding.count_on(self, time: Second, reading: Reading, dish: Dish) -> Fix? {
  alone = try @latest.next(time, reading, dish)
  if @earlier.vouches_for(time, alone.rotation, dish) { return alone }
  @latest.doubted().next(time, reading, dish)
}
