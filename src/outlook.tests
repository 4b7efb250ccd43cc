import ./angle { degree, full_turn }
import ./helpers { pose, sky, steady_pass }
import ./pass { Choice }
import ./planner { Planner }

fn plan(dish: Dish, from: Pose, passes: [Pass]) -> Route {
  Planner.new(dish, Frozen.of(copy passes), passes.map(_ => Choice {})).route(from, 0)
}

fn timeline_of(route: Route, position: Size, now: Second) -> List<Stretch> {
  pass = route.passes.value[position]
  timeline(
    route,
    position,
    obstacles_in(route.dish, pass),
    legs_of(route),
    now,
    has_all_it_can: false,
  )
}

fn describe(stretches: [Stretch]) -> Text {
  stretches.map(stretch => "{stretch.mark.label} {stretch.start}-{stretch.end}").join(", ")
}

// Its bearing swings from 100° to 250° between seconds 100 and 105.
fn overhead() -> Route {
  path = List.filled_by(201, at => sky(100 + 30 * (at - 100).clamp(0, 5), 89))
  plan(Dish {}, pose(100, 89), [Pass { satellite: "A", rises: 0, path }])
}

test "a stretch that's too fast is marked, apart from the catching up that follows" {
  expect describe(timeline_of(overhead(), 0, 0))
    == "contact 0-100, too fast 100-105, catching up 105-150, contact 150-200"
  expect describe(timeline_of(overhead(), 0, 120)) == "catching up 120-150, contact 150-200"
}

test "a short stretch of trouble shows in a cell that's mostly contact" {
  expect mark_between(timeline_of(overhead(), 0, 0), 50, 101) == :too_fast
  expect mark_between(timeline_of(overhead(), 0, 0), 50, 100) == :contact
  expect mark_between(timeline_of(overhead(), 0, 120), 50, 120) is none
}

test "unwinding in the middle of a pass is marked" {
  dish = Dish { min_rotation: 0, max_rotation: full_turn }
  stretches = timeline_of(plan(dish, pose(200, 10), [steady_pass("A", 0, 320, 200, 1)]), 0, 0)
  expect stretches.map(stretch => stretch.mark) == [:contact, :unwinding, :contact]
  expect seconds_marked(stretches, :unwinding) == 90
}

test "a part of the sky that the dish can't face is marked" {
  dish = Dish { min_rotation: 0, max_rotation: 120 * degree }
  expect describe(timeline_of(plan(dish, pose(100, 10), [steady_pass("A", 0, 50, 100, 1)]), 0, 0))
    == "contact 0-20, out of reach 20-50"
}

test "time that goes to another pass is marked" {
  passes = [steady_pass("A", 0, 100, 100, 0), steady_pass("B", 20, 30, 200, 0)]
  expect describe(timeline_of(plan(Dish {}, pose(100, 10), passes), 1, 0)) == "dish elsewhere 20-50"
}

type Rate = Int where -5 <= it <= 5

test "a timeline covers the pass, and agrees with the route" (
  starts: [(u8, u8, Rate); 3],
  now: u8,
) {
  passes =
    starts.map(((rises, bearing, rate)) => steady_pass("A", rises, 150, Int(bearing) * 2, rate))
  route = plan(Dish { min_rotation: 0, max_rotation: 350 * degree }, pose(0, 0), passes)
  for position, pass in passes {
    stretches = timeline_of(route, position, now)
    expect seconds_marked(stretches, :contact) == route.contact_with(position, now)
    expect Mark.all.sum(mark => seconds_marked(stretches, mark))
      == max(pass.sets() - max(Int(now), pass.rises), 0)
  }

  expect route.total_contact(now) == [0, 1, 2].sum(at => route.contact_with(Size(at), now))
}
