// The best route for the operator's choices, with the summaries that the screen is drawn from.
import ./angle { Elevation }
import ./dish { Dish, Pose }
import ./outlook { Leg, Stretch }
import ./pass { Choice, Pass, Second, is_wanted }
import ./planner { Planner }
import ./route { Route }

// What's known about a pass before any planning.
pub data Profile { peak: Elevation, obstacles: List<Stretch>, seconds_short_of_cable: Size }

// The screen copies the board at each event, so the plan's large parts are shared.
pub type Plan {
  // These have an item for each of the route's passes.
  pub readonly choices: List<Choice>,
  pub readonly profiles: Frozen<List<Profile>>,
  planner: Frozen<Planner>,
  pub readonly route: Frozen<Route>,
  pub readonly legs: Frozen<List<Leg>>,
  // For each pass, whether it's wanted and skipping the others wouldn't have given it more.
  pub readonly has_all_it_can: Frozen<List<Bool>>,
}
  // The planner is never out of date, and a skipped pass gets no time.
  claim @planner.value.choices == @choices
  claim @planner.value.dish == @route.value.dish and @planner.value.passes == @route.value.passes
  claim every step in @route.value.steps { is_wanted(@choices, step.pass) }

  // The screen is drawn from these summaries, so they mustn't be out of date either.
  claim outlook.sum_up(@legs.value, @route.value)
  claim @has_all_it_can.value == @planner.value.have_all_they_can(@route.value)
  claim are_profiles_of(@profiles.value, @route.dish, @route.passes.value)

spec fn are_profiles_of(profiles: [Profile], dish: Dish, passes: [Pass]) -> Bool {
  profiles.size == passes.size
    and every at, profile in profiles { outlook.are_obstacles(profile.obstacles, dish, passes[at]) }
}

pub spec fn Plan.has_search_of(self, other: Plan) -> Bool { @planner == other.planner }

// The passes have to be in the order that they rise.
pub fn Plan.new(
  dish: Dish,
  take passes: List<Pass>,
  choices: [Choice],
  from: Pose,
  start: Second,
) -> Plan {
  profiles = passes.map(pass => Profile {
    peak: pass.path.map(direction => direction.elevation).max() else panic("a path isn't empty"),
    obstacles: outlook.obstacles_in(dish, pass),
    seconds_short_of_cable: dish.seconds_short_of_cable(pass.path),
  })

  planner = Planner.new(dish, Frozen.of(passes), choices)
  planned(Frozen.of(planner), Frozen.of(profiles), from, start)
}

// This is quick, since the planner's search doesn't depend on where the dish is.
pub fn Plan.reroute(edit self, from: Pose, start: Second) {
  claim @has_search_of(old self)
  claim @route.start == start and @route.origin == @route.dish.nearest_allowed(from)

  self = planned(@planner, @profiles, from, start)
}

// This searches afresh, which holds up the screen.
pub fn Plan.set_choices(edit self, choices: [Choice], from: Pose, start: Second) {
  self =
    planned(Frozen.of(Planner.new(@route.dish, @route.passes, choices)), @profiles, from, start)
}

fn planned(
  take planner: Frozen<Planner>,
  take profiles: Frozen<List<Profile>>,
  from: Pose,
  start: Second,
) -> Plan {
  proved require are_profiles_of(profiles.value, planner.value.dish, planner.value.passes.value)

  route = planner.value.route(from, start)
  legs = outlook.legs_of(route)
  has_all_it_can = planner.value.have_all_they_can(route)
  Plan {
    choices: planner.value.choices,
    profiles,
    planner,
    route: Frozen.of(route),
    legs: Frozen.of(legs),
    has_all_it_can: Frozen.of(has_all_it_can),
  }
}
