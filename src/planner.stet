// Finds the route with the most contact.
//
// Working back from the end of the last pass, it notes for each second of each lane the best that
// can be had from there on, and where to go next for that. Starting rotations, unwinding, overhead
// passes and overlaps all fall out of that one search. The notes don't depend on where the dish is,
// so planning again from a new report only has to follow them.
import ./angle { half_turn }
import ./dish { Dish, Pose }
import ./lane { Lane, lanes_of }
import ./pass { Choice, Pass, Priority, Second, is_wanted }
import ./route { Route, Slew }

// Seconds of contact at each priority. Scores compare field by field, so one urgent second is worth
// more than any number of high ones. The last field, which is never positive, breaks ties in favor
// of less turning between lanes.
data Score { urgent: Int = 0, high: Int = 0, normal: Int = 0, turning: Int = 0 }

Score is Ordered

fn Score.seconds(self) -> Int { @urgent + @high + @normal }

fn Score.plus_second(self, priority: Priority) -> Score {
  match priority {
    :urgent => Score { ..self, urgent: @urgent + 1 }
    :high => Score { ..self, high: @high + 1 }
    :normal => Score { ..self, normal: @normal + 1 }
  }
}

// Be on the lane at this position at `time`, and follow it for a second.
data Join { lane: Size, time: Second }

// The best score that can still be had, and the first move toward it.
data Prospect { score: Score = Score {}, next: Join? = none }

// The notes for a set of lanes.
type Search {
  dish: Dish,
  // These are in the order that they begin.
  lanes: List<Lane>,
  // For each second of each lane, the score with that second and the move that comes after it.
  prospects: List<List<Prospect>>,
  // For each lane, the highest score of that lane or any later one.
  ceilings: List<Score>,
}

pub type Planner {
  pub readonly dish: Dish,
  pub readonly passes: Frozen<List<Pass>>,
  pub readonly choices: List<Choice>,
  search: Search,
  // For each second of each lane, the contact that its pass could get from there if it were alone.
  lone_seconds: List<List<u32>>,
}
  claim @choices.size == @passes.value.size
  claim every lane in @search.lanes { is_wanted(@choices, lane.pass) }

pub fn Planner.new(dish: Dish, take passes: Frozen<List<Pass>>, choices: [Choice]) -> Planner {
  require choices.size == passes.value.size
  claim result.dish == dish and result.passes == old passes and result.choices == choices

  var lanes = List<Lane>()
  for position, pass in passes.value {
    if not choices[position].is_skipped { lanes.append(lanes_of(dish, pass, position)) }
  }

  lanes.sort_by(lane => lane.first)
  lone_seconds = search_each_pass(dish, lanes, choices)
  Planner { dish, passes, choices, search: Search.new(dish, lanes, choices), lone_seconds }
}

fn search_each_pass(dish: Dish, lanes: [Lane], choices: [Choice]) -> List<List<u32>> {
  var seconds = List.filled(lanes.size, List<u32>())
  for _, own in List.filled_by(lanes.size, index => index).group_by(index => lanes[index].pass) {
    alone = Search.new(dish, own.map(index => copy lanes[index]), choices)
    for at, index in own {
      seconds[index] = alone.prospects[at].map(prospect => u32(prospect.score.seconds()))
    }
  }

  seconds
}

fn Search.new(dish: Dish, take lanes: List<Lane>, choices: [Choice]) -> Search {
  prospects = lanes.map(lane => List.filled(lane.poses.size - 1, Prospect {}))
  ceilings = List.filled(lanes.size, Score {})
  var search = Search { dish, lanes, prospects, ceilings }
  search.work_backward(choices)
  search
}

// Fills in `prospects` and `ceilings`, skipping the times when no lane is under way.
fn Search.work_backward(edit self, choices: [Choice]) {
  var unreached = List.filled_by(@lanes.size, index => Size(index))
  unreached.sort_by(index => @lanes[index].end())

  var under_way = List<Size>(), upcoming = @lanes.size
  while unreached.last() is some(latest) {
    var time = @lanes[latest].end()
    loop {
      while unreached.last() is some(index) and @lanes[index].end() == time {
        under_way.push(index)
        _ = unreached.pop()
      }

      if under_way.is_empty() { break }
      for index in under_way {
        after = @best_from(@lanes[index].pose_at(time), time, under_way, upcoming, own: index)
        score = after.score.plus_second(choices[@lanes[index].pass].priority)
        @prospects[index][time - 1 - @lanes[index].first] = Prospect { score, next: after.next }
      }

      time -= 1
      under_way.retain(index => @lanes[index].first < time)
      while upcoming > 0 and @lanes[upcoming - 1].first == time {
        upcoming -= 1
        later = @ceilings.get(upcoming + 1) else Score {}
        @ceilings[upcoming] = max(@prospects[upcoming][0].score, later)
      }
    }
  }
}

// Returns the best prospect for a dish that's at `from` at `time`. `under_way` has the lanes that
// began earlier and haven't ended, and the lanes from position `upcoming` on begin then or later.
// The dish's `own` lane needs no search and is usually the best, which saves work on the others.
fn Search.best_from(
  self,
  from: Pose,
  time: Second,
  under_way: [Size],
  upcoming: Size,
  own: Size? = none,
) -> Prospect {
  var best = Prospect {}
  if own is some(index) and @prospects[index].get(time - @lanes[index].first) is some(staying) {
    best = Prospect { score: staying.score, next: Join { lane: index, time } }
  }

  for index in under_way { @consider(index, from, time, edit best) }
  for index in upcoming..@lanes.size {
    if @ceilings[index] <= best.score { break }
    @consider(index, from, time, edit best)
  }

  best
}

// Replaces `best` if heading for this lane beats it. Scores fall along a lane, so the earliest join
// is the best, and none can beat the score of the lane's first remaining second.
fn Search.consider(self, index: Size, from: Pose, time: Second, edit best: Prospect) {
  lane = @lanes[index]
  soonest = @prospects[index].get(max(time - lane.first, 0)) else return
  if soonest.score <= best.score { return }

  // In a crowded sky, this rules out most lanes without a search.
  hoped = @prospects[index].get(lane.join_not_before(@dish, from, time) - lane.first) else return
  if hoped.score <= best.score { return }

  joins = lane.earliest_join(@dish, from, time) else return
  var score = @prospects[index][joins - lane.first].score
  score.turning -= (lane.pose_at(joins).rotation - from.rotation).abs()
  if score > best.score {
    best = Prospect { score, next: Join { lane: index, time: joins } }
  }
}

// Returns the best route for a dish that's at `from` at the time `start`. It leaves for each lane
// as early as it can, and waits there.
pub fn Planner.route(self, from: Pose, start: Second) -> Route {
  claim result.dish == @dish and result.passes == @passes and result.start == start
  claim result.origin == @dish.nearest_allowed(from)

  // The dish doesn't follow a skipped pass, or even move for it.
  claim every step in result.steps { is_wanted(@choices, step.pass) }

  var route = Route.new(@dish, @passes, start, from)
  upcoming = @search.lanes.partition_point(lane => lane.first < start)
  under_way = List
    .filled_by(upcoming, index => Size(index))
    .filter(index => @search.lanes[index].end() > start)

  var next = @search.best_from(route.origin, start, under_way, upcoming).next
  while next is some(join) {
    lane = @search.lanes[join.lane]
    meeting = lane.pose_at(join.time)
    route.slew(meeting, lane.pass, reason_to_slew(route, meeting, @passes.value[lane.pass]))
    route.track(lane.pose_at(join.time + 1), lane.pass, join.time)
    next = @search.prospects[join.lane][join.time - lane.first].next
  }

  route
}

// Returns the contact that each pass would get if every other were skipped, for a dish that's
// within its limits at `from` at the time `start`.
pub fn Planner.contact_alone(self, from: Pose, start: Second) -> List<Int> {
  var best = List.filled(@choices.size, 0)
  for index, lane in @search.lanes {
    joins = lane.earliest_join(@dish, from, start) else continue
    best[lane.pass] = max(best[lane.pass], @lone_seconds[index][joins - lane.first])
  }

  best
}

// Returns for each pass whether it's wanted, and the route gives it as much as it would get alone.
pub fn Planner.have_all_they_can(self, route: Route) -> List<Bool> {
  alone = @contact_alone(route.origin, route.start)
  List.filled_by(
    @choices.size,
    pass => not @choices[pass].is_skipped and route.contact_with(pass, route.start) >= alone[pass],
  )
}

fn reason_to_slew(route: Route, goal: Pose, pass: Pass) -> Slew {
  if (goal.rotation - route.final_pose().rotation).abs() > half_turn { return :unwinding }
  if pass.is_up(route.end()) { :catching_up } else { :turning }
}
