// Lemmas for counting a route's seconds of contact.
part of route

proof fn count_window(steps: [Step], first: Int, end: Int, counts: fn(Step) -> Bool) {
  require 0 <= first <= end <= steps.size
  require every step in steps[..first] { not counts(step) }
  require every step in steps[end..] { not counts(step) }
  claim steps.count(counts) == steps[first..end].count(counts)
}

spec fn seconds_heard(steps: [Step], from: Int, to: Int) -> Int {
  range_list(from, to).count(time => heard_in(steps, time) is not none)
}

proof fn counts_seconds(steps: [Step], from: Int, to: Int) {
  require from <= to
  require every i in 1..steps.size { steps[i].time > steps[i - 1].time }
  decreases to - from
  claim seconds_heard(steps, from, to)
    == steps.count(step => from <= step.time < to and step.activity is :contact)

  if from < to {
    counts_seconds(steps, from, to - 1)
    if steps.find_where(step => step.time == to - 1 and step.activity is :contact) is some(at) {
      count_differs_at(
        steps,
        at,
        step => from <= step.time < to and step.activity is :contact,
        step => from <= step.time < to - 1 and step.activity is :contact,
      )
    }
  }
}

proof fn counts_by_pass(steps: [Step], now: Int, passes: Int) {
  require passes >= 0
  claim range_list(0, passes).sum(
    pass => steps.count(
      step => step.time >= now and step.pass == pass and step.activity is :contact
    )
  ) == steps.count(step => step.time >= now and step.pass < passes and step.activity is :contact)

  if passes > 0 { counts_by_pass(steps, now, passes - 1) }
}
