test "a report is on time for five seconds on either side of the clock" {
  var timing = Timing.new(100)
  expect timing.timeliness() is none

  (stamp, expected) = each<(Second, Timeliness)>(
    (94, :stale(6)),
    (95, :on_time),
    (105, :on_time),
    (106, :ahead_of_clock(6)),
  )
  timing.note_look(stamp)
  expect timing.timeliness() == expected
}
