test "a pending firing gets its overruns, even as the count of firings wraps" {
  var alarms = Alarms.new(), queue = Queue.new()
  alarms.taken = u32.max_value() - u32(each(0..4))
  for after in 1..=3 {
    _ = alarms.add(edit queue, :thread(1), :notify, Schedule.new(0, after, after))
  }

  for used in 1..=6 {
    _ = alarms.fire_due(edit queue, :thread(Id.from_number(0)), used)
  }

  expect alarms.take_firings().map(firing => (firing.due, firing.overruns))
    == [(1, 5), (2, 2), (3, 1)]
}
