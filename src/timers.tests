type Plan { core: u8, allowance: u8, loan: u8, share: u8, alarm_at: u8 }

test "scans find the cores that are due, and make each refill of the others" (
  plans: List<Plan>,
  round: u8,
) {
  var timers = Timers.new(256), due = List<Size>(), expected = List<Size>(), refills = 0
  for core in 0..256 {
    plan = plans.first_where(each => each.core == core) else continue
    timers.grant(core, 0, Grant { allowance: plan.allowance, loan: plan.loan, share: plan.share })
    timers.set_alarm(core, plan.alarm_at)
    if plan.alarm_at <= round or Int(plan.allowance) + plan.loan < round {
      expected.push(core)
    } else {
      var covered = Int(plan.allowance)
      while covered < round { (covered, refills) = (covered + plan.share + 1, refills + 1) }
    }
  }

  timers.find_due(round, edit due)
  expect due == expected
  for core in due { timers.clear(core) }
  expect timers.refill_all(round) == refills
  for core in 0..256 {
    expect round < timers.floor <= min(timers.alarm_at(core), timers.runs_out(core))
  }
}
