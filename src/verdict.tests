import ./plan { smallest_change }

test "any routine gets a verdict whose peaks agree with it" (routine: Routine, ceiling: Amount) {
  plan = smallest_change(routine, ceiling)
  text = verdict(routine, ceiling, plan, none)
  expect text.starts_with("No water change can") == (plan is :impossible(_))

  :change(liters) = plan else return
  settled = long_run_peak(routine, liters) else panic("nitrate that's held has a limit")
  expect not settled.level.is_above(ceiling.units)
  if liters > 0 and long_run_peak(routine, liters - 1) is some(higher) {
    expect higher.level.is_above(ceiling.units)
  }
}
