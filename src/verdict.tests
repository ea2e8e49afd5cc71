import ./plan { smallest_change }
import ./samples { usual }

expect peak_day(usual, 40) == 7
expect peak_day(Routine { ..usual, evaporation: 10, top_off_every: 3 }, 40) == 6

// Day 2 has 2,100 mg in 84 L, and day 3 has 2,300 mg in 92 L. Both are 25 mg/L.
const tied = Routine {
  ..usual,
  nitrate: 17,
  production: 200,
  evaporation: 8,
  change_every: 3,
  top_off_every: 2,
}

expect peak_day(tied, 20) == 2

// Every day is the same, and then every week is, in the longest cycle that there can be.
expect peak_day(Routine { ..usual, production: 0, evaporation: 0 }, 40) == 1
expect peak_day(Routine { ..usual, production: 0, change_every: Int.max_value() }, 40) == 7

test "any routine gets a verdict whose peaks agree with it" (routine: Routine, ceiling: Amount) {
  plan = smallest_change(routine, ceiling)
  text = verdict(routine, ceiling, plan, none)
  expect text.starts_with("No water change can") == (plan is :impossible(_))

  :change(liters) = plan else return
  settled = long_run_peak(routine, liters) else panic("nitrate that's held has a limit")
  expect not settled.is_above(ceiling.units)
  if liters > 0 and long_run_peak(routine, liters - 1) is some(higher) {
    expect higher.is_above(ceiling.units)
  }
}
