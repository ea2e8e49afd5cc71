import ./samples { Sample, float_forecast, in_mg_per_liter, is_near, usual }

expect long_run_peak(usual, Tank.today(usual), 0) is none

test "the first peak is the highest evening of the first cycle" (sample: Sample) {
  routine = sample.routine()
  evenings = float_forecast(routine, 0, 1)
  first = peak_from(routine, routine.nitrate)
  day = first_day_above(routine, first.times(999_999_999).over(1_000_000_000))
  expect is_near(evenings[day - 1], in_mg_per_liter(first))
  expect is_near(evenings[day - 1], evenings.max() else panic("a cycle has a day"))
}

test "the long-run peak is the highest evening of a late cycle" (sample: Sample, choice: u8) {
  routine = sample.routine()
  liters = Int(choice) % (routine.largest_change() + 1)
  highest = float_forecast(routine, liters, 400).last_items(routine.change_every).max()
    else panic("a cycle has a day")
  match long_run_peak(routine, Tank.today(routine), liters) {
    some(settled) => expect is_near(highest, in_mg_per_liter(settled))
    none => expect liters == 0 and routine.production > 0
  }
}
