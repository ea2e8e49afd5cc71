import ./samples { Sample, float_forecast, in_mg_per_liter, is_near, usual }

test "top-offs are counted from the last change, and one comes before each change" {
  routine = Routine { ..usual, top_off_every: 3 }
  var forecast = Forecast(routine, Tank.today(routine), 25)
  var top_offs = List<Int>(), changes = List<Int>()
  for number in 1..=14 {
    day = forecast.next_day()
    if day.topped_off is not none { top_offs.push(number) }
    if day.changed is not none { changes.push(number) }
  }

  expect top_offs == [3, 6, 7, 10, 13, 14]
  expect changes == [7, 14]
}

test "with nothing made or changed, the amount of nitrate stays the same" (sample: Sample) {
  routine = Routine { ..sample.routine(), production: 0 }
  var forecast = Forecast(routine, Tank.today(routine), 0)
  for _ in 0..40 {
    nitrate = forecast.next_day().evening.nitrate
    expected = routine.nitrate.units * routine.volume.units
    expect nitrate.numerator == nitrate.denominator.mul_int(expected)
  }
}

test "the forecast matches a plain one in floats" (sample: Sample, choice: u8) {
  routine = sample.routine()
  liters = Int(choice) % (routine.largest_change() + 1)
  var forecast = Forecast(routine, Tank.today(routine), liters)
  for expected in float_forecast(routine, liters, 4) {
    expect is_near(expected, in_mg_per_liter(forecast.next_day().evening.concentration()))
  }
}

test "a cycle in one step is the same as its days one by one" (sample: Sample, choice: u8) {
  routine = sample.routine()
  liters = Int(choice) % (routine.largest_change() + 1)
  var daily = Forecast(routine, Tank.today(routine), liters)
  var by_cycle = Forecast(routine, Tank.today(routine), liters)
  for _ in 0..4 {
    whole = by_cycle.next_cycle()
    var evenings = List<Fraction>()
    for _ in 0..routine.change_every { evenings.push(daily.next_day().evening.concentration()) }

    expect not evenings.any(level => level.exceeds(whole.peak))
    expect evenings.any(level => not whole.peak.exceeds(level))
    expect whole.changed == daily.tank and by_cycle == daily
  }
}

test "a routine can start from a tank that isn't today's" {
  var start = Tank(100, 80)
  start.change_water(30, 5)
  var forecast = Forecast(usual, start, 22)
  expect is_near(5850.0 / 99.0, in_mg_per_liter(forecast.next_day().evening.concentration()))
}

test "a catch-up starts today, and tops off before each later change" {
  routine = Routine { ..usual, nitrate: 80 }
  var tank = Tank.today(routine)
  expect catch_up_day(edit tank, routine, 0, 30).evening == Tank.today(routine)
  expect is_near(57.5, in_mg_per_liter(tank.concentration()))

  expect catch_up_day(edit tank, routine, 1, 30).evening.water == 99
  expect is_near(42.45, in_mg_per_liter(tank.concentration()))
  expect tank == tank_after(routine, [30, 30])
}

expect tank_after(usual, []) == Tank.today(usual)
expect start_day([]) == 0 and start_day([8]) == 0 and start_day([30, 30, 30, 10]) == 3
