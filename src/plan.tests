import ./forecast { Forecast }
import ./samples { Sample, float_forecast, unstocked, usual }

// At the ceiling, the 93 L that are left hold 3,720 mg. That's 3,220 more than a tank of
// replacement water, and a change has to remove 700 of it, which takes 21.7 L.
expect smallest_change(usual, 40) == :change(22)
expect smallest_change(Routine { ..usual, top_off_every: 1 }, 40) == :change(21)

// A change of exactly 20 L settles right at the ceiling, which is allowed.
const no_evaporation = Routine { ..usual, evaporation: 0 }
expect smallest_change(no_evaporation, 40) == :change(20)
expect smallest_change(no_evaporation, 39.999999) == :change(21)

// Day 6 has 70 L and day 7 has 90 L, so the peak isn't on the day of the change.
expect smallest_change(Routine { ..usual, evaporation: 10, top_off_every: 3 }, 40) == :change(30)

// With nothing made, a change isn't needed, and with this water it would do harm.
expect smallest_change(unstocked, 40) == :change(0)

expect is_enough(unstocked, Tank.today(unstocked), 40, 0)
  and not is_enough(unstocked, Tank.today(unstocked), 40, 1)

// With no change, this tank would take fifty billion years to reach the ceiling.
expect smallest_change(Routine { ..usual, volume: 1_000_000, production: 0.000001 }, 40)
  == :change(1)

expect smallest_change(usual, 19.999999) == :impossible(:starts_above)
expect smallest_change(usual, 20) == :impossible(:first_change_too_late)
expect smallest_change(unstocked, 21) == :impossible(:first_change_too_late)
expect smallest_change(no_evaporation, 27) == :change(32)
expect smallest_change(Routine { ..no_evaporation, replacement: 33 }, 40) == :change(100)

expect smallest_change(Routine { ..no_evaporation, replacement: 33.000001 }, 40)
  == :impossible(:replacement_too_high)

expect smallest_change(Routine { ..no_evaporation, volume: 100.5, replacement: 33.03 }, 40)
  == :impossible(:needs_part_liter)

// A cycle can start with 3,020 mg, whatever the tank holds today.
expect is_enough(usual, Tank(100, 30.2), 40, 22)
expect not is_enough(usual, Tank(100, 30.200001), 40, 100)

// Returns true if the forecast goes over the ceiling within this many cycles.
fn goes_over(routine: Routine, ceiling: Amount, liters: Size, cycles: Int) -> Bool {
  var forecast = Forecast(routine, Tank.today(routine), liters)
  while forecast.cycles_done < cycles {
    if forecast.next_day().evening.concentration().is_above(ceiling.units) { return true }
  }

  false
}

test "one liter less can take years to fail" {
  pond = Routine { ..usual, volume: 10_000, production: 1000 }
  expect smallest_change(pond, 40) == :change(201)
  expect not goes_over(pond, 40, 201, 600)
  expect not goes_over(pond, 40, 200, 200) and goes_over(pond, 40, 200, 600)
}

test "the plan matches a search that tries every change" (sample: Sample, drawn_ceiling: u8) {
  routine = sample.routine()
  ceiling = Amount(drawn_ceiling % 40)
  var enough = List<Int>()
  for liters in 0..=routine.largest_change() {
    // In these small tanks, 400 cycles bring nitrate as near to its limit as a float can show.
    evenings = float_forecast(routine, liters, 400)
    is_rising = liters == 0 and routine.production > 0
    holds = not is_rising and evenings.all(level => level <= F64(ceiling) + 1e-9)
    expect is_enough(routine, Tank.today(routine), ceiling, liters) == holds
    if holds { enough.push(liters) }
  }

  match smallest_change(routine, ceiling) {
    :change(liters) => expect enough.first() == liters
    :impossible(_) => expect enough.is_empty()
  }
}

test "any routine gets the least change that holds, if one does" (
  routine: Routine,
  ceiling: Amount,
) {
  match smallest_change(routine, ceiling) {
    :change(liters) => {
      expect is_enough(routine, Tank.today(routine), ceiling, liters)
      expect liters == 0 or not is_enough(routine, Tank.today(routine), ceiling, liters - 1)
    }
    :impossible(_) =>
      expect not is_enough(routine, Tank.today(routine), ceiling, routine.largest_change())
  }
}
