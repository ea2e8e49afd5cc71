import ./answer { find_answer }
import ./plan { smallest_change }
import ./routine { Count }
import ./samples { Sample, high, interval_after, usual }

test "any routine gets a verdict whose peaks agree with it" (routine: Routine, ceiling: Amount) {
  answer = find_answer(routine, ceiling, none)
  text = verdict(routine, ceiling, answer, none)
  expect text.starts_with("No water change can") == (answer is not :plan(_, _))

  :plan(_, liters) = answer else return
  settled = long_run_peak(routine, Tank.today(routine), liters)
    else panic("nitrate that's held has a limit")
  expect not settled.is_above(ceiling.units)
  if liters > 0 and long_run_peak(routine, Tank.today(routine), liters - 1) is some(higher) {
    expect higher.is_above(ceiling.units)
  }
}

test "a keeper never has to follow a remedy to learn that the water is bad" (
  sample: Sample,
  drawn_ceiling: u8,
) {
  routine = sample.routine()
  ceiling = Amount(drawn_ceiling % 20)
  answer = find_answer(routine, ceiling, none)
  if answer is :plan(_, _) { return }

  // Cleaner water would make the difference, or a change would take a tank at the ceiling over it.
  needs_cleaner_water = can_be_planned(Routine { ..routine, replacement: 0 }, ceiling)
    and smallest_change(Routine { ..routine, nitrate: 0 }, ceiling)
      == :impossible(:replacement_too_high)
  if needs_cleaner_water or routine.replacement > ceiling {
    expect verdict(routine, ceiling, answer, none).contains("The replacement water")
  }
}

test "a catch-up comes first, and each change is judged on the tank that it leaves" {
  expect verdict(high, 40, :plan([30, 30, 30, 10], 22), 25).lines() == [
    "Catch up first: change 30 L a day from today, ending with 10 L on day 3.",
    "Then, counting from day 3:",
    "Change 22 L every 7 days. That's the least that keeps nitrate at or below 40 mg/L.",
    "  22 L holds the ceiling. In the long run, each cycle peaks at 39.59 mg/L.",
    "  21 L goes over. In the long run, each cycle peaks at 41.22 mg/L.",
    "  25 L holds the ceiling. In the long run, each cycle peaks at 35.49 mg/L.",
  ]
}

expect catch_up_advice([8]) == "Catch up first: change 8 L today.\nThen, counting from day 0:\n"

expect verdict(usual, 40, find_answer(usual, 40, 30), none)
  == verdict(usual, 40, find_answer(usual, 40, none), none)

test "with no plan, the keeper's own change is judged on today's tank" {
  routine = Routine { ..high, nitrate: 1_000_000_000 }
  expect verdict(routine, 40, :shortfall(22, :too_many_changes), 22).lines() == [
    "There's no plan with changes of up to 22 L.",
    "  Catching up would take more than 60 changes.",
    "  22 L goes over at first. In the long run, each cycle peaks at 39.59 mg/L.",
  ]
}

test "a keeper who needs no changes stays under by doing just what the verdict says" (
  sample: Sample,
  drawn_ceiling: u8,
) {
  routine = Routine { ..sample.routine(), production: 0 }
  ceiling = Amount(drawn_ceiling % 20)
  if smallest_change(routine, ceiling) is :change(0) {
    expect_to_stay_under(verdict(routine, ceiling, :plan([], 0), none), routine, [], ceiling)
  }

  safe = Count.of(routine.largest_change()) else return
  answer = find_answer(routine, ceiling, safe)
  if answer is :plan(catch_up, 0) {
    expect_to_stay_under(verdict(routine, ceiling, answer, none), routine, catch_up, ceiling)
  }
}

// Follows the tank for a year after its catch-up, and tops it off only if the text says to.
fn expect_to_stay_under(text: Str, routine: Routine, catch_up: [Size], ceiling: Amount) {
  interval = interval_after(text, "topping off")
  var tank = tank_after(routine, catch_up)
  for day in 1..=365 {
    expect routine.evaporation < tank.water
    tank.evaporate(routine.evaporation)
    expect not tank.concentration().is_above(ceiling.units)
    if interval is some(days) and day % days == 0 { tank.top_off(routine.volume) }
  }
}
