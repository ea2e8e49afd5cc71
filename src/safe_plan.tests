import ./forecast { tank_after }
import ./plan { is_enough }
import ./samples { Sample, high, unstocked, usual }

// A week can start at 30.2 mg/L, and it takes 22 L to get back there.
expect safe_plan(high, 40, 30) == :plan([30, 30, 30, 10], 22)
expect safe_plan(high, 40, 100) == :plan([67], 22)
expect safe_plan(high, 40, 21) == :impossible(:needs_larger_changes)
expect safe_plan(usual, 40, 22) == :plan([], 22)

// A tank that starts right at its allowance needs no catch-up, and a change may end right on it.
expect safe_plan(Routine { ..usual, nitrate: 30.2 }, 40, 30) == :plan([], 22)
expect safe_plan(Routine { ..usual, nitrate: 30.200001 }, 40, 30) == :plan([1], 22)
expect safe_plan(Routine { ..usual, nitrate: 41 }, 40, 30) == :plan([30], 22)
expect safe_plan(Routine { ..usual, nitrate: 41.000001 }, 40, 30) == :plan([30, 4], 22)

// Nothing is made and nothing evaporates, so only a change alters this tank.
const still = Routine { ..unstocked, evaporation: 0 }

// With nothing made, bad water only matters if the tank has to catch up.
expect safe_plan(still, 40, 30) == :plan([], 0)
expect safe_plan(Routine { ..still, nitrate: 45 }, 40, 30) == :impossible(:replacement_too_high)

// With water that's right at the ceiling, only changing all of it ever gets there.
expect safe_plan(Routine { ..still, nitrate: 80 }, 50, 99) == :impossible(:too_many_changes)
expect safe_plan(Routine { ..still, nitrate: 80 }, 50, 100) == :plan([100], 0)

// Daily changes of 20 L settle right at the allowance, so they hold it but never get down to it.
const daily = Routine {
  ..usual,
  production: 700,
  evaporation: 0,
  change_every: 1,
  top_off_every: 1,
}

expect safe_plan(Routine { ..daily, nitrate: 33 }, 40, 20) == :plan([], 20)
expect safe_plan(Routine { ..daily, nitrate: 42 }, 40, 20) == :impossible(:too_many_changes)

test "a catch-up may have 60 changes, and no more" {
  // Sixty changes of 1 L leave 54.715664… of 100 mg/L.
  routine = Routine { ..still, nitrate: 100, replacement: 0 }
  expect safe_plan(routine, 54.715665, 1) == :plan(List.filled(60, Size(1)), 0)
  expect safe_plan(routine, 54.715664, 1) == :impossible(:too_many_changes)
}

expect longest_interval(Routine { ..usual, replacement: 28 }, 40, 30) == 3
expect longest_interval(Routine { ..usual, replacement: 39.5 }, 40, 100) is none
expect longest_interval(daily, 40, 19) is none

// Thirty days make 3,000 mg, and a change of 77 L takes that much from a tank that's at the
// ceiling.
const longest = Routine {
  ..usual,
  nitrate: 0,
  evaporation: 0,
  replacement: 1,
  change_every: Int.max_value(),
}

expect longest_interval(longest, 40, 77) == 30

// Returns true if some routine of up to `safe` liters holds the ceiling after this catch-up.
fn has_routine_after(routine: Routine, ceiling: Amount, safe: Size, catch_up: [Size]) -> Bool {
  start = tank_after(routine, catch_up)
  for liters in 0..=safe {
    if is_enough(routine, start, ceiling, liters) { return true }
  }

  false
}

test "no catch-up that's drawn beats the plan" (
  sample: Sample,
  drawn_ceiling: u8,
  size: u8,
  drawn: [u8],
) {
  base = sample.routine()
  if base.largest_change() == 0 { return }

  // Most of these tanks start too high.
  ceiling = Amount(drawn_ceiling % 30)
  routine = Routine { ..base, nitrate: base.nitrate * 5 }
  safe = Int(size) % routine.largest_change() + 1
  rival = drawn.first_items(60).map(less => Size(safe - Int(less) % (safe + 1)))
  :plan(catch_up, liters) = safe_plan(routine, ceiling, safe) else {
    expect not has_routine_after(routine, ceiling, safe, rival)
    return
  }

  expect liters <= safe and catch_up.all(change => change <= safe)
  expect is_enough(routine, tank_after(routine, catch_up), ceiling, liters)
  expect rival.size >= catch_up.size or not has_routine_after(routine, ceiling, safe, rival)
  if catch_up.size > 0 {
    var smaller = copy catch_up
    smaller[smaller.size - 1] -= 1
    expect not has_routine_after(routine, ceiling, safe, smaller)
  }
}
