// Finds a plan in which no change is larger than the keeper's safe change.
//
// Whether a change keeps up doesn't depend on where the tank starts, so the routine is found by
// itself, and the catch-up only has to get the tank down to its allowance. A larger change always
// leaves less of what's above that, so nothing gets there sooner than the safe change every day.
import ./plan { is_safe_start, liters_to_get_down, liters_to_keep_up }
import ./routine { Amount, Count, Routine }
import ./tank { Tank }

pub const max_catch_up_changes = 60

// `catch_up` has each day's change, from today. The routine then changes `liters` each cycle.
pub type SafePlan = plan(catch_up: List<Size>, liters: Size) | impossible(Shortfall)

// If there are several shortfalls, the first of these is given.
pub type Shortfall =
  | replacement_too_high  // A tank of nothing but replacement water goes over within a cycle.
  | needs_larger_changes  // No safe routine holds, even from such a tank.
  | too_many_changes      // The catch-up would be too long, or would never end.

pub fn safe_plan(routine: Routine, ceiling: Amount, safe: Count) -> SafePlan {
  require safe <= routine.largest_change()

  is_caught_up = is_safe_start(routine, Tank.today(routine), ceiling)
  if is_caught_up and routine.production == 0 { return :plan([], 0) }
  if not is_safe_start(routine, Tank(routine.volume, routine.replacement), ceiling) {
    return :impossible(:replacement_too_high)
  }

  liters = if routine.production == 0 { 0 } else { liters_to_keep_up(routine, ceiling) }
  if liters > safe { return :impossible(:needs_larger_changes) }
  if is_caught_up { return :plan([], liters) }

  catch_up = shortest_catch_up(routine, ceiling, safe) else return :impossible(:too_many_changes)
  :plan(catch_up, liters)
}

// Returns true if some safe change would give a plan. If any would, the largest does.
pub fn can_be_planned(routine: Routine, ceiling: Amount) -> Bool {
  largest = routine.largest_change()
  largest >= 1 and safe_plan(routine, ceiling, largest) is :plan(_, _)
}

// Returns the most days between changes, short of the routine's own, that would give a plan.
pub fn longest_interval(routine: Routine, ceiling: Amount, safe: Count) -> Count? {
  require safe <= routine.largest_change()

  // A plan still works if its cycles are made shorter, so search by halves.
  var short_enough: Int = 0, too_long: Int = routine.change_every
  while too_long - short_enough > 1 {
    middle = short_enough + (too_long - short_enough) / 2
    if safe_plan(routine.shortened(middle), ceiling, safe) is :plan(_, _) {
      short_enough = middle
    } else {
      too_long = middle
    }
  }

  Count.of(short_enough)
}

// Today's tank has to be above its allowance, and a tank of replacement water within it.
fn shortest_catch_up(routine: Routine, ceiling: Amount, safe: Count) -> List<Size>? {
  require safe <= routine.largest_change()

  var tank = Tank.today(routine), changes = List<Size>()
  while changes.size < max_catch_up_changes {
    needed = liters_to_get_down(routine, tank, ceiling)
    if needed <= safe {
      changes.push(needed)
      return changes
    }

    // Tomorrow's top-off puts back all that evaporates, so only the nitrate is followed.
    changes.push(safe)
    tank.change_water(safe, routine.replacement)
    tank.produce(routine.production)
  }

  none
}
