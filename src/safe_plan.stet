// Finds a plan in which no change is larger than the keeper's safe change.
//
// Whether a change keeps up doesn't depend on where the tank starts, so the routine is found by
// itself, and the catch-up only has to get the tank down to its allowance. A larger change always
// leaves less of what's above that, so nothing gets there sooner than the safe change every day.
part proofs/safe_plan

import ./cycle { last_scheduled_top_off, least_allowance, no_day_is_tighter, allowance_on }
import ./model {
  Ratio, Schedule, a_day_later, after_change, before_next_change, fits, has_plan, holds_forever,
  is_safe, left_by, tankful, produced, today, with_interval, works,
}
import ./plan {
  decides_every_change, decides_one_cycle, decides_the_future, is_within_allowance, keeps_up,
  overshoots_from, holds_one_cycle, liters_to_get_down, liters_to_keep_up,
}
import ./routine { Amount, Count, Routine }
import ./tank { Tank }

pub const max_catch_up_changes = 60

// `catch_up` has each day's change, from today. The routine then changes `liters` each cycle.
pub type SafePlan = plan(catch_up: List<Size>, liters: Size) | impossible(Shortfall)

// If there are several shortfalls, the first of these is given.
pub type Shortfall =
  | replacement_too_high  // A tank of nothing but replacement water goes over within a cycle.
  | needs_larger_changes  // No safe routine holds, even from such a tank.
  | too_many_changes      // The catch-up would be too long, or would never end.

pub spec fn Shortfall.is_true_of(self, routine: Routine, ceiling: Amount, safe: Int) -> Bool {
  fresh = tankful(routine, routine.replacement)
  is_dirty = overshoots_from(routine, fresh, ceiling)
  has_routine = any liters in 0..=safe { holds_forever(routine, fresh, ceiling, liters) }
  match self {
    :replacement_too_high => is_dirty
    :needs_larger_changes => not is_dirty and not has_routine
    :too_many_changes => not is_dirty and has_routine and not has_plan(routine, ceiling, safe)
  }
}

// Whether the rival has more changes, or has as many and ends with one that's at least as large.
spec fn is_no_better(rival: [Size], catch_up: [Size]) -> Bool {
  rival.size > catch_up.size
    or rival.size == catch_up.size
      and (rival.size == 0 or rival[rival.size - 1] >= catch_up[rival.size - 1])
}

pub fn safe_plan(routine: Routine, ceiling: Amount, safe: Count) -> SafePlan {
  require safe <= routine.largest_change()

  claim (result is :plan(_, _)) == has_plan(routine, ceiling, safe)
  claim if result is :plan(catch_up, liters) {
    works(routine, ceiling, safe, catch_up, liters)
      and catch_up.size <= 60
      and every day in 0..catch_up.size - 1 { catch_up[day] == safe }
  }

  // Nothing safe works with fewer changes, a smaller last change or a smaller routine change.
  claim every rival: Schedule {
    if result is :plan(catch_up, liters)
        and works(routine, ceiling, safe, rival.catch_up, rival.liters) {
      is_no_better(rival.catch_up, catch_up) and rival.liters >= liters
    }
  }

  claim if result is :impossible(shortfall) { shortfall.is_true_of(routine, ceiling, safe) }

  proof decides_every_plan(routine, ceiling, safe)
  proof decides_every_change(routine, tankful(routine, routine.replacement), ceiling)
  proof decides_one_cycle(routine, tankful(routine, routine.replacement), ceiling)

  is_caught_up = holds_one_cycle(routine, Tank.today(routine), ceiling)
  if is_caught_up and routine.production == 0 {
    proof is_a_plan(routine, ceiling, safe, Schedule { catch_up: [], liters: 0 })
    return :plan([], 0)
  }

  if not holds_one_cycle(routine, Tank(routine.volume, routine.replacement), ceiling) {
    proof bad_water_never_helps(routine, ceiling, safe)
    return :impossible(:replacement_too_high)
  }

  liters = if routine.production == 0 { 0 } else { liters_to_keep_up(routine, ceiling) }
  if liters > safe { return :impossible(:needs_larger_changes) }

  catch_up = if is_caught_up {
    List<Size>()
  } else {
    shortest_catch_up(routine, ceiling, safe) else return :impossible(:too_many_changes)
  }

  proof is_a_plan(routine, ceiling, safe, Schedule { catch_up, liters })
  :plan(catch_up, liters)
}

// Returns true if some safe change would give a plan. If any would, the largest does.
pub fn can_be_planned(routine: Routine, ceiling: Amount) -> Bool {
  claim result == any safe in 1..=routine.largest_change() { has_plan(routine, ceiling, safe) }

  largest = routine.largest_change()
  largest >= 1 and safe_plan(routine, ceiling, largest) is :plan(_, _)
}

// Returns the most days between changes, short of the routine's own, that would give a plan.
pub fn longest_interval(routine: Routine, ceiling: Amount, safe: Count) -> Count? {
  require safe <= routine.largest_change()
  claim (result else 0) < routine.change_every
  claim every days in 1..routine.change_every {
    has_plan(with_interval(routine, days), ceiling, safe) == (days <= (result else 0))
  }

  // A plan still works if its cycles are made shorter, so search by halves.
  var short_enough: Int = 0, too_long: Int = routine.change_every
  while too_long - short_enough > 1 {
    invariant every days in 1..=short_enough {
      has_plan(with_interval(routine, days), ceiling, safe)
    }

    invariant every days in too_long..routine.change_every {
      not has_plan(with_interval(routine, days), ceiling, safe)
    }

    middle = short_enough + (too_long - short_enough) / 2
    proof splits_intervals(routine, ceiling, safe, middle)
    if safe_plan(routine.shortened(middle), ceiling, safe) is :plan(_, _) {
      short_enough = middle
    } else {
      too_long = middle
    }
  }

  Count.of(short_enough)
}

fn shortest_catch_up(routine: Routine, ceiling: Amount, safe: Count) -> List<Size>? {
  require safe <= routine.largest_change()
  proved require needs_catch_up(routine, ceiling)

  claim if result is none { takes_more_than(routine, ceiling, safe, 60) }
  claim if result is some(catch_up) {
    is_safe(catch_up, safe)
      and is_within_allowance(routine, left_by(routine, catch_up), ceiling)
      and catch_up.size <= 60
      and every day in 0..catch_up.size - 1 { catch_up[day] == safe }
  }

  claim every rival: List<Size> {
    if result is some(catch_up)
        and is_safe(rival, safe)
        and is_within_allowance(routine, left_by(routine, rival), ceiling) {
      is_no_better(rival, catch_up)
    }
  }

  var tank = Tank.today(routine), changes = List<Size>()
  while changes.size < max_catch_up_changes {
    invariant every liters in changes { liters == safe }
    invariant tank.amount() == before_next_change(routine, changes)
    invariant tank.amount() == after_safe_changes(routine, safe, changes.size)
    invariant takes_more_than(routine, ceiling, safe, changes.size)

    proof safe_changes_do_as_well(routine, ceiling, safe, changes.size)
    needed = liters_to_get_down(routine, tank, ceiling)
    if needed <= safe {
      changes.push(needed)
      return changes
    }

    spec changed = after_change(routine, tank.amount(), safe)
    changes.push(safe)
    tank.change_water(safe, routine.replacement)
    prove tank.amount() == changed
    proof waiting_never_gets_down(routine, ceiling, changed)

    // Tomorrow's top-off puts back all that evaporates, so only the nitrate is followed.
    tank.produce(routine.production)
  }

  none
}
