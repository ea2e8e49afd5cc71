part of safe_plan

// The nitrate that the next change finds, after this many safe changes.
spec fn after_safe_changes(routine: Routine, safe: Int, count: Int) -> Ratio {
  claim result.bottom > 0

  if count <= 0 { return today(routine) }

  a_day_later(routine, after_change(routine, after_safe_changes(routine, safe, count - 1), safe))
}

// Whether every safe catch-up of up to `count` changes leaves the tank above its allowance.
spec fn takes_more_than(routine: Routine, ceiling: Amount, safe: Int, count: Int) -> Bool {
  every rival: List<Size> {
    if rival.size <= count and is_gentle(rival, safe) {
      not has_room(routine, left_by(routine, rival), ceiling)
    }
  }
}

// Whether the tank is above its allowance, with replacement water that can bring it down.
spec fn needs_catch_up(routine: Routine, ceiling: Amount) -> Bool {
  not has_room(routine, today(routine), ceiling)
    and has_room(routine, tankful(routine, routine.replacement), ceiling)
}

// A plan works just when its catch-up gets down to the allowance, and its routine keeps up.
proof fn decides_plan(routine: Routine, ceiling: Amount, safe: Int, catch_up: [Size], liters: Int) {
  require fits(routine, safe)
  claim works(routine, ceiling, safe, catch_up, liters)
    == (is_gentle(catch_up, safe)
      and 0 <= liters <= safe
      and has_room(routine, left_by(routine, catch_up), ceiling)
      and keeps_up(routine, ceiling, liters))

  if is_gentle(catch_up, safe) and 0 <= liters <= safe {
    stays_above(routine, safe, catch_up, 0)
    decides_the_future(routine, left_by(routine, catch_up), ceiling, liters)
  }
}

proof fn decides_every_plan(routine: Routine, ceiling: Amount, safe: Int) {
  require fits(routine, safe)
  claim every plan: Schedule {
    works(routine, ceiling, safe, plan.catch_up, plan.liters)
      == (is_gentle(plan.catch_up, safe)
        and 0 <= plan.liters <= safe
        and has_room(routine, left_by(routine, plan.catch_up), ceiling)
        and keeps_up(routine, ceiling, plan.liters))
  } by {
    decides_plan(routine, ceiling, safe, plan.catch_up, plan.liters)
  }
}

proof fn is_a_plan(routine: Routine, ceiling: Amount, safe: Int, plan: Schedule) {
  require fits(routine, safe), plan.catch_up.size <= 60, is_gentle(plan.catch_up, safe)
  require has_room(routine, left_by(routine, plan.catch_up), ceiling)
  require 0 <= plan.liters <= safe, keeps_up(routine, ceiling, plan.liters)
  claim works(routine, ceiling, safe, plan.catch_up, plan.liters)
    and has_plan(routine, ceiling, safe)

  decides_plan(routine, ceiling, safe, plan.catch_up, plan.liters)
}

// No catch-up leaves less than both today's tank and a tank of replacement water hold.
proof fn stays_above(routine: Routine, safe: Int, catch_up: [Size], floor: Int) {
  require fits(routine, safe), is_gentle(catch_up, safe)
  require floor <= today(routine).top, floor <= tankful(routine, routine.replacement).top
  claim before_next_change(routine, catch_up).top
    >= floor * before_next_change(routine, catch_up).bottom
  claim left_by(routine, catch_up).top >= floor * left_by(routine, catch_up).bottom
  decreases catch_up.size

  if catch_up.last() is some(last) {
    earlier = catch_up[..catch_up.size - 1]
    stays_above(routine, safe, earlier, floor)
    mix_stays_above(routine, before_next_change(routine, earlier), last, floor)
  }
}

proof fn mix_stays_above(routine: Routine, before: Ratio, liters: Int, floor: Int) {
  require fits(routine, liters), before.bottom > 0
  require before.top >= floor * before.bottom, floor <= tankful(routine, routine.replacement).top
  claim after_change(routine, before, liters).top
    >= floor * after_change(routine, before, liters).bottom
}

// No safe catch-up leaves less for the next change than the safe change every day does.
proof fn safe_changes_leave_least(routine: Routine, ceiling: Amount, safe: Int, done: [Size]) {
  require fits(routine, safe), is_gentle(done, safe), needs_catch_up(routine, ceiling)

  spec least = after_safe_changes(routine, safe, done.size)
  claim least.bottom == before_next_change(routine, done).bottom
  claim least.top <= before_next_change(routine, done).top
  claim least.top >= tankful(routine, routine.replacement).top * least.bottom

  decreases done.size

  if done.last() is some(last) {
    earlier = done[..done.size - 1]
    safe_changes_leave_least(routine, ceiling, safe, earlier)
    larger_change_leaves_less(
      routine,
      after_safe_changes(routine, safe, earlier.size),
      safe,
      before_next_change(routine, earlier),
      last,
    )
  }
}

proof fn larger_change_leaves_less(
  routine: Routine,
  low: Ratio,
  larger: Int,
  high: Ratio,
  smaller: Int,
) {
  require fits(routine, larger), 0 <= smaller <= larger, low.bottom == high.bottom, low.bottom > 0
  require tankful(routine, routine.replacement).top * low.bottom <= low.top <= high.top

  spec left = after_change(routine, low, larger)
  claim left.top <= after_change(routine, high, smaller).top
  claim left.top >= tankful(routine, routine.replacement).top * left.bottom
}

// If a safe catch-up gets there, its last change would also do so after safe changes.
proof fn safe_changes_do_as_well(routine: Routine, ceiling: Amount, safe: Int, count: Int) {
  require fits(routine, safe), needs_catch_up(routine, ceiling), count >= 0
  claim every rival: List<Size> {
    if rival.size == count + 1
        and is_gentle(rival, safe)
        and has_room(routine, left_by(routine, rival), ceiling) {
      has_room(
        routine,
        after_change(routine, after_safe_changes(routine, safe, count), rival[count]),
        ceiling,
      )
    }
  } by {
    safe_changes_leave_least(routine, ceiling, safe, rival[..count])
    larger_change_leaves_less(
      routine,
      after_safe_changes(routine, safe, count),
      rival[count],
      before_next_change(routine, rival[..count]),
      rival[count],
    )
  }
}

// A tank and replacement water that are both above the allowance never get down to it.
proof fn bad_water_never_helps(routine: Routine, ceiling: Amount, safe: Int) {
  require fits(routine, safe), not has_room(routine, tankful(routine, routine.replacement), ceiling)
  require routine.production > 0 or not has_room(routine, today(routine), ceiling)
  claim every plan: Schedule {
    not works(routine, ceiling, safe, plan.catch_up, plan.liters)
  } by {
    decides_plan(routine, ceiling, safe, plan.catch_up, plan.liters)
    if routine.production == 0 and is_gentle(plan.catch_up, safe) {
      stays_above(routine, safe, plan.catch_up, least_room(routine, ceiling) + 1)
    }
  }
}

proof fn waiting_makes_no_room(routine: Routine, ceiling: Amount, amount: Ratio) {
  require amount.bottom > 0, not has_room(routine, amount, ceiling)
  claim not has_room(routine, a_day_later(routine, amount), ceiling)
}
