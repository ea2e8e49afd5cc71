part of safe_plan

// The nitrate that the next change finds, after this many safe changes.
spec fn after_safe_changes(routine: Routine, safe: Int, count: Int) -> Ratio {
  claim result.bottom > 0

  if count <= 0 { return today(routine) }

  a_day_later(routine, after_change(routine, after_safe_changes(routine, safe, count - 1), safe))
}

// Whether every safe catch-up of up to `count` changes leaves the tank above its allowance.
spec fn takes_more_than(routine: Routine, ceiling: Amount, safe: Int, count: Int) -> Bool {
  every rival: List<Size> {
    if rival.size <= count and is_safe(rival, safe) {
      not is_within_allowance(routine, left_by(routine, rival), ceiling)
    }
  }
}

// Whether the tank is above its allowance, with replacement water that can bring it down.
spec fn needs_catch_up(routine: Routine, ceiling: Amount) -> Bool {
  not is_within_allowance(routine, today(routine), ceiling)
    and is_within_allowance(routine, tankful(routine, routine.replacement), ceiling)
}

// A plan works just when its catch-up gets down to the allowance, and its routine keeps up.
proof fn decides_plan(routine: Routine, ceiling: Amount, safe: Int, catch_up: [Size], liters: Int) {
  require fits(routine, safe)
  claim works(routine, ceiling, safe, catch_up, liters)
    == (is_safe(catch_up, safe)
      and 0 <= liters <= safe
      and is_within_allowance(routine, left_by(routine, catch_up), ceiling)
      and keeps_up(routine, ceiling, liters))

  if is_safe(catch_up, safe) and 0 <= liters <= safe {
    stays_above(routine, safe, catch_up, 0)
    decides_the_future(routine, left_by(routine, catch_up), ceiling, liters)
  }
}

proof fn decides_every_plan(routine: Routine, ceiling: Amount, safe: Int) {
  require fits(routine, safe)
  claim every plan: Schedule {
    works(routine, ceiling, safe, plan.catch_up, plan.liters)
      == (is_safe(plan.catch_up, safe)
        and 0 <= plan.liters <= safe
        and is_within_allowance(routine, left_by(routine, plan.catch_up), ceiling)
        and keeps_up(routine, ceiling, plan.liters))
  } by {
    decides_plan(routine, ceiling, safe, plan.catch_up, plan.liters)
  }
}

proof fn is_a_plan(routine: Routine, ceiling: Amount, safe: Int, plan: Schedule) {
  require fits(routine, safe), plan.catch_up.size <= 60, is_safe(plan.catch_up, safe)
  require is_within_allowance(routine, left_by(routine, plan.catch_up), ceiling)
  require 0 <= plan.liters <= safe, keeps_up(routine, ceiling, plan.liters)
  claim works(routine, ceiling, safe, plan.catch_up, plan.liters)
    and has_plan(routine, ceiling, safe)

  decides_plan(routine, ceiling, safe, plan.catch_up, plan.liters)
}

// No catch-up leaves less than both today's tank and a tank of replacement water hold.
proof fn stays_above(routine: Routine, safe: Int, catch_up: [Size], floor: Int) {
  require fits(routine, safe), is_safe(catch_up, safe)
  require floor <= today(routine).top, floor <= tankful(routine, routine.replacement).top
  claim before_next_change(routine, catch_up).top
    >= floor * before_next_change(routine, catch_up).bottom
  claim left_by(routine, catch_up).top >= floor * left_by(routine, catch_up).bottom
  decreases catch_up.size

  if catch_up.last() is some(last) {
    earlier = catch_up[..catch_up.size - 1]
    stays_above(routine, safe, earlier, floor)
    mix_stays_above(routine, before_next_change(routine, earlier), last, floor)
  }
}

proof fn mix_stays_above(routine: Routine, before: Ratio, liters: Int, floor: Int) {
  require fits(routine, liters), before.bottom > 0
  require before.top >= floor * before.bottom, floor <= tankful(routine, routine.replacement).top
  claim after_change(routine, before, liters).top
    >= floor * after_change(routine, before, liters).bottom
}

// No safe catch-up leaves less for the next change than the safe change every day does.
proof fn safe_changes_leave_least(routine: Routine, ceiling: Amount, safe: Int, done: [Size]) {
  require fits(routine, safe), is_safe(done, safe), needs_catch_up(routine, ceiling)

  spec least = after_safe_changes(routine, safe, done.size)
  claim least.bottom == before_next_change(routine, done).bottom
  claim least.top <= before_next_change(routine, done).top
  claim least.top >= tankful(routine, routine.replacement).top * least.bottom

  decreases done.size

  if done.last() is some(last) {
    earlier = done[..done.size - 1]
    safe_changes_leave_least(routine, ceiling, safe, earlier)
    larger_change_leaves_less(
      routine,
      after_safe_changes(routine, safe, earlier.size),
      safe,
      before_next_change(routine, earlier),
      last,
    )
  }
}

proof fn larger_change_leaves_less(
  routine: Routine,
  low: Ratio,
  larger: Int,
  high: Ratio,
  smaller: Int,
) {
  require fits(routine, larger), 0 <= smaller <= larger, low.bottom == high.bottom, low.bottom > 0
  require tankful(routine, routine.replacement).top * low.bottom <= low.top <= high.top

  spec left = after_change(routine, low, larger)
  claim left.top <= after_change(routine, high, smaller).top
  claim left.top >= tankful(routine, routine.replacement).top * left.bottom
}

// If a safe catch-up gets there, its last change would also do so after safe changes.
proof fn safe_changes_do_as_well(routine: Routine, ceiling: Amount, safe: Int, count: Int) {
  require fits(routine, safe), needs_catch_up(routine, ceiling), count >= 0
  claim every rival: List<Size> {
    if rival.size == count + 1
        and is_safe(rival, safe)
        and is_within_allowance(routine, left_by(routine, rival), ceiling) {
      is_within_allowance(
        routine,
        after_change(routine, after_safe_changes(routine, safe, count), rival[count]),
        ceiling,
      )
    }
  } by {
    safe_changes_leave_least(routine, ceiling, safe, rival[..count])
    larger_change_leaves_less(
      routine,
      after_safe_changes(routine, safe, count),
      rival[count],
      before_next_change(routine, rival[..count]),
      rival[count],
    )
  }
}

// A tank and replacement water that are both above the allowance never get down to it.
proof fn bad_water_never_helps(routine: Routine, ceiling: Amount, safe: Int) {
  require fits(routine, safe),
    not is_within_allowance(routine, tankful(routine, routine.replacement), ceiling)
  require routine.production > 0 or not is_within_allowance(routine, today(routine), ceiling)
  claim every plan: Schedule {
    not works(routine, ceiling, safe, plan.catch_up, plan.liters)
  } by {
    decides_plan(routine, ceiling, safe, plan.catch_up, plan.liters)
    if routine.production == 0 and is_safe(plan.catch_up, safe) {
      stays_above(routine, safe, plan.catch_up, least_allowance(routine, ceiling) + 1)
    }
  }
}

proof fn waiting_never_gets_down(routine: Routine, ceiling: Amount, amount: Ratio) {
  require amount.bottom > 0, not is_within_allowance(routine, amount, ceiling)
  claim not is_within_allowance(routine, a_day_later(routine, amount), ceiling)
}

// If one interval has a plan, so do the shorter ones. If it has none, nor do the longer ones.
proof fn splits_intervals(routine: Routine, ceiling: Amount, safe: Int, middle: Int) {
  require fits(routine, safe), 1 <= middle <= routine.change_every
  claim every days in 1..=routine.change_every {
    is_planned = has_plan(with_interval(routine, days), ceiling, safe)
    if has_plan(with_interval(routine, middle), ceiling, safe) {
      days > middle or is_planned
    } else {
      days < middle or not is_planned
    }
  } by {
    shorter_has_plan(
      with_interval(routine, max(days, middle)),
      with_interval(routine, min(days, middle)),
      ceiling,
      safe,
    )
  }
}

// If daily top-offs give a plan, so do daily changes.
pub proof fn daily_changes_do_as_well(routine: Routine, ceiling: Amount, safe: Int) {
  require fits(routine, safe)
  claim if has_plan(Routine { ..routine, top_off_every: 1 }, ceiling, safe) {
    has_plan(with_interval(routine, 1), ceiling, safe)
  }

  shorter_has_plan(
    Routine { ..routine, top_off_every: 1 },
    with_interval(routine, 1),
    ceiling,
    safe,
  )
}

spec fn is_shortened(long: Routine, short: Routine) -> Bool {
  short.change_every <= long.change_every and short == with_interval(long, short.change_every)
}

proof fn shorter_has_plan(long: Routine, short: Routine, ceiling: Amount, safe: Int) {
  require fits(long, safe), is_shortened(long, short)
  claim if has_plan(long, ceiling, safe) { has_plan(short, ceiling, safe) }

  shorter_allows_more(long, short, ceiling)
  prove every plan: Schedule {
    if plan.catch_up.size <= 60 and works(long, ceiling, safe, plan.catch_up, plan.liters) {
      has_plan(short, ceiling, safe)
    }
  } by {
    decides_plan(long, ceiling, safe, plan.catch_up, plan.liters)
    catch_up_ignores_interval(long, short, plan.catch_up)
    shorter_keeps_up(long, short, ceiling, plan.liters)
    is_a_plan(short, ceiling, safe, plan)
  }
}

proof fn shorter_allows_more(long: Routine, short: Routine, ceiling: Amount) {
  require is_shortened(long, short)
  claim least_allowance(short, ceiling) >= least_allowance(long, ceiling)

  // Cutting a cycle short changes none of the days that are left.
  prove every day in 0..=short.change_every {
    allowance_on(short, ceiling, day) == allowance_on(long, ceiling, day)
  }

  // So the short cycle's two peak evenings are both days of the long one.
  no_day_is_tighter(long, ceiling, last_scheduled_top_off(short))
  no_day_is_tighter(long, ceiling, short.change_every)
}

proof fn shorter_keeps_up(long: Routine, short: Routine, ceiling: Amount, liters: Int) {
  require is_shortened(long, short), fits(long, liters), keeps_up(long, ceiling, liters)
  require least_allowance(short, ceiling) >= least_allowance(long, ceiling)
  claim keeps_up(short, ceiling, liters)

  fresh = tankful(long, long.replacement).top
  less_to_remove(
    margin: least_allowance(long, ceiling) - fresh,
    wider_margin: least_allowance(short, ceiling) - fresh,
    made: produced(long, long.change_every),
    less_made: produced(short, short.change_every),
    changed: liters * 1_000_000,
    volume: long.volume.units,
  )
}

// A margin is how far an allowance is above a tank of replacement water.
proof fn less_to_remove(
  margin: Int,
  wider_margin: Int,
  made: Int,
  less_made: Int,
  changed: Int,
  volume: Int,
) {
  require margin <= wider_margin, less_made <= made, 0 <= changed <= volume
  require (margin + made) * changed >= made * volume
  claim (wider_margin + less_made) * changed >= less_made * volume
}

proof fn catch_up_ignores_interval(long: Routine, short: Routine, catch_up: [Size]) {
  require is_shortened(long, short)
  claim before_next_change(short, catch_up) == before_next_change(long, catch_up)
  claim left_by(short, catch_up) == left_by(long, catch_up)
  decreases catch_up.size

  if catch_up.size > 0 {
    catch_up_ignores_interval(long, short, catch_up[..catch_up.size - 1])
  }
}
