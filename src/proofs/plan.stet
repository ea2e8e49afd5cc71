part of plan

// Whether a cycle that starts right at the allowance is changed back down to it.
pub spec fn keeps_up(routine: Routine, ceiling: Amount, liters: Int) -> Bool {
  exact_excess(routine, ceiling) * (liters * 1_000_000)
    >= produced(routine, routine.change_every) * routine.volume.units
}

spec fn exact_excess(routine: Routine, ceiling: Amount) -> Int {
  least_allowance(routine, ceiling)
    + produced(routine, routine.change_every)
    - routine.replacement.units * routine.volume.units
}

spec fn starts_within_allowance(
  routine: Routine,
  initial: Ratio,
  ceiling: Amount,
  liters: Int,
  cycle: Int,
) -> Bool {
  nitrate_at_start(routine, initial, liters, cycle)
    <= least_allowance(routine, ceiling) * scale(routine, initial, cycle)
}

// Two comparisons decide the tank's whole future.
pub proof fn decides_the_future(routine: Routine, initial: Ratio, ceiling: Amount, liters: Int) {
  require initial.top >= 0, initial.bottom > 0, fits(routine, liters)
  claim holds_forever(routine, initial, ceiling, liters)
    == (starts_within_allowance(routine, initial, ceiling, liters, 0)
      and keeps_up(routine, ceiling, liters))

  if holds_forever(routine, initial, ceiling, liters) {
    holding_needs_allowance(routine, initial, ceiling, liters, 0)
    if not keeps_up(routine, ceiling, liters) {
      // By this cycle, nitrate would have crept past the allowance.
      late = least_allowance(routine, ceiling) * routine.volume.units + 1
      creeps_up(routine, initial, ceiling, liters, late)
      holding_needs_allowance(routine, initial, ceiling, liters, late)
    }
  } else if starts_within_allowance(routine, initial, ceiling, liters, 0)
      and keeps_up(routine, ceiling, liters) {
    prove every when: When {
      if when.cycle >= 0 and 0 <= when.day <= routine.change_every {
        not is_over(routine, initial, ceiling, liters, when.cycle, when.day)
      }
    } by {
      stays_within_allowance(routine, initial, ceiling, liters, when.cycle)
      allowance_is_enough(routine, initial, ceiling, liters, when.cycle, when.day)
    }
  }
}

pub proof fn decides_every_change(routine: Routine, initial: Ratio, ceiling: Amount) {
  require initial.top >= 0, initial.bottom > 0
  claim every liters: Int {
    if fits(routine, liters) {
      holds_forever(routine, initial, ceiling, liters)
        == (starts_within_allowance(routine, initial, ceiling, liters, 0)
          and keeps_up(routine, ceiling, liters))
    }
  } by {
    decides_the_future(routine, initial, ceiling, liters)
  }
}

pub proof fn decides_one_cycle(routine: Routine, start: Ratio, ceiling: Amount) {
  require start.bottom > 0
  claim overshoots_from(routine, start, ceiling) == not is_within_allowance(routine, start, ceiling)
  claim if start.top > tankful(routine, ceiling).top * start.bottom {
    overshoots_from(routine, start, ceiling)
  }

  // If any day is over the ceiling, so is one of the two peak evenings.
  prove every day in 0..=routine.change_every {
    allowance_on(routine, ceiling, day) * start.bottom
      >= least_allowance(routine, ceiling) * start.bottom
  } by {
    no_day_is_tighter(routine, ceiling, day)
  }
}

// If replacement water is above the allowance, even changing it all removes less than is made. The
// prover can find this by itself, but only in a long search.
proof fn bad_water_never_keeps_up(routine: Routine, ceiling: Amount) {
  require routine.production > 0
  require not is_within_allowance(routine, tankful(routine, routine.replacement), ceiling)
  claim every liters: Int {
    not (fits(routine, liters) and keeps_up(routine, ceiling, liters))
  }
}

proof fn allowance_decides_peak(routine: Routine, ceiling: Amount, start: Ratio, peak: Ratio) {
  require start.bottom > 0, peak.bottom > 0, is_peak(routine, start, peak)
  claim (peak.top > ceiling.units * peak.bottom) == not is_within_allowance(routine, start, ceiling)

  limit = Ratio { top: ceiling.units, bottom: 1 }
  peak_decides(routine, start, peak, limit)
  prove every day in 1..=routine.change_every {
    level_from(routine, start, day).is_higher(limit)
        == (start.top > allowance_on(routine, ceiling, day) * start.bottom)
      and allowance_on(routine, ceiling, day) * start.bottom
        >= least_allowance(routine, ceiling) * start.bottom
  } by {
    no_day_is_tighter(routine, ceiling, day)
  }
}

proof fn rounds_to_least(unwanted: Int, removable: Int, volume: Int, needed: Int) {
  require 0 < unwanted <= removable, volume > 0
  require 0 <= needed * (removable * 1_000_000) - unwanted * volume < removable * 1_000_000
  claim needed >= 1 and (needed - 1) * 1_000_000 < volume
  claim every liters: Int {
    (removable * (liters * 1_000_000) >= unwanted * volume) == (liters >= needed)
  }
}

// A change gets the tank down to its allowance if it removes what's above that.
proof fn change_gets_down(
  routine: Routine,
  before: Ratio,
  ceiling: Amount,
  unwanted: Int,
  removable: Int,
) {
  require unwanted == before.top - least_allowance(routine, ceiling) * before.bottom
  require removable == before.top - tankful(routine, routine.replacement).top * before.bottom
  claim every liters: Int {
    is_within_allowance(routine, after_change(routine, before, liters), ceiling)
      == (removable * (liters * 1_000_000) >= unwanted * routine.volume.units)
  }
}

proof fn allowance_is_enough(
  routine: Routine,
  initial: Ratio,
  ceiling: Amount,
  liters: Int,
  cycle: Int,
  day: Int,
) {
  require initial.bottom > 0, 0 <= day <= routine.change_every
  require starts_within_allowance(routine, initial, ceiling, liters, cycle)
  claim not is_over(routine, initial, ceiling, liters, cycle, day)

  no_day_is_tighter(routine, ceiling, day)
}

proof fn holding_needs_allowance(
  routine: Routine,
  initial: Ratio,
  ceiling: Amount,
  liters: Int,
  cycle: Int,
) {
  require holds_forever(routine, initial, ceiling, liters), cycle >= 0
  claim starts_within_allowance(routine, initial, ceiling, liters, cycle)

  scheduled = When { cycle, day: last_scheduled_top_off(routine) }
  last = When { cycle, day: routine.change_every }
  prove not is_over(routine, initial, ceiling, liters, scheduled.cycle, scheduled.day)
  prove not is_over(routine, initial, ceiling, liters, last.cycle, last.day)
}

proof fn stays_within_allowance(
  routine: Routine,
  initial: Ratio,
  ceiling: Amount,
  liters: Int,
  cycle: Int,
) {
  require initial.bottom > 0, fits(routine, liters), cycle >= 0
  require starts_within_allowance(routine, initial, ceiling, liters, 0),
    keeps_up(routine, ceiling, liters)
  claim starts_within_allowance(routine, initial, ceiling, liters, cycle)
  decreases cycle

  if cycle > 0 {
    stays_within_allowance(routine, initial, ceiling, liters, cycle - 1)
  }
}

// While a change that falls short holds the ceiling, each cycle gains at least 1 / volume.
proof fn creeps_up(routine: Routine, initial: Ratio, ceiling: Amount, liters: Int, cycle: Int) {
  require initial.top >= 0, initial.bottom > 0, fits(routine, liters), cycle >= 0
  require holds_forever(routine, initial, ceiling, liters), not keeps_up(routine, ceiling, liters)
  claim nitrate_at_start(routine, initial, liters, cycle) * routine.volume.units
    >= cycle * scale(routine, initial, cycle)
  decreases cycle

  if cycle > 0 {
    creeps_up(routine, initial, ceiling, liters, cycle - 1)
    holding_needs_allowance(routine, initial, ceiling, liters, cycle - 1)
    change_falls_short(
      start: nitrate_at_start(routine, initial, liters, cycle - 1),
      unit: scale(routine, initial, cycle - 1),
      limit: least_allowance(routine, ceiling),
      made: produced(routine, routine.change_every),
      volume: routine.volume.units,
      changed: liters * 1_000_000,
      replacement: routine.replacement.units,
    )
  }
}

// This is the algebra of one such change, for a cycle that starts with `start / unit`.
proof fn change_falls_short(
  start: Int,
  unit: Int,
  limit: Int,
  made: Int,
  volume: Int,
  changed: Int,
  replacement: Int,
) {
  require unit >= 1, 0 <= changed <= volume, start <= limit * unit
  require (limit + made - replacement * volume) * changed < made * volume
  claim (start + made * unit) * (volume - changed) + replacement * changed * (unit * volume)
    >= start * volume + unit
}
