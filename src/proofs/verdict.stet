part of verdict

// A peak that's below the ceiling is at least `1 / peak.bottom` below it, and in the end the cycles
// stay that near to it.
proof fn gets_under(routine: Routine, initial: Ratio, ceiling: Amount, liters: Int, peak: Ratio) {
  require initial.bottom > 0, peak.bottom > 0, peak.top < ceiling.units * peak.bottom
  require settles_at(routine, initial, liters, peak)
  claim holds_in_the_end(routine, initial, ceiling, liters)

  parts = Unlimited { value: peak.bottom }
  prove every first: Unlimited {
    if stays_near(routine, initial, liters, peak, parts.value, first.value) {
      holds_from(routine, initial, ceiling, liters, first.value)
    }
  } by {
    near_is_under(routine, initial, ceiling, liters, peak, first.value)
  }
}

proof fn near_is_under(
  routine: Routine,
  initial: Ratio,
  ceiling: Amount,
  liters: Int,
  peak: Ratio,
  first: Int,
) {
  require initial.bottom > 0, peak.bottom > 0, peak.top < ceiling.units * peak.bottom
  require stays_near(routine, initial, liters, peak, peak.bottom, first)
  claim holds_from(routine, initial, ceiling, liters, first)

  prove every when: When {
    if when.cycle >= first and 0 <= when.day <= routine.change_every {
      not is_over(routine, initial, ceiling, liters, when.cycle, when.day)
    }
  } by {
    late = Unlimited { value: when.cycle }
    start = start_of(routine, initial, liters, late.value)
    under_all_cycle(routine, start, ceiling, peak.moved(1, peak.bottom), when.day)
  }
}

// A cycle's start is no higher than its first evening, so the evenings decide it.
proof fn under_all_cycle(routine: Routine, start: Ratio, ceiling: Amount, limit: Ratio, day: Int) {
  require start.bottom > 0, limit.bottom > 0, limit.top <= ceiling.units * limit.bottom
  require not passes(routine, start, limit), 0 <= day <= routine.change_every
  claim level_from(routine, start, day).top
    <= ceiling.units * level_from(routine, start, day).bottom

  evening = level_from(routine, start, max(day, 1))
  no_higher_in_turn(evening, limit, Ratio { top: ceiling.units, bottom: 1 })
}
