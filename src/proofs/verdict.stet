part of verdict

// The evenings above the figure below the peak's are those that show the peak's figure.
proof fn shows_peak_above(routine: Routine, ceiling: Amount, peak: Ratio, limit: Ratio) {
  require peak.bottom > 0, is_peak(routine, tankful(routine, routine.nitrate), peak)
  require limit == Ratio { top: figure(peak, ceiling) - last_digit(ceiling), bottom: 1 }
  claim is_above_by(routine, limit, routine.change_every)
  claim every day in 1..=routine.change_every {
    shown = figure(first_level(routine, day), ceiling)
    if first_level(routine, day).is_higher(limit) {
      shown == figure(peak, ceiling)
    } else {
      shown < figure(peak, ceiling)
    }
  } by {
    evening = first_level(routine, day)
    reaches_figure(evening, peak, ceiling)
    figures_keep_order(evening, peak, ceiling)
  }

  peak_decides(routine, tankful(routine, routine.nitrate), peak, limit)
}

proof fn figures_keep_order(low: Ratio, high: Ratio, ceiling: Amount) {
  require low.bottom > 0, high.bottom > 0, not low.is_higher(high)
  claim figure(low, ceiling) <= figure(high, ceiling)

  limit = Ratio { top: figure(low, ceiling) - last_digit(ceiling), bottom: 1 }
  if not high.is_higher(limit) { no_higher_in_turn(low, high, limit) }
}

// A peak that's below the ceiling is at least `1 / peak.bottom` below it, and in the end the cycles
// stay that near to it.
proof fn gets_under(routine: Routine, initial: Ratio, ceiling: Amount, liters: Int, peak: Ratio) {
  require initial.bottom > 0, peak.bottom > 0, peak.top < ceiling.units * peak.bottom
  require settles_at(routine, initial, liters, peak)
  claim holds_in_the_end(routine, initial, ceiling, liters)

  parts = Unlimited { value: peak.bottom }
  prove every first: Unlimited {
    if stays_near(routine, initial, liters, peak, parts.value, first.value) {
      holds_from(routine, initial, ceiling, liters, first.value)
    }
  } by {
    near_is_under(routine, initial, ceiling, liters, peak, first.value)
  }
}

proof fn near_is_under(
  routine: Routine,
  initial: Ratio,
  ceiling: Amount,
  liters: Int,
  peak: Ratio,
  first: Int,
) {
  require initial.bottom > 0, peak.bottom > 0, peak.top < ceiling.units * peak.bottom
  require stays_near(routine, initial, liters, peak, peak.bottom, first)
  claim holds_from(routine, initial, ceiling, liters, first)

  prove every when: When {
    if when.cycle >= first and 0 <= when.day <= routine.change_every {
      not is_over(routine, initial, ceiling, liters, when.cycle, when.day)
    }
  } by {
    late = Unlimited { value: when.cycle }
    start = start_of(routine, initial, liters, late.value)
    under_all_cycle(routine, start, ceiling, peak.moved(1, peak.bottom), when.day)
  }
}

// A cycle's start is no higher than its first evening, so the evenings decide it.
proof fn under_all_cycle(routine: Routine, start: Ratio, ceiling: Amount, limit: Ratio, day: Int) {
  require start.bottom > 0, limit.bottom > 0, limit.top <= ceiling.units * limit.bottom
  require not passes(routine, start, limit), 0 <= day <= routine.change_every
  claim level_from(routine, start, day).top
    <= ceiling.units * level_from(routine, start, day).bottom

  evening = level_from(routine, start, max(day, 1))
  no_higher_in_turn(evening, limit, Ratio { top: ceiling.units, bottom: 1 })
}
