part of forecast

// A cycle's peak is above a ceiling just when one of its days is over it.
proof fn peak_shows_every_day(
  routine: Routine,
  initial: Ratio,
  liters: Int,
  done: Int,
  highest: Ratio,
) {
  require initial.bottom > 0, highest.bottom > 0

  spec start = start_of(routine, initial, liters, done)

  require is_peak(routine, start, highest)

  claim every ceiling: Amount {
    (highest.top > ceiling.units * highest.bottom) == any day in 1..=routine.change_every {
      is_over(routine, initial, ceiling, liters, done, day)
    }
  } by {
    limit = Ratio { top: ceiling.units, bottom: 1 }
    peak_decides(routine, start, highest, limit)
    prove every day in 1..=routine.change_every {
      level_from(routine, start, day).is_higher(limit)
        == is_over(routine, initial, ceiling, liters, done, day)
    }
  }
}
