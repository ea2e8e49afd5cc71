part of reasons

// The evenings above the figure below the peak's are those that show the peak's figure.
proof fn shows_peak_above(routine: Routine, ceiling: Amount, peak: Ratio, limit: Ratio) {
  require peak.bottom > 0, is_peak(routine, tankful(routine, routine.nitrate), peak)
  require limit == Ratio { top: figure(peak, ceiling) - last_digit(ceiling), bottom: 1 }
  claim is_above_by(routine, limit, routine.change_every)
  claim every day in 1..=routine.change_every {
    shown = figure(first_level(routine, day), ceiling)
    if first_level(routine, day).is_higher(limit) {
      shown == figure(peak, ceiling)
    } else {
      shown < figure(peak, ceiling)
    }
  } by {
    evening = first_level(routine, day)
    reaches_figure(evening, peak, ceiling)
    figures_keep_order(evening, peak, ceiling)
  }

  peak_decides(routine, tankful(routine, routine.nitrate), peak, limit)
}

proof fn figures_keep_order(low: Ratio, high: Ratio, ceiling: Amount) {
  require low.bottom > 0, high.bottom > 0, not low.is_higher(high)
  claim figure(low, ceiling) <= figure(high, ceiling)

  limit = Ratio { top: figure(low, ceiling) - last_digit(ceiling), bottom: 1 }
  if not high.is_higher(limit) { no_higher_in_turn(low, high, limit) }
}
