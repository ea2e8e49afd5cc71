part of cycle

// No day of a cycle has a smaller allowance than both of its peak evenings.
pub proof fn no_day_is_tighter(routine: Routine, ceiling: Amount, day: Int) {
  require 0 <= day <= routine.change_every
  claim allowance_on(routine, ceiling, day) >= least_allowance(routine, ceiling)

  days = routine.change_every
  interval = routine.top_off_every
  scheduled = last_scheduled_top_off(routine)
  day_before_multiple(days, interval)
  peak = if day <= scheduled { scheduled } else { days }

  // Up to the last scheduled top-off, no evening has less water than that one. After it, the water
  // only falls.
  if day > scheduled { remainders_rise(days, interval, day) }

  // The nitrate only rises.
  mul_monotonic(day, peak, routine.production.units * 1_000_000)
}

proof fn day_before_multiple(days: Int, interval: Int) {
  require 1 <= interval <= days
  claim days - days % interval >= 1
  claim (days - days % interval - 1) % interval == interval - 1
}

proof fn remainders_rise(days: Int, interval: Int, day: Int) {
  require 1 <= interval <= days, days - days % interval < day <= days
  claim (day - 1) % interval <= (days - 1) % interval
}

pub proof fn has_water(routine: Routine, day: Int) {
  claim 1 <= water_on(routine, day) <= routine.volume.units
}

// The higher of the two peak evenings is the cycle's peak.
proof fn peaks_on_a_peak_evening(routine: Routine, start: Ratio, first: Ratio, second: Ratio) {
  require start.top >= 0, start.bottom > 0
  require first == level_from(routine, start, last_scheduled_top_off(routine))
  require second == level_from(routine, start, routine.change_every)
  claim is_peak(routine, start, if second.is_higher(first) { second } else { first })

  days = routine.change_every
  scheduled = last_scheduled_top_off(routine)
  highest = if second.is_higher(first) { second } else { first }
  has_water(routine, scheduled)
  prove every day in 1..=days { not level_from(routine, start, day).is_higher(highest) } by {
    later = if day <= scheduled { scheduled } else { days }

    // After the last scheduled top-off, the water only falls.
    if day > scheduled { remainders_rise(days, routine.top_off_every, day) }
    less_water_is_no_lower(routine, start, day, later)
    no_higher_in_turn(level_from(routine, start, day), level_from(routine, start, later), highest)
  }
}

proof fn less_water_is_no_lower(routine: Routine, start: Ratio, day: Int, later: Int) {
  require start.top >= 0, start.bottom > 0, 0 <= day <= later
  require 0 < water_on(routine, later) <= water_on(routine, day)
  claim not level_from(routine, start, day).is_higher(level_from(routine, start, later))

  early = level_from(routine, start, day)
  late = level_from(routine, start, later)
  more_over_less(early, late)
}

// This is a lemma of its own, since the prover is far quicker without the tank's terms.
proof fn more_over_less(low: Ratio, high: Ratio) {
  require 0 <= low.top <= high.top, 0 < high.bottom <= low.bottom
  claim not low.is_higher(high)
}

proof fn shared_factor_cancels(a: Ratio, b: Ratio, factor: Int, a_water: Int, b_water: Int) {
  require factor > 0, a.bottom == factor * a_water, b.bottom == factor * b_water
  claim a.is_higher(b) == (a.top * b_water > b.top * a_water)
}

pub proof fn no_higher_in_turn(low: Ratio, middle: Ratio, high: Ratio) {
  require low.bottom > 0, middle.bottom > 0, high.bottom > 0
  require not low.is_higher(middle), not middle.is_higher(high)
  claim not low.is_higher(high)
}

// A cycle's peak is above a limit just when one of its evenings is.
pub proof fn peak_decides(routine: Routine, start: Ratio, highest: Ratio, limit: Ratio) {
  require start.bottom > 0, highest.bottom > 0, limit.bottom > 0, is_peak(routine, start, highest)
  claim highest.is_higher(limit) == passes(routine, start, limit)
}

// Cutting a cycle short changes none of the evenings that are left.
proof fn peak_so_far_decides(routine: Routine, short: Routine, highest: Ratio, limit: Ratio) {
  require short.volume == routine.volume, short.nitrate == routine.nitrate
  require short.production == routine.production, short.evaporation == routine.evaporation
  require short.top_off_every == min(routine.top_off_every, short.change_every)
  require highest.bottom > 0,
    limit.bottom > 0,
    is_peak(short, tankful(short, short.nitrate), highest)
  claim highest.is_higher(limit) == is_above_by(routine, limit, short.change_every)

  peak_decides(short, tankful(short, short.nitrate), highest, limit)
  prove every day in 1..=short.change_every { first_level(short, day) == first_level(routine, day) }
}
