// What happens within one cycle, worked out without going through its days.
// Amounts of nitrate are in femtograms, as in a Tank.
part proofs/cycle, proofs/long_run

import big { Integer }
import ./fraction { Fraction, Positive, product }
import ./model {
  Ratio, Unlimited, fits, is_peak, level_from, nitrate_at_start, passes, produced,
  rises_without_limit, scale, settles_at, start_of, stays_near, tankful, water_on,
}
import ./routine { Amount, Count, Routine, million }
import ./tank { Tank }

// The most nitrate that a cycle can start with, and be at or below the ceiling on this day.
pub spec fn allowance_on(routine: Routine, ceiling: Amount, day: Int) -> Int {
  ceiling.units * water_on(routine, day) - produced(routine, day)
}

pub spec fn last_scheduled_top_off(routine: Routine) -> Int {
  routine.change_every - routine.change_every % routine.top_off_every
}

pub spec fn least_allowance(routine: Routine, ceiling: Amount) -> Int {
  min(
    allowance_on(routine, ceiling, last_scheduled_top_off(routine)),
    allowance_on(routine, ceiling, routine.change_every),
  )
}

// An evening just before a top-off. `water` is in microliters, and `made` is the nitrate that has
// been made since the cycle began.
data LowWater { day: Count, water: Positive, made: Integer }

spec fn LowWater.is_evening_of(self, routine: Routine, day: Int) -> Bool {
  @day == day and @water == water_on(routine, day) and @made.value() == produced(routine, day)
}

// Returns the only two evenings on which a cycle can peak. The last one has the most nitrate, but
// the scheduled top-off before it may find less water. They're the same if the schedules line up.
fn peak_evenings(routine: Routine) -> (LowWater, LowWater) {
  claim result.0.is_evening_of(routine, last_scheduled_top_off(routine))
  claim result.1.is_evening_of(routine, routine.change_every)

  days = routine.change_every
  interval = routine.top_off_every
  scheduled = low_water(routine, days - days % interval, interval)
  last = low_water(routine, days, (days - 1) % interval + 1)
  (scheduled, last)
}

fn low_water(routine: Routine, day: Count, days_since_top_off: Count) -> LowWater {
  require days_since_top_off <= routine.top_off_every

  water = routine.volume.units - routine.evaporation.units * days_since_top_off
  LowWater { day, water, made: made_in(routine, day) }
}

pub fn made_in(routine: Routine, days: Count) -> Integer {
  claim result.value() == produced(routine, days)

  product(routine.production.units, million).mul_int(days)
}

// Returns the nitrate that the full tank holds at this concentration.
pub fn full_tank_at(routine: Routine, concentration: Amount) -> Integer {
  product(concentration.units, routine.volume.units)
}

// Returns the most nitrate that a cycle can start with, and stay at or below the ceiling. It's
// negative if even a cycle that starts with none goes over.
pub fn allowance(routine: Routine, ceiling: Amount) -> Integer {
  claim result.value() == least_allowance(routine, ceiling)

  (scheduled, last) = peak_evenings(routine)
  first = product(ceiling.units, scheduled.water).sub(scheduled.made)
  second = product(ceiling.units, last.water).sub(last.made)
  if first.compare(second) <= 0 { first } else { second }
}

// Returns the peak of a cycle that starts at this concentration. A peak is a cycle's highest
// concentration, in millionths of a mg/L.
pub fn peak_from(routine: Routine, concentration: Amount) -> Fraction {
  claim is_peak(routine, tankful(routine, concentration), result.ratio())

  peak(routine, Fraction.whole(full_tank_at(routine, concentration)))
}

// The start that a cycle and its change lead back to. With no change, there's one only if nothing
// is made.
pub spec fn steady_start(routine: Routine, initial: Ratio, liters: Int) -> Ratio {
  if liters == 0 { return initial }

  changed = liters * 1_000_000
  carried_over = produced(routine, routine.change_every) * (routine.volume.units - changed)
  Ratio {
    top: carried_over + routine.replacement.units * routine.volume.units * changed,
    bottom: changed,
  }
}

// Returns the peak that the cycles approach, or none if nitrate rises without limit.
pub fn long_run_peak(routine: Routine, start: Tank, liters: Size) -> Fraction? {
  require liters <= routine.largest_change()

  claim match result {
    some(settled) => settles_at(routine, start.amount(), liters, settled.ratio())
    none => rises_without_limit(routine, start.amount(), liters)
  }

  claim (result is none) == (liters == 0 and routine.production > 0)
  claim if result is some(settled) {
    is_peak(routine, steady_start(routine, start.amount(), liters), settled.ratio())
  }

  if liters == 0 and routine.production > 0 {
    proof piles_up(routine, start.amount())
    return none
  }

  steady = if liters == 0 {
    start.nitrate
  } else {
    // This is the start that a cycle and its change lead back to.
    changed = liters * million
    made = Fraction.whole(made_in(routine, routine.change_every))
    carried_over = made.times(routine.volume.units - changed).over(changed)
    carried_over.plus(full_tank_at(routine, routine.replacement))
  }

  prove steady.ratio() == steady_start(routine, start.amount(), liters)
  settled = peak(routine, steady)
  proof settles(routine, start.amount(), liters, settled.ratio())
  settled
}

// Returns the peak of a cycle that starts with this much nitrate.
pub fn peak(routine: Routine, start: Fraction) -> Fraction {
  proved require start.top() >= 0
  claim is_peak(routine, start.ratio(), result.ratio()) and result.top() >= 0

  (scheduled, last) = peak_evenings(routine)
  first = start.plus(scheduled.made)
  second = start.plus(last.made)

  // Late in a forecast the fractions are very long, and `exceeds` would multiply one by another.
  // These two have the same denominator, so it can be left out.
  is_last_higher =
    second.numerator.mul_int(scheduled.water).compare(first.numerator.mul_int(last.water)) > 0
  spec earlier = level_from(routine, start.ratio(), scheduled.day)
  spec later = level_from(routine, start.ratio(), last.day)
  proof shared_factor_cancels(later, earlier, start.bottom(), last.water, scheduled.water)
  prove is_last_higher == later.is_higher(earlier)
  proof peaks_on_a_peak_evening(routine, start.ratio(), earlier, later)
  if is_last_higher { second.over(last.water) } else { first.over(scheduled.water) }
}

pub spec fn first_level(routine: Routine, day: Int) -> Ratio {
  level_from(routine, tankful(routine, routine.nitrate), day)
}

// Whether the first cycle is above `limit` on any evening up to this one.
pub spec fn is_above_by(routine: Routine, limit: Ratio, last_day: Int) -> Bool {
  any day in 1..=last_day { first_level(routine, day).is_higher(limit) }
}

// Returns the first day that ends above `limit`, which has to be below the first cycle's peak.
pub fn first_day_above(routine: Routine, limit: Fraction) -> Count {
  proved require is_above_by(routine, limit.ratio(), routine.change_every)
  claim result <= routine.change_every and first_level(routine, result).is_higher(limit.ratio())
  claim not is_above_by(routine, limit.ratio(), result - 1)

  // The concentration falls at each top-off, but the peak so far never does, so search on that.
  var too_early: Int = 0, late_enough: Int = routine.change_every
  while late_enough - too_early > 1 {
    invariant not is_above_by(routine, limit.ratio(), too_early)
    invariant is_above_by(routine, limit.ratio(), late_enough)

    middle = too_early + (late_enough - too_early) / 2
    if passes_by(routine, limit, middle) { late_enough = middle } else { too_early = middle }
  }

  late_enough
}

fn passes_by(routine: Routine, limit: Fraction, day: Count) -> Bool {
  require day <= routine.change_every
  claim result == is_above_by(routine, limit.ratio(), day)

  cut_short = routine.shortened(day)
  highest = peak_from(cut_short, routine.nitrate)
  proof peak_so_far_decides(routine, cut_short, highest.ratio(), limit.ratio())
  highest.exceeds(limit)
}
