// What happens within one cycle, worked out without going through its days.
// Amounts of nitrate are in femtograms, as in a Tank.
import big { Integer }
import ./fraction { Positive, product }
import ./routine { Amount, Count, Routine, million }

// An evening just before a top-off. `water` is in microliters, and `made` is the nitrate that has
// been made since the cycle began.
data LowWater { day: Count, water: Positive, made: Integer }

// Returns the only two evenings on which a cycle can peak. The last one has the most nitrate, but
// the scheduled top-off before it may find less water. They're the same if the schedules line up.
fn peak_evenings(routine: Routine) -> (LowWater, LowWater) {
  days = routine.change_every
  interval = routine.top_off_every
  scheduled = low_water(routine, days - days % interval, interval)
  last = low_water(routine, days, (days - 1) % interval + 1)
  (scheduled, last)
}

fn low_water(routine: Routine, day: Count, days_since_top_off: Count) -> LowWater {
  require days_since_top_off <= routine.top_off_every

  water = routine.volume.units - routine.evaporation.units * days_since_top_off
  LowWater { day, water, made: made_in(routine, day) }
}

pub fn made_in(routine: Routine, days: Count) -> Integer {
  product(routine.production.units, million).mul_int(days)
}

// Returns the nitrate that the full tank holds at this concentration.
pub fn full_tank_at(routine: Routine, concentration: Amount) -> Integer {
  product(concentration.units, routine.volume.units)
}

// Returns the most nitrate that a cycle can start with, and stay at or below the ceiling. It's
// negative if even a cycle that starts with none goes over.
pub fn allowance(routine: Routine, ceiling: Amount) -> Integer {
  (scheduled, last) = peak_evenings(routine)
  first = product(ceiling.units, scheduled.water).sub(scheduled.made)
  second = product(ceiling.units, last.water).sub(last.made)
  if first.compare(second) <= 0 { first } else { second }
}
