// Finds the smallest water change that holds the ceiling forever.
//
// A cycle holds the ceiling if it starts with no more nitrate than its allowance. A cycle that
// starts with more also ends with more, so every cycle holds if the first one does, and if one that
// starts right at the allowance is changed back down to it. If that one isn't, nitrate gains at
// least as much in each cycle that holds as in that one, so it gets past the allowance in the end.
part proofs/plan

import big { Integer }
import ./cycle {
  allowance, full_tank_at, last_scheduled_top_off, least_allowance, made_in, no_day_is_tighter,
  allowance_on, peak_decides, steady_start,
}
import ./fraction { Fraction }
import ./model {
  Ratio, When, after_change, fits, is_peak, level_from, passes, holds_forever, is_over,
  nitrate_at_start, produced, scale, tankful, today, water_on,
}
import ./routine { Amount, Routine, million }
import ./tank { Tank }

pub type Plan = change(liters: Size) | impossible(Obstacle)

// If there are several obstacles, the first of these is given.
pub type Obstacle =
  | starts_above           // The tank is over the ceiling today.
  | first_change_too_late  // It goes over before any water is changed.
  | replacement_too_high   // A tank of nothing but replacement water goes over within a cycle.
  | needs_part_liter       // It takes more than the tank's whole liters.

// Whether a cycle that starts with this much nitrate goes over the ceiling.
pub spec fn overshoots_from(routine: Routine, start: Ratio, ceiling: Amount) -> Bool {
  any day in 0..=routine.change_every {
    start.top + produced(routine, day) * start.bottom
      > ceiling.units * water_on(routine, day) * start.bottom
  }
}

// Whether this much nitrate is within a cycle's allowance.
pub spec fn is_within_allowance(routine: Routine, start: Ratio, ceiling: Amount) -> Bool {
  start.top <= least_allowance(routine, ceiling) * start.bottom
}

pub spec fn Obstacle.is_true_of(self, routine: Routine, ceiling: Amount) -> Bool {
  is_late = overshoots_from(routine, today(routine), ceiling)
  is_dirty = overshoots_from(routine, tankful(routine, routine.replacement), ceiling)
  match self {
    :starts_above => routine.nitrate > ceiling
    :first_change_too_late => routine.nitrate <= ceiling and is_late
    :replacement_too_high => not is_late and is_dirty
    :needs_part_liter => not is_late and not is_dirty and routine.volume.units % 1_000_000 != 0
  }
}

pub fn smallest_change(routine: Routine, ceiling: Amount) -> Plan {
  claim if result is :change(liters) {
    fits(routine, liters) and holds_forever(routine, today(routine), ceiling, liters)
  }

  // Every smaller change fails, and if there's no plan, every change fails.
  claim every other: Int {
    if fits(routine, other) and holds_forever(routine, today(routine), ceiling, other) {
      result is :change(liters) and liters <= other
    }
  }

  claim if result is :impossible(obstacle) { obstacle.is_true_of(routine, ceiling) }

  proof decides_every_change(routine, today(routine), ceiling)
  proof decides_one_cycle(routine, today(routine), ceiling)
  proof decides_one_cycle(routine, tankful(routine, routine.replacement), ceiling)

  if routine.nitrate > ceiling { return :impossible(:starts_above) }
  if not holds_one_cycle(routine, Tank.today(routine), ceiling) {
    return :impossible(:first_change_too_late)
  }

  if routine.production == 0 { return :change(0) }
  if not holds_one_cycle(routine, Tank(routine.volume, routine.replacement), ceiling) {
    proof bad_water_never_keeps_up(routine, ceiling)
    return :impossible(:replacement_too_high)
  }

  liters = liters_to_keep_up(routine, ceiling)
  if liters > routine.largest_change() { :impossible(:needs_part_liter) } else { :change(liters) }
}

// A change removes its share of the excess, and has to remove all that the cycle made.
pub fn liters_to_keep_up(routine: Routine, ceiling: Amount) -> Size {
  proved require routine.production > 0
  proved require routine.replacement.units * routine.volume.units
    <= least_allowance(routine, ceiling)
  claim result >= 1 and (result - 1) * million < routine.volume.units
  claim every liters: Int { keeps_up(routine, ceiling, liters) == (liters >= result) }

  liters_to_remove(routine, made_in(routine, routine.change_every), excess(routine, ceiling))
}

// Returns the smallest change that takes this full tank down to its allowance.
pub fn liters_to_get_down(routine: Routine, tank: Tank, ceiling: Amount) -> Size {
  proved require not is_within_allowance(routine, tank.amount(), ceiling)
  proved require routine.replacement.units * routine.volume.units
    <= least_allowance(routine, ceiling)
  claim result >= 1
  claim every liters: Int {
    is_within_allowance(routine, after_change(routine, tank.amount(), liters), ceiling)
      == (liters >= result)
  }

  // These have the same denominator, so it cancels out.
  unwanted = tank.nitrate.plus(allowance(routine, ceiling).neg())
  removable = tank.nitrate.plus(full_tank_at(routine, routine.replacement).neg())
  proof change_gets_down(routine, tank.amount(), ceiling, unwanted.top(), removable.top())
  liters_to_remove(routine, unwanted.numerator, removable.numerator)
}

// Returns the smallest change that removes `unwanted`, if changing all the water removes
// `removable`.
fn liters_to_remove(routine: Routine, unwanted: Integer, removable: Integer) -> Size {
  proved require 0 < unwanted.value() <= removable.value()
  claim result >= 1 and (result - 1) * million < routine.volume.units
  claim every liters: Int {
    (removable.value() * (liters * million) >= unwanted.value() * routine.volume.units)
      == (liters >= result)
  }

  needed = unwanted.mul_int(routine.volume.units).div_rounded(removable.mul_int(million), :ceiling)
    else never  // There's something to remove.
  proof rounds_to_least(unwanted.value(), removable.value(), routine.volume.units, needed.value())
  needed.to_int() else never  // Changing all the water is enough.
}

// Returns true if changes of this size keep nitrate at or below the ceiling forever.
pub fn is_enough(routine: Routine, start: Tank, ceiling: Amount, liters: Size) -> Bool {
  require liters <= routine.largest_change()
  claim result == holds_forever(routine, start.amount(), ceiling, liters)

  proof decides_the_future(routine, start.amount(), ceiling, liters)

  // Both sides are multiplied by the volume, to keep them whole.
  removed = excess(routine, ceiling).mul_int(liters * million)
  made = made_in(routine, routine.change_every).mul_int(routine.volume.units)
  holds_one_cycle(routine, start, ceiling) and removed.compare(made) >= 0
}

// The quoted peaks never contradict the advice: a change holds just when neither the first cycle
// nor the long-run peak is over the ceiling.
//
// Keep this, though nothing calls it. It isn't a step in another proof, but a rule that README.md
// says is proved, and `stet prove` checks it by itself.
pub proof fn long_run_peak_agrees(
  routine: Routine,
  initial: Ratio,
  ceiling: Amount,
  liters: Int,
  peak: Ratio,
) {
  require initial.top >= 0, initial.bottom > 0
  require fits(routine, liters), liters > 0 or routine.production == 0
  require peak.bottom > 0, is_peak(routine, steady_start(routine, initial, liters), peak)
  claim holds_forever(routine, initial, ceiling, liters)
    == (not overshoots_from(routine, initial, ceiling) and peak.top <= ceiling.units * peak.bottom)

  decides_the_future(routine, initial, ceiling, liters)
  decides_one_cycle(routine, initial, ceiling)
  allowance_decides_peak(routine, ceiling, steady_start(routine, initial, liters), peak)
}

// Returns true if a cycle that starts with this tank's nitrate stays at or below the ceiling.
pub fn holds_one_cycle(routine: Routine, start: Tank, ceiling: Amount) -> Bool {
  claim result == is_within_allowance(routine, start.amount(), ceiling)

  not start.nitrate.exceeds(Fraction.whole(allowance(routine, ceiling)))
}

// Returns what changing all the water would remove, after a cycle that starts at its allowance.
fn excess(routine: Routine, ceiling: Amount) -> Integer {
  claim result.value() == exact_excess(routine, ceiling)

  at_change = allowance(routine, ceiling).add(made_in(routine, routine.change_every))
  at_change.sub(full_tank_at(routine, routine.replacement))
}
