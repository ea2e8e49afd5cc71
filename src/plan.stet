// Finds the smallest water change that holds the ceiling forever.
//
// A cycle is safe if it starts with no more nitrate than its allowance. A cycle that starts with
// more also ends with more, so every cycle is safe if the first one is, and if one that starts
// right at the allowance is changed back down to it. If that one isn't, nitrate gains at least as
// much in each safe cycle as it does in that one, and so it gets past the allowance in the end.
part proofs/plan

import big { Integer }
import ./cycle {
  allowance, full_tank_at, last_scheduled_top_off, least_room, made_in, no_day_is_tighter, room_on,
}
import ./model { When, fits, holds_forever, is_over, nitrate_at_start, produced, scale }
import ./routine { Amount, Routine, million }

pub type Plan = change(liters: Size) | impossible(Obstacle)

// If there are several obstacles, the first of these is given.
pub type Obstacle =
  | starts_above           // The tank is over the ceiling today.
  | first_change_too_late  // It goes over before any water is changed.
  | replacement_too_high   // A tank of nothing but replacement water goes over within a cycle.
  | needs_part_liter       // It takes more than the tank's whole liters.

pub fn smallest_change(routine: Routine, ceiling: Amount) -> Plan {
  if routine.nitrate > ceiling { return :impossible(:starts_above) }
  if not is_safe_start(routine, ceiling, routine.nitrate) {
    return :impossible(:first_change_too_late)
  }

  if routine.production == 0 { return :change(0) }
  if not is_safe_start(routine, ceiling, routine.replacement) {
    return :impossible(:replacement_too_high)
  }

  // A change removes its share of the excess, and has to remove all that the cycle made.
  needed = made_in(routine, routine.change_every)
      .mul_int(routine.volume.units)
      .div_rounded(excess(routine, ceiling).mul_int(million), :ceiling)
    else panic("the excess is at least what a cycle makes")
  liters = needed.to_int() else panic("changing all the water is enough")
  if liters > routine.largest_change() { :impossible(:needs_part_liter) } else { :change(liters) }
}

// Returns true if changes of this size keep nitrate at or below the ceiling forever.
pub fn is_enough(routine: Routine, ceiling: Amount, liters: Size) -> Bool {
  require liters <= routine.largest_change()
  claim result == holds_forever(routine, ceiling, liters)

  proof decides_the_future(routine, ceiling, liters)

  // Both sides are multiplied by the volume, to keep them whole.
  removed = excess(routine, ceiling).mul_int(liters * million)
  made = made_in(routine, routine.change_every).mul_int(routine.volume.units)
  is_safe_start(routine, ceiling, routine.nitrate) and removed.compare(made) >= 0
}

// Returns true if a cycle that starts at this concentration stays at or below the ceiling.
fn is_safe_start(routine: Routine, ceiling: Amount, concentration: Amount) -> Bool {
  claim result == (concentration.units * routine.volume.units <= least_room(routine, ceiling))

  full_tank_at(routine, concentration).compare(allowance(routine, ceiling)) <= 0
}

// Returns what changing all the water would remove, after a cycle that starts at its allowance.
fn excess(routine: Routine, ceiling: Amount) -> Integer {
  claim result.value() == exact_excess(routine, ceiling)

  at_change = allowance(routine, ceiling).add(made_in(routine, routine.change_every))
  at_change.sub(full_tank_at(routine, routine.replacement))
}
