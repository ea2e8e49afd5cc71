// What the claims mean by a tank's future, and by a printed figure. This is written from SPEC.md,
// README.md and NOTES.md, and calls none of the program's code.
//
// Water is in microliters, concentrations in nanograms per liter, and nitrate in femtograms. A
// claim has only whole numbers, so an amount of nitrate is a numerator over its cycle's `scale`.
// Cycles count from 0. Day 0 of a cycle is its start, and each other day means that day's end.
// `initial` is the nitrate in the full tank as cycle 0 starts.
import ./routine { Amount, Routine }

pub spec fn fits(routine: Routine, liters: Int) -> Bool {
  0 <= liters and liters * 1_000_000 <= routine.volume.units
}

// Each change divides by the volume once more.
pub spec fn scale(routine: Routine, initial: Ratio, cycle: Int) -> Int {
  claim initial.bottom <= 0 or result >= 1

  if cycle <= 0 {
    initial.bottom
  } else {
    scale(routine, initial, cycle - 1) * routine.volume.units
  }
}

pub spec fn produced(routine: Routine, days: Int) -> Int {
  routine.production.units * 1_000_000 * days
}

// A change keeps the nitrate in the water that stays, and adds what's in the replacement water.
// Nothing else takes any away: evaporation and top-offs have no part in this.
pub spec fn nitrate_at_start(routine: Routine, initial: Ratio, liters: Int, cycle: Int) -> Int {
  if cycle <= 0 { return initial.top }

  changed = liters * 1_000_000
  before = nitrate_at_start(routine, initial, liters, cycle - 1)
    + produced(routine, routine.change_every) * scale(routine, initial, cycle - 1)
  before * (routine.volume.units - changed)
    + routine.replacement.units * changed * scale(routine, initial, cycle)
}

pub spec fn nitrate_on(routine: Routine, initial: Ratio, liters: Int, cycle: Int, day: Int) -> Int {
  nitrate_at_start(routine, initial, liters, cycle)
    + produced(routine, day) * scale(routine, initial, cycle)
}

// The water that's left before that day's top-off, if it has one.
pub spec fn water_on(routine: Routine, day: Int) -> Int {
  days_since_top_off = if day <= 0 { 0 } else { (day - 1) % routine.top_off_every + 1 }
  routine.volume.units - routine.evaporation.units * days_since_top_off
}

pub spec fn is_over(
  routine: Routine,
  initial: Ratio,
  ceiling: Amount,
  liters: Int,
  cycle: Int,
  day: Int,
) -> Bool {
  nitrate_on(routine, initial, liters, cycle, day)
    > ceiling.units * water_on(routine, day) * scale(routine, initial, cycle)
}

// These numbers have no limit, unlike an Int in a claim's `every`.
pub spec data When { cycle: Int, day: Int }

// Whether nitrate stays at or below the ceiling on every day of every cycle, forever.
pub spec fn holds_forever(routine: Routine, initial: Ratio, ceiling: Amount, liters: Int) -> Bool {
  every when: When {
    if when.cycle >= 0 and 0 <= when.day <= routine.change_every {
      not is_over(routine, initial, ceiling, liters, when.cycle, when.day)
    }
  }
}

// Whether nitrate stays at or below the ceiling on every day, from this cycle on.
pub spec fn holds_from(
  routine: Routine,
  initial: Ratio,
  ceiling: Amount,
  liters: Int,
  first: Int,
) -> Bool {
  every when: When {
    if when.cycle >= first and 0 <= when.day <= routine.change_every {
      not is_over(routine, initial, ceiling, liters, when.cycle, when.day)
    }
  }
}

// Whether there's a day after which nitrate is never over the ceiling again.
pub spec fn holds_in_the_end(
  routine: Routine,
  initial: Ratio,
  ceiling: Amount,
  liters: Int,
) -> Bool {
  any first: Unlimited { holds_from(routine, initial, ceiling, liters, first.value) }
}

// An exact amount or concentration of nitrate. Its bottom is positive.
pub spec data Ratio { top: Int, bottom: Int }

pub spec fn Ratio.is_higher(self, other: Ratio) -> Bool {
  @top * other.bottom > other.top * @bottom
}

// The nitrate in the full tank at this concentration.
pub spec fn tankful(routine: Routine, concentration: Amount) -> Ratio {
  Ratio { top: concentration.units * routine.volume.units, bottom: 1 }
}

pub spec fn today(routine: Routine) -> Ratio { tankful(routine, routine.nitrate) }

// The concentration on this day of a cycle that starts with this much nitrate.
pub spec fn level_from(routine: Routine, start: Ratio, day: Int) -> Ratio {
  Ratio {
    top: start.top + produced(routine, day) * start.bottom,
    bottom: start.bottom * water_on(routine, day),
  }
}

// Whether some evening of that cycle is exactly at `peak`, and none is higher.
pub spec fn is_peak(routine: Routine, start: Ratio, peak: Ratio) -> Bool {
  (any day in 1..=routine.change_every { not peak.is_higher(level_from(routine, start, day)) })
    and every day in 1..=routine.change_every {
      not level_from(routine, start, day).is_higher(peak)
    }
}

pub spec fn start_of(routine: Routine, initial: Ratio, liters: Int, cycle: Int) -> Ratio {
  Ratio {
    top: nitrate_at_start(routine, initial, liters, cycle),
    bottom: scale(routine, initial, cycle),
  }
}

// Whether any evening of a cycle that starts with this much nitrate is above `limit`.
pub spec fn passes(routine: Routine, start: Ratio, limit: Ratio) -> Bool {
  any day in 1..=routine.change_every { level_from(routine, start, day).is_higher(limit) }
}

// Returns this number plus `count / parts`.
pub spec fn Ratio.moved(self, count: Int, parts: Int) -> Ratio {
  Ratio { top: @top * parts + count * @bottom, bottom: @bottom * parts }
}

// A whole number with no limit, for an `every` or an `any`.
pub spec data Unlimited { value: Int }

// Whether every cycle from `first` on peaks within `1 / parts` of `peak`.
pub spec fn stays_near(
  routine: Routine,
  initial: Ratio,
  liters: Int,
  peak: Ratio,
  parts: Int,
  first: Int,
) -> Bool {
  every cycle: Unlimited {
    if cycle.value >= first {
      start = start_of(routine, initial, liters, cycle.value)
      passes(routine, start, peak.moved(-1, parts))
        and not passes(routine, start, peak.moved(1, parts))
    }
  }
}

// Whether the cycles' peaks come as near to `peak` as you like, and stay there.
pub spec fn settles_at(routine: Routine, initial: Ratio, liters: Int, peak: Ratio) -> Bool {
  every parts: Unlimited {
    if parts.value >= 1 {
      any first: Unlimited {
        stays_near(routine, initial, liters, peak, parts.value, first.value)
      }
    }
  }
}

// Whether the nitrate passes any amount that you name.
pub spec fn rises_without_limit(routine: Routine, initial: Ratio, liters: Int) -> Bool {
  every amount: Unlimited {
    any cycle: Unlimited {
      nitrate_at_start(routine, initial, liters, cycle.value)
        > amount.value * scale(routine, initial, cycle.value)
    }
  }
}

// The nitrate in the full tank, after a change that finds this much.
pub spec fn after_change(routine: Routine, before: Ratio, liters: Int) -> Ratio {
  changed = liters * 1_000_000
  bottom = before.bottom * routine.volume.units
  kept = before.top * (routine.volume.units - changed)
  Ratio { top: kept + routine.replacement.units * changed * bottom, bottom }
}

pub spec fn a_day_later(routine: Routine, amount: Ratio) -> Ratio {
  Ratio { top: amount.top + produced(routine, 1) * amount.bottom, bottom: amount.bottom }
}

// The nitrate that a catch-up's next change finds, once these are done. The first is today, and
// each later one is a day after the last.
pub spec fn before_next_change(routine: Routine, done: [Size]) -> Ratio {
  claim result.bottom > 0

  last = done.last() else return today(routine)
  before = before_next_change(routine, done[..done.size - 1])
  a_day_later(routine, after_change(routine, before, last))
}

// The nitrate that's left just after a catch-up's last change.
pub spec fn left_by(routine: Routine, catch_up: [Size]) -> Ratio {
  last = catch_up.last() else return today(routine)
  after_change(routine, before_next_change(routine, catch_up[..catch_up.size - 1]), last)
}

// Whether no change is larger than the keeper's limit. In this program, "safe" is always about that
// limit, and staying under the ceiling is "holding" it.
pub spec fn is_safe(catch_up: [Size], safe: Int) -> Bool {
  every liters in catch_up { liters <= safe }
}

// Whether no change is larger than `safe`, and the ceiling holds forever after the catch-up.
pub spec fn works(
  routine: Routine,
  ceiling: Amount,
  safe: Int,
  catch_up: [Size],
  liters: Int,
) -> Bool {
  is_safe(catch_up, safe)
    and 0 <= liters <= safe
    and holds_forever(routine, left_by(routine, catch_up), ceiling, liters)
}

// Any catch-up, with changes of any sizes, and any routine change to follow it.
pub spec data Schedule { catch_up: List<Size>, liters: Int }

pub spec fn has_plan(routine: Routine, ceiling: Amount, safe: Int) -> Bool {
  any plan: Schedule {
    plan.catch_up.size <= 60 and works(routine, ceiling, safe, plan.catch_up, plan.liters)
  }
}

// The routine that a shorter `--every` gives, with the other options as they are.
pub spec fn with_interval(routine: Routine, days: Int) -> Routine {
  if not (1 <= days <= routine.change_every) { return routine }

  Routine { ..routine, change_every: days, top_off_every: min(routine.top_off_every, days) }
}

// The value of a printed concentration's last digit. It has two decimal places, or as many as the
// ceiling has.
pub spec fn last_digit(ceiling: Amount) -> Int {
  claim result >= 1

  if ceiling.units % 10 != 0 { return 1 }
  if ceiling.units % 100 != 0 { return 10 }
  if ceiling.units % 1000 != 0 { return 100 }
  if ceiling.units % 10_000 != 0 { 1000 } else { 10_000 }
}

// The figure that a concentration is printed as, which is rounded up.
pub spec fn figure(level: Ratio, ceiling: Amount) -> Int {
  if level.bottom <= 0 { return 0 }

  level.top.ceil_div(level.bottom * last_digit(ceiling)) * last_digit(ceiling)
}

// Whether the text is digits with a point among them, and reads as this many millionths. Its last
// digit is worth `last` millionths.
pub spec fn reads_as(text: [u8], millionths: Int, last: Int) -> Bool {
  point = text.size - places(last) - 1
  point >= 1
    and (every at in 0..text.size {
      if at == point { text[at] == '.' } else { '0' <= text[at] <= '9' }
    })
    and value_of_digits(text[..point] + text[point + 1..], 10) * last == millionths
}

// The number of decimal places in a figure whose last digit is worth `last` millionths.
pub spec fn places(last: Int) -> Int {
  claim 2 <= result <= 6

  match last {
    10_000 => 2
    1000 => 3
    100 => 4
    10 => 5
    else => 6
  }
}

// The hundredth that's nearest to this many millionths, in millionths. A half goes up.
pub spec fn nearest_hundredth(top: Int, bottom: Int) -> Int {
  if bottom <= 0 { 0 } else { (top + 5000 * bottom) / (10_000 * bottom) * 10_000 }
}
