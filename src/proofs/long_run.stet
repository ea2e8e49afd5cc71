// Each change closes the gap to the steady start by the share of the water that it replaces. That's
// at least one part in `volume`, so the gap shrinks to nothing, and the peaks follow the starts.
part of cycle

spec fn has_limit(routine: Routine, initial: Ratio, liters: Int) -> Bool {
  initial.bottom > 0 and fits(routine, liters) and (liters > 0 or routine.production == 0)
}

// How far this is above the other, times both of their bottoms.
spec fn gap(start: Ratio, other: Ratio) -> Int {
  start.top * other.bottom - other.top * start.bottom
}

spec fn gap_at(routine: Routine, initial: Ratio, liters: Int, cycle: Int) -> Int {
  gap(start_of(routine, initial, liters, cycle), steady_start(routine, initial, liters))
}

proof fn settles(routine: Routine, initial: Ratio, liters: Int, settled: Ratio) {
  require has_limit(routine, initial, liters)
  require settled.bottom > 0, is_peak(routine, steady_start(routine, initial, liters), settled)
  claim settles_at(routine, initial, liters, settled)

  prove every parts: Unlimited {
    if parts.value >= 1 {
      any first: Unlimited {
        stays_near(routine, initial, liters, settled, parts.value, first.value)
      }
    }
  } by {
    late = Unlimited {
      value: gap_at(routine, initial, liters, 0).abs() * routine.volume.units * parts.value,
    }

    comes_near(routine, initial, liters, settled, parts.value, late.value)
  }
}

proof fn comes_near(
  routine: Routine,
  initial: Ratio,
  liters: Int,
  settled: Ratio,
  parts: Int,
  first: Int,
) {
  require has_limit(routine, initial, liters), parts >= 1
  require settled.bottom > 0, is_peak(routine, steady_start(routine, initial, liters), settled)
  require first == gap_at(routine, initial, liters, 0).abs() * routine.volume.units * parts
  claim stays_near(routine, initial, liters, settled, parts, first)

  prove every cycle: Unlimited {
    if cycle.value >= first {
      start = start_of(routine, initial, liters, cycle.value)
      passes(routine, start, settled.moved(-1, parts))
        and not passes(routine, start, settled.moved(1, parts))
    }
  } by {
    gap_shrinks(routine, initial, liters, cycle.value)
    small_enough(
      size: gap_at(routine, initial, liters, cycle.value).abs(),
      bound: gap_at(routine, initial, liters, 0).abs() * routine.volume.units,
      unit: scale(routine, initial, cycle.value),
      count: routine.volume.units + cycle.value,
      parts: parts,
    )
    peaks_near(
      routine,
      start_of(routine, initial, liters, cycle.value),
      steady_start(routine, initial, liters),
      settled,
      parts,
    )
  }
}

proof fn small_enough(size: Int, bound: Int, unit: Int, count: Int, parts: Int) {
  require size >= 0, bound >= 0, unit >= 1, parts >= 1
  require size * count <= bound * unit, count > bound * parts
  claim size * parts < unit
}

proof fn gap_shrinks(routine: Routine, initial: Ratio, liters: Int, cycle: Int) {
  require has_limit(routine, initial, liters), cycle >= 0
  claim gap_at(routine, initial, liters, cycle).abs() * (routine.volume.units + cycle)
    <= gap_at(routine, initial, liters, 0).abs() * routine.volume.units
      * scale(routine, initial, cycle)
  decreases cycle

  if cycle > 0 {
    gap_shrinks(routine, initial, liters, cycle - 1)
    change_closes_gap(routine, initial, liters, cycle)
    one_more_change(
      before: gap_at(routine, initial, liters, cycle - 1),
      kept: routine.volume.units - liters * 1_000_000,
      volume: routine.volume.units,
      cycle: cycle,
      bound: gap_at(routine, initial, liters, 0).abs() * routine.volume.units
        * scale(routine, initial, cycle - 1),
    )
  }
}

proof fn change_closes_gap(routine: Routine, initial: Ratio, liters: Int, cycle: Int) {
  require has_limit(routine, initial, liters), cycle >= 1
  claim gap_at(routine, initial, liters, cycle)
    == gap_at(routine, initial, liters, cycle - 1) * (routine.volume.units - liters * 1_000_000)
}

proof fn one_more_change(before: Int, kept: Int, volume: Int, cycle: Int, bound: Int) {
  require cycle >= 1, volume >= 1, 0 <= kept, kept < volume or bound == 0
  require before.abs() * (volume + cycle - 1) <= bound
  claim (before * kept).abs() * (volume + cycle) <= bound * volume
}

// Cycles whose starts are less than `1 / parts` apart have peaks that are too.
proof fn peaks_near(routine: Routine, start: Ratio, steady: Ratio, settled: Ratio, parts: Int) {
  require start.bottom > 0, steady.bottom > 0, settled.bottom > 0, parts >= 1
  require is_peak(routine, steady, settled), gap(start, steady).abs() * parts < start.bottom
  claim passes(routine, start, settled.moved(-1, parts))
  claim not passes(routine, start, settled.moved(1, parts))

  prove every day in 1..=routine.change_every {
    level = level_from(routine, start, day)
    not level.is_higher(settled.moved(1, parts))
      and (settled.is_higher(level_from(routine, steady, day))
        or level.is_higher(settled.moved(-1, parts)))
  } by {
    evenings_near(routine, start, steady, parts, day)
    stays_within(level_from(routine, start, day), level_from(routine, steady, day), settled, parts)
  }
}

proof fn evenings_near(routine: Routine, start: Ratio, steady: Ratio, parts: Int, day: Int) {
  require start.bottom > 0, steady.bottom > 0, parts >= 1, water_on(routine, day) >= 1
  require gap(start, steady).abs() * parts < start.bottom
  claim is_within(level_from(routine, start, day), level_from(routine, steady, day), parts)

  water = water_on(routine, day)
  prove gap(level_from(routine, start, day), level_from(routine, steady, day))
    == gap(start, steady) * water
  spreads_thinner(gap(start, steady), parts, start.bottom, steady.bottom, water)
}

proof fn spreads_thinner(difference: Int, parts: Int, bottom: Int, other: Int, water: Int) {
  require parts >= 1, other >= 1, water >= 1, difference.abs() * parts < bottom
  claim (difference * water).abs() * parts < (bottom * water) * (other * water)
}

spec fn is_within(level: Ratio, other: Ratio, parts: Int) -> Bool {
  gap(level, other).abs() * parts < level.bottom * other.bottom
}

proof fn stays_within(level: Ratio, steady: Ratio, settled: Ratio, parts: Int) {
  require level.bottom > 0, steady.bottom > 0, settled.bottom > 0, parts >= 1
  require is_within(level, steady, parts), not steady.is_higher(settled)
  claim not level.is_higher(settled.moved(1, parts))
  claim settled.is_higher(steady) or level.is_higher(settled.moved(-1, parts))

  no_higher_in_turn(level, steady.moved(1, parts), settled.moved(1, parts))
  if not settled.is_higher(steady) and not level.is_higher(settled.moved(-1, parts)) {
    moving_keeps_order(settled, steady, -1, parts)
  }
}

proof fn moving_keeps_order(low: Ratio, high: Ratio, count: Int, parts: Int) {
  require parts >= 1, not low.is_higher(high)
  claim not low.moved(count, parts).is_higher(high.moved(count, parts))
}

// With no change, each cycle adds at least a femtogram.
proof fn piles_up(routine: Routine, initial: Ratio) {
  require initial.top >= 0, initial.bottom > 0, routine.production > 0
  claim rises_without_limit(routine, initial, 0)

  prove every amount: Unlimited {
    any cycle: Unlimited {
      nitrate_at_start(routine, initial, 0, cycle.value)
        > amount.value * scale(routine, initial, cycle.value)
    }
  } by {
    late = Unlimited { value: max(amount.value, 0) + 1 }
    gains_each_cycle(routine, initial, late.value)
  }
}

proof fn gains_each_cycle(routine: Routine, initial: Ratio, cycle: Int) {
  require initial.top >= 0, initial.bottom > 0, routine.production > 0, cycle >= 0
  claim nitrate_at_start(routine, initial, 0, cycle) >= cycle * scale(routine, initial, cycle)
  decreases cycle

  if cycle > 0 { gains_each_cycle(routine, initial, cycle - 1) }
}
