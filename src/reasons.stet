// The verdict's sentences about why there's nothing to recommend, and what could help. An Obstacle
// stops a change of any size, and a Shortfall stops a plan within the keeper's safe change.
part proofs/reasons

import ./cycle {
  first_day_above, first_level, is_above_by, no_higher_in_turn, peak_decides, peak_from,
}
import ./figures { every_so_many, figure_below, level, plain, reaches_figure }
import ./model { Ratio, figure, has_plan, is_peak, last_digit, tankful }
import ./plan { Obstacle, decides_one_cycle, holds_one_cycle, overshoots_from }
import ./routine { Amount, Count, Routine }
import ./safe_plan {
  Shortfall, daily_changes_do_as_well, longest_interval, max_catch_up_changes, safe_plan,
}
import ./tank { Tank }

// Obstacles

// Whether the replacement water is above the ceiling, or is what takes a tank of it over.
spec fn is_water_to_blame(routine: Routine, ceiling: Amount) -> Bool {
  routine.replacement > ceiling
    or overshoots_from(routine, tankful(routine, routine.replacement), ceiling)
      and not overshoots_from(routine, tankful(routine, 0), ceiling)
}

// Returns the reason, what the keeper could do about it, and then any warning about the water.
pub fn explain_obstacle(routine: Routine, ceiling: Amount, obstacle: Obstacle) -> List<Text> {
  claim if obstacle is :first_change_too_late {
    quoted = level(peak_from(routine, routine.nitrate), ceiling)
    result[0].starts_with("It reaches {quoted} mg/L on day {peak_day(routine, ceiling)},")
  }

  claim if obstacle is :replacement_too_high {
    quoted = level(peak_from(routine, routine.replacement), ceiling)
    result[0].ends_with(" reaches {quoted} mg/L in one cycle.")
  }

  // An earlier obstacle never hides bad water, and good water is never blamed.
  claim if obstacle is :starts_above | :first_change_too_late
      and is_water_to_blame(routine, ceiling) {
    quoted = level(peak_from(routine, routine.replacement), ceiling)
    result.size == 3 and result[2].ends_with(" reaches {quoted} mg/L in one cycle.")
  } else {
    result.size == 2
  }

  match obstacle {
    :starts_above => [
      "The tank starts at {plain(routine.nitrate)} mg/L, which is already above that.",
      "Bring it down first, and run this again with the new reading.",
    ] + water_warning(routine, ceiling)
    :first_change_too_late => {
      peak = peak_from(routine, routine.nitrate)
      day = peak_day(routine, ceiling)
      [
        "It reaches {level(peak, ceiling)} mg/L on day {day}, before any water is changed.",
        early_remedy(routine, ceiling),
      ] + water_warning(routine, ceiling)
    }
    :replacement_too_high => [
      "The replacement water has too much: a tank of it {replacement_peak(routine, ceiling)}",
      "Use water with less nitrate.",
    ]
    :needs_part_liter => [
      "It would take a change of over {routine.largest_change()} L, and the tank doesn't hold another whole liter.",
      "Changing all {plain(routine.volume)} L would do it.",
    ]
  }
}

// Returns the first day on which the table shows the first cycle's peak. A later day may tie with
// it, or be higher by less than the table's last digit.
fn peak_day(routine: Routine, ceiling: Amount) -> Count {
  claim result <= routine.change_every
  claim figure(first_level(routine, result), ceiling)
    == figure(peak_from(routine, routine.nitrate).ratio(), ceiling)
  claim every day in 1..result {
    figure(first_level(routine, day), ceiling) < figure(first_level(routine, result), ceiling)
  }

  peak = peak_from(routine, routine.nitrate)
  limit = figure_below(peak, ceiling)
  proof shows_peak_above(routine, ceiling, peak.ratio(), limit.ratio())
  first_day_above(routine, limit)
}

// Says what could get the tank to its first change without going over.
fn early_remedy(routine: Routine, ceiling: Amount) -> Str {
  daily_changes = routine.shortened(1)
  if not lasts_a_cycle(daily_changes, 0, ceiling) {
    return "Even a tank with no nitrate goes over in one day, so it makes too much for this ceiling."
  }

  suggestion(
    lowering_helps: lasts_a_cycle(routine, 0, ceiling),
    changing_helps: lasts_a_cycle(daily_changes, routine.nitrate, ceiling),
    topping_off_helps: lasts_a_cycle(routine.with_daily_top_offs(), routine.nitrate, ceiling),
  )
}

// Daily changes come with daily top-offs, so if topping off helps, changing does too.
table suggestion(lowering_helps: Bool, changing_helps: Bool, topping_off_helps: Bool) -> Str {
  true  | true  | true  => "Bring it down first, or try changing or topping off more often."
  true  | true  | false => "Bring it down first, or try changing more often."
  true  | false | _     => "Bring it down first."
  false | true  | true  => "Try changing or topping off more often."
  false | true  | false => "Try changing more often."
  false | false | _     => "It takes both a lower start and more frequent changes."
}

// Returns a line about the replacement water, if it's to blame as well.
fn water_warning(routine: Routine, ceiling: Amount) -> List<Text> {
  takes_tank_over =
    lasts_a_cycle(routine, 0, ceiling) and not lasts_a_cycle(routine, routine.replacement, ceiling)
  if routine.replacement <= ceiling and not takes_tank_over { return [] }

  ["The replacement water also has too much: a tank of it {replacement_peak(routine, ceiling)}"]
}

fn lasts_a_cycle(routine: Routine, start: Amount, ceiling: Amount) -> Bool {
  claim result == not overshoots_from(routine, tankful(routine, start), ceiling)

  proof decides_one_cycle(routine, tankful(routine, start), ceiling)
  holds_one_cycle(routine, Tank(routine.volume, start), ceiling)
}

// Shortfalls

// Says why there's no safe plan.
pub fn explain_shortfall(routine: Routine, ceiling: Amount, shortfall: Shortfall) -> Text {
  claim match shortfall {
    :replacement_too_high => result.ends_with(
      " reaches {level(peak_from(routine, routine.replacement), ceiling)} mg/L in one cycle."
    )
    :needs_larger_changes => result.ends_with(" larger changes.")
    :too_many_changes => result.ends_with(" more than 60 changes.")
  }

  match shortfall {
    :replacement_too_high => "Even a tank of replacement water {replacement_peak(routine, ceiling)}"
    :needs_larger_changes => "The routine would need larger changes."
    :too_many_changes => "Catching up would take more than {max_catch_up_changes} changes."
  }
}

// Names the schedules that would give a plan, for a routine that has none.
pub fn other_schedules(routine: Routine, ceiling: Amount, safe: Count) -> List<Text> {
  require safe <= routine.largest_change()

  claim if not has_plan(routine, ceiling, safe) {
    result.has("So would topping off every day.")
      == has_plan(Routine { ..routine, top_off_every: 1 }, ceiling, safe)
  }

  // Daily changes come with daily top-offs, so if no interval would do it, neither would those.
  proof daily_changes_do_as_well(routine, ceiling, safe)
  days = longest_interval(routine, ceiling, safe) else return []

  var lines: List<Text> = ["Changing {every_so_many(days)} would give one."]
  if safe_plan(routine.with_daily_top_offs(), ceiling, safe) is :plan(_, _) {
    lines.push("So would topping off every day.")
  }

  lines
}

// Used by both

// Returns the end of a sentence about a tank of nothing but replacement water.
fn replacement_peak(routine: Routine, ceiling: Amount) -> Text {
  "reaches {level(peak_from(routine, routine.replacement), ceiling)} mg/L in one cycle."
}
