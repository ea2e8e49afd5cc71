// Tells the keeper what to change, or why no change will do.
part proofs/verdict

import ./answer { Answer }
import ./cycle {
  first_day_above, first_level, has_water, is_above_by, no_higher_in_turn, peak_decides,
  long_run_peak, peak_from,
}
import ./figures { every_so_many, figure_below, level, plain, reaches_figure }
import ./forecast { is_left_by, start_day, tank_after }
import ./model {
  Ratio, Unlimited, When, figure, has_plan, holds_forever, holds_from, holds_in_the_end, is_over,
  is_peak, last_digit, level_from, passes, settles_at, start_of, stays_near, tankful,
}
import ./plan { Obstacle, decides_one_cycle, is_enough, is_safe_start, overshoots_from }
import ./routine { Amount, Count, Routine }
import ./safe_plan {
  Shortfall, can_be_planned, daily_changes_do_as_well, longest_interval, max_catch_up_changes,
  safe_plan,
}
import ./tank { Tank }

// `chosen` is a change that the keeper asked about.
pub fn verdict(routine: Routine, ceiling: Amount, answer: Answer, chosen: Size?) -> Text {
  require (chosen else 0) <= routine.largest_change()
  require answer.catch_up().all(liters => liters <= routine.largest_change())
  require if answer is :plan(_, liters) { liters <= routine.largest_change() }
  require if answer is :shortfall(safe, _) { safe <= routine.largest_change() }

  // It opens with the answer, or with the catch-up and then the answer.
  claim match answer {
    :plan(catch_up, liters) => result
      == catch_up_advice(catch_up)
        + advice(routine, tank_after(routine, catch_up), ceiling, liters, chosen)
    :obstacle(_) => result.starts_with("No water change can ")
    :shortfall(safe, _) => result.starts_with("There's no plan with changes of up to {safe} L.")
  }

  claim if answer is :plan([], liters) {
    if liters == 0 {
      result.starts_with("No water change is needed ")
    } else {
      result.starts_with("Change {liters} L ")
    }
  }

  // The reason is the answer's, and it's about this routine and this ceiling.
  claim before explanation(its_routine, its_ceiling, obstacle) {
    (its_routine, its_ceiling) == (routine, ceiling) and answer == :obstacle(obstacle)
  }

  claim before reason(its_routine, its_ceiling, shortfall) {
    (its_routine, its_ceiling) == (routine, ceiling)
      and answer is :shortfall(_, found)
      and shortfall == found
  }

  claim if answer is :obstacle(_) {
    explanation called and can_be_planned(routine, ceiling) called
  }

  claim if answer is :shortfall(safe, _) {
    reason called
      and longest_interval(routine, ceiling, safe) called
      and other_schedules(routine, ceiling, safe) called
  }

  // The keeper's change is judged, and each judgment is about the tank that any catch-up leaves.
  claim if chosen is some(liters) { outlook(_, _, _, liters) called }
  claim before outlook(its_routine, start, its_ceiling, _) {
    (its_routine, its_ceiling) == (routine, ceiling)
      and is_left_by(start, routine, answer.catch_up())
  }

  match answer {
    :plan(catch_up, liters) => {
      start = tank_after(routine, catch_up)
      "{catch_up_advice(catch_up)}{advice(routine, start, ceiling, liters, chosen)}"
    }
    :obstacle(obstacle) => {
      var lines: List<Text> = ["No water change can keep {goal(ceiling)}."]
      lines.append(explanation(routine, ceiling, obstacle))
      if can_be_planned(routine, ceiling) {
        lines.push("Add --safe-change LITERS for a catch-up plan.")
      }

      lines.push(closing_line(routine, ceiling, chosen))
      lines.join("\n  ")
    }
    :shortfall(safe, shortfall) => {
      var lines: List<Text> = ["There's no plan with changes of up to {safe} L."]
      lines.push(reason(routine, ceiling, shortfall))
      lines.append(other_schedules(routine, ceiling, safe))
      lines.push(closing_line(routine, ceiling, chosen))
      lines.join("\n  ")
    }
  }
}

fn goal(ceiling: Amount) -> Text { "nitrate at or below {plain(ceiling)} mg/L" }

// Returns the lines that come before the routine's advice, if there's a catch-up.
fn catch_up_advice(catch_up: [Size]) -> Text {
  claim match catch_up {
    [] => result == ""
    [only] => result.starts_with("Catch up first: change {only} L today.")
    else => result.starts_with(
      "Catch up first: change {catch_up[0]} L a day from today, ending with {catch_up[catch_up.size - 1]} L on day {catch_up.size - 1}."
    )
  }

  last = catch_up.last() else return ""
  day = start_day(catch_up)
  changes = if day == 0 {
    "{last} L today"
  } else {
    "{catch_up[0]} L a day from today, ending with {last} L on day {day}"
  }

  "Catch up first: change {changes}.\nThen, counting from day {day}:\n"
}

// Recommends `least`, and compares it with one liter less and with the keeper's own change.
fn advice(routine: Routine, start: Tank, ceiling: Amount, least: Size, chosen: Size?) -> Text {
  require least <= routine.largest_change(), (chosen else 0) <= routine.largest_change()

  claim least > 0 or result.starts_with("No water change is needed ")
  claim least == 0 or result.starts_with("Change {least} L ")
  claim if chosen is some(liters) { outlook(_, _, _, liters) called }

  var lines = List<Text>(), compared: List<Size> = [least]
  if least == 0 {
    lines.push("No water change is needed to keep {goal(ceiling)}.")
    if routine.evaporation > 0 {
      lines.push("Keep topping off {every_so_many(routine.top_off_every)}.")
    }
  } else {
    schedule = every_so_many(routine.change_every)
    lines.push("Change {least} L {schedule}. That's the least that keeps {goal(ceiling)}.")
    compared.push(least - 1)
  }

  if chosen is some(liters) { compared.push_unique(liters) }
  for at, liters in compared {
    invariant if chosen is some(asked) and compared[..at].has(asked) {
      outlook(_, _, _, asked) called
    }

    lines.push(outlook(routine, start, ceiling, liters))
  }

  lines.join("\n  ")
}

// Says what the table showed, when there's nothing to recommend.
fn closing_line(routine: Routine, ceiling: Amount, chosen: Size?) -> Text {
  require (chosen else 0) <= routine.largest_change()

  liters = chosen else return "The forecast shows the largest change, and isn't advice."
  outlook(routine, Tank.today(routine), ceiling, liters)
}

// Says why there's no safe plan.
fn reason(routine: Routine, ceiling: Amount, shortfall: Shortfall) -> Text {
  claim match shortfall {
    :replacement_too_high => result.ends_with(
      " reaches {level(peak_from(routine, routine.replacement), ceiling)} mg/L in one cycle."
    )
    :needs_larger_changes => result.ends_with(" larger changes.")
    :too_many_changes => result.ends_with(" more than 60 changes.")
  }

  match shortfall {
    :replacement_too_high => {
      peak = peak_from(routine, routine.replacement)
      "Even a tank of replacement water reaches {level(peak, ceiling)} mg/L in one cycle."
    }
    :needs_larger_changes => "The routine would need larger changes."
    :too_many_changes => "Catching up would take more than {max_catch_up_changes} changes."
  }
}

// Names the schedules that would give a plan, for a routine that has none.
fn other_schedules(routine: Routine, ceiling: Amount, safe: Count) -> List<Text> {
  require safe <= routine.largest_change()

  claim if not has_plan(routine, ceiling, safe) {
    result.has("So would topping off every day.")
      == has_plan(Routine { ..routine, top_off_every: 1 }, ceiling, safe)
  }

  // Daily changes come with daily top-offs, so if no interval would do it, neither would those.
  proof daily_changes_do_as_well(routine, ceiling, safe)
  days = longest_interval(routine, ceiling, safe) else return []

  var lines: List<Text> = ["Changing {every_so_many(days)} would give one."]
  if safe_plan(Routine { ..routine, top_off_every: 1 }, ceiling, safe) is :plan(_, _) {
    lines.push("So would topping off every day.")
  }

  lines
}

// Whether the replacement water is above the ceiling, or is what takes a tank of it over.
spec fn is_water_to_blame(routine: Routine, ceiling: Amount) -> Bool {
  routine.replacement > ceiling
    or overshoots_from(routine, tankful(routine, routine.replacement), ceiling)
      and not overshoots_from(routine, tankful(routine, 0), ceiling)
}

// Returns the reason, what the keeper could do about it, and then any warning about the water.
fn explanation(routine: Routine, ceiling: Amount, obstacle: Obstacle) -> List<Text> {
  claim if obstacle is :first_change_too_late {
    quoted = level(peak_from(routine, routine.nitrate), ceiling)
    result[0].starts_with("It reaches {quoted} mg/L on day {peak_day(routine, ceiling)},")
  }

  claim if obstacle is :replacement_too_high {
    quoted = level(peak_from(routine, routine.replacement), ceiling)
    result[0].ends_with(" reaches {quoted} mg/L in one cycle.")
  }

  // An earlier obstacle never hides bad water, and good water is never blamed.
  claim if obstacle is :starts_above | :first_change_too_late
      and is_water_to_blame(routine, ceiling) {
    quoted = level(peak_from(routine, routine.replacement), ceiling)
    result.size == 3 and result[2].ends_with(" reaches {quoted} mg/L in one cycle.")
  } else {
    result.size == 2
  }

  match obstacle {
    :starts_above => [
      "The tank starts at {plain(routine.nitrate)} mg/L, which is already above that.",
      "Bring it down first, and run this again with the new reading.",
    ] + water_warning(routine, ceiling)
    :first_change_too_late => {
      peak = peak_from(routine, routine.nitrate)
      day = peak_day(routine, ceiling)
      [
        "It reaches {level(peak, ceiling)} mg/L on day {day}, before any water is changed.",
        early_remedy(routine, ceiling),
      ] + water_warning(routine, ceiling)
    }
    :replacement_too_high => {
      peak = peak_from(routine, routine.replacement)
      [
        "The replacement water has too much: a tank of it reaches {level(peak, ceiling)} mg/L in one cycle.",
        "Use water with less nitrate.",
      ]
    }
    :needs_part_liter => [
      "It would take a change of over {routine.largest_change()} L, and the tank doesn't hold another whole liter.",
      "Changing all {plain(routine.volume)} L would do it.",
    ]
  }
}

// Returns a line about the replacement water, if it's to blame as well.
fn water_warning(routine: Routine, ceiling: Amount) -> List<Text> {
  takes_tank_over =
    lasts_a_cycle(routine, 0, ceiling) and not lasts_a_cycle(routine, routine.replacement, ceiling)
  if routine.replacement <= ceiling and not takes_tank_over { return [] }

  peak = level(peak_from(routine, routine.replacement), ceiling)
  ["The replacement water also has too much: a tank of it reaches {peak} mg/L in one cycle."]
}

// Says what could get the tank to its first change without going over.
fn early_remedy(routine: Routine, ceiling: Amount) -> Str {
  daily_changes = Routine { ..routine, change_every: 1, top_off_every: 1 }
  if not lasts_a_cycle(daily_changes, 0, ceiling) {
    return "Even a tank with no nitrate goes over in one day, so it makes too much for this ceiling."
  }

  suggestion(
    lowering_helps: lasts_a_cycle(routine, 0, ceiling),
    changing_helps: lasts_a_cycle(daily_changes, routine.nitrate, ceiling),
    topping_off_helps: lasts_a_cycle(
      Routine { ..routine, top_off_every: 1 },
      routine.nitrate,
      ceiling,
    ),
  )
}

fn lasts_a_cycle(routine: Routine, start: Amount, ceiling: Amount) -> Bool {
  claim result == not overshoots_from(routine, tankful(routine, start), ceiling)

  proof decides_one_cycle(routine, tankful(routine, start), ceiling)
  is_safe_start(routine, Tank(routine.volume, start), ceiling)
}

// Daily changes come with daily top-offs, so if topping off helps, changing does too.
table suggestion(lowering_helps: Bool, changing_helps: Bool, topping_off_helps: Bool) -> Str {
  true  | true  | true  => "Bring it down first, or try changing or topping off more often."
  true  | true  | false => "Bring it down first, or try changing more often."
  true  | false | _     => "Bring it down first."
  false | true  | true  => "Try changing or topping off more often."
  false | true  | false => "Try changing more often."
  false | false | _     => "It takes both a lower start and more frequent changes."
}

// Returns the first day on which the table shows the first cycle's peak. A later day may tie with
// it, or be higher by less than the table's last digit.
fn peak_day(routine: Routine, ceiling: Amount) -> Count {
  claim result <= routine.change_every
  claim figure(first_level(routine, result), ceiling)
    == figure(peak_from(routine, routine.nitrate).ratio(), ceiling)
  claim every day in 1..result {
    figure(first_level(routine, day), ceiling) < figure(first_level(routine, result), ceiling)
  }

  peak = peak_from(routine, routine.nitrate)
  limit = figure_below(peak, ceiling)
  proof shows_peak_above(routine, ceiling, peak.ratio(), limit.ratio())
  first_day_above(routine, limit)
}

// Says where a change of this size leads, from the tank that the routine starts with.
fn outlook(routine: Routine, start: Tank, ceiling: Amount, liters: Size) -> Text {
  require liters <= routine.largest_change()

  claim if holds_forever(routine, start.amount(), ceiling, liters) {
    result.starts_with("{liters} L holds the ceiling.")
  } else if long_run_peak(routine, start, liters) is some(peak)
      and peak.top() < ceiling.units * peak.bottom() {
    // A routine that settles below the ceiling isn't written off, and the hope isn't a false one.
    result.starts_with("{liters} L goes over at first.")
      and holds_in_the_end(routine, start.amount(), ceiling, liters)
  } else {
    result.starts_with("{liters} L goes over.")
  }

  claim match long_run_peak(routine, start, liters) {
    some(peak) => result.ends_with(" peaks at {level(peak, ceiling)} mg/L.")
    none => result.ends_with(" rises without limit.")
  }

  settled = long_run_peak(routine, start, liters)
  outcome = if is_enough(routine, start, ceiling, liters) {
    "holds the ceiling"
  } else if settled is some(peak) and peak.is_below(ceiling.units) {
    // Peaks that fall toward the ceiling itself may never reach it.
    proof gets_under(routine, start.amount(), ceiling, liters, peak.ratio())
    "goes over at first"
  } else {
    "goes over"
  }

  trend = match settled {
    some(peak) => "In the long run, each cycle peaks at {level(peak, ceiling)} mg/L."
    none => "Nitrate rises without limit."
  }

  "{liters} L {outcome}. {trend}"
}
