// Puts the verdict together, and has its sentences about what to change and where a change leads.
// Those about why there's nothing to recommend are in src/reasons.stet.
part proofs/verdict

import ./answer { Answer }
import ./cycle { long_run_peak, no_higher_in_turn }
import ./figures { every_so_many, level, plain }
import ./forecast { is_left_by, start_day, tank_after }
import ./model {
  Ratio, Unlimited, When, holds_forever, holds_from, holds_in_the_end, is_over, level_from, passes,
  settles_at, start_of, stays_near,
}
import ./plan { is_enough }
import ./reasons { explain_obstacle, explain_shortfall, other_schedules }
import ./routine { Amount, Routine }
import ./safe_plan { can_be_planned, longest_interval }
import ./tank { Tank }

// `chosen` is a change that the keeper asked about.
pub fn verdict(routine: Routine, ceiling: Amount, answer: Answer, chosen: Size?) -> Text {
  require (chosen else 0) <= routine.largest_change()
  require answer.catch_up().all(liters => liters <= routine.largest_change())
  require if answer is :plan(_, liters) { liters <= routine.largest_change() }
  require if answer is :shortfall(safe, _) { safe <= routine.largest_change() }

  // It opens with the answer, or with the catch-up and then the answer.
  claim match answer {
    :plan(catch_up, liters) => result
      == catch_up_advice(catch_up)
        + routine_advice(routine, tank_after(routine, catch_up), ceiling, liters, chosen)
    :obstacle(_) => result.starts_with("No water change can ")
    :shortfall(safe, _) => result.starts_with("There's no plan with changes of up to {safe} L.")
  }

  claim if answer is :plan([], liters) {
    if liters == 0 {
      result.starts_with("No water change is needed ")
    } else {
      result.starts_with("Change {liters} L ")
    }
  }

  // The reason is the answer's, and it's about this routine and this ceiling.
  claim before explain_obstacle(its_routine, its_ceiling, obstacle) {
    (its_routine, its_ceiling) == (routine, ceiling) and answer == :obstacle(obstacle)
  }

  claim before explain_shortfall(its_routine, its_ceiling, shortfall) {
    (its_routine, its_ceiling) == (routine, ceiling)
      and answer is :shortfall(_, found)
      and shortfall == found
  }

  claim if answer is :obstacle(_) {
    explain_obstacle called and can_be_planned(routine, ceiling) called
  }

  claim if answer is :shortfall(safe, _) {
    explain_shortfall called
      and longest_interval(routine, ceiling, safe) called
      and other_schedules(routine, ceiling, safe) called
  }

  // The keeper's change is judged, and each judgment is about the tank that any catch-up leaves.
  claim if chosen is some(liters) { outlook(_, _, _, liters) called }
  claim before outlook(its_routine, start, its_ceiling, _) {
    (its_routine, its_ceiling) == (routine, ceiling)
      and is_left_by(start, routine, answer.catch_up())
  }

  match answer {
    :plan(catch_up, liters) => {
      start = tank_after(routine, catch_up)
      "{catch_up_advice(catch_up)}{routine_advice(routine, start, ceiling, liters, chosen)}"
    }
    :obstacle(obstacle) => {
      var lines: List<Text> = ["No water change can keep {goal(ceiling)}."]
      lines.append(explain_obstacle(routine, ceiling, obstacle))
      if can_be_planned(routine, ceiling) {
        lines.push("Add --safe-change LITERS for a catch-up plan.")
      }

      lines.push(closing_line(routine, ceiling, chosen))
      lines.join("\n  ")
    }
    :shortfall(safe, shortfall) => {
      var lines: List<Text> = ["There's no plan with changes of up to {safe} L."]
      lines.push(explain_shortfall(routine, ceiling, shortfall))
      lines.append(other_schedules(routine, ceiling, safe))
      lines.push(closing_line(routine, ceiling, chosen))
      lines.join("\n  ")
    }
  }
}

fn goal(ceiling: Amount) -> Text { "nitrate at or below {plain(ceiling)} mg/L" }

// Returns the lines that come before the routine's advice, if there's a catch-up.
fn catch_up_advice(catch_up: [Size]) -> Text {
  claim match catch_up {
    [] => result == ""
    [only] => result.starts_with("Catch up first: change {only} L today.")
    else => result.starts_with(
      "Catch up first: change {catch_up[0]} L a day from today, ending with {catch_up[catch_up.size - 1]} L on day {catch_up.size - 1}."
    )
  }

  last = catch_up.last() else return ""
  day = start_day(catch_up)
  changes = if day == 0 {
    "{last} L today"
  } else {
    "{catch_up[0]} L a day from today, ending with {last} L on day {day}"
  }

  "Catch up first: change {changes}.\nThen, counting from day {day}:\n"
}

// Recommends `least`, and compares it with one liter less and with the keeper's own change.
fn routine_advice(
  routine: Routine,
  start: Tank,
  ceiling: Amount,
  least: Size,
  chosen: Size?,
) -> Text {
  require least <= routine.largest_change(), (chosen else 0) <= routine.largest_change()

  claim least > 0 or result.starts_with("No water change is needed ")
  claim least == 0 or result.starts_with("Change {least} L ")
  claim if chosen is some(liters) { outlook(_, _, _, liters) called }

  var lines = List<Text>(), compared: List<Size> = [least]
  if least == 0 {
    lines.push("No water change is needed to keep {goal(ceiling)}.")
    if routine.evaporation > 0 {
      lines.push("Keep topping off {every_so_many(routine.top_off_every)}.")
    }
  } else {
    schedule = every_so_many(routine.change_every)
    lines.push("Change {least} L {schedule}. That's the least that keeps {goal(ceiling)}.")
    compared.push(least - 1)
  }

  if chosen is some(liters) { compared.push_unique(liters) }
  for at, liters in compared {
    invariant if chosen is some(asked) and compared[..at].has(asked) {
      outlook(_, _, _, asked) called
    }

    lines.push(outlook(routine, start, ceiling, liters))
  }

  lines.join("\n  ")
}

// Ends a verdict that has nothing to recommend. It judges the keeper's own change on today's tank,
// or if they gave none, says that the table's change isn't advice.
fn closing_line(routine: Routine, ceiling: Amount, chosen: Size?) -> Text {
  require (chosen else 0) <= routine.largest_change()

  liters = chosen else return "The forecast shows the largest change, and isn't advice."
  outlook(routine, Tank.today(routine), ceiling, liters)
}

// Says where a change of this size leads, from the tank that the routine starts with.
fn outlook(routine: Routine, start: Tank, ceiling: Amount, liters: Size) -> Text {
  require liters <= routine.largest_change()

  claim if holds_forever(routine, start.amount(), ceiling, liters) {
    result.starts_with("{liters} L holds the ceiling.")
  } else if long_run_peak(routine, start, liters) is some(peak)
      and peak.top() < ceiling.units * peak.bottom() {
    // A routine that settles below the ceiling isn't written off, and the hope isn't a false one.
    result.starts_with("{liters} L goes over at first.")
      and holds_in_the_end(routine, start.amount(), ceiling, liters)
  } else {
    result.starts_with("{liters} L goes over.")
  }

  claim match long_run_peak(routine, start, liters) {
    some(peak) => result.ends_with(" peaks at {level(peak, ceiling)} mg/L.")
    none => result.ends_with(" rises without limit.")
  }

  settled = long_run_peak(routine, start, liters)
  outcome = if is_enough(routine, start, ceiling, liters) {
    "holds the ceiling"
  } else if settled is some(peak) and peak.is_below(ceiling.units) {
    // Peaks that fall toward the ceiling itself may never reach it.
    proof gets_under(routine, start.amount(), ceiling, liters, peak.ratio())
    "goes over at first"
  } else {
    "goes over"
  }

  trend = match settled {
    some(peak) => "In the long run, each cycle peaks at {level(peak, ceiling)} mg/L."
    none => "Nitrate rises without limit."
  }

  "{liters} L {outcome}. {trend}"
}
