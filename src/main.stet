// The command: it reads the options, and prints the forecast and the verdict. It exits with 0 if
// there's a plan that holds the ceiling, with 1 if there's none, and with 2 for a bad option.
must only panic explicitly

import cli
import ./forecast {
  Forecast, catch_up_day, is_catch_up_day, is_change_number, is_cycle_number, is_left_by,
  is_evening_number, start_day, tank_after,
}
import ./model { fits, has_plan, holds_forever, is_gentle }
import ./options { Options, Question }
import ./plan { Plan, smallest_change }
import ./report
import ./routine { Amount, Count, Routine }
import ./safe_plan { safe_plan }
import ./tank { Tank }
import ./verdict { safe_verdict, verdict }

// The table follows the change that was asked about, or else the advice, or else the largest.
spec fn is_change_to_show(shown: Int, routine: Routine, plan: Plan, chosen: Int?) -> Bool {
  if chosen is some(liters) { return shown == liters }
  if plan is :change(liters) { return shown == liters }
  fits(routine, shown) and not fits(routine, shown + 1)
}

fn change_to_show(routine: Routine, plan: Plan, chosen: Size?) -> Size {
  claim is_change_to_show(result, routine, plan, chosen)

  chosen else match plan {
    :change(liters) => liters
    :impossible(_) => routine.largest_change()
  }
}

fn print_catch_up(routine: Routine, catch_up: [Size], ceiling: Amount) {
  require catch_up.all(liters => liters <= routine.largest_change())

  // The table has a row for each change, in order, with the model's tank.
  claim before report.table_row(number, day, changed, limit) {
    number == report.table_row.calls.size
      and is_catch_up_day(day, routine, catch_up, number)
      and changed == catch_up[number]
      and limit == ceiling
  }

  claim report.table_row.calls.size == catch_up.size
  claim after report.table_row(_, _, _, _) returned row { Console.print(row) called }

  if catch_up.is_empty() { return }

  Console.print(report.catch_up_heading())
  var tank = Tank.today(routine)
  for number, liters in catch_up {
    invariant is_left_by(tank, routine, catch_up[..number])
      and report.table_row.calls.size == number

    day = catch_up_day(edit tank, routine, number, liters)
    Console.print(report.table_row(number, day, liters, ceiling))
  }

  Console.print("")
}

// Prints the routine's table. Its days are numbered from the one after `days_before`.
fn print_forecast(
  routine: Routine,
  start: Tank,
  days_before: Size,
  liters: Size,
  cycles: Count,
  ceiling: Amount,
  by_cycle: Bool,
) {
  require start.water == routine.volume, liters <= routine.largest_change()

  // There's one table, of the kind that was asked for, and either kind is about the same tank.
  claim print_cycles.calls.size == if by_cycle { 1 } else { 0 }
  claim print_days.calls.size == if by_cycle { 0 } else { 1 }
  spec asked = (routine, start, days_before, liters, cycles, ceiling)
  claim before print_cycles(tank, first, before, changed, count, limit) {
    (tank, first, before, changed, count, limit) == asked
  }

  claim before print_days(tank, first, before, changed, count, limit) {
    (tank, first, before, changed, count, limit) == asked
  }

  if by_cycle {
    print_cycles(routine, start, days_before, liters, cycles, ceiling)
  } else {
    print_days(routine, start, days_before, liters, cycles, ceiling)
  }
}

fn print_days(
  routine: Routine,
  start: Tank,
  days_before: Size,
  liters: Size,
  cycles: Count,
  ceiling: Amount,
) {
  require start.water == routine.volume, liters <= routine.largest_change()

  // The table has a row for each of the model's days, in order, under the right heading.
  claim before report.table_heading(changed) { changed == liters }
  claim before report.table_row(number, day, changed, limit) {
    number == days_before + report.table_row.calls.size + 1
      and is_evening_number(day.evening, routine, start.amount(), liters, number - days_before)
      and is_change_number(day.changed, routine, start.amount(), liters, number - days_before)
      and changed == liters
      and limit == ceiling
  }

  claim report.table_row.calls.size == cycles * routine.change_every
  claim after report.table_row(_, _, _, _) returned row { Console.print(row) called }

  Console.print(report.table_heading(liters))
  var forecast = Forecast(routine, start, liters), number: Int = days_before
  while forecast.cycles_done < cycles {
    invariant number
      == days_before + forecast.cycles_done * routine.change_every + forecast.days_done
    invariant number == days_before + report.table_row.calls.size
    invariant number <= days_before + cycles * routine.change_every

    number += 1
    Console.print(report.table_row(number, forecast.next_day(), liters, ceiling))
  }
}

fn print_cycles(
  routine: Routine,
  start: Tank,
  days_before: Size,
  liters: Size,
  cycles: Count,
  ceiling: Amount,
) {
  require start.water == routine.volume, liters <= routine.largest_change()

  // The table has a row for each of the model's cycles, in order, under the right heading.
  claim before report.cycles_heading(changed) { changed == liters }
  claim before report.cycle_row(number, day, cycle, limit) {
    number == report.cycle_row.calls.size + 1
      and day == days_before + number * routine.change_every
      and is_cycle_number(cycle, routine, start.amount(), liters, number)
      and limit == ceiling
  }

  claim report.cycle_row.calls.size == cycles
  claim after report.cycle_row(_, _, _, _) returned row { Console.print(row) called }

  Console.print(report.cycles_heading(liters))
  var forecast = Forecast(routine, start, liters)
  for done in 0..cycles {
    number = done + 1
    day = days_before + i128(number) * routine.change_every
    Console.print(report.cycle_row(number, day, forecast.next_cycle(), ceiling))
  }
}

// Prints the forecast and the verdict for a keeper who gave no safe change, and returns the exit
// code.
fn advise(routine: Routine, ceiling: Amount, chosen: Size?, cycles: Count, by_cycle: Bool) -> u8 {
  require (chosen else 0) <= routine.largest_change()

  // The plan, the table and the verdict are all about this tank and this ceiling.
  claim before smallest_change(tank, limit) { tank == routine and limit == ceiling }
  claim before print_forecast(tank, start, days_before, liters, count, limit, is_by_cycle) {
    last smallest_change(tank, limit) returned advice
      and start == Tank.today(tank)
      and days_before == 0
      and count == cycles
      and is_by_cycle == by_cycle
      and is_change_to_show(liters, tank, advice, chosen)
  }

  claim before verdict(tank, limit, advice, asked) {
    last smallest_change(tank, limit) returned advice and asked == chosen
  }

  // There's a plan, a table and a verdict, and the exit code follows the plan.
  claim smallest_change(_, _) called
  claim after verdict(_, _, _, _) returned text { Console.print("\n{text}") called }
  claim after smallest_change(_, _) returned _ {
    print_forecast called and verdict(_, _, _, _) called
  }

  claim every smallest_change(_, _) returned advice {
    result == if advice is :change(_) { 0 } else { 1 }
  }

  // Unless the keeper asks to see another change, a run that exits with 0 shows one that holds.
  claim before print_forecast(tank, start, _, liters, _, limit, _) {
    chosen is not none
      or holds_forever(tank, start.amount(), limit, liters)
      or last smallest_change returned :impossible(_)
  }

  plan = smallest_change(routine, ceiling)
  shown = change_to_show(routine, plan, chosen)
  print_forecast(routine, Tank.today(routine), 0, shown, cycles, ceiling, by_cycle)
  Console.print("\n{verdict(routine, ceiling, plan, chosen)}")
  if plan is :change(_) { 0 } else { 1 }
}

// Does the same for a keeper who gave one, and prints any catch-up first.
fn advise_safely(
  routine: Routine,
  ceiling: Amount,
  safe: Count,
  chosen: Size?,
  cycles: Count,
  by_cycle: Bool,
) -> u8 {
  require (chosen else 0) <= safe <= routine.largest_change()

  // The plan, the tables and the verdict are all about this tank, ceiling and safe change.
  claim before print_catch_up(tank, changes, limit) {
    last safe_plan(routine, ceiling, safe) returned :plan(planned, _)
      and tank == routine
      and limit == ceiling
      and changes == planned
  }

  claim before print_forecast(tank, start, days_before, liters, count, limit, is_by_cycle) {
    last safe_plan(routine, ceiling, safe) returned advice
      and tank == routine
      and limit == ceiling
      and count == cycles
      and is_by_cycle == by_cycle
      and match advice {
        :plan(changes, least) => print_catch_up called
          and is_left_by(start, tank, changes)
          and days_before == max(changes.size - 1, 0)
          and liters == (chosen else least)
        :impossible(_) =>
          is_left_by(start, tank, []) and days_before == 0 and liters == (chosen else safe)
      }
  }

  claim before safe_verdict(tank, limit, most, advice, asked) {
    last safe_plan(routine, ceiling, safe) returned advice
      and tank == routine
      and limit == ceiling
      and most == safe
      and asked == chosen
  }

  // There's a table and a verdict, and the exit code is 0 just when a plan exists.
  claim print_forecast called and safe_verdict called
  claim after safe_verdict(_, _, _, _, _) returned text { Console.print("\n{text}") called }
  claim result == if has_plan(routine, ceiling, safe) { 0 } else { 1 }

  // No table shows a change that's larger than the safe one.
  claim before print_catch_up(_, changes, _) { is_gentle(changes, safe) }
  claim before print_forecast(_, _, _, liters, _, _, _) { liters <= safe }

  plan = safe_plan(routine, ceiling, safe)
  match plan {
    :plan(catch_up, liters) => {
      print_catch_up(routine, catch_up, ceiling)
      start = tank_after(routine, catch_up)
      shown = chosen else liters
      print_forecast(routine, start, start_day(catch_up), shown, cycles, ceiling, by_cycle)
    }
    :impossible(_) =>
      print_forecast(routine, Tank.today(routine), 0, chosen else safe, cycles, ceiling, by_cycle)
  }

  Console.print("\n{safe_verdict(routine, ceiling, safe, plan, chosen)}")
  if plan is :plan(_, _) { 0 } else { 1 }
}

fn main() -> u8 {
  // The advice is about the tank and the ceiling in the options.
  claim before advise(tank, ceiling, asked, cycles, by_cycle) {
    last cli.read<Options>(_, _, _, _, _) returned given
      and given.describes(tank)
      and ceiling == given.ceiling
      and given.safe_change is none
      and asked == given.change
      and cycles == given.cycles
      and by_cycle == given.by_cycle
  }

  claim before advise_safely(tank, ceiling, most, asked, cycles, by_cycle) {
    last cli.read<Options>(_, _, _, _, _) returned given
      and given.describes(tank)
      and ceiling == given.ceiling
      and given.safe_change == most
      and asked == given.change
      and cycles == given.cycles
      and by_cycle == given.by_cycle
  }

  // Options that pass their checks get advice, which decides the exit code.
  claim after Options.chosen_change(_, _) returned _ { advise called or advise_safely called }
  claim every advise(_, _, _, _, _) returned code { result == code }
  claim every advise_safely(_, _, _, _, _, _) returned code { result == code }

  options = cli.read<Options>("nitrate") catch e { return cli.report(e) }
  question = options.question() catch e { return cli.report(e) }

  Question { routine, ceiling, safe, chosen, cycles, by_cycle } = question
  Console.print("{report.summary(routine, ceiling, safe)}\n")
  match safe {
    none => advise(routine, ceiling, chosen, cycles, by_cycle)
    some(liters) => advise_safely(routine, ceiling, liters, chosen, cycles, by_cycle)
  }
}
