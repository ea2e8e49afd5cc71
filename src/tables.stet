// Prints the three tables: the catch-up, and the routine by day or by cycle. This module picks each
// row's tank, and src/report.stet lays the row out.
import ./forecast {
  Forecast, catch_up_day, is_catch_up_day, is_model_change, is_model_cycle, is_model_evening,
  is_left_by,
}
import ./report
import ./routine { Amount, Count, Routine }
import ./tank { Tank }

// What the routine's table shows, whichever kind of row it has.
pub data RoutineTable {
  routine: Routine,
  start: Tank,
  days_before: Size,  // Its days are numbered from the one after this.
  liters: Size,       // changed at the end of each cycle
  cycles: Count,
  ceiling: Amount,
} where start.water == routine.volume, liters <= routine.largest_change()

// Prints nothing if there's no catch-up.
pub fn print_catch_up(routine: Routine, catch_up: [Size], ceiling: Amount) {
  require catch_up.all(liters => liters <= routine.largest_change())

  // The table has a row for each change, in order, with the model's tank.
  claim before report.day_row(number, day, liters, its_ceiling) {
    number == report.day_row.calls.size
      and is_catch_up_day(day, routine, catch_up, number)
      and liters == catch_up[number]
      and its_ceiling == ceiling
  }

  claim report.day_row.calls.size == catch_up.size
  claim after report.day_row(_, _, _, _) returned row { Console.print(row) called }

  if catch_up.is_empty() { return }

  Console.print(report.catch_up_heading())
  var tank = Tank.today(routine)
  for number, liters in catch_up {
    invariant is_left_by(tank, routine, catch_up[..number]) and report.day_row.calls.size == number

    day = catch_up_day(edit tank, routine, number, liters)
    Console.print(report.day_row(number, day, liters, ceiling))
  }

  Console.print("")
}

pub fn print_forecast(shown: RoutineTable, by_cycle: Bool) {
  // There's one table, of the kind that was asked for, and either kind is about the same tank.
  claim print_cycles.calls.size == if by_cycle { 1 } else { 0 }
  claim print_days.calls.size == if by_cycle { 0 } else { 1 }
  claim before print_cycles(printed) { printed == shown }
  claim before print_days(printed) { printed == shown }

  if by_cycle { print_cycles(shown) } else { print_days(shown) }
}

fn print_days(shown: RoutineTable) {
  // The table has a row for each of the model's days, in order, under the right heading.
  claim before report.days_heading(liters) { liters == shown.liters }
  claim before report.day_row(number, day, liters, ceiling) {
    row = report.day_row.calls.size + 1
    number == shown.days_before + row
      and is_model_evening(day.evening, shown.routine, shown.start.amount(), liters, row)
      and is_model_change(day.changed, shown.routine, shown.start.amount(), liters, row)
      and liters == shown.liters
      and ceiling == shown.ceiling
  }

  claim report.day_row.calls.size == shown.cycles * shown.routine.change_every
  claim after report.day_row(_, _, _, _) returned row { Console.print(row) called }

  RoutineTable { routine, start, days_before, liters, cycles, ceiling } = shown
  Console.print(report.days_heading(liters))
  var forecast = Forecast(routine, start, liters), number: Int = days_before
  while forecast.cycles_done < cycles {
    invariant number
      == days_before + forecast.cycles_done * routine.change_every + forecast.days_done
    invariant number == days_before + report.day_row.calls.size
    invariant number <= days_before + cycles * routine.change_every

    number += 1
    Console.print(report.day_row(number, forecast.next_day(), liters, ceiling))
  }
}

fn print_cycles(shown: RoutineTable) {
  // The table has a row for each of the model's cycles, in order, under the right heading.
  claim before report.cycles_heading(liters) { liters == shown.liters }
  claim before report.cycle_row(number, day, cycle, ceiling) {
    number == report.cycle_row.calls.size + 1
      and day == shown.days_before + number * shown.routine.change_every
      and is_model_cycle(cycle, shown.routine, shown.start.amount(), shown.liters, number)
      and ceiling == shown.ceiling
  }

  claim report.cycle_row.calls.size == shown.cycles
  claim after report.cycle_row(_, _, _, _) returned row { Console.print(row) called }

  RoutineTable { routine, start, days_before, liters, cycles, ceiling } = shown
  Console.print(report.cycles_heading(liters))
  var forecast = Forecast(routine, start, liters)
  for done in 0..cycles {
    number = done + 1
    day = days_before + i128(number) * routine.change_every
    Console.print(report.cycle_row(number, day, forecast.next_cycle(), ceiling))
  }
}
