// The command: it reads the options, and prints the forecast and the verdict. It exits with 0 if
// there's a plan that holds the ceiling, with 1 if there's none, and with 2 for a bad option.
must only panic explicitly

import cli
import ./answer { Answer, find_answer }
import ./forecast {
  Forecast, catch_up_day, is_catch_up_day, is_change_number, is_cycle_number, is_left_by,
  is_evening_number, start_day, tank_after,
}
import ./model { fits, has_plan, holds_forever, is_gentle }
import ./options { Options, Question }
import ./report
import ./routine { Amount, Count, Routine }
import ./tank { Tank }
import ./verdict { verdict }

// The table follows the change that was asked about, or else the advice, or else the largest
// that's allowed.
spec fn is_change_to_show(shown: Int, question: Question, answer: Answer) -> Bool {
  if question.chosen is some(liters) { return shown == liters }
  if answer is :plan(_, liters) { return shown == liters }
  if question.safe is some(liters) { return shown == liters }
  fits(question.routine, shown) and not fits(question.routine, shown + 1)
}

fn change_to_show(question: Question, answer: Answer) -> Size {
  claim is_change_to_show(result, question, answer)

  question.chosen else match answer {
    :plan(_, liters) => liters
    :obstacle(_) | :shortfall(_, _) => question.safe else question.routine.largest_change()
  }
}

fn print_catch_up(routine: Routine, catch_up: [Size], ceiling: Amount) {
  require catch_up.all(liters => liters <= routine.largest_change())

  // The table has a row for each change, in order, with the model's tank.
  claim before report.table_row(number, day, changed, limit) {
    number == report.table_row.calls.size
      and is_catch_up_day(day, routine, catch_up, number)
      and changed == catch_up[number]
      and limit == ceiling
  }

  claim report.table_row.calls.size == catch_up.size
  claim after report.table_row(_, _, _, _) returned row { Console.print(row) called }

  if catch_up.is_empty() { return }

  Console.print(report.catch_up_heading())
  var tank = Tank.today(routine)
  for number, liters in catch_up {
    invariant is_left_by(tank, routine, catch_up[..number])
      and report.table_row.calls.size == number

    day = catch_up_day(edit tank, routine, number, liters)
    Console.print(report.table_row(number, day, liters, ceiling))
  }

  Console.print("")
}

// Prints the routine's table. Its days are numbered from the one after `days_before`.
fn print_forecast(
  routine: Routine,
  start: Tank,
  days_before: Size,
  liters: Size,
  cycles: Count,
  ceiling: Amount,
  by_cycle: Bool,
) {
  require start.water == routine.volume, liters <= routine.largest_change()

  // There's one table, of the kind that was asked for, and either kind is about the same tank.
  claim print_cycles.calls.size == if by_cycle { 1 } else { 0 }
  claim print_days.calls.size == if by_cycle { 0 } else { 1 }
  spec asked = (routine, start, days_before, liters, cycles, ceiling)
  claim before print_cycles(tank, first, before, changed, count, limit) {
    (tank, first, before, changed, count, limit) == asked
  }

  claim before print_days(tank, first, before, changed, count, limit) {
    (tank, first, before, changed, count, limit) == asked
  }

  if by_cycle {
    print_cycles(routine, start, days_before, liters, cycles, ceiling)
  } else {
    print_days(routine, start, days_before, liters, cycles, ceiling)
  }
}

fn print_days(
  routine: Routine,
  start: Tank,
  days_before: Size,
  liters: Size,
  cycles: Count,
  ceiling: Amount,
) {
  require start.water == routine.volume, liters <= routine.largest_change()

  // The table has a row for each of the model's days, in order, under the right heading.
  claim before report.table_heading(changed) { changed == liters }
  claim before report.table_row(number, day, changed, limit) {
    number == days_before + report.table_row.calls.size + 1
      and is_evening_number(day.evening, routine, start.amount(), liters, number - days_before)
      and is_change_number(day.changed, routine, start.amount(), liters, number - days_before)
      and changed == liters
      and limit == ceiling
  }

  claim report.table_row.calls.size == cycles * routine.change_every
  claim after report.table_row(_, _, _, _) returned row { Console.print(row) called }

  Console.print(report.table_heading(liters))
  var forecast = Forecast(routine, start, liters), number: Int = days_before
  while forecast.cycles_done < cycles {
    invariant number
      == days_before + forecast.cycles_done * routine.change_every + forecast.days_done
    invariant number == days_before + report.table_row.calls.size
    invariant number <= days_before + cycles * routine.change_every

    number += 1
    Console.print(report.table_row(number, forecast.next_day(), liters, ceiling))
  }
}

fn print_cycles(
  routine: Routine,
  start: Tank,
  days_before: Size,
  liters: Size,
  cycles: Count,
  ceiling: Amount,
) {
  require start.water == routine.volume, liters <= routine.largest_change()

  // The table has a row for each of the model's cycles, in order, under the right heading.
  claim before report.cycles_heading(changed) { changed == liters }
  claim before report.cycle_row(number, day, cycle, limit) {
    number == report.cycle_row.calls.size + 1
      and day == days_before + number * routine.change_every
      and is_cycle_number(cycle, routine, start.amount(), liters, number)
      and limit == ceiling
  }

  claim report.cycle_row.calls.size == cycles
  claim after report.cycle_row(_, _, _, _) returned row { Console.print(row) called }

  Console.print(report.cycles_heading(liters))
  var forecast = Forecast(routine, start, liters)
  for done in 0..cycles {
    number = done + 1
    day = days_before + i128(number) * routine.change_every
    Console.print(report.cycle_row(number, day, forecast.next_cycle(), ceiling))
  }
}

// Prints any catch-up, the routine's table and the verdict, and returns the exit code.
fn advise(question: Question) -> u8 {
  // The answer, the tables and the verdict are all about this question.
  claim before find_answer(routine, ceiling, safe) {
    routine == question.routine and ceiling == question.ceiling and safe == question.safe
  }

  claim before print_catch_up(routine, catch_up, ceiling) {
    last find_answer(routine, ceiling) returned answer and catch_up == answer.catch_up()
  }

  claim before print_forecast(routine, start, days_before, liters, cycles, ceiling, by_cycle) {
    last find_answer(routine, ceiling) returned answer
      and print_catch_up called
      and is_left_by(start, routine, answer.catch_up())
      and days_before == max(answer.catch_up().size - 1, 0)
      and is_change_to_show(liters, question, answer)
      and cycles == question.cycles
      and by_cycle == question.by_cycle
  }

  claim before verdict(routine, ceiling, answer, chosen) {
    last find_answer(routine, ceiling) returned answer and chosen == question.chosen
  }

  // There's an answer, a table and a verdict, and the exit code follows the answer.
  claim find_answer called and print_forecast called and verdict(_, _, _, _) called
  claim after verdict(_, _, _, _) returned text { Console.print("\n{text}") called }
  claim every find_answer(_, _, _) returned answer {
    result == if answer is :plan(_, _) { 0 } else { 1 }
  }

  claim if question.safe is some(safe) {
    result == if has_plan(question.routine, question.ceiling, safe) { 0 } else { 1 }
  }

  // Unless the keeper asks to see another change, a run that exits with 0 shows one that holds.
  claim before print_forecast(routine, start, _, liters, _, ceiling, _) {
    question.chosen is not none
      or holds_forever(routine, start.amount(), ceiling, liters)
      or last find_answer returned :obstacle(_) | :shortfall(_, _)
  }

  // No table shows a change that's larger than the safe one.
  claim before print_catch_up(_, catch_up, _) {
    if question.safe is some(safe) { is_gentle(catch_up, safe) }
  }

  claim before print_forecast(_, _, _, liters, _, _, _) {
    if question.safe is some(safe) { liters <= safe }
  }

  Question { routine, ceiling, safe, chosen, cycles, by_cycle } = question
  answer = find_answer(routine, ceiling, safe)
  catch_up = answer.catch_up()
  print_catch_up(routine, catch_up, ceiling)
  start = tank_after(routine, catch_up)
  shown = change_to_show(question, answer)
  print_forecast(routine, start, start_day(catch_up), shown, cycles, ceiling, by_cycle)
  Console.print("\n{verdict(routine, ceiling, answer, chosen)}")
  if answer is :plan(_, _) { 0 } else { 1 }
}

fn main() -> u8 {
  // The advice is about the question in the options.
  claim before advise(question) {
    last cli.read<Options>(_, _, _, _, _) returned given and given.asks(question)
  }

  // Options that pass their checks get advice, which decides the exit code.
  claim after Options.question(_) returned _ { advise called }
  claim every advise(_) returned code { result == code }

  options = cli.read<Options>("nitrate") catch e { return cli.report(e) }
  question = options.question() catch e { return cli.report(e) }

  Console.print("{report.summary(question.routine, question.ceiling, question.safe)}\n")
  advise(question)
}
