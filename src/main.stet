// The command: it reads the options, and prints the forecast and the verdict. It exits with 0 if
// there's a plan that holds the ceiling, with 1 if there's none, and with 2 for a bad option.
must only panic explicitly

import cli
import ./answer { Answer, find_answer }
import ./forecast { is_left_by, start_day, tank_after }
import ./model { fits, has_plan, holds_forever, is_safe }
import ./options { Options, Question }
import ./report
import ./tables { RoutineTable, print_catch_up, print_forecast }
import ./verdict { verdict }

// The table follows the change that was asked about, or else the advice, or else the largest
// that's allowed.
spec fn is_change_to_show(shown: Int, question: Question, answer: Answer) -> Bool {
  if question.chosen is some(liters) { return shown == liters }
  if answer is :plan(_, liters) { return shown == liters }
  if question.safe is some(liters) { return shown == liters }
  fits(question.routine, shown) and not fits(question.routine, shown + 1)
}

fn change_to_show(question: Question, answer: Answer) -> Size {
  claim is_change_to_show(result, question, answer)

  question.chosen else match answer {
    :plan(_, liters) => liters
    :obstacle(_) | :shortfall(_, _) => question.safe else question.routine.largest_change()
  }
}

// Prints any catch-up, the routine's table and the verdict, and returns the exit code.
fn advise(question: Question) -> u8 {
  // The answer, the tables and the verdict are all about this question.
  claim before find_answer(routine, ceiling, safe) {
    routine == question.routine and ceiling == question.ceiling and safe == question.safe
  }

  claim before print_catch_up(routine, catch_up, ceiling) {
    last find_answer(routine, ceiling) returned answer and catch_up == answer.catch_up()
  }

  claim before print_forecast(shown, by_cycle) {
    last find_answer(shown.routine, shown.ceiling) returned answer
      and print_catch_up called
      and is_left_by(shown.start, shown.routine, answer.catch_up())
      and shown.days_before == max(answer.catch_up().size - 1, 0)
      and is_change_to_show(shown.liters, question, answer)
      and shown.cycles == question.cycles
      and by_cycle == question.by_cycle
  }

  claim before verdict(routine, ceiling, answer, chosen) {
    last find_answer(routine, ceiling) returned answer and chosen == question.chosen
  }

  // There's an answer, a table and a verdict, and the exit code follows the answer.
  claim find_answer called and print_forecast called and verdict(_, _, _, _) called
  claim after verdict(_, _, _, _) returned text { Console.print("\n{text}") called }
  claim every find_answer(_, _, _) returned answer {
    result == if answer is :plan(_, _) { 0 } else { 1 }
  }

  claim if question.safe is some(safe) {
    result == if has_plan(question.routine, question.ceiling, safe) { 0 } else { 1 }
  }

  // Unless the keeper asks to see another change, a run that exits with 0 shows one that holds.
  claim before print_forecast(shown, _) {
    question.chosen is not none
      or holds_forever(shown.routine, shown.start.amount(), shown.ceiling, shown.liters)
      or last find_answer returned :obstacle(_) | :shortfall(_, _)
  }

  // No table shows a change that's larger than the safe one.
  claim before print_catch_up(_, catch_up, _) {
    if question.safe is some(safe) { is_safe(catch_up, safe) }
  }

  claim before print_forecast(shown, _) {
    if question.safe is some(safe) { shown.liters <= safe }
  }

  Question { routine, ceiling, safe, chosen, cycles, by_cycle } = question
  answer = find_answer(routine, ceiling, safe)
  catch_up = answer.catch_up()
  shown = RoutineTable {
    routine,
    start: tank_after(routine, catch_up),
    days_before: start_day(catch_up),
    liters: change_to_show(question, answer),
    cycles,
    ceiling,
  }

  print_catch_up(routine, catch_up, ceiling)
  print_forecast(shown, by_cycle)
  Console.print("\n{verdict(routine, ceiling, answer, chosen)}")
  if answer is :plan(_, _) { 0 } else { 1 }
}

fn main() -> u8 {
  // The advice is about the question in the options.
  claim before advise(question) {
    last cli.read<Options>(_, _, _, _, _) returned given and given.asks(question)
  }

  // Options that pass their checks get advice, which decides the exit code.
  claim after Options.question(_) returned _ { advise called }
  claim every advise(_) returned code { result == code }

  options = cli.read<Options>("nitrate") catch e { return cli.report(e) }
  question = options.question() catch e { return cli.report(e) }

  Console.print("{report.summary(question.routine, question.ceiling, question.safe)}\n")
  advise(question)
}
