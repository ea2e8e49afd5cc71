// The command: it reads the options, and prints the forecast and the verdict. It exits with 0 if
// some change holds the ceiling, with 1 if none does, and with 2 for a bad option.
must only panic explicitly

import cli
import ./forecast { Forecast, is_change_number, is_evening_number }
import ./model { fits, holds_forever }
import ./plan { Plan, smallest_change }
import ./report
import ./routine { Amount, Count, Routine, Volume, runs_dry }
import ./tank { Tank }
import ./verdict { verdict }

type Liters = Int where it >= 0, "can't be negative"

// Forecasts aquarium nitrate, and finds the smallest water change that keeps it under a ceiling.
data Options {
  volume: Volume,         // water in the full tank
  nitrate: Amount,        // nitrate in the full tank today (1 mg/L is 1 ppm)
  production: Amount,     // nitrate made each day (the daily rise in mg/L times the volume)
  evaporation: Amount,    // water lost each day
  replacement: Amount,    // nitrate in the replacement water
  every: Count,           // days between changes
  ceiling: Amount,        // the most nitrate that you'll allow
  top_off_every: Count?,  // days between top-offs (default: only just before each change)
  change: Liters?,        // forecast with this many whole liters (default: the smallest that works)
  cycles: Count = 4,      // how many cycles to forecast
}

Options is cli.Cli {
  volume as "--volume LITERS",
  nitrate as "--nitrate MG/L",
  production as "--production MG",
  evaporation as "--evaporation LITERS",
  replacement as "--replacement MG/L",
  every as "--every DAYS",
  ceiling as "--ceiling MG/L",
  top_off_every as "--top-off-every DAYS",
  change as "--change LITERS",
  cycles as "--cycles N"
}

spec fn Options.describes(self, routine: Routine) -> Bool {
  routine.volume == @volume
    and routine.nitrate == @nitrate
    and routine.production == @production
    and routine.evaporation == @evaporation
    and routine.replacement == @replacement
    and routine.change_every == @every
    and routine.top_off_every
      == if @top_off_every is some(days) and days < @every { days } else { @every }
}

fn Options.routine(self) -> Routine {
  // The advice is about the tank that the keeper described, and only a dry tank is refused.
  claim succeeds == (@evaporation.units * min(@top_off_every else @every, @every) < @volume.units)
  claim if succeeds { @describes(result) }

  // Every change comes with a top-off, so they're never further apart than the changes are.
  top_off_every = min(@top_off_every else @every, @every)
  if runs_dry(@volume, @evaporation, top_off_every) {
    fail cli.invalid(
      "nitrate",
      "the tank would run dry before it's topped off, so lower --top-off-every or check --evaporation",
    )
  }

  Routine {
    volume: @volume,
    nitrate: @nitrate,
    production: @production,
    evaporation: @evaporation,
    replacement: @replacement,
    change_every: @every,
    top_off_every,
  }
}

// Returns the change that the keeper asked to see, if any.
fn Options.chosen_change(self, routine: Routine) -> Size? {
  claim succeeds == fits(routine, @change else 0)
  claim if succeeds { result == @change }

  liters = try @change
  if liters > routine.largest_change() {
    fail cli.invalid("nitrate", "--change is more than the tank holds")
  }

  liters
}

// The table follows the change that was asked about, or else the advice, or else the largest.
spec fn is_change_to_show(shown: Int, routine: Routine, plan: Plan, chosen: Int?) -> Bool {
  if chosen is some(liters) { return shown == liters }
  if plan is :change(liters) { return shown == liters }
  fits(routine, shown) and not fits(routine, shown + 1)
}

fn change_to_show(routine: Routine, plan: Plan, chosen: Size?) -> Size {
  claim is_change_to_show(result, routine, plan, chosen)

  chosen else match plan {
    :change(liters) => liters
    :impossible(_) => routine.largest_change()
  }
}

fn print_forecast(routine: Routine, start: Tank, liters: Size, cycles: Count, ceiling: Amount) {
  require start.water == routine.volume, liters <= routine.largest_change()

  // The table has a row for each of the model's days, in order, under the right heading.
  claim before report.table_heading(changed) { changed == liters }
  claim before report.table_row(number, day, changed, limit) {
    number == report.table_row.calls.size + 1
      and is_evening_number(day.evening, routine, start.amount(), liters, number)
      and is_change_number(day.changed, routine, start.amount(), liters, number)
      and changed == liters
      and limit == ceiling
  }

  claim report.table_row.calls.size == cycles * routine.change_every
  claim after report.table_row(_, _, _, _) returned row { Console.print(row) called }

  Console.print(report.table_heading(liters))
  var forecast = Forecast(routine, start, liters), number = 0
  while forecast.cycles_done < cycles {
    invariant number == forecast.cycles_done * routine.change_every + forecast.days_done
    invariant number == report.table_row.calls.size and number <= cycles * routine.change_every

    number += 1
    Console.print(report.table_row(number, forecast.next_day(), liters, ceiling))
  }
}

fn main() -> u8 {
  // The plan, the table and the verdict are all about the tank and the ceiling in the options.
  claim before smallest_change(tank, ceiling) {
    last cli.read<Options>(_, _, _, _, _) returned given
      and given.describes(tank)
      and ceiling == given.ceiling
  }

  claim before print_forecast(tank, start, liters, cycles, ceiling) {
    last smallest_change(tank, ceiling) returned advice
      and start == Tank.today(tank)
      and last cli.read<Options>(_, _, _, _, _) returned given
      and cycles == given.cycles
      and is_change_to_show(liters, tank, advice, given.change)
  }

  claim before verdict(tank, ceiling, advice, asked) {
    last smallest_change(tank, ceiling) returned advice
      and last cli.read<Options>(_, _, _, _, _) returned given
      and asked == given.change
  }

  // Options that pass their checks get a plan, a table and a verdict, and the exit code follows the
  // plan.
  claim after Options.chosen_change(_, _) returned _ { smallest_change(_, _) called }
  claim after verdict(_, _, _, _) returned text { Console.print("\n{text}") called }
  claim after smallest_change(_, _) returned _ {
    print_forecast called and verdict(_, _, _, _) called
  }

  claim every smallest_change(_, _) returned advice {
    result == if advice is :change(_) { 0 } else { 1 }
  }

  // Unless the keeper asks to see another change, a run that exits with 0 shows one that holds.
  claim before print_forecast(tank, start, liters, _, ceiling) {
    last cli.read<Options>(_, _, _, _, _) returned given
      and (given.change is not none
        or holds_forever(tank, start.amount(), ceiling, liters)
        or last smallest_change returned :impossible(_))
  }

  options = cli.read<Options>("nitrate") catch e { return cli.report(e) }
  routine = options.routine() catch e { return cli.report(e) }
  chosen = options.chosen_change(routine) catch e { return cli.report(e) }

  plan = smallest_change(routine, options.ceiling)
  shown = change_to_show(routine, plan, chosen)

  Console.print("{report.summary(routine, options.ceiling)}\n")
  print_forecast(routine, Tank.today(routine), shown, options.cycles, options.ceiling)
  Console.print("\n{verdict(routine, options.ceiling, plan, chosen)}")
  if plan is :change(_) { 0 } else { 1 }
}
