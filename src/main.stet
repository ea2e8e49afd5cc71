// The command: it reads the options, and prints the forecast and the verdict. It exits with 0 if
// some change holds the ceiling, with 1 if none does, and with 2 for a bad option.
import cli
import ./forecast { Forecast }
import ./plan { smallest_change }
import ./report
import ./routine { Amount, Count, Routine, Volume, runs_dry }
import ./verdict { verdict }

type Liters = Int where it >= 0, "can't be negative"

// Forecasts aquarium nitrate, and finds the smallest water change that keeps it under a ceiling.
data Options {
  volume: Volume,         // water in the full tank
  nitrate: Amount,        // nitrate in the full tank today (1 mg/L is 1 ppm)
  production: Amount,     // nitrate made each day (the daily rise in mg/L times the volume)
  evaporation: Amount,    // water lost each day
  replacement: Amount,    // nitrate in the replacement water
  every: Count,           // days between changes
  ceiling: Amount,        // the most nitrate that you'll allow
  top_off_every: Count?,  // days between top-offs (default: only just before each change)
  change: Liters?,        // forecast with this many whole liters (default: the smallest that works)
  cycles: Count = 4,      // how many cycles to forecast
}

Options is cli.Cli {
  volume as "--volume LITERS",
  nitrate as "--nitrate MG/L",
  production as "--production MG",
  evaporation as "--evaporation LITERS",
  replacement as "--replacement MG/L",
  every as "--every DAYS",
  ceiling as "--ceiling MG/L",
  top_off_every as "--top-off-every DAYS",
  change as "--change LITERS",
  cycles as "--cycles N"
}

fn Options.routine(self) -> Routine {
  // Every change comes with a top-off, so they're never further apart than the changes are.
  top_off_every = min(@top_off_every else @every, @every)
  if runs_dry(@volume, @evaporation, top_off_every) {
    fail cli.invalid(
      "nitrate",
      "the tank would run dry before it's topped off, so lower --top-off-every or check --evaporation",
    )
  }

  Routine {
    volume: @volume,
    nitrate: @nitrate,
    production: @production,
    evaporation: @evaporation,
    replacement: @replacement,
    change_every: @every,
    top_off_every,
  }
}

// Returns the change that the keeper asked to see, if any.
fn Options.chosen_change(self, routine: Routine) -> Size? {
  liters = try @change
  if liters > routine.largest_change() {
    fail cli.invalid("nitrate", "--change is more than the tank holds")
  }

  liters
}

fn print_forecast(routine: Routine, liters: Size, cycles: Count, ceiling: Amount) {
  Console.print(report.table_heading(liters))
  var forecast = Forecast(routine, liters), number = 0
  while forecast.cycles_done < cycles {
    number += 1
    Console.print(report.table_row(number, forecast.next_day(), liters, ceiling))
  }
}

fn main() -> u8 {
  options = cli.read<Options>("nitrate") catch e { return cli.report(e) }
  routine = options.routine() catch e { return cli.report(e) }
  chosen = options.chosen_change(routine) catch e { return cli.report(e) }

  plan = smallest_change(routine, options.ceiling)
  shown = chosen else match plan {
    :change(liters) => liters
    :impossible(_) => routine.largest_change()
  }

  Console.print("{report.summary(routine, options.ceiling)}\n")
  print_forecast(routine, shown, options.cycles, options.ceiling)
  Console.print("\n{verdict(routine, options.ceiling, plan, chosen)}")
  if plan is :change(_) { 0 } else { 1 }
}
