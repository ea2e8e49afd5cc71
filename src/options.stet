// The command line, and the checks that turn it into a question that has an answer.
import cli
import ./model { fits }
import ./routine { Amount, Count, Routine, Volume, runs_dry }

type Liters = Int where it >= 0, "can't be negative"

// Forecasts aquarium nitrate, and finds the smallest water change that keeps it under a ceiling.
pub data Options {
  volume: Volume,  // water in the full tank
  nitrate: Amount,  // nitrate in the full tank today (1 mg/L is 1 ppm)
  production: Amount,  // nitrate made each day (the daily rise in mg/L times the volume)
  evaporation: Amount,  // water lost each day
  replacement: Amount,  // nitrate in the replacement water
  every: Count,  // days between changes
  ceiling: Amount,  // the most nitrate that you'll allow
  top_off_every: Count?,  // days between top-offs (default: only just before each change)
  change: Liters?,  // forecast with this many whole liters (default: the smallest that works)
  safe_change: Count?,  // the most whole liters in one change (plans a catch-up, if one is needed)
  cycles: Count = 4,  // how many cycles to forecast
  by_cycle: Bool,  // forecast with one row for each cycle, in place of each day
}

Options is cli.Cli {
  volume as "--volume LITERS",
  nitrate as "--nitrate MG/L",
  production as "--production MG",
  evaporation as "--evaporation LITERS",
  replacement as "--replacement MG/L",
  every as "--every DAYS",
  ceiling as "--ceiling MG/L",
  top_off_every as "--top-off-every DAYS",
  change as "--change LITERS",
  safe_change as "--safe-change LITERS",
  cycles as "--cycles N"
}

// What the keeper wants to know, once the options have passed their checks.
pub data Question {
  routine: Routine,
  ceiling: Amount,
  safe: Count?,   // the most that one change may take
  chosen: Size?,  // a change that the keeper asked to see
  cycles: Count,
  by_cycle: Bool,
} where (chosen else 0) <= (safe else routine.largest_change()) <= routine.largest_change()

pub spec fn Options.asks(self, question: Question) -> Bool {
  @describes(question.routine)
    and question.ceiling == @ceiling
    and question.safe == @safe_change
    and question.chosen == @change
    and question.cycles == @cycles
    and question.by_cycle == @by_cycle
}

spec fn Options.describes(self, routine: Routine) -> Bool {
  routine.volume == @volume
    and routine.nitrate == @nitrate
    and routine.production == @production
    and routine.evaporation == @evaporation
    and routine.replacement == @replacement
    and routine.change_every == @every
    and routine.top_off_every
      == if @top_off_every is some(days) and days < @every { days } else { @every }
}

// Checks the options against each other. The first check that fails gives the message.
pub fn Options.question(self) -> Question {
  claim if succeeds { @asks(result) }

  // Options that pass the last check aren't refused.
  claim if Options.chosen_change returned _ { succeeds }

  routine = @routine()
  safe = @change_limit(routine)
  chosen = @chosen_change(routine)
  Question { routine, ceiling: @ceiling, safe, chosen, cycles: @cycles, by_cycle: @by_cycle }
}

fn Options.routine(self) -> Routine {
  // The advice is about the tank that the keeper described, and only a dry tank is refused.
  claim succeeds == (@evaporation.units * min(@top_off_every else @every, @every) < @volume.units)
  claim if succeeds { @describes(result) }

  // Every change comes with a top-off, so they're never further apart than the changes are.
  top_off_every = min(@top_off_every else @every, @every)
  if runs_dry(@volume, @evaporation, top_off_every) {
    fail cli.invalid(
      "nitrate",
      "the tank would run dry before it's topped off, so lower --top-off-every or check --evaporation",
    )
  }

  Routine {
    volume: @volume,
    nitrate: @nitrate,
    production: @production,
    evaporation: @evaporation,
    replacement: @replacement,
    change_every: @every,
    top_off_every,
  }
}

// Returns the most that one change may take, if the keeper gave a limit.
fn Options.change_limit(self, routine: Routine) -> Count? {
  claim succeeds
    == (@safe_change is not some(limit) or fits(routine, limit) and (@change else 0) <= limit)
  claim if succeeds { result == @safe_change }

  liters = try @safe_change
  if liters > routine.largest_change() {
    fail cli.invalid("nitrate", "--safe-change is more than the tank holds")
  }

  if liters < (@change else 0) {
    fail cli.invalid("nitrate", "--safe-change is less than --change")
  }

  liters
}

// Returns the change that the keeper asked to see, if any.
fn Options.chosen_change(self, routine: Routine) -> Size? {
  claim succeeds == fits(routine, @change else 0)
  claim if succeeds { result == @change }

  liters = try @change
  if liters > routine.largest_change() {
    fail cli.invalid("nitrate", "--change is more than the tank holds")
  }

  liters
}
