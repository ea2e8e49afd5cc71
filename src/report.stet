// Puts the program's answers into words.
import ./routine { Measure, Routine }

// Returns a measurement as the keeper would have typed it.
fn plain(measure: Measure) -> Text { measure.text().without_trailing_zeros() }

fn every_so_many(days: Int) -> Text {
  if days == 1 { "every day" } else { "every {days} days" }
}

// Says what the forecast assumes, with units, so that a mistaken option gets noticed.
pub fn summary(routine: Routine, ceiling: Measure) -> Text {
  top_offs = if routine.top_off_every == routine.change_every {
    ""
  } else {
    "{every_so_many(routine.top_off_every)}, and "
  }

  tank = "{plain(routine.volume)} L at {plain(routine.nitrate)} mg/L"
  production = "{plain(routine.production)} mg of nitrate is made"
  changes = every_so_many(routine.change_every)
  """
    Tank:     {tank}, with a ceiling of {plain(ceiling)} mg/L
    Each day: {production}, and {plain(routine.evaporation)} L evaporates
    Changes:  {changes}, with water at {plain(routine.replacement)} mg/L
    Top-offs: {top_offs}just before each change
    """
}
