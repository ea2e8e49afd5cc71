// Writes the summary of the routine, and the daily table.
import ./figures { every_so_many, plain }
import ./forecast { Day }
import ./routine { Amount, Routine }

// Says what the forecast assumes, with units, so that a mistaken option gets noticed.
pub fn summary(routine: Routine, ceiling: Amount) -> Text {
  top_offs = if routine.top_off_every == routine.change_every {
    ""
  } else {
    "{every_so_many(routine.top_off_every)}, and "
  }

  tank = "{plain(routine.volume)} L at {plain(routine.nitrate)} mg/L"
  production = "{plain(routine.production)} mg of nitrate is made"
  changes = every_so_many(routine.change_every)
  """
    Tank:     {tank}, with a ceiling of {plain(ceiling)} mg/L
    Each day: {production}, and {plain(routine.evaporation)} L evaporates
    Changes:  {changes}, with water at {plain(routine.replacement)} mg/L
    Top-offs: {top_offs}just before each change
    """
}

pub fn table_heading(liters: Size) -> Text {
  title = if liters == 0 { "no water changes" } else { "{liters} L changes" }
  """
    Forecast with {title}, at the end of each day:
    {columns("Day", "Water L", "Nitrate mg", "mg/L")}       Then
    """
}

pub fn table_row(number: Int, day: Day, liters: Size, ceiling: Amount) -> Text {
  evening = day.evening
  concentration = evening.concentration()
  numbers = columns(
    "{number}",
    figures.liters(evening.water),
    figures.milligrams(evening.nitrate),
    figures.level(concentration, ceiling),
  )
  warning = if concentration.is_above(ceiling.units) { "OVER" } else { "    " }
  "{numbers} {warning}  {jobs(day, liters, ceiling)}".trim_end()
}

fn columns(day: Str, water: Str, nitrate: Str, level: Str) -> Text {
  "{day.pad_start(5)} {water.pad_start(9)} {nitrate.pad_start(11)} {level.pad_start(8)}"
}

// Lists what the keeper does that evening, and the concentration that it leaves.
fn jobs(day: Day, liters: Size, ceiling: Amount) -> Text {
  var done = List<Text>(), left = day.evening.concentration()
  if day.topped_off is some(tank) and tank.water > day.evening.water {
    done.push("top off {plain(tank.water - day.evening.water)} L")
    left = tank.concentration()
  }

  if day.changed is some(tank) and liters > 0 {
    done.push("change {liters} L")
    left = tank.concentration()
  }

  if done.is_empty() { "" } else { "{done.join(", ")} -> {figures.level(left, ceiling)}" }
}
