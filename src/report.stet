// Writes the summary of the routine, and the tables' headings and rows.
part proofs/report

import ./figures { every_so_many, plain }
import ./forecast { Cycle, Day }
import ./routine { Amount, Count, Routine }
import ./tank { Tank }

// Says what the forecast assumes, with units, so that a mistaken option gets noticed.
pub fn summary(routine: Routine, ceiling: Amount, safe: Count?) -> Text {
  top_offs = if routine.top_off_every == routine.change_every {
    ""
  } else if routine.change_every % routine.top_off_every == 0 {
    "{every_so_many(routine.top_off_every)}, and "
  } else {
    "{every_so_many(routine.top_off_every)}, counted from the last change, and "
  }

  tank = "{plain(routine.volume)} L at {plain(routine.nitrate)} mg/L"
  production = "{plain(routine.production)} mg of nitrate is made"
  changes = every_so_many(routine.change_every)
  limit = if safe is some(liters) { "\nSafe:     up to {liters} L in one change" } else { "" }
  """
    Tank:     {tank}, with a ceiling of {plain(ceiling)} mg/L
    Each day: {production}, and {plain(routine.evaporation)} L evaporates
    Changes:  {changes}, with water at {plain(routine.replacement)} mg/L
    Top-offs: {top_offs}just before each change{limit}
    """
}

// A row for each day, in the routine's table or the catch-up's

pub fn days_heading(liters: Size) -> Text {
  claim liters == 0 or result.starts_with("Forecast with {liters} L changes,")
  claim liters > 0 or result.starts_with("Forecast with no water changes,")

  """
    {title(liters)}, at the end of each day:
    {day_column_names()}
    """
}

pub fn catch_up_heading() -> Text { "Catch-up, from today:\n{day_column_names()}" }

fn day_column_names() -> Text {
  "{day_columns("Day", "Water L", "Nitrate mg", "mg/L")}       Then"
}

pub fn day_row(number: Int, day: Day, liters: Size, ceiling: Amount) -> Text {
  // The row begins with the evening's figures, and they're marked just when it's over the ceiling.
  claim result.starts_with(readings(number, day.evening, ceiling))
  claim appears_at(result, " OVER", readings(number, day.evening, ceiling).size)
    == day.evening.concentration().is_above(ceiling.units)

  // A change can raise the concentration too, so the keeper is warned if it leaves the tank over.
  claim if day.changed is some(tank) and liters > 0 {
    result.ends_with(" OVER") == tank.concentration().is_above(ceiling.units)
  }

  is_over = day.evening.concentration().is_above(ceiling.units)
  marked_day_row(readings(number, day.evening, ceiling), is_over, jobs(day, liters, ceiling))
}

fn marked_day_row(numbers: Str, is_over: Bool, done: Str) -> Text {
  proved require ends_in_word(numbers)
  claim result.starts_with(numbers) and appears_at(result, " OVER", numbers.size) == is_over
  claim if ends_in_word(done) { result.ends_with(done) }

  row = "{numbers}{over_column(is_over)}  {done}"
  row.trim_end()
}

fn readings(number: Int, evening: Tank, ceiling: Amount) -> Text {
  claim ends_in_word(result)
  claim result.word_list() == [
    signed_decimal(number),
    figures.liters(evening.water).bytes,
    figures.milligrams(evening.nitrate).bytes,
    figures.level(evening.concentration(), ceiling).bytes,
  ]

  day_columns(
    "{number}",
    figures.liters(evening.water),
    figures.milligrams(evening.nitrate),
    figures.level(evening.concentration(), ceiling),
  )
}

fn day_columns(day: Str, water: Str, nitrate: Str, level: Str) -> Text {
  // However wide a figure is, it never runs into the next one.
  claim if is_word(day) and is_word(water) and is_word(nitrate) and is_word(level) {
    result.word_list() == [day.bytes, water.bytes, nitrate.bytes, level.bytes]
      and ends_in_word(result)
  } by {
    day_columns_stay_apart(day, water, nitrate, level, result)
  }

  "{day.pad_start(5)} {water.pad_start(9)} {nitrate.pad_start(11)} {level.pad_start(8)}"
}

// Lists what the keeper does that evening, and the concentration that it leaves.
fn jobs(day: Day, liters: Size, ceiling: Amount) -> Text {
  claim if day.changed is some(tank) and liters > 0 {
    ends_in_word(result)
      and result.size >= " OVER".size
      and result.ends_with(" OVER") == tank.concentration().is_above(ceiling.units)
  }

  var done = List<Text>(), left = day.evening.concentration()
  if day.topped_off is some(tank) and tank.water > day.evening.water {
    done.push("top off {plain(tank.water - day.evening.water)} L")
    left = tank.concentration()
  }

  if day.changed is some(tank) and liters > 0 {
    done.push("change {liters} L")
    left = tank.concentration()
  }

  if done.is_empty() { return "" }

  mark = over_mark(left.is_above(ceiling.units))
  "{done.join(", ")} -> {figures.level(left, ceiling)}{mark}"
}

// A row for each cycle

pub fn cycles_heading(liters: Size) -> Text {
  claim liters == 0 or result.starts_with("Forecast with {liters} L changes,")
  claim liters > 0 or result.starts_with("Forecast with no water changes,")

  """
    {title(liters)}, in mg/L for each cycle:
    Cycle   Day     Peak         After
    """
}

// Cycles can be of any length, so the day may be too large for an Int.
pub fn cycle_row(number: Int, day: i128, cycle: Cycle, ceiling: Amount) -> Text {
  // The row has these figures, and each concentration is marked just when it's over the ceiling.
  claim result.word_list()
    == [signed_decimal(number), signed_decimal(day)]
      + marked(figures.level(cycle.peak, ceiling), cycle.peak.is_above(ceiling.units))
      + marked(
        figures.level(cycle.changed.concentration(), ceiling),
        cycle.changed.concentration().is_above(ceiling.units),
      )
  claim ends_in_word(result)

  left = cycle.changed.concentration()
  cycle_columns(
    "{number}",
    "{day}",
    figures.level(cycle.peak, ceiling),
    cycle.peak.is_above(ceiling.units),
    figures.level(left, ceiling),
    left.is_above(ceiling.units),
  )
}

fn cycle_columns(
  number: Str,
  day: Str,
  peak: Str,
  is_peak_over: Bool,
  left: Str,
  is_left_over: Bool,
) -> Text {
  claim if is_word(number) and is_word(day) and is_word(peak) and is_word(left) {
    result.word_list()
        == [number.bytes, day.bytes] + marked(peak, is_peak_over) + marked(left, is_left_over)
      and ends_in_word(result)
  } by {
    cycle_columns_stay_apart(number, day, peak, is_peak_over, left, is_left_over, result)
  }

  peak_mark = over_column(is_peak_over)
  left_mark = over_mark(is_left_over)
  counts = "{number.pad_start(5)} {day.pad_start(5)}"
  "{counts} {peak.pad_start(8)}{peak_mark} {left.pad_start(8)}{left_mark}"
}

// Used by both

fn title(liters: Size) -> Text {
  if liters == 0 { "Forecast with no water changes" } else { "Forecast with {liters} L changes" }
}

// Returns what follows a concentration at the end of a row.
fn over_mark(is_over: Bool) -> Str {
  if is_over { " OVER" } else { "" }
}

// In the middle of a row, blanks stand in for a missing mark, so that the columns line up.
fn over_column(is_over: Bool) -> Str {
  if is_over { over_mark(is_over) } else { "     " }
}
