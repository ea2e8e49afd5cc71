// Follows a tank through its routine, one day at a time.
import ./routine { Routine }
import ./tank { Tank }

// The tank at the end of a day, and after each job that the keeper then does.
pub data Day { evening: Tank, topped_off: Tank?, changed: Tank? }

pub type Forecast {
  pub readonly routine: Routine,
  pub readonly liters: Size,  // changed at the end of each cycle
  pub readonly cycles_done: Int,
  pub readonly days_done: Int,  // in the current cycle
  pub readonly tank: Tank,
}

pub fn Forecast.new(routine: Routine, liters: Size) -> Forecast {
  require liters <= routine.largest_change()

  tank = Tank(routine.volume, routine.nitrate)
  Forecast { routine, liters, cycles_done: 0, days_done: 0, tank }
}

pub fn Forecast.next_day(edit self) -> Day {
  @days_done += 1
  @tank.produce(@routine.production)
  @tank.evaporate(@routine.evaporation)
  var day = Day { evening: @tank, topped_off: none, changed: none }

  is_change_day = @days_done == @routine.change_every
  if is_change_day or @days_done % @routine.top_off_every == 0 {
    @tank.top_off(@routine.volume)
    day.topped_off = @tank
  }

  if is_change_day {
    @tank.change_water(@liters, @routine.replacement)
    day.changed = @tank
    @cycles_done += 1
    @days_done = 0
  }

  day
}
