// Follows a tank through its catch-up and its routine, a day or a cycle at a time.
part proofs/forecast

import ./cycle { has_water, peak, peak_decides }
import ./fraction { Fraction }
import ./model {
  Ratio, a_day_later, after_change, before_next_change, fits, left_by, is_over, is_peak, level_from,
  nitrate_on, scale, start_of, water_on,
}
import ./routine { Amount, Routine }
import ./tank { Tank }

// The tank at the end of a day, and after each job that the keeper then does.
pub data Day { evening: Tank, topped_off: Tank?, changed: Tank? }

// A cycle's highest concentration, and the tank that its last top-off and its change leave.
pub type Cycle { pub readonly peak: Fraction, pub readonly changed: Tank }
  claim @peak.top() >= 0

pub type Forecast {
  pub readonly routine: Routine,
  pub readonly start: Tank,
  pub readonly liters: Size,  // changed at the end of each cycle
  pub readonly cycles_done: Int,
  pub readonly days_done: Int,  // in the current cycle
  pub readonly tank: Tank,
}
  claim fits(@routine, @liters) and @cycles_done >= 0 and 0 <= @days_done < @routine.change_every
  claim has_nitrate_of(@tank, @routine, @start.amount(), @liters, @cycles_done, @days_done)
  claim @tank.water.units
    == @routine.volume.units - @routine.evaporation.units * (@days_done % @routine.top_off_every)

// Whether the tank holds exactly the nitrate that the model gives for this day.
spec fn has_nitrate_of(
  tank: Tank,
  routine: Routine,
  initial: Ratio,
  liters: Int,
  cycle: Int,
  day: Int,
) -> Bool {
  tank.nitrate.top() == nitrate_on(routine, initial, liters, cycle, day)
    and tank.nitrate.bottom() == scale(routine, initial, cycle)
}

// Whether the tank is the model's on this evening, counting from 1 through all the cycles.
pub spec fn is_model_evening(
  tank: Tank,
  routine: Routine,
  initial: Ratio,
  liters: Int,
  number: Int,
) -> Bool {
  day = (number - 1) % routine.change_every + 1
  has_nitrate_of(tank, routine, initial, liters, (number - 1) / routine.change_every, day)
    and tank.water.units == water_on(routine, day)
}

// Whether there's a changed tank just if this day ends a cycle, and it's the model's next start.
pub spec fn is_model_change(
  changed: Tank?,
  routine: Routine,
  initial: Ratio,
  liters: Int,
  number: Int,
) -> Bool {
  some(tank) = changed else return number % routine.change_every != 0
  number % routine.change_every == 0
    and has_nitrate_of(tank, routine, initial, liters, number / routine.change_every, 0)
    and tank.water == routine.volume
}

// Whether this is the model's cycle, counting from 1. What it leaves is the tank that the daily
// table has after that day's change.
pub spec fn is_model_cycle(
  found: Cycle,
  routine: Routine,
  initial: Ratio,
  liters: Int,
  number: Int,
) -> Bool {
  is_peak(routine, start_of(routine, initial, liters, number - 1), found.peak.ratio())
    and is_model_change(found.changed, routine, initial, liters, number * routine.change_every)
}

// Whether this is the model's day of the catch-up: its evening, and what its change leaves.
pub spec fn is_catch_up_day(day: Day, routine: Routine, catch_up: [Size], number: Int) -> Bool {
  0 <= number < catch_up.size
    and day.evening.amount() == before_next_change(routine, catch_up[..number])
    and day.evening.water.units == water_on(routine, min(number, 1))
    and day.changed is some(tank)
    and tank.amount() == left_by(routine, catch_up[..number + 1])
    and tank.water == routine.volume
}

// Whether this is the full tank that the catch-up's first changes leave.
pub spec fn is_left_by(tank: Tank, routine: Routine, done: [Size]) -> Bool {
  tank.amount() == left_by(routine, done) and tank.water == routine.volume
}

pub fn Forecast.new(routine: Routine, start: Tank, liters: Size) -> Forecast {
  require start.water == routine.volume, liters <= routine.largest_change()

  claim result.routine == routine and result.start == start and result.liters == liters
  claim result.cycles_done == 0 and result.days_done == 0

  Forecast { routine, start, liters, cycles_done: 0, days_done: 0, tank: start }
}

pub fn Forecast.next_day(edit self) -> Day {
  spec cycle = old @cycles_done
  spec today = (old @days_done) + 1

  // No day is skipped or repeated.
  claim @routine == old @routine and @start == old @start and @liters == old @liters
  claim if today == @routine.change_every {
    @cycles_done == cycle + 1 and @days_done == 0
  } else {
    @cycles_done == cycle and @days_done == today
  }

  // The evening is the one that the plan's claims are about.
  claim has_nitrate_of(result.evening, @routine, @start.amount(), @liters, cycle, today)
  claim result.evening.water.units == water_on(@routine, today)
  claim every ceiling: Amount {
    result.evening.concentration().is_above(ceiling.units)
      == is_over(@routine, @start.amount(), ceiling, @liters, cycle, today)
  }

  claim if result.topped_off is some(full) {
    full.nitrate == result.evening.nitrate and full.water == @routine.volume
  }

  claim (result.changed is not none) == (today == @routine.change_every)
  claim if result.changed is some(changed) { changed == @tank }

  @days_done += 1
  @tank.produce(@routine.production)
  @tank.evaporate(@routine.evaporation)
  var day = Day { evening: @tank, topped_off: none, changed: none }

  is_change_day = @days_done == @routine.change_every
  if is_change_day or @days_done % @routine.top_off_every == 0 {
    @tank.top_off(@routine.volume)
    day.topped_off = @tank
  }

  if is_change_day {
    @tank.change_water(@liters, @routine.replacement)
    prove has_nitrate_of(@tank, @routine, @start.amount(), @liters, cycle + 1, 0)
    day.changed = @tank
    @cycles_done += 1
    @days_done = 0
  }

  day
}

// Goes through a whole cycle in one step, however many days it has.
pub fn Forecast.next_cycle(edit self) -> Cycle {
  require @days_done == 0
  spec done = old @cycles_done

  // No cycle is skipped or repeated.
  claim @routine == old @routine and @start == old @start and @liters == old @liters
  claim @cycles_done == done + 1 and @days_done == 0
  claim is_model_cycle(result, @routine, @start.amount(), @liters, done + 1)

  // The peak never hides a day that's over the ceiling, or warns of one that isn't there.
  claim every ceiling: Amount {
    result.peak.is_above(ceiling.units) == any day in 1..=@routine.change_every {
      is_over(@routine, @start.amount(), ceiling, @liters, done, day)
    }
  }

  prove @tank.water == @routine.volume
  prove @tank.amount() == start_of(@routine, @start.amount(), @liters, done)
  highest = peak(@routine, @tank.nitrate)
  proof peak_shows_every_day(@routine, @start.amount(), @liters, done, highest.ratio())

  // The tank is topped off before its change, so what evaporated makes no difference to that.
  @tank.produce(@routine.production, @routine.change_every)
  @tank.change_water(@liters, @routine.replacement)
  prove has_nitrate_of(@tank, @routine, @start.amount(), @liters, done + 1, 0)
  @cycles_done += 1
  Cycle { peak: highest, changed: @tank }
}

// Takes a full tank through a day of its catch-up. Day 0 is today, so no time passes before its
// change.
pub fn catch_up_day(edit tank: Tank, routine: Routine, number: Size, liters: Size) -> Day {
  require tank.water == routine.volume, liters <= routine.largest_change()

  spec found = if number > 0 {
    a_day_later(routine, (old tank).amount())
  } else {
    (old tank).amount()
  }

  claim result.evening.amount() == found
    and result.evening.water.units == water_on(routine, min(number, 1))
  claim result.topped_off is some(full)
    and full.nitrate == result.evening.nitrate
    and full.water == routine.volume
  claim result.changed == tank and tank.water == routine.volume
  claim tank.amount() == after_change(routine, found, liters)

  if number > 0 {
    tank.produce(routine.production)
    tank.evaporate(routine.evaporation)
  }

  evening = tank
  tank.top_off(routine.volume)
  topped_off = tank
  tank.change_water(liters, routine.replacement)
  Day { evening, topped_off, changed: tank }
}

// Returns the tank that a catch-up leaves, which is today's if it has no changes.
pub fn tank_after(routine: Routine, catch_up: [Size]) -> Tank {
  require catch_up.all(liters => liters <= routine.largest_change())
  claim is_left_by(result, routine, catch_up)

  var tank = Tank.today(routine)
  for number, liters in catch_up {
    invariant is_left_by(tank, routine, catch_up[..number])

    _ = catch_up_day(edit tank, routine, number, liters)
  }

  tank
}

// Returns the day that the routine counts from, which is that of the catch-up's last change.
pub fn start_day(catch_up: [Size]) -> Size { max(catch_up.size - 1, 0) }
