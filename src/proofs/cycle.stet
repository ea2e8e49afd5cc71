part of cycle

// Every day of a cycle has at least as much room as one of its two peak evenings.
pub proof fn no_day_is_tighter(routine: Routine, ceiling: Amount, day: Int) {
  require 0 <= day <= routine.change_every
  claim room_on(routine, ceiling, day) >= least_room(routine, ceiling)

  days = routine.change_every
  interval = routine.top_off_every
  scheduled = last_scheduled_top_off(routine)
  day_before_multiple(days, interval)

  // Up to the last scheduled top-off, no evening has less water than that one. After it, the water
  // only falls.
  peak = if day <= scheduled { scheduled } else { days }
  if day > scheduled { remainders_rise(days, interval, day) }
  mul_monotonic(day, peak, routine.production.units * 1_000_000)
}

proof fn day_before_multiple(days: Int, interval: Int) {
  require 1 <= interval <= days
  claim days - days % interval >= 1
  claim (days - days % interval - 1) % interval == interval - 1
}

proof fn remainders_rise(days: Int, interval: Int, day: Int) {
  require 1 <= interval <= days, days - days % interval < day <= days
  claim (day - 1) % interval <= (days - 1) % interval
}
