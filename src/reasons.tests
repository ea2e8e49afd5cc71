import ./plan { smallest_change }
import ./samples { Sample, usual }

expect peak_day(usual, 40) == 7
expect peak_day(Routine { ..usual, evaporation: 10, top_off_every: 3 }, 40) == 6

// Day 2 has 2,100 mg in 84 L, and day 3 has 2,300 mg in 92 L. Both are 25 mg/L.
const tied = Routine {
  ..usual,
  nitrate: 17,
  production: 200,
  evaporation: 8,
  change_every: 3,
  top_off_every: 2,
}

expect peak_day(tied, 20) == 2

// Every day is the same, and then every week is, in the longest cycle that there can be.
expect peak_day(Routine { ..usual, production: 0, evaporation: 0 }, 40) == 1
expect peak_day(Routine { ..usual, production: 0, change_every: Int.max_value() }, 40) == 7

test "each remedy that's offered removes the obstacle" (sample: Sample, drawn_ceiling: u8) {
  routine = sample.routine()
  ceiling = Amount(drawn_ceiling % 20)
  :impossible(obstacle) = smallest_change(routine, ceiling) else return
  remedy = explain_obstacle(routine, ceiling, obstacle)[1]

  // Each remedy is taken as far as it can go.
  lowered = Routine { ..routine, nitrate: 0 }
  daily = Routine { ..routine, change_every: 1, top_off_every: 1 }
  match obstacle {
    :starts_above => expect removes(obstacle, lowered, ceiling)
    :first_change_too_late => {
      topped_off = Routine { ..routine, top_off_every: 1 }
      expect remedy.contains("Bring it down") == removes(obstacle, lowered, ceiling)
      expect remedy.contains("changing") == removes(obstacle, daily, ceiling)
      expect remedy.contains("topping off") == removes(obstacle, topped_off, ceiling)
      expect remedy.contains("too much")
        == not removes(obstacle, Routine { ..daily, nitrate: 0 }, ceiling)
    }
    :replacement_too_high =>
      expect removes(obstacle, Routine { ..routine, replacement: 0 }, ceiling)
    :needs_part_liter => expect not peak_from(routine, routine.replacement).is_above(ceiling.units)
  }
}

fn removes(obstacle: Obstacle, remedied: Routine, ceiling: Amount) -> Bool {
  smallest_change(remedied, ceiling) != :impossible(obstacle)
}
