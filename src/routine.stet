// What the keeper tells us about the tank and how it's looked after.

// Every measurement is exact, with up to six decimal places. So its `units` are microliters,
// nanograms, or nanograms per liter.
pub type Measure = Decimal(6)

// The number of a Measure's units in 1.
pub const million = 1_000_000

pub type Amount = Measure where it >= 0, "can't be negative"
pub type Volume = Measure where it > 0, "has to be more than 0"
pub type Count = Int where it >= 1, "has to be at least 1"

// A cycle starts with a full tank, and lasts `change_every` days. The tank is topped off every
// `top_off_every` days of it, and once more at its end, just before the water is changed.
pub data Routine {
  volume: Volume,        // liters, when the tank is full
  nitrate: Amount,       // mg/L, today
  production: Amount,    // mg a day
  evaporation: Amount,   // liters a day
  replacement: Amount,   // mg/L
  change_every: Count,   // days
  top_off_every: Count,  // days
} where top_off_every <= change_every, not runs_dry(volume, evaporation, top_off_every)

// Returns the most whole liters that can be taken out of the full tank.
pub fn Routine.largest_change(self) -> Size { @volume.units / million }

// Returns this routine with its changes fewer days apart.
pub fn Routine.shortened(self, days: Count) -> Routine {
  require days <= @change_every

  Routine { ..self, change_every: days, top_off_every: min(@top_off_every, days) }
}

pub fn Routine.with_daily_top_offs(self) -> Routine { Routine { ..self, top_off_every: 1 } }

// Returns true if all the water would be gone after this many days without a top-off.
pub fn runs_dry(volume: Volume, evaporation: Amount, days: Count) -> Bool {
  i128(evaporation.units) * days >= volume.units
}

expect runs_dry(7, 1, 7)
expect not runs_dry(7.000001, 1, 7)
expect not runs_dry(0.000001, 0, Int.max_value())
expect runs_dry(9_000_000_000_000, 9_000_000_000_000, Int.max_value())
