// The water and the nitrate in a tank, and each thing that can happen to them.
import ./fraction { Fraction, product }
import ./model { Ratio, today }
import ./routine { Amount, Count, Routine, Volume, million }

// A tank holds an amount of nitrate, and not a concentration, so that water can come and go
// without touching it. The amount is in femtograms, which are nanograms per liter times
// microliters.
pub type Tank { pub readonly water: Volume, pub readonly nitrate: Fraction }
  claim @nitrate.top() >= 0

pub fn Tank.new(water: Volume, concentration: Amount) -> Tank {
  Tank { water, nitrate: Fraction.whole(product(concentration.units, water.units)) }
}

pub fn Tank.today(routine: Routine) -> Tank {
  claim result.water == routine.volume and result.amount() == today(routine)

  Tank(routine.volume, routine.nitrate)
}

pub spec fn Tank.amount(self) -> Ratio { @nitrate.ratio() }

// Returns the concentration in a Measure's units, which are millionths of a mg/L.
pub fn Tank.concentration(self) -> Fraction { @nitrate.over(@water.units) }

// Adds this much nitrate for each of the days.
pub fn Tank.produce(edit self, milligrams: Amount, days: Count = 1) {
  spec before = old @nitrate
  claim @water == old @water and @nitrate.bottom() == before.bottom()
  claim @nitrate.top() == before.top() + milligrams.units * million * days * before.bottom()

  @nitrate = @nitrate.plus(product(milligrams.units, million).mul_int(days))
}

pub fn Tank.evaporate(edit self, liters: Amount) {
  require liters < @water
  claim @nitrate == old @nitrate and @water == old @water - liters

  @water -= liters
}

// Adds pure water until the tank holds `volume`.
pub fn Tank.top_off(edit self, volume: Volume) {
  require volume >= @water
  claim @nitrate == old @nitrate and @water == volume

  @water = volume
}

// Takes out some water, with its share of the nitrate, and puts in as much replacement water.
pub fn Tank.change_water(edit self, liters: Size, replacement: Amount) {
  require liters <= @water.units / million
  spec before = old @nitrate
  claim @water == old @water and @nitrate.bottom() == before.bottom() * @water.units
  claim @nitrate.top()
    == before.top() * (@water.units - liters * million)
      + replacement.units * (liters * million) * @nitrate.bottom()

  changed = liters * million
  kept = @nitrate.times(@water.units - changed).over(@water.units)
  @nitrate = kept.plus(product(replacement.units, changed))
}
