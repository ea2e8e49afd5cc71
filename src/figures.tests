fn exactly(measure: Measure) -> Fraction { Fraction.whole(Integer.from_int(measure.units)) }

expect level(exactly(40), 40) == "40.00"
expect level(exactly(40.000001), 40) == "40.01"
expect level(exactly(39.994), 39.995) == "39.994"
expect level(exactly(1).over(3), 0.000001) == "0.333334"
expect level(exactly(0), 0) == "0.00"
expect liters(75.705) == "75.71"
expect liters(0.004) == "0.00"
expect milligrams(exactly(2.5).times(million)) == "2.50"

test "a level reads back on the same side of the ceiling" (ceiling: u32, offset: i8) {
  limit = Amount.units(ceiling)
  concentration = exactly(limit).times(7).plus(Integer.from_int(128 + Int(offset))).over(7)
  for value in [exactly(limit), concentration, concentration.times(999).over(1000)] {
    shown = Measure.read(level(value, limit)) else panic("a level is a number")
    expect (shown > limit) == value.is_above(limit.units)
    expect not value.is_above(shown.units) and value.is_above(shown.units - hundredth)
  }
}
