// How numbers are written.
part proofs/figures

import big { Integer }
import ./fraction { Fraction, Positive }
import ./model { Ratio, figure, last_digit }
import ./routine { Amount, Measure, million }

const hundredth = million / 100

// Returns a measurement as the keeper would have typed it.
pub fn plain(measure: Measure) -> Text { measure.text().without_trailing_zeros() }

pub fn every_so_many(days: Int) -> Text {
  if days == 1 { "every day" } else { "every {days} days" }
}

pub fn liters(water: Measure) -> Text { two_places(Fraction.whole(Integer.from_int(water.units))) }

pub fn milligrams(femtograms: Fraction) -> Text { two_places(femtograms.over(million)) }

// Writes a concentration, rounded up to two places, or to as many as the ceiling has.
pub fn level(concentration: Fraction, ceiling: Amount) -> Text {
  decimal_text(shown_level(concentration, ceiling), last_place(ceiling))
}

// Returns the highest concentration that `level` writes as a lower figure than this one.
pub fn figure_below(concentration: Fraction, ceiling: Amount) -> Fraction {
  claim result.top() == figure(concentration.ratio(), ceiling) - last_digit(ceiling)
  claim result.bottom() == 1

  Fraction.whole(shown_level(concentration, ceiling).sub_int(last_place(ceiling)))
}

fn shown_level(concentration: Fraction, ceiling: Amount) -> Integer {
  claim result.value() == figure(concentration.ratio(), ceiling)

  // Rounding never moves a concentration to the other side of the ceiling.
  claim (result.value() > ceiling.units) == concentration.is_above(ceiling.units)

  step = last_place(ceiling)
  steps = concentration.over(step).rounded(:ceiling)
  proof rounding_up_keeps_side(
    concentration.top(),
    concentration.bottom(),
    step,
    steps.value(),
    ceiling.units,
  )
  proof rounds_to_figure(concentration.ratio(), ceiling, steps.value())
  steps.mul_int(step)
}

// Returns the value, in millionths, of the last digit that's shown beside this ceiling.
fn last_place(ceiling: Amount) -> Positive {
  claim ceiling.units % result == 0 and result == last_digit(ceiling)

  for step in [hundredth, 1000, 100, 10] {
    if ceiling.units % step == 0 { return step }
  }

  1
}

fn two_places(millionths: Fraction) -> Text {
  decimal_text(millionths.over(hundredth).rounded(:half_up).mul_int(hundredth), hundredth)
}

// Writes a multiple of `step`, which is a power of ten, down to that step's digit.
fn decimal_text(millionths: Integer, step: Positive) -> Text {
  digits = millionths.decimal().pad_start(7, '0')
  point = digits.size - 6
  unused_places = "{step}".size - 1
  "{digits[..point]}.{digits[point..digits.size - unused_places]}"
}
