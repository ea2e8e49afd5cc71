// How numbers are written.
part proofs/figures

import big { Integer }
import ./fraction { Fraction, Positive }
import ./model { Ratio, figure, last_digit, nearest_hundredth, places, reads_as }
import ./routine { Amount, Measure, million }

const hundredth = million / 100

// Returns a measurement as the keeper would have typed it.
pub fn plain(measure: Measure) -> Text { measure.text().without_trailing_zeros() }

pub fn every_so_many(days: Int) -> Text {
  if days == 1 { "every day" } else { "every {days} days" }
}

pub fn liters(water: Amount) -> Text {
  claim reads_as(result, nearest_hundredth(water.units, 1), hundredth)

  two_places(Fraction.whole(Integer.from_int(water.units)))
}

pub fn milligrams(femtograms: Fraction) -> Text {
  proved require femtograms.top() >= 0
  claim reads_as(
    result,
    nearest_hundredth(femtograms.top(), femtograms.bottom() * million),
    hundredth,
  )

  two_places(femtograms.over(million))
}

// Writes a concentration, rounded up to two places, or to as many as the ceiling has.
pub fn level(concentration: Fraction, ceiling: Amount) -> Text {
  proved require concentration.top() >= 0
  claim reads_as(result, figure(concentration.ratio(), ceiling), last_digit(ceiling))

  decimal_text(shown_steps(concentration, ceiling), last_place(ceiling))
}

// Returns the highest concentration that `level` writes as a lower figure than this one.
pub fn figure_below(concentration: Fraction, ceiling: Amount) -> Fraction {
  claim result.top() == figure(concentration.ratio(), ceiling) - last_digit(ceiling)
  claim result.bottom() == 1

  Fraction.whole(shown_steps(concentration, ceiling).sub_int(1).mul_int(last_place(ceiling)))
}

// Returns the concentration as a count of the last digit that's shown.
fn shown_steps(concentration: Fraction, ceiling: Amount) -> Integer {
  claim result.value() * last_digit(ceiling) == figure(concentration.ratio(), ceiling)
  claim concentration.top() < 0 or result.value() >= 0

  // Rounding never moves a concentration to the other side of the ceiling.
  claim (result.value() * last_digit(ceiling) > ceiling.units)
    == concentration.is_above(ceiling.units)

  step = last_place(ceiling)
  steps = concentration.over(step).rounded(:ceiling)
  proof rounding_up_keeps_side(
    concentration.top(),
    concentration.bottom(),
    step,
    steps.value(),
    ceiling.units,
  )
  proof rounds_to_figure(concentration.ratio(), ceiling, steps.value())
  steps
}

// Returns the value, in millionths, of the last digit that's shown beside this ceiling.
fn last_place(ceiling: Amount) -> Positive {
  claim ceiling.units % result == 0 and result == last_digit(ceiling)

  for step in [hundredth, 1000, 100, 10] {
    if ceiling.units % step == 0 { return step }
  }

  1
}

fn two_places(millionths: Fraction) -> Text {
  proved require millionths.top() >= 0
  claim reads_as(result, nearest_hundredth(millionths.top(), millionths.bottom()), hundredth)

  hundredths = millionths.over(hundredth).rounded(:half_up)
  proof rounds_to_nearest(millionths.top(), millionths.bottom(), hundredths.value())
  decimal_text(hundredths, hundredth)
}

// Writes a number of steps, each of which is worth `step` millionths.
fn decimal_text(steps: Integer, step: Positive) -> Text {
  proved require steps.value() >= 0 and step is 1 | 10 | 100 | 1000 | 10_000
  claim reads_as(result, steps.value() * step, step)

  // A step of 1 needs all six places, and each zero after that 1 takes one place away.
  decimals = 7 - "{step}".size
  prove decimals == places(step)
  digits = steps.decimal().pad_start(decimals + 1, '0')
  proof padding_keeps_value(steps.value(), decimals + 1, digits)
  point = digits.size - decimals
  text = "{digits[..point]}.{digits[point..]}"
  text
}
