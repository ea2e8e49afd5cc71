// Exact fractions. A water change leaves a share of the nitrate, so no fixed number of decimal
// places is enough, and a rounding error could decide which side of the ceiling a peak is on.
import big { Integer }
import ./model { Ratio }

pub type Positive = Int where it > 0

// A fraction isn't reduced, so use `exceeds` and not `==` to compare two.
pub data Fraction { numerator: Integer, denominator: Integer } where denominator.sign() > 0

pub spec fn Fraction.top(self) -> Int { @numerator.value() }

pub spec fn Fraction.bottom(self) -> Int { @denominator.value() }

pub spec fn Fraction.ratio(self) -> Ratio { Ratio { top: @top(), bottom: @bottom() } }

// Returns `a * b`, which may be too large for an Int.
pub fn product(a: Int, b: Int) -> Integer {
  claim result.value() == a * b

  Integer.from_int(a).mul_int(b)
}

pub fn Fraction.whole(take number: Integer) -> Fraction {
  Fraction { numerator: number, denominator: Integer.from_int(1) }
}

pub fn Fraction.plus(take self, number: Integer) -> Fraction {
  claim result.top() == (old self).top() + number.value() * (old self).bottom()
  claim result.bottom() == (old self).bottom()

  Fraction { numerator: @numerator.add(number.mul(@denominator)), denominator: @denominator }
}

pub fn Fraction.times(self, factor: Int) -> Fraction {
  claim result.top() == @top() * factor and result.bottom() == @bottom()

  Fraction { numerator: @numerator.mul_int(factor), denominator: @denominator }
}

pub fn Fraction.over(self, divisor: Positive) -> Fraction {
  claim result.top() == @top() and result.bottom() == @bottom() * divisor

  Fraction { numerator: @numerator, denominator: @denominator.mul_int(divisor) }
}

pub fn Fraction.is_above(self, number: Int) -> Bool {
  claim result == (@top() > number * @bottom())

  @numerator.compare(@denominator.mul_int(number)) > 0
}

pub fn Fraction.is_below(self, number: Int) -> Bool {
  claim result == (@top() < number * @bottom())

  @numerator.compare(@denominator.mul_int(number)) < 0
}

pub fn Fraction.exceeds(self, other: Fraction) -> Bool {
  claim result == @ratio().is_higher(other.ratio())

  @numerator.mul(other.denominator).compare(other.numerator.mul(@denominator)) > 0
}

pub fn Fraction.rounded(self, rounding: Round) -> Integer {
  @numerator.div_rounded(@denominator, rounding) else never
}

test "a fraction loses nothing" {
  third = Fraction.whole(Integer.from_int(1)).over(3)
  expect third.is_above(0) and not third.times(3).is_above(1)
  expect third.times(3).rounded(:floor).to_int() == 1
  expect third.plus(product(2, 3)).rounded(:ceiling).to_int() == 7
}
