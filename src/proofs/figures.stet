part of figures

proof fn rounding_up_keeps_side(top: Int, bottom: Int, step: Int, steps: Int, limit: Int) {
  require bottom > 0, step > 0, limit % step == 0
  require 0 <= steps * (bottom * step) - top < bottom * step
  claim (steps * step > limit) == (top > limit * bottom)
}

proof fn rounds_to_figure(level: Ratio, ceiling: Amount, steps: Int) {
  require level.bottom > 0
  require 0
    <= steps * (level.bottom * last_digit(ceiling)) - level.top
    < level.bottom * last_digit(ceiling)
  claim steps * last_digit(ceiling) == figure(level, ceiling)
}

proof fn rounds_up(top: Int, bottom: Int, steps: Int) {
  require bottom > 0
  claim (0 <= steps * bottom - top < bottom) == (steps == top.ceil_div(bottom))
}

// A concentration's figure is at least another's just when it's above the figure below that one.
pub proof fn reaches_figure(level: Ratio, other: Ratio, ceiling: Amount) {
  require level.bottom > 0, other.bottom > 0
  claim (figure(level, ceiling) >= figure(other, ceiling))
    == level.is_higher(Ratio { top: figure(other, ceiling) - last_digit(ceiling), bottom: 1 })

  step = last_digit(ceiling)
  steps = level.top.ceil_div(level.bottom * step)
  rounds_up(level.top, level.bottom * step, steps)
}

proof fn rounds_to_nearest(top: Int, bottom: Int, hundredths: Int) {
  require top >= 0, bottom > 0
  require -bottom * 10_000 < 2 * (hundredths * (bottom * 10_000) - top) <= bottom * 10_000
  claim hundredths >= 0 and hundredths * 10_000 == nearest_hundredth(top, bottom)
}

proof fn padding_keeps_value(number: Int, width: Int, digits: [u8]) {
  require number >= 0, digits == signed_decimal(number).pad_start(width, '0')
  claim every digit in digits { '0' <= digit <= '9' }
  claim value_of_digits(digits, 10) == number

  zeros_add_nothing(width - decimal(number).char_count(), decimal(number))
}

proof fn zeros_add_nothing(zeros: Int, digits: [u8]) {
  claim value_of_digits(repeated_byte('0', zeros) + digits, 10) == value_of_digits(digits, 10)
  decreases (digits.size, max(zeros, 0))

  if digits.size > 0 {
    zeros_add_nothing(zeros, digits[..digits.size - 1])
  } else if zeros > 0 {
    zeros_add_nothing(zeros - 1, digits)
  }
}
