part of figures

proof fn rounding_up_keeps_side(top: Int, bottom: Int, step: Int, steps: Int, limit: Int) {
  require bottom > 0, step > 0, limit % step == 0
  require 0 <= steps * (bottom * step) - top < bottom * step
  claim (steps * step > limit) == (top > limit * bottom)
}

proof fn rounds_to_figure(level: Ratio, ceiling: Amount, steps: Int) {
  require level.bottom > 0
  require 0
    <= steps * (level.bottom * last_digit(ceiling)) - level.top
    < level.bottom * last_digit(ceiling)
  claim steps * last_digit(ceiling) == figure(level, ceiling)

  rounds_up(level.top, level.bottom * last_digit(ceiling), steps)
}

proof fn rounds_up(top: Int, bottom: Int, steps: Int) {
  require bottom > 0
  claim (0 <= steps * bottom - top < bottom) == (steps == top.ceil_div(bottom))
}

// A concentration's figure is at least another's just when it's above the figure below that one.
pub proof fn reaches_figure(level: Ratio, other: Ratio, ceiling: Amount) {
  require level.bottom > 0, other.bottom > 0
  claim (figure(level, ceiling) >= figure(other, ceiling))
    == level.is_higher(Ratio { top: figure(other, ceiling) - last_digit(ceiling), bottom: 1 })

  step = last_digit(ceiling)
  steps = level.top.ceil_div(level.bottom * step)
  rounds_up(level.top, level.bottom * step, steps)
  reaches_steps(level.top, level.bottom, step, steps, other.top.ceil_div(other.bottom * step))
}

proof fn reaches_steps(top: Int, bottom: Int, step: Int, steps: Int, other: Int) {
  require bottom > 0, step > 0, 0 <= steps * (bottom * step) - top < bottom * step
  claim (steps * step >= other * step) == (top > (other * step - step) * bottom)
}
