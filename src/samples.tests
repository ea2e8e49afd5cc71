// Tanks and helpers for the other modules' tests.
import ./fraction { Fraction }
import ./routine { Amount, Routine, Volume }

pub const usual = Routine {
  volume: 100,
  nitrate: 20,
  production: 100,
  evaporation: 1,
  replacement: 5,
  change_every: 7,
  top_off_every: 7,
}

pub const high = Routine { ..usual, nitrate: 80 }

// This tank makes no nitrate, and its replacement water has more than it does.
pub const unstocked = Routine { ..usual, production: 0, replacement: 50 }

type Small = Int where 0 <= it <= 12

// Generates small tanks with round numbers, in which every outcome is common, and so are ties.
pub data Sample {
  half_liters: Small,
  nitrate: Small,
  production: Small,
  evaporation: Small,
  replacement: Small,
  change_every: Small,
  top_off_every: Small,
}

pub fn Sample.routine(self) -> Routine {
  volume = 500_000 * (@half_liters + 1)
  change_every = @change_every + 1
  top_off_every = min(@top_off_every + 1, change_every)
  Routine {
    volume: Volume.units(volume),
    nitrate: Amount(@nitrate),
    production: Amount.units(250_000 * @production),
    evaporation: Amount.units(min(50_000 * @evaporation, (volume - 1) / top_off_every)),
    replacement: Amount(@replacement),
    change_every,
    top_off_every,
  }
}

// Returns the concentration each evening, in mg/L. This shares nothing with the program: it uses
// floats, and follows the concentration where the program follows the amount.
pub fn float_forecast(routine: Routine, liters: Int, cycles: Int) -> List<F64> {
  full = F64(routine.volume)
  var evenings = List<F64>(), level = F64(routine.nitrate), water = full
  for _ in 0..cycles {
    var days_to_top_off = routine.top_off_every
    for day in 1..=routine.change_every {
      left = water - F64(routine.evaporation)
      level = (level * water + F64(routine.production)) / left
      water = left
      evenings.push(level)

      days_to_top_off -= 1
      if days_to_top_off == 0 or day == routine.change_every {
        level *= water / full
        water = full
        days_to_top_off = routine.top_off_every
      }
    }

    level += (F64(routine.replacement) - level) * F64(liters) / full
  }

  evenings
}

pub fn in_mg_per_liter(level: Fraction) -> F64 {
  (level.numerator.divide_to_float(level.denominator) else panic("it's small")) / 1e6
}

// A float loses about eight digits in a tank that's down to its last microliter.
pub fn is_near(expected: F64, actual: F64) -> Bool {
  (actual - expected).abs() <= 1e-7 * max(expected, 1.0)
}

// Reads the "every day" or "every 3 days" that follows these words, if the text has one.
pub fn interval_after(text: Str, words: Str) -> Int? {
  rest = try text.cut_text("{words} every ").1
  if rest.starts_with("day") { 1 } else { rest.cut(' ').0.to_int() }
}
