// Runs the command on drawn options. It's compared first with the plain version in
// src/reference.tests, and then with itself.
import server/scenarios { CommandResult, run_command }
import /src/main { with_tool }
import /src/reference { Request }
import /src/routine { Measure, Routine }
import /src/samples { Sample }

type Few = Int where 1 <= it <= 3

// A ceiling is either a round number, or within a millionth of the lowest that some change holds.
type Ceiling = round(u8) | near(liters: u8, offset: Few)

// The options that a Routine doesn't hold. A change may be one liter more than fits.
data Extras { ceiling: Ceiling, top_off_every: u8?, change: u8?, cycles: Few? }

fn Extras.request(self, routine: Routine) -> Request {
  sizes = routine.largest_change() + 1
  var request = Request {
    volume: routine.volume.units,
    nitrate: routine.nitrate.units,
    production: routine.production.units,
    evaporation: routine.evaporation.units,
    replacement: routine.replacement.units,
    ceiling: 0,
    days: routine.change_every,
    top_off_every: @top_off_every.map(days => Int(days) % (routine.change_every + 1) + 1),
    change: @change.map(liters => Int(liters) % (sizes + 1)),
    safe: none,
    cycles: @cycles.map(count => Int(count)),
  }

  if request.refusal() is not none { return request }

  request.ceiling = match @ceiling {
    :round(level) => Int(level) % 40 * 1_000_000
    :near(liters, offset) => {
      tightest = request.tightest_ceiling(sizes - 1 - Int(liters) % sizes) else 0
      max(tightest.checked_add(offset - 2) else tightest, 0)
    }
  }

  request
}

// Every day is printed, so the cycle is kept short.
fn with_short_cycle(drawn: Routine) -> Routine {
  drawn.shortened((drawn.change_every - 1) % 12 + 1)
}

// Runs the request without --by-cycle and with it, and expects exactly the reference's exit code
// and output each time. `candidates` are the changes that the reference tries, smallest first.
fn expect_same_as_reference(daily: Request, candidates: [Int]) {
  for request in [daily, Request { ..daily, by_cycle: true }] {
    outcome = run_command(request.command_line())
    if request.refusal() is some(message) {
      expect outcome.exit_code == 2 and outcome.stdout == "" and outcome.stderr.contains(message)
    } else {
      (exit_code, stdout) = request.answer(candidates)
      expect outcome == CommandResult { exit_code, stdout }
    }
  }
}

fn every_change(request: Request) -> List<Int> {
  List.filled_by(request.whole_liters() + 1, liters => liters)
}

fn advised_liters(stdout: Str) -> Int? {
  advice = try stdout.cut_text("\nChange ").1
  advice.cut(' ').0.to_int()
}

// Returns the rows of the routine's table, and the parts of the output around that table.
fn split_off_forecast(stdout: Str) -> (List<Text>, List<Text>) {
  var rows = List<Text>(), others = List<Text>()
  for section in stdout.split_text("\n\n") {
    if section.starts_with("Forecast with") {
      rows = section.lines()[2..].map(line => Text(line))
    } else {
      others.push(section)
    }
  }

  (rows, others)
}

fn expect_cycle_of(days: [Text], row: Str) {
  [_, day, peak, after] = row.words().filter(word => word != "OVER") else panic("it has 4 figures")
  evenings = days.map(line => Measure.read(line.words().list()[3]) else panic("it's a number"))
  expect Measure.read(peak) == evenings.max()

  // If the last day has no job to do, the tank stays as it was that evening.
  last = days[days.size - 1].words().filter(word => word != "OVER")
  expect day == last[0] and after == last[last.size - 1]
}

test "a small tank gets the reference's output" (sample: Sample, extras: Extras) with scenarios {
  request = extras.request(sample.routine())
  with_tool(() => expect_same_as_reference(request, every_change(request)))
}

test "a small tank gets the reference's safe plan" (sample: Sample, extras: Extras, safe: u8)
    with scenarios {
  // The safe change may be 0, or one liter more than fits.
  drawn = extras.request(sample.routine())
  request = Request { ..drawn, safe: Int(safe) % (drawn.whole_liters() + 2) }
  with_tool(() => expect_same_as_reference(request, every_change(request)))
}

test "a tank of any size gets the reference's output" (drawn: Routine, extras: Extras)
    with scenarios {
  request = extras.request(with_short_cycle(drawn))
  with_tool(() => {
    // There are too many changes to try, so try the advice, one liter less, and both extremes.
    outcome = run_command(request.command_line())
    advised = advised_liters(outcome.stdout) else 0
    expect advised <= request.whole_liters()
    expect_same_as_reference(request, [0, max(advised - 1, 0), advised, request.whole_liters()])
  })
}

// Few drawn tanks can catch up, so here the safe change holds the ceiling, or all but holds it,
// and then the tank is made higher.
test "a tank of any size gets the reference's catch-up" (
  drawn: Routine,
  extras: Extras,
  share: u8,
  rise: u8,
) with scenarios {
  set_time_limit(120s)
  routine = with_short_cycle(drawn)
  if routine.largest_change() == 0 { return }

  safe = max(routine.largest_change() / (Int(share) % 20 + 1), 1)
  low = extras.request(routine)
  if low.refusal() is not none { return }

  tightest = low.tightest_ceiling(safe) else return
  ceiling = tightest.checked_add(tightest / 4 * (Int(rise) % 2)) else tightest
  request = Request {
    ..low,
    nitrate: ceiling.checked_mul(Int(rise) / 2 % 4 + 1) else ceiling,
    ceiling,
    safe,
    change: low.change.map(liters => liters % (safe + 1)),
  }

  with_tool(() => {
    // Try each change that's printed, one liter less, and both extremes.
    outcome = run_command(request.command_line())
    var candidates: List<Int> = [0, safe]
    for word in outcome.stdout.words() {
      if word.to_int() is some(liters) and 1 <= liters <= safe {
        candidates.extend([liters - 1, liters])
      }
    }

    candidates.sort()
    candidates.dedup()
    expect_same_as_reference(request, candidates)
  })
}

test "daily top-offs are offered just when running with them gives a plan" (
  sample: Sample,
  extras: Extras,
  size: u8,
) with scenarios {
  drawn = extras.request(sample.routine())
  if drawn.whole_liters() == 0 { return }

  safe = Int(size) % drawn.whole_liters() + 1
  limited = Request { ..drawn, safe, change: none }
  if limited.refusal() is not none { return }

  // Top-offs seldom decide it at the drawn ceiling, so also try the lowest that they can hold.
  tightest = Request { ..limited, top_off_every: 1 }.tightest_ceiling(safe)
    else panic("a change of a liter or more settles")
  with_tool(() => {
    for ceiling in [limited.ceiling, tightest, max(tightest - 1, 0)] {
      request = Request { ..limited, ceiling }
      outcome = run_command(request.command_line())
      topped_off = run_command("{request.command_line()} --top-off-every 1")
      is_offered = outcome.stdout.contains("So would topping off every day.")
      expect is_offered == (outcome.exit_code == 1 and topped_off.exit_code == 0)
      expect is_offered == outcome.stdout.contains(" would give one.\n  So would ")
    }
  })
}

test "just the concentrations above the ceiling are marked" (sample: Sample, extras: Extras)
    with scenarios {
  request = extras.request(sample.routine())
  if request.refusal() is not none { return }

  with_tool(() => {
    [_, forecast, _] = run_command(request.command_line()).stdout.split_text("\n\n").list()
      else panic("there are three parts")
    for row in forecast.lines()[2..] {
      words = row.words().list()
      for at, word in words {
        // A concentration is in the fourth column, or follows an arrow.
        if at == 3 or at > 3 and words[at - 1] == "->" {
          level = Measure.read(word) else panic("a concentration is a number")
          expect (words.get(at + 1) == "OVER") == (level.units > request.ceiling)
        }
      }
    }
  })
}

test "--by-cycle sums up the daily table, and changes nothing else" (
  sample: Sample,
  extras: Extras,
  safe: u8?,
) with scenarios {
  drawn = extras.request(sample.routine())
  request = Request { ..drawn, safe: safe.map(liters => Int(liters) % (drawn.whole_liters() + 1)) }
  with_tool(() => {
    daily = run_command(request.command_line())
    by_cycle = run_command("--by-cycle {request.command_line()}")
    expect by_cycle.exit_code == daily.exit_code and by_cycle.stderr == daily.stderr

    (days, around_days) = split_off_forecast(daily.stdout)
    (cycles, around_cycles) = split_off_forecast(by_cycle.stdout)
    expect around_cycles == around_days
    expect cycles.size * request.days == days.size
    for index, row in cycles {
      expect_cycle_of(days[index * request.days..(index + 1) * request.days], row)
    }
  })
}
