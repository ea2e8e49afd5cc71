// The verdict when no change of any size can do it.
import server/scenarios
import /src/main { expect_output, nitrate, verdict_for, with_tool }

// The reason

table Hopeless | options: Str   | reason: Str {
  starts_above | "--nitrate 45" | "The tank starts at 45 mg/L, which is already above that."
  too_late     | "--nitrate 35" | "It reaches 45.17 mg/L on day 7, before any water is changed."
  dirty_water  | "--replacement 35"
    | "The replacement water has too much: a tank of it reaches 45.17 mg/L in one cycle."
  part_liter   | "--volume 100.5 --evaporation 0 --replacement 33.03"
    | "It would take a change of over 100 L, and the tank doesn't hold another whole liter."
}

test "if no change can do it, the program says why" with scenarios {
  case = each(Hopeless.all)
  with_tool(() => {
    (exit_code, lines) = verdict_for(case.options)
    expect exit_code == 1
    expect lines[0] == "No water change can keep nitrate at or below 40 mg/L."
    expect lines[1] == case.reason
    expect nitrate(case.options).stdout.contains("Forecast with 100 L changes")
  })
}

test "a peak that the table shows twice is quoted with its first day" with scenarios {
  // In the second tank day 10 is higher than day 5, but by too little for the table to show.
  (production, figure) = each(("0", "48.51"), ("0.000001", "48.52"))
  tank = "--volume 11 --nitrate 4.41 --production {production} --evaporation 2 --replacement 0"
  options = "{tank} --every 10 --top-off-every 5 --ceiling 27.6 --cycles 1"
  with_tool(() => {
    rows = nitrate(options).stdout.lines().filter(line => line.contains("{figure} OVER"))
    expect rows.map(row => Text(row[..5].trim())) == ["5", "10"]
    expect verdict_for(options).1[1]
      == "It reaches {figure} mg/L on day 5, before any water is changed."
  })
}

test "a tank that needs its last part of a liter changed is told so" with scenarios {
  options = "--volume 100.5 --evaporation 0 --replacement 33.03 --cycles 2 --by-cycle"
  printed = """
    Tank:     100.5 L at 20 mg/L, with a ceiling of 40 mg/L
    Each day: 100 mg of nitrate is made, and 0 L evaporates
    Changes:  every 7 days, with water at 33.03 mg/L
    Top-offs: just before each change

    Forecast with 100 L changes, in mg/L for each cycle:
    Cycle   Day     Peak         After
        1     7    26.97         33.00
        2    14    39.97         33.07

    No water change can keep nitrate at or below 40 mg/L.
      It would take a change of over 100 L, and the tank doesn't hold another whole liter.
      Changing all 100.5 L would do it.
      The forecast shows the largest change, and isn't advice.
    """
  with_tool(() => expect_output(options, 1, printed))
}

// The remedy

test "a tank that goes over before the first change gets advice that can help" with scenarios {
  with_tool(() => {
    expect verdict_for("--nitrate 32").1[2]
      == "Bring it down first, or try changing or topping off more often."

    // A week's nitrate is too much for any start, and there's nothing to top off.
    expect verdict_for("--production 1000 --evaporation 0").1[2] == "Try changing more often."

    expect verdict_for("--nitrate 40").1[2] == "Bring it down first."
    expect verdict_for("--nitrate 35").1[2] == "Bring it down first, or try changing more often."
    expect verdict_for("--evaporation 13").1[2] == "Try changing or topping off more often."
    expect verdict_for("--nitrate 40 --production 1000").1[2]
      == "It takes both a lower start and more frequent changes."

    // There's no nitrate to bring down, and the water is already changed and topped off daily.
    expect verdict_for("--nitrate 0 --every 1 --ceiling 1").1[2]
      == "Even a tank with no nitrate goes over in one day, so it makes too much for this ceiling."
  })
}

test "a tank that goes over before a top-off is told that day, and each remedy" with scenarios {
  options =
    "--evaporation 10 --every 3 --ceiling 26 --top-off-every 2 --change 20 --cycles 2 --by-cycle"
  printed = """
    Tank:     100 L at 20 mg/L, with a ceiling of 26 mg/L
    Each day: 100 mg of nitrate is made, and 10 L evaporates
    Changes:  every 3 days, with water at 5 mg/L
    Top-offs: every 2 days, counted from the last change, and just before each change

    Forecast with 20 L changes, in mg/L for each cycle:
    Cycle   Day     Peak         After
        1     3    27.50 OVER    19.40
        2     6    26.75 OVER    18.92

    No water change can keep nitrate at or below 26 mg/L.
      It reaches 27.50 mg/L on day 2, before any water is changed.
      Bring it down first, or try changing or topping off more often.
      Add --safe-change LITERS for a catch-up plan.
      20 L goes over at first. In the long run, each cycle peaks at 23.75 mg/L.
    """
  with_tool(() => expect_output(options, 1, printed))
}

test "a tank may need both a lower start and more frequent changes" with scenarios {
  options = "--nitrate 40 --production 1000 --replacement 40 --cycles 1 --by-cycle"
  printed = """
    Tank:     100 L at 40 mg/L, with a ceiling of 40 mg/L
    Each day: 1000 mg of nitrate is made, and 1 L evaporates
    Changes:  every 7 days, with water at 40 mg/L
    Top-offs: just before each change

    Forecast with 100 L changes, in mg/L for each cycle:
    Cycle   Day     Peak         After
        1     7   118.28 OVER    40.00

    No water change can keep nitrate at or below 40 mg/L.
      It reaches 118.28 mg/L on day 7, before any water is changed.
      It takes both a lower start and more frequent changes.
      The forecast shows the largest change, and isn't advice.
    """
  with_tool(() => expect_output(options, 1, printed))
}

// Whether the replacement water is to blame too

test "water that's above the ceiling is named along with a late first change" with scenarios {
  options = "--nitrate 35 --replacement 45 --cycles 1 --by-cycle"
  printed = """
    Tank:     100 L at 35 mg/L, with a ceiling of 40 mg/L
    Each day: 100 mg of nitrate is made, and 1 L evaporates
    Changes:  every 7 days, with water at 45 mg/L
    Top-offs: just before each change

    Forecast with 100 L changes, in mg/L for each cycle:
    Cycle   Day     Peak         After
        1     7    45.17 OVER    45.00 OVER

    No water change can keep nitrate at or below 40 mg/L.
      It reaches 45.17 mg/L on day 7, before any water is changed.
      Bring it down first, or try changing more often.
      The replacement water also has too much: a tank of it reaches 55.92 mg/L in one cycle.
      The forecast shows the largest change, and isn't advice.
    """
  with_tool(() => expect_output(options, 1, printed))
}

test "water that goes over in a cycle is named along with a high start" with scenarios {
  options = "--nitrate 50 --replacement 35 --change 50 --cycles 1 --by-cycle"
  printed = """
    Tank:     100 L at 50 mg/L, with a ceiling of 40 mg/L
    Each day: 100 mg of nitrate is made, and 1 L evaporates
    Changes:  every 7 days, with water at 35 mg/L
    Top-offs: just before each change

    Forecast with 50 L changes, in mg/L for each cycle:
    Cycle   Day     Peak         After
        1     7    61.30 OVER    46.00 OVER

    No water change can keep nitrate at or below 40 mg/L.
      The tank starts at 50 mg/L, which is already above that.
      Bring it down first, and run this again with the new reading.
      The replacement water also has too much: a tank of it reaches 45.17 mg/L in one cycle.
      50 L goes over. In the long run, each cycle peaks at 52.69 mg/L.
    """
  with_tool(() => expect_output(options, 1, printed))
}

test "a tank that makes too much for its ceiling is told about its water too" with scenarios {
  options = "--nitrate 0 --every 1 --ceiling 1 --cycles 2"
  printed = """
    Tank:     100 L at 0 mg/L, with a ceiling of 1 mg/L
    Each day: 100 mg of nitrate is made, and 1 L evaporates
    Changes:  every day, with water at 5 mg/L
    Top-offs: just before each change

    Forecast with 100 L changes, at the end of each day:
      Day   Water L  Nitrate mg     mg/L       Then
        1     99.00      100.00     1.02 OVER  top off 1 L, change 100 L -> 5.00 OVER
        2     99.00      600.00     6.07 OVER  top off 1 L, change 100 L -> 5.00 OVER

    No water change can keep nitrate at or below 1 mg/L.
      It reaches 1.02 mg/L on day 1, before any water is changed.
      Even a tank with no nitrate goes over in one day, so it makes too much for this ceiling.
      The replacement water also has too much: a tank of it reaches 6.07 mg/L in one cycle.
      The forecast shows the largest change, and isn't advice.
    """
  with_tool(() => expect_output(options, 1, printed))
}

test "water isn't blamed for a tank that would go over with none in it" with scenarios {
  options = "--production 600 --cycles 1 --by-cycle"
  printed = """
    Tank:     100 L at 20 mg/L, with a ceiling of 40 mg/L
    Each day: 600 mg of nitrate is made, and 1 L evaporates
    Changes:  every 7 days, with water at 5 mg/L
    Top-offs: just before each change

    Forecast with 100 L changes, in mg/L for each cycle:
    Cycle   Day     Peak         After
        1     7    66.67 OVER     5.00

    No water change can keep nitrate at or below 40 mg/L.
      It reaches 66.67 mg/L on day 7, before any water is changed.
      Try changing more often.
      The forecast shows the largest change, and isn't advice.
    """
  with_tool(() => expect_output(options, 1, printed))
}

test "the water is blamed from a millionth past each limit" with scenarios {
  (options, peak) = each(
    // A week can start at 30.2 mg/L.
    ("--replacement 30.2", none),
    ("--replacement 30.200001", some("40.01")),
    ("--replacement 30.200002 --ceiling 40.000001", some("40.000003")),

    // A tank with no nitrate ends the cycle right at the ceiling, and then just above it.
    ("--every 5 --production 760", some("45.27")),
    ("--every 5 --production 760.000001", none),

    // Any tank goes over, so only water that's above the ceiling itself is to blame.
    ("--production 600 --replacement 40", none),
    ("--production 600 --replacement 40.000001", some("88.18")),
  )
  with_tool(() => {
    lines = verdict_for("--nitrate 50 {options}").1
    match peak {
      some(figure) => expect lines[3]
        == "The replacement water also has too much: a tank of it reaches {figure} mg/L in one cycle."
      none => expect not lines.any(line => line.contains("replacement"))
    }
  })
}

// Suggesting --safe-change

test "a keeper who could catch up is told how to ask for a plan" with scenarios {
  options = "--nitrate 80 --every 3 --cycles 1"
  printed = """
    Tank:     100 L at 80 mg/L, with a ceiling of 40 mg/L
    Each day: 100 mg of nitrate is made, and 1 L evaporates
    Changes:  every 3 days, with water at 5 mg/L
    Top-offs: just before each change

    Forecast with 100 L changes, at the end of each day:
      Day   Water L  Nitrate mg     mg/L       Then
        1     99.00     8100.00    81.82 OVER
        2     98.00     8200.00    83.68 OVER
        3     97.00     8300.00    85.57 OVER  top off 3 L, change 100 L -> 5.00

    No water change can keep nitrate at or below 40 mg/L.
      The tank starts at 80 mg/L, which is already above that.
      Bring it down first, and run this again with the new reading.
      Add --safe-change LITERS for a catch-up plan.
      The forecast shows the largest change, and isn't advice.
    """
  with_tool(() => expect_output(options, 1, printed))
}

test "--safe-change is only suggested if it would give a plan" with scenarios {
  (options, is_suggested) = each(
    ("--nitrate 35", true),
    ("--nitrate 80 --change 10", true),
    ("--nitrate 80 --replacement 35", false),
    ("--nitrate 80 --volume 0.9 --production 0 --evaporation 0", false),
    ("--volume 100.5 --evaporation 0 --replacement 33.03", false),
    ("--nitrate 80 --volume 100.5 --production 0 --evaporation 0 --replacement 40", false),
  )
  with_tool(() => {
    (exit_code, lines) = verdict_for(options)
    expect exit_code == 1
    expect lines.has("Add --safe-change LITERS for a catch-up plan.") == is_suggested
  })
}
