// The verdict when there's no plan within --safe-change.
import server/scenarios
import /src/main { expect_output, verdict_for, with_tool }

// The reason

test "there's no plan if replacement water goes over by itself" with scenarios {
  options = "--nitrate 80 --replacement 39.5 --every 3 --cycles 1 --safe-change 50"
  printed = """
    Tank:     100 L at 80 mg/L, with a ceiling of 40 mg/L
    Each day: 100 mg of nitrate is made, and 1 L evaporates
    Changes:  every 3 days, with water at 39.5 mg/L
    Top-offs: just before each change
    Safe:     up to 50 L in one change

    Forecast with 50 L changes, at the end of each day:
      Day   Water L  Nitrate mg     mg/L       Then
        1     99.00     8100.00    81.82 OVER
        2     98.00     8200.00    83.68 OVER
        3     97.00     8300.00    85.57 OVER  top off 3 L, change 50 L -> 61.25 OVER

    There's no plan with changes of up to 50 L.
      Even a tank of replacement water reaches 43.82 mg/L in one cycle.
      The forecast shows the largest change, and isn't advice.
    """
  with_tool(() => expect_output(options, 1, printed))
}

test "there's no plan if catching up takes too long" with scenarios {
  options = "--nitrate 160 --production 10 --evaporation 0 --replacement 0 --every 2 --cycles 1 --safe-change 2"
  printed = """
    Tank:     100 L at 160 mg/L, with a ceiling of 40 mg/L
    Each day: 10 mg of nitrate is made, and 0 L evaporates
    Changes:  every 2 days, with water at 0 mg/L
    Top-offs: just before each change
    Safe:     up to 2 L in one change

    Forecast with 2 L changes, at the end of each day:
      Day   Water L  Nitrate mg     mg/L       Then
        1    100.00    16010.00   160.10 OVER
        2    100.00    16020.00   160.20 OVER  change 2 L -> 157.00 OVER

    There's no plan with changes of up to 2 L.
      Catching up would take more than 60 changes.
      The forecast shows the largest change, and isn't advice.
    """
  with_tool(() => expect_output(options, 1, printed))
}

// A shorter interval

test "with no plan, the longest interval that would give one is named" with scenarios {
  options = "--replacement 28 --cycles 1 --safe-change 30"
  printed = """
    Tank:     100 L at 20 mg/L, with a ceiling of 40 mg/L
    Each day: 100 mg of nitrate is made, and 1 L evaporates
    Changes:  every 7 days, with water at 28 mg/L
    Top-offs: just before each change
    Safe:     up to 30 L in one change

    Forecast with 30 L changes, at the end of each day:
      Day   Water L  Nitrate mg     mg/L       Then
        1     99.00     2100.00    21.22
        2     98.00     2200.00    22.45
        3     97.00     2300.00    23.72
        4     96.00     2400.00    25.00
        5     95.00     2500.00    26.32
        6     94.00     2600.00    27.66
        7     93.00     2700.00    29.04       top off 7 L, change 30 L -> 27.30

    There's no plan with changes of up to 30 L.
      The routine would need larger changes.
      Changing every 3 days would give one.
      The forecast shows the largest change, and isn't advice.
    """
  with_tool(() => expect_output(options, 1, printed))
}

test "a shorter interval is offered whatever stands in the way" with scenarios {
  with_tool(() => {
    expect verdict_for("--replacement 38 --safe-change 100").1[1..3] == [
      "Even a tank of replacement water reaches 48.39 mg/L in one cycle.",
      "Changing every day would give one.",
    ]

    // Sixty changes leave 3,971.4 mg, so there's room for two days' nitrate but not for three.
    slow = "--nitrate 122 --production 10 --evaporation 0 --replacement 0 --safe-change 2"
    expect verdict_for(slow).1[1..3]
      == ["Catching up would take more than 60 changes.", "Changing every 2 days would give one."]
  })
}

// Daily top-offs

test "with no plan, daily top-offs are offered if they would give one" with scenarios {
  options = "--evaporation 5 --safe-change 30 --cycles 1 --by-cycle"
  printed = """
    Tank:     100 L at 20 mg/L, with a ceiling of 40 mg/L
    Each day: 100 mg of nitrate is made, and 5 L evaporates
    Changes:  every 7 days, with water at 5 mg/L
    Top-offs: just before each change
    Safe:     up to 30 L in one change

    Forecast with 30 L changes, in mg/L for each cycle:
    Cycle   Day     Peak         After
        1     7    41.54 OVER    20.40

    There's no plan with changes of up to 30 L.
      The routine would need larger changes.
      Changing every 6 days would give one.
      So would topping off every day.
      The forecast shows the largest change, and isn't advice.
    """
  with_tool(() => expect_output(options, 1, printed))
}

test "daily top-offs are offered whatever stands in the way" with scenarios {
  with_tool(() => {
    expect verdict_for("--replacement 31 --safe-change 100").1[1..4] == [
      "Even a tank of replacement water reaches 40.87 mg/L in one cycle.",
      "Changing every 6 days would give one.",
      "So would topping off every day.",
    ]

    expect verdict_for("--nitrate 118 --production 10 --replacement 0 --safe-change 2").1[1..4] == [
      "Catching up would take more than 60 changes.",
      "Changing every 2 days would give one.",
      "So would topping off every day.",
    ]
  })
}

test "water that goes over in a cycle can be mended by either schedule" with scenarios {
  options = "--replacement 31 --safe-change 100 --cycles 2 --by-cycle"
  printed = """
    Tank:     100 L at 20 mg/L, with a ceiling of 40 mg/L
    Each day: 100 mg of nitrate is made, and 1 L evaporates
    Changes:  every 7 days, with water at 31 mg/L
    Top-offs: just before each change
    Safe:     up to 100 L in one change

    Forecast with 100 L changes, in mg/L for each cycle:
    Cycle   Day     Peak         After
        1     7    29.04         31.00
        2    14    40.87 OVER    31.00

    There's no plan with changes of up to 100 L.
      Even a tank of replacement water reaches 40.87 mg/L in one cycle.
      Changing every 6 days would give one.
      So would topping off every day.
      The forecast shows the largest change, and isn't advice.
    """
  with_tool(() => expect_output(options, 1, printed))
}
