// What the verdict recommends, and how it judges a change.
import server/scenarios
import /src/main { expect_output, nitrate, verdict_for, with_tool }

// The change to make

test "the smallest change is forecast, and compared with one liter less" with scenarios {
  with_tool(() => {
    expect nitrate("").stdout.contains("Forecast with 22 L changes")
    expect not nitrate("--cycles 100").stdout.contains("OVER")
    expect nitrate("--cycles 100 --change 21").stdout.contains("OVER")
    expect verdict_for("")
      == (
        0,
        [
          "Change 22 L every 7 days. That's the least that keeps nitrate at or below 40 mg/L.",
          "22 L holds the ceiling. In the long run, each cycle peaks at 39.59 mg/L.",
          "21 L goes over. In the long run, each cycle peaks at 41.22 mg/L.",
        ],
      )
  })
}

// No change is needed

test "a tank that makes no nitrate needs no change" with scenarios {
  with_tool(() => {
    expect verdict_for("--production 0 --replacement 50")
      == (
        0,
        [
          "No water change is needed to keep nitrate at or below 40 mg/L.",
          "Keep topping off every 7 days.",
          "0 L holds the ceiling. In the long run, each cycle peaks at 21.51 mg/L.",
        ],
      )
  })
}

test "a keeper who needs no changes is told to keep topping off" with scenarios {
  options = "--nitrate 35 --production 0 --cycles 1"
  printed = """
    Tank:     100 L at 35 mg/L, with a ceiling of 40 mg/L
    Each day: 0 mg of nitrate is made, and 1 L evaporates
    Changes:  every 7 days, with water at 5 mg/L
    Top-offs: just before each change

    Forecast with no water changes, at the end of each day:
      Day   Water L  Nitrate mg     mg/L       Then
        1     99.00     3500.00    35.36
        2     98.00     3500.00    35.72
        3     97.00     3500.00    36.09
        4     96.00     3500.00    36.46
        5     95.00     3500.00    36.85
        6     94.00     3500.00    37.24
        7     93.00     3500.00    37.64       top off 7 L -> 35.00

    No water change is needed to keep nitrate at or below 40 mg/L.
      Keep topping off every 7 days.
      0 L holds the ceiling. In the long run, each cycle peaks at 37.64 mg/L.
    """
  with_tool(() => expect_output(options, 0, printed))
}

test "daily top-offs with no changes are shown, and the keeper is told to keep them up"
    with scenarios {
  options = "--production 0 --every 3 --top-off-every 1 --cycles 1"
  printed = """
    Tank:     100 L at 20 mg/L, with a ceiling of 40 mg/L
    Each day: 0 mg of nitrate is made, and 1 L evaporates
    Changes:  every 3 days, with water at 5 mg/L
    Top-offs: every day, and just before each change

    Forecast with no water changes, at the end of each day:
      Day   Water L  Nitrate mg     mg/L       Then
        1     99.00     2000.00    20.21       top off 1 L -> 20.00
        2     99.00     2000.00    20.21       top off 1 L -> 20.00
        3     99.00     2000.00    20.21       top off 1 L -> 20.00

    No water change is needed to keep nitrate at or below 40 mg/L.
      Keep topping off every day.
      0 L holds the ceiling. In the long run, each cycle peaks at 20.21 mg/L.
    """
  with_tool(() => expect_output(options, 0, printed))
}

test "top-offs are still needed after a catch-up, at the shorter interval" with scenarios {
  options = "--nitrate 50 --production 0 --top-off-every 3 --safe-change 30 --cycles 1 --by-cycle"
  printed = """
    Tank:     100 L at 50 mg/L, with a ceiling of 40 mg/L
    Each day: 0 mg of nitrate is made, and 1 L evaporates
    Changes:  every 7 days, with water at 5 mg/L
    Top-offs: every 3 days, counted from the last change, and just before each change
    Safe:     up to 30 L in one change

    Catch-up, from today:
      Day   Water L  Nitrate mg     mg/L       Then
        0    100.00     5000.00    50.00 OVER  change 25 L -> 38.75

    Forecast with no water changes, in mg/L for each cycle:
    Cycle   Day     Peak         After
        1     7    39.95         38.75

    Catch up first: change 25 L today.
    Then, counting from day 0:
    No water change is needed to keep nitrate at or below 40 mg/L.
      Keep topping off every 3 days.
      0 L holds the ceiling. In the long run, each cycle peaks at 39.95 mg/L.
    """
  with_tool(() => expect_output(options, 0, printed))
}

test "the reminder to top off names the shorter of the two intervals" with scenarios {
  (options, reminder) = each(
    ("--top-off-every 200", "Keep topping off every 7 days."),
    ("--top-off-every 1", "Keep topping off every day."),
    ("--every 1 --change 10", "Keep topping off every day."),
  )
  with_tool(() => {
    expect verdict_for("--production 0 {options}").1[1] == reminder
  })
}

// The keeper's own change

test "a change that the keeper asks about is judged too, once" with scenarios {
  with_tool(() => {
    expect verdict_for("--change 50").1[3]
      == "50 L holds the ceiling. In the long run, each cycle peaks at 20.44 mg/L."
    expect verdict_for("--change 0").1[3] == "0 L goes over. Nitrate rises without limit."
    expect verdict_for("--change 21") == verdict_for("")
  })
}

test "a change that works after the first week goes over at first" with scenarios {
  options = "--nitrate 35 --change 50 --cycles 2 --by-cycle"
  printed = """
    Tank:     100 L at 35 mg/L, with a ceiling of 40 mg/L
    Each day: 100 mg of nitrate is made, and 1 L evaporates
    Changes:  every 7 days, with water at 5 mg/L
    Top-offs: just before each change

    Forecast with 50 L changes, in mg/L for each cycle:
    Cycle   Day     Peak         After
        1     7    45.17 OVER    23.50
        2    14    32.80         17.75

    No water change can keep nitrate at or below 40 mg/L.
      It reaches 45.17 mg/L on day 7, before any water is changed.
      Bring it down first, or try changing more often.
      Add --safe-change LITERS for a catch-up plan.
      50 L goes over at first. In the long run, each cycle peaks at 20.44 mg/L.
    """
  with_tool(() => expect_output(options, 1, printed))
}

test "peaks that fall toward the ceiling itself don't go over just at first" with scenarios {
  options = "--nitrate 50 --evaporation 0 --change 20 --cycles 2 --by-cycle"
  printed = """
    Tank:     100 L at 50 mg/L, with a ceiling of 40 mg/L
    Each day: 100 mg of nitrate is made, and 0 L evaporates
    Changes:  every 7 days, with water at 5 mg/L
    Top-offs: just before each change

    Forecast with 20 L changes, in mg/L for each cycle:
    Cycle   Day     Peak         After
        1     7    57.00 OVER    46.60 OVER
        2    14    53.60 OVER    43.88 OVER

    No water change can keep nitrate at or below 40 mg/L.
      The tank starts at 50 mg/L, which is already above that.
      Bring it down first, and run this again with the new reading.
      Add --safe-change LITERS for a catch-up plan.
      20 L goes over. In the long run, each cycle peaks at 40.00 mg/L.
    """
  with_tool(() => expect_output(options, 1, printed))
}

test "at first is only said if the exact long-run peak is below the ceiling" with scenarios {
  (options, outcome, peak) = each(
    ("--change 20 --replacement 4.999999", "20 L goes over at first", "40.00"),
    ("--change 20", "20 L goes over", "40.00"),
    ("--change 20 --replacement 5.000001", "20 L goes over", "40.01"),
    ("--change 100 --replacement 33", "100 L goes over", "40.00"),
    ("--change 0 --production 0", "0 L goes over", "50.00"),
  )
  with_tool(() => {
    expect verdict_for("--nitrate 50 --evaporation 0 {options}").1.last()
      == "{outcome}. In the long run, each cycle peaks at {peak} mg/L."
  })
}
