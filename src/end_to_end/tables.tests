// The routine's table. The catch-up's is in catch_up.tests.
import server/scenarios
import /src/main { expect_output, nitrate, with_tool }

// A row for each day

test "the forecast shows each day, the jobs, and the days over the ceiling" with scenarios {
  with_tool(() => {
    options = "--every 3 --top-off-every 2 --evaporation 10 --ceiling 26 --change 20 --cycles 2"
    expect nitrate(options).stdout.lines()[5..13] == [
      "Forecast with 20 L changes, at the end of each day:",
      "  Day   Water L  Nitrate mg     mg/L       Then",
      "    1     90.00     2100.00    23.34",
      "    2     80.00     2200.00    27.50 OVER  top off 20 L -> 22.00",
      "    3     90.00     2300.00    25.56       top off 10 L, change 20 L -> 19.40",
      "    4     90.00     2040.00    22.67",
      "    5     80.00     2140.00    26.75 OVER  top off 20 L -> 21.40",
      "    6     90.00     2240.00    24.89       top off 10 L, change 20 L -> 18.92",
    ]
  })
}

test "a change that takes the tank over the ceiling is marked" with scenarios {
  with_tool(() => {
    expect nitrate("--replacement 50 --cycles 1").stdout.lines()[13]
      == "    7     93.00     2700.00    29.04       top off 7 L, change 100 L -> 50.00 OVER"
  })
}

test "a job that has nothing to do isn't listed" with scenarios {
  with_tool(() => {
    printed = nitrate("--evaporation 0 --change 0").stdout
    expect printed.contains("Forecast with no water changes")
    expect printed.contains("   28    100.00     4800.00    48.00 OVER\n")
    expect not printed.contains("->")
  })
}

// A row for each cycle

test "--by-cycle gives each cycle one row" with scenarios {
  options = "--by-cycle"
  printed = """
    Tank:     100 L at 20 mg/L, with a ceiling of 40 mg/L
    Each day: 100 mg of nitrate is made, and 1 L evaporates
    Changes:  every 7 days, with water at 5 mg/L
    Top-offs: just before each change

    Forecast with 22 L changes, in mg/L for each cycle:
    Cycle   Day     Peak         After
        1     7    29.04         22.16
        2    14    31.36         23.85
        3    21    33.17         25.16
        4    28    34.58         26.19

    Change 22 L every 7 days. That's the least that keeps nitrate at or below 40 mg/L.
      22 L holds the ceiling. In the long run, each cycle peaks at 39.59 mg/L.
      21 L goes over. In the long run, each cycle peaks at 41.22 mg/L.
    """
  with_tool(() => expect_output(options, 0, printed))
}

test "a cycle's peak and what its change leaves are each marked" with scenarios {
  options = "--change 10 --cycles 7 --by-cycle"
  printed = """
    Tank:     100 L at 20 mg/L, with a ceiling of 40 mg/L
    Each day: 100 mg of nitrate is made, and 1 L evaporates
    Changes:  every 7 days, with water at 5 mg/L
    Top-offs: just before each change

    Forecast with 10 L changes, in mg/L for each cycle:
    Cycle   Day     Peak         After
        1     7    29.04         24.80
        2    14    34.20         29.12
        3    21    38.84         33.01
        4    28    43.02 OVER    36.51
        5    35    46.79 OVER    39.66
        6    42    50.17 OVER    42.50 OVER
        7    49    53.22 OVER    45.05 OVER

    Change 22 L every 7 days. That's the least that keeps nitrate at or below 40 mg/L.
      22 L holds the ceiling. In the long run, each cycle peaks at 39.59 mg/L.
      21 L goes over. In the long run, each cycle peaks at 41.22 mg/L.
      10 L goes over. In the long run, each cycle peaks at 80.65 mg/L.
    """
  with_tool(() => expect_output(options, 0, printed))
}

test "a cycle with a top-off halfway still has one row" with scenarios {
  options = "--volume 200 --nitrate 12 --production 300 --evaporation 0.5 --replacement 0 --every 14 --top-off-every 7 --cycles 2 --by-cycle"
  printed = """
    Tank:     200 L at 12 mg/L, with a ceiling of 40 mg/L
    Each day: 300 mg of nitrate is made, and 0.5 L evaporates
    Changes:  every 14 days, with water at 0 mg/L
    Top-offs: every 7 days, and just before each change

    Forecast with 107 L changes, in mg/L for each cycle:
    Cycle   Day     Peak         After
        1    14    33.59         15.35
        2    28    37.00         16.91

    Change 107 L every 14 days. That's the least that keeps nitrate at or below 40 mg/L.
      107 L holds the ceiling. In the long run, each cycle peaks at 39.96 mg/L.
      106 L goes over. In the long run, each cycle peaks at 40.33 mg/L.
    """
  with_tool(() => expect_output(options, 0, printed))
}

test "a cycle that peaks before a top-off shows that peak, and not its last day" with scenarios {
  // The daily table has 27.50 and 26.75 on days 2 and 5, but 25.56 and 24.89 on days 3 and 6.
  options = "--every 3 --top-off-every 2 --evaporation 10 --ceiling 26 --change 20 --cycles 2"
  with_tool(() => {
    expect nitrate("{options} --by-cycle").stdout.lines()[7..10]
      == ["    1     3    27.50 OVER    19.40", "    2     6    26.75 OVER    18.92", ""]
  })
}

test "with no water changes, a cycle leaves the full tank" with scenarios {
  options = "--change 0 --cycles 3 --top-off-every 1 --by-cycle"
  printed = """
    Tank:     100 L at 20 mg/L, with a ceiling of 40 mg/L
    Each day: 100 mg of nitrate is made, and 1 L evaporates
    Changes:  every 7 days, with water at 5 mg/L
    Top-offs: every day, and just before each change

    Forecast with no water changes, in mg/L for each cycle:
    Cycle   Day     Peak         After
        1     7    27.28         27.00
        2    14    34.35         34.00
        3    21    41.42 OVER    41.00 OVER

    Change 21 L every 7 days. That's the least that keeps nitrate at or below 40 mg/L.
      21 L holds the ceiling. In the long run, each cycle peaks at 38.73 mg/L.
      20 L goes over. In the long run, each cycle peaks at 40.41 mg/L.
      0 L goes over. Nitrate rises without limit.
    """
  with_tool(() => expect_output(options, 0, printed))
}

test "a long figure pushes the rest of a cycle's row along" with scenarios {
  // The second day is too large for an Int.
  options = "--every {Int.max_value()} --evaporation 0 --change 100 --cycles 2 --by-cycle"
  with_tool(() => {
    expect nitrate(options).stdout.lines()[7..9] == [
      "    1 9223372036854775807 9223372036854775827.00 OVER     5.00",
      "    2 18446744073709551614 9223372036854775812.00 OVER     5.00",
    ]
  })
}

// The change that's shown when there's none to recommend

test "if no change can do it, the cycles show the largest" with scenarios {
  options = "--volume 57.5 --nitrate 10 --production 20 --evaporation 0.25 --replacement 30 --every 5 --ceiling 25.125 --cycles 2 --by-cycle"
  printed = """
    Tank:     57.5 L at 10 mg/L, with a ceiling of 25.125 mg/L
    Each day: 20 mg of nitrate is made, and 0.25 L evaporates
    Changes:  every 5 days, with water at 30 mg/L
    Top-offs: just before each change

    Forecast with 57 L changes, in mg/L for each cycle:
    Cycle   Day     Peak         After
        1     5   12.000        29.842 OVER
        2    10   32.283 OVER   30.014 OVER

    No water change can keep nitrate at or below 25.125 mg/L.
      The replacement water has too much: a tank of it reaches 32.445 mg/L in one cycle.
      Use water with less nitrate.
      The forecast shows the largest change, and isn't advice.
    """
  with_tool(() => expect_output(options, 1, printed))
}

test "if there's no plan, the cycles show the safe change" with scenarios {
  options = "--nitrate 80 --safe-change 10 --cycles 2 --by-cycle"
  printed = """
    Tank:     100 L at 80 mg/L, with a ceiling of 40 mg/L
    Each day: 100 mg of nitrate is made, and 1 L evaporates
    Changes:  every 7 days, with water at 5 mg/L
    Top-offs: just before each change
    Safe:     up to 10 L in one change

    Forecast with 10 L changes, in mg/L for each cycle:
    Cycle   Day     Peak         After
        1     7    93.55 OVER    78.80 OVER
        2    14    92.26 OVER    77.72 OVER

    There's no plan with changes of up to 10 L.
      The routine would need larger changes.
      Changing every 3 days would give one.
      The forecast shows the largest change, and isn't advice.
    """
  with_tool(() => expect_output(options, 1, printed))
}
