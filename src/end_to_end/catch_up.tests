// A catch-up's table and advice, and the routine that follows it.
import server/scenarios
import /src/main { expect_output, with_tool }

test "a tank that's too high catches up, and the routine counts on from there" with scenarios {
  options = "--nitrate 80 --cycles 1 --safe-change 30"
  printed = """
    Tank:     100 L at 80 mg/L, with a ceiling of 40 mg/L
    Each day: 100 mg of nitrate is made, and 1 L evaporates
    Changes:  every 7 days, with water at 5 mg/L
    Top-offs: just before each change
    Safe:     up to 30 L in one change

    Catch-up, from today:
      Day   Water L  Nitrate mg     mg/L       Then
        0    100.00     8000.00    80.00 OVER  change 30 L -> 57.50 OVER
        1     99.00     5850.00    59.10 OVER  top off 1 L, change 30 L -> 42.45 OVER
        2     99.00     4345.00    43.89 OVER  top off 1 L, change 30 L -> 31.92
        3     99.00     3291.50    33.25       top off 1 L, change 10 L -> 30.13

    Forecast with 22 L changes, at the end of each day:
      Day   Water L  Nitrate mg     mg/L       Then
        4     99.00     3112.35    31.44
        5     98.00     3212.35    32.78
        6     97.00     3312.35    34.15
        7     96.00     3412.35    35.55
        8     95.00     3512.35    36.98
        9     94.00     3612.35    38.43
       10     93.00     3712.35    39.92       top off 7 L, change 22 L -> 30.06

    Catch up first: change 30 L a day from today, ending with 10 L on day 3.
    Then, counting from day 3:
    Change 22 L every 7 days. That's the least that keeps nitrate at or below 40 mg/L.
      22 L holds the ceiling. In the long run, each cycle peaks at 39.59 mg/L.
      21 L goes over. In the long run, each cycle peaks at 41.22 mg/L.
    """
  with_tool(() => expect_output(options, 0, printed))
}

test "one change today can be the whole catch-up, and --change doesn't alter it" with scenarios {
  options = "--nitrate 35 --cycles 1 --top-off-every 3 --safe-change 25 --change 15"
  printed = """
    Tank:     100 L at 35 mg/L, with a ceiling of 40 mg/L
    Each day: 100 mg of nitrate is made, and 1 L evaporates
    Changes:  every 7 days, with water at 5 mg/L
    Top-offs: every 3 days, counted from the last change, and just before each change
    Safe:     up to 25 L in one change

    Catch-up, from today:
      Day   Water L  Nitrate mg     mg/L       Then
        0    100.00     3500.00    35.00       change 8 L -> 32.60

    Forecast with 15 L changes, at the end of each day:
      Day   Water L  Nitrate mg     mg/L       Then
        1     99.00     3360.00    33.94
        2     98.00     3460.00    35.31
        3     97.00     3560.00    36.71       top off 3 L -> 35.60
        4     99.00     3660.00    36.97
        5     98.00     3760.00    38.37
        6     97.00     3860.00    39.80       top off 3 L -> 38.60
        7     99.00     3960.00    40.00       top off 1 L, change 15 L -> 34.41

    Catch up first: change 8 L today.
    Then, counting from day 0:
    Change 21 L every 7 days. That's the least that keeps nitrate at or below 40 mg/L.
      21 L holds the ceiling. In the long run, each cycle peaks at 38.73 mg/L.
      20 L goes over. In the long run, each cycle peaks at 40.41 mg/L.
      15 L goes over. In the long run, each cycle peaks at 52.24 mg/L.
    """
  with_tool(() => expect_output(options, 0, printed))
}

test "a tank that makes no nitrate needs no change once it has caught up" with scenarios {
  options = "--volume 60.5 --nitrate 100 --production 0 --evaporation 0 --replacement 10 --every 2 --ceiling 20 --cycles 1 --safe-change 40"
  printed = """
    Tank:     60.5 L at 100 mg/L, with a ceiling of 20 mg/L
    Each day: 0 mg of nitrate is made, and 0 L evaporates
    Changes:  every 2 days, with water at 10 mg/L
    Top-offs: just before each change
    Safe:     up to 40 L in one change

    Catch-up, from today:
      Day   Water L  Nitrate mg     mg/L       Then
        0     60.50     6050.00   100.00 OVER  change 40 L -> 40.50 OVER
        1     60.50     2450.00    40.50 OVER  change 40 L -> 20.34 OVER
        2     60.50     1230.17    20.34 OVER  change 2 L -> 20.00

    Forecast with no water changes, at the end of each day:
      Day   Water L  Nitrate mg     mg/L       Then
        3     60.50     1209.50    20.00
        4     60.50     1209.50    20.00

    Catch up first: change 40 L a day from today, ending with 2 L on day 2.
    Then, counting from day 2:
    No water change is needed to keep nitrate at or below 20 mg/L.
      0 L holds the ceiling. In the long run, each cycle peaks at 20.00 mg/L.
    """
  with_tool(() => expect_output(options, 0, printed))
}

test "a catch-up keeps its daily table, and the cycles count on from it" with scenarios {
  options = "--nitrate 80 --safe-change 30 --cycles 3 --by-cycle"
  printed = """
    Tank:     100 L at 80 mg/L, with a ceiling of 40 mg/L
    Each day: 100 mg of nitrate is made, and 1 L evaporates
    Changes:  every 7 days, with water at 5 mg/L
    Top-offs: just before each change
    Safe:     up to 30 L in one change

    Catch-up, from today:
      Day   Water L  Nitrate mg     mg/L       Then
        0    100.00     8000.00    80.00 OVER  change 30 L -> 57.50 OVER
        1     99.00     5850.00    59.10 OVER  top off 1 L, change 30 L -> 42.45 OVER
        2     99.00     4345.00    43.89 OVER  top off 1 L, change 30 L -> 31.92
        3     99.00     3291.50    33.25       top off 1 L, change 10 L -> 30.13

    Forecast with 22 L changes, in mg/L for each cycle:
    Cycle   Day     Peak         After
        1    10    39.92         30.06
        2    17    39.85         30.01
        3    24    39.79         29.97

    Catch up first: change 30 L a day from today, ending with 10 L on day 3.
    Then, counting from day 3:
    Change 22 L every 7 days. That's the least that keeps nitrate at or below 40 mg/L.
      22 L holds the ceiling. In the long run, each cycle peaks at 39.59 mg/L.
      21 L goes over. In the long run, each cycle peaks at 41.22 mg/L.
    """
  with_tool(() => expect_output(options, 0, printed))
}
