// The summary at the top of the output.
import server/scenarios
import /src/main { expect_output, nitrate, with_tool }

test "the summary repeats the options with their units" with scenarios {
  with_tool(() => {
    expect nitrate("--volume 75.7082 --top-off-every 1").stdout.lines()[..4] == [
      "Tank:     75.7082 L at 20 mg/L, with a ceiling of 40 mg/L",
      "Each day: 100 mg of nitrate is made, and 1 L evaporates",
      "Changes:  every 7 days, with water at 5 mg/L",
      "Top-offs: every day, and just before each change",
    ]
  })
}

test "the summary says how to count top-offs that don't divide the cycle" with scenarios {
  options = "--ceiling 39 --top-off-every 3 --cycles 1"
  printed = """
    Tank:     100 L at 20 mg/L, with a ceiling of 39 mg/L
    Each day: 100 mg of nitrate is made, and 1 L evaporates
    Changes:  every 7 days, with water at 5 mg/L
    Top-offs: every 3 days, counted from the last change, and just before each change

    Forecast with 21 L changes, at the end of each day:
      Day   Water L  Nitrate mg     mg/L       Then
        1     99.00     2100.00    21.22
        2     98.00     2200.00    22.45
        3     97.00     2300.00    23.72       top off 3 L -> 23.00
        4     99.00     2400.00    24.25
        5     98.00     2500.00    25.52
        6     97.00     2600.00    26.81       top off 3 L -> 26.00
        7     99.00     2700.00    27.28       top off 1 L, change 21 L -> 22.38

    Change 21 L every 7 days. That's the least that keeps nitrate at or below 39 mg/L.
      21 L holds the ceiling. In the long run, each cycle peaks at 38.73 mg/L.
      20 L goes over. In the long run, each cycle peaks at 40.41 mg/L.
    """
  with_tool(() => expect_output(options, 0, printed))
}

test "a tank that needs no catch-up only gains a line in its summary" with scenarios {
  with_tool(() => {
    var lines = nitrate("").stdout.lines().map(line => Text(line))
    lines.insert(4, "Safe:     up to 22 L in one change")
    expect_output("--safe-change 22", 0, lines.join("\n"))
  })
}
