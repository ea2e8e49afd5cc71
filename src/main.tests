// These tests run the real main on a simulated machine.
import server/scenarios { CommandResult, run_command }

const usual_tank = "--volume 100 --nitrate 20 --production 100 --evaporation 1 --replacement 5"

// Runs the command on the usual tank. If an option is repeated, its last value is used.
fn nitrate(options: Str) -> CommandResult {
  run_command("{usual_tank} --every 7 --ceiling 40 {options}")
}

pub fn with_tool(scene: fn()) { scenarios.run(main, autostart: false, scene) }

test "the summary repeats the options with their units" with scenarios {
  with_tool(() => {
    expect nitrate("--volume 75.7082 --top-off-every 1").stdout.lines()[..4] == [
      "Tank:     75.7082 L at 20 mg/L, with a ceiling of 40 mg/L",
      "Each day: 100 mg of nitrate is made, and 1 L evaporates",
      "Changes:  every 7 days, with water at 5 mg/L",
      "Top-offs: every day, and just before each change",
    ]
  })
}

test "top-offs are never further apart than changes" with scenarios {
  with_tool(() => {
    expect nitrate("").stdout.contains("Top-offs: just before each change\n")
    expect nitrate("--top-off-every 200") == nitrate("")
  })
}

test "the forecast shows each day, the jobs, and the days over the ceiling" with scenarios {
  with_tool(() => {
    options = "--every 3 --top-off-every 2 --evaporation 10 --ceiling 26 --change 20 --cycles 2"
    expect nitrate(options).stdout.lines()[5..13] == [
      "Forecast with 20 L changes, at the end of each day:",
      "  Day   Water L  Nitrate mg     mg/L       Then",
      "    1     90.00     2100.00    23.34",
      "    2     80.00     2200.00    27.50 OVER  top off 20 L -> 22.00",
      "    3     90.00     2300.00    25.56       top off 10 L, change 20 L -> 19.40",
      "    4     90.00     2040.00    22.67",
      "    5     80.00     2140.00    26.75 OVER  top off 20 L -> 21.40",
      "    6     90.00     2240.00    24.89       top off 10 L, change 20 L -> 18.92",
    ]
  })
}

test "a change that takes the tank over the ceiling is marked" with scenarios {
  with_tool(() => {
    expect nitrate("--replacement 50 --cycles 1").stdout.lines()[13]
      == "    7     93.00     2700.00    29.04       top off 7 L, change 100 L -> 50.00 OVER"
  })
}

test "a job that has nothing to do isn't listed" with scenarios {
  with_tool(() => {
    printed = nitrate("--evaporation 0 --change 0").stdout
    expect printed.contains("Forecast with no water changes")
    expect printed.contains("   28    100.00     4800.00    48.00 OVER\n")
    expect not printed.contains("->")
  })
}

// Returns the exit code, and the lines that follow the forecast.
fn verdict_for(options: Str) -> (Int, List<Text>) {
  outcome = nitrate(options)
  [_, _, last] = outcome.stdout.split_text("\n\n").list() else panic("there are three parts")
  (outcome.exit_code, last.lines().map(line => Text(line.trim())))
}

test "the smallest change is forecast, and compared with one liter less" with scenarios {
  with_tool(() => {
    expect nitrate("").stdout.contains("Forecast with 22 L changes")
    expect not nitrate("--cycles 100").stdout.contains("OVER")
    expect nitrate("--cycles 100 --change 21").stdout.contains("OVER")
    expect verdict_for("")
      == (
        0,
        [
          "Change 22 L every 7 days. That's the least that keeps nitrate at or below 40 mg/L.",
          "22 L holds the ceiling. In the long run, each cycle peaks at 39.59 mg/L.",
          "21 L goes over. In the long run, each cycle peaks at 41.22 mg/L.",
        ],
      )
  })
}

test "a change that the keeper asks about is judged too, once" with scenarios {
  with_tool(() => {
    expect verdict_for("--change 50").1[3]
      == "50 L holds the ceiling. In the long run, each cycle peaks at 20.44 mg/L."
    expect verdict_for("--change 0").1[3] == "0 L goes over. Nitrate rises without limit."
    expect verdict_for("--change 21") == verdict_for("")
  })
}

test "a tank that makes no nitrate needs no change" with scenarios {
  with_tool(() => {
    expect verdict_for("--production 0 --replacement 50")
      == (
        0,
        [
          "No water change is needed to keep nitrate at or below 40 mg/L.",
          "Keep topping off every 7 days.",
          "0 L holds the ceiling. In the long run, each cycle peaks at 21.51 mg/L.",
        ],
      )
  })
}

table Hopeless | options: Str   | reason: Str {
  starts_above | "--nitrate 45" | "The tank starts at 45 mg/L, which is already above that."
  too_late     | "--nitrate 35" | "It reaches 45.17 mg/L on day 7, before any water is changed."
  dirty_water  | "--replacement 35"
    | "The replacement water has too much: a tank of it reaches 45.17 mg/L in one cycle."
  part_liter   | "--volume 100.5 --evaporation 0 --replacement 33.03"
    | "It would take a change of over 100 L, and the tank doesn't hold another whole liter."
}

test "if no change can do it, the program says why" with scenarios {
  case = each(Hopeless.all)
  with_tool(() => {
    (exit_code, lines) = verdict_for(case.options)
    expect exit_code == 1
    expect lines[0] == "No water change can keep nitrate at or below 40 mg/L."
    expect lines[1] == case.reason
    expect nitrate(case.options).stdout.contains("Forecast with 100 L changes")
  })
}

test "a tank that goes over before the first change gets advice that can help" with scenarios {
  with_tool(() => {
    expect verdict_for("--nitrate 32").1[2]
      == "Bring it down first, or try changing or topping off more often."

    // A week's nitrate is too much for any start, and there's nothing to top off.
    expect verdict_for("--production 1000 --evaporation 0").1[2] == "Try changing more often."

    expect verdict_for("--nitrate 40").1[2] == "Bring it down first."
    expect verdict_for("--nitrate 35").1[2] == "Bring it down first, or try changing more often."
    expect verdict_for("--evaporation 13").1[2] == "Try changing or topping off more often."
    expect verdict_for("--nitrate 40 --production 1000").1[2]
      == "It takes both a lower start and more frequent changes."

    // There's no nitrate to bring down, and the water is already changed and topped off daily.
    expect verdict_for("--nitrate 0 --every 1 --ceiling 1").1[2]
      == "Even a tank with no nitrate goes over in one day, so it makes too much for this ceiling."
  })
}

test "a peak that the table shows twice is quoted with its first day" with scenarios {
  // In the second tank day 10 is higher than day 5, but by too little for the table to show.
  (production, figure) = each(("0", "48.51"), ("0.000001", "48.52"))
  tank = "--volume 11 --nitrate 4.41 --production {production} --evaporation 2 --replacement 0"
  options = "{tank} --every 10 --top-off-every 5 --ceiling 27.6 --cycles 1"
  with_tool(() => {
    rows = nitrate(options).stdout.lines().filter(line => line.contains("{figure} OVER"))
    expect rows.map(row => Text(row[..5].trim())) == ["5", "10"]
    expect verdict_for(options).1[1]
      == "It reaches {figure} mg/L on day 5, before any water is changed."
  })
}

// Expects this exit code, and exactly these lines.
fn expect_output(options: Str, exit_code: Int, printed: Str) {
  expect nitrate(options) == CommandResult { exit_code, stdout: "{printed}\n" }
}

test "a tank that's too high catches up, and the routine counts on from there" with scenarios {
  options = "--nitrate 80 --cycles 1 --safe-change 30"
  printed = """
    Tank:     100 L at 80 mg/L, with a ceiling of 40 mg/L
    Each day: 100 mg of nitrate is made, and 1 L evaporates
    Changes:  every 7 days, with water at 5 mg/L
    Top-offs: just before each change
    Safe:     up to 30 L in one change

    Catch-up, from today:
      Day   Water L  Nitrate mg     mg/L       Then
        0    100.00     8000.00    80.00 OVER  change 30 L -> 57.50 OVER
        1     99.00     5850.00    59.10 OVER  top off 1 L, change 30 L -> 42.45 OVER
        2     99.00     4345.00    43.89 OVER  top off 1 L, change 30 L -> 31.92
        3     99.00     3291.50    33.25       top off 1 L, change 10 L -> 30.13

    Forecast with 22 L changes, at the end of each day:
      Day   Water L  Nitrate mg     mg/L       Then
        4     99.00     3112.35    31.44
        5     98.00     3212.35    32.78
        6     97.00     3312.35    34.15
        7     96.00     3412.35    35.55
        8     95.00     3512.35    36.98
        9     94.00     3612.35    38.43
       10     93.00     3712.35    39.92       top off 7 L, change 22 L -> 30.06

    Catch up first: change 30 L a day from today, ending with 10 L on day 3.
    Then, counting from day 3:
    Change 22 L every 7 days. That's the least that keeps nitrate at or below 40 mg/L.
      22 L holds the ceiling. In the long run, each cycle peaks at 39.59 mg/L.
      21 L goes over. In the long run, each cycle peaks at 41.22 mg/L.
    """
  with_tool(() => expect_output(options, 0, printed))
}

test "one change today can be the whole catch-up, and --change doesn't alter it" with scenarios {
  options = "--nitrate 35 --cycles 1 --top-off-every 3 --safe-change 25 --change 15"
  printed = """
    Tank:     100 L at 35 mg/L, with a ceiling of 40 mg/L
    Each day: 100 mg of nitrate is made, and 1 L evaporates
    Changes:  every 7 days, with water at 5 mg/L
    Top-offs: every 3 days, counted from the last change, and just before each change
    Safe:     up to 25 L in one change

    Catch-up, from today:
      Day   Water L  Nitrate mg     mg/L       Then
        0    100.00     3500.00    35.00       change 8 L -> 32.60

    Forecast with 15 L changes, at the end of each day:
      Day   Water L  Nitrate mg     mg/L       Then
        1     99.00     3360.00    33.94
        2     98.00     3460.00    35.31
        3     97.00     3560.00    36.71       top off 3 L -> 35.60
        4     99.00     3660.00    36.97
        5     98.00     3760.00    38.37
        6     97.00     3860.00    39.80       top off 3 L -> 38.60
        7     99.00     3960.00    40.00       top off 1 L, change 15 L -> 34.41

    Catch up first: change 8 L today.
    Then, counting from day 0:
    Change 21 L every 7 days. That's the least that keeps nitrate at or below 40 mg/L.
      21 L holds the ceiling. In the long run, each cycle peaks at 38.73 mg/L.
      20 L goes over. In the long run, each cycle peaks at 40.41 mg/L.
      15 L goes over. In the long run, each cycle peaks at 52.24 mg/L.
    """
  with_tool(() => expect_output(options, 0, printed))
}

test "a tank that makes no nitrate needs no change once it has caught up" with scenarios {
  options = "--volume 60.5 --nitrate 100 --production 0 --evaporation 0 --replacement 10 --every 2 --ceiling 20 --cycles 1 --safe-change 40"
  printed = """
    Tank:     60.5 L at 100 mg/L, with a ceiling of 20 mg/L
    Each day: 0 mg of nitrate is made, and 0 L evaporates
    Changes:  every 2 days, with water at 10 mg/L
    Top-offs: just before each change
    Safe:     up to 40 L in one change

    Catch-up, from today:
      Day   Water L  Nitrate mg     mg/L       Then
        0     60.50     6050.00   100.00 OVER  change 40 L -> 40.50 OVER
        1     60.50     2450.00    40.50 OVER  change 40 L -> 20.34 OVER
        2     60.50     1230.17    20.34 OVER  change 2 L -> 20.00

    Forecast with no water changes, at the end of each day:
      Day   Water L  Nitrate mg     mg/L       Then
        3     60.50     1209.50    20.00
        4     60.50     1209.50    20.00

    Catch up first: change 40 L a day from today, ending with 2 L on day 2.
    Then, counting from day 2:
    No water change is needed to keep nitrate at or below 20 mg/L.
      0 L holds the ceiling. In the long run, each cycle peaks at 20.00 mg/L.
    """
  with_tool(() => expect_output(options, 0, printed))
}

test "there's no plan if replacement water goes over by itself" with scenarios {
  options = "--nitrate 80 --replacement 39.5 --every 3 --cycles 1 --safe-change 50"
  printed = """
    Tank:     100 L at 80 mg/L, with a ceiling of 40 mg/L
    Each day: 100 mg of nitrate is made, and 1 L evaporates
    Changes:  every 3 days, with water at 39.5 mg/L
    Top-offs: just before each change
    Safe:     up to 50 L in one change

    Forecast with 50 L changes, at the end of each day:
      Day   Water L  Nitrate mg     mg/L       Then
        1     99.00     8100.00    81.82 OVER
        2     98.00     8200.00    83.68 OVER
        3     97.00     8300.00    85.57 OVER  top off 3 L, change 50 L -> 61.25 OVER

    There's no plan with changes of up to 50 L.
      Even a tank of replacement water reaches 43.82 mg/L in one cycle.
      The forecast shows the largest change, and isn't advice.
    """
  with_tool(() => expect_output(options, 1, printed))
}

test "there's no plan if catching up takes too long" with scenarios {
  options = "--nitrate 160 --production 10 --evaporation 0 --replacement 0 --every 2 --cycles 1 --safe-change 2"
  printed = """
    Tank:     100 L at 160 mg/L, with a ceiling of 40 mg/L
    Each day: 10 mg of nitrate is made, and 0 L evaporates
    Changes:  every 2 days, with water at 0 mg/L
    Top-offs: just before each change
    Safe:     up to 2 L in one change

    Forecast with 2 L changes, at the end of each day:
      Day   Water L  Nitrate mg     mg/L       Then
        1    100.00    16010.00   160.10 OVER
        2    100.00    16020.00   160.20 OVER  change 2 L -> 157.00 OVER

    There's no plan with changes of up to 2 L.
      Catching up would take more than 60 changes.
      The forecast shows the largest change, and isn't advice.
    """
  with_tool(() => expect_output(options, 1, printed))
}

test "a tank that needs no catch-up only gains a line in its summary" with scenarios {
  with_tool(() => {
    var lines = nitrate("").stdout.lines().map(line => Text(line))
    lines.insert(4, "Safe:     up to 22 L in one change")
    expect_output("--safe-change 22", 0, lines.join("\n"))
  })
}

test "with no plan, the longest interval that would give one is named" with scenarios {
  options = "--replacement 28 --cycles 1 --safe-change 30"
  printed = """
    Tank:     100 L at 20 mg/L, with a ceiling of 40 mg/L
    Each day: 100 mg of nitrate is made, and 1 L evaporates
    Changes:  every 7 days, with water at 28 mg/L
    Top-offs: just before each change
    Safe:     up to 30 L in one change

    Forecast with 30 L changes, at the end of each day:
      Day   Water L  Nitrate mg     mg/L       Then
        1     99.00     2100.00    21.22
        2     98.00     2200.00    22.45
        3     97.00     2300.00    23.72
        4     96.00     2400.00    25.00
        5     95.00     2500.00    26.32
        6     94.00     2600.00    27.66
        7     93.00     2700.00    29.04       top off 7 L, change 30 L -> 27.30

    There's no plan with changes of up to 30 L.
      The routine would need larger changes.
      Changing every 3 days would give one.
      The forecast shows the largest change, and isn't advice.
    """
  with_tool(() => expect_output(options, 1, printed))
}

test "a shorter interval is offered whatever stands in the way" with scenarios {
  with_tool(() => {
    expect verdict_for("--replacement 38 --safe-change 100").1[1..3] == [
      "Even a tank of replacement water reaches 48.39 mg/L in one cycle.",
      "Changing every day would give one.",
    ]

    // Sixty changes leave 3,971.4 mg, so there's room for two days' nitrate but not for three.
    slow = "--nitrate 122 --production 10 --evaporation 0 --replacement 0 --safe-change 2"
    expect verdict_for(slow).1[1..3]
      == ["Catching up would take more than 60 changes.", "Changing every 2 days would give one."]
  })
}

test "a keeper who could catch up is told how to ask for a plan" with scenarios {
  options = "--nitrate 80 --every 3 --cycles 1"
  printed = """
    Tank:     100 L at 80 mg/L, with a ceiling of 40 mg/L
    Each day: 100 mg of nitrate is made, and 1 L evaporates
    Changes:  every 3 days, with water at 5 mg/L
    Top-offs: just before each change

    Forecast with 100 L changes, at the end of each day:
      Day   Water L  Nitrate mg     mg/L       Then
        1     99.00     8100.00    81.82 OVER
        2     98.00     8200.00    83.68 OVER
        3     97.00     8300.00    85.57 OVER  top off 3 L, change 100 L -> 5.00

    No water change can keep nitrate at or below 40 mg/L.
      The tank starts at 80 mg/L, which is already above that.
      Bring it down first, and run this again with the new reading.
      Add --safe-change LITERS for a catch-up plan.
      The forecast shows the largest change, and isn't advice.
    """
  with_tool(() => expect_output(options, 1, printed))
}

test "--safe-change is only suggested if it would give a plan" with scenarios {
  (options, is_suggested) = each(
    ("--nitrate 35", true),
    ("--nitrate 80 --change 10", true),
    ("--nitrate 80 --replacement 35", false),
    ("--nitrate 80 --volume 0.9 --production 0 --evaporation 0", false),
    ("--volume 100.5 --evaporation 0 --replacement 33.03", false),
    ("--nitrate 80 --volume 100.5 --production 0 --evaporation 0 --replacement 40", false),
  )
  with_tool(() => {
    (exit_code, lines) = verdict_for(options)
    expect exit_code == 1
    expect lines.has("Add --safe-change LITERS for a catch-up plan.") == is_suggested
  })
}

test "--by-cycle gives each cycle one row" with scenarios {
  options = "--by-cycle"
  printed = """
    Tank:     100 L at 20 mg/L, with a ceiling of 40 mg/L
    Each day: 100 mg of nitrate is made, and 1 L evaporates
    Changes:  every 7 days, with water at 5 mg/L
    Top-offs: just before each change

    Forecast with 22 L changes, in mg/L for each cycle:
    Cycle   Day     Peak         After
        1     7    29.04         22.16
        2    14    31.36         23.85
        3    21    33.17         25.16
        4    28    34.58         26.19

    Change 22 L every 7 days. That's the least that keeps nitrate at or below 40 mg/L.
      22 L holds the ceiling. In the long run, each cycle peaks at 39.59 mg/L.
      21 L goes over. In the long run, each cycle peaks at 41.22 mg/L.
    """
  with_tool(() => expect_output(options, 0, printed))
}

test "a cycle's peak and what its change leaves are each marked" with scenarios {
  options = "--change 10 --cycles 7 --by-cycle"
  printed = """
    Tank:     100 L at 20 mg/L, with a ceiling of 40 mg/L
    Each day: 100 mg of nitrate is made, and 1 L evaporates
    Changes:  every 7 days, with water at 5 mg/L
    Top-offs: just before each change

    Forecast with 10 L changes, in mg/L for each cycle:
    Cycle   Day     Peak         After
        1     7    29.04         24.80
        2    14    34.20         29.12
        3    21    38.84         33.01
        4    28    43.02 OVER    36.51
        5    35    46.79 OVER    39.66
        6    42    50.17 OVER    42.50 OVER
        7    49    53.22 OVER    45.05 OVER

    Change 22 L every 7 days. That's the least that keeps nitrate at or below 40 mg/L.
      22 L holds the ceiling. In the long run, each cycle peaks at 39.59 mg/L.
      21 L goes over. In the long run, each cycle peaks at 41.22 mg/L.
      10 L goes over. In the long run, each cycle peaks at 80.65 mg/L.
    """
  with_tool(() => expect_output(options, 0, printed))
}

test "a catch-up keeps its daily table, and the cycles count on from it" with scenarios {
  options = "--nitrate 80 --safe-change 30 --cycles 3 --by-cycle"
  printed = """
    Tank:     100 L at 80 mg/L, with a ceiling of 40 mg/L
    Each day: 100 mg of nitrate is made, and 1 L evaporates
    Changes:  every 7 days, with water at 5 mg/L
    Top-offs: just before each change
    Safe:     up to 30 L in one change

    Catch-up, from today:
      Day   Water L  Nitrate mg     mg/L       Then
        0    100.00     8000.00    80.00 OVER  change 30 L -> 57.50 OVER
        1     99.00     5850.00    59.10 OVER  top off 1 L, change 30 L -> 42.45 OVER
        2     99.00     4345.00    43.89 OVER  top off 1 L, change 30 L -> 31.92
        3     99.00     3291.50    33.25       top off 1 L, change 10 L -> 30.13

    Forecast with 22 L changes, in mg/L for each cycle:
    Cycle   Day     Peak         After
        1    10    39.92         30.06
        2    17    39.85         30.01
        3    24    39.79         29.97

    Catch up first: change 30 L a day from today, ending with 10 L on day 3.
    Then, counting from day 3:
    Change 22 L every 7 days. That's the least that keeps nitrate at or below 40 mg/L.
      22 L holds the ceiling. In the long run, each cycle peaks at 39.59 mg/L.
      21 L goes over. In the long run, each cycle peaks at 41.22 mg/L.
    """
  with_tool(() => expect_output(options, 0, printed))
}

test "with no water changes, a cycle leaves the full tank" with scenarios {
  options = "--change 0 --cycles 3 --top-off-every 1 --by-cycle"
  printed = """
    Tank:     100 L at 20 mg/L, with a ceiling of 40 mg/L
    Each day: 100 mg of nitrate is made, and 1 L evaporates
    Changes:  every 7 days, with water at 5 mg/L
    Top-offs: every day, and just before each change

    Forecast with no water changes, in mg/L for each cycle:
    Cycle   Day     Peak         After
        1     7    27.28         27.00
        2    14    34.35         34.00
        3    21    41.42 OVER    41.00 OVER

    Change 21 L every 7 days. That's the least that keeps nitrate at or below 40 mg/L.
      21 L holds the ceiling. In the long run, each cycle peaks at 38.73 mg/L.
      20 L goes over. In the long run, each cycle peaks at 40.41 mg/L.
      0 L goes over. Nitrate rises without limit.
    """
  with_tool(() => expect_output(options, 0, printed))
}

test "if no change can do it, the cycles show the largest" with scenarios {
  options = "--volume 57.5 --nitrate 10 --production 20 --evaporation 0.25 --replacement 30 --every 5 --ceiling 25.125 --cycles 2 --by-cycle"
  printed = """
    Tank:     57.5 L at 10 mg/L, with a ceiling of 25.125 mg/L
    Each day: 20 mg of nitrate is made, and 0.25 L evaporates
    Changes:  every 5 days, with water at 30 mg/L
    Top-offs: just before each change

    Forecast with 57 L changes, in mg/L for each cycle:
    Cycle   Day     Peak         After
        1     5   12.000        29.842 OVER
        2    10   32.283 OVER   30.014 OVER

    No water change can keep nitrate at or below 25.125 mg/L.
      The replacement water has too much: a tank of it reaches 32.445 mg/L in one cycle.
      Use water with less nitrate.
      The forecast shows the largest change, and isn't advice.
    """
  with_tool(() => expect_output(options, 1, printed))
}

test "if there's no plan, the cycles show the safe change" with scenarios {
  options = "--nitrate 80 --safe-change 10 --cycles 2 --by-cycle"
  printed = """
    Tank:     100 L at 80 mg/L, with a ceiling of 40 mg/L
    Each day: 100 mg of nitrate is made, and 1 L evaporates
    Changes:  every 7 days, with water at 5 mg/L
    Top-offs: just before each change
    Safe:     up to 10 L in one change

    Forecast with 10 L changes, in mg/L for each cycle:
    Cycle   Day     Peak         After
        1     7    93.55 OVER    78.80 OVER
        2    14    92.26 OVER    77.72 OVER

    There's no plan with changes of up to 10 L.
      The routine would need larger changes.
      Changing every 3 days would give one.
      The forecast shows the largest change, and isn't advice.
    """
  with_tool(() => expect_output(options, 1, printed))
}

test "a cycle with a top-off halfway still has one row" with scenarios {
  options = "--volume 200 --nitrate 12 --production 300 --evaporation 0.5 --replacement 0 --every 14 --top-off-every 7 --cycles 2 --by-cycle"
  printed = """
    Tank:     200 L at 12 mg/L, with a ceiling of 40 mg/L
    Each day: 300 mg of nitrate is made, and 0.5 L evaporates
    Changes:  every 14 days, with water at 0 mg/L
    Top-offs: every 7 days, and just before each change

    Forecast with 107 L changes, in mg/L for each cycle:
    Cycle   Day     Peak         After
        1    14    33.59         15.35
        2    28    37.00         16.91

    Change 107 L every 14 days. That's the least that keeps nitrate at or below 40 mg/L.
      107 L holds the ceiling. In the long run, each cycle peaks at 39.96 mg/L.
      106 L goes over. In the long run, each cycle peaks at 40.33 mg/L.
    """
  with_tool(() => expect_output(options, 0, printed))
}

test "a cycle that peaks before a top-off shows that peak, and not its last day" with scenarios {
  // The daily table has 27.50 and 26.75 on days 2 and 5, but 25.56 and 24.89 on days 3 and 6.
  options = "--every 3 --top-off-every 2 --evaporation 10 --ceiling 26 --change 20 --cycles 2"
  with_tool(() => {
    expect nitrate("{options} --by-cycle").stdout.lines()[7..10]
      == ["    1     3    27.50 OVER    19.40", "    2     6    26.75 OVER    18.92", ""]
  })
}

test "a long figure pushes the rest of a cycle's row along" with scenarios {
  // The second day is too large for an Int.
  options = "--every {Int.max_value()} --evaporation 0 --change 100 --cycles 2 --by-cycle"
  with_tool(() => {
    expect nitrate(options).stdout.lines()[7..9] == [
      "    1 9223372036854775807 9223372036854775827.00 OVER     5.00",
      "    2 18446744073709551614 9223372036854775812.00 OVER     5.00",
    ]
  })
}

test "the help lists --by-cycle, with no value" with scenarios {
  with_tool(() => {
    expect run_command("--help").stdout
      .lines()
      .has("  --by-cycle            forecast with one row for each cycle, in place of each day")
  })
}

test "a keeper who needs no changes is told to keep topping off" with scenarios {
  options = "--nitrate 35 --production 0 --cycles 1"
  printed = """
    Tank:     100 L at 35 mg/L, with a ceiling of 40 mg/L
    Each day: 0 mg of nitrate is made, and 1 L evaporates
    Changes:  every 7 days, with water at 5 mg/L
    Top-offs: just before each change

    Forecast with no water changes, at the end of each day:
      Day   Water L  Nitrate mg     mg/L       Then
        1     99.00     3500.00    35.36
        2     98.00     3500.00    35.72
        3     97.00     3500.00    36.09
        4     96.00     3500.00    36.46
        5     95.00     3500.00    36.85
        6     94.00     3500.00    37.24
        7     93.00     3500.00    37.64       top off 7 L -> 35.00

    No water change is needed to keep nitrate at or below 40 mg/L.
      Keep topping off every 7 days.
      0 L holds the ceiling. In the long run, each cycle peaks at 37.64 mg/L.
    """
  with_tool(() => expect_output(options, 0, printed))
}

test "top-offs are still needed after a catch-up, at the shorter interval" with scenarios {
  options = "--nitrate 50 --production 0 --top-off-every 3 --safe-change 30 --cycles 1 --by-cycle"
  printed = """
    Tank:     100 L at 50 mg/L, with a ceiling of 40 mg/L
    Each day: 0 mg of nitrate is made, and 1 L evaporates
    Changes:  every 7 days, with water at 5 mg/L
    Top-offs: every 3 days, counted from the last change, and just before each change
    Safe:     up to 30 L in one change

    Catch-up, from today:
      Day   Water L  Nitrate mg     mg/L       Then
        0    100.00     5000.00    50.00 OVER  change 25 L -> 38.75

    Forecast with no water changes, in mg/L for each cycle:
    Cycle   Day     Peak         After
        1     7    39.95         38.75

    Catch up first: change 25 L today.
    Then, counting from day 0:
    No water change is needed to keep nitrate at or below 40 mg/L.
      Keep topping off every 3 days.
      0 L holds the ceiling. In the long run, each cycle peaks at 39.95 mg/L.
    """
  with_tool(() => expect_output(options, 0, printed))
}

test "the reminder to top off names the shorter of the two intervals" with scenarios {
  (options, reminder) = each(
    ("--top-off-every 200", "Keep topping off every 7 days."),
    ("--top-off-every 1", "Keep topping off every day."),
    ("--every 1 --change 10", "Keep topping off every day."),
  )
  with_tool(() => {
    expect verdict_for("--production 0 {options}").1[1] == reminder
  })
}

test "the summary says how to count top-offs that don't divide the cycle" with scenarios {
  options = "--ceiling 39 --top-off-every 3 --cycles 1"
  printed = """
    Tank:     100 L at 20 mg/L, with a ceiling of 39 mg/L
    Each day: 100 mg of nitrate is made, and 1 L evaporates
    Changes:  every 7 days, with water at 5 mg/L
    Top-offs: every 3 days, counted from the last change, and just before each change

    Forecast with 21 L changes, at the end of each day:
      Day   Water L  Nitrate mg     mg/L       Then
        1     99.00     2100.00    21.22
        2     98.00     2200.00    22.45
        3     97.00     2300.00    23.72       top off 3 L -> 23.00
        4     99.00     2400.00    24.25
        5     98.00     2500.00    25.52
        6     97.00     2600.00    26.81       top off 3 L -> 26.00
        7     99.00     2700.00    27.28       top off 1 L, change 21 L -> 22.38

    Change 21 L every 7 days. That's the least that keeps nitrate at or below 39 mg/L.
      21 L holds the ceiling. In the long run, each cycle peaks at 38.73 mg/L.
      20 L goes over. In the long run, each cycle peaks at 40.41 mg/L.
    """
  with_tool(() => expect_output(options, 0, printed))
}

test "water that's above the ceiling is named along with a late first change" with scenarios {
  options = "--nitrate 35 --replacement 45 --cycles 1 --by-cycle"
  printed = """
    Tank:     100 L at 35 mg/L, with a ceiling of 40 mg/L
    Each day: 100 mg of nitrate is made, and 1 L evaporates
    Changes:  every 7 days, with water at 45 mg/L
    Top-offs: just before each change

    Forecast with 100 L changes, in mg/L for each cycle:
    Cycle   Day     Peak         After
        1     7    45.17 OVER    45.00 OVER

    No water change can keep nitrate at or below 40 mg/L.
      It reaches 45.17 mg/L on day 7, before any water is changed.
      Bring it down first, or try changing more often.
      The replacement water also has too much: a tank of it reaches 55.92 mg/L in one cycle.
      The forecast shows the largest change, and isn't advice.
    """
  with_tool(() => expect_output(options, 1, printed))
}

test "water that goes over in a cycle is named along with a high start" with scenarios {
  options = "--nitrate 50 --replacement 35 --change 50 --cycles 1 --by-cycle"
  printed = """
    Tank:     100 L at 50 mg/L, with a ceiling of 40 mg/L
    Each day: 100 mg of nitrate is made, and 1 L evaporates
    Changes:  every 7 days, with water at 35 mg/L
    Top-offs: just before each change

    Forecast with 50 L changes, in mg/L for each cycle:
    Cycle   Day     Peak         After
        1     7    61.30 OVER    46.00 OVER

    No water change can keep nitrate at or below 40 mg/L.
      The tank starts at 50 mg/L, which is already above that.
      Bring it down first, and run this again with the new reading.
      The replacement water also has too much: a tank of it reaches 45.17 mg/L in one cycle.
      50 L goes over. In the long run, each cycle peaks at 52.69 mg/L.
    """
  with_tool(() => expect_output(options, 1, printed))
}

test "water isn't blamed for a tank that would go over with none in it" with scenarios {
  options = "--production 600 --cycles 1 --by-cycle"
  printed = """
    Tank:     100 L at 20 mg/L, with a ceiling of 40 mg/L
    Each day: 600 mg of nitrate is made, and 1 L evaporates
    Changes:  every 7 days, with water at 5 mg/L
    Top-offs: just before each change

    Forecast with 100 L changes, in mg/L for each cycle:
    Cycle   Day     Peak         After
        1     7    66.67 OVER     5.00

    No water change can keep nitrate at or below 40 mg/L.
      It reaches 66.67 mg/L on day 7, before any water is changed.
      Try changing more often.
      The forecast shows the largest change, and isn't advice.
    """
  with_tool(() => expect_output(options, 1, printed))
}

test "the water is blamed from a millionth past each limit" with scenarios {
  (options, peak) = each(
    // A week can start at 30.2 mg/L.
    ("--replacement 30.2", none),
    ("--replacement 30.200001", some("40.01")),
    ("--replacement 30.200002 --ceiling 40.000001", some("40.000003")),

    // A tank with no nitrate ends the cycle right at the ceiling, and then just above it.
    ("--every 5 --production 760", some("45.27")),
    ("--every 5 --production 760.000001", none),

    // Any tank goes over, so only water that's above the ceiling itself is to blame.
    ("--production 600 --replacement 40", none),
    ("--production 600 --replacement 40.000001", some("88.18")),
  )
  with_tool(() => {
    lines = verdict_for("--nitrate 50 {options}").1
    match peak {
      some(figure) => expect lines[3]
        == "The replacement water also has too much: a tank of it reaches {figure} mg/L in one cycle."
      none => expect not lines.any(line => line.contains("replacement"))
    }
  })
}

test "a change that works after the first week goes over at first" with scenarios {
  options = "--nitrate 35 --change 50 --cycles 2 --by-cycle"
  printed = """
    Tank:     100 L at 35 mg/L, with a ceiling of 40 mg/L
    Each day: 100 mg of nitrate is made, and 1 L evaporates
    Changes:  every 7 days, with water at 5 mg/L
    Top-offs: just before each change

    Forecast with 50 L changes, in mg/L for each cycle:
    Cycle   Day     Peak         After
        1     7    45.17 OVER    23.50
        2    14    32.80         17.75

    No water change can keep nitrate at or below 40 mg/L.
      It reaches 45.17 mg/L on day 7, before any water is changed.
      Bring it down first, or try changing more often.
      Add --safe-change LITERS for a catch-up plan.
      50 L goes over at first. In the long run, each cycle peaks at 20.44 mg/L.
    """
  with_tool(() => expect_output(options, 1, printed))
}

test "at first is only said if the exact long-run peak is below the ceiling" with scenarios {
  (options, outcome, peak) = each(
    ("--change 20 --replacement 4.999999", "20 L goes over at first", "40.00"),
    ("--change 20", "20 L goes over", "40.00"),
    ("--change 20 --replacement 5.000001", "20 L goes over", "40.01"),
    ("--change 100 --replacement 33", "100 L goes over", "40.00"),
    ("--change 0 --production 0", "0 L goes over", "50.00"),
  )
  with_tool(() => {
    expect verdict_for("--nitrate 50 --evaporation 0 {options}").1.last()
      == "{outcome}. In the long run, each cycle peaks at {peak} mg/L."
  })
}

test "with no plan, daily top-offs are offered if they would give one" with scenarios {
  options = "--evaporation 5 --safe-change 30 --cycles 1 --by-cycle"
  printed = """
    Tank:     100 L at 20 mg/L, with a ceiling of 40 mg/L
    Each day: 100 mg of nitrate is made, and 5 L evaporates
    Changes:  every 7 days, with water at 5 mg/L
    Top-offs: just before each change
    Safe:     up to 30 L in one change

    Forecast with 30 L changes, in mg/L for each cycle:
    Cycle   Day     Peak         After
        1     7    41.54 OVER    20.40

    There's no plan with changes of up to 30 L.
      The routine would need larger changes.
      Changing every 6 days would give one.
      So would topping off every day.
      The forecast shows the largest change, and isn't advice.
    """
  with_tool(() => expect_output(options, 1, printed))
}

test "daily top-offs are offered whatever stands in the way" with scenarios {
  with_tool(() => {
    expect verdict_for("--replacement 31 --safe-change 100").1[1..4] == [
      "Even a tank of replacement water reaches 40.87 mg/L in one cycle.",
      "Changing every 6 days would give one.",
      "So would topping off every day.",
    ]

    expect verdict_for("--nitrate 118 --production 10 --replacement 0 --safe-change 2").1[1..4] == [
      "Catching up would take more than 60 changes.",
      "Changing every 2 days would give one.",
      "So would topping off every day.",
    ]
  })
}

test "a tank that needs its last part of a liter changed is told so" with scenarios {
  options = "--volume 100.5 --evaporation 0 --replacement 33.03 --cycles 2 --by-cycle"
  printed = """
    Tank:     100.5 L at 20 mg/L, with a ceiling of 40 mg/L
    Each day: 100 mg of nitrate is made, and 0 L evaporates
    Changes:  every 7 days, with water at 33.03 mg/L
    Top-offs: just before each change

    Forecast with 100 L changes, in mg/L for each cycle:
    Cycle   Day     Peak         After
        1     7    26.97         33.00
        2    14    39.97         33.07

    No water change can keep nitrate at or below 40 mg/L.
      It would take a change of over 100 L, and the tank doesn't hold another whole liter.
      Changing all 100.5 L would do it.
      The forecast shows the largest change, and isn't advice.
    """
  with_tool(() => expect_output(options, 1, printed))
}

test "peaks that fall toward the ceiling itself don't go over just at first" with scenarios {
  options = "--nitrate 50 --evaporation 0 --change 20 --cycles 2 --by-cycle"
  printed = """
    Tank:     100 L at 50 mg/L, with a ceiling of 40 mg/L
    Each day: 100 mg of nitrate is made, and 0 L evaporates
    Changes:  every 7 days, with water at 5 mg/L
    Top-offs: just before each change

    Forecast with 20 L changes, in mg/L for each cycle:
    Cycle   Day     Peak         After
        1     7    57.00 OVER    46.60 OVER
        2    14    53.60 OVER    43.88 OVER

    No water change can keep nitrate at or below 40 mg/L.
      The tank starts at 50 mg/L, which is already above that.
      Bring it down first, and run this again with the new reading.
      Add --safe-change LITERS for a catch-up plan.
      20 L goes over. In the long run, each cycle peaks at 40.00 mg/L.
    """
  with_tool(() => expect_output(options, 1, printed))
}

test "a tank may need both a lower start and more frequent changes" with scenarios {
  options = "--nitrate 40 --production 1000 --replacement 40 --cycles 1 --by-cycle"
  printed = """
    Tank:     100 L at 40 mg/L, with a ceiling of 40 mg/L
    Each day: 1000 mg of nitrate is made, and 1 L evaporates
    Changes:  every 7 days, with water at 40 mg/L
    Top-offs: just before each change

    Forecast with 100 L changes, in mg/L for each cycle:
    Cycle   Day     Peak         After
        1     7   118.28 OVER    40.00

    No water change can keep nitrate at or below 40 mg/L.
      It reaches 118.28 mg/L on day 7, before any water is changed.
      It takes both a lower start and more frequent changes.
      The forecast shows the largest change, and isn't advice.
    """
  with_tool(() => expect_output(options, 1, printed))
}

test "a tank that makes too much for its ceiling is told about its water too" with scenarios {
  options = "--nitrate 0 --every 1 --ceiling 1 --cycles 2"
  printed = """
    Tank:     100 L at 0 mg/L, with a ceiling of 1 mg/L
    Each day: 100 mg of nitrate is made, and 1 L evaporates
    Changes:  every day, with water at 5 mg/L
    Top-offs: just before each change

    Forecast with 100 L changes, at the end of each day:
      Day   Water L  Nitrate mg     mg/L       Then
        1     99.00      100.00     1.02 OVER  top off 1 L, change 100 L -> 5.00 OVER
        2     99.00      600.00     6.07 OVER  top off 1 L, change 100 L -> 5.00 OVER

    No water change can keep nitrate at or below 1 mg/L.
      It reaches 1.02 mg/L on day 1, before any water is changed.
      Even a tank with no nitrate goes over in one day, so it makes too much for this ceiling.
      The replacement water also has too much: a tank of it reaches 6.07 mg/L in one cycle.
      The forecast shows the largest change, and isn't advice.
    """
  with_tool(() => expect_output(options, 1, printed))
}

test "daily top-offs with no changes are shown, and the keeper is told to keep them up"
    with scenarios {
  options = "--production 0 --every 3 --top-off-every 1 --cycles 1"
  printed = """
    Tank:     100 L at 20 mg/L, with a ceiling of 40 mg/L
    Each day: 0 mg of nitrate is made, and 1 L evaporates
    Changes:  every 3 days, with water at 5 mg/L
    Top-offs: every day, and just before each change

    Forecast with no water changes, at the end of each day:
      Day   Water L  Nitrate mg     mg/L       Then
        1     99.00     2000.00    20.21       top off 1 L -> 20.00
        2     99.00     2000.00    20.21       top off 1 L -> 20.00
        3     99.00     2000.00    20.21       top off 1 L -> 20.00

    No water change is needed to keep nitrate at or below 40 mg/L.
      Keep topping off every day.
      0 L holds the ceiling. In the long run, each cycle peaks at 20.21 mg/L.
    """
  with_tool(() => expect_output(options, 0, printed))
}

test "water that goes over in a cycle can be mended by either schedule" with scenarios {
  options = "--replacement 31 --safe-change 100 --cycles 2 --by-cycle"
  printed = """
    Tank:     100 L at 20 mg/L, with a ceiling of 40 mg/L
    Each day: 100 mg of nitrate is made, and 1 L evaporates
    Changes:  every 7 days, with water at 31 mg/L
    Top-offs: just before each change
    Safe:     up to 100 L in one change

    Forecast with 100 L changes, in mg/L for each cycle:
    Cycle   Day     Peak         After
        1     7    29.04         31.00
        2    14    40.87 OVER    31.00

    There's no plan with changes of up to 100 L.
      Even a tank of replacement water reaches 40.87 mg/L in one cycle.
      Changing every 6 days would give one.
      So would topping off every day.
      The forecast shows the largest change, and isn't advice.
    """
  with_tool(() => expect_output(options, 1, printed))
}

test "a tank that goes over before a top-off is told that day, and each remedy" with scenarios {
  options =
    "--evaporation 10 --every 3 --ceiling 26 --top-off-every 2 --change 20 --cycles 2 --by-cycle"
  printed = """
    Tank:     100 L at 20 mg/L, with a ceiling of 26 mg/L
    Each day: 100 mg of nitrate is made, and 10 L evaporates
    Changes:  every 3 days, with water at 5 mg/L
    Top-offs: every 2 days, counted from the last change, and just before each change

    Forecast with 20 L changes, in mg/L for each cycle:
    Cycle   Day     Peak         After
        1     3    27.50 OVER    19.40
        2     6    26.75 OVER    18.92

    No water change can keep nitrate at or below 26 mg/L.
      It reaches 27.50 mg/L on day 2, before any water is changed.
      Bring it down first, or try changing or topping off more often.
      Add --safe-change LITERS for a catch-up plan.
      20 L goes over at first. In the long run, each cycle peaks at 23.75 mg/L.
    """
  with_tool(() => expect_output(options, 1, printed))
}

table BadOption   | options: Str                      | message: Str {
  empty_tank      | "--volume 0"                      | "--volume: has to be more than 0"
  negative        | "--production -1"                 | "--production: can't be negative"
  no_days         | "--every 0"                       | "--every: has to be at least 1"
  no_top_off_days | "--top-off-every 0"               | "--top-off-every: has to be at least 1"
  part_of_a_day   | "--every 1.5"                     | "--every has to be an integer"
  not_a_number    | "--nitrate NaN"                   | "--nitrate has to be a number"
  too_precise     | "--ceiling 0.0000001"             | "--ceiling has to be a number with at most 6 decimal places"
  no_cycles       | "--cycles 0"                      | "--cycles: has to be at least 1"
  negative_change | "--change -1"                     | "--change: can't be negative"
  change_too_big  | "--volume 99.9 --change 100"      | "--change is more than the tank holds"
  runs_dry        | "--volume 7"                      | "the tank would run dry"
  no_safe_change  | "--safe-change 0"                 | "--safe-change: has to be at least 1"
  part_of_a_liter | "--safe-change 1.5"               | "--safe-change has to be an integer"
  safe_too_big    | "--volume 99.9 --safe-change 100" | "--safe-change is more than the tank holds"
  unsafe_change   | "--safe-change 30 --change 31"    | "--safe-change is less than --change"
  unsafe_and_big  | "--safe-change 30 --change 101"   | "--safe-change is less than --change"
}

test "a bad option is refused with a reason" with scenarios {
  bad = each(BadOption.all)
  with_tool(() => {
    outcome = nitrate(bad.options)
    expect outcome.exit_code == 2 and outcome.stdout == ""
    expect outcome.stderr.contains(bad.message)
  })
}
