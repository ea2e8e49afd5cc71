// These tests run the real main on a simulated machine.
import server/scenarios { CommandResult, run_command }

const usual_tank = "--volume 100 --nitrate 20 --production 100 --evaporation 1 --replacement 5"

// Runs the command on the usual tank. If an option is repeated, its last value is used.
fn nitrate(options: Str) -> CommandResult {
  run_command("{usual_tank} --every 7 --ceiling 40 {options}")
}

fn with_tool(scene: fn()) { scenarios.run(main, autostart: false, scene) }

test "the summary repeats the options with their units" with scenarios {
  with_tool(() => {
    expect nitrate("--volume 75.7082 --top-off-every 1").stdout.lines()[..4] == [
      "Tank:     75.7082 L at 20 mg/L, with a ceiling of 40 mg/L",
      "Each day: 100 mg of nitrate is made, and 1 L evaporates",
      "Changes:  every 7 days, with water at 5 mg/L",
      "Top-offs: every day, and just before each change",
    ]
  })
}

test "top-offs are never further apart than changes" with scenarios {
  with_tool(() => {
    expect nitrate("").stdout.contains("Top-offs: just before each change\n")
    expect nitrate("--top-off-every 200") == nitrate("")
  })
}

table BadOption   | options: Str          | message: Str {
  empty_tank      | "--volume 0"          | "--volume: has to be more than 0"
  negative        | "--production -1"     | "--production: can't be negative"
  no_days         | "--every 0"           | "--every: has to be at least 1"
  no_top_off_days | "--top-off-every 0"   | "--top-off-every: has to be at least 1"
  part_of_a_day   | "--every 1.5"         | "--every has to be an integer"
  not_a_number    | "--nitrate NaN"       | "--nitrate has to be a number"
  too_precise     | "--ceiling 0.0000001" | "--ceiling has to be a number with at most 6 decimal places"
  runs_dry        | "--volume 7"          | "the tank would run dry"
}

test "a bad option is refused with a reason" with scenarios {
  bad = each(BadOption.all)
  with_tool(() => {
    outcome = nitrate(bad.options)
    expect outcome.exit_code == 2 and outcome.stdout == ""
    expect outcome.stderr.contains(bad.message)
  })
}
