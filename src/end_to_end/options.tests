// Reading the command line, and refusing a bad one.
import server/scenarios { run_command }
import /src/main { nitrate, with_tool }

test "the help lists --by-cycle, with no value" with scenarios {
  with_tool(() => {
    expect run_command("--help").stdout
      .lines()
      .has("  --by-cycle            forecast with one row for each cycle, in place of each day")
  })
}

test "top-offs are never further apart than changes" with scenarios {
  with_tool(() => {
    expect nitrate("").stdout.contains("Top-offs: just before each change\n")
    expect nitrate("--top-off-every 200") == nitrate("")
  })
}

table BadOption   | options: Str                      | message: Str {
  empty_tank      | "--volume 0"                      | "--volume: has to be more than 0"
  negative        | "--production -1"                 | "--production: can't be negative"
  no_days         | "--every 0"                       | "--every: has to be at least 1"
  no_top_off_days | "--top-off-every 0"               | "--top-off-every: has to be at least 1"
  part_of_a_day   | "--every 1.5"                     | "--every has to be an integer"
  not_a_number    | "--nitrate NaN"                   | "--nitrate has to be a number"
  too_precise     | "--ceiling 0.0000001"             | "--ceiling has to be a number with at most 6 decimal places"
  no_cycles       | "--cycles 0"                      | "--cycles: has to be at least 1"
  negative_change | "--change -1"                     | "--change: can't be negative"
  change_too_big  | "--volume 99.9 --change 100"      | "--change is more than the tank holds"
  runs_dry        | "--volume 7"                      | "the tank would run dry"
  no_safe_change  | "--safe-change 0"                 | "--safe-change: has to be at least 1"
  part_of_a_liter | "--safe-change 1.5"               | "--safe-change has to be an integer"
  safe_too_big    | "--volume 99.9 --safe-change 100" | "--safe-change is more than the tank holds"
  unsafe_change   | "--safe-change 30 --change 31"    | "--safe-change is less than --change"
  unsafe_and_big  | "--safe-change 30 --change 101"   | "--safe-change is less than --change"
}

test "a bad option is refused with a reason" with scenarios {
  bad = each(BadOption.all)
  with_tool(() => {
    outcome = nitrate(bad.options)
    expect outcome.exit_code == 2 and outcome.stdout == ""
    expect outcome.stderr.contains(bad.message)
  })
}
