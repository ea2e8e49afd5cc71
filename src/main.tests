// Runs the real main on a simulated machine, for the tests in src/end_to_end/.
import server/scenarios { CommandResult, run_command }

const usual_tank = "--volume 100 --nitrate 20 --production 100 --evaporation 1 --replacement 5"

// Runs the command on the usual tank. If an option is repeated, its last value is used.
pub fn nitrate(options: Str) -> CommandResult {
  run_command("{usual_tank} --every 7 --ceiling 40 {options}")
}

pub fn with_tool(scene: fn()) { scenarios.run(main, autostart: false, scene) }

// Returns the exit code, and the lines that follow the forecast.
pub fn verdict_for(options: Str) -> (Int, List<Text>) {
  outcome = nitrate(options)
  [_, _, last] = outcome.stdout.split_text("\n\n").list() else panic("there are three parts")
  (outcome.exit_code, last.lines().map(line => Text(line.trim())))
}

// Expects this exit code, and exactly these lines.
pub fn expect_output(options: Str, exit_code: Int, printed: Str) {
  expect nitrate(options) == CommandResult { exit_code, stdout: "{printed}\n" }
}
