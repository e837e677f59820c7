// Ways to get what a scenario prints, which the tests of several subjects share.
import server/scenarios { CommandResult, run_command }
import ./faults { Faults }
import ./main as command
import ./report
import ./scenario { parse }
import ./simulation
import ./timeline

// The options for a network that's prompt, and neither loses nor repeats a message.
pub const calm = "--loss 0 --repeats 0 --delay 1"

// Inside this, `run_command` runs the real main on a simulated machine.
pub fn with_tool(scene: fn()) { scenarios.run(command.main, autostart: false, scene) }

pub fn refusal(message: Str) -> CommandResult {
  CommandResult { exit_code: 2, stderr: "nightstore: {message}\n" }
}

// Compares all that the command prints on a calm network.
pub fn check_report(input: Str, expected: Str, options: Str = "") {
  with_tool(() => {
    expect run_command("- {calm} {options}", input: input)
      == CommandResult { stdout: "{expected}\n" }
  })
}

// The report of a scenario on a calm network.
pub fn report_of(text: Str) -> Text {
  scenario = parse(text)
  report.text(scenario, simulation.run(scenario, Faults {}))
}

// The timeline of a scenario on a calm network, without "day 1".
pub fn story_of(text: Str) -> Text {
  scenario = parse(text)
  timeline.text(scenario, simulation.run(scenario, Faults {}).history).replace("day 1 ", "")
}
