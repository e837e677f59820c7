// Reads a scenario, plays it, and prints the report.
import cli
import io
import system
import ./faults { DelayMs, Faults, Percent }
import ./report
import ./scenario
import ./simulation
import ./timeline

// Simulates storage nodes that sleep to fit a power allowance, and reports what happened.
data Options {
  scenario: cli.FileOrDash,  // the disks, images and timeline, or - for standard input
  seed: Int = 1,             // the same seed gives the same run
  loss: Percent = 5,         // how many messages in 100 are lost
  repeats: Percent = 2,      // how many in 100 arrive again, up to two hours later
  delay: DelayMs = 50,       // the longest that a message takes
  crashes: u16 = 0,          // random crashes, besides those in the scenario
  timeline: Bool,            // tell what happened, before the report
}

Options is cli.Cli {
  scenario as "SCENARIO"
  loss as "--loss PERCENT"
  repeats as "--repeats PERCENT"
  delay as "--delay MS"
}

fn Options.faults(self) -> Faults {
  Faults { seed: @seed, loss: @loss, repeats: @repeats, max_delay: @delay, crashes: @crashes }
}

fn report_error(exit_code: u8, message: Str) -> u8 {
  io.report(exit_code, "nightstore: {system.unquoted_line(message)}")
}

pub fn main() -> u8 {
  options = cli.read<Options>("nightstore") catch e { return cli.report(e) }
  bytes = io.reader_or_stdin(options.scenario.path()).read_all() catch e {
    return report_error(2, "{e}")
  }

  text = bytes.utf8() else return report_error(2, "the scenario isn't UTF-8")
  given = scenario.parse(text.trim_prefix("\u{feff}")) catch e {
    place = e.line_number.map(number => "line {number}: ") else ""
    return report_error(2, place + e.message)
  }

  run = simulation.run(given, options.faults())
  story = if options.timeline { timeline.text(given, run.history) + "\n" } else { "" }
  io.write_stdout(story + report.text(given, run)) catch e {
    return report_error(3, "the report is incomplete: {e}")
  }

  0
}
