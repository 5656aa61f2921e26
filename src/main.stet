import cli
import io
import system
import ./scenario { Scenario }
import ./simulation

// Simulates a newspaper's regional paywalls, which merge each reader's free articles.
type Command =
  | play(file: cli.File?)  // play a scenario from a file, or from standard input

Command is cli.Cli

type Failure = bad_scenario(Text) | read_failed(Text) | write_failed(Text)

fn read_scenario(file: cli.File?) -> Scenario {
  bytes = io.reader_or_stdin(file?.path()).read_all() catch e { fail Failure.read_failed("{e}") }
  text = bytes.utf8() else fail Failure.bad_scenario("the scenario isn't UTF-8")
  scenario.parse(text) catch e { fail Failure.bad_scenario("line {e.number}: {e.problem}") }
}

fn play(chosen: Scenario) {
  io.with_stdout(add => simulation.play(chosen, text => add(text))) catch e {
    fail Failure.write_failed("the output is incomplete: {e.text()}")
  }
}

fn run(command: Command) {
  match command {
    :play(file) => play(read_scenario(file))
  }
}

fn report_error(exit_code: u8, message: Str) -> u8 {
  io.report(exit_code, "paywall: {system.unquoted_line(message)}")
}

fn main() -> u8 {
  command = cli.read<Command>("paywall") catch e { return cli.report(e) }
  run(command) catch failure {
    return match failure {
      :bad_scenario(message) => report_error(1, message)
      :read_failed(message) => report_error(2, message)
      :write_failed(message) => report_error(3, message)
    }
  }

  0
}
