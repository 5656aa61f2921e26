import cli
import io
import system
import ./invent { ReaderCount }
import ./scenario { Scenario }
import ./simulation

// Simulates a newspaper's regional paywalls, which merge each reader's free articles.
type Command =
  | play(file: cli.File?)  // play a scenario from a file, or from standard input
  | random(RandomOptions)  // make up a scenario, and play it

data RandomOptions {
  seed: u64 = 1,             // the same seed gives the same run
  steps: u32 = 120,          // how many things happen
  readers: ReaderCount = 2,  // how many people read
  print_scenario: Bool,      // print the scenario, and don't play it
}

Command is cli.Cli
RandomOptions is cli.Cli

type Failure = bad_scenario(Text) | read_failed(Text) | write_failed(Text)

fn read_scenario(file: cli.File?) -> Scenario {
  bytes = io.reader_or_stdin(file?.path()).read_all() catch e { fail Failure.read_failed("{e}") }
  text = bytes.utf8() else fail Failure.bad_scenario("the scenario isn't UTF-8")
  scenario.parse(text) catch e { fail Failure.bad_scenario("line {e.number}: {e.problem}") }
}

fn play(chosen: Scenario) {
  io.with_stdout(add => simulation.play(chosen, text => add(text))) catch e { fail output_lost(e) }
}

fn play_random(options: RandomOptions) {
  text = invent.scenario(options.seed, options.steps, options.readers)
  if options.print_scenario {
    io.with_stdout(add => add(text)) catch e { fail output_lost(e) }
  } else {
    play(scenario.parse(text) catch e { panic("a made-up scenario is invalid: {e.problem}") })
  }
}

fn output_lost(error: io.Error) -> Failure {
  :write_failed("the output is incomplete: {error.text()}")
}

fn run(command: Command) {
  match command {
    :play(file) => play(read_scenario(file))
    :random(options) => play_random(options)
  }
}

fn report_error(exit_code: u8, message: Str) -> u8 {
  io.report(exit_code, "paywall: {system.unquoted_line(message)}")
}

fn main() -> u8 {
  command = cli.read<Command>("paywall") catch e { return cli.report(e) }
  run(command) catch failure {
    return match failure {
      :bad_scenario(message) => report_error(1, message)
      :read_failed(message) => report_error(2, message)
      :write_failed(message) => report_error(3, message)
    }
  }

  0
}
