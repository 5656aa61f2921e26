// Plays a scenario, and collects all that it prints.
import ../scenario { parse }
import ../simulation

pub fn printed_by(text: Str) -> Text {
  var output = ""
  simulation.play(parse(text), piece => output.add(piece))
  output
}

pub fn expect_to_print(text: Str, expected: Str) { expect printed_by(text) == "{expected}\n" }
