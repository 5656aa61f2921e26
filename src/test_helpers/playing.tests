import ../scenario { parse }
import ../simulation

pub fn expect_to_print(text: Str, expected: Str) {
  var output = ""
  simulation.play(parse(text), piece => output.add(piece))
  expect output == "{expected}\n"
}
