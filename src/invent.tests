import ./scenario { parse }
import ./simulation

test "every made-up scenario is valid, and prints a decision for each read" (
  seed: u64,
  step_count: u8,
  reader_count: ReaderCount,
) {
  parsed = parse(scenario(seed, step_count, reader_count))
  var decisions = 0
  simulation.play(parsed, text => { decisions += text.count(" reads ") })
  expect decisions == parsed.steps.count(step => step is :read(_, _))
}

test "most made-up scenarios have a gift by a link that a reader gave" {
  has_one = List.filled_by(20, seed => {
    var output = ""
    simulation.play(parse(scenario(u64(seed), 300, 10)), text => output.add(text))
    output.lines().any(line => line.contains(" taken") and not line.contains(": 0 taken"))
  })

  expect has_one.count(found => found) > 10
}
