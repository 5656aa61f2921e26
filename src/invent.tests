import ./scenario { parse }
import ./simulation

test "every made-up scenario is valid, and prints a decision for each read" (
  seed: u64,
  step_count: u8,
  reader_count: ReaderCount,
) {
  parsed = parse(scenario(seed, step_count, reader_count))
  var decisions = 0
  simulation.play(parsed, text => { decisions += text.count(" reads ") })
  expect decisions == parsed.steps.count(step => step is :read(_, _))
}
