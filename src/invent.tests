import ./scenario { parse }
import ./test_helpers/playing { printed_by }

test "every made-up scenario is valid, and prints a decision for each read" (
  seed: u64,
  step_count: u8,
  reader_count: ReaderCount,
) {
  text = scenario(seed, step_count, reader_count)
  expect printed_by(text).count(" reads ")
    == parse(text).steps.count(step => step is :visit(_, _, _, :read(_)))
}

test "most made-up scenarios have a gift by a link that a reader gave" {
  has_one = List.filled_by(20, seed => {
    output = printed_by(scenario(u64(seed), 300, 10))
    output.lines().any(line => line.contains(" taken") and not line.contains(": 0 taken"))
  })

  expect has_one.count(found => found) > 10
}
