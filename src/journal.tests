import ./samples { SampleRecord }

test "a journal reads back from any position, and a copy doesn't grow with it" (
  earlier: List<SampleRecord>,
  later: List<SampleRecord>,
) {
  var journal = Journal()
  for sample in earlier { journal.push(sample.record()) }
  snapshot = journal
  for sample in later { journal.push(sample.record()) }

  records = (earlier + later).map(sample => sample.record())
  for start in 0..=records.size { expect journal.since(start) == records[start..] }
  expect journal.since(records.size + 1).is_empty()
  expect snapshot.since(0) == records[..earlier.size]
}
