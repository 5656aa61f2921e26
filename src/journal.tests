import ./test_helpers/samples { SampleRecord }

test "a journal reads back from any position, and a copy doesn't grow with it" (
  earlier: List<SampleRecord>,
  later: List<SampleRecord>,
) {
  var journal = Journal()
  for sample in earlier { journal.push(sample.record()) }
  snapshot = journal
  for sample in later { journal.push(sample.record()) }

  records = (earlier + later).map(sample => sample.record())
  for start in 0..=records.size { expect journal.since(start) == records[start..] }
  expect journal.since(records.size + 1).is_empty()
  expect snapshot.since(0) == records[..earlier.size]
}

test "a journal's versions are what it was after each record" (samples: List<SampleRecord>) {
  var journal = Journal(), snapshots = List<Journal>()
  for sample in samples {
    journal.push(sample.record())
    expect journal.last() == sample.record()
    snapshots.push(journal)
  }

  expect journal.versions() == snapshots
}
