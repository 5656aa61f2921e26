type Offset = u8 where it < 40

fn Tree.entry_count(self) -> Int {
  :entry(_, _, even, odd) = self else return 0
  1 + even.value.entry_count() + odd.value.entry_count()
}

test "positions agree with a map, for the months that are kept" (changes: List<(Offset, Size)>) {
  var positions = Positions(), model = Map<Month, Size>()
  for at, (offset, position) in changes {
    oldest_month = at / 2
    positions.set(oldest_month + offset, position, oldest_month)
    model[oldest_month + offset] = position
    for month in oldest_month..oldest_month + 40 {
      expect positions.get(month) == (model.get(month) else 0)
    }
  }
}

test "the entries of dropped months are used again" {
  var positions = Positions()
  for month in 1..1200 { positions.set(month, 1, oldest_month: month - 1) }
  expect positions.tree.entry_count() <= 3
}
