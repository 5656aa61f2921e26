fn history_of(grants: [(Str, Payment)]) -> History {
  var history = History()
  for (article, payment) in grants { history.add(Article(article), payment) }
  history
}

test "an article uses one credit, however often it's added" {
  expect history_of([("tides", :credit), ("tides", :credit), ("vote", :credit)]).credits_used() == 2
}

test "a gift wins over a credit, in either order" {
  expect history_of([("tides", :credit), ("tides", :gift)]).credits_used() == 0
  expect history_of([("tides", :gift), ("tides", :credit)]).credits_used() == 0
}

test "two histories pay once for what they share, and not for what either was given" {
  var history = history_of([("tides", :credit), ("vote", :credit), ("opera", :gift)])
  history.absorb(history_of([("tides", :credit), ("vote", :gift), ("opera", :credit)]))
  expect history == history_of([("tides", :credit), ("vote", :gift), ("opera", :gift)])
}
