fn history_of(grants: [(Str, Payment)]) -> History {
  var history = History()
  for (article, payment) in grants { history.add(Article(article), payment) }
  history
}

test "an article uses one credit, however often it's added" {
  expect history_of([("tides", :credit), ("tides", :credit), ("vote", :credit)]).credits_used() == 2
}

test "a gift wins over a credit, in either order" {
  expect history_of([("tides", :credit), ("tides", :gift)]).credits_used() == 0
  expect history_of([("tides", :gift), ("tides", :credit)]).credits_used() == 0
}

test "two histories pay once for what they share, and not for what either was given" {
  var history = history_of([("tides", :credit), ("vote", :credit), ("opera", :gift)])
  history.absorb(history_of([("tides", :credit), ("vote", :gift), ("opera", :credit)]))
  expect history == history_of([("tides", :credit), ("vote", :gift), ("opera", :gift)])
}

test "a refund wins over a credit, in either order, and leaves an article that isn't a gift" {
  grants: List<(Str, Payment)> = [("tides", :credit), ("tides", :refund)]
  history = history_of(each(grants, grants.reversed()))
  expect history.credits_used() == 0 and history.has(Article("tides")) and history.gifted.is_empty()
}

test "a gift wins over a refund, in either order" {
  grants: List<(Str, Payment)> = [("tides", :refund), ("tides", :gift)]
  expect history_of(each(grants, grants.reversed())) == history_of([("tides", :gift)])
}
