import ./history { Article }
import ./node { Visit }
import ./readers { Identity }
import ./test_helpers/newspaper { january, new_node }

const ann = Identity("ann")

fn read_as_ann(edit node: Node, article: Str) {
  _ = node.read(Visit { identity: ann, article: Article(article) })
}

test "a node is sent only what it hasn't seen" {
  var east = new_node(allowance: 3), west = new_node(allowance: 3), progress = Progress()
  read_as_ann(edit east, "tides")
  for news in answer(east, progress.ask(west)) { progress.receive(edit west, news) }
  expect answer(east, progress.ask(west)).is_empty()

  read_as_ann(edit east, "vote")
  expect answer(east, progress.ask(west)).map(news => news.journal.since(news.start).size) == [1]
}

test "news that's overtaken or repeated neither charges again nor loses the place" {
  var east = new_node(allowance: 3), west = new_node(allowance: 3), progress = Progress()
  read_as_ann(edit east, "tides")
  first = answer(east, progress.ask(west))
  read_as_ann(edit east, "vote")
  second = answer(east, progress.ask(west))

  for news in second + second + first { progress.receive(edit west, news) }
  expect west.credits_left(ann) == 1
  expect answer(east, progress.ask(west)).is_empty()
}

test "a node isn't sent a month that it has dropped" {
  var east = new_node(allowance: 3), west = new_node(allowance: 3), progress = Progress()
  read_as_ann(edit east, "tides")
  west.set_clock(january + 1)
  expect answer(east, progress.ask(west)).size == 1
  west.set_clock(january + 2)
  expect answer(east, progress.ask(west)).is_empty()
}
