// How records spread. Each node keeps asking every other for the part of its logs that it hasn't
// seen. A log also has what its node learned from others, so records outlive their first region's
// crash. A lost message is made up for by the next request, and a repeated one adds nothing.
import ./months { Month }
import ./node { Node }
import ./records { Record }

// The asker keeps no month before `oldest_month`, and has seen this much of each log.
pub data Ask { oldest_month: Int, seen: Map<Month, Size> }

// The records of one log, from where the asker had got to, up to position `end`.
pub data News { month: Month, records: List<Record>, end: Size }

pub type Message = ask(Ask) | news(News)

// How far a node has read one other node's logs. It isn't saved, so after a crash the node asks for
// everything again.
pub type Progress { seen: Map<Month, Size> = Map() }

pub fn Progress.new() -> Progress { Progress {} }

pub fn Progress.ask(edit self, asker: Node) -> Ask {
  oldest_month = asker.oldest_month()
  @seen.retain((month, _) => month >= oldest_month)
  Ask { oldest_month, seen: @seen }
}

pub fn answer(node: Node, ask: Ask) -> List<News> {
  node.ledgers.filter_map((month, ledger) => {
    start = ask.seen.get(month) else 0
    if month < ask.oldest_month or start >= ledger.log.size { return none }
    News { month, records: copy ledger.log[start..], end: ledger.log.size }
  })
}

// News only starts at a position that this node asked for, so it never leaves a gap before `end`.
pub fn Progress.receive(edit self, edit asker: Node, news: News) {
  claim asker.continues(old asker)

  asker.merge(news.month, news.records)
  edit seen = @seen.get_or_insert(news.month, 0)
  seen = max(seen, news.end)
}
