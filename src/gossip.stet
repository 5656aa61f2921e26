// How records spread. Each node keeps asking every other for the part of its logs that it hasn't
// seen. A log also has what its node learned from others, so records outlive their first region's
// crash. A lost message is made up for by the next request, and a repeated one adds nothing.
import ./journal { Journal }
import ./months { Month }
import ./node { Node }
import ./positions { Positions }
import ./records { Record, follows_from }

// The asker keeps no month before `oldest_month`, and has seen this much of each log.
pub data Ask { oldest_month: Int, seen: Positions }

// The records of one log from `start`, where the asker had got to. Those before it are never read.
pub data News { month: Month, journal: Journal, start: Size }

pub type Message = ask(Ask) | news(News)

pub spec fn Message.brings(self, month: Month, record: Record) -> Bool {
  self is :news(news) and news.month == month and news.journal.records().has(record)
}

// How far a node has read one other node's logs. It isn't saved, so after a crash the node asks for
// everything again.
pub type Progress { pub readonly seen: Positions = Positions() }

pub fn Progress.new() -> Progress { Progress {} }

pub fn Progress.ask(self, asker: Node) -> Ask {
  claim result.oldest_month == asker.oldest_month() and identical(result.seen, @seen)

  Ask { oldest_month: asker.oldest_month(), seen: @seen }
}

pub fn answer(node: Node, ask: Ask) -> List<News> {
  // Each piece is the rest of its own month's log, from just where the asker had got to.
  claim every news in result {
    news.start == ask.seen.get(news.month)
      and news.start < news.journal.size
      and news.journal.records() == node.log(news.month)
  }

  // Nothing that the asker keeps and hasn't seen is held back.
  claim every month: Month {
    if month >= ask.oldest_month and ask.seen.get(month) < node.log(month).size {
      any news in result { news.month == month }
    }
  }

  node.ledgers.filter_map((month, ledger) => {
    start = ask.seen.get(month)
    if month < ask.oldest_month or start >= ledger.journal.size { return none }
    News { month, journal: ledger.journal, start }
  })
}

// News only starts at a position that this node asked for, so it never leaves a gap.
// Cluster claims that, and proofs/no_gaps.stet shows why.
pub fn Progress.receive(edit self, edit asker: Node, news: News) {
  spec unseen = news.journal.records_since(max((old @seen).get(news.month), news.start))

  claim asker.continues(old asker) and asker.month == old asker.month
  claim if news.month >= asker.oldest_month() {
    every record in unseen { follows_from(asker.log(news.month), record) }
  }

  // Only the news is taken in, and only under its own month.
  claim every month: Month {
    every record in asker.log(month) {
      (old asker).log(month).has(record) or (month == news.month and unseen.has(record))
    }
  }

  // Of the months that the asker keeps, only the news's own has a new position.
  claim every month: Month {
    if month >= asker.oldest_month() {
      @seen.get(month)
        == max((old @seen).get(month), if month == news.month { news.journal.size } else { 0 })
    }
  }

  // On a slow network the same news comes many times, so only what can be of use is read.
  if news.month < asker.oldest_month() { return }
  seen = @seen.get(news.month)
  asker.merge(news.month, news.journal.since(max(seen, news.start)))
  if seen < news.journal.size {
    @seen.set(news.month, news.journal.size, asker.oldest_month())
  }
}
