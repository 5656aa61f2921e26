// Why news never leaves a gap in what a region has seen of another's log. A position is noted in
// three places: a node's progress, an ask and the news that answers it. Each vouches that the asker
// knows every record before it. Logs only grow, so that stays true through delays and crashes.
part of cluster

// Whether this machine knows the first `end` records of the peer's log.
spec fn Machine.has_read(self, peer: Machine, month: Month, end: Int) -> Bool {
  if not (@keeps(month) and peer.keeps(month)) { return true }
  end <= peer.log(month).size
    and every at in 0..end { follows_from(@log(month), peer.log(month)[at]) }
}

spec fn Machine.has_seen(self, peer: Machine, seen: Positions) -> Bool {
  every month: Month { @has_read(peer, month, seen.get(month)) }
}

spec fn has_no_gaps(machines: [Machine]) -> Bool {
  every reader in 0..machines.size, peer in 0..machines.size {
    if machines[reader] is :up(running) and peer < running.progress.size {
      machines[reader].has_seen(machines[peer], running.progress[peer].seen)
    }
  }
}

spec fn is_truthful(envelope: Envelope<Message>, machines: [Machine]) -> Bool {
  if envelope.from >= machines.size or envelope.to >= machines.size { return false }
  (sender, receiver) = (machines[envelope.from], machines[envelope.to])
  match envelope.message {
    :ask(ask) =>
      ask.oldest_month <= sender.month() - past_months_kept and sender.has_seen(receiver, ask.seen)
    :news(news) => receiver.has_read(sender, news.month, news.start)
      and (not sender.keeps(news.month)
        or news.journal.records().is_prefix_of(sender.log(news.month)))
  }
}

proof fn what_was_read_stays_read(
  reader: Machine,
  peer: Machine,
  later_reader: Machine,
  later_peer: Machine,
  month: Month,
  end: Int,
) {
  require later_reader.continues(reader), later_peer.continues(peer)
  require reader.has_read(peer, month, end)

  claim later_reader.has_read(later_peer, month, end)

  if later_reader.keeps(month) {
    a_longer_log_implies_more(reader.log(month), later_reader.log(month))
  }
}

proof fn what_was_seen_stays_seen(
  reader: Machine,
  peer: Machine,
  later_reader: Machine,
  later_peer: Machine,
  seen: Positions,
) {
  require later_reader.continues(reader), later_peer.continues(peer)
  require reader.has_seen(peer, seen)

  claim later_reader.has_seen(later_peer, seen)

  prove every month: Month { later_reader.has_read(later_peer, month, seen.get(month)) } by {
    what_was_read_stays_read(reader, peer, later_reader, later_peer, month, seen.get(month))
  }
}

proof fn a_message_stays_truthful(
  envelope: Envelope<Message>,
  before: [Machine],
  after: [Machine],
) {
  require all_continue(after, before), is_truthful(envelope, before)

  claim is_truthful(envelope, after)

  Envelope { from, to, message } = envelope
  match message {
    :ask(ask) =>
      what_was_seen_stays_seen(before[from], before[to], after[from], after[to], ask.seen)
    :news(news) => what_was_read_stays_read(
      before[to],
      before[from],
      after[to],
      after[from],
      news.month,
      news.start,
    )
  }
}

proof fn growth_opens_no_gap(before: [Machine], after: [Machine]) {
  require all_continue(after, before)

  claim every envelope: Envelope<Message> {
    if is_truthful(envelope, before) { is_truthful(envelope, after) }
  } by {
    a_message_stays_truthful(envelope, before, after)
  }

  claim every reader in 0..before.size, peer in 0..before.size {
    every seen: Positions {
      if before[reader].has_seen(before[peer], seen) { after[reader].has_seen(after[peer], seen) }
    }
  } by {
    what_was_seen_stays_seen(before[reader], before[peer], after[reader], after[peer], seen)
  }
}
