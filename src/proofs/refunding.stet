// Why a charge gives back one credit at most, and only to its reader. A claim can't call a method
// that edits, so these functions make the calls. They're never run.
part of node

// Whatever happens in between, the article isn't charged again that month, so there's nothing more
// to refund, and it can still be read.
pub fn a_refunded_article_stays_free(
  take node: Node,
  visit: Visit,
  later: Node,
) -> ProofOnly<Bool> {
  claim result

  outcome = node.refund(visit)
  spec is_later = later.continues(node) and later.month == node.month
  prove if is_later { later.current().covers(node.current()) } by {
    nothing_is_taken_back(node, later)
  }

  proof_only(
    outcome == :not_charged
      or not is_later
      or (later.current().can_read(visit.identity, visit.article)
        and not later.current().charged(visit.identity).has(visit.article))
  )
}

// The records are any number of refunds of one article, under any of one reader's names.
pub fn news_of_refunds_returns_one_credit(
  node: Node,
  refunds: [Record],
  reader: Identity,
  article: Article,
  who: Identity,
) -> Bool {
  proved require every record in refunds {
    record is :grant(grant)
      and grant.payment == :refund
      and grant.article == article
      and node.current().is_same_reader(grant.identity, reader)
  }

  claim result

  before = node.current()
  var after_one = copy before, after_all = copy before
  after_one.add(:grant(Grant { identity: reader, article, payment: :refund }))
  after_all.merge(refunds)

  // All of them say no more than one does.
  prove every record in refunds { after_one.knows(record) }
  prove every record in before.log() { after_one.knows(record) } by {
    a_log_implies_its_records(before.log(), record)
  }

  proof knowing_the_log_is_enough(after_one, after_all)
  prove refunds.is_empty() or after_all.knows(refunds[0])
  prove if refunds.is_empty() { before.covers(after_all) } by {
    prove every record in before.log() { before.knows(record) } by {
      a_log_implies_its_records(before.log(), record)
    }

    knowing_the_log_is_enough(before, after_all)
  }

  spec (was, now) = (before.charged(who), after_all.charged(who))
  prove every what: Article { what == article or now.has(what) == was.has(what) }
  proof one_article_is_one_credit(was, now, article)

  returned = before.credits_used(who) - after_all.credits_used(who)
  returned == 0 or (returned == 1 and before.is_same_reader(who, reader))
}

proof fn one_article_is_one_credit(was: Set<Article>, now: Set<Article>, article: Article) {
  require every what: Article { what == article or now.has(what) == was.has(what) }
  require if now.has(article) { was.has(article) }

  claim was.size - now.size == if now.has(article) == was.has(article) { 0 } else { 1 }

  if now.has(article) != was.has(article) {
    pigeonhole(was.keys(), what => what, now.keys() + [article])
    pigeonhole(now.keys() + [article], what => what, was.keys())
  }
}
