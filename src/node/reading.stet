// How a node decides whether a reader may open an article.
part of node

// Each rule is spelled out in read_rules.stet.
pub fn Node.read(edit self, visit: Visit, via: GiftLink? = none) -> Answer {
  spec read = (old self).reading(visit, result)

  claim result.link == (old self).link_status(visit, via)
  claim read.has_the_right_verdict()
  claim read.is_written_down(@current())
  claim read.shares_the_accounts_allowance()
  claim read.costs_one_credit_at_most(@current())
  claim read.makes_up_no_charge(@current())
  claim read.joins_nobody_else(@current())
  claim read.opens_nothing_else(@current())
  claim read.gifts_nothing_else(@current())
  claim read.frees_nothing_else(@current())
  claim read.takes_only_a_free_place(@current())

  // Nobody loses an article, and no other month changes.
  claim @month == old @month and @current().covers(read.before)
  claim @changed_only(@month, old @ledgers)

  spec before = @ledgers[@month]
  spec (identity, account) = (visit.identity, visit.account else visit.identity)
  @join_account(visit)
  proof a_pool_is_charged_together(@ledgers[@month], before, identity, account)
  proof only_a_free_article_returns_a_credit(before, identity, account)
  @decide_read(visit.identity, visit.article, via)
}

// Decides from the histories as they're joined now.
fn Node.decide_read(edit self, identity: Identity, article: Article, via: GiftLink?) -> Answer {
  link = @judge_link(identity, article, via)
  edit ledger = @ledgers[@month]
  answer = Answer {
    verdict: access.decide(ledger, @policy.allowance, identity, article, link),
    link,
  }

  access.write_down(edit ledger, identity, article, answer)
  answer
}

// A read whose link is for another article, or is forged, is an ordinary one.
fn Node.judge_link(self, identity: Identity, article: Article, via: GiftLink?) -> LinkStatus {
  link = via else return :absent
  if not link.opens(@policy.gift_key, article) { return :ignored(:invalid) }
  access.judge_link(@current(), @month, @policy.places, identity, article, link.terms)
}
