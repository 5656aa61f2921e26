// How a node undoes a charge.
part of node

pub type RefundOutcome = refunded | not_charged

// Undoes the charge for an article, which the reader keeps.
pub fn Node.refund(edit self, visit: Visit) -> RefundOutcome {
  spec before = old @ledgers[@month]
  spec identity = visit.identity
  spec account = visit.account else identity
  spec charged_before = before.charged_together(identity, account)

  // Only a charge is refunded, and it gives back one credit. Any other request isn't kept.
  claim (result == :refunded) == charged_before.has(visit.article)
  claim @current().credits_used(identity)
    == charged_before.size() - if result == :refunded { 1 } else { 0 }
  claim every what: Article {
    @current().charged(identity).has(what) == (charged_before.has(what) and what != visit.article)
  }

  claim if result == :not_charged and before.is_same_reader(identity, account) {
    identical(@current(), before)
  }

  // The reader has just the articles and gifts that they had.
  claim every what: Article {
    @current().can_read(identity, what)
      == (before.can_read(identity, what) or before.can_read(account, what))
  }

  claim every what: Article {
    @current().is_gifted(identity, what)
      == (before.is_gifted(identity, what) or before.is_gifted(account, what))
  }

  // Nothing changes for another reader, or in another month.
  claim every who: Identity {
    if not before.is_either(who, identity, account) {
      @current().charged(who) == before.charged(who)
    }
  }

  claim @changed_only(@month, old @ledgers)
  claim @current().is_same_reader(identity, account)
  claim @month == old @month and @current().covers(before)

  @join_account(visit)
  proof a_pool_is_charged_together(@ledgers[@month], before, identity, account)
  spec joined = @ledgers[@month]
  proof a_join_leaves_others_alone(joined, before, identity, account)
  outcome = @decide_refund(visit.identity, visit.article)
  proof covering_carries_on(@ledgers[@month], joined, before)
  outcome
}

// Decides from the histories as they're joined now.
fn Node.decide_refund(edit self, identity: Identity, article: Article) -> RefundOutcome {
  spec before = old @ledgers[@month]

  claim (result == :refunded) == before.charged(identity).has(article)
  claim if result == :refunded {
    @current().credits_used(identity) == before.credits_used(identity) - 1
  } else {
    identical(@current(), before)
  }

  claim every who: Identity, what: Article {
    @current().charged(who).has(what)
      == (before.charged(who).has(what)
        and not (what == article and before.is_same_reader(who, identity)))
  }

  claim every who: Identity, what: Article {
    @current().can_read(who, what) == before.can_read(who, what)
      and @current().is_gifted(who, what) == before.is_gifted(who, what)
  }

  claim @month == old @month and @current().covers(before)
  claim @changed_only(@month, old @ledgers)

  edit ledger = @ledgers[@month]
  if not ledger.can_read(identity, article) or ledger.is_free(identity, article) {
    return :not_charged
  }

  ledger.add(:grant(Grant { identity, article, payment: :refund }))
  :refunded
}
