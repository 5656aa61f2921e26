// How a node decides whether a reader may open an article.
part of node

pub fn Node.read(edit self, visit: Visit, via: GiftLink? = none) -> Answer {
  spec verdict = result.verdict
  spec before = old @ledgers[@month]
  spec identity = visit.identity
  spec article = visit.article
  spec account = visit.account else identity  // Anyone else is joined only to themselves.
  spec status = (old self).link_status(visit, via)
  spec link_works = status is :works(_)
  spec is_new = not before.can_read(identity, article) and not before.can_read(account, article)
  spec used_before = before.charged_together(identity, account).size()

  // Only a new article is refused, and only when there's no gift and no credit.
  claim (verdict == :refused)
    == (not link_works and is_new and used_before >= old @policy.allowance)
  claim (verdict == :gifted) == link_works
  claim result.link == status
  claim (verdict == :charged) == (verdict != :refused and verdict != :gifted and is_new)
  claim if verdict != :refused { @current().can_read(identity, article) }
  claim if verdict == :gifted { @current().is_gifted(identity, article) }
  claim if verdict == :charged { @current().charged(identity).has(article) }
  claim if (verdict == :refused or verdict == :reopened)
      and before.is_same_reader(identity, account) {
    identical(@current(), before)
  }

  // A browser never pays for what its account has, or spends a credit that its account lacks. An
  // account that had none left can only get one back by a gift or a refund that the browser had.
  claim if before.can_read(account, article) { verdict == :reopened or verdict == :gifted }
  claim if verdict == :charged and before.credits_used(account) >= old @policy.allowance {
    any what in before.charged(account) { before.is_free(identity, what) }
  }

  // Nobody loses an article. A charge is one that the two had this month, or the verdict admits to.
  claim @month == old @month and @current().covers(before)
  claim every who: Identity, what: Article {
    if @current().charged(who).has(what) and not before.charged(who).has(what) {
      before.is_either(who, identity, account)
        and (before.charged_together(identity, account).has(what)
          or (verdict == :charged and what == article))
    }
  }

  // Only a browser and its account are joined. Only they gain anything: what either of them had
  // this month, and this article, on the verdict's terms.
  claim every a: Identity, b: Identity {
    @current().is_same_reader(a, b)
      == (before.is_same_reader(a, b)
        or (before.is_either(a, identity, account) and before.is_either(b, identity, account)))
  }

  claim every who: Identity, what: Article {
    if @current().can_read(who, what) and not before.can_read(who, what) {
      before.is_either(who, identity, account)
        and (before.can_read(identity, what)
          or before.can_read(account, what)
          or (verdict != :refused and what == article))
    }
  }

  claim every who: Identity, what: Article {
    if @current().is_gifted(who, what) and not before.is_gifted(who, what) {
      before.is_either(who, identity, account)
        and (before.is_gifted(identity, what)
          or before.is_gifted(account, what)
          or (verdict == :gifted and what == article))
    }
  }

  claim every who: Identity, what: Article {
    if @current().is_free(who, what) and not before.is_free(who, what) {
      before.is_either(who, identity, account)
        and (before.is_free(identity, what)
          or before.is_free(account, what)
          or (verdict == :gifted and what == article))
    }
  }

  // A read costs one credit at most, and never one that the reader doesn't have.
  claim if verdict == :charged {
    @current().credits_used(identity) == used_before + 1
      and @current().credits_used(identity) <= @policy.allowance
  } else {
    @current().credits_used(identity) <= used_before
  }

  // The only place given out is one that the answer admits to, and that the link had free.
  claim every name: LinkName {
    if result.link == :works(name) {
      @current().has_role(identity, name, :guest)
        and @current().places_taken(name) <= @policy.places
    } else {
      @current().places_taken(name) == before.places_if_joined(name, identity, account)
    }
  }

  claim @changed_only(@month, old @ledgers)

  @join_account(visit)
  spec joined = @ledgers[@month]
  proof a_pool_is_charged_together(joined, before, identity, account)
  proof only_a_free_article_returns_a_credit(before, identity, account)
  prove every a: Identity, b: Identity {
    joined.is_same_reader(a, b)
      == (before.is_same_reader(a, b)
        or (before.is_either(a, identity, account) and before.is_either(b, identity, account)))
  }

  @decide_read(visit.identity, visit.article, via)
}

// Decides from the histories as they're joined now.
fn Node.decide_read(edit self, identity: Identity, article: Article, via: GiftLink?) -> Answer {
  spec verdict = result.verdict
  spec before = old @ledgers[@month]
  spec status = (old self).link_status(Visit { identity, article }, via)
  spec link_works = status is :works(_)

  // Only a new article is refused, and only when there's no gift and no credit.
  claim (verdict == :refused)
    == (not link_works
      and not before.can_read(identity, article)
      and before.credits_used(identity) >= old @policy.allowance)
  claim (verdict == :gifted) == link_works
  claim result.link == status
  claim (verdict == :charged)
    == (verdict != :refused and verdict != :gifted and not before.can_read(identity, article))
  claim if verdict == :refused or verdict == :reopened { identical(@current(), before) }
  claim if verdict != :refused { @current().can_read(identity, article) }
  claim if verdict == :gifted { @current().is_gifted(identity, article) }
  claim if verdict == :charged { @current().charged(identity).has(article) }

  // Nobody loses an article, and the only new charge is one that the verdict admits to.
  claim @month == old @month and @current().covers(before)
  claim every who: Identity, what: Article {
    if @current().charged(who).has(what) and not before.charged(who).has(what) {
      verdict == :charged and what == article and before.is_same_reader(who, identity)
    }
  }

  // Nobody is joined, and only this reader gains anything: this article, on the verdict's terms.
  claim every a: Identity, b: Identity {
    @current().is_same_reader(a, b) == before.is_same_reader(a, b)
  }

  claim every who: Identity, what: Article {
    if @current().can_read(who, what) and not before.can_read(who, what) {
      verdict != :refused and what == article and before.is_same_reader(who, identity)
    }
  }

  claim every who: Identity, what: Article {
    if @current().is_gifted(who, what) and not before.is_gifted(who, what) {
      verdict == :gifted and what == article and before.is_same_reader(who, identity)
    }
  }

  claim every who: Identity, what: Article {
    if @current().is_free(who, what) and not before.is_free(who, what) {
      verdict == :gifted and what == article and before.is_same_reader(who, identity)
    }
  }

  // A read costs one credit at most, and never one that the reader doesn't have.
  claim if verdict == :charged {
    @current().credits_used(identity) == before.credits_used(identity) + 1
      and @current().credits_used(identity) <= @policy.allowance
  } else {
    @current().credits_used(identity) <= before.credits_used(identity)
  }

  claim every name: LinkName {
    if result.link == :works(name) {
      @current().has_role(identity, name, :guest)
        and @current().places_taken(name) <= @policy.places
    } else {
      @current().places_taken(name) == before.places_taken(name)
    }
  }

  claim @changed_only(@month, old @ledgers)

  link = @judge_link(identity, article, via)
  edit ledger = @ledgers[@month]
  answer = Answer {
    verdict: access.decide(ledger, @policy.allowance, identity, article, link),
    link,
  }

  access.write_down(edit ledger, identity, article, answer)
  answer
}

// A read whose link is for another article, or is forged, is an ordinary one.
fn Node.judge_link(self, identity: Identity, article: Article, via: GiftLink?) -> LinkStatus {
  link = via else return :absent
  if not link.opens(@policy.gift_key, article) { return :ignored(:invalid) }
  access.judge_link(@current(), @month, @policy.places, identity, article, link.terms)
}

// What becomes of the link, once the visitor is joined to their account.
spec fn Node.link_status(self, visit: Visit, via: GiftLink?) -> LinkStatus {
  link = via else return :absent
  if not link.opens(@policy.gift_key, visit.article) { return :ignored(:invalid) }
  terms = link.terms else return :works(none)
  if @month - terms.month >= 2 { return :ignored(:expired) }

  ledger = @ledgers[@month]
  account = visit.account else visit.identity
  if ledger.is_either(terms.giver, visit.identity, account) { return :ignored(:own) }
  if ledger.is_gifted(visit.identity, visit.article) or ledger.is_gifted(account, visit.article) {
    return :works(none)
  }

  taken = ledger.places_if_joined(terms.name, visit.identity, account)
  if taken >= @policy.places { :ignored(:full) } else { :works(terms.name) }
}
