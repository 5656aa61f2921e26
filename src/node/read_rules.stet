// The rules that Node.read claims to keep, each under its own name. They're only used in proofs,
// and are kept apart from the code on purpose, so that one slip can't change both.
part of node

// What becomes of the link, once the visitor is joined to their account.
spec fn Node.link_status(self, visit: Visit, via: GiftLink?) -> LinkStatus {
  link = via else return :absent
  if not link.opens(@policy.gift_key, visit.article) { return :ignored(:invalid) }
  terms = link.terms else return :works(none)
  if @month - terms.month >= 2 { return :ignored(:expired) }

  ledger = @ledgers[@month]
  account = visit.account else visit.identity
  if ledger.is_either(terms.giver, visit.identity, account) { return :ignored(:own) }
  if ledger.is_gifted(visit.identity, visit.article) or ledger.is_gifted(account, visit.article) {
    return :works(none)
  }

  taken = ledger.places_if_joined(terms.name, visit.identity, account)
  if taken >= @policy.places { :ignored(:full) } else { :works(terms.name) }
}

// One read, with its month's ledger from before the browser's join. A rule that's about the read's
// effects is also given that ledger as it is `after` the answer.
spec data Reading {
  policy: Policy,
  identity: Identity,
  account: Identity,  // Anyone but a signed-in browser is joined only to themselves.
  article: Article,
  answer: Answer,
  before: Ledger,
}

spec fn Node.reading(self, visit: Visit, answer: Answer) -> Reading {
  Reading {
    policy: @policy,
    identity: visit.identity,
    account: visit.account else visit.identity,
    article: visit.article,
    answer,
    before: @ledgers[@month],
  }
}

spec fn Reading.is_by(self, who: Identity) -> Bool { @before.is_either(who, @identity, @account) }

spec fn Reading.credits_used_before(self) -> Int {
  @before.charged_together(@identity, @account).size()
}

// Only a new article is charged or refused, and it's refused only with no gift and no credit.
spec fn Reading.has_the_right_verdict(self) -> Bool {
  link_works = @answer.link is :works(_)
  is_new = not @before.can_read(@identity, @article) and not @before.can_read(@account, @article)
  has_credit = @credits_used_before() < @policy.allowance
  match @answer.verdict {
    :gifted => link_works
    :reopened => not link_works and not is_new
    :charged => not link_works and is_new and has_credit
    :refused => not link_works and is_new and not has_credit
  }
}

// The ledger has what the verdict says. With no grant and no join to make, it's left as it was.
spec fn Reading.is_written_down(self, after: Ledger) -> Bool {
  adds_nothing = if @before.is_same_reader(@identity, @account) { identical(after, @before) }
  match @answer.verdict {
    :gifted => after.can_read(@identity, @article) and after.is_gifted(@identity, @article)
    :charged => after.can_read(@identity, @article) and after.charged(@identity).has(@article)
    :reopened => after.can_read(@identity, @article) and adds_nothing
    :refused => adds_nothing
  }
}

// A browser never pays for what its account has, or spends a credit that its account lacks. An
// account that had none left can only get one back by a gift or a refund that the browser had.
spec fn Reading.shares_the_accounts_allowance(self) -> Bool {
  (if @before.can_read(@account, @article) { @answer.verdict is :reopened | :gifted })
    and if @answer.verdict == :charged and @before.credits_used(@account) >= @policy.allowance {
      any what in @before.charged(@account) { @before.is_free(@identity, what) }
    }
}

// A read costs one credit at most, and never one that the reader doesn't have.
spec fn Reading.costs_one_credit_at_most(self, after: Ledger) -> Bool {
  used = after.credits_used(@identity)
  if @answer.verdict == :charged {
    used == @credits_used_before() + 1 and used <= @policy.allowance
  } else {
    used <= @credits_used_before()
  }
}

// A charge is one that the browser or its account had this month, or that the verdict admits to.
spec fn Reading.makes_up_no_charge(self, after: Ledger) -> Bool {
  every who: Identity, what: Article {
    if after.charged(who).has(what) and not @before.charged(who).has(what) {
      @is_by(who)
        and (@before.charged_together(@identity, @account).has(what)
          or (@answer.verdict == :charged and what == @article))
    }
  }
}

// The browser and its account are joined, and nobody else is.
spec fn Reading.joins_nobody_else(self, after: Ledger) -> Bool {
  every a: Identity, b: Identity {
    after.is_same_reader(a, b) == (@before.is_same_reader(a, b) or (@is_by(a) and @is_by(b)))
  }
}

// Only the browser and its account gain an article: one that either of them had, or this one.
spec fn Reading.opens_nothing_else(self, after: Ledger) -> Bool {
  every who: Identity, what: Article {
    if after.can_read(who, what) and not @before.can_read(who, what) {
      @is_by(who)
        and (@before.can_read(@identity, what)
          or @before.can_read(@account, what)
          or (@answer.verdict != :refused and what == @article))
    }
  }
}

// The same goes for a gift.
spec fn Reading.gifts_nothing_else(self, after: Ledger) -> Bool {
  every who: Identity, what: Article {
    if after.is_gifted(who, what) and not @before.is_gifted(who, what) {
      @is_by(who)
        and (@before.is_gifted(@identity, what)
          or @before.is_gifted(@account, what)
          or (@answer.verdict == :gifted and what == @article))
    }
  }
}

// And for an article that uses no credit, so a read makes up no refund.
spec fn Reading.frees_nothing_else(self, after: Ledger) -> Bool {
  every who: Identity, what: Article {
    if after.is_free(who, what) and not @before.is_free(who, what) {
      @is_by(who)
        and (@before.is_free(@identity, what)
          or @before.is_free(@account, what)
          or (@answer.verdict == :gifted and what == @article))
    }
  }
}

// The only place given out is one that the answer admits to, and that the link had free.
spec fn Reading.takes_only_a_free_place(self, after: Ledger) -> Bool {
  every link: LinkName {
    if @answer.link == :works(link) {
      after.has_role(@identity, link, :guest) and after.places_taken(link) <= @policy.places
    } else {
      after.places_taken(link) == @before.places_if_joined(link, @identity, @account)
    }
  }
}
