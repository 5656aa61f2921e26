// How many credits and links two readers have used once they're joined.
part of ledger

pub proof fn a_sign_in_pools(after: Ledger, before: Ledger, a: Identity, b: Identity) {
  require if before.is_same_reader(a, b) {
    identical(after, before)
  } else {
    after.log() == before.log() + [Record.sign_in(a, b)]
  }

  claim every who: Identity {
    if before.is_either(who, a, b) { after.pools(who, before, a, b) }
  }

  claim every who: Identity {
    if not before.is_either(who, a, b) { after.agrees_on(who, before) }
  }

  prove after.pools(a, before, a, b)
}

pub proof fn a_pool_is_charged_together(after: Ledger, before: Ledger, a: Identity, b: Identity) {
  require after.pools(a, before, a, b)

  claim every article: Article {
    after.charged(a).has(article) == before.charged_together(a, b).has(article)
  }

  claim after.credits_used(a) == before.charged_together(a, b).size()

  spec together = before.charged_together(a, b)
  prove every article: Article { after.charged(a).has(article) == together.has(article) }
  pigeonhole(after.charged(a).keys(), article => article, together.keys())
  pigeonhole(together.keys(), article => article, after.charged(a).keys())
}

pub proof fn a_pool_gives_together(after: Ledger, before: Ledger, a: Identity, b: Identity) {
  require after.pools(a, before, a, b)

  claim every link: LinkName {
    after.links_by(a).has(link) == before.links_together(a, b).has(link)
  }

  claim after.links_made(a) == before.links_together(a, b).size()

  spec together = before.links_together(a, b)
  prove every link: LinkName { after.links_by(a).has(link) == together.has(link) }
  pigeonhole(after.links_by(a).keys(), link => link, together.keys())
  pigeonhole(together.keys(), link => link, after.links_by(a).keys())
}

// Joining `a` leaves `b` with no fewer charges, unless `a` has for free something that `b` paid
// for.
pub proof fn only_a_free_article_returns_a_credit(ledger: Ledger, a: Identity, b: Identity) {
  claim ledger.charged_together(a, b).size() >= ledger.credits_used(b)
    or any article in ledger.charged(b) { ledger.is_free(a, article) }

  if every article in ledger.charged(b) { not ledger.is_free(a, article) } {
    pigeonhole(ledger.charged(b).keys(), article => article, ledger.charged_together(a, b).keys())
  }
}

pub proof fn pools_are_charged_alike(east: Ledger, west: Ledger, a: Identity, b: Identity) {
  require east.agrees_on(a, west), east.agrees_on(b, west)

  claim east.charged_together(a, b).size() == west.charged_together(a, b).size()

  spec in_east = east.charged_together(a, b)
  spec in_west = west.charged_together(a, b)
  prove every article: Article { in_east.has(article) == in_west.has(article) }
  pigeonhole(in_east.keys(), article => article, in_west.keys())
  pigeonhole(in_west.keys(), article => article, in_east.keys())
}

pub proof fn a_join_leaves_others_alone(after: Ledger, before: Ledger, a: Identity, b: Identity) {
  require every who: Identity {
    if not before.is_either(who, a, b) { after.agrees_on(who, before) }
  }

  claim every who: Identity {
    if not before.is_either(who, a, b) {
      not after.is_same_reader(who, a) and after.charged(who) == before.charged(who)
    }
  }
}
