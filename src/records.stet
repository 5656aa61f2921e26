// What regions tell each other, and what a month's records mean.
import ./gift_links { LinkName }
import ./history { Article, Payment }
import ./readers { Identity }

// A refund is a second grant of the article, just as a gift that returns a credit is.
pub data Grant { identity: Identity, article: Article, payment: Payment }

// A link's giver made it, and each of its guests took one of its places.
pub type Role = giver | guest
pub data LinkUse { identity: Identity, link: LinkName, role: Role }

pub type Record = grant(Grant) | sign_in(browser: Identity, account: Identity) | link_use(LinkUse)

// Whether a chain of sign-ins leads from one identity to the other.
pub spec fn are_joined(log: [Record], a: Identity, b: Identity) -> Bool {
  last = log.last() else return a == b
  earlier = log[..log.size - 1]
  match last {
    :grant(_) | :link_use(_) => are_joined(earlier, a, b)
    :sign_in(browser, account) => are_joined(earlier, a, b)
      or (are_joined(earlier, a, browser) and are_joined(earlier, b, account))
      or (are_joined(earlier, a, account) and are_joined(earlier, b, browser))
  }
}

// Whether the reader was granted the article for just this payment, under any of their identities.
pub spec fn was_granted(
  log: [Record],
  identity: Identity,
  article: Article,
  payment: Payment,
) -> Bool {
  last = log.last() else return false
  earlier = log[..log.size - 1]
  was_granted(earlier, identity, article, payment) or match last {
    :grant(grant) => grant.article == article
      and are_joined(earlier, identity, grant.identity)
      and grant.payment == payment
    :sign_in(browser, account) => (are_joined(earlier, identity, browser)
        and was_granted(earlier, account, article, payment))
      or (are_joined(earlier, identity, account)
        and was_granted(earlier, browser, article, payment))
    :link_use(_) => false
  }
}

pub spec fn was_gifted(log: [Record], identity: Identity, article: Article) -> Bool {
  was_granted(log, identity, article, :gift)
}

// Whether the reader has the article for no credit.
pub spec fn was_made_free(log: [Record], identity: Identity, article: Article) -> Bool {
  was_gifted(log, identity, article) or was_granted(log, identity, article, :refund)
}

// Whether the reader has the article, however it was paid for.
pub spec fn was_opened(log: [Record], identity: Identity, article: Article) -> Bool {
  was_made_free(log, identity, article) or was_granted(log, identity, article, :credit)
}

// Whether the reader made the link or took a place on it, under any of their identities.
pub spec fn took_role(log: [Record], identity: Identity, link: LinkName, role: Role) -> Bool {
  last = log.last() else return false
  earlier = log[..log.size - 1]
  took_role(earlier, identity, link, role) or match last {
    :grant(_) => false
    :sign_in(browser, account) => (are_joined(earlier, identity, browser)
        and took_role(earlier, account, link, role))
      or (are_joined(earlier, identity, account) and took_role(earlier, browser, link, role))
    :link_use(used) =>
      used.link == link and used.role == role and are_joined(earlier, identity, used.identity)
  }
}

// Whether the log has the record, or others that say as much.
pub spec fn follows_from(log: [Record], record: Record) -> Bool {
  match record {
    :grant(grant) => match grant.payment {
      :credit => was_opened(log, grant.identity, grant.article)
      :refund => was_made_free(log, grant.identity, grant.article)
      :gift => was_gifted(log, grant.identity, grant.article)
    }
    :sign_in(browser, account) => are_joined(log, browser, account)
    :link_use(used) => took_role(log, used.identity, used.link, used.role)
  }
}

pub proof fn a_longer_log_implies_more(log: [Record], longer: [Record]) {
  require log.is_prefix_of(longer)

  claim every a: Identity, b: Identity {
    if are_joined(log, a, b) { are_joined(longer, a, b) }
  }

  claim every identity: Identity, article: Article, payment: Payment {
    if was_granted(log, identity, article, payment) {
      was_granted(longer, identity, article, payment)
    }
  }

  claim every identity: Identity, link: LinkName, role: Role {
    if took_role(log, identity, link, role) { took_role(longer, identity, link, role) }
  }

  claim every record: Record {
    if follows_from(log, record) { follows_from(longer, record) }
  }

  if longer.size > log.size { a_longer_log_implies_more(log, longer[..longer.size - 1]) }
}

pub proof fn a_log_implies_its_records(log: [Record], record: Record) {
  require log.has(record)

  claim follows_from(log, record)

  earlier = log[..log.size - 1]
  a_longer_log_implies_more([], earlier)  // So everyone is joined to themselves.
  if earlier.has(record) { a_log_implies_its_records(earlier, record) }
}
