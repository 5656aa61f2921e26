// How a node joins a browser to an account, at a sign-in and at the start of each visit.
part of node

// Every visit begins with this, and the join stands whatever the outcome then is.
fn Node.join_account(edit self, visit: Visit) {
  if visit.account is some(account) { @sign_in(visit.identity, account) }
}

pub fn Node.sign_in(edit self, browser: Identity, account: Identity) {
  spec before = old @ledgers[@month]

  claim @month == old @month and @current().covers(before)
  claim @changed_only(@month, old @ledgers)
  claim @current().is_same_reader(browser, account)
  claim if before.is_same_reader(browser, account) { identical(@current(), before) }

  // Signing in charges for nothing that neither history had paid for.
  claim every article in @current().charged(account) {
    before.charged(browser).has(article) or before.charged(account).has(article)
  }

  // The two readers get just what either had, and anyone else is left as they were.
  claim every who: Identity {
    if before.is_same_reader(who, browser) or before.is_same_reader(who, account) {
      @current().pools(who, before, browser, account)
    } else {
      @current().agrees_on(who, before)
    }
  }

  claim every link: LinkName {
    @current().places_taken(link) == before.places_if_joined(link, browser, account)
  }

  @ledgers[@month].add(:sign_in(browser, account))
  proof a_sign_in_pools(@ledgers[@month], before, browser, account)
}
