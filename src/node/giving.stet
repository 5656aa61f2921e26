// How a node makes gift links, for the newspaper and for readers.
part of node

pub type GiveOutcome = made(GiftLink) | not_signed_in | not_opened | refused

// The newspaper's own link has no limits, so it leaves no record.
pub fn Node.make_gift_link(self, article: Article) -> GiftLink {
  gift_links.sign(@policy.gift_key, article)
}

// Makes a link that the reader can give away. A signed-in browser gives in its account's name.
pub fn Node.give(edit self, visit: Visit, name: LinkName) -> GiveOutcome {
  spec before = old @ledgers[@month]
  spec identity = visit.identity
  spec account = visit.account else identity
  spec has_account = visit.account is not none or not Text(identity).starts_with("anon-")
  spec has_article =
    before.can_read(identity, visit.article) or before.can_read(account, visit.article)
  spec has_one_left = before.links_together(identity, account).size() < old @policy.gifts

  claim match result {
    :not_signed_in => not has_account
    :not_opened => has_account and not has_article
    :refused => has_account and has_article and not has_one_left
    :made(link) => has_account
      and has_article
      and has_one_left
      and link.terms == Terms { name, giver: account, month: @month }
  }

  // A link is counted just if it's made, and none is made beyond the limit.
  claim every link: LinkName {
    @current().links_by(identity).has(link)
      == (before.links_together(identity, account).has(link)
        or (result is :made(_) and link == name))
  }

  claim if result is :made(_) { @current().links_made(identity) <= @policy.gifts }

  // Giving uses no credit and no place, and takes nothing away.
  claim @current().is_same_reader(identity, account)
  claim @current().credits_used(identity) == before.charged_together(identity, account).size()
  claim every link: LinkName {
    @current().places_taken(link) == before.places_if_joined(link, identity, account)
  }

  claim @month == old @month and @current().covers(before)
  claim @changed_only(@month, old @ledgers)

  @join_account(visit)
  proof a_pool_is_charged_together(@ledgers[@month], before, identity, account)
  proof a_pool_gives_together(@ledgers[@month], before, identity, account)
  if visit.account is none and is_browser(visit.identity) { return :not_signed_in }
  @decide_give(visit.account else visit.identity, visit.article, name)
}

// Decides from the histories as they're joined now.
fn Node.decide_give(edit self, giver: Identity, article: Article, name: LinkName) -> GiveOutcome {
  spec before = old @ledgers[@month]

  claim if not before.can_read(giver, article) {
    result == :not_opened
  } else if before.links_made(giver) >= old @policy.gifts {
    result == :refused
  } else {
    result is :made(link) and link.terms == Terms { name, giver, month: @month }
  }

  claim every who: Identity, link: LinkName, role: Role {
    @current().has_role(who, link, role)
      == (before.has_role(who, link, role)
        or (result is :made(_)
          and before.is_same_reader(who, giver)
          and link == name
          and role == :giver))
  }

  claim if result is :made(_) { @current().links_made(giver) <= @policy.gifts }
  claim every who: Identity { @current().credits_used(who) == before.credits_used(who) }
  claim every link: LinkName { @current().places_taken(link) == before.places_taken(link) }
  claim @month == old @month and @current().covers(before)
  claim @changed_only(@month, old @ledgers)

  edit ledger = @ledgers[@month]
  if not ledger.can_read(giver, article) { return :not_opened }
  if ledger.links_made(giver) >= @policy.gifts { return :refused }

  ledger.add(:link_use(LinkUse { identity: giver, link: name, role: :giver }))
  terms = Terms { name, giver, month: @month }
  :made(gift_links.sign(@policy.gift_key, article, terms))
}
