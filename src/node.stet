// The rules that one region's paywall follows. A node never waits for another.
part proofs/answers, proofs/refunding

import ./access { Answer, LinkStatus }
import ./gift_links { GiftKey, GiftLink, LinkName, Terms }
import ./history { Article }
import ./journal { Journal }
import ./ledger {
  Ledger, a_pool_gives_together, a_pool_is_charged_together, a_sign_in_pools,
  knowing_the_log_is_enough, ledgers_agree, ledgers_agree_on_giving,
  only_a_free_article_returns_a_credit, pools_are_charged_alike,
}
import ./months { Month }
import ./readers { Identity, is_browser }
import ./records {
  Grant, LinkUse, Record, Role, a_log_implies_its_records, a_longer_log_implies_more, follows_from,
}

// Last month is kept for the sake of regions whose clocks are behind.
pub const past_months_kept = 1

// The same in every region.
pub data Policy {
  allowance: Size,
  gifts: Size,   // A reader may make this many links a month.
  places: Size,  // Each of those links has this many places a month.
  gift_key: GiftKey,
}

// A reader comes about an article: to read it, to give it or to ask for a refund of it.
pub data Visit {
  identity: Identity,
  article: Article,
  account: Identity? = none,  // A browser that's signed in says so on every visit.
}

pub type GiveOutcome = made(GiftLink) | not_signed_in | not_opened | refused
pub type RefundOutcome = refunded | not_charged

// Each month has its own ledger, and only the current one decides anything.
pub type Node {
  pub readonly policy: Policy,
  pub readonly month: Month,
  pub readonly ledgers: Map<Month, Ledger>,
}
  claim @ledgers.has(@month)
  // Old months are dropped, and a late record doesn't bring one back.
  claim every month, _ in @ledgers { month >= @month - past_months_kept }
  claim every method { @continues(old self) }

pub fn Node.new(take policy: Policy, month: Month) -> Node {
  claim result.policy == policy and result.month == month
  claim every _, ledger in result.ledgers { ledger.log().is_empty() }

  var ledgers = Map<Month, Ledger>()
  ledgers[month] = Ledger()
  Node { policy, month, ledgers }
}

pub fn Node.current(self) -> read Ledger { @ledgers[@month] }

// A month that has no ledger has an empty log.
pub spec fn Node.log(self, month: Month) -> [Record] {
  if @ledgers.get(month) is some(ledger) { ledger.log() } else { [] }
}

pub fn Node.oldest_month(self) -> Int {
  claim result == @month - 1  // The other claims share the code's constant, and this one doesn't.

  @month - past_months_kept
}

// Whether no month has come back, and each log that's still kept has only grown at its end.
pub spec fn Node.continues(self, before: Node) -> Bool {
  @policy == before.policy and @month >= before.month and every month: Month {
    if month >= @oldest_month() { before.log(month).is_prefix_of(@log(month)) }
  }
}

// Whether this node knows all that the other does, of each month that both keep.
pub spec fn Node.has_heard_from(self, other: Node) -> Bool {
  every month: Month {
    if month >= @oldest_month() {
      every record in other.log(month) { follows_from(@log(month), record) }
    }
  }
}

pub fn Node.credits_left(self, identity: Identity) -> Size {
  claim result == max(@policy.allowance - @ledgers[@month].charged(identity).size, 0)

  access.credits_left(@current(), @policy.allowance, identity)
}

pub fn Node.make_gift_link(self, article: Article) -> GiftLink {
  gift_links.sign(@policy.gift_key, article)
}

// A read whose link is for another article, or is forged, is an ordinary one.
fn Node.judge_link(self, identity: Identity, article: Article, via: GiftLink?) -> LinkStatus {
  link = via else return :absent
  if not link.opens(@policy.gift_key, article) { return :ignored(:invalid) }
  access.judge_link(@current(), @month, @policy.places, identity, article, link.terms)
}

// What becomes of the link, once the visitor is joined to their account.
spec fn Node.link_status(self, visit: Visit, via: GiftLink?) -> LinkStatus {
  link = via else return :absent
  if not link.opens(@policy.gift_key, visit.article) { return :ignored(:invalid) }
  terms = link.terms else return :works(none)
  if @month - terms.month >= 2 { return :ignored(:expired) }

  ledger = @ledgers[@month]
  account = visit.account else visit.identity
  if ledger.is_either(terms.giver, visit.identity, account) { return :ignored(:own) }
  if ledger.is_gifted(visit.identity, visit.article) or ledger.is_gifted(account, visit.article) {
    return :works(none)
  }

  taken = ledger.places_if_joined(terms.name, visit.identity, account)
  if taken >= @policy.places { :ignored(:full) } else { :works(terms.name) }
}

// Whether every month but `month` is exactly as it was.
spec fn Node.changed_only(self, month: Month, before: Map<Month, Ledger>) -> Bool {
  every other: Month {
    other == month or identical(@ledgers.get(other), before.get(other))
  }
}

// Every visit begins with this, and the join stands whatever the outcome then is.
fn Node.join_account(edit self, visit: Visit) {
  if visit.account is some(account) { @sign_in(visit.identity, account) }
}

pub fn Node.read(edit self, visit: Visit, via: GiftLink? = none) -> Answer {
  spec verdict = result.verdict
  spec before = old @ledgers[@month]
  spec identity = visit.identity
  spec article = visit.article
  spec account = visit.account else identity  // Anyone else is joined only to themselves.
  spec status = (old self).link_status(visit, via)
  spec link_works = status is :works(_)
  spec is_new = not before.can_read(identity, article) and not before.can_read(account, article)
  spec used_before = before.charged_together(identity, account).size()

  // Only a new article is refused, and only when there's no gift and no credit.
  claim (verdict == :refused)
    == (not link_works and is_new and used_before >= old @policy.allowance)
  claim (verdict == :gifted) == link_works
  claim result.link == status
  claim (verdict == :charged) == (verdict != :refused and verdict != :gifted and is_new)
  claim if verdict != :refused { @current().can_read(identity, article) }
  claim if verdict == :gifted { @current().is_gifted(identity, article) }
  claim if verdict == :charged { @current().charged(identity).has(article) }
  claim if (verdict == :refused or verdict == :reopened)
      and before.is_same_reader(identity, account) {
    identical(@current(), before)
  }

  // A browser never pays for what its account has, or spends a credit that its account lacks. An
  // account that had none left can only get one back by a gift or a refund that the browser had.
  claim if before.can_read(account, article) { verdict == :reopened or verdict == :gifted }
  claim if verdict == :charged and before.credits_used(account) >= old @policy.allowance {
    any what in before.charged(account) { before.is_free(identity, what) }
  }

  // Nobody loses an article. A charge is one that the two had this month, or the verdict admits to.
  claim @month == old @month and @current().covers(before)
  claim every who: Identity, what: Article {
    if @current().charged(who).has(what) and not before.charged(who).has(what) {
      before.is_either(who, identity, account)
        and (before.charged_together(identity, account).has(what)
          or (verdict == :charged and what == article))
    }
  }

  // Only a browser and its account are joined. Only they gain anything: what either of them had
  // this month, and this article, on the verdict's terms.
  claim every a: Identity, b: Identity {
    @current().is_same_reader(a, b)
      == (before.is_same_reader(a, b)
        or (before.is_either(a, identity, account) and before.is_either(b, identity, account)))
  }

  claim every who: Identity, what: Article {
    if @current().can_read(who, what) and not before.can_read(who, what) {
      before.is_either(who, identity, account)
        and (before.can_read(identity, what)
          or before.can_read(account, what)
          or (verdict != :refused and what == article))
    }
  }

  claim every who: Identity, what: Article {
    if @current().is_gifted(who, what) and not before.is_gifted(who, what) {
      before.is_either(who, identity, account)
        and (before.is_gifted(identity, what)
          or before.is_gifted(account, what)
          or (verdict == :gifted and what == article))
    }
  }

  claim every who: Identity, what: Article {
    if @current().is_free(who, what) and not before.is_free(who, what) {
      before.is_either(who, identity, account)
        and (before.is_free(identity, what)
          or before.is_free(account, what)
          or (verdict == :gifted and what == article))
    }
  }

  // A read costs one credit at most, and never one that the reader doesn't have.
  claim if verdict == :charged {
    @current().credits_used(identity) == used_before + 1
      and @current().credits_used(identity) <= @policy.allowance
  } else {
    @current().credits_used(identity) <= used_before
  }

  // The only place given out is one that the answer admits to, and that the link had free.
  claim every name: LinkName {
    if result.link == :works(name) {
      @current().has_role(identity, name, :guest)
        and @current().places_taken(name) <= @policy.places
    } else {
      @current().places_taken(name) == before.places_if_joined(name, identity, account)
    }
  }

  claim @changed_only(@month, old @ledgers)

  @join_account(visit)
  spec joined = @ledgers[@month]
  proof a_pool_is_charged_together(joined, before, identity, account)
  proof only_a_free_article_returns_a_credit(before, identity, account)
  prove every a: Identity, b: Identity {
    joined.is_same_reader(a, b)
      == (before.is_same_reader(a, b)
        or (before.is_either(a, identity, account) and before.is_either(b, identity, account)))
  }

  @decide_read(visit.identity, visit.article, via)
}

// Decides from the histories as they're joined now.
fn Node.decide_read(edit self, identity: Identity, article: Article, via: GiftLink?) -> Answer {
  spec verdict = result.verdict
  spec before = old @ledgers[@month]
  spec status = (old self).link_status(Visit { identity, article }, via)
  spec link_works = status is :works(_)

  // Only a new article is refused, and only when there's no gift and no credit.
  claim (verdict == :refused)
    == (not link_works
      and not before.can_read(identity, article)
      and before.credits_used(identity) >= old @policy.allowance)
  claim (verdict == :gifted) == link_works
  claim result.link == status
  claim (verdict == :charged)
    == (verdict != :refused and verdict != :gifted and not before.can_read(identity, article))
  claim if verdict == :refused or verdict == :reopened { identical(@current(), before) }
  claim if verdict != :refused { @current().can_read(identity, article) }
  claim if verdict == :gifted { @current().is_gifted(identity, article) }
  claim if verdict == :charged { @current().charged(identity).has(article) }

  // Nobody loses an article, and the only new charge is one that the verdict admits to.
  claim @month == old @month and @current().covers(before)
  claim every who: Identity, what: Article {
    if @current().charged(who).has(what) and not before.charged(who).has(what) {
      verdict == :charged and what == article and before.is_same_reader(who, identity)
    }
  }

  // Nobody is joined, and only this reader gains anything: this article, on the verdict's terms.
  claim every a: Identity, b: Identity {
    @current().is_same_reader(a, b) == before.is_same_reader(a, b)
  }

  claim every who: Identity, what: Article {
    if @current().can_read(who, what) and not before.can_read(who, what) {
      verdict != :refused and what == article and before.is_same_reader(who, identity)
    }
  }

  claim every who: Identity, what: Article {
    if @current().is_gifted(who, what) and not before.is_gifted(who, what) {
      verdict == :gifted and what == article and before.is_same_reader(who, identity)
    }
  }

  claim every who: Identity, what: Article {
    if @current().is_free(who, what) and not before.is_free(who, what) {
      verdict == :gifted and what == article and before.is_same_reader(who, identity)
    }
  }

  // A read costs one credit at most, and never one that the reader doesn't have.
  claim if verdict == :charged {
    @current().credits_used(identity) == before.credits_used(identity) + 1
      and @current().credits_used(identity) <= @policy.allowance
  } else {
    @current().credits_used(identity) <= before.credits_used(identity)
  }

  claim every name: LinkName {
    if result.link == :works(name) {
      @current().has_role(identity, name, :guest)
        and @current().places_taken(name) <= @policy.places
    } else {
      @current().places_taken(name) == before.places_taken(name)
    }
  }

  claim @changed_only(@month, old @ledgers)

  link = @judge_link(identity, article, via)
  edit ledger = @ledgers[@month]
  answer = Answer {
    verdict: access.decide(ledger, @policy.allowance, identity, article, link),
    link,
  }

  access.write_down(edit ledger, identity, article, answer)
  answer
}

// Makes a link that the reader can give away. A signed-in browser gives in its account's name.
pub fn Node.give(edit self, visit: Visit, name: LinkName) -> GiveOutcome {
  spec before = old @ledgers[@month]
  spec identity = visit.identity
  spec account = visit.account else identity
  spec has_account = visit.account is not none or not Text(identity).starts_with("anon-")
  spec has_article =
    before.can_read(identity, visit.article) or before.can_read(account, visit.article)
  spec has_one_left = before.links_together(identity, account).size() < old @policy.gifts

  claim match result {
    :not_signed_in => not has_account
    :not_opened => has_account and not has_article
    :refused => has_account and has_article and not has_one_left
    :made(link) => has_account
      and has_article
      and has_one_left
      and link.terms == Terms { name, giver: account, month: @month }
  }

  // A link is counted just if it's made, and none is made beyond the limit.
  claim every link: LinkName {
    @current().links_by(identity).has(link)
      == (before.links_together(identity, account).has(link)
        or (result is :made(_) and link == name))
  }

  claim if result is :made(_) { @current().links_made(identity) <= @policy.gifts }

  // Giving uses no credit and no place, and takes nothing away.
  claim @current().is_same_reader(identity, account)
  claim @current().credits_used(identity) == before.charged_together(identity, account).size()
  claim every link: LinkName {
    @current().places_taken(link) == before.places_if_joined(link, identity, account)
  }

  claim @month == old @month and @current().covers(before)
  claim @changed_only(@month, old @ledgers)

  @join_account(visit)
  proof a_pool_is_charged_together(@ledgers[@month], before, identity, account)
  proof a_pool_gives_together(@ledgers[@month], before, identity, account)
  if visit.account is none and is_browser(visit.identity) { return :not_signed_in }
  @decide_give(visit.account else visit.identity, visit.article, name)
}

// Decides from the histories as they're joined now.
fn Node.decide_give(edit self, giver: Identity, article: Article, name: LinkName) -> GiveOutcome {
  spec before = old @ledgers[@month]

  claim if not before.can_read(giver, article) {
    result == :not_opened
  } else if before.links_made(giver) >= old @policy.gifts {
    result == :refused
  } else {
    result is :made(link) and link.terms == Terms { name, giver, month: @month }
  }

  claim every who: Identity, link: LinkName, role: Role {
    @current().has_role(who, link, role)
      == (before.has_role(who, link, role)
        or (result is :made(_)
          and before.is_same_reader(who, giver)
          and link == name
          and role == :giver))
  }

  claim if result is :made(_) { @current().links_made(giver) <= @policy.gifts }
  claim every who: Identity { @current().credits_used(who) == before.credits_used(who) }
  claim every link: LinkName { @current().places_taken(link) == before.places_taken(link) }
  claim @month == old @month and @current().covers(before)
  claim @changed_only(@month, old @ledgers)

  edit ledger = @ledgers[@month]
  if not ledger.can_read(giver, article) { return :not_opened }
  if ledger.links_made(giver) >= @policy.gifts { return :refused }

  ledger.add(:link_use(LinkUse { identity: giver, link: name, role: :giver }))
  terms = Terms { name, giver, month: @month }
  :made(gift_links.sign(@policy.gift_key, article, terms))
}

// Undoes the charge for an article, which the reader keeps.
pub fn Node.refund(edit self, visit: Visit) -> RefundOutcome {
  spec before = old @ledgers[@month]
  spec identity = visit.identity
  spec account = visit.account else identity
  spec charged_before = before.charged_together(identity, account)

  // Only a charge is refunded, and it gives back one credit. Any other request isn't kept.
  claim (result == :refunded) == charged_before.has(visit.article)
  claim @current().credits_used(identity)
    == charged_before.size() - if result == :refunded { 1 } else { 0 }
  claim every what: Article {
    @current().charged(identity).has(what) == (charged_before.has(what) and what != visit.article)
  }

  claim if result == :not_charged and before.is_same_reader(identity, account) {
    identical(@current(), before)
  }

  // The reader has just the articles and gifts that they had.
  claim every what: Article {
    @current().can_read(identity, what)
      == (before.can_read(identity, what) or before.can_read(account, what))
  }

  claim every what: Article {
    @current().is_gifted(identity, what)
      == (before.is_gifted(identity, what) or before.is_gifted(account, what))
  }

  // Nothing changes for another reader, or in another month.
  claim every who: Identity {
    if not before.is_either(who, identity, account) {
      @current().charged(who) == before.charged(who)
    }
  }

  claim @changed_only(@month, old @ledgers)
  claim @current().is_same_reader(identity, account)
  claim @month == old @month and @current().covers(before)

  @join_account(visit)
  proof a_pool_is_charged_together(@ledgers[@month], before, identity, account)
  @decide_refund(visit.identity, visit.article)
}

// Decides from the histories as they're joined now.
fn Node.decide_refund(edit self, identity: Identity, article: Article) -> RefundOutcome {
  spec before = old @ledgers[@month]

  claim (result == :refunded) == before.charged(identity).has(article)
  claim if result == :refunded {
    @current().credits_used(identity) == before.credits_used(identity) - 1
  } else {
    identical(@current(), before)
  }

  claim every who: Identity, what: Article {
    @current().charged(who).has(what)
      == (before.charged(who).has(what)
        and not (what == article and before.is_same_reader(who, identity)))
  }

  claim every who: Identity, what: Article {
    @current().can_read(who, what) == before.can_read(who, what)
      and @current().is_gifted(who, what) == before.is_gifted(who, what)
  }

  claim @month == old @month and @current().covers(before)
  claim @changed_only(@month, old @ledgers)

  edit ledger = @ledgers[@month]
  if not ledger.can_read(identity, article) or ledger.is_free(identity, article) {
    return :not_charged
  }

  ledger.add(:grant(Grant { identity, article, payment: :refund }))
  :refunded
}

pub fn Node.sign_in(edit self, browser: Identity, account: Identity) {
  spec before = old @ledgers[@month]

  claim @month == old @month and @current().covers(before)
  claim @changed_only(@month, old @ledgers)
  claim @current().is_same_reader(browser, account)
  claim if before.is_same_reader(browser, account) { identical(@current(), before) }

  // Signing in charges for nothing that neither history had paid for.
  claim every article in @current().charged(account) {
    before.charged(browser).has(article) or before.charged(account).has(article)
  }

  // The two readers get just what either had, and anyone else is left as they were.
  claim every who: Identity {
    if before.is_same_reader(who, browser) or before.is_same_reader(who, account) {
      @current().pools(who, before, browser, account)
    } else {
      @current().agrees_on(who, before)
    }
  }

  claim every link: LinkName {
    @current().places_taken(link) == before.places_if_joined(link, browser, account)
  }

  @ledgers[@month].add(:sign_in(browser, account))
  proof a_sign_in_pools(@ledgers[@month], before, browser, account)
}

// Takes in another region's records. Those of a month that hasn't begun here wait for it.
pub fn Node.merge(edit self, month: Month, records: [Record]) {
  claim @month == old @month and @current().covers(old @ledgers[@month])

  // Records from any other month leave this month exactly as it was.
  claim if month != @month { identical(@current(), old @ledgers[@month]) }
  claim @changed_only(month, old @ledgers)

  // No record is made up, even in a month that hasn't begun.
  claim every record in @log(month) { (old self).log(month).has(record) or records.has(record) }

  claim if month >= @oldest_month() {
    @ledgers.get(month) is some(ledger) and every record in records { ledger.knows(record) }
  }

  if month < @oldest_month() { return }
  @ledgers.get_or_insert(month, Ledger()).merge(records)
}

// A clock that goes back is ignored, since going back would take away this month's articles.
pub fn Node.set_clock(edit self, month: Month) {
  claim @month == max(month, old @month)

  // A month starts with the records that were made in it, and nothing from before.
  claim match (old @ledgers).get(@month) {
    some(waiting) => identical(@current(), waiting)
    none => @current().log().is_empty()
  }

  // Last month is kept as it was, and so is every month to come.
  claim every other: Month {
    if other == @month - 1 or other > @month {
      identical(@ledgers.get(other), (old @ledgers).get(other))
    }
  }

  if month <= @month { return }
  if not @ledgers.has(month) { @ledgers[month] = Ledger() }
  @ledgers.retain((kept, _) => kept >= month - past_months_kept)
  @month = month
}

// What outlasts a crash. A node writes each record down before it answers or passes the record on.
pub type Disk { pub readonly month: Month, pub readonly logs: Map<Month, Journal> }
  claim @logs.has(@month)
  claim every month, _ in @logs { month >= @month - past_months_kept }

pub fn Node.disk(self) -> Disk {
  claim result.month == @month
  claim every month: Month { result.logs.has(month) == @ledgers.has(month) }
  claim every month, log in result.logs { log.records() == @ledgers[month].log() }

  var logs = Map<Month, Journal>()
  for month, ledger in @ledgers { logs[month] = ledger.journal }
  Disk { month: @month, logs }
}

pub fn Node.restart(take policy: Policy, disk: Disk) -> Node {
  claim result.policy == policy and result.month == disk.month
  claim every month: Month { result.ledgers.has(month) == disk.logs.has(month) }
  claim every month, ledger in result.ledgers { ledger.log() == disk.logs[month].records() }

  var ledgers = Map<Month, Ledger>()
  for month, log in disk.logs { ledgers[month] = Ledger.replay(log) }
  Node { policy, month: disk.month, ledgers }
}

pub proof fn a_crash_changes_no_answer(node: Node, identity: Identity, article: Article) {
  spec restarted = Node.restart(node.policy, node.disk())

  claim restarted.month == node.month
  claim restarted.current().can_read(identity, article)
    == node.current().can_read(identity, article)
  claim restarted.current().charged(identity) == node.current().charged(identity)
  claim restarted.policy == node.policy and restarted.current().agrees_on(identity, node.current())
}

pub proof fn a_crash_changes_no_count(node: Node, giver: Identity, link: LinkName) {
  spec restarted = Node.restart(node.policy, node.disk())

  claim restarted.current().links_made(giver) == node.current().links_made(giver)
  claim restarted.current().places_taken(link) == node.current().places_taken(link)

  ledgers_agree_on_giving(restarted.current(), node.current(), giver, link)
}
