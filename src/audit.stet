// Measures what answering locally costs, by comparing each decision with that of an observer who
// hears of everything at once. No node can see the observer.
import ./access { Answer }
import ./gift_links { LinkName, Terms }
import ./history { Article }
import ./ledger { Ledger }
import ./months { Month }
import ./network { Region }
import ./readers { Identity }
import ./records { Grant, LinkUse, Record, are_joined, was_gifted, was_opened }

pub data Decision {
  region: Region,
  month: Month,
  identity: Identity,
  article: Article,
  terms: Terms?,  // Those of the read's link, if a reader gave it.
  answer: Answer,
  is_during_split: Bool,
}

pub data GivenLink { terms: Terms, article: Article }
pub data PlaceCount { taken: Int = 0, over: Int = 0 }

pub type Finding = extra | needless_refusal

pub type Audit {
  allowance: Size,
  places: Size,
  ledgers: Map<Month, Ledger> = Map(),
  pub readonly extras: List<Decision> = [],
  pub readonly needless_refusals: Int = 0,
  pub readonly given_links: List<GivenLink> = [],
}
  claim every method { @allowance == old @allowance and @places == old @places }

pub fn Audit.new(allowance: Size, places: Size) -> Audit {
  claim result.allowance == allowance and result.places == places and result.ledgers.is_empty()
  claim result.extras.is_empty() and result.needless_refusals == 0

  Audit { allowance, places }
}

spec fn Audit.log(self, month: Month) -> [Record] {
  if @ledgers.get(month) is some(ledger) { ledger.log() } else { [] }
}

spec fn Audit.credits_used(self, month: Month, identity: Identity) -> Int {
  if @ledgers.get(month) is some(ledger) { ledger.credits_used(identity) } else { 0 }
}

spec fn Audit.places_taken(self, month: Month, link: LinkName) -> Int {
  if @ledgers.get(month) is some(ledger) { ledger.places_taken(link) } else { 0 }
}

// Whether the read's link works, by all the records so far.
spec fn Audit.honors_link(self, decision: Decision) -> Bool {
  if decision.answer.link is :absent | :ignored(:invalid) { return false }
  terms = decision.terms else return true
  log = @log(decision.month)
  decision.month - terms.month < 2
    and not are_joined(log, decision.identity, terms.giver)
    and (was_gifted(log, decision.identity, decision.article)
      or @places_taken(decision.month, terms.name) < @places)
}

// The grant that the region made and the place that it gave out, if it did.
spec fn Decision.records(self) -> [Record] {
  grants: [Record] = if @answer.verdict.payment() is some(payment) {
    [:grant(Grant { identity: @identity, article: @article, payment })]
  } else {
    []
  }

  :works(some(link)) = @answer.link else return grants
  grants + [Record.link_use(LinkUse { identity: @identity, link, role: :guest })]
}

// Whether the observer now knows of these records, and of nothing else that's new.
spec fn Audit.has_learned_only(self, month: Month, records: [Record], before: Audit) -> Bool {
  @ledgers.get(month) is some(ledger)
    and (every record in records { ledger.knows(record) })
    and before.log(month).is_prefix_of(ledger.log())
    and ledger.log().size <= before.log(month).size + records.size
    and (every record in ledger.log()[before.log(month).size..] { records.has(record) })
    and (every other: Month { other == month or @log(other) == before.log(other) })
}

// Returns none if the observer would also have opened the article, or also have refused it.
pub fn Audit.see_decision(edit self, decision: Decision) -> Finding? {
  spec month = decision.month
  spec used_before = (old self).credits_used(month, decision.identity)
  spec link_works = (old self).honors_link(decision)
  spec was_entitled = link_works
    or was_opened((old self).log(month), decision.identity, decision.article)
    or used_before < old @allowance

  claim (result == :extra) == (decision.answer.verdict != :refused and not was_entitled)
  claim (result == :needless_refusal) == (decision.answer.verdict == :refused and was_entitled)
  claim @extras == if result == :extra { old @extras + [decision] } else { old @extras }
  claim @needless_refusals
    == old @needless_refusals + if result == :needless_refusal { 1 } else { 0 }

  // No read takes a reader beyond the allowance without being counted, unless the region charged
  // for what would have been a gift.
  claim result == :extra
    or @credits_used(month, decision.identity) <= max(used_before, @allowance)
    or (decision.answer.verdict == :charged and link_works)

  claim @has_learned_only(month, decision.records(), old self)

  Decision { identity, article, answer, .. } = decision
  edit ledger = @ledgers.get_or_insert(decision.month, Ledger())
  link = match answer.link {
    :absent | :ignored(:invalid) => answer.link
    else => access.judge_link(ledger, decision.month, @places, identity, article, decision.terms)
  }

  informed = access.decide(ledger, @allowance, identity, article, link)
  access.write_down(edit ledger, identity, article, answer)

  if answer.verdict != :refused and informed == :refused {
    @extras.push(decision)
    :extra
  } else if answer.verdict == :refused and informed != :refused {
    @needless_refusals += 1
    :needless_refusal
  } else {
    none
  }
}

pub fn Audit.see_sign_in(edit self, month: Month, browser: Identity, account: Identity) {
  claim @has_learned_only(month, [:sign_in(browser, account)], old self)
  claim identical(self, Audit { ..old self, ledgers: @ledgers })

  @ledgers.get_or_insert(month, Ledger()).add(:sign_in(browser, account))
}

pub fn Audit.see_refund(edit self, month: Month, identity: Identity, article: Article) {
  claim @has_learned_only(month, [:grant(Grant { identity, article, payment: :refund })], old self)

  // A refund has no mark, and an extra article stays counted.
  claim identical(self, Audit { ..old self, ledgers: @ledgers })

  @ledgers.get_or_insert(month, Ledger()).add(:grant(Grant { identity, article, payment: :refund }))
}

// The observer never questions that a link was made, so its ledgers needn't know who made one.
pub fn Audit.see_link(edit self, take link: GivenLink) { @given_links.push(link) }

// Each month's places are held against the limit by themselves. A link with none taken is left out.
pub fn Audit.place_counts(self) -> Map<LinkName, PlaceCount> {
  var counts = Map<LinkName, PlaceCount>()
  for _, ledger in @ledgers {
    for link in ledger.links_with_guests() {
      edit count = counts.get_or_insert(link, PlaceCount {})
      count.taken += ledger.places_taken(link)
      count.over += max(ledger.places_taken(link) - @places, 0)
    }
  }

  counts
}
