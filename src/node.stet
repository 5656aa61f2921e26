// The rules that one region's paywall follows. A node never waits for another.
// This file has its state and how it takes in news, and each of its other jobs is a part in node/.
part node/reading, node/read_rules, node/giving, node/refunding, node/signing_in
part node/clock, node/disk
part proofs/answers, proofs/refunding, proofs/restarting

import ./access { Answer, LinkStatus }
import ./gift_links { GiftKey, GiftLink, LinkName, Terms }
import ./history { Article }
import ./journal { Journal }
import ./ledger {
  Ledger, a_join_leaves_others_alone, a_pool_gives_together, a_pool_is_charged_together,
  a_sign_in_pools, covering_carries_on, knowing_the_log_is_enough, ledgers_agree,
  ledgers_agree_on_giving, only_a_free_article_returns_a_credit, pools_are_charged_alike,
}
import ./months { Month }
import ./readers { Identity, is_browser }
import ./records {
  Grant, LinkUse, Record, Role, a_log_implies_its_records, a_longer_log_implies_more, follows_from,
}

// Last month is kept for the sake of regions whose clocks are behind.
pub const past_months_kept = 1

// The same in every region.
pub data Policy {
  allowance: Size,
  gifts: Size,   // A reader may make this many links a month.
  places: Size,  // Each of those links has this many places a month.
  gift_key: GiftKey,
}

// A reader comes about an article: to read it, to give it or to ask for a refund of it.
pub data Visit {
  identity: Identity,
  article: Article,
  account: Identity? = none,  // A browser that's signed in says so on every visit.
}

// Each month has its own ledger, and only the current one decides anything.
pub type Node {
  pub readonly policy: Policy,
  pub readonly month: Month,
  pub readonly ledgers: Map<Month, Ledger>,
}
  claim @ledgers.has(@month)
  // Old months are dropped, and a late record doesn't bring one back.
  claim every month, _ in @ledgers { month >= @month - past_months_kept }
  claim every method { @continues(old self) }

pub fn Node.new(take policy: Policy, month: Month) -> Node {
  claim result.policy == policy and result.month == month
  claim every _, ledger in result.ledgers { ledger.log().is_empty() }

  var ledgers = Map<Month, Ledger>()
  ledgers[month] = Ledger()
  Node { policy, month, ledgers }
}

pub fn Node.current(self) -> read Ledger { @ledgers[@month] }

// A month that has no ledger has an empty log.
pub spec fn Node.log(self, month: Month) -> [Record] {
  if @ledgers.get(month) is some(ledger) { ledger.log() } else { [] }
}

pub fn Node.oldest_month(self) -> Int {
  claim result == @month - 1  // The other claims share the code's constant, and this one doesn't.

  @month - past_months_kept
}

// Whether no month has come back, and each log that's still kept has only grown at its end.
pub spec fn Node.continues(self, before: Node) -> Bool {
  @policy == before.policy and @month >= before.month and every month: Month {
    if month >= @oldest_month() { before.log(month).is_prefix_of(@log(month)) }
  }
}

// Whether this node knows all that the other does, of each month that both keep.
pub spec fn Node.has_heard_from(self, other: Node) -> Bool {
  every month: Month {
    if month >= @oldest_month() {
      every record in other.log(month) { follows_from(@log(month), record) }
    }
  }
}

pub fn Node.credits_left(self, identity: Identity) -> Size {
  claim result == max(@policy.allowance - @ledgers[@month].charged(identity).size, 0)

  access.credits_left(@current(), @policy.allowance, identity)
}

// Whether every month but `month` is exactly as it was.
spec fn Node.changed_only(self, month: Month, before: Map<Month, Ledger>) -> Bool {
  every other: Month {
    other == month or identical(@ledgers.get(other), before.get(other))
  }
}

// Takes in another region's records. Those of a month that hasn't begun here wait for it.
pub fn Node.merge(edit self, month: Month, records: [Record]) {
  claim @month == old @month and @current().covers(old @ledgers[@month])

  // Records from any other month leave this month exactly as it was.
  claim if month != @month { identical(@current(), old @ledgers[@month]) }
  claim @changed_only(month, old @ledgers)

  // No record is made up, even in a month that hasn't begun.
  claim every record in @log(month) { (old self).log(month).has(record) or records.has(record) }

  claim if month >= @oldest_month() {
    @ledgers.get(month) is some(ledger) and every record in records { ledger.knows(record) }
  }

  if month < @oldest_month() { return }
  @ledgers.get_or_insert(month, Ledger()).merge(records)
}
