// Measures what answering locally costs, by comparing each decision with that of an observer who
// hears of everything at once. No node can see the observer.
import ./access { Verdict }
import ./history { Article }
import ./ledger { Ledger }
import ./months { Month }
import ./network { Region }
import ./readers { Identity }
import ./records { Grant, Record, was_granted }

pub data Decision {
  region: Region,
  month: Month,
  identity: Identity,
  article: Article,
  verdict: Verdict,
  is_during_split: Bool,
}

pub type Finding = extra | needless_refusal

pub type Audit {
  allowance: Size,
  ledgers: Map<Month, Ledger> = Map(),
  pub readonly extras: List<Decision> = [],
  pub readonly needless_refusals: Int = 0,
}
  claim every method { @allowance == old @allowance }

pub fn Audit.new(allowance: Size) -> Audit {
  claim result.allowance == allowance and result.ledgers.is_empty()
  claim result.extras.is_empty() and result.needless_refusals == 0

  Audit { allowance }
}

spec fn Audit.log(self, month: Month) -> [Record] {
  if @ledgers.get(month) is some(ledger) { ledger.log() } else { [] }
}

spec fn Audit.credits_used(self, month: Month, identity: Identity) -> Int {
  if @ledgers.get(month) is some(ledger) { ledger.credits_used(identity) } else { 0 }
}

// Whether the observer now knows of this record, and of nothing else that's new.
spec fn Audit.has_learned_only(self, month: Month, record: Record, before: Audit) -> Bool {
  @ledgers.get(month) is some(ledger)
    and ledger.knows(record)
    and (ledger.log() == before.log(month) or ledger.log() == before.log(month) + [record])
    and (every other: Month { other == month or @log(other) == before.log(other) })
}

// Returns none if the observer would also have opened the article, or also have refused it.
pub fn Audit.see_decision(edit self, decision: Decision) -> Finding? {
  spec month = decision.month
  spec used_before = (old self).credits_used(month, decision.identity)
  spec was_entitled = decision.verdict == :gifted
    or was_granted((old self).log(month), decision.identity, decision.article, :credit)
    or used_before < old @allowance

  claim (result == :extra) == (decision.verdict != :refused and not was_entitled)
  claim (result == :needless_refusal) == (decision.verdict == :refused and was_entitled)
  claim @extras == if result == :extra { old @extras + [decision] } else { old @extras }
  claim @needless_refusals
    == old @needless_refusals + if result == :needless_refusal { 1 } else { 0 }

  // No read takes a reader beyond the allowance without being counted.
  claim result == :extra or @credits_used(month, decision.identity) <= max(used_before, @allowance)

  claim if decision.verdict.payment() is some(payment) {
    @has_learned_only(
      month,
      :grant(Grant { identity: decision.identity, article: decision.article, payment }),
      old self,
    )
  } else {
    every each: Month { @log(each) == (old self).log(each) }
  }

  Decision { identity, article, verdict, .. } = decision
  edit ledger = @ledgers.get_or_insert(decision.month, Ledger())
  informed = access.decide(ledger, @allowance, identity, article, is_gift: verdict == :gifted)
  if verdict.payment() is some(payment) { ledger.add(:grant(Grant { identity, article, payment })) }

  if verdict != :refused and informed == :refused {
    @extras.push(decision)
    :extra
  } else if verdict == :refused and informed != :refused {
    @needless_refusals += 1
    :needless_refusal
  } else {
    none
  }
}

pub fn Audit.see_sign_in(edit self, month: Month, browser: Identity, account: Identity) {
  claim @has_learned_only(month, :sign_in(browser, account), old self)
  claim identical(self, Audit { ..old self, ledgers: @ledgers })

  @ledgers.get_or_insert(month, Ledger()).add(:sign_in(browser, account))
}
