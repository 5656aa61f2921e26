// Measures what answering locally costs, by comparing each decision with that of an observer who
// hears of everything at once. No node can see the observer.
import ./access { Verdict }
import ./history { Article }
import ./ledger { Ledger }
import ./months { Month }
import ./network { Region }
import ./readers { Identity }
import ./records { Grant }

pub data Decision {
  region: Region,
  month: Month,
  identity: Identity,
  article: Article,
  verdict: Verdict,
  is_during_split: Bool,
}

pub type Finding = extra | needless_refusal

pub type Audit {
  allowance: Size,
  ledgers: Map<Month, Ledger> = Map(),
  pub readonly extras: List<Decision> = [],
  pub readonly needless_refusals: Int = 0,
}

pub fn Audit.new(allowance: Size) -> Audit { Audit { allowance } }

// Returns none if the observer would also have opened the article, or also have refused it.
pub fn Audit.see_decision(edit self, decision: Decision) -> Finding? {
  Decision { identity, article, verdict, .. } = decision
  edit ledger = @ledgers.get_or_insert(decision.month, Ledger())
  informed = access.decide(ledger, @allowance, identity, article, is_gift: verdict == :gifted)
  if verdict.payment() is some(payment) { ledger.add(:grant(Grant { identity, article, payment })) }

  if verdict != :refused and informed == :refused {
    @extras.push(decision)
    :extra
  } else if verdict == :refused and informed != :refused {
    @needless_refusals += 1
    :needless_refusal
  } else {
    none
  }
}

pub fn Audit.see_sign_in(edit self, month: Month, browser: Identity, account: Identity) {
  @ledgers.get_or_insert(month, Ledger()).add(:sign_in(browser, account))
}
