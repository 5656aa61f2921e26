// The rule that decides one request, from what one ledger knows.
import ./history { Article, Payment }
import ./ledger { Ledger }
import ./readers { Identity }

pub type Verdict = charged | reopened | gifted | refused

// How the grant is paid for, if this verdict makes one.
pub fn Verdict.payment(self) -> Payment? {
  match self {
    :charged => :credit
    :gifted => :gift
    :reopened | :refused => none
  }
}

pub fn decide(
  ledger: Ledger,
  allowance: Size,
  identity: Identity,
  article: Article,
  is_gift: Bool,
) -> Verdict {
  if is_gift {
    :gifted
  } else if ledger.can_read(identity, article) {
    :reopened
  } else if ledger.credits_used(identity) < allowance {
    :charged
  } else {
    :refused
  }
}

// A merge can put a reader over the limit, which leaves them with none, and owing nothing.
pub fn credits_left(ledger: Ledger, allowance: Size, identity: Identity) -> Size {
  claim result == max(allowance - ledger.charged(identity).size, 0)

  max(allowance - ledger.credits_used(identity), 0)
}
