// The rule that decides one read, from what one ledger knows.
import ./gift_links { LinkName, Terms }
import ./history { Article, Payment }
import ./ledger { Ledger }
import ./months { Month }
import ./readers { Identity }
import ./records { Grant, LinkUse }

// A reader's link lasts for its own month and the next.
const link_months = 2

pub type Verdict = charged | reopened | gifted | refused

// How the grant is paid for, if this verdict makes one.
pub fn Verdict.payment(self) -> Payment? {
  match self {
    :charged => :credit
    :gifted => :gift
    :reopened | :refused => none
  }
}

pub type LinkProblem = invalid | expired | own | full

// A link that works names the one on which the reader takes a place, if they need one.
pub type LinkStatus = absent | ignored(LinkProblem) | works(place: LinkName?)

pub data Answer { verdict: Verdict, link: LinkStatus }

// Judges a link whose signature is good. The ledger is that of `month`.
pub fn judge_link(
  ledger: Ledger,
  month: Month,
  places: Size,
  identity: Identity,
  article: Article,
  terms: Terms?,
) -> LinkStatus {
  given = terms else return :works(none)
  if month >= given.month + link_months {
    :ignored(:expired)
  } else if ledger.is_same_reader(identity, given.giver) {
    :ignored(:own)
  } else if ledger.is_gifted(identity, article) {
    :works(none)
  } else if ledger.places_taken(given.name) < places {
    :works(given.name)
  } else {
    :ignored(:full)
  }
}

pub fn decide(
  ledger: Ledger,
  allowance: Size,
  identity: Identity,
  article: Article,
  link: LinkStatus,
) -> Verdict {
  if link is :works(_) {
    :gifted
  } else if ledger.can_read(identity, article) {
    :reopened
  } else if ledger.credits_used(identity) < allowance {
    :charged
  } else {
    :refused
  }
}

pub fn write_down(edit ledger: Ledger, identity: Identity, article: Article, answer: Answer) {
  claim if answer.verdict == :charged and not (old ledger).can_read(identity, article) {
    ledger.credits_used(identity) == (old ledger).credits_used(identity) + 1
  } else {
    ledger.credits_used(identity) <= (old ledger).credits_used(identity)
  }

  // Nobody is joined, and only this reader gains anything: this article, on the verdict's terms.
  claim every a: Identity, b: Identity {
    ledger.is_same_reader(a, b) == (old ledger).is_same_reader(a, b)
  }

  claim every who: Identity, what: Article {
    is_this_read = what == article and (old ledger).is_same_reader(who, identity)
    is_opened = is_this_read and answer.verdict is :charged | :gifted
    is_gift = is_this_read and answer.verdict == :gifted
    ledger.can_read(who, what) == ((old ledger).can_read(who, what) or is_opened)
      and ledger.is_free(who, what) == ((old ledger).is_free(who, what) or is_gift)
      and ledger.is_gifted(who, what) == ((old ledger).is_gifted(who, what) or is_gift)
  }

  claim ledger.covers(old ledger) and (old ledger).log().is_prefix_of(ledger.log())

  if answer.verdict.payment() is some(payment) {
    ledger.add(:grant(Grant { identity, article, payment }))
  }

  if answer.link is :works(some(link)) {
    ledger.add(:link_use(LinkUse { identity, link, role: :guest }))
  }
}

// A merge can put a reader over the limit, which leaves them with none, and owing nothing.
pub fn credits_left(ledger: Ledger, allowance: Size, identity: Identity) -> Size {
  claim result == max(allowance - ledger.charged(identity).size, 0)

  max(allowance - ledger.credits_used(identity), 0)
}
