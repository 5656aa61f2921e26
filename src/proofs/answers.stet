// What the claims about logs mean for the answers that a reader gets.
part of node

// Every method of a node leaves it continuing what it was, so this covers any that's added later.
pub proof fn nothing_is_taken_back(before: Node, after: Node) {
  require after.continues(before), after.month == before.month

  claim after.current().covers(before.current())

  a_longer_log_implies_more(before.log(before.month), after.log(before.month))
}

// This holds of each month that both keep, however far apart their clocks are.
pub proof fn nodes_agree_on_a_month(east: Node, west: Node, month: Month, identity: Identity) {
  require east.has_heard_from(west), west.has_heard_from(east)
  require east.ledgers.has(month), west.ledgers.has(month)

  claim east.ledgers[month].agrees_on(identity, west.ledgers[month])
  claim east.ledgers[month].credits_used(identity) == west.ledgers[month].credits_used(identity)

  ledgers_agree(east.ledgers[month], west.ledgers[month], identity)
}

pub proof fn nodes_agree_on_giving(
  east: Node,
  west: Node,
  month: Month,
  giver: Identity,
  link: LinkName,
) {
  require east.has_heard_from(west), west.has_heard_from(east)
  require east.ledgers.has(month), west.ledgers.has(month)

  claim east.ledgers[month].links_made(giver) == west.ledgers[month].links_made(giver)
  claim east.ledgers[month].places_taken(link) == west.ledgers[month].places_taken(link)

  knowing_the_log_is_enough(east.ledgers[month], west.ledgers[month])
  knowing_the_log_is_enough(west.ledgers[month], east.ledgers[month])
  ledgers_agree_on_giving(east.ledgers[month], west.ledgers[month], giver, link)
}

proof fn nodes_agree_on_a_link(east: Node, west: Node, visit: Visit, via: GiftLink?) {
  require east.has_heard_from(west), west.has_heard_from(east)
  require east.policy == west.policy, east.month == west.month

  claim east.link_status(visit, via) == west.link_status(visit, via)

  nodes_agree_on_a_month(east, west, east.month, visit.identity)
  nodes_agree_on_a_month(east, west, east.month, visit.account else visit.identity)
  if via?.terms is some(terms) {
    nodes_agree_on_giving(east, west, east.month, terms.giver, terms.name)
  }
}

// A claim can't call `read`, which edits, so this function makes the calls. It's never run.
pub fn nodes_give_the_same_answer(
  take east: Node,
  take west: Node,
  visit: Visit,
  via: GiftLink?,
) -> Bool {
  proved require east.has_heard_from(west) and west.has_heard_from(east)
  proved require east.policy == west.policy and east.month == west.month

  claim result

  spec account = visit.account else visit.identity
  proof nodes_agree_on_a_month(east, west, east.month, visit.identity)
  proof nodes_agree_on_a_month(east, west, east.month, account)
  proof pools_are_charged_alike(
    east.ledgers[east.month],
    west.ledgers[west.month],
    visit.identity,
    account,
  )
  proof nodes_agree_on_a_link(east, west, visit, via)
  east.credits_left(visit.identity) == west.credits_left(visit.identity)
    and east.read(visit, via) == west.read(visit, via)
}

// The reader is left with just what they'd have had with no link. This is never run either.
pub fn an_expired_or_own_link_gains_nothing(
  node: Node,
  visit: Visit,
  link: GiftLink,
  terms: Terms,
) -> ProofOnly<Bool> {
  proved require link.terms == terms
  proved require node.month >= terms.month + 2
    or node.current().is_either(terms.giver, visit.identity, visit.account else visit.identity)

  claim result

  var with_link = copy node, without_link = copy node
  verdict = with_link.read(visit, link).verdict
  plain_verdict = without_link.read(visit).verdict

  // Both reads write down the same thing, which depends only on the verdict.
  prove verdict == plain_verdict and verdict != :gifted
  proof_only(
    verdict == plain_verdict
      and verdict != :gifted
      and with_link.log(node.month) == without_link.log(node.month)
  )
}
