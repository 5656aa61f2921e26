// Why ledgers agree once each has taken in the other's log, whatever order their own logs are in.
part of ledger

pub proof fn ledgers_agree(east: Ledger, west: Ledger, identity: Identity) {
  require every record in east.log() { west.knows(record) }
  require every record in west.log() { east.knows(record) }

  claim every article: Article {
    east.can_read(identity, article) == west.can_read(identity, article)
  }

  claim east.credits_used(identity) == west.credits_used(identity)
  claim east.agrees_on(identity, west)

  knowing_the_log_is_enough(east, west)
  knowing_the_log_is_enough(west, east)
  prove east.charged(identity) == west.charged(identity)
}

pub proof fn ledgers_agree_on_giving(east: Ledger, west: Ledger, giver: Identity, link: LinkName) {
  require east.covers(west), west.covers(east)

  claim east.links_made(giver) == west.links_made(giver)
  claim east.places_taken(link) == west.places_taken(link)

  prove east.links_by(giver) == west.links_by(giver)

  every_guest_is_counted(east, west, link)
  every_guest_is_counted(west, east, link)  // So neither count is above the other.
}

// The two may know one reader by different leaders.
proof fn every_guest_is_counted(east: Ledger, west: Ledger, link: LinkName) {
  require east.covers(west), west.covers(east)

  claim east.places_taken(link) <= west.places_taken(link)

  pigeonhole(east.guests_of(link).keys(), who => west.leader(who), west.guests_of(link).keys())
}

// A ledger holds nothing beyond what its log implies.
pub proof fn knowing_the_log_is_enough(ledger: Ledger, other: Ledger) {
  require every record in other.log() { ledger.knows(record) }

  claim ledger.covers(other)

  knows_what_follows(ledger, other.log())
}

proof fn knows_what_follows(ledger: Ledger, log: [Record]) {
  require every record in log { ledger.knows(record) }

  claim every a: Identity, b: Identity {
    if are_joined(log, a, b) { ledger.is_same_reader(a, b) }
  }

  claim every identity: Identity, article: Article {
    if was_opened(log, identity, article) { ledger.can_read(identity, article) }
  }

  claim every identity: Identity, article: Article {
    if was_made_free(log, identity, article) { ledger.is_free(identity, article) }
  }

  claim every identity: Identity, article: Article {
    if was_gifted(log, identity, article) { ledger.is_gifted(identity, article) }
  }

  claim every identity: Identity, link: LinkName, role: Role {
    if took_role(log, identity, link, role) { ledger.has_role(identity, link, role) }
  }

  if log.size > 0 { knows_what_follows(ledger, log[..log.size - 1]) }
}

// What one change kept and the next keeps is still there after both.
pub proof fn covering_carries_on(last: Ledger, middle: Ledger, first: Ledger) {
  require last.covers(middle), middle.covers(first)

  claim last.covers(first)
}
