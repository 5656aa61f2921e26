// All that a region knows about one month: a log of records, and an index that answers from them.
part proofs/agreement, proofs/joining

import ./gift_links { LinkName }
import ./history { Article, History }
import ./journal { Journal }
import ./link_index { LinkIndex }
import ./readers { Identity, Readers }
import ./records {
  Grant, LinkUse, Record, Role, are_joined, took_role, was_gifted, was_made_free, was_opened,
}

pub type Ledger {
  pub readonly journal: Journal,
  readers: Readers,
  histories: Map<Identity, History>,  // Each is kept under its reader's leader.
  givers: LinkIndex,
  guests: LinkIndex,
}
  // The index says exactly what the log does.
  claim every a: Identity, b: Identity { @is_same_reader(a, b) == are_joined(@log(), a, b) }
  claim every identity: Identity, article: Article {
    @can_read(identity, article) == was_opened(@log(), identity, article)
  }
  claim every identity: Identity, article: Article {
    @is_free(identity, article) == was_made_free(@log(), identity, article)
  }
  claim every identity: Identity, article: Article {
    @is_gifted(identity, article) == was_gifted(@log(), identity, article)
  }
  claim every identity: Identity, link: LinkName, role: Role {
    @has_role(identity, link, role) == took_role(@log(), identity, link, role)
  }
  // Joined names hold one place between them.
  claim every identity: Identity, link: LinkName {
    if @guests.has(identity, link) { @readers.leader(identity) == identity }
  }

pub spec fn Ledger.log(self) -> [Record] { @journal.records() }

pub fn Ledger.new() -> Ledger {
  claim result.log().is_empty()

  Ledger {
    journal: Journal(),
    readers: Readers(),
    histories: Map(),
    givers: LinkIndex(),
    guests: LinkIndex(),
  }
}

// Rebuilds the index from a log, as after a crash. Every record keeps its position, and is still
// shared with any news that's on its way.
pub fn Ledger.replay(journal: Journal) -> Ledger {
  claim result.log() == journal.records()

  var ledger = Ledger()
  for at, version in journal.versions() {
    invariant ledger.log() == journal.records()[..at]

    ledger.advance(version)
  }

  ledger
}

// One identity that stands for the whole reader. Another region may choose a different one.
pub fn Ledger.leader(self, identity: Identity) -> Identity { @readers.leader(identity) }

pub fn Ledger.is_same_reader(self, a: Identity, b: Identity) -> Bool {
  @readers.leader(a) == @readers.leader(b)
}

pub spec fn Ledger.is_either(self, who: Identity, a: Identity, b: Identity) -> Bool {
  @is_same_reader(who, a) or @is_same_reader(who, b)
}

pub fn Ledger.can_read(self, identity: Identity, article: Article) -> Bool {
  @histories.get(@readers.leader(identity)) is some(history) and history.has(article)
}

pub fn Ledger.is_gifted(self, identity: Identity, article: Article) -> Bool {
  @histories.get(@readers.leader(identity)) is some(history) and history.gifted.has(article)
}

// Whether the reader has the article for no credit, by a gift or a refund.
pub fn Ledger.is_free(self, identity: Identity, article: Article) -> Bool {
  @histories.get(@readers.leader(identity)) is some(history) and history.is_free(article)
}

// The articles that have used one of the reader's credits.
pub fn Ledger.charged(self, identity: Identity) -> Set<Article> {
  claim every article: Article {
    result.has(article) == (@can_read(identity, article) and not @is_free(identity, article))
  }

  if @histories.get(@readers.leader(identity)) is some(history) { history.charged } else { Set() }
}

// The articles that would have used a credit, if the two were one reader.
pub spec fn Ledger.charged_together(self, a: Identity, b: Identity) -> SpecSet<Article> {
  SpecSet.of(@charged(a).keys())
    .union(SpecSet.of(@charged(b).keys()))
    .filter(article => not (@is_free(a, article) or @is_free(b, article)))
}

pub fn Ledger.credits_used(self, identity: Identity) -> Size {
  claim result == @charged(identity).size

  if @histories.get(@readers.leader(identity)) is some(history) {
    history.credits_used()
  } else {
    0
  }
}

pub fn Ledger.gift_count(self, identity: Identity) -> Size {
  @histories.get(@readers.leader(identity))?.gifted.size else 0
}

pub fn Ledger.has_role(self, identity: Identity, link: LinkName, role: Role) -> Bool {
  match role {
    :giver => @givers.has(@readers.leader(identity), link)
    :guest => @guests.has(@readers.leader(identity), link)
  }
}

// The links that the reader has made, under any of their names.
pub fn Ledger.links_by(self, identity: Identity) -> Set<LinkName> {
  claim every link: LinkName { result.has(link) == @has_role(identity, link, :giver) }

  @givers.links_of(@readers.leader(identity))
}

// The links that the two have made between them.
pub spec fn Ledger.links_together(self, a: Identity, b: Identity) -> SpecSet<LinkName> {
  SpecSet.of(@links_by(a).keys()).union(SpecSet.of(@links_by(b).keys()))
}

// One name for each reader who holds a place on the link.
fn Ledger.guests_of(self, link: LinkName) -> Set<Identity> {
  claim every who: Identity {
    result.has(who) == (@leader(who) == who and @has_role(who, link, :guest))
  }

  @guests.readers_of(link)
}

pub fn Ledger.links_made(self, identity: Identity) -> Size {
  claim result == @links_by(identity).size

  @givers.link_count(@readers.leader(identity))
}

pub fn Ledger.places_taken(self, link: LinkName) -> Size {
  claim result == @guests_of(link).size

  @guests.reader_count(link)
}

pub fn Ledger.links_with_guests(self) -> List<LinkName> { @guests.links() }

// The places that would be taken, if the two were one reader.
pub spec fn Ledger.places_if_joined(self, link: LinkName, a: Identity, b: Identity) -> Int {
  frees_one =
    not @is_same_reader(a, b) and @has_role(a, link, :guest) and @has_role(b, link, :guest)
  @places_taken(link) - if frees_one { 1 } else { 0 }
}

// The places that would be taken, if the record was added.
pub spec fn Ledger.places_after(self, link: LinkName, record: Record) -> Int {
  match record {
    :sign_in(browser, account) => @places_if_joined(link, browser, account)
    :link_use(used) if used.link == link and used.role == :guest and not @knows(record) =>
      @places_taken(link) + 1
    else => @places_taken(link)
  }
}

// Whether the record would add nothing. It needn't be in the log, if others there imply it.
pub fn Ledger.knows(self, record: Record) -> Bool {
  match record {
    :grant(grant) => match grant.payment {
      :credit => @can_read(grant.identity, grant.article)
      :refund => @is_free(grant.identity, grant.article)
      :gift => @is_gifted(grant.identity, grant.article)
    }
    :sign_in(browser, account) => @is_same_reader(browser, account)
    :link_use(used) => @has_role(used.identity, used.link, used.role)
  }
}

// Whether every article, refund, gift, sign-in, link and place that `other` knows of is known here.
pub spec fn Ledger.covers(self, other: Ledger) -> Bool {
  (every a: Identity, b: Identity {
    if other.is_same_reader(a, b) { @is_same_reader(a, b) }
  })
    and (every identity: Identity, article: Article {
      if other.can_read(identity, article) { @can_read(identity, article) }
    })
    and (every identity: Identity, article: Article {
      if other.is_free(identity, article) { @is_free(identity, article) }
    })
    and (every identity: Identity, article: Article {
      if other.is_gifted(identity, article) { @is_gifted(identity, article) }
    })
    and (every identity: Identity, link: LinkName, role: Role {
      if other.has_role(identity, link, role) { @has_role(identity, link, role) }
    })
}

// Whether `who` has just the names, articles, refunds, gifts, links and places that `a` and `b` had
// between them `before`.
pub spec fn Ledger.pools(self, who: Identity, before: Ledger, a: Identity, b: Identity) -> Bool {
  (every name: Identity {
    @is_same_reader(who, name) == (before.is_same_reader(a, name) or before.is_same_reader(b, name))
  })
    and (every article: Article {
      @can_read(who, article) == (before.can_read(a, article) or before.can_read(b, article))
    })
    and (every article: Article {
      @is_free(who, article) == (before.is_free(a, article) or before.is_free(b, article))
    })
    and (every article: Article {
      @is_gifted(who, article) == (before.is_gifted(a, article) or before.is_gifted(b, article))
    })
    and (every link: LinkName, role: Role {
      @has_role(who, link, role)
        == (before.has_role(a, link, role) or before.has_role(b, link, role))
    })
}

// Whether `who` has the same names, articles, refunds, gifts, links and places in both.
pub spec fn Ledger.agrees_on(self, who: Identity, other: Ledger) -> Bool {
  @pools(who, other, who, who)
}

// Takes in records from elsewhere, which may be repeats and may come in any order.
pub fn Ledger.merge(edit self, records: [Record]) {
  claim @covers(old self) and (old self).log().is_prefix_of(@log())
  claim every record in records { @knows(record) }

  // No record is made up.
  claim every record in @log() { (old self).log().has(record) or records.has(record) }

  for record in records { @add(record) }
}

pub fn Ledger.add(edit self, record: Record) {
  // A repeat changes nothing.
  claim if (old self).knows(record) {
    identical(self, old self)
  } else {
    @log() == (old self).log() + [record]
  }

  claim @knows(record)
  claim @covers(old self)
  claim every link: LinkName { @places_taken(link) == (old self).places_after(link, record) }

  if @knows(record) { return }
  var longer = @journal  // A copy of a journal shares its records, so this is cheap.
  longer.push(record)
  @advance(longer)
}

// Moves on to a journal that has one more record, and brings the index up to date with that record.
// It takes the journal, and doesn't push the record itself, so that `replay` can pass one whose
// records are shared. If each restart made its own copy, news on its way would keep them all alive.
fn Ledger.advance(edit self, take longer: Journal) {
  proved require longer.size > 0 and longer.records() == @log() + [longer.last()]

  claim @log() == (old longer).records()
  claim @knows((old longer).last())
  claim every link: LinkName {
    @places_taken(link) == (old self).places_after(link, (old longer).last())
  }

  match longer.last() {
    :grant(grant) => {
      edit history = @histories.get_or_insert(@readers.leader(grant.identity), History())
      history.add(grant.article, grant.payment)
    }
    :sign_in(browser, account) => if not @is_same_reader(browser, account) {
      join = @readers.join(browser, account)
      absorbed = @histories.swap_remove(join.absorbed) else History()
      @histories.get_or_insert(join.kept, History()).absorb(absorbed)
      @givers.follow(join)
      @guests.follow(join)
    }
    :link_use(used) => {
      reader = @readers.leader(used.identity)
      match used.role {
        :giver => @givers.add(reader, used.link)
        :guest => @guests.add(reader, used.link)
      }
    }
  }

  @journal = longer
}
