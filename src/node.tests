import ./access { Verdict }
import ./records { Grant }
import ./test_helpers/newspaper { january, new_node }

fn Node.read_by(edit self, identity: Str, article: Str, link: GiftLink? = none) -> Verdict {
  @read(Visit { identity: Identity(identity), article: Article(article) }, link).verdict
}

test "a reader gets their allowance, and can reopen those articles after it's gone" {
  var node = new_node()
  expect node.read_by("ann", "tides") == :charged
  expect node.read_by("ann", "tides") == :reopened
  expect node.credits_left(Identity("ann")) == 1
  expect node.read_by("ann", "vote") == :charged
  expect node.read_by("ann", "opera") == :refused
  expect node.read_by("ann", "tides") == :reopened
  expect node.read_by("bob", "opera") == :charged
}

test "a gift link from another region works with no credits left, for its own article only" {
  var node = new_node()
  link = new_node().make_gift_link(Article("opera"))
  _ = node.read_by("ann", "tides")
  _ = node.read_by("ann", "vote")
  expect node.read_by("ann", "chess", link) == :refused
  expect node.read_by("ann", "opera", link) == :gifted
  expect node.read_by("ann", "opera") == :reopened
}

test "a gift gives back the credit that its article had used" {
  var node = new_node()
  _ = node.read_by("ann", "tides")
  expect node.read_by("ann", "tides", node.make_gift_link(Article("tides"))) == :gifted
  expect node.credits_left(Identity("ann")) == 2
}

test "a sign-in that puts a reader over the limit takes nothing back" {
  var node = new_node()
  for article in ["tides", "vote"] { _ = node.read_by("anon-1", article) }
  for article in ["vote", "opera"] { _ = node.read_by("ann", article) }
  node.sign_in(Identity("anon-1"), Identity("ann"))

  expect node.current().credits_used(Identity("ann")) == 3
  expect node.credits_left(Identity("ann")) == 0
  for article in ["tides", "vote", "opera"] { expect node.read_by("ann", article) == :reopened }
  expect node.read_by("anon-1", "chess") == :refused
}

test "one reader's gift and sign-in do nothing for another" {
  var node = new_node()
  for article in ["tides", "vote"] { _ = node.read_by("bob", article) }
  _ = node.read_by("anon-1", "opera", node.make_gift_link(Article("opera")))
  node.sign_in(Identity("anon-1"), Identity("ann"))

  expect node.read_by("ann", "opera") == :reopened and node.credits_left(Identity("ann")) == 2
  expect node.read_by("bob", "opera") == :refused
}

fn Node.read_as_ann(edit self, browser: Str, article: Str, link: GiftLink? = none) -> Verdict {
  visit = Visit { identity: Identity(browser), article: Article(article), account: Identity("ann") }
  @read(visit, link).verdict
}

test "a signed-in browser shares its account's allowance, at a node that saw no sign-in" {
  var node = new_node()
  for article in ["tides", "vote"] { _ = node.read_by("ann", article) }
  expect node.read_as_ann("anon-1", "tides") == :reopened
  expect node.read_as_ann("anon-2", "opera") == :refused
}

test "a signed-in browser's read is a sign-in and then a read, whatever the verdict" {
  var node = new_node()
  for article in ["tides", "vote"].first_items(each(0..=2)) { _ = node.read_by("ann", article) }
  (article, link) = (each("tides", "opera"), node.make_gift_link(Article(each("opera", "chess"))))

  var expected = copy node
  expected.sign_in(Identity("anon-1"), Identity("ann"))
  expect node.read_as_ann("anon-1", article, link) == expected.read_by("anon-1", article, link)
  expect node == expected
}

test "a browser's join is written down once, however often it reads" {
  var node = new_node()
  for _ in 0..3 { _ = node.read_as_ann("anon-1", "tides") }
  expect node.current().journal.since(0)
    == [:sign_in(Identity("anon-1"), Identity("ann")), charge("anon-1", "tides")]
}

test "a browser's gift gives its account a credit back before the read is decided" {
  var node = new_node()
  for article in ["tides", "vote"] { _ = node.read_by("ann", article) }
  _ = node.read_by("anon-1", "tides", node.make_gift_link(Article("tides")))
  expect node.read_as_ann("anon-1", "opera") == :charged
  expect node.current().credits_used(Identity("ann")) == 2
}

fn charge(identity: Str, article: Str) -> Record {
  :grant(Grant { identity: Identity(identity), article: Article(article), payment: :credit })
}

test "a merge that puts a reader over the limit takes nothing back" {
  var node = new_node()
  for article in ["tides", "vote"] { _ = node.read_by("ann", article) }
  node.merge(january, [charge("ann", "vote"), charge("ann", "opera")])

  expect node.current().credits_used(Identity("ann")) == 3
  for article in ["tides", "vote", "opera"] { expect node.read_by("ann", article) == :reopened }
  expect node.read_by("ann", "chess") == :refused
}

test "a late read or sign-in from January uses none of February's credits" {
  var node = new_node()
  node.set_clock(january + 1)
  _ = node.read_by("anon-1", "opera")
  node.merge(january, [charge("ann", "tides"), :sign_in(Identity("anon-1"), Identity("ann"))])

  expect node.credits_left(Identity("ann")) == 2
  expect node.read_by("ann", "tides") == :charged
}

test "a record from a clock that's ahead waits for its month" {
  var node = new_node()
  node.merge(january + 1, [charge("ann", "tides")])
  node.merge(january + 9000, [charge("ann", "vote")])
  expect node.month == january and node.credits_left(Identity("ann")) == 2

  node.set_clock(january + 1)
  expect node.credits_left(Identity("ann")) == 1
}

test "January is dropped in March, and neither a late record nor a wrong clock brings it back" {
  var node = new_node()
  _ = node.read_by("ann", "tides")
  node.set_clock(january + 1)
  expect node.ledgers.has(january)

  node.set_clock(january + 2)
  node.merge(january, [charge("ann", "vote")])
  node.set_clock(january)
  expect node.month == january + 2 and not node.ledgers.has(january)
}

test "a restart keeps the month, and every grant, gift and sign-in" {
  var node = new_node()
  node.merge(january + 1, [charge("ann", "chess")])
  _ = node.read_by("anon-1", "tides")
  _ = node.read_by("ann", "vote", node.make_gift_link(Article("vote")))
  node.sign_in(Identity("anon-1"), Identity("ann"))

  var restarted = Node.restart(node.policy, node.disk())
  expect restarted == node
  for article in ["tides", "vote"] { expect restarted.read_by("ann", article) == :reopened }
  expect restarted.credits_left(Identity("ann")) == 1
}

fn Node.give_tides(edit self, identity: Str, name: Str, account: Identity? = none) -> GiveOutcome {
  @give(Visit { identity: Identity(identity), article: Article("tides"), account }, LinkName(name))
}

test "a reader makes so many links a month, to articles that they have, for no credit" {
  var node = new_node()
  for month in january..january + 2 {
    node.set_clock(month)
    expect node.give_tides("ann", "early-{month}") == :not_opened
    _ = node.read_by("ann", "tides")
    for name in ["pass", "spare"] { expect node.give_tides("ann", "{name}-{month}") is :made(_) }
    expect node.give_tides("ann", "third-{month}") == :refused
    expect node.credits_left(Identity("ann")) == 1
  }
}

test "a browser gives only when it's signed in, and then in its account's name" {
  var node = new_node()
  _ = node.read_by("anon-1", "tides")
  expect node.give_tides(each("anon-1", "anon-2"), "stray") == :not_signed_in

  :made(link) = node.give_tides("anon-1", "pass", Identity("ann")) else panic("it wasn't made")
  expect link.terms == Terms { name: LinkName("pass"), giver: Identity("ann"), month: january }
  expect node.current().links_made(Identity("ann")) == 1
}

test "a browser's join stands even if no link is made" {
  var node = new_node()
  expect node.give_tides("anon-1", "pass", Identity("ann")) == :not_opened
  expect node.current().journal.since(0) == [:sign_in(Identity("anon-1"), Identity("ann"))]
}

// It's made at a node that no other has heard from.
fn link_from_ann(name: Str, month: Month = january) -> GiftLink {
  var node = new_node()
  node.set_clock(month)
  _ = node.read_by("ann", "tides")
  :made(link) = node.give_tides("ann", name) else panic("it wasn't made")
  link
}

fn Node.follow(edit self, identity: Str, link: GiftLink) -> Answer {
  @read(Visit { identity: Identity(identity), article: Article("tides") }, link)
}

test "a link has so many places each month, and a join frees one" {
  var node = new_node()
  link = link_from_ann("pass")
  for month in january..january + 2 {
    node.set_clock(month)
    for reader in ["bob", "anon-1"] { expect node.read_by(reader, "tides", link) == :gifted }
    expect node.follow("cleo", link) == Answer { verdict: :charged, link: :ignored(:full) }

    node.sign_in(Identity("anon-1"), Identity("bob"))
    expect node.follow("cleo", link) == Answer { verdict: :gifted, link: :works(LinkName("pass")) }
    expect node.credits_left(Identity("cleo")) == 2
  }
}

test "a reader who has the gift takes no place, even on another link or a full one" {
  var node = new_node()
  for reader in ["bob", "cleo"] { _ = node.follow(reader, link_from_ann("pass")) }

  before = copy node
  expect node.follow("bob", link_from_ann(each("pass", "spare")))
    == Answer { verdict: :gifted, link: :works(none) }
  expect node == before
}

test "a giver's own link returns no credit, under any of their names" {
  var node = new_node()
  link = link_from_ann("pass")
  expect node.follow("ann", link) == Answer { verdict: :charged, link: :ignored(:own) }
  expect node.read_as_ann("anon-1", "tides", link) == :reopened
  expect node.credits_left(Identity("ann")) == 1
}

test "a link works in any month up to the one after its own, and has then expired for everyone" {
  var node = new_node()
  link = link_from_ann("pass", january + 5)
  for month in january..=january + 6 {
    node.set_clock(month)
    expect node.read_by("bob", "tides", link) == :gifted
  }

  node.set_clock(each(january + 7, 10_000 * 12 - 1))
  expect node.follow(each("ann", "bob"), link)
    == Answer { verdict: :charged, link: :ignored(:expired) }
}

fn Node.refund_tides(edit self, identity: Str, account: Identity? = none) -> RefundOutcome {
  @refund(Visit { identity: Identity(identity), article: Article("tides"), account })
}

test "a refunded credit can be spent at once, and its article still opens for free" {
  var node = new_node()
  for article in ["tides", "vote"] { _ = node.read_by("ann", article) }
  expect node.refund_tides("ann") == :refunded
  expect node.read_by("ann", "tides") == :reopened
  expect node.refund_tides("ann") == :not_charged
  expect node.read_by("ann", "opera") == :charged
  expect node.read_by("ann", "chess") == :refused
  expect node.read_by("ann", "tides") == :reopened
  expect Node.restart(node.policy, node.disk()) == node
}

test "a refund of a gift, of last month's article or of someone else's changes nothing" {
  var node = new_node()
  _ = node.read_by("ann", "tides")
  node.set_clock(january + 1)
  _ = node.read_by("bob", "tides", node.make_gift_link(Article("tides")))
  _ = node.read_by("dev", "tides")

  before = copy node
  expect node.refund_tides(each("ann", "bob", "cleo")) == :not_charged
  expect node == before
}

test "a signed-in browser has its account's charge refunded, and nobody else's" {
  var node = new_node()
  for reader in ["ann", "bob"] { _ = node.read_by(reader, "tides") }
  expect node.refund_tides("anon-1", Identity("ann")) == :refunded
  expect node.credits_left(Identity("ann")) == 2 and node.credits_left(Identity("bob")) == 1
}

test "a browser's join stands even if nothing is refunded" {
  var node = new_node()
  expect node.refund_tides("anon-1", Identity("ann")) == :not_charged
  expect node.current().journal.since(0) == [:sign_in(Identity("anon-1"), Identity("ann"))]
}

test "a refunded article can be given, and a link to it takes a place and returns no second credit" {
  var node = new_node()
  for article in ["tides", "vote"] { _ = node.read_by("bob", article) }
  _ = node.refund_tides("bob")
  expect node.give_tides("bob", "spare") is :made(_)
  expect node.follow("bob", link_from_ann("pass"))
    == Answer { verdict: :gifted, link: :works(LinkName("pass")) }
  expect node.credits_left(Identity("bob")) == 1
}
