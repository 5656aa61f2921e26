import random
import ./history { Article }
import ./ledger { Ledger }
import ./readers { Identity }
import ./slow_models/model
import ./test_helpers/newspaper { january, new_cluster }
import ./test_helpers/samples { Account, Browser, SampleRecord, Story, Visitor, pick, visitors }

test "a record is passed on by a region that heard it, after its own has crashed" {
  var cluster = new_cluster(1)
  cluster.split([[2]])
  _ = cluster.read(0, Visit { identity: Identity("ann"), article: Article("tides") })
  for _ in 0..2 { cluster.tick() }
  expect cluster.running(2).credits_left(Identity("ann")) == 2

  cluster.crash(0)
  cluster.heal()
  for _ in 0..2 { cluster.tick() }
  expect cluster.running(2).credits_left(Identity("ann")) == 1
}

test "a region that's down at the turn of the month restarts in the new one" {
  var cluster = new_cluster(1)
  cluster.crash(0)
  cluster.set_clock(0, january + 1)
  cluster.restart(0)
  expect cluster.running(0).month == january + 1
}

test "news that answers an ask from before a crash leaves no gap" {
  var cluster = new_cluster(1)
  cluster.split([[2]])
  _ = cluster.read(0, Visit { identity: Identity("ann"), article: Article("tides") })
  for _ in 0..2 { cluster.tick() }
  _ = cluster.read(0, Visit { identity: Identity("ann"), article: Article("vote") })
  cluster.tick()  // The second record is now on its way, without the first.

  crashed = each(0, 1)
  cluster.crash(crashed)
  cluster.restart(crashed)
  expect cluster.running(1).credits_left(Identity("ann")) == 1
  cluster.tick()
  expect cluster.running(1).current().journal == cluster.running(0).current().journal
}

// What really happened in each month, what each region has let each visitor read, and who is signed
// in.
type Witness {
  records: Map<Month, List<SampleRecord>> = Map(),
  shown: Set<(Region, Month, Visitor, Story)> = Set(),
  accounts: Map<Browser, Account> = Map(),
}

fn Witness.read(
  edit self,
  edit cluster: Cluster,
  region: Region,
  visitor: Visitor,
  story: Story,
  is_gift: Bool,
) {
  link = if is_gift {
    some(cluster.running(region).make_gift_link(story.article()))
  } else {
    none
  }

  var visit = Visit { identity: visitor.identity(), article: story.article() }
  var joined = copy cluster.running(region)
  if visitor is :anonymous(browser) and @accounts.get(browser) is some(account) {
    visit.account = Visitor.signed_in(account).identity()
    joined.sign_in(visitor.identity(), Visitor.signed_in(account).identity())
    @saw(joined.month, :signed_in(browser, account))
  }

  left_before = joined.credits_left(visitor.identity())
  verdict =
    cluster.read(region, visit, link)?.verdict else panic("a region that's up always answers")
  node = cluster.running(region)
  left_after = node.credits_left(visitor.identity())

  if is_gift {
    expect verdict == :gifted and left_after >= left_before
  } else if @shown.has((region, node.month, visitor, story)) {
    expect verdict == :reopened
  }

  match verdict {
    :charged => expect left_after == left_before - 1
    :refused => expect left_before == 0
    :reopened => expect left_after == left_before
    :gifted => {}
  }

  if verdict != :refused { @shown.add((region, node.month, visitor, story)) }
  if verdict is :charged | :gifted {
    @saw(node.month, :opened(visitor, story, if is_gift { :gift } else { :credit }))
  }
}

fn Witness.saw(edit self, month: Month, record: SampleRecord) {
  @records.get_or_insert(month, []).push(record)
}

fn take_a_step(
  edit cluster: Cluster,
  edit witness: Witness,
  edit rng: random.Rng,
  month_count: Int,
) {
  region = rng.below(3)
  match rng.below(40) {
    0..=15 => if cluster.node(region) is not none {
      witness.read(
        edit cluster,
        region,
        pick(edit rng, visitors()),
        pick(edit rng, Story.all),
        rng.chance(0.1),
      )
    }
    16 => if cluster.node(region) is some(node) {
      (browser, account) = (pick(edit rng, Browser.all), pick(edit rng, Account.all))
      witness.saw(node.month, :signed_in(browser, account))
      witness.accounts[browser] = account
      cluster.sign_in(
        region,
        Visitor.anonymous(browser).identity(),
        Visitor.signed_in(account).identity(),
      )
    }
    17 | 18 => cluster.split([[region]])
    19 | 20 => cluster.heal()
    21 | 22 => _ = cluster.crash(region)
    23..=26 => _ = cluster.restart(region)
    27 => cluster.set_clock(region, january + rng.below(month_count))
    else => cluster.tick()
  }
}

fn run_with_faults(seed: u64, month_count: Int) -> (List<Node>, Witness) {
  var cluster = new_cluster(seed), witness = Witness {}, rng = random.stream(seed, 1)
  cluster.set_faults(Faults { min_delay: 0, max_delay: 6, loss: 30, repeats: 30 })
  for _ in 0..120 {
    take_a_step(edit cluster, edit witness, edit rng, month_count)
  }

  (cluster.settle(), witness)
}

fn expect_to_match(ledger: Ledger, records: [SampleRecord]) {
  for visitor in visitors() {
    expect ledger.credits_used(visitor.identity()) == model.credits_used(records, visitor)
    for story in Story.all {
      expect ledger.can_read(visitor.identity(), story.article())
        == model.has_opened(records, visitor, story)
      expect ledger.is_gifted(visitor.identity(), story.article())
        == model.was_given(records, visitor, story)
    }

    expect Set.of(
      visitors().filter(other => ledger.is_same_reader(visitor.identity(), other.identity()))
    ) == model.same_reader(records, visitor)
  }
}

test "whatever fails, the rules hold, and every region ends up matching the model" (seed: u64) {
  (nodes, witness) = run_with_faults(seed, month_count: 2)
  for month, records in witness.records {
    for node in nodes { expect_to_match(node.ledgers[month], records) }
  }
}

// A record is lost if every region that had it drops its month. The others have to agree anyway.
test "with clocks that are months apart, the regions that keep a month agree on it" (seed: u64) {
  (nodes, witness) = run_with_faults(seed, month_count: 5)
  for month, records in witness.records {
    keepers = nodes.filter(node => month >= node.month - 1)
    ledgers = keepers.map(node => copy (node.ledgers.get(month) else Ledger()))
    surviving =
      records.filter(sample => ledgers.any(ledger => ledger.journal.since(0).has(sample.record())))
    for ledger in ledgers { expect_to_match(ledger, surviving) }

    if keepers.size == nodes.size {
      for ledger in ledgers { expect_to_match(ledger, records) }
    }
  }

  for (region, month, visitor, story) in witness.shown {
    if month < nodes[region].month - 1 { continue }
    expect nodes[region].ledgers[month].can_read(visitor.identity(), story.article())
  }
}

test "two regions still share January's records after the one that made them has dropped it" {
  var cluster = new_cluster(1)
  cluster.split([[2]])
  _ = cluster.read(0, Visit { identity: Identity("ann"), article: Article("tides") })
  _ = cluster.read(2, Visit { identity: Identity("ann"), article: Article("vote") })
  for _ in 0..2 { cluster.tick() }
  cluster.set_clock(0, january + 2)

  expect cluster.settle().map(node => node.credits_left(Identity("ann"))) == [2, 0, 0]
}
