import random
import ./slow_models/model
import ./test_helpers/samples { SampleRecord, Story, link_name, visitors }

fn ledger_of(records: [SampleRecord]) -> Ledger {
  var ledger = Ledger()
  for sample in records { ledger.add(sample.record()) }
  ledger
}

test "a sign-in joins two histories, and what both opened is charged once" {
  ledger = ledger_of([
    :opened(:anonymous(:phone), :tides, :credit),
    :opened(:anonymous(:phone), :vote, :credit),
    :opened(:signed_in(:ann), :tides, :credit),
    :signed_in(:phone, :ann),
  ])
  expect ledger.credits_used(Identity("ann")) == 2
  expect ledger.can_read(Identity("ann"), Article("vote"))
  expect not ledger.can_read(Identity("bob"), Article("vote"))
}

test "refunds of one article under two joined names give back one credit, and are one record" {
  ledger = ledger_of([
    :opened(:anonymous(:phone), :tides, :credit),
    :opened(:signed_in(:ann), :vote, :credit),
    :signed_in(:phone, :ann),
    :opened(:signed_in(:ann), :tides, :refund),
    :opened(:anonymous(:phone), :tides, :refund),
  ])
  expect ledger.credits_used(Identity("ann")) == 1 and ledger.journal.size == 4
}

test "a ledger matches the model, in any order and with repeats" (
  records: List<SampleRecord>,
  seed: u8,
) {
  var arrivals = records + records, rng = random.new(seed)
  rng.shuffle(edit arrivals)
  ledger = ledger_of(arrivals)
  expect ledger.journal.size <= records.size

  for visitor in visitors() {
    expect ledger.credits_used(visitor.identity()) == model.credits_used(records, visitor)
    for story in Story.all {
      expect ledger.can_read(visitor.identity(), story.article())
        == model.has_opened(records, visitor, story)
      expect ledger.is_gifted(visitor.identity(), story.article())
        == model.was_given(records, visitor, story)
    }
  }
}

test "ledgers that swap logs both know all that either did" (
  in_east: List<SampleRecord>,
  in_west: List<SampleRecord>,
) {
  var east = ledger_of(in_east), west = ledger_of(in_west)
  east.merge(west.journal.since(0))
  west.merge(east.journal.since(0))

  for visitor in visitors() {
    expected = model.credits_used(in_east + in_west, visitor)
    expect east.credits_used(visitor.identity()) == expected
    expect west.credits_used(visitor.identity()) == expected
  }
}

test "joined names share the links that they made, and hold one place on a link" {
  var ledger = ledger_of([
    :used_link(:signed_in(:ann), 1, :giver),
    :used_link(:signed_in(:bob), 2, :giver),
    :used_link(:signed_in(:ann), 3, :guest),
    :used_link(:signed_in(:bob), 3, :guest),
    :signed_in(:phone, :ann),
  ])
  expect ledger.links_made(Identity("anon-phone")) == 1 and ledger.places_taken(link_name(3)) == 2

  ledger.add(:sign_in(Identity("anon-phone"), Identity("bob")))
  expect ledger.links_made(Identity("anon-phone")) == 2 and ledger.places_taken(link_name(3)) == 1
}

test "the counts of links and places match the model, in any order and with repeats" (
  drawn: List<SampleRecord>,
  seed: u8,
) {
  // With so few links, readers often meet on one.
  records = drawn.map(sample => {
    :used_link(visitor, link, role) = sample else return sample
    SampleRecord.used_link(visitor, link.floor_mod(3), role)
  })

  var arrivals = records + records, rng = random.new(seed)
  rng.shuffle(edit arrivals)
  ledger = ledger_of(arrivals)
  for link in 0..3 {
    expect ledger.places_taken(link_name(link)) == model.places_taken(records, link)
  }

  for visitor in visitors() {
    expect ledger.links_made(visitor.identity()) == model.links_made(records, visitor)
  }
}
