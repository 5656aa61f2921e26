// A slow model of one month, written from the spec's words. It shares no logic with the program.
import ../history { Payment }
import ../test_helpers/samples { SampleRecord, Story, Visitor }

// Everyone whom sign-ins connect to the visitor.
pub fn same_reader(records: [SampleRecord], visitor: Visitor) -> Set<Visitor> {
  var found = Set.of([visitor]), size_before = 0
  while found.size > size_before {
    size_before = found.size
    for record in records {
      :signed_in(browser, account) = record else continue
      pair: List<Visitor> = [:anonymous(browser), :signed_in(account)]
      if pair.any(each => found.has(each)) { found.extend(pair) }
    }
  }

  found
}

pub fn has_opened(records: [SampleRecord], visitor: Visitor, story: Story) -> Bool {
  same_reader(records, visitor).any(each => {
    Payment.all.any(payment => records.has(:opened(each, story, payment)))
  })
}

pub fn was_given(records: [SampleRecord], visitor: Visitor, story: Story) -> Bool {
  same_reader(records, visitor).any(each => records.has(:opened(each, story, :gift)))
}

pub fn charged(records: [SampleRecord], visitor: Visitor) -> List<Story> {
  reader = same_reader(records, visitor)
  Story.all.filter(story => {
    reader.any(each => records.has(:opened(each, story, :credit)))
      and not reader.any(each => records.has(:opened(each, story, :refund)))
      and not reader.any(each => records.has(:opened(each, story, :gift)))
  })
}

pub fn credits_used(records: [SampleRecord], visitor: Visitor) -> Int {
  charged(records, visitor).size
}

pub fn links_made(records: [SampleRecord], visitor: Visitor) -> Int {
  reader = same_reader(records, visitor)
  var links = Set<Int>()
  for record in records {
    if record is :used_link(giver, link, :giver) and reader.has(giver) { links.add(link) }
  }

  links.size
}

pub fn places_taken(records: [SampleRecord], link: Int) -> Int {
  var readers = List<Set<Visitor>>()
  for record in records {
    if record is :used_link(guest, used, :guest) and used == link {
      readers.push_unique(same_reader(records, guest))
    }
  }

  readers.size
}
