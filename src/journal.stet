// A list of records that only grows at its end. Its copies share their records, so any number of
// messages can carry the same news at no cost in memory.
import ./records { Record }

pub type Journal { pub readonly size: Size, chain: Chain }
  claim @size == @chain.records().size

type Chain = empty | link(earlier: Frozen<Chain>, last: Frozen<Record>)

spec fn Chain.records(self) -> [Record] {
  match self {
    :empty => []
    :link(earlier, last) => earlier.value.records() + [last.value]
  }
}

pub spec fn Journal.records(self) -> [Record] { @chain.records() }

pub spec fn Journal.records_since(self, start: Size) -> [Record] { @records()[min(start, @size)..] }

pub fn Journal.new() -> Journal {
  claim result.records().is_empty()

  Journal { size: 0, chain: :empty }
}

pub fn Journal.push(edit self, take record: Record) {
  claim @records() == (old self).records() + [record]

  @chain = :link(Frozen.of(@chain), Frozen.of(record))
  @size += 1
}

// The records from position `start` on. It spends no time on those before.
pub fn Journal.since(self, start: Size) -> List<Record> {
  claim result == @records_since(start)

  var newest_first = List<Record>(), rest = @chain
  for end in reverse start..@size {
    invariant rest.records() == @records()[..@size - newest_first.size]
    invariant newest_first.size == max(@size - end, 0)
      and newest_first.size <= max(@size - start, 0)

    :link(earlier, last) = rest else panic("the chain has `size` links")
    newest_first.push(last.value)
    rest = earlier.value
  }

  newest_first.reverse()
  newest_first
}

pub fn Journal.last(self) -> read Record {
  require @size > 0

  claim result == @records()[@size - 1]

  :link(_, last) = @chain else panic("the chain has `size` links")
  last.value
}

// The journal as it was after each record, oldest first. They all share this one's records.
pub fn Journal.versions(self) -> List<Journal> {
  claim result.size == @size
  claim every at, version in result { version.records() == @records()[..at + 1] }

  var newest_first = List<Journal>(), rest = self
  while rest.chain is :link(earlier, _) {
    invariant rest.size == @size - newest_first.size and rest.records() == @records()[..rest.size]
    invariant every at, version in newest_first { version.records() == @records()[..@size - at] }

    newest_first.push(rest)
    rest = Journal { size: rest.size - 1, chain: earlier.value }
  }

  newest_first.reverse()
  newest_first
}
