// Pairs of a reader and a link, which can be counted from either side. A reader goes by its leader.
import ./gift_links { LinkName }
import ./readers { Identity, Join }

pub type LinkIndex {
  by_reader: Map<Identity, Set<LinkName>> = Map(),
  by_link: Map<LinkName, Set<Identity>> = Map(),
}
  claim every reader: Identity, link: LinkName {
    @has(reader, link) == (@by_link.get(link) is some(readers) and readers.has(reader))
  }

pub fn LinkIndex.new() -> LinkIndex {
  claim every reader: Identity, link: LinkName { not result.has(reader, link) }

  LinkIndex {}
}

pub fn LinkIndex.has(self, reader: Identity, link: LinkName) -> Bool {
  @by_reader.get(reader) is some(links) and links.has(link)
}

pub fn LinkIndex.links(self) -> List<LinkName> { @by_link.keys() }

pub fn LinkIndex.links_of(self, reader: Identity) -> Set<LinkName> {
  claim every link: LinkName { result.has(link) == @has(reader, link) }

  if @by_reader.get(reader) is some(links) { links } else { Set() }
}

pub fn LinkIndex.readers_of(self, link: LinkName) -> Set<Identity> {
  claim every reader: Identity { result.has(reader) == @has(reader, link) }

  if @by_link.get(link) is some(readers) { readers } else { Set() }
}

pub fn LinkIndex.link_count(self, reader: Identity) -> Size {
  claim result == @links_of(reader).size

  @by_reader.get(reader)?.size else 0
}

pub fn LinkIndex.reader_count(self, link: LinkName) -> Size {
  claim result == @readers_of(link).size

  @by_link.get(link)?.size else 0
}

pub fn LinkIndex.add(edit self, reader: Identity, link: LinkName) {
  claim every who: Identity, what: LinkName {
    @has(who, what) == ((old self).has(who, what) or (who == reader and what == link))
  }

  claim every each: LinkName {
    @reader_count(each)
      == (old self).reader_count(each)
        + if each == link and not (old self).has(reader, link) { 1 } else { 0 }
  }

  @by_reader.get_or_insert(reader, Set()).add(link)
  @by_link.get_or_insert(link, Set()).add(reader)
}

// Hands the absorbed reader's links to the one that's kept. It spends no time on any others.
pub fn LinkIndex.follow(edit self, join: Join) {
  require join.kept != join.absorbed

  claim every who: Identity, link: LinkName {
    @has(who, link)
      == (who != join.absorbed
        and ((old self).has(who, link)
          or (who == join.kept and (old self).has(join.absorbed, link))))
  }

  claim every link: LinkName {
    @reader_count(link)
      == (old self).reader_count(link)
        - if (old self).has(join.kept, link) and (old self).has(join.absorbed, link) {
          1
        } else {
          0
        }
  }

  moved = @by_reader.swap_remove(join.absorbed) else return
  for link in moved {
    invariant every each: LinkName {
      if moved.has(each) and not _rest.has(each) {
        @by_link.get(each) is some(readers)
          and readers.size
            == (old self).reader_count(each) - (if (old self).has(join.kept, each) { 1 } else { 0 })
          and every who: Identity {
            readers.has(who)
              == (who == join.kept or (who != join.absorbed and (old self).has(who, each)))
          }
      } else {
        identical(@by_link.get(each), (old @by_link).get(each))
      }
    }

    edit readers = @by_link[link]
    readers.swap_remove(join.absorbed)
    readers.add(join.kept)
  }

  @by_reader.get_or_insert(join.kept, Set()).add_all(moved)
}
