// Which browsers and accounts are the same reader. Each reader goes by one of its identities, which
// is called its leader.

// An anonymous browser, or an account.
pub type Identity = distinct Text

pub fn is_browser(identity: Identity) -> Bool { Text(identity).starts_with("anon-") }

// An identity that has never been joined is its own leader, and isn't stored.
pub type Readers {
  leaders: Map<Identity, Identity> = Map(),
  followers: Map<Identity, List<Identity>> = Map(),
}
  claim every _, leader in @leaders { not @leaders.has(leader) }
  claim every identity, leader in @leaders {
    @followers.get(leader) is some(group) and group.has(identity)
  }
  claim every leader, group in @followers {
    every identity in group { @leaders.get(identity) == leader }
  }

pub data Join { kept: Identity, absorbed: Identity }

pub fn Readers.new() -> Readers {
  claim every identity: Identity { result.leader(identity) == identity }

  Readers {}
}

pub fn Readers.leader(self, identity: Identity) -> Identity { @leaders.get(identity) else identity }

fn Readers.follower_count(self, leader: Identity) -> Size { @followers.get(leader)?.size else 0 }

// Makes two readers into one. The larger keeps its leader, so that no identity moves often.
pub fn Readers.join(edit self, a: Identity, b: Identity) -> Join {
  require @leader(a) != @leader(b)

  claim (result.kept == (old self).leader(a) and result.absorbed == (old self).leader(b))
    or (result.kept == (old self).leader(b) and result.absorbed == (old self).leader(a))
  claim every identity: Identity {
    @leader(identity)
      == if (old self).leader(identity) == result.absorbed {
        result.kept
      } else {
        (old self).leader(identity)
      }
  }

  var kept = @leader(a), absorbed = @leader(b)
  if @follower_count(kept) < @follower_count(absorbed) { swap(edit kept, edit absorbed) }

  var moved = @followers.swap_remove(absorbed) else []
  moved.push(absorbed)
  assign_leader(edit @leaders, moved, kept)
  @followers.get_or_insert(kept, []).append(moved)
  Join { kept, absorbed }
}

fn assign_leader(edit leaders: Map<Identity, Identity>, group: [Identity], leader: Identity) {
  claim every each: Identity {
    leaders.get(each) == if group.has(each) { some(leader) } else { (old leaders).get(each) }
  }

  for identity in group { leaders[identity] = leader }
}
