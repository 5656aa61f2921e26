// Why a round without news, on a healthy cluster, shows that every region has caught up. Each ask
// arrives, and it goes unanswered only if the asker has seen all of the peer's logs.
part of cluster

spec fn Cluster.is_healthy(self) -> Bool {
  @network.is_reliable() and every machine in @machines { machine is :up(_) }
}

spec fn Machine.has_caught_up(self, peer: Machine) -> Bool {
  every month: Month { @has_read(peer, month, peer.log(month).size) }
}

// Whether the reader has caught up with the peer, or its ask is on its way, or some news is.
spec fn Cluster.will_find_out(self, reader: Int, peer: Int) -> Bool {
  if not (0 <= reader < @machines.size and 0 <= peer < @machines.size) or reader == peer {
    return true
  }

  @machines[reader].has_caught_up(@machines[peer]) or any envelope: Envelope<Message> {
    @network.carries(envelope)
      and (envelope.message is :news(_) or (envelope.from == reader and envelope.to == peer))
  }
}

spec fn Cluster.forgets_no_ask(self, before: Cluster) -> Bool {
  every reader in 0..@machines.size, peer in 0..@machines.size {
    if before.will_find_out(reader, peer) { @will_find_out(reader, peer) }
  }
}

spec fn Cluster.all_will_find_out(self) -> Bool {
  every reader in 0..@machines.size, peer in 0..@machines.size { @will_find_out(reader, peer) }
}
