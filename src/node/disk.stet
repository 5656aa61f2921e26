// What a node writes down, and how it restarts from that.
part of node

// What outlasts a crash. A node writes each record down before it answers or passes the record on.
pub type Disk { pub readonly month: Month, pub readonly logs: Map<Month, Journal> }
  claim @logs.has(@month)
  claim every month, _ in @logs { month >= @month - past_months_kept }

pub fn Node.disk(self) -> Disk {
  claim result.month == @month
  claim every month: Month { result.logs.has(month) == @ledgers.has(month) }
  claim every month, log in result.logs { log.records() == @ledgers[month].log() }

  var logs = Map<Month, Journal>()
  for month, ledger in @ledgers { logs[month] = ledger.journal }
  Disk { month: @month, logs }
}

pub fn Node.restart(take policy: Policy, disk: Disk) -> Node {
  claim result.policy == policy and result.month == disk.month
  claim every month: Month { result.ledgers.has(month) == disk.logs.has(month) }
  claim every month, ledger in result.ledgers { ledger.log() == disk.logs[month].records() }

  var ledgers = Map<Month, Ledger>()
  for month, log in disk.logs { ledgers[month] = Ledger.replay(log) }
  Node { policy, month: disk.month, ledgers }
}
