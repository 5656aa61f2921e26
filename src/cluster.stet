// Several nodes on a simulated network, each of which can crash.
part proofs/no_gaps, proofs/settling

import ./access { Answer }
import ./gift_links { GiftLink, LinkName }
import ./gossip { Message, Progress }
import ./months { Month }
import ./network { Envelope, Faults, Network, Region }
import ./node { Disk, GiveOutcome, Node, Policy, RefundOutcome, Visit, past_months_kept }
import ./positions { Positions }
import ./readers { Identity }
import ./records { Record, a_longer_log_implies_more, are_joined, follows_from, was_opened }

// `progress` has an entry for each region.
type Running { node: Node, progress: List<Progress> }
type Machine = up(Running) | down(Disk)

spec fn Machine.month(self) -> Month {
  match self {
    :up(running) => running.node.month
    :down(disk) => disk.month
  }
}

spec fn Machine.keeps(self, month: Month) -> Bool { month >= @month() - past_months_kept }

spec fn Machine.log(self, month: Month) -> [Record] {
  match self {
    :up(running) => running.node.log(month)
    :down(disk) => if disk.logs.get(month) is some(log) { log.records() } else { [] }
  }
}

spec fn Machine.has_opened(self, visit: Visit) -> Bool {
  was_opened(@log(@month()), visit.identity, visit.article)
}

spec fn Machine.continues(self, before: Machine) -> Bool {
  @month() >= before.month() and every month: Month {
    if @keeps(month) { before.log(month).is_prefix_of(@log(month)) }
  }
}

pub type Cluster {
  pub readonly network: Network<Message>,
  policy: Policy,
  machines: List<Machine>,
  clocks: List<Month>,  // A region's clock keeps going while its node is down.
}
  claim every machine in @machines {
    if machine is :up(running) {
      running.node.policy == @policy and running.progress.size == @machines.size
    }
  }
  // A node knows every record that it counts as seen, and no message on its way can change that.
  claim has_no_gaps(@machines)
  claim every envelope: Envelope<Message> {
    if @network.carries(envelope) { is_truthful(envelope, @machines) }
  }
  // Nothing that happens, even a crash, removes or moves a record of a month that's still kept.
  claim every method { all_continue(@machines, old @machines) }
  // A running node is never behind its clock, and nothing else ends a month.
  claim @clocks.size == @machines.size
  claim every region, machine in @machines {
    if machine is :up(_) { machine.month() >= @clocks[region] }
  }
  claim every method { follow_clocks(@machines, old @machines, @clocks) }

spec fn follow_clocks(machines: [Machine], before: [Machine], clocks: [Month]) -> Bool {
  machines.size == before.size == clocks.size and every region, machine in machines {
    machine.month() <= max(before[region].month(), clocks[region])
  }
}

spec fn all_continue(machines: [Machine], before: [Machine]) -> Bool {
  machines.size == before.size
    and every region, machine in machines { machine.continues(before[region]) }
}

// Whether a region has the record under this month, or news of this month is bringing it.
spec fn Cluster.holds(self, month: Month, record: Record) -> Bool {
  (any machine in @machines { machine.log(month).has(record) }) or any envelope: Envelope<Message> {
    @network.carries(envelope) and envelope.message.brings(month, record)
  }
}

// Whether no record has been made up, or put under another month.
spec fn Cluster.adds_nothing_to(self, before: Cluster) -> Bool {
  every month: Month, record: Record {
    if @holds(month, record) { before.holds(month, record) }
  }
}

fn start(take node: Node, region_count: Size) -> Machine {
  :up(Running { node, progress: List.filled(region_count, Progress()) })
}

pub fn Cluster.new(take policy: Policy, region_count: Size, month: Month, seed: u64) -> Cluster {
  Cluster {
    network: Network.new<Message>(region_count, seed),
    machines: List.filled(region_count, start(Node(policy, month), region_count)),
    clocks: List.filled(region_count, month),
    policy,
  }
}

// Returns none while the region is down.
pub fn Cluster.node(self, region: Region) -> read Node? {
  if @machines[region] is :up(running) { running.node } else { none }
}

pub fn Cluster.running(self, region: Region) -> read Node { @node(region) else panic("it's down") }

// The months that the region has in memory, or on its disk if it's down, oldest first.
pub fn Cluster.kept_months(self, region: Region) -> List<Month> {
  match @machines[region] {
    :up(running) => running.node.ledgers.keys().sorted()
    :down(disk) => disk.logs.keys().sorted()
  }
}

// Returns none while the region is down.
pub fn Cluster.read(edit self, region: Region, visit: Visit, via: GiftLink? = none) -> Answer? {
  // A region that's up always answers, and never needs the network.
  claim (result is not none) == (old @machines[region] is :up(_))
  claim identical(@network, old @network)

  // An article that's opened is written down, and one that's written down is never refused.
  claim if result is some(answer) {
    @machines[region].has_opened(visit) == (answer.verdict != :refused)
      and if (old @machines[region]).has_opened(visit) { answer.verdict != :refused }
  }

  // A browser's join is written down too, and it never pays for what its account has there.
  claim if result is some(answer) and visit.account is some(account) {
    are_joined(@machines[region].log(@machines[region].month()), visit.identity, account)
      and if (old @machines[region]).has_opened(Visit { ..visit, identity: account }) {
        answer.verdict == :reopened or answer.verdict == :gifted
      }
  }

  reply = if edit @machines[region] is :up(running) {
    some(running.node.read(visit, via))
  } else {
    none
  }

  proof growth_opens_no_gap(old @machines, @machines)
  reply
}

// Returns none while the region is down.
pub fn Cluster.give(edit self, region: Region, visit: Visit, name: LinkName) -> GiveOutcome? {
  // A region that's up always answers, and never needs the network.
  claim (result is not none) == (old @machines[region] is :up(_))
  claim identical(@network, old @network)

  outcome = if edit @machines[region] is :up(running) {
    some(running.node.give(visit, name))
  } else {
    none
  }

  proof growth_opens_no_gap(old @machines, @machines)
  outcome
}

// Returns none while the region is down.
pub fn Cluster.refund(edit self, region: Region, visit: Visit) -> RefundOutcome? {
  // A region that's up always answers, and never needs the network.
  claim (result is not none) == (old @machines[region] is :up(_))
  claim identical(@network, old @network)

  outcome = if edit @machines[region] is :up(running) {
    some(running.node.refund(visit))
  } else {
    none
  }

  proof growth_opens_no_gap(old @machines, @machines)
  outcome
}

// Does nothing while the region is down.
pub fn Cluster.sign_in(edit self, region: Region, browser: Identity, account: Identity) {
  if edit @machines[region] is :up(running) { running.node.sign_in(browser, account) }
  proof growth_opens_no_gap(old @machines, @machines)
}

pub fn Cluster.set_clock(edit self, region: Region, month: Month) {
  claim every each, clock in @clocks {
    clock == if each == region { month } else { old @clocks[each] }
  }

  @clocks[region] = month
  if edit @machines[region] is :up(running) { running.node.set_clock(month) }
  proof growth_opens_no_gap(old @machines, @machines)
}

pub fn Cluster.set_faults(edit self, faults: Faults) { @network.faults = faults }

pub fn Cluster.split(edit self, sides: [List<Region>]) { @network.split(sides) }

pub fn Cluster.heal(edit self) { @network.heal() }

// Returns false if the region was down already.
pub fn Cluster.crash(edit self, region: Region) -> ignorable Bool {
  claim @adds_nothing_to(old self)

  disk = @node(region)?.disk() else return false
  @machines[region] = :down(disk)
  proof growth_opens_no_gap(old @machines, @machines)
  true
}

// Returns false if the region was up already.
pub fn Cluster.restart(edit self, region: Region) -> ignorable Bool {
  claim @adds_nothing_to(old self)

  :down(disk) = @machines[region] else return false
  var node = Node.restart(@policy, disk)
  node.set_clock(@clocks[region])
  @machines[region] = start(node, @machines.size)
  proof growth_opens_no_gap(old @machines, @machines)
  true
}

// Every running node asks every other for news, and one tick passes.
pub fn Cluster.tick(edit self) {
  claim @adds_nothing_to(old self)

  @ask_everyone()
  @network.tick()
  _ = @deliver()
}

// Ends every fault, runs until no node has news for another, and returns the nodes.
pub fn Cluster.settle(edit self) -> List<Node> {
  claim @adds_nothing_to(old self)
  claim result.size == @machines.size
  claim every region, node in result {
    @machines[region] is :up(running) and identical(node, running.node)
  }

  claim every a in 0..result.size, b in 0..result.size {
    a == b or result[a].has_heard_from(result[b])
  }

  @end_faults()
  while @swap_news() {}
  List.filled_by(@machines.size, region => copy @running(region))
}

fn Cluster.end_faults(edit self) {
  claim @adds_nothing_to(old self)
  claim @is_healthy()

  @network.heal()
  @network.faults = Faults {}
  for region in 0..@machines.size { @restart(region) }
}

// Has every node ask every other, waits for all the answers, and returns whether any had news.
fn Cluster.swap_news(edit self) -> Bool {
  proved require @is_healthy()

  claim @adds_nothing_to(old self)
  claim @is_healthy()
  claim result or every reader in 0..@machines.size, peer in 0..@machines.size {
    reader == peer or @machines[reader].has_caught_up(@machines[peer])
  }

  var had_news = false
  @ask_everyone()
  while @network.skip_to_next_arrival() {
    invariant @is_healthy() and (had_news or @all_will_find_out())

    if @deliver() { had_news = true }
  }

  had_news
}

fn Cluster.ask_everyone(edit self) {
  claim @adds_nothing_to(old self)
  claim if (old self).is_healthy() { @is_healthy() and @all_will_find_out() }

  for from in 0..@machines.size {
    // Each region before this one has asked all the others.
    invariant if (old self).is_healthy() {
      @is_healthy()
        and every reader in 0..from, peer in 0..@machines.size { @will_find_out(reader, peer) }
    }

    spec before = self
    for to in 0..@machines.size {
      invariant if before.is_healthy() {
        @is_healthy()
          and @forgets_no_ask(before)
          and every peer in 0..to { @will_find_out(from, peer) }
      }

      if to != from { @ask(from, to) }
    }
  }
}

fn Cluster.ask(edit self, from: Region, to: Region) {
  claim @adds_nothing_to(old self)
  claim if (old self).is_healthy() {
    @is_healthy() and @will_find_out(from, to) and @forgets_no_ask(old self)
  }

  if @machines[from] is :up(running) {
    @network.send(Envelope { from, to, message: :ask(running.progress[to].ask(running.node)) })
  }
}

// Hands over the messages that have arrived, and returns whether any of them brought news.
fn Cluster.deliver(edit self) -> Bool {
  claim @adds_nothing_to(old self)
  claim if (old self).is_healthy() { @is_healthy() and (result or @forgets_no_ask(old self)) }

  var had_news = false
  while @network.receive() is some(envelope) {
    // An ask that's taken off the network is answered, unless its asker has caught up.
    invariant if (old self).is_healthy() {
      @is_healthy() and (had_news or @forgets_no_ask(old self))
    }

    if @handle(envelope) { had_news = true }
  }

  had_news
}

// Returns whether a node took in news.
fn Cluster.handle(edit self, envelope: Envelope<Message>) -> Bool {
  proved require is_truthful(envelope, @machines)

  claim every month: Month, record: Record {
    if @holds(month, record) {
      (old self).holds(month, record) or envelope.message.brings(month, record)
    }
  }

  claim if (old self).is_healthy() {
    @is_healthy() and match envelope.message {
      :ask(_) => @will_find_out(envelope.from, envelope.to) and @forgets_no_ask(old self)
      :news(_) => result
    }
  }

  Envelope { from, to, message } = envelope
  if edit @machines[to] is :up(running) {
    match message {
      :ask(ask) => for news in take gossip.answer(running.node, ask) {
        @network.send(Envelope { from: to, to: from, message: :news(news) })
      }
      :news(news) => running.progress[from].receive(edit running.node, news)
    }

    proof growth_opens_no_gap(old @machines, @machines)
    message is :news(_)
  } else {
    @network.count_as_lost()
    false
  }
}
