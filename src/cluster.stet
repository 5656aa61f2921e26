// Several nodes on a simulated network, each of which can crash.
part proofs/no_gaps

import ./access { Verdict }
import ./gossip { Message, Progress }
import ./months { Month }
import ./network { Envelope, Faults, Network, Region }
import ./node { Disk, Node, Policy, Request, past_months_kept }
import ./readers { Identity }
import ./records { Record, follows_from }

// `progress` has an entry for each region.
type Running { node: Node, progress: List<Progress> }
type Machine = up(Running) | down(Disk)

spec fn Machine.month(self) -> Month {
  match self {
    :up(running) => running.node.month
    :down(disk) => disk.month
  }
}

spec fn Machine.keeps(self, month: Month) -> Bool { month >= @month() - past_months_kept }

spec fn Machine.log(self, month: Month) -> [Record] {
  match self {
    :up(running) => running.node.log(month)
    :down(disk) => if disk.logs.get(month) is some(log) { log } else { [] }
  }
}

spec fn Machine.continues(self, before: Machine) -> Bool {
  @month() >= before.month() and every month: Month {
    if @keeps(month) { before.log(month).is_prefix_of(@log(month)) }
  }
}

pub type Cluster {
  pub readonly network: Network<Message>,
  policy: Policy,
  machines: List<Machine>,
  clocks: List<Month>,  // A region's clock keeps going while its node is down.
}
  claim every machine in @machines {
    if machine is :up(running) {
      running.node.policy == @policy and running.progress.size == @machines.size
    }
  }
  // A node knows every record that it counts as seen, and no message on its way can change that.
  claim has_no_gaps(@machines)
  claim every envelope: Envelope<Message> {
    if @network.carries(envelope) { is_truthful(envelope, @machines) }
  }
  // Nothing that happens, even a crash, removes or moves a record of a month that's still kept.
  claim every method { all_continue(@machines, old @machines) }

spec fn all_continue(machines: [Machine], before: [Machine]) -> Bool {
  machines.size == before.size
    and every region, machine in machines { machine.continues(before[region]) }
}

fn start(take node: Node, region_count: Size) -> Machine {
  :up(Running { node, progress: List.filled(region_count, Progress()) })
}

pub fn Cluster.new(take policy: Policy, region_count: Size, month: Month, seed: u64) -> Cluster {
  Cluster {
    network: Network.new<Message>(region_count, seed),
    machines: List.filled(region_count, start(Node(policy, month), region_count)),
    clocks: List.filled(region_count, month),
    policy,
  }
}

// Returns none while the region is down.
pub fn Cluster.node(self, region: Region) -> read Node? {
  if @machines[region] is :up(running) { running.node } else { none }
}

pub fn Cluster.running(self, region: Region) -> read Node { @node(region) else panic("it's down") }

// Returns none while the region is down.
pub fn Cluster.open(edit self, region: Region, request: Request) -> Verdict? {
  verdict = if edit @machines[region] is :up(running) {
    some(running.node.open(request))
  } else {
    none
  }

  proof growth_opens_no_gap(old @machines, @machines)
  verdict
}

// Does nothing while the region is down.
pub fn Cluster.sign_in(edit self, region: Region, browser: Identity, account: Identity) {
  if edit @machines[region] is :up(running) { running.node.sign_in(browser, account) }
  proof growth_opens_no_gap(old @machines, @machines)
}

pub fn Cluster.set_clock(edit self, region: Region, month: Month) {
  @clocks[region] = month
  if edit @machines[region] is :up(running) { running.node.set_clock(month) }
  proof growth_opens_no_gap(old @machines, @machines)
}

pub fn Cluster.set_faults(edit self, faults: Faults) { @network.faults = faults }

pub fn Cluster.split(edit self, sides: [List<Region>]) { @network.split(sides) }

pub fn Cluster.heal(edit self) { @network.heal() }

// Returns false if the region was down already.
pub fn Cluster.crash(edit self, region: Region) -> ignorable Bool {
  disk = @node(region)?.disk() else return false
  @machines[region] = :down(disk)
  proof growth_opens_no_gap(old @machines, @machines)
  true
}

// Returns false if the region was up already.
pub fn Cluster.restart(edit self, region: Region) -> ignorable Bool {
  :down(disk) = @machines[region] else return false
  var node = Node.restart(@policy, disk)
  node.set_clock(@clocks[region])
  @machines[region] = start(node, @machines.size)
  proof growth_opens_no_gap(old @machines, @machines)
  true
}

// Every running node asks every other for news, and one tick passes.
pub fn Cluster.tick(edit self) {
  @ask_everyone()
  @network.tick()
  _ = @deliver()
}

// Ends every fault, runs until no node has news for another, and returns the nodes.
pub fn Cluster.settle(edit self) -> List<Node> {
  @network.heal()
  @network.faults = Faults {}
  for region in 0..@machines.size { @restart(region) }

  var had_news = true
  while had_news {
    had_news = false
    @ask_everyone()
    while @network.skip_to_next_arrival() {
      if @deliver() { had_news = true }
    }
  }

  nodes = List.filled_by(@machines.size, region => copy @running(region))
  if not nodes.all(node => nodes.all(other => has_heard_from(node, other))) {
    panic("the regions still disagree after settling")
  }

  nodes
}

fn has_heard_from(node: Node, other: Node) -> Bool {
  other.ledgers.all((month, theirs) => {
    month < node.oldest_month()
      or theirs.log.all(record => node.ledgers.get(month) is some(ours) and ours.knows(record))
  })
}

fn Cluster.ask_everyone(edit self) {
  for from in 0..@machines.size {
    for to in 0..@machines.size {
      if to != from { @ask(from, to) }
    }
  }
}

fn Cluster.ask(edit self, from: Region, to: Region) {
  if edit @machines[from] is :up(running) {
    @network.send(Envelope { from, to, message: :ask(running.progress[to].ask(running.node)) })
  }

  proof growth_opens_no_gap(old @machines, @machines)
}

// Hands over the messages that have arrived, and returns whether any of them brought news.
fn Cluster.deliver(edit self) -> Bool {
  var had_news = false
  while @network.receive() is some(envelope) {
    if @handle(envelope) { had_news = true }
  }

  had_news
}

// Returns whether a node took in news.
fn Cluster.handle(edit self, envelope: Envelope<Message>) -> Bool {
  proved require is_truthful(envelope, @machines)

  Envelope { from, to, message } = envelope
  if edit @machines[to] is :up(running) {
    match message {
      :ask(ask) => for news in take gossip.answer(running.node, ask) {
        @network.send(Envelope { from: to, to: from, message: :news(news) })
      }
      :news(news) => running.progress[from].receive(edit running.node, news)
    }

    proof growth_opens_no_gap(old @machines, @machines)
    message is :news(_)
  } else {
    @network.count_as_lost()
    false
  }
}
