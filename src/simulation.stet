// Plays a scenario on a cluster, and says what happens.
import ./access { LinkProblem, Verdict }
import ./audit { Audit, Decision, Finding, GivenLink }
import ./cluster { Cluster }
import ./gift_links { GiftLink, LinkName }
import ./history { Article }
import ./months { Month }
import ./network { Faults, Region }
import ./node { GiveOutcome, Node, Policy, RefundOutcome, Visit }
import ./readers { Identity }
import ./report
import ./scenario { Purpose, Scenario, Step }

// The newspaper is fictional, so its key is no secret.
const gift_key = "the key of a fictional newspaper"

// What a reader has in place of a link that was never made.
const unsigned_link = GiftLink { terms: none, signature: [0; 32] }

type Simulation {
  cluster: Cluster,
  audit: Audit,
  regions: List<Text>,
  links: Map<LinkName, GiftLink> = Map(),
  visitors: Set<Identity> = Set(),
  // The account that each browser remembers being signed in to. No region's fate affects it.
  accounts: Map<Identity, Identity> = Map(),
}

fn Simulation.new(scenario: Scenario) -> Simulation {
  policy = Policy {
    allowance: scenario.allowance,
    gifts: scenario.gifts,
    places: scenario.places,
    gift_key,
  }

  Simulation {
    cluster: Cluster(policy, scenario.regions.size, scenario.start, scenario.seed),
    audit: Audit(scenario.allowance, scenario.places),
    regions: scenario.regions,
  }
}

// Passes the output to `print` as it's made, in whole lines.
pub fn play<E>(scenario: Scenario, print: fn(Str) fails E) {
  var simulation = Simulation(scenario)
  print("Readers get {scenario.allowance.with_noun("free article", "free articles")} a month.\n\n")
  for step in scenario.steps { print(simulation.run(step)) }
  simulation.finish(print)
}

fn Simulation.run(edit self, step: Step) -> Text {
  // Only a sign-in that's answered changes which account a browser is signed in to.
  claim every who: Identity {
    @accounts.get(who) == match step {
      :sign_in(region, browser, account) if who == browser and @cluster.node(region) is not none =>
        some(account)
      else => (old @accounts).get(who)
    }
  }

  match step {
    :visit(region, identity, article, purpose) =>
      @line(region, @visit(region, identity, article, purpose))
    :share(region, link_name, article) => @line(region, @share(region, link_name, article))
    :sign_in(region, browser, account) => @line(region, @sign_in(region, browser, account))
    :crash(region) =>
      @line(region, if @cluster.crash(region) { "crashes" } else { "is already down" })
    :restart(region) => @line(region, @restart(region))
    :set_clocks(month, regions) =>
      regions.map(region => @line(region, @set_clock(region, month))).join("")
    :network(faults) => {
      @cluster.set_faults(faults)
      @network_line(describe_faults(faults))
    }
    :split(sides) => {
      @cluster.split(sides)
      @network_line(
        "splits: {sides.map(side => side.map(region => @regions[region]).join(" ")).join(" | ")}"
      )
    }
    :heal => {
      @cluster.heal()
      @network_line("heals")
    }
    :wait(ticks) => {
      for _ in 0..ticks { @cluster.tick() }
      ""
    }
    :show => "\n{report.views(@cluster, @regions, @visitors)}\n"
  }
}

// Takes the steps that every kind of visit has in common.
fn Simulation.visit(
  edit self,
  region: Region,
  identity: Identity,
  article: Article,
  purpose: Purpose,
) -> Text {
  // The region is told the reader's own account, and no other.
  spec own = Visit { identity, article, account: (old @accounts).get(identity) }
  claim before Cluster.read(_, _, sent, _) { sent == own }
  claim before Cluster.give(_, _, sent, _) { sent == own }
  claim before Cluster.refund(_, _, sent) { sent == own }

  @visitors.add(identity)
  visit = Visit { identity, article, account: @accounts.get(identity) }

  // A region that's up joins the browser to its account before it decides, so the audit does too.
  if visit.account is some(account) and @cluster.node(region) is some(node) {
    @audit.see_sign_in(node.month, identity, account)
  }

  // Each returns the rest of the visit's line, or none if the region is down.
  outcome = match purpose {
    :read(link_name) => @read(region, visit, link_name)
    :give(link_name) => @give(region, visit, link_name)
    :refund => @refund(region, visit)
  }

  action = describe_visit(visit, purpose)
  if outcome is some(rest) { action + rest } else { unanswered(action) }
}

fn Simulation.read(edit self, region: Region, visit: Visit, link_name: LinkName?) -> Text? {
  via = link_name.map(name => copy (@links.get(name) else unsigned_link))
  answer = try @cluster.read(region, visit, via)
  node = @cluster.running(region)
  finding = @audit.see_decision(Decision {
    region,
    month: node.month,
    identity: visit.identity,
    article: visit.article,
    terms: via?.terms,
    answer,
    is_during_split: @cluster.network.is_split(),
  })

  reason = if answer.link is :ignored(problem) { " ({describe_problem(problem)})" } else { "" }
  balance = report.balance(node, visit.identity)
  "{reason}: {describe_verdict(answer.verdict)}, {balance}{describe_finding(finding)}"
}

fn Simulation.give(edit self, region: Region, visit: Visit, link_name: LinkName) -> Text? {
  outcome = try @cluster.give(region, visit, link_name)
  if outcome is :made(link) {
    @links[link_name] = link
    terms = link.terms else panic("a reader's link has terms")
    @audit.see_link(GivenLink { terms, article: visit.article })
  }

  ": {describe_give(outcome)}, {report.links_to_give(@cluster.running(region), visit.identity)}"
}

fn Simulation.refund(edit self, region: Region, visit: Visit) -> Text? {
  outcome = try @cluster.refund(region, visit)
  node = @cluster.running(region)
  if outcome == :refunded { @audit.see_refund(node.month, visit.identity, visit.article) }
  ": {describe_refund(outcome)}, {report.balance(node, visit.identity)}"
}

fn Simulation.share(edit self, region: Region, link_name: LinkName, article: Article) -> Text {
  action = "makes gift link {link_name} to {article}"
  node = @cluster.node(region) else return unanswered(action)
  @links[link_name] = node.make_gift_link(article)
  action
}

fn Simulation.sign_in(edit self, region: Region, browser: Identity, account: Identity) -> Text {
  @visitors.extend([browser, account])
  action = "{browser} signs in as {account}"
  @cluster.sign_in(region, browser, account)
  node = @cluster.node(region) else return unanswered(action)
  @accounts[browser] = account
  @audit.see_sign_in(node.month, browser, account)
  "{action}: {report.balance(node, account)}"
}

fn Simulation.restart(edit self, region: Region) -> Text {
  kept_before = @cluster.kept_months(region)
  if not @cluster.restart(region) { return "is already up" }
  "restarts{describe_drops(kept_before, @cluster.running(region))}"
}

fn Simulation.set_clock(edit self, region: Region, month: Month) -> Text {
  kept_before = @cluster.kept_months(region)
  @cluster.set_clock(region, month)
  var text = "clock says {months.name(month)}"
  node = @cluster.node(region) else return text
  if node.month != month { text += ", but stays in {months.name(node.month)}" }
  text + describe_drops(kept_before, node)
}

fn Simulation.finish<E>(edit self, print: fn(Str) fails E) {
  for region in 0..@regions.size {
    if @cluster.node(region) is none { print(@run(:restart(region))) }
  }

  nodes = @cluster.settle()
  print("{@network_line("settles: every region is up, and has heard from the others")}\n")
  report.print_allowances(nodes, @visitors, print)
  print(report.costs(@audit, @regions))
  print(report.given_links(@audit))
  print(report.traffic(@cluster.network.traffic))
}

fn unanswered(action: Str) -> Text { "{action}: no answer, the region is down" }

fn describe_visit(visit: Visit, purpose: Purpose) -> Text {
  Visit { identity, article, .. } = visit
  match purpose {
    :read(none) => "{identity} reads {article}"
    :read(some(link_name)) => "{identity} reads {article} via {link_name}"
    :give(link_name) => "{identity} gives {article} as {link_name}"
    :refund => "{identity} asks for a refund of {article}"
  }
}

table describe_verdict(verdict: Verdict) -> Str {
  :charged  => "opened for a credit"
  :reopened => "opened again for free"
  :gifted   => "opened as a gift"
  :refused  => "refused"
}

table describe_give(outcome: GiveOutcome) -> Str {
  :made(_)       => "made"
  :not_signed_in => "not signed in"
  :not_opened    => "not opened"
  :refused       => "refused"
}

table describe_refund(outcome: RefundOutcome) -> Str {
  :refunded    => "refunded"
  :not_charged => "not charged"
}

table describe_problem(problem: LinkProblem) -> Str {
  :invalid => "not a valid link"
  :expired => "expired"
  :own     => "own link"
  :full    => "link is full"
}

table describe_finding(finding: Finding?) -> Str {
  some(:extra)            => " [extra]"
  some(:needless_refusal) => " [for lack of news]"
  none                    => ""
}

fn describe_drops(kept_before: [Month], node: Node) -> Text {
  dropped = kept_before.filter(month => not node.ledgers.has(month))
  dropped.map(month => ", drops {months.name(month)}").join("")
}

fn describe_faults(faults: Faults) -> Text {
  "has delay {faults.min_delay}..{faults.max_delay}, loss {faults.loss}%, repeats {faults.repeats}%"
}

fn Simulation.line(self, region: Region, text: Str) -> Text { @line_from(@regions[region], text) }

fn Simulation.network_line(self, text: Str) -> Text { @line_from("network", text) }

fn Simulation.line_from(self, source: Str, text: Str) -> Text {
  "t={"{@cluster.network.now}".pad_end(4)} {source.pad_end(8)} {text}\n"
}
