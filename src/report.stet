// The tables and totals that a simulation prints.
import unicode
import ./access
import ./audit { Audit, GivenLink, PlaceCount }
import ./cluster { Cluster }
import ./ledger { Ledger }
import ./months { Month }
import ./network { Traffic }
import ./node { Node }
import ./readers { Identity }

fn excess(over: Int) -> Text {
  if over > 0 { " ({over} over)" } else { "" }
}

fn left(ledger: Ledger, allowance: Size, identity: Identity) -> Text {
  over = ledger.credits_used(identity) - allowance
  "{access.credits_left(ledger, allowance, identity)} left{excess(over)}"
}

pub fn balance(node: Node, identity: Identity) -> Text {
  "{left(node.current(), node.policy.allowance, identity)} in {months.name(node.month)}"
}

pub fn links_to_give(node: Node, identity: Identity) -> Text {
  spare = node.policy.gifts - node.current().links_made(identity)
  "{max(spare, 0)} to give{excess(-spare)} in {months.name(node.month)}"
}

// What each region believes just now.
pub fn views(cluster: Cluster, regions: [Text], visitors: Set<Identity>) -> Text {
  var rows: List<List<Text>> = [["reader"] + regions]
  for identity in visitors {
    balances = List.filled_by(regions.size, region => {
      if cluster.node(region) is some(node) { balance(node, identity) } else { "down" }
    })

    rows.push(["{identity}"] + balances)
  }

  unicode.format_table(rows, [])
}

// A table for each month that's still kept. The nodes have settled, so any of them speaks for all.
// Every table lists every reader, so each is printed before the next is made.
pub fn print_allowances<E>(nodes: [Node], visitors: Set<Identity>, print: fn(Str) fails E) {
  for month in Set.of(nodes.flat_map(node => node.ledgers.keys())).keys().sorted() {
    node = nodes.first_where(node => node.ledgers.has(month)) else panic("a node listed the month")
    print("{month_table(month, node.ledgers[month], node.policy.allowance, visitors)}\n")
  }
}

fn month_table(month: Month, ledger: Ledger, allowance: Size, visitors: Set<Identity>) -> Text {
  var rows: List<List<Text>> = [["month", "charged", "gifted", "allowance", "reader"]]
  for leader, identities in visitors.keys().group_by(identity => ledger.leader(identity)) {
    rows.push([
      months.name(month),
      "{ledger.credits_used(leader)}",
      "{ledger.gift_count(leader)}",
      left(ledger, allowance, leader),
      // This comes last, so that one reader with many names doesn't widen every row.
      identities.map(identity => "{identity}").sorted().join(" + "),
    ])
  }

  unicode.format_table(rows, [:left, :right, :right])
}

pub fn costs(audit: Audit, regions: [Text]) -> Text {
  var text = ""
  for (heading, is_during_split) in [
    ("during splits", true),
    ("while news was on its way", false),
  ] {
    extras = audit.extras.filter(extra => extra.is_during_split == is_during_split)
    text += "Extra articles given away {heading}: {extras.size}\n"
    for extra in extras {
      text += "  {extra.article} to {extra.identity}, by {regions[extra.region]} in {months.name(extra.month)}\n"
    }
  }

  text + "Refusals for lack of news: {audit.needless_refusals}\n"
}

pub fn given_links(audit: Audit) -> Text {
  if audit.given_links.is_empty() { return "" }

  counts = audit.place_counts()
  var text = "Gift links given: {audit.given_links.size}\n"
  for link in audit.given_links {
    GivenLink { terms, article } = link
    count = counts.get(terms.name) else PlaceCount {}
    text += "  {terms.name} to {article}, by {terms.giver} in {months.name(terms.month)}: "
    text += "{count.taken} taken{excess(count.over)}\n"
  }

  text
}

pub fn traffic(totals: Traffic) -> Text {
  "Messages: {totals.sent} sent, {totals.repeated} repeated, {totals.lost} lost\n"
}
