import ./scenario { parse }
import ./slow_models/world { World }
import ./test_helpers/playing { printed_by }
import ./test_helpers/plots { Climate, Place, Theme }
import ./test_helpers/samples { Account, Story }

// Plays the steps in two regions, whose readers get one article a month.
fn printed_by_steps(steps: Str) -> Text { printed_by("regions east west\nallowance 1\n{steps}") }

fn totals(during_splits: Int, on_its_way: Int, refusals: Int) -> List<Text> {
  [
    "Extra articles given away during splits: {during_splits}",
    "Extra articles given away while news was on its way: {on_its_way}",
    "Refusals for lack of news: {refusals}",
  ]
}

fn totals_of(text: Str) -> List<Text> {
  printed_by_steps(text)
    .lines()
    .filter(line => line.starts_with("Extra") or line.starts_with("Refusals"))
    .map(line => Text(line))
}

test "an extra article is put down to a split only if there is one" {
  expect totals_of("split east\nread east ann tides\nread west ann vote") == totals(1, 0, 0)
  expect totals_of("read east ann tides\nread west ann vote") == totals(0, 1, 0)
  expect totals_of("read east ann tides\nwait 2\nread west ann vote") == totals(0, 0, 0)
}

test "the same article on both sides, a gift and a new month give away nothing extra" {
  second = each(
    "read west ann tides",
    "share east pass vote\nread west ann vote via pass",
    "month 2027-02 west\nread west ann vote",
  )
  expect totals_of("split east\nread east ann tides\n{second}") == totals(0, 0, 0)
}

test "going over the limit by signing in isn't extra, but outrunning a sign-in is" {
  joined_late = "read east ann tides\nread east anon-1 vote\nsign-in east anon-1 ann"
  expect totals_of(joined_late) == totals(0, 0, 0)
  expect printed_by_steps(joined_late)
    .contains("anon-1 signs in as ann: 0 left (1 over) in 2027-01")

  expect totals_of(
    "split east\nread east ann tides\nsign-in east anon-1 ann\nread west anon-1 vote"
  ) == totals(1, 0, 0)
}

test "a browser stays signed in when the month turns, and at a region that never heard of it" {
  between = each("month 2027-02", "crash east\nmonth 2028-01", "split east")
  output = printed_by_steps(
    "sign-in east anon-1 ann\n{between}\nread west ann tides\nread west anon-1 tides\nread west anon-1 vote"
  )
  expect output.contains("anon-1 reads tides: opened again for free, 0 left")
  expect output.contains("anon-1 reads vote: refused, 0 left")
}

test "a region that hasn't heard of a grant may refuse it, and that's counted" {
  text = "split east\nread east ann tides\nread west ann vote\nread west ann tides"
  expect totals_of(text) == totals(1, 0, 1)
  expect printed_by_steps(text)
    .contains("ann reads tides: refused, 0 left in 2027-01 [for lack of news]\n")
}

test "with no gifts or sign-ins, the extras are the articles that readers got beyond their one" (
  reads: List<(Bool, Account, Story)>,
) {
  // In a split, each side gives each reader the first article that they ask it for.
  var text = "split east\n", firsts = Map<(Bool, Account), Story>()
  for (is_east, account, story) in reads {
    text += "read {if is_east { "east" } else { "west" }} {account.name} {story.name}\n"
    _ = firsts.get_or_insert((is_east, account), story)
  }

  extras = Account.all.count(account => {
    firsts.get((true, account)) is some(east)
      and firsts.get((false, account)) is some(west)
      and east != west
  })

  expect totals_of(text)[0] == totals(extras, 0, 0)[0]
}

test "a restart says which months it drops, even when it's the one after the last step" {
  output =
    printed_by_steps("read east ann tides\ncrash east\nmonth 2027-03\n{each("restart east", "")}")
  expect output.contains("t=0    east     restarts, drops 2027-01\n")
}

const ann_gives_pass = "places 2\nread east ann tides\ngive east ann pass tides\n"

test "a give lists its reader even at a region that's down, and reports no link unless it made one" {
  output = printed_by_steps("crash east\ngive east ann pass tides\ngive west anon-1 spare tides")
  expect output.contains("1 left     ann\n") and output.contains("1 left     anon-1\n")
  expect not output.contains("Gift links given")
}

test "the count of extras hears of the join in a give that makes no link" {
  joined =
    "sign-in east anon-1 bob\nmonth 2027-02\ngive east anon-1 pass tides\nsign-in east anon-1 ann"
  expect totals_of("{joined}\nread east ann tides\nread west bob vote") == totals(0, 1, 0)
}

test "a gift is extra if a sign-in elsewhere had made the link the reader's own" {
  joined = "sign-in east anon-1 ann\nsign-in east anon-1 bob"
  output = printed_by_steps(
    "{ann_gives_pass}month 2027-02\nread east ann vote\n{joined}\nread west bob tides via pass"
  )
  expect output.contains("via pass: opened as a gift, 1 left in 2027-02 [extra]\n")
}

test "a charge isn't extra if its link only seemed full" {
  filled = "read east anon-1 tides via pass\nread east bob tides via pass"
  elsewhere = "sign-in west anon-1 bob\nread west cleo vote"
  output = printed_by_steps("{ann_gives_pass}{filled}\n{elsewhere}\nread east cleo tides via pass")
  expect output.contains("(link is full): opened for a credit, 0 left in 2027-01\n")
  expect output.contains("0 left (1 over)  cleo\n")
}

test "one month's free places don't make up for another's excess, even once both are dropped" {
  january =
    "read east bob tides via pass\nread east cleo tides via pass\nread west dev tides via pass"
  output = printed_by_steps(
    "{ann_gives_pass}{january}\nmonth 2027-02\nread east bob tides via pass\nmonth 2028-01"
  )
  expect output.contains("  pass to tides, by ann in 2027-01: 4 taken (1 over)\n")
}

const ann_is_refunded = "read east ann tides\nrefund east ann tides\n"

test "a refunded article opens for free with no credit left, after a crash and elsewhere" {
  between = each("read east", "crash east\nrestart east\nread east", "wait 2\nread west")
  expect printed_by_steps("{ann_is_refunded}read east ann vote\n{between} ann tides")
    .contains("ann reads tides: opened again for free, 0 left in 2027-01\n")
}

test "a refund also undoes the charge that a region makes before it hears, which isn't extra" {
  output = printed_by_steps("split east\n{ann_is_refunded}read east ann vote\nread west ann tides")
  expect output.contains("west     ann reads tides: opened for a credit, 0 left in 2027-01\n")
  expect output.contains("2027-01        1       0  0 left     ann\n")
}

test "a refund leaves another name's charge alone, until the two are one reader" {
  both_paid = "read east anon-1 tides\n{ann_is_refunded}"
  expect printed_by_steps(both_paid).contains("2027-01        1       0  0 left     anon-1\n")
  expect printed_by_steps("{both_paid}sign-in east anon-1 ann\nrefund east anon-1 tides")
    .contains("anon-1 asks for a refund of tides: not charged, 1 left in 2027-01\n")
}

test "a refund by a region whose clock is behind leaves this month's charge" {
  output = printed_by_steps("month 2027-02 west\nread west ann tides\nwait 2\n{ann_is_refunded}")
  expect output.contains("2027-01        0       0  1 left     ann\n")
  expect output.contains("2027-02        1       0  0 left     ann\n")
}

test "a refund lists its reader even at a region that's down, and joins nothing there" {
  output = printed_by_steps(
    "sign-in east anon-1 ann\nmonth 2027-03\ncrash east\nrefund east anon-1 tides\nrefund east bob tides"
  )
  expect output.contains("1 left     anon-1\n") and output.contains("1 left     bob\n")
}

test "the count of extras hears of the join in a refund that finds no charge" {
  joined =
    "sign-in east anon-1 bob\nmonth 2027-02\nrefund east anon-1 tides\nsign-in east anon-1 ann"
  expect totals_of("{joined}\nread east ann tides\nread west bob vote") == totals(0, 1, 0)
}

test "a refund that finds no charge counts for nothing in the marks" {
  expect totals_of("read east ann tides\nrefund west ann tides\nread west ann vote")
    == totals(0, 1, 0)
}

type EventCount = Int where 0 <= it <= 150

// Leaves out what the model doesn't work out: padding, the time taken to settle, and the traffic.
fn modeled_lines(output: Str) -> List<Text> {
  output.lines()
    .filter(
      line => not (line.is_blank() or line.contains(" settles: ") or line.starts_with("Messages: "))
    )
    .map(line => line.words().list().join(" "))
}

fn expect_same_lines(printed: Str, expected: Str) {
  (printed_lines, expected_lines) = (modeled_lines(printed), modeled_lines(expected))
  for at, line in expected_lines { expect printed_lines.get(at) == line }
  expect printed_lines.size == expected_lines.size
}

test "every decision, allowance, table and extra that's printed is the model's" (
  seed: u64,
  event_count: EventCount,
) {
  plot = plots.draw(seed, event_count, :steady, each(Theme.all))
  var world = World(plot), expected = world.heading()
  for event in plot.events { expected += world.run(event) }
  expect_same_lines(printed_by(plot.text()), expected + world.finish())
}

fn Simulation.tell_what_arrived(self, edit world: World, start: Month) {
  for place in Place.all {
    node = @cluster.node(Int(place)) else continue
    world.hear(place, (month, sample) => {
      node.ledgers.get(start + month) is some(ledger)
        and ledger.journal.since(0).has(sample.record())
    })
  }
}

test "on an erratic network, what's printed is the model's, given the news that got through" (
  seed: u64,
  event_count: EventCount,
) {
  plot = plots.draw(seed, event_count, :erratic, each(Theme.all))
  parsed = parse(plot.text())
  var simulation = Simulation(parsed), world = World(plot)
  for at, event in plot.events {
    expect_same_lines(simulation.run(parsed.steps[at]), world.run(event))
    if event is :wait(_) { simulation.tell_what_arrived(edit world, parsed.start) }
  }

  var ending = ""
  simulation.finish(piece => ending.add(piece))
  simulation.tell_what_arrived(edit world, parsed.start)
  expect_same_lines(ending, world.finish())
}

fn outcomes_to_reach(theme: Theme) -> List<Text> {
  match theme {
    :reading => [
      "opened again for free",
      "opened as a gift",
      "not a valid link",
      "the region is down",
      "over)",
      "[extra]",
      "[for lack of news]",
      "during splits: 1",
      "on its way: 1",
      "but stays in",
      "drops",
    ]
    :giving => [
      ": made",
      "not signed in",
      "not opened",
      "refused, 0 to give",
      "to give (1 over)",
      "(expired)",
      "(own link)",
      "(link is full)",
      "taken (1 over)",
    ]
    :refunding => [
      "refunded, 1 left",
      "refunded, 0 left in",
      "refunded, 0 left (1 over)",
      "not charged",
      "refund of tides: no answer",
      "[extra]",
      "[for lack of news]",
    ]
  }
}

test "the drawn scenarios often reach each outcome of their theme" {
  (climate, theme) = (each(Climate.all), each(Theme.all))
  outputs =
    List.filled_by(100, seed => printed_by(plots.draw(u64(seed), 150, climate, theme).text()))
  for outcome in outcomes_to_reach(theme) {
    expect outputs.count(output => output.contains(outcome)) >= 10
  }
}
