// How much memory a run takes. The tests of scenarios limit what's held at once, which leaves out
// what has been freed. Those of a cluster, at the end, count all that's allocated.
import random
import sim
import tasks
import ./cluster { Cluster }
import ./history { Article }
import ./months
import ./network { Faults, Region }
import ./node { Visit }
import ./readers { Identity }
import ./scenario { parse }
import ./simulation
import ./test_helpers/newspaper { january, new_cluster }
import ./test_helpers/playing { printed_by }
import ./test_helpers/samples { pick }

fn expect_to_play_within(bytes: Int, text: Str) {
  parsed = parse(text)
  tasks.isolated(limits: tasks.Limits { memory: bytes }, () => simulation.play(parsed, _ => {}))
}

fn reads(count: Size) -> Text {
  List.filled_by(count, number => "read east r{number} tides\n").join("")
}

test "restarts take as little memory on a slow network as on a quick one" {
  expect_to_play_within(
    1_500_000,
    "regions east west\nnetwork delay {each(1, 200)}\n{reads(500)}wait 200\n"
      + "crash east\nrestart east\nwait 1\n".repeat(200),
  )
}

// West's clock is stuck, so it keeps every month that east goes through.
fn months_piled_up_at_west(count: Size) -> Text {
  List
    .filled_by(count, month => {
      "month {months.name(january + month)} east\nread east ann tides\nwait 2\n"
    })
    .join("")
}

test "a region that keeps many months takes little memory to ask for news on a slow network" {
  expect_to_play_within(
    2_000_000,
    "regions east west\n{months_piled_up_at_west(200)}network delay {each(1, 1000)}\n"
      + "read east ann vote\nwait 1000\n",
  )
}

test "the last tables take little memory, though each month's lists every reader" {
  expect_to_play_within(2_000_000, "regions east west\n{reads(300)}{months_piled_up_at_west(150)}")
}

const regions: List<Text> = ["east", "west", "north"]

// A scenario that's being drawn. Each read is by a new reader, so it makes one record at most.
type Draft { rng: random.Rng, text: Text = "regions east west north\n", read_count: Int = 0 }

fn Draft.region(edit self) -> Text { pick(edit @rng, regions) }

fn Draft.read(edit self, region: Str) {
  @text += "read {region} r{@read_count} tides\n"
  @read_count += 1
}

fn Draft.read_in_month(edit self, region: Str, month: Size) {
  @text += "month {months.name(january + month)} {region}\n"
  @read(region)
  @text += "wait 2\n"
}

// A backlog of records, and then a stretch of time with its own faults and its own rate of crashes.
fn Draft.add_stretch(edit self) {
  max_delay = @rng.between(0, 150)
  @text += "network delay {@rng.between(0, max_delay)}..{max_delay}"
  @text += " loss {@rng.between(0, 50)}% repeats {@rng.between(0, 100)}%\n"
  @text += if @rng.chance(0.2) { "split {@region()}\n" } else { "heal\n" }
  for _ in 0..@rng.between(0, 200) { @read(@region()) }

  crash_rate = @rng.float()
  for _ in 0..100 {
    if @rng.chance(0.2) { @read(@region()) }
    for region in regions {
      if @rng.chance(crash_rate) { @text += "crash {region}\n" }
      if @rng.chance(0.8) { @text += "restart {region}\n" }
    }

    @text += "wait 1\n"
  }
}

fn messages_sent_in(text: Str) -> Int {
  output = printed_by(text)
  totals = output.cut_last_text("Messages: ").1 else panic("the report ends with the messages")
  totals.cut(' ').0.to_int() else panic("their count comes first")
}

fn Draft.expect_memory_to_keep_in_step(self) {
  expect_to_play_within(100_000 + 400 * messages_sent_in(@text) + 4000 * @read_count, @text)
}

test "whatever fails, a run holds no more than so much for each message and record" (seed: u64) {
  var draft = Draft { rng: random.new(seed) }
  for _ in 0..2 { draft.add_stretch() }
  draft.expect_memory_to_keep_in_step()
}

test "with clocks far apart, a run holds no more than so much for each message and record" (
  seed: u64,
) {
  var draft = Draft { rng: random.new(seed) }
  ahead = draft.region()
  month_count = draft.rng.between(100, 300)
  for month in 0..month_count { draft.read_in_month(ahead, month) }

  // Records go on arriving, for old months and new ones, while many asks are on their way.
  draft.text += "network delay {draft.rng.between(0, 600)}..600\n"
  read_rate = draft.rng.float() / 4.0
  for tick in 0..400 {
    if draft.rng.chance(read_rate) { draft.read(draft.region()) }
    if draft.rng.chance(0.02) { draft.read_in_month(ahead, month_count + tick) }
    draft.text += "wait 1\n"
  }

  draft.expect_memory_to_keep_in_step()
}

fn read_as_new_reader(edit cluster: Cluster, region: Region, number: Int) {
  _ = cluster.read(region, Visit { identity: Identity("r{number}"), article: Article("tides") })
}

fn bytes_to_spread_a_backlog(delay: u32) -> Int {
  var cluster = new_cluster(1)
  cluster.set_faults(Faults { min_delay: delay, max_delay: delay })
  for number in 0..500 { read_as_new_reader(edit cluster, 0, number) }

  bytes = sim.bytes_allocated(() => {
    for _ in 0..200 { cluster.tick() }
  })

  expect cluster.running(2).credits_left(Identity("r499")) == 1
  bytes
}

test "a backlog takes little more memory to spread on a slow network than on a quick one" {
  expect bytes_to_spread_a_backlog(delay: 50) < 2 * bytes_to_spread_a_backlog(delay: 1)
}

// Delays, repeats and losses cause more messages, but what each one costs doesn't depend on them.
test "memory grows with the messages plus the records, and not with their product" (seed: u64) {
  var cluster = new_cluster(seed), rng = random.stream(seed, 1), record_count = 0
  bytes = sim.bytes_allocated(() => {
    for _ in 0..3 {
      max_delay = u32(rng.between(0, 60))
      cluster.set_faults(Faults {
        min_delay: u32(rng.between(0, max_delay)),
        max_delay,
        loss: rng.between(0, 100),
        repeats: rng.between(0, 100),
      })

      if rng.chance(0.3) { cluster.split([[rng.below(3)]]) } else { cluster.heal() }
      if rng.chance(0.3) { cluster.set_clock(rng.below(3), january + rng.below(4)) }
      for tick in 0..60 {
        for _ in 0..rng.between(0, if tick == 0 { 200 } else { 2 }) {
          read_as_new_reader(edit cluster, rng.below(3), record_count)
          record_count += 1
        }

        cluster.tick()
      }
    }

    _ = cluster.settle()
  })

  expect bytes <= 1000 * cluster.network.traffic.sent + 10_000 * record_count
}
