// How much memory whole runs hold at once. A limit counts that, and not what they've freed.
import random
import tasks
import ./months
import ./scenario { parse }
import ./simulation
import ./test_helpers/newspaper { january }
import ./test_helpers/playing { printed_by }
import ./test_helpers/samples { pick }

fn expect_to_play_within(bytes: Int, text: Str) {
  parsed = parse(text)
  tasks.isolated(limits: tasks.Limits { memory: bytes }, () => simulation.play(parsed, _ => {}))
}

fn reads(count: Size) -> Text {
  List.filled_by(count, number => "read east r{number} tides\n").join("")
}

test "restarts take as little memory on a slow network as on a quick one" {
  expect_to_play_within(
    1_500_000,
    "regions east west\nnetwork delay {each(1, 200)}\n{reads(500)}wait 200\n"
      + "crash east\nrestart east\nwait 1\n".repeat(200),
  )
}

// West's clock is stuck, so it keeps every month that east goes through.
fn months_piled_up_at_west(count: Size) -> Text {
  List
    .filled_by(count, month => {
      "month {months.name(january + month)} east\nread east ann tides\nwait 2\n"
    })
    .join("")
}

test "a region that keeps many months takes little memory to ask for news on a slow network" {
  expect_to_play_within(
    2_000_000,
    "regions east west\n{months_piled_up_at_west(200)}network delay {each(1, 1000)}\n"
      + "read east ann vote\nwait 1000\n",
  )
}

test "the last tables take little memory, though each month's lists every reader" {
  expect_to_play_within(2_000_000, "regions east west\n{reads(300)}{months_piled_up_at_west(150)}")
}

const regions: List<Text> = ["east", "west", "north"]

// A scenario that's being drawn. Each read is by a new reader, so it makes one record at most.
type Draft { rng: random.Rng, text: Text = "regions east west north\n", read_count: Int = 0 }

fn Draft.region(edit self) -> Text { pick(edit @rng, regions) }

fn Draft.read(edit self, region: Str) {
  @text += "read {region} r{@read_count} tides\n"
  @read_count += 1
}

fn Draft.read_in_month(edit self, region: Str, month: Size) {
  @text += "month {months.name(january + month)} {region}\n"
  @read(region)
  @text += "wait 2\n"
}

// A backlog of records, and then a stretch of time with its own faults and its own rate of crashes.
fn Draft.add_stretch(edit self) {
  max_delay = @rng.between(0, 150)
  @text += "network delay {@rng.between(0, max_delay)}..{max_delay}"
  @text += " loss {@rng.between(0, 50)}% repeats {@rng.between(0, 100)}%\n"
  @text += if @rng.chance(0.2) { "split {@region()}\n" } else { "heal\n" }
  for _ in 0..@rng.between(0, 200) { @read(@region()) }

  crash_rate = @rng.float()
  for _ in 0..100 {
    if @rng.chance(0.2) { @read(@region()) }
    for region in regions {
      if @rng.chance(crash_rate) { @text += "crash {region}\n" }
      if @rng.chance(0.8) { @text += "restart {region}\n" }
    }

    @text += "wait 1\n"
  }
}

fn messages_sent_in(text: Str) -> Int {
  output = printed_by(text)
  totals = output.cut_last_text("Messages: ").1 else panic("the report ends with the messages")
  totals.cut(' ').0.to_int() else panic("their count comes first")
}

fn Draft.expect_memory_to_keep_in_step(self) {
  expect_to_play_within(100_000 + 400 * messages_sent_in(@text) + 4000 * @read_count, @text)
}

test "whatever fails, a run holds no more than so much for each message and record" (seed: u64) {
  var draft = Draft { rng: random.new(seed) }
  for _ in 0..2 { draft.add_stretch() }
  draft.expect_memory_to_keep_in_step()
}

test "with clocks far apart, a run holds no more than so much for each message and record" (
  seed: u64,
) {
  var draft = Draft { rng: random.new(seed) }
  ahead = draft.region()
  month_count = draft.rng.between(100, 300)
  for month in 0..month_count { draft.read_in_month(ahead, month) }

  // Records go on arriving, for old months and new ones, while many asks are on their way.
  draft.text += "network delay {draft.rng.between(0, 600)}..600\n"
  read_rate = draft.rng.float() / 4.0
  for tick in 0..400 {
    if draft.rng.chance(read_rate) { draft.read(draft.region()) }
    if draft.rng.chance(0.02) { draft.read_in_month(ahead, month_count + tick) }
    draft.text += "wait 1\n"
  }

  draft.expect_memory_to_keep_in_step()
}
