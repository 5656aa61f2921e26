// Makes up a scenario from a seed: three regions, over three months, on a bad network. It's written
// as text, so that a run can be saved, edited and played again.
import random
import ./months { Month }

pub type ReaderCount = u32 where it >= 1

const regions: List<Text> = ["east", "west", "north"]
const names: List<Text> = ["ann", "bob", "cleo", "dev", "eva", "finn"]
const articles: List<Text> = ["tides", "vote", "opera", "chess", "rugby", "bees", "rent", "comet"]
const first_month: Month = 2027 * 12
const month_count = 3

data Read { region: Text, identity: Text, article: Text }

type Author {
  rng: random.Rng,
  reader_count: ReaderCount,
  // A restart reads every record again, so a long run has no more crashes than a middling one.
  crash_chance: F64,
  clocks: List<Month> = List.filled(regions.size, first_month),
  is_split: Bool = false,
  down: Text? = none,
  // The article that each link so far is for.
  links: List<Text> = [],
  last_read: Read? = none,
}

pub fn scenario(seed: u64, step_count: u32, reader_count: ReaderCount) -> Text {
  crash_chance = 500.0 / F64(max(step_count, 500))
  var author = Author { rng: random.new(seed), reader_count, crash_chance }
  var text = """
    regions {regions.join(" ")}
    allowance 3
    gifts 2
    places 3
    seed {seed}
    start {months.name(first_month)}
    network delay 1..4 loss 15% repeats 15%

    """
  for index in 0..Int(step_count) {
    text += "{author.next_step(first_month + index * month_count / step_count)}\n"
  }

  text
}

fn Author.next_step(edit self, true_month: Month) -> Text {
  at = @rng.below(regions.size)
  region = regions[at]

  // A clock only catches up when its region is picked, so they turn over at different times.
  if @clocks[at] < true_month {
    @clocks[at] = true_month
    return "month {months.name(true_month)} {region}"
  }

  match @rng.below(100) {
    // Splits are what a run is meant to show, so the network is seldom whole for long.
    0..=9 if not @is_split => {
      @is_split = true
      "split {region}"
    }
    0..=45 => @read(region)
    46..=50 => @give(region)
    51..=61 => @gift(region)
    62..=67 => {
      name = @name()
      "sign-in {region} anon-{name} {name}"
    }
    68..=72 if @is_split => {
      @is_split = false
      "heal"
    }
    75..=78 if @rng.chance(@crash_chance) => @crash_or_restart(region)
    // A crash shouldn't last for most of a short run.
    79..=88 if @down is not none => @crash_or_restart(region)
    else => "wait {@rng.between(2, 8)}"
  }
}

fn Author.pick(edit self, words: [Text]) -> Text { words[@rng.below(words.size)] }

fn Author.name(edit self) -> Text {
  number = @rng.below(@reader_count)
  name = names[number % names.size]
  if number < names.size { name } else { "{name}{number / names.size + 1}" }
}

fn Author.identity(edit self) -> Text {
  name = @name()
  if @rng.chance(0.3) { "anon-{name}" } else { name }
}

fn Author.read(edit self, region: Str) -> Text {
  (identity, article) = (@identity(), @pick(articles))
  @last_read = Read { region, identity, article }
  "read {region} {identity} {article}"
}

// A reader gives what they last asked for, as they can only give what they've opened.
fn Author.give(edit self, region: Str) -> Text {
  last = @last_read else return @read(region)
  @links.push(last.article)
  "give {last.region} {last.identity} link-{@links.size} {last.article}"
}

fn Author.gift(edit self, region: Str) -> Text {
  if @links.is_empty() or @rng.chance(0.15) {
    article = @pick(articles)
    @links.push(article)
    return "share {region} link-{@links.size} {article}"
  }

  at = if @rng.chance(0.5) { @links.size - 1 } else { @rng.below(@links.size) }
  "read {region} {@identity()} {@links[at]} via link-{at + 1}"
}

fn Author.crash_or_restart(edit self, region: Str) -> Text {
  if @down.take() is some(crashed) { return "restart {crashed}" }
  @down = region
  "crash {region}"
}
