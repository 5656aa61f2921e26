// Reads a scenario: the regions, and what happens to them, a step on each line.
import unicode
import ./gift_links { LinkName }
import ./history { Article }
import ./months { Month }
import ./network { Faults, Percent, Region, Ticks }
import ./readers { Identity, is_browser }

pub data Scenario {
  regions: List<Text> = [],
  allowance: Size = 3,
  gifts: Size = 2,
  places: Size = 3,
  seed: u64 = 1,
  start: Month = 2027 * 12,
  steps: List<Step> = [],
}

// What a reader comes to a region to do with an article.
pub type Purpose = read(via: LinkName?) | give(LinkName) | refund

pub type Step =
  | visit(Region, Identity, Article, Purpose)
  | share(Region, LinkName, Article)
  | sign_in(Region, browser: Identity, account: Identity)
  | network(Faults)
  | split(sides: List<List<Region>>)
  | heal
  | crash(Region)
  | restart(Region)
  | set_clocks(Month, List<Region>)
  | wait(Ticks)
  | show

// A setting comes before the first step, and has one value.
table Setting | placeholder: Str {
  allowance   | "COUNT"
  gifts       | "COUNT"
  places      | "COUNT"
  seed        | "NUMBER"
  start       | "YYYY-MM"
}

pub data BadLine { number: Int, problem: Text }
type Mistake { problem: Text }

type Parser { scenario: Scenario = Scenario {}, link_names: Set<Text> = Set() }

pub fn parse(text: Str) -> Scenario {
  var parser = Parser {}
  for index, line in lines_of(text.trim_prefix("\u{feff}")) {
    parser.add_line(line) catch e { fail BadLine { number: index + 1, problem: e.problem } }
  }

  if parser.scenario.regions.is_empty() { fail BadLine { number: 1, problem: regions_come_first } }
  take parser.scenario
}

const regions_come_first = "a scenario begins with its regions, as in: regions east west"

// A line ends at LF, CR LF or a lone CR.
fn lines_of(text: Str) -> List<Str> { text.lines().flat_map(line => line.split('\r').list()) }

// Char.is_space would also take control characters that are mistakes, such as U+0085.
fn is_space(char: Char) -> Bool {
  char is ' ' | '\t' | '\u{c}' | '\u{a0}' | '\u{1680}'
    or char is '\u{2000}'..='\u{200a}' | '\u{202f}' | '\u{205f}' | '\u{3000}'
}

// The words before any comment, which begins with a # at the start of a word.
fn words_of(line: Str) -> List<Str> {
  var words = List<Str>(), rest = line
  loop {
    rest = unicode.split_prefix_where(rest, is_space).1
    if rest.is_empty() or rest.starts_with("#") { return words }
    (word, after) = unicode.split_prefix_where(rest, char => not is_space(char))
    words.push(word)
    rest = after
  }
}

fn Parser.add_line(edit self, line: Str) {
  words = words_of(line)
  if words.is_empty() { return }
  if words.any(word => word.chars.any(char => char.is_unsafe_to_print())) {
    fail Mistake { problem: "it has a control character" }
  }

  if @scenario.regions.is_empty() {
    @scenario.regions = parse_regions(words)
  } else if Setting.from_name(words[0]) is some(setting) {
    @set_up(setting, words[1..])
  } else {
    step = @parse_step(words)
    @scenario.steps.push(step)
  }
}

fn parse_regions(words: [Str]) -> List<Text> {
  ["regions", _, ..] = words else fail Mistake { problem: regions_come_first }
  var names = List<Text>()
  for name in words[1..] {
    if name.has('|') {
      fail Mistake { problem: "a region's name can't have a | in it" }
    }

    if names.has(name) { fail Mistake { problem: "{name} is listed twice" } }
    names.push(name)
  }

  names
}

fn Parser.set_up(edit self, setting: Setting, values: [Str]) {
  if not @scenario.steps.is_empty() {
    fail Mistake { problem: "{setting.name} has to come before the first step" }
  }

  [value] = values else fail expected("{setting.name} {setting.placeholder}")
  match setting {
    :allowance => @scenario.allowance = parse_count(value)
    :gifts => @scenario.gifts = parse_count(value)
    :places => @scenario.places = parse_count(value)
    :seed => @scenario.seed = value.to_u64() else fail not_a("a seed", value)
    :start => @scenario.start = parse_month(value)
  }
}

fn Parser.parse_step(edit self, words: [Str]) -> Step {
  match words {
    ["read", region, identity, article] => @visit(region, identity, article, :read(none))
    ["read", region, identity, article, "via", link_name] => {
      if not @link_names.has(link_name) {
        fail Mistake { problem: "no earlier line shares a link called {link_name}" }
      }

      @visit(region, identity, article, :read(LinkName(link_name)))
    }
    ["share", region, name, article] => {
      link_name = @new_link_name(name)
      :share(@region(region), link_name, Article(article))
    }
    ["give", region, identity, name, article] => {
      link_name = @new_link_name(name)
      @visit(region, identity, article, :give(link_name))
    }
    ["refund", region, identity, article] => @visit(region, identity, article, :refund)
    ["sign-in", region, browser, account] => {
      if not is_browser(Identity(browser)) or is_browser(Identity(account)) {
        fail Mistake { problem: "a browser's name begins with anon-, and an account's doesn't" }
      }

      :sign_in(@region(region), Identity(browser), Identity(account))
    }
    ["network", ..] => :network(parse_faults(words[1..]))
    ["split", _, ..] => :split(@parse_sides(words[1..]))
    ["heal"] => :heal
    ["crash", region] => :crash(@region(region))
    ["restart", region] => :restart(@region(region))
    ["month", month] => :set_clocks(parse_month(month), @all_regions())
    ["month", month, ..] => :set_clocks(parse_month(month), words[2..].map(name => @region(name)))
    ["wait", ticks] => :wait(parse_count(ticks))
    ["show"] => :show
    else => fail misused(words[0])
  }
}

fn Parser.visit(self, region: Str, identity: Str, article: Str, take purpose: Purpose) -> Step {
  :visit(@region(region), Identity(identity), Article(article), purpose)
}

fn Parser.new_link_name(edit self, name: Str) -> LinkName {
  if not @link_names.add(name) {
    fail Mistake { problem: "there's already a link called {name}" }
  }

  LinkName(name)
}

fn Parser.region(self, name: Str) -> Region {
  @scenario.regions.find(name) else fail not_a("a region", name)
}

fn Parser.all_regions(self) -> List<Region> {
  List.filled_by(@scenario.regions.size, at => Region(at))
}

// A | begins the next side, even in the middle of a word.
fn names_on_each_side(words: [Str]) -> List<List<Str>> {
  var sides = List<List<Str>>(), side = List<Str>()
  for word in words {
    var follows_a_bar = false
    for name in word.split('|') {
      if follows_a_bar { sides.push(replace(edit side, [])) }
      if not name.is_empty() { side.push(name) }
      follows_a_bar = true
    }
  }

  sides.push(side)
  sides
}

// The regions that aren't named form the last side.
fn Parser.parse_sides(self, words: [Str]) -> List<List<Region>> {
  var sides = List<List<Region>>(), named = Set<Region>()
  for names in names_on_each_side(words) {
    side = names.map(name => @region(name))
    if side.is_empty() { fail misused("split") }
    for region in side {
      if not named.add(region) {
        fail Mistake { problem: "{@scenario.regions[region]} is listed twice" }
      }
    }

    sides.push(side)
  }

  rest = @all_regions().filter(region => not named.has(region))
  if not rest.is_empty() { sides.push(rest) }
  if sides.size < 2 { fail Mistake { problem: "a split needs two sides" } }
  sides
}

fn parse_faults(words: [Str]) -> Faults {
  var faults = Faults {}
  for pair in words.chunks(2) {
    match pair {
      ["delay", range] => {
        (low, high) = range.cut_text("..")
        not_a_range = not_a("a range from low to high", range)
        if low == "" or high == "" { fail not_a_range }
        (min_delay, max_delay) = (parse_count(low), parse_count(high else low))
        if min_delay > max_delay { fail not_a_range }
        faults = Faults { ..faults, min_delay, max_delay }
      }
      ["loss", chance] => faults.loss = parse_percent(chance)
      ["repeats", chance] => faults.repeats = parse_percent(chance)
      else => fail misused("network")
    }
  }

  faults
}

fn parse_count(word: Str) -> u32 {
  if word.to_u64() is some(number) and u32.of(number) is some(count) { return count }
  fail not_a("a number from 0 to {u32.max_value()}", word)
}

fn parse_percent(word: Str) -> Percent {
  if word.strip_suffix("%")?.parse_digits(10) is some(number)
      and Percent.of(number) is some(percent) {
    return percent
  }

  fail not_a("a chance from 0% to 100%", word)
}

fn parse_month(word: Str) -> Month {
  months.parse(word) else fail not_a("a month such as 2027-01", word)
}

fn not_a(wanted: Str, word: Str) -> Mistake { Mistake { problem: "{word} isn't {wanted}" } }

fn expected(form: Str) -> Mistake { Mistake { problem: "expected: {form}" } }

fn misused(command: Str) -> Mistake {
  form = usage(command) else return Mistake { problem: "{command} isn't a step" }
  expected(form)
}

table usage(command: Str) -> Str? {
  "read"    => "read REGION READER ARTICLE [via LINK]"
  "share"   => "share REGION LINK ARTICLE"
  "give"    => "give REGION READER LINK ARTICLE"
  "refund"  => "refund REGION READER ARTICLE"
  "sign-in" => "sign-in REGION BROWSER ACCOUNT"
  "network" => "network [delay LOW..HIGH] [loss N%] [repeats N%]"
  "split"   => "split REGION... [| REGION...]..."
  "heal"    => "heal"
  "crash"   => "crash REGION"
  "restart" => "restart REGION"
  "month"   => "month YYYY-MM [REGION...]"
  "wait"    => "wait TICKS"
  "show"    => "show"
  else      => none
}
