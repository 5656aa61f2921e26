import random
import ./test_helpers/samples { pick }

fn step(line: Str) -> Step { parse("regions east west north\n{line}").steps[0] }

fn problem(lines: Str) -> Text {
  _ = parse("regions east west\n{lines}") catch e { return "{e.number}: {e.problem}" }
  "accepted"
}

test "the setup has defaults, and comments and blank lines are skipped" {
  expect parse("\u{feff}# Two regions.\r\n\r\nregions east Zürich  # That's all.\r\n")
    == Scenario { regions: ["east", "Zürich"], allowance: 3, seed: 1, start: 2027 * 12 }
  expect parse("regions east\nallowance 0\nseed 9\nstart 2030-02")
    == Scenario { regions: ["east"], allowance: 0, seed: 9, start: 2030 * 12 + 1 }
}

test "the limits on giving are set as the allowance is" {
  expect parse("regions east") is Scenario { gifts: 2, places: 3, .. }
  expect parse("regions east\ngifts 0\nplaces 4294967295")
    is Scenario { gifts: 0, places: 4294967295, .. }

  setting = each("gifts", "places")
  expect problem(setting) == "2: expected: {setting} COUNT"
  expect problem("{setting} 4294967296") == "2: 4294967296 isn't a number from 0 to 4294967295"
  expect problem("heal\n{setting} 2") == "3: {setting} has to come before the first step"
}

test "a setting has just one value" {
  (setting, form) = each(("allowance", "COUNT"), ("seed", "NUMBER"), ("start", "YYYY-MM"))
  expect problem(each("{setting}", "{setting} 1 2")) == "2: expected: {setting} {form}"
}

test "each kind of step" {
  (ann, tides) = (Identity("ann"), Article("tides"))
  expect parse("regions east west\nshare west pass tides\nread east ann tides via pass").steps
    == [:share(1, LinkName("pass"), tides), :visit(0, ann, tides, :read(LinkName("pass")))]
  expect step("read north ann tides") == :visit(2, ann, tides, :read(none))
  expect step("give west ann pass tides") == :visit(1, ann, tides, :give(LinkName("pass")))
  expect step("refund west ann tides") == :visit(1, ann, tides, :refund)
  expect step("sign-in west anon-1 ann") == :sign_in(1, Identity("anon-1"), ann)
  expect step("network repeats 5% delay 0..4 loss 100%")
    == :network(Faults { min_delay: 0, max_delay: 4, loss: 100, repeats: 5 })
  expect step("network delay 3") == :network(Faults { min_delay: 3, max_delay: 3 })
  expect step("split west") == :split([[1], [0, 2]])
  expect step("split north|west | east") == :split([[2], [1], [0]])
  expect step("month 2027-02") == :set_clocks(2027 * 12 + 1, [0, 1, 2])
  expect step("month 2027-02 west") == :set_clocks(2027 * 12 + 1, [1])
  expect ["heal", "crash west", "restart west", "wait 4", "show"].map(line => step(line))
    == [:heal, :crash(1), :restart(1), :wait(4), :show]
}

test "a mistake is reported with its line" {
  expect parse("") fails BadLine { number: 1, .. }
  expect parse("\nread east ann tides") fails BadLine { number: 2, .. }
  expect parse(each("regions", "regions a a", "regions a|b")) fails BadLine { number: 1, .. }
  expect problem("dance") == "2: dance isn't a step"
  expect problem("read east ann") == "2: expected: read REGION READER ARTICLE [via LINK]"
  expect problem("give east pass tides") == "2: expected: give REGION READER LINK ARTICLE"
  expect problem("refund east ann") == "2: expected: refund REGION READER ARTICLE"
  expect problem("read south ann tides") == "2: south isn't a region"
  expect problem("read east \u{1b}ann tides") == "2: it has a control character"
  expect problem("read east ann tides via pass") == "2: no earlier line shares a link called pass"
  expect problem("share east pass tides\nshare west pass vote")
    == "3: there's already a link called pass"
  expect problem(each("sign-in east ann bob", "sign-in east anon-1 anon-2"))
    == "2: a browser's name begins with anon-, and an account's doesn't"
  expect problem("heal\nallowance 2") == "3: allowance has to come before the first step"
  expect problem("split east west") == "2: a split needs two sides"
  expect problem("seed x") == "2: x isn't a seed"
  expect problem("split east |") == "2: expected: split REGION... [| REGION...]..."
  expect problem("split east | east") == "2: east is listed twice"
  expect problem("network delay 5..2") == "2: 5..2 isn't a range from low to high"
  expect problem("network delay 1..") == "2: 1.. isn't a range from low to high"
  expect problem("network loss 101%") == "2: 101% isn't a chance from 0% to 100%"
  expect problem("wait -1") == "2: -1 isn't a number from 0 to 4294967295"
  expect problem("month 2027-13") == "2: 2027-13 isn't a month such as 2027-01"
}

test "a | begins the next side wherever it stands, and no side may be empty" {
  bar = each("|", " |", "| ", " | ", "\u{a0}|\u{a0}")
  expect step("split north east{bar}west") == :split([[2, 0], [1]])
  expect problem(each("split {bar}east", "split east{bar}", "split east{bar}{bar}west"))
    == "2: expected: split REGION... [| REGION...]..."
}

test "a link's name is used once, by a give or a share" {
  (first, second) = (each("share east", "give east ann"), each("share west", "give west bob"))
  expect problem("{first} pass tides\n{second} pass vote")
    == "3: there's already a link called pass"
  expect problem("{first} pass tides\n{second} spare tides\nread east cleo tides via spare")
    == "accepted"
}

test "a message names what's wrong with a value that's cut short at either end" {
  (words, value) = each(
    ("network delay", "10..12"),
    ("network loss", "100%"),
    ("network repeats", "100%"),
    ("month", "2027-02"),
    ("start", "2027-02"),
    ("split", "east|west"),
  )

  for start in 0..value.size {
    for end in start + 1..=value.size {
      expect not problem("{words} {value[start..end]}").starts_with("2:  ")
    }
  }
}

// Any character can be drawn, and those that mean something elsewhere in a scenario often are.
type Letter = hash | bar | dot | percent | other(Char)

// Leaves out spaces and control characters, which no name has.
fn spell(letters: [Letter]) -> Text {
  var text = ""
  for letter in letters {
    char: Char = match letter {
      :hash => '#'
      :bar => '|'
      :dot => '.'
      :percent => '%'
      :other(other) => other
    }

    if not char.is_space() and not char.is_unsafe_to_print() { text.push_char(char) }
  }

  text
}

// Lines of words that use a name in each place that takes one, and what they mean.
fn script_with_names_ending_in(letters: [Letter]) -> (List<List<Text>>, Scenario) {
  ending = spell(letters)
  (region, link, story) = ("east{ending.replace("|", "")}", "pass{ending}", "story{ending}")
  (browser, account) = ("anon-{ending}", "ann{ending}")
  lines: List<List<Text>> = [
    ["regions", region, "west"],
    ["share", region, link, story],
    ["read", region, account, story, "via", link],
    ["give", region, account, "my-{link}", story],
    ["refund", region, account, story],
    ["sign-in", region, browser, account],
    ["month", "2027-02", region, "west"],
    ["split", region, "|", "west"],
    ["crash", region],
    ["restart", region],
  ]

  (identity, article) = (Identity(account), Article(story))
  steps: List<Step> = [
    :share(0, LinkName(link), article),
    :visit(0, identity, article, :read(LinkName(link))),
    :visit(0, identity, article, :give(LinkName("my-{link}"))),
    :visit(0, identity, article, :refund),
    :sign_in(0, Identity(browser), identity),
    :set_clocks(2027 * 12 + 1, [0, 1]),
    :split([[0], [1]]),
    :crash(0),
    :restart(0),
  ]

  (lines, Scenario { regions: [region, "west"], steps })
}

test "every name is played as it's written, and no comment is" (
  letters: List<Letter>,
  remark: List<Letter>?,
) {
  (lines, meaning) = script_with_names_ending_in(letters)
  comment = if remark is some(said) { " #{spell(said)} west" } else { "" }
  expect parse(lines.map(words => "{words.join(" ")}{comment}\n").join("")) == meaning
}

const spaces: Text = " \t\u{c}\u{a0}\u{1680}\u{202f}\u{205f}\u{3000}"
  + "\u{2000}\u{2001}\u{2002}\u{2003}\u{2004}\u{2005}\u{2006}\u{2007}\u{2008}\u{2009}\u{200a}"

fn draw_spaces(edit rng: random.Rng, at_least: Int) -> Text {
  var text = ""
  for _ in 0..rng.between(at_least, 2) { text.push_char(pick(edit rng, spaces.char_list())) }
  text
}

// Writes the words with any spaces around them, and perhaps a comment.
fn draw_line(edit rng: random.Rng, words: [Text]) -> Text {
  var line = draw_spaces(edit rng, at_least: 0)
  for at, word in words + pick(edit rng, comments) {
    if at > 0 { line += draw_spaces(edit rng, at_least: 1) }
    line += word
  }

  line + draw_spaces(edit rng, at_least: 0)
}

const comments: List<List<Text>> = [[], [], ["#"], ["#west"], ["#", "crash", "west"]]

// Writes the lines among blank ones and comments, with any line ends, and says how many it wrote.
fn draw_layout(edit rng: random.Rng, lines: [List<Text>]) -> (Text, Int) {
  var written = List<Text>()
  for words in lines {
    while rng.chance(0.4) {
      written.push(if rng.chance(0.5) { "" } else { draw_line(edit rng, []) })
    }

    written.push(draw_line(edit rng, words))
  }

  var text = ""
  for line in written {
    text += line

    // Just after a CR, an LF would be the rest of that line end, and not a new one.
    text += pick(edit rng, line_ends[if text.ends_with("\r") { 1 } else { 0 }..])
  }

  (text, written.size)
}

const line_ends: List<Text> = ["\n", "\r\n", "\r"]

test "the kind of space or line end never changes what's played" (
  letters: List<Letter>,
  seed: u64,
) {
  (lines, meaning) = script_with_names_ending_in(letters)
  var rng = random.new(seed)
  (text, _) = draw_layout(edit rng, lines)
  expect parse(text) == meaning
  expect parse(text.trim_end_chars(ascii_set("\r\n"))) == meaning
}

test "a mistake is reported on its own line, whatever ended those before it" (seed: u64) {
  (lines, _) = script_with_names_ending_in([])
  var rng = random.new(seed)
  (before, line_count) = draw_layout(edit rng, lines[..rng.between(1, lines.size)])
  (after, _) = draw_layout(edit rng, lines)
  text = "{before}dance{pick(edit rng, line_ends)}{after}"
  expect parse(text) fails BadLine { number, problem: "dance isn't a step" }
    and number == line_count + 1
}

fn expect_to_be_a_space_a_mistake_or_kept(char: Char) {
  if char is '\n' | '\r' { return }

  line = "read east ann{char} tides{char}"
  if char.is_unsafe_to_print() and not spaces.chars.any(space => space == char) {
    expect problem(line) == "2: it has a control character"
    return
  }

  kept = if spaces.chars.any(space => space == char) { "" } else { "{char}" }
  expect step(line) == :visit(0, Identity("ann{kept}"), Article("tides{kept}"), :read(none))
}

test "each character after a name is one of the spaces, a mistake, or part of the name" {
  // This goes past the last of Unicode's spaces.
  for code in 0..0x3100 {
    expect_to_be_a_space_a_mistake_or_kept(Char.of(u32(code)) else panic("it's no surrogate"))
  }

  for char in "\u{feff}\u{fffd}\u{1f4f0}".chars { expect_to_be_a_space_a_mistake_or_kept(char) }
}

test "a control character is a mistake, even one that Unicode counts as a space" {
  control = each("\u{b}", "\u{85}", "\u{2028}", "\u{2029}")
  expect problem(each("heal{control}", "heal{control}# note", "heal {control}# note"))
    == "2: it has a control character"
}
