// A slow model of a whole run, and of what it prints, written from README.md and NOTES.md. It has
// no logs or positions: a region that's asked for news sends everything that it knows.
import ./model
import ../test_helpers/plots { Event, Place, Plot, Reading, Weather, month_names }
import ../test_helpers/samples { Account, Browser, SampleRecord, Story, Visitor }

type Facts = Set<(Int, SampleRecord)>  // Each record has its month.

type Office {
  is_up: Bool = true,
  clock: Int = 0,
  month: Int = 0,
  months_begun: Set<Int> = Set.of([0]),
  known: Facts = Set(),
}

// One that has no news asks for some.
type Letter { due: Int, from: Place, to: Place, news: Facts? }

pub type World {
  allowance: Int,
  gifts: Int,
  places: Int,
  offices: List<Office> = List.filled(Place.all.size, Office {}),
  happened: Facts = Set(),
  links: Map<Int, Story> = Map(),
  given: Map<Int, (Visitor, Int)> = Map(),  // Each reader's link has its giver and its month.
  visitors: Set<Visitor> = Set(),
  answered_sign_ins: List<(Browser, Account)> = [],
  now: Int = 0,
  weather: Weather = Weather {},
  sides: List<List<Place>> = [],
  mail: List<Letter> = [],
  extras_in_splits: List<Text> = [],
  other_extras: List<Text> = [],
  needless_refusals: Int = 0,
}

pub fn World.new(plot: Plot) -> World {
  World { allowance: plot.allowance, gifts: plot.gifts, places: plot.places }
}

pub fn World.heading(self) -> Text {
  "Readers get {@allowance} free {if @allowance == 1 { "article" } else { "articles" }} a month.\n"
}

fn in_month(facts: Facts, month: Int) -> List<SampleRecord> {
  facts.keys().filter(fact => fact.0 == month).map(fact => fact.1)
}

fn Office.learn(edit self, facts: Facts) {
  @known.extend(facts.keys().filter(fact => fact.0 >= @month - 1))
}

fn Office.kept_months(self) -> Set<Int> { @months_begun.union(Set.of(@known.map(fact => fact.0))) }

// Nothing else drops a month, and this returns the words that say so.
fn Office.follow_clock(edit self) -> Text {
  kept_before = @kept_months()
  month = max(@month, @clock)
  @month = month
  @months_begun.add(month)
  @months_begun.retain(begun => begun >= month - 1)
  @known.retain(fact => fact.0 >= month - 1)
  dropped = kept_before.difference(@kept_months()).keys().sorted()
  dropped.map(each => ", drops {month_names[each]}").join("")
}

// Returns what the event prints.
pub fn World.run(edit self, event: Event) -> Text {
  match event {
    :read(reading) => @say(reading.place.name, @read(reading))
    :share(place, link, story) => @say(place.name, @share(place, link, story))
    :give(place, visitor, link, story) => @say(place.name, @give(place, visitor, link, story))
    :refund(place, visitor, story) => @say(place.name, @refund(place, visitor, story))
    :sign_in(place, browser, account) => @say(place.name, @sign_in(place, browser, account))
    :set_clocks(month, places) =>
      places.map(place => @say(place.name, @set_clock(place, month))).join("")
    :crash(place) => {
      was_up = replace(edit @offices[Int(place)].is_up, false)
      @say(place.name, if was_up { "crashes" } else { "is already down" })
    }
    :restart(place) => {
      edit office = @offices[Int(place)]
      was_up = replace(edit office.is_up, true)
      text = if was_up { "is already up" } else { "restarts{office.follow_clock()}" }
      @say(place.name, text)
    }
    :network(weather) => {
      @weather = weather
      Weather { min_delay, max_delay, loss, repeats } = weather
      @say("network", "has delay {min_delay}..{max_delay}, loss {loss}%, repeats {repeats}%")
    }
    :split(sides) => {
      @sides = sides
      @say("network", "splits: {plots.name_sides(sides)}")
    }
    :heal => {
      @sides = []
      @say("network", "heals")
    }
    :wait(ticks) => {
      for _ in 0..ticks { @tick() }
      ""
    }
    :show => @views()
  }
}

fn World.say(self, speaker: Str, text: Str) -> Text { "t={@now} {speaker} {text}\n" }

const no_answer = "no answer, the region is down"

fn World.record(edit self, place: Place, record: SampleRecord) {
  edit office = @offices[Int(place)]
  office.known.add((office.month, record))
  @happened.add((office.month, record))
}

// Returns the visitor's account, if they have one.
fn World.join_account(edit self, place: Place, visitor: Visitor) -> Visitor? {
  :anonymous(browser) = visitor else return visitor
  (_, account) = try @answered_sign_ins.last_where(pair => pair.0 == browser)
  @record(place, :signed_in(browser, account))
  Visitor.signed_in(account)
}

fn World.read(edit self, reading: Reading) -> Text {
  Reading { place, visitor, story, link } = reading
  @visitors.add(visitor)
  var action = "{visitor.identity()} reads {story.name}{reading.via()}"
  if not @offices[Int(place)].is_up { return "{action}: {no_answer}" }

  _ = @join_account(place, visitor)
  office = @offices[Int(place)]
  month = office.month
  known = in_month(office.known, month)
  is_opened = @may_open(known, month, reading)
  mark = @judge(reading, month, is_opened)
  if link is some(number) {
    reason = @why_ignored(number, known, month, reading) else {
      if @given.has(number) and not model.was_given(known, visitor, story) {
        @record(place, :used_link(visitor, number, :guest))
      }

      @record(place, :opened(visitor, story, :gift))
      return "{action}: opened as a gift, {@balance(place, visitor)}{mark}"
    }

    action += " ({reason})"
  }

  outcome = if not is_opened {
    "refused"
  } else if model.has_opened(known, visitor, story) {
    "opened again for free"
  } else {
    @record(place, :opened(visitor, story, :credit))
    "opened for a credit"
  }

  "{action}: {outcome}, {@balance(place, visitor)}{mark}"
}

fn World.why_ignored(
  self,
  link: Int,
  records: [SampleRecord],
  month: Int,
  reading: Reading,
) -> Text? {
  if @links.get(link) != reading.story { return "not a valid link" }
  (giver, made_in) = try @given.get(link)
  if month - made_in >= 2 { return "expired" }
  if model.same_reader(records, giver).has(reading.visitor) { return "own link" }

  needs_place = not model.was_given(records, reading.visitor, reading.story)
  if needs_place and model.places_taken(records, link) >= @places { "link is full" } else { none }
}

fn World.may_open(self, records: [SampleRecord], month: Int, reading: Reading) -> Bool {
  (reading.link is some(link) and @why_ignored(link, records, month, reading) is none)
    or model.has_opened(records, reading.visitor, reading.story)
    or model.credits_used(records, reading.visitor) < @allowance
}

// Counts a decision that knowing everything would have changed, and returns its mark.
fn World.judge(edit self, reading: Reading, month: Int, is_opened: Bool) -> Text {
  if is_opened == @may_open(in_month(@happened, month), month, reading) { return "" }
  if not is_opened {
    @needless_refusals += 1
    return " [for lack of news]"
  }

  edit extras = if @sides.is_empty() { @other_extras } else { @extras_in_splits }
  Reading { place, visitor, story, .. } = reading
  extras.push("{story.name} to {visitor.identity()}, by {place.name} in {month_names[month]}\n")
  " [extra]"
}

fn World.share(edit self, place: Place, link: Int, story: Story) -> Text {
  action = "makes gift link link-{link} to {story.name}"
  if not @offices[Int(place)].is_up { return "{action}: {no_answer}" }
  @links[link] = story
  action
}

fn World.give(edit self, place: Place, visitor: Visitor, link: Int, story: Story) -> Text {
  @visitors.add(visitor)
  action = "{visitor.identity()} gives {story.name} as link-{link}"
  if not @offices[Int(place)].is_up { return "{action}: {no_answer}" }

  account = @join_account(place, visitor)
  month = @offices[Int(place)].month
  known = in_month(@offices[Int(place)].known, month)
  outcome = match account {
    none => "not signed in"
    some(_) if not model.has_opened(known, visitor, story) => "not opened"
    some(_) if model.links_made(known, visitor) >= @gifts => "refused"
    some(giver) => {
      @record(place, :used_link(giver, link, :giver))
      @links[link] = story
      @given[link] = (giver, month)
      "made"
    }
  }

  left = @gifts - model.links_made(in_month(@offices[Int(place)].known, month), visitor)
  to_give = if left >= 0 { "{left} to give" } else { "0 to give ({-left} over)" }
  "{action}: {outcome}, {to_give} in {month_names[month]}"
}

fn World.refund(edit self, place: Place, visitor: Visitor, story: Story) -> Text {
  @visitors.add(visitor)
  action = "{visitor.identity()} asks for a refund of {story.name}"
  if not @offices[Int(place)].is_up { return "{action}: {no_answer}" }

  _ = @join_account(place, visitor)
  office = @offices[Int(place)]
  is_charged = model.charged(in_month(office.known, office.month), visitor).has(story)
  if is_charged { @record(place, :opened(visitor, story, :refund)) }
  "{action}: {if is_charged { "refunded" } else { "not charged" }}, {@balance(place, visitor)}"
}

fn World.sign_in(edit self, place: Place, browser: Browser, account: Account) -> Text {
  @visitors.extend([:anonymous(browser), :signed_in(account)])
  action = "anon-{browser.name} signs in as {account.name}"
  if not @offices[Int(place)].is_up { return "{action}: {no_answer}" }
  @answered_sign_ins.push((browser, account))
  @record(place, :signed_in(browser, account))
  "{action}: {@balance(place, :signed_in(account))}"
}

fn World.set_clock(edit self, place: Place, month: Int) -> Text {
  edit office = @offices[Int(place)]
  office.clock = month
  var text = "clock says {month_names[month]}"
  if not office.is_up { return text }
  if month < office.month { text += ", but stays in {month_names[office.month]}" }
  text + office.follow_clock()
}

fn World.connects(self, from: Place, to: Place) -> Bool {
  @sides.all(side => side.has(from) == side.has(to))
}

fn World.post(edit self, from: Place, to: Place, take news: Facts?) {
  is_certain = @weather.loss == 0 and @weather.min_delay == @weather.max_delay
  if is_certain and @connects(from, to) {
    @mail.push(Letter { due: @now + @weather.max_delay, from, to, news })
  }
}

// Where messages are left to chance, the model has to be told which records got through. It only
// believes in those that really happened, in the month that they happened in.
pub fn World.hear(edit self, place: Place, has_arrived: fn(Int, SampleRecord) -> Bool) {
  @offices[Int(place)].learn(@happened.filter(fact => has_arrived(fact.0, fact.1)))
}

fn World.tick(edit self) {
  for from in Place.all {
    if not @offices[Int(from)].is_up { continue }
    for to in Place.all {
      if to != from { @post(from, to, none) }
    }
  }

  @now += 1
  while @mail.find_min_by(letter => letter.due) is some(at) and @mail[at].due <= @now {
    Letter { from, to, news, .. } = @mail.remove(at)
    if not @connects(from, to) or not @offices[Int(to)].is_up { continue }
    match news {
      some(facts) => @offices[Int(to)].learn(facts)
      none => @post(to, from, @offices[Int(to)].known)
    }
  }
}

fn World.left(self, records: [SampleRecord], visitor: Visitor) -> Text {
  left = @allowance - model.credits_used(records, visitor)
  if left >= 0 { "{left} left" } else { "0 left ({-left} over)" }
}

fn World.balance(self, place: Place, visitor: Visitor) -> Text {
  office = @offices[Int(place)]
  if not office.is_up { return "down" }
  "{@left(in_month(office.known, office.month), visitor)} in {month_names[office.month]}"
}

fn World.views(self) -> Text {
  var text = "reader east west north\n"
  for visitor in @visitors {
    text += "{visitor.identity()} {Place.all.map(place => @balance(place, visitor)).join(" ")}\n"
  }

  text
}

// Returns the last tables and totals. Whatever a region has, or is being sent, reaches them all.
pub fn World.finish(edit self) -> Text {
  down = Place.all.filter(place => not @offices[Int(place)].is_up)
  restarts = down.map(place => @run(:restart(place))).join("")
  for letter in @mail {
    if letter.news is some(facts) { @offices[Int(letter.to)].learn(facts) }
  }

  surviving = Set.of(@offices.flat_map(office => office.known.keys()))
  months = Set.of(@offices.flat_map(office => office.kept_months().keys())).keys().sorted()
  restarts
    + months.map(month => @table(month, in_month(surviving, month))).join("")
    + "Extra articles given away during splits: {@extras_in_splits.size}\n"
    + @extras_in_splits.join("")
    + "Extra articles given away while news was on its way: {@other_extras.size}\n"
    + @other_extras.join("")
    + "Refusals for lack of news: {@needless_refusals}\n"
    + @list_given()
}

fn World.list_given(self) -> Text {
  if @given.is_empty() { return "" }
  var text = "Gift links given: {@given.size}\n"
  for link, (giver, made_in) in @given {
    taken = List.filled_by(
      month_names.size,
      month => model.places_taken(in_month(@happened, month), link),
    )
    over = taken.sum(count => max(count - @places, 0))
    text += "link-{link} to {@links[link].name}, by {giver.identity()} in {month_names[made_in]}: "
    text += if over == 0 { "{taken.sum()} taken\n" } else { "{taken.sum()} taken ({over} over)\n" }
  }

  text
}

fn World.table(self, month: Int, records: [SampleRecord]) -> Text {
  var rows = Set<Text>()  // Each of a reader's names gives the same row.
  for visitor in @visitors {
    charged = model.credits_used(records, visitor)
    gifted = Story.all.count(story => model.was_given(records, visitor, story))
    names = model.same_reader(records, visitor).map(each => "{each.identity()}").sorted()
    rows.add(
      "{month_names[month]} {charged} {gifted} {@left(records, visitor)} {names.join(" + ")}\n"
    )
  }

  "month charged gifted allowance reader\n" + rows.keys().join("")
}
