// Drawn scenarios that have every kind of step, over few enough readers and articles to collide.
import random
import ./samples { Account, Browser, Story, Visitor, pick, visitors }

pub type Place = east | west | north

// A month is a position in this list, and a link is a position among those shared or given.
pub const month_names: List<Text> = ["2026-11", "2026-12", "2027-01", "2027-02", "2027-03"]
const max_delay = 4

pub data Reading { place: Place, visitor: Visitor, story: Story, link: Int? }
pub data Weather { min_delay: Int = 1, max_delay: Int = 1, loss: Int = 0, repeats: Int = 0 }

pub type Event =
  | read(Reading)
  | share(Place, link: Int, Story)
  | give(Place, Visitor, link: Int, Story)
  | refund(Place, Visitor, Story)
  | sign_in(Place, Browser, Account)
  | network(Weather)
  | split(sides: List<List<Place>>)
  | heal
  | crash(Place)
  | restart(Place)
  | set_clocks(month: Int, List<Place>)
  | wait(ticks: Int)
  | show

pub data Plot { allowance: Int, gifts: Int, places: Int, seed: u64, events: List<Event> }

pub fn Plot.text(self) -> Text {
  "regions {names(Place.all)}\nallowance {@allowance}\nseed {@seed}\nstart {month_names[0]}\n"
    + "gifts {@gifts}\nplaces {@places}\n"
    + @events.map(event => event.line()).join("\n")
}

fn Event.line(self) -> Text {
  match self {
    :read(reading) =>
      "read {reading.place.name} {reading.visitor.identity()} {reading.story.name}{reading.via()}"
    :share(place, link, story) => "share {place.name} link-{link} {story.name}"
    :give(place, visitor, link, story) =>
      "give {place.name} {visitor.identity()} link-{link} {story.name}"
    :refund(place, visitor, story) => "refund {place.name} {visitor.identity()} {story.name}"
    :sign_in(place, browser, account) => "sign-in {place.name} anon-{browser.name} {account.name}"
    :network(weather) => "network delay {weather.min_delay}..{weather.max_delay} loss {weather.loss}% repeats {weather.repeats}%"
    :split(sides) => "split {name_sides(sides)}"
    :heal => "heal"
    :crash(place) => "crash {place.name}"
    :restart(place) => "restart {place.name}"
    :set_clocks(month, places) => "month {month_names[month]} {names(places)}"
    :wait(ticks) => "wait {ticks}"
    :show => "show"
  }
}

pub fn Reading.via(self) -> Text {
  if @link is some(link) { " via link-{link}" } else { "" }
}

fn names(places: [Place]) -> Text { places.map(place => place.name).join(" ") }

pub fn name_sides(sides: [List<Place>]) -> Text { sides.map(side => names(side)).join(" | ") }

// A steady network has exact delays, and loses all or nothing, so a model can follow each message.
pub type Climate = steady | erratic

// A plot about giving has the other steps too, but fewer of them. One about refunding adds to
// those.
pub type Theme = reading | giving | refunding

type Author { rng: random.Rng, climate: Climate, month_count: Int, links: List<Story> = [] }

pub fn draw(seed: u64, event_count: Size, climate: Climate, theme: Theme) -> Plot {
  var rng = random.stream(seed, 1)
  (allowance, month_count) = (rng.between(0, 3), rng.between(1, month_names.size))
  var author = Author { rng, climate, month_count }
  var events = List<Event>()
  while events.size < event_count {
    if theme == :giving and author.rng.chance(0.15) {
      events += author.gift()
    } else if theme == :refunding and author.rng.chance(0.25) {
      events += if author.rng.chance(0.15) { author.gift() } else { author.refund() }
    } else {
      events.push(author.event())
    }
  }

  events.truncate(event_count)
  (gifts, places) = (pick(edit author.rng, [0, 1, 1, 2, 3]), pick(edit author.rng, [0, 1, 1, 2]))
  Plot { allowance, gifts, places, seed, events }
}

// Someone reads an article and gives it, once or twice, and readers crowd onto the last link.
fn Author.gift(edit self) -> List<Event> {
  (giver, story) = (
    pick(edit @rng, visitors() + List.filled(4, Visitor.signed_in(:ann))),
    pick(edit @rng, Story.all),
  )
  var events = List<Event>()
  for _ in 0..@rng.between(1, 2) {
    place = pick(edit @rng, Place.all)
    if @rng.chance(0.8) {
      events.push(:read(Reading { place, visitor: giver, story, link: none }))
    }

    events.push(:give(place, giver, @links.size, story))
    @links.push(story)
  }

  for _ in 0..@rng.between(0, 6) {
    (place, visitor) = (pick(edit @rng, Place.all), pick(edit @rng, visitors()))
    if @rng.chance(0.04) { events.push(:set_clocks(@rng.below(@month_count), [place])) }
    events.push(:read(Reading { place, visitor, story, link: @links.size - 1 }))
  }

  events
}

// Someone asks for a refund of what they may have read, and may ask for it, or read it, elsewhere.
fn Author.refund(edit self) -> List<Event> {
  reading = @reading(pick(edit @rng, Place.all))
  elsewhere = pick(edit @rng, Place.all)
  var events = List<Event>()

  // Reading in every region at once can put them well over the limit.
  if @rng.chance(0.4) {
    for place in Place.all {
      events.push(:read(Reading { ..reading, place, story: Story.all[Int(place)], link: none }))
    }

    events.push(:wait(2))
  }

  if @rng.chance(0.5) { events.push(:read(reading)) }
  events.push(:refund(reading.place, reading.visitor, reading.story))
  if @rng.chance(0.3) { events.push(:read(Reading { ..reading, place: elsewhere })) }
  if @rng.chance(0.3) {
    events.push(:refund(elsewhere, reading.visitor, reading.story))
  }

  events
}

fn Author.event(edit self) -> Event {
  place = pick(edit @rng, Place.all)
  match @rng.below(60) {
    0..=24 => :read(@reading(place))
    25 | 26 => {
      story = pick(edit @rng, Story.all)
      @links.push(story)
      :share(place, @links.size - 1, story)
    }
    27 | 28 => :sign_in(place, pick(edit @rng, Browser.all), pick(edit @rng, Account.all))
    29..=31 => :network(@weather())
    32 | 33 => :split([[place], Place.all.filter(other => other != place)])
    34 => :split([[:east], [:west], [:north]])
    35..=37 => :heal
    38 | 39 => :crash(place)
    40..=45 => :restart(place)
    46 => :set_clocks(
      @rng.below(@month_count),
      if @rng.chance(0.2) { copy Place.all } else { [place] },
    )
    47 => :show
    else => :wait(@rng.between(1, 2))
  }
}

fn Author.reading(edit self, place: Place) -> Reading {
  (visitor, story) = (pick(edit @rng, visitors()), pick(edit @rng, Story.all))
  if @links.is_empty() or @rng.chance(0.8) { return Reading { place, visitor, story, link: none } }

  link = @rng.below(@links.size)
  Reading { place, visitor, story: if @rng.chance(0.6) { @links[link] } else { story }, link }
}

fn Author.weather(edit self) -> Weather {
  (delay, repeats) = (@rng.between(0, max_delay), @rng.between(0, 100))
  match @climate {
    :steady => Weather {
      min_delay: delay,
      max_delay: delay,
      loss: if @rng.chance(0.2) { 100 } else { 0 },
      repeats,
    }
    :erratic => Weather { min_delay: 0, max_delay: 2 * delay, loss: @rng.between(0, 60), repeats }
  }
}
